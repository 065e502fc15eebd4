import test_tabs { css, open_tab, wait }
import ../reading { change_dinner, cook, cook_instead, reheat, shopping_list, tick }

with test_tabs

test "each trip buys whole packages for its own nights, less what's at home" {
  tab = open_tab("/?screen=shopping")
  expect shopping_list(tab, 0) == [
    "Carrots: 1 bag of 8 (Need 8, less 2 at home)",
    "Celery: 1 bunch of 8 stalks (Need 4 stalks)",
    "Mushrooms: 1 box of 16 oz (Need 10 oz)",
    "Onions: 1 (Need 1)",
    "Potatoes: 1 bag of 3 lb (Need 3 lb)",
    "Whole chicken: 1 (Need 1)",
    "Heavy cream: 1 carton of 2 cups (Need 1 cup)",
    "Chicken broth: 2 cartons of 4 cups (Need 6 cups)",
  ]
  expect shopping_list(tab, 4) == [
    "Onions: 2 (Need 2)",
    "Ground beef: 2 packs of 1 lb (Need 2 lb)",
    "Black beans: 1 can of 15 oz (Need 30 oz, less 15 oz at home)",
    "Crushed tomatoes: 2 cans of 28 oz (Need 42 oz)",
  ]
  expect tab.texts(css(".at-home")) == ["Already at home: Pasta.", "Already at home: Celery."]
  expect tab.is_visible("9 to buy, for dinners through Thursday")

  tab.click("Copy Friday's list")
  expect (tab.copied() else "").lines()[..2] == ["Onions: 2", "Ground beef: 2 packs of 1 lb"]
}

test "the spinach at home counts on Thursday, but has spoiled by Sunday" {
  day = each("Thursday", "Sunday")
  tab = open_tab("/")
  cook(tab, day, "Spinach frittata")
  tab.click("Shopping")
  expect tab.texts(css(".item .name")).has("Spinach") == (day == "Sunday")
}

test "a tick outlasts a reload, and so does the screen" {
  tab = open_tab("/")
  tab.click("Shopping")
  tab.click(css(".item .name", text: "Celery"))
  tab.reload()
  expect tab.texts(css("input:checked + .name")) == ["Celery"]
}

test "the menu says what to keep, freeze and thaw, and repeats the warnings" {
  tab = open_tab("/")
  tab.type("How much to cook on Monday", "1½ batches")
  tab.click("Freeze the rest on Monday")
  reheat(tab, "Sunday", "Roast chicken")
  tab.click("Shopping")
  expect tab.texts(css(".course"))[3..]
    == ["Nothing planned", "Beef chili", "Chicken soup leftovers", "Roast chicken leftovers"]
  expect tab.texts(css(".reminder")) == [
    "Keep 2 portions for Wednesday.",
    "Freeze 6 portions.",
    "Keep 2 portions for Saturday.",
    "Freeze 5 portions.",
    "Thaw 4 portions of Roast chicken.",
  ]
  expect tab.texts(css(".menu .warning")) == ["This takes 75 min, and you have 30 min."]
}

test "with no shopping day, there are no lists and the menu says what's short" {
  tab = open_tab("/")
  for day in ["Monday", "Friday"] { tab.click("Shop on {day}") }
  tab.click("Shopping")
  expect tab.count(css(".item")) == 0 and tab.has_text(css(".empty"), "There's no shopping day")
  expect tab.is_visible("Carrots: short by 3. There's no shopping trip by then.")
  expect tab.has_text(
    css(".alert"),
    "These lists leave out some Whole chicken, Ground beef, Carrots",
  )
}

test "food that's ticked off is still at home when its dinner moves to a later trip" {
  tab = open_tab("/?screen=shopping")
  tab.click(css(".item .name", text: "Mushrooms"))
  change_dinner(tab, "Tuesday", "Move to Sunday")
  tab.click("Shopping")
  expect shopping_list(tab, 0)[2]
    == "Mushrooms: 1 box of 16 oz (You bought 1 box of 16 oz for Sunday)"
  expect tab.texts(css("#trip-4 .at-home")) == ["Already at home: Celery, Mushrooms and Pasta."]
  expect shopping_list(tab, 4).has("Heavy cream: 1 carton of 2 cups (Need 1 cup)")
}

test "food that's ticked off and then not cooked is shown to spoil" {
  tab = open_tab("/?screen=shopping")
  wait(24h * 4)
  tab.click(css(".item .name", text: "Ground beef"))
  change_dinner(tab, "Friday", "Remove")
  expect tab.is_visible("Ground beef × 2") and tab.is_visible("2 lb will spoil after Sunday")
  tab.click("Shopping")
  expect shopping_list(tab, 4) == ["Ground beef: 2 packs of 1 lb (Need 0 lb. You bought 2 extra)"]
}

test "a line explains itself when food won't keep until it's needed" {
  tab = open_tab("/")
  tab.click("Shop on Friday")
  for (day, dish) in [("Tuesday", "Tacos"), ("Monday", "Spinach frittata")] {
    cook_instead(tab, day, dish)
  }

  cook(tab, "Sunday", "Pizza")
  tab.click("Shopping")
  lines = shopping_list(tab, 0)
  expect lines.has("Ground beef: 1 pack of 1 lb (Need 3 lb, but 2 lb wouldn't keep)")
  expect lines.has(
    "Mushrooms: 2 boxes of 16 oz (Need 12 oz. An open one won't keep between dinners)"
  )
}

test "when a dinner grows, its list asks only for what isn't bought yet" {
  tab = open_tab("/?screen=shopping")
  tab.click(css(".item .name", text: "Chicken broth"))
  tab.click("Week")
  tab.type("How much to cook on Wednesday", "2 batches")
  tab.click("Shopping")
  expect shopping_list(tab, 0)[7]
    == "Chicken broth: 1 carton of 4 cups (Need 12 cups. You already bought 2 cartons of 4 cups)"
  tab.click(css(".item .name", text: "Chicken broth"))
  expect shopping_list(tab, 0)[7] == "Chicken broth: 3 cartons of 4 cups (Need 12 cups)"
}

test "what's ticked off isn't counted or copied as something to buy" {
  tab = open_tab("/?screen=shopping")
  wait(24h * 4)
  for food in ["Ground beef", "Crushed tomatoes"] { tab.click(css(".item .name", text: food)) }
  tab.click("Copy Friday's list")
  expect tab.copied() == "Onions: 2\nBlack beans: 1 can of 15 oz"
  expect tab.is_visible("3 to buy, for dinners through Sunday")
  for food in ["Onions", "Black beans"] { tab.click(css("#trip-4 .name", text: food)) }
  expect tab.is_disabled("Copy Friday's list")
}

test "food that's ticked off isn't asked for again when its trip is called off" {
  tab = open_tab("/?screen=shopping")
  tab.click(css(".item .name", text: "Crushed tomatoes"))
  for control in ["Week", "Shop on Friday", "Shopping"] { tab.click(control) }
  expect tab.texts(css(".at-home")) == ["Already at home: Crushed tomatoes and Pasta."]
}

test "a trip keeps its ticks when the week is moved around it" {
  tab = open_tab("/?screen=shopping")
  tab.click(css(".item .name", text: "Crushed tomatoes"))
  tab.click("Family")
  tab.type("First night", "2027-03-05")
  for control in ["Move the week", "Shopping"] { tab.click(control) }
  expect tab.texts(css("input:checked + .name")) == ["Crushed tomatoes"]
}

test "a trip that gets a new date loses its ticks only if the cook agrees" {
  (answer, ticks) = each(("Cancel", 1), ("Clear them", 0))
  tab = open_tab("/?screen=shopping")
  tab.click(css(".item .name", text: "Celery"))
  tab.click("Family")
  tab.type("First night", "2027-03-05")
  for control in ["Move the week", answer, "Shopping"] { tab.click(control) }
  expect tab.count(css("input:checked")) == ticks
}

test "beef that's ticked off too early is asked about, spoils, and is asked for again" {
  set_time_limit(120s)
  tab = open_tab("/?screen=shopping")
  tick(tab, 4, "Ground beef")
  expect tab.is_visible("It would keep only until Wednesday, and it's for Friday.")
  tab.click("Cancel")
  expect tab.count(css("input:checked")) == 0 and tab.is_disabled("Undo")

  tick(tab, 4, "Ground beef")
  tab.click("Tick it off")
  why = "What you ticked off on Monday keeps only until Wednesday"
  expect tab.count(css("input:checked")) == 0
  expect shopping_list(tab, 4)[1]
    == "Ground beef: 2 packs of 1 lb (Need 2 lb. You already bought 2 packs of 1 lb. {why})"
  tab.click("Week")
  expect tab.is_visible("2 lb will spoil after Wednesday")

  wait(24h * 4)
  tab.click("Shopping")
  tick(tab, 4, "Ground beef")
  expect tab.texts(css("input:checked + .name")) == ["Ground beef"]
  expect shopping_list(tab, 4)[1] == "Ground beef: 4 packs of 1 lb (Need 2 lb. {why})"
  tab.click("Week")
  expect tab.texts(css(".lane small")).filter(it => it.contains(" lb "))
    == ["2 lb will spoil after Wednesday"]
}

test "beef that's ticked off on Wednesday does for Friday, but not for Sunday" {
  set_time_limit(120s)
  tab = open_tab("/?screen=shopping")
  wait(24h * 2)
  tick(tab, 4, "Ground beef")
  expect tab.count(css("dialog")) == 0
    and tab.texts(css("input:checked + .name")) == ["Ground beef"]
  change_dinner(tab, "Friday", "Move to Sunday")
  tab.click("Shopping")
  why = "What you ticked off on Wednesday keeps only until Friday"
  expect tab.count(css("input:checked")) == 0
  expect shopping_list(tab, 4)[1]
    == "Ground beef: 2 packs of 1 lb (Need 2 lb. You already bought 2 packs of 1 lb. {why})"
}

test "an early tick is made once if two tabs ask about it, and can be taken back" {
  (first, second) = (open_tab("/?screen=shopping"), open_tab("/?screen=shopping"))
  for tab in [first, second] { tick(tab, 4, "Ground beef") }
  for tab in [first, second] { tab.click("Tick it off") }
  expect shopping_list(first, 4)[1].contains("You already bought 2 packs of 1 lb.")
  first.click("Untick Ground beef on Friday's list")
  expect shopping_list(second, 4)[1] == "Ground beef: 2 packs of 1 lb (Need 2 lb)"
}

test "a tick that an earlier version saved keeps from its trip" {
  tab = open_tab("/?screen=shopping")
  tick(tab, 4, "Ground beef")
  tab.click("Tick it off")
  text = tab.stored(:local, "plan") else panic("the tick should be saved")
  tab.store(:local, "plan", text.replace(`,"size":1.00,"ticked_on":"2027-03-01"`, ""))
  expect tab.texts(css("input:checked + .name")) == ["Ground beef"]
  expect shopping_list(tab, 4)[1] == "Ground beef: 2 packs of 1 lb (Need 2 lb)"
}

test "a ticked package that a later trip's dinner uses is said to be for that night" {
  tab = open_tab("/?screen=shopping")
  tick(tab, 0, "Celery")
  for control in ["Week", "Shop on Wednesday", "Shopping"] { tab.click(control) }
  expect shopping_list(tab, 0)[1]
    == "Celery: 1 bunch of 8 stalks (You bought 1 bunch of 8 stalks for Wednesday)"
  expect tab.texts(css("#trip-2 .name")) == ["Chicken broth"]
}
