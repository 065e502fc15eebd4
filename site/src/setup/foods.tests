import test_tabs { BrowserTab, css, open_tab, role, wait }
import ../reading { at_home, carried_over, lines, rows, shopping_list, tick }

with test_tabs

test "a smaller package changes the shopping list" {
  tab = open_tab("/?screen=foods")
  tab.type("Find a food", "broth")
  expect rows(tab, "main", 7)
    == ["Chicken broth | Cans and dry goods | 1 carton of 4 cups | 365 | 4 | 90"]
  tab.click("Edit Chicken broth")
  tab.type("Sold as", "can")
  tab.type("Package size", "1.75")
  tab.click("Save")
  tab.click("Shopping")
  expect shopping_list(tab, 0).last() == "Chicken broth: 4 cans of 1¾ cups (Need 6 cups)"
}

test "a food needs a name of its own, a size and keeping times" {
  set_time_limit(120s)
  (field, entry) = each(
    ("Food", " "),
    ("Food", "EGGS "),
    ("Package size", "0"),
    ("Package size", ""),
    ("Days it keeps open", "-1"),
  )
  tab = open_tab("/?screen=foods")
  tab.click("New food")
  tab.type(role(:field, "Food"), "Tofu")
  tab.type(role(:field, field), entry)
  tab.click("Save")
  tab.click("Cancel")
  expect tab.is_disabled("Undo")
}

test "removing a food takes it out of the recipes and the lists" {
  tab = open_tab("/?screen=foods")
  tab.click("Remove Celery")
  expect tab.is_visible("It will be taken out of Beef chili and Chicken soup.")
  tab.click("Remove")
  tab.click("Shopping")
  expect shopping_list(tab, 0).size == 7
}

fn resize(tab: BrowserTab, food: Str, size: Str) {
  tab.click("Foods")
  tab.click("Edit {food}")
  tab.type("Package size", size)
  tab.click("Save")
}

test "a can at home keeps its size when the store's changes" {
  tab = open_tab("/?screen=foods")
  resize(tab, "Black beans", "30")
  tab.click("At home")
  expect rows(tab, "main", 4).has("Black beans | 1 can of 15 oz | Sep 17, 2027")
  tab.click("Shopping")
  expect shopping_list(tab, 4)[2] == "Black beans: 1 can of 30 oz (Need 30 oz, less 15 oz at home)"
}

test "cartons that are ticked off keep their size, and only the rest take the new one" {
  tab = open_tab("/?screen=shopping")
  tick(tab, 0, "Chicken broth")
  resize(tab, "Chicken broth", "2")
  tab.click("Shopping")
  expect shopping_list(tab, 0)[7] == "Chicken broth: 2 cartons of 4 cups (Need 6 cups)"
  expect tab.is_visible("7 to buy, for dinners through Thursday")
  tab.click("Week")
  tab.type("How much to cook on Wednesday", "2 batches")
  tab.click("Shopping")
  expect shopping_list(tab, 0)[7]
    == "Chicken broth: 2 cartons of 2 cups (Need 12 cups. You already bought 2 cartons of 4 cups)"
  tick(tab, 0, "Chicken broth")
  expect shopping_list(tab, 0)[7]
    == "Chicken broth: 2 cartons of 4 cups and 2 cartons of 2 cups (Need 12 cups)"

  // This is how a typo is corrected.
  tick(tab, 0, "Chicken broth")
  expect shopping_list(tab, 0)[7] == "Chicken broth: 6 cartons of 2 cups (Need 12 cups)"
}

fn with_a_double_chili() -> BrowserTab {
  tab = open_tab("/")
  tab.type("How much to cook on Friday", "2 batches")
  tab
}

fn celery(tab: BrowserTab) -> List<Text> { lines(tab, 0, "Celery") + lines(tab, 4, "Celery") }

test "what a past list left unticked keeps the size that it had on that day" {
  set_time_limit(5m)
  tab = with_a_double_chili()
  lists: List<Text> = [
    "Celery: 1 bunch of 8 stalks (Need 4 stalks)",
    "Celery: 1 bunch of 12 stalks (Need 8 stalks, less 4 stalks at home)",
  ]
  wait(24h * 3)
  resize(tab, "Celery", "12")
  expect celery(tab) == lists
  wait(24h * 2)
  resize(tab, "Celery", "6")
  expect celery(tab) == lists
  tab.reload()
  expect celery(tab) == lists

  // Ticking it off late changes nothing either.
  tick(tab, 0, "Celery")
  expect celery(tab) == lists
  tick(tab, 0, "Celery")

  wait(24h * 2)
  resize(tab, "Carrots", "20")
  expect carried_over(tab, "Celery") == ["8 stalks, open | Mar 15"]
  expect at_home(tab, "Carrots") == ["2, open | Mar 15"]
}

test "saving a food in another unit and back gives a past list its present size" {
  set_time_limit(120s)
  tab = open_tab("/")
  wait(24h * 3)
  resize(tab, "Celery", "12")
  expect lines(tab, 0, "Celery") == ["Celery: 1 bunch of 8 stalks (Need 4 stalks)"]
  for unit in ["cups", "stalks"] {
    for control in ["Foods", "Edit Celery"] { tab.click(control) }
    tab.type("Unit", unit)
    tab.click("Save")
  }

  expect lines(tab, 0, "Celery") == ["Celery: 1 bunch of 12 stalks (Need 4 stalks)"]
  expect lines(tab, 4, "Celery").is_empty()
}

test "today's trip takes a new size" {
  set_time_limit(120s)
  tab = with_a_double_chili()
  resize(tab, "Celery", "12")
  expect celery(tab) == ["Celery: 1 bunch of 12 stalks (Need 4 stalks)"]
}

test "a line at home keeps its size when it's edited, unless it becomes another food" {
  set_time_limit(120s)
  (field, entry, row) = each(
    ("Packages", "2", "Black beans | 2 cans of 15 oz | Sep 17, 2027"),
    ("Which food", "Crushed tomatoes", "Crushed tomatoes | 1 can of 28 oz | Sep 17, 2027"),
  )
  (tab, other) = (open_tab("/?screen=at_home"), open_tab("/?screen=foods"))
  tab.click("Edit Black beans")
  resize(other, "Black beans", "30")
  expect tab.is_visible("Each package holds 15 oz.")
  tab.type(field, entry)
  for control in ["Save", "Add groceries", "Save"] { tab.click(control) }
  expect rows(tab, "main", 4).has(row)
  expect rows(tab, "main", 4).has("Black beans | 1 can of 30 oz | Feb 29, 2028")
}

test "a package size can be typed as a fraction" {
  set_time_limit(120s)
  tab = open_tab("/?screen=foods")
  tab.type("Find a food", "cream")
  for (typed, size) in [("1 1/2", "1½ cups"), ("2/3", "0.67 cup"), ("1½", "1½ cups")] {
    resize(tab, "Heavy cream", typed)
    expect rows(tab, "main", 7) == ["Heavy cream | Dairy and eggs | 1 carton of {size} | 14 | 5"]
  }

  for typed in ["1/0", "0/4"] {
    resize(tab, "Heavy cream", typed)
    expect tab.count(css("dialog input:invalid")) == 1
    tab.click("Cancel")
  }
}

test "a food keeps frozen for 1 to 365 days, or else it's left blank" {
  set_time_limit(120s)
  tab = open_tab("/?screen=foods")
  tab.type("Find a food", "beef")
  row = "Ground beef | Meat and fish | 1 pack of 1 lb | 2 | 1"
  tab.click("Edit Ground beef")
  for refused in ["0", "366", "soon"] {
    tab.type("Keeps frozen", refused)
    tab.click("Save")
    expect tab.is_visible("Edit food")
  }

  tab.click("Cancel")
  expect rows(tab, "main", 7) == ["{row} | 90"]
  for (days, shown) in [("365", " | 365"), ("", ""), ("1", " | 1")] {
    tab.click("Edit Ground beef")
    tab.type("Keeps frozen", days)
    tab.click("Save")
    expect rows(tab, "main", 7) == ["{row}{shown}"]
  }
}
