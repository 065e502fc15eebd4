import test_tabs { BrowserTab, css, open_tab, wait }
import ../reading { cook, menu, on_night, outcomes, reheat, tick, totals, warnings }

with test_tabs

test "each dinner shows where its portions come from and go" {
  tab = open_tab("/")
  expect tab.is_visible("Mar 1 to Mar 7")
  expect menu(tab)
    == ["Roast chicken", "Mushroom pasta", "Chicken soup", "-", "Beef chili", "Chicken soup", "-"]
  expect outcomes(tab, 0) == ["4 tonight", "2 later", "2 wasted"]
  expect outcomes(tab, 4) == ["3 tonight", "5 frozen"]
  expect (tab.count(css("#night-0 .dots .dot")), tab.count(css("#night-0 .dots .wasted"))) == (8, 2)
  expect on_night(tab, 2, ".arrival") == ["2 portions of Roast chicken from Monday"]
  expect on_night(tab, 5, ".arrival") == ["2 portions from Wednesday"]

  // These count the four portions of ziti that are already in the freezer.
  expect totals(tab) == "30 cooked, 19 eaten, 9 frozen, 2 wasted"
}

test "a slow dish is warned of until the evening has time for it" {
  tab = open_tab("/")
  expect warnings(tab, 4) == ["This takes 75 min, and you have 30 min."]
  tab.type("Time to cook on Friday", "1½ hours")
  expect warnings(tab, 4).is_empty()
}

test "another person at home leaves the leftovers short, and cooking more mends that" {
  tab = open_tab("/")
  tab.click("Lily is home on Saturday")
  expect warnings(tab, 5) == ["Short by 1 portion. Chicken soup from Wednesday runs out."]
  tab.click("Cook more on Wednesday")
  expect warnings(tab, 5).is_empty()
  expect outcomes(tab, 2) == ["4 tonight", "3 later", "2 wasted"]
  expect outcomes(tab, 0) == ["4 tonight", "3 later", "1 wasted"]
}

test "guests eat portions too" {
  tab = open_tab("/")
  tab.type("Guests on Tuesday", "+3")
  expect warnings(tab, 1) == ["Short by 3 portions. This makes only 4."]
  tab.type("How much to cook on Tuesday", "2 batches")
  expect outcomes(tab, 1) == ["7 tonight", "1 wasted"]
}

test "without Friday's trip, the beef wouldn't keep" {
  tab = open_tab("/")
  tab.click("Shop on Friday")
  expect warnings(tab, 4)[1..] == ["Ground beef: short by 2 lb. It won't keep from Monday's trip."]
  tab.click("Add a trip on Friday")
  expect warnings(tab, 4).size == 1
}

test "a past night's dish can be frozen today, for as long as it's good" {
  set_time_limit(120s)
  tab = open_tab("/")
  reheat(tab, "Sunday", "Roast chicken")
  expect on_night(tab, 6, ".note button") == ["Freeze it on Monday"]
  for _ in ["Tuesday", "Wednesday", "Thursday"] {
    wait(24h)
    expect on_night(tab, 6, ".note button") == ["Freeze it today"]
    tab.click("Freeze it today")
    expect warnings(tab, 6) == ["Short by 2 portions. Roast chicken from Monday runs out."]
    expect on_night(tab, 6, ".note button").is_empty()
    tab.click("Undo")
  }

  wait(24h)
  expect warnings(tab, 6) == ["Short by 4 portions. Roast chicken keeps only until Thursday."]
  expect on_night(tab, 6, ".note button").is_empty()
}

test "a trip, or a larger batch, is offered through its own day and no later" {
  tab = open_tab("/")
  for control in ["Shop on Monday", "Lily is home on Saturday"] { tab.click(control) }

  // The clock starts at nine, so this is a minute before the end of Wednesday.
  wait(63h - 1m)
  expect on_night(tab, 1, ".note button").is_empty() and warnings(tab, 1).size == 2
  expect on_night(tab, 2, ".note button")[0] == "Add a trip on Wednesday"
  expect on_night(tab, 5, ".note button") == ["Cook more on Wednesday"]
  wait(61s)
  expect tab.count(css(".note button")) == 0 and warnings(tab, 5).size == 1
}

const mondays_list: List<Text> = [
  "Carrots", "Celery", "Mushrooms", "Onions", "Potatoes", "Whole chicken", "Heavy cream",
  "Chicken broth",
]

fn thursday_after_ticking(foods: [Text]) -> BrowserTab {
  tab = open_tab("/?screen=shopping")
  for food in foods { tick(tab, 0, food) }
  tab.click("Week")
  wait(24h * 3)
  tab
}

fn not_ticked(food: Str) -> Text { "{food}: not ticked off, and Monday's trip is over." }

test "a dinner is warned of food that has gone on a trip that's over, until it has its own" {
  set_time_limit(120s)
  tab = thursday_after_ticking(mondays_list)

  // The frittata and the tomato soup would need more from Monday.
  expect on_night(tab, 3, ".offer strong") == ["🧀 Baked ziti leftovers"]
  cook(tab, "Thursday", "Fried rice")
  expect warnings(tab, 3) == [not_ticked("Broccoli, Eggs and Rice")]
  expect on_night(tab, 3, ".note button") == ["Add a trip on Thursday"]
  tab.click("Shopping")
  expect tab.texts(css(".menu .warning"))[0] == not_ticked("Broccoli, Eggs and Rice")
  tab.click("Week")
  tab.click(css("#night-3 .note:last-child button"))
  expect warnings(tab, 3).is_empty()
  tab.click("Shopping")
  expect tab.texts(css("#trip-3 .name")) == ["Broccoli", "Eggs", "Rice"]
}

test "a past list with no ticks counts as all bought" {
  tab = thursday_after_ticking([])
  cook(tab, "Thursday", "Fried rice")
  expect warnings(tab, 3).is_empty()
}

test "a trip makes up for an unticked package that an earlier dinner was to open" {
  set_time_limit(120s)
  tab = thursday_after_ticking(mondays_list.filter(food => food != "Celery"))
  expect warnings(tab, 2).is_empty() and warnings(tab, 4)[1..] == [not_ticked("Celery")]
  tab.click("Add it to Friday's trip")
  expect warnings(tab, 4).size == 1 and warnings(tab, 2).is_empty()
  expect tab.is_visible("Not ticked off, so not counted on from Friday")
  tab.click("Shopping")
  expect tab.texts(css("#trip-4 .name")).has("Celery")

  // It turns out that Monday's trip did get it.
  tick(tab, 0, "Celery")
  expect tab.texts(css("#trip-4 .at-home")) == ["Already at home: Celery."]
}

test "unticked foods from two trips get a note each" {
  tab = thursday_after_ticking(["Carrots"])
  tab.click("Shop on Wednesday")
  tab.click("Shop on Friday")
  cook(tab, "Thursday", "Tomato soup")
  tab.click("Shopping")
  tick(tab, 2, "Celery")
  tab.click("Week")
  expect warnings(tab, 3) == [
    "Onions, Chicken broth and Crushed tomatoes: not ticked off, and Wednesday's trip is over.",
    not_ticked("Heavy cream"),
  ]
}
