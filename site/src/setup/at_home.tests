import test_tabs { css, open_tab, wait }
import time
import ../reading { at_home, bars, cook, lines, on_night, outcomes, rows, shopping_list }

with test_tabs

test "what's at home is listed with the soonest to spoil first, and can be changed" {
  tab = open_tab("/?screen=at_home")
  tab.click("Remove Carrots")
  tab.click("Edit Black beans")
  tab.type("Packages", "2")
  tab.click("Save")
  expect rows(tab, "main", 4) == [
    "Spinach | 5 oz, open | Mar 4",
    "Baked ziti leftovers | 4 portions in the freezer | May 18",
    "Black beans | 2 cans of 15 oz | Sep 17, 2027",
    "Pasta | 1 box of 16 oz | Dec 26, 2027",
  ]
}

test "open broth saves a carton, if it lasts until Wednesday's soup" {
  (use_by, line) = each(
    ("2027-03-03", "Chicken broth: 1 carton of 4 cups (Need 6 cups, less 2 cups at home)"),
    ("2027-03-02", "Chicken broth: 2 cartons of 4 cups (Need 6 cups)"),
  )
  tab = open_tab("/?screen=at_home")
  tab.click("Add groceries")
  tab.type("Which food", "Chicken broth")
  tab.click("It's already open")
  tab.type("Amount left, in cups", "2")
  tab.type("Use by", use_by)
  tab.click("Save")
  tab.click("Shopping")
  expect shopping_list(tab, 0).last() == line
}

test "yesterday's roast goes into the soup before Monday's does" {
  tab = open_tab("/?screen=at_home")
  tab.click("Add leftovers")
  tab.type("Which dish", "Roast chicken")
  tab.type("Portions left", "1")
  tab.click("Save")
  tab.click("Week")
  expect on_night(tab, 2, ".arrival")
    == ["1 portion of Roast chicken from the fridge", "1 portion of Roast chicken from Monday"]
  expect outcomes(tab, 0) == ["4 tonight", "1 later", "3 wasted"]
  expect tab.texts(css(".from-home")) == ["🍗 1 portion from the fridge"]
}

const salmon = "Salmon fillets"
const open_box = "It's already open"
const freezer_box = "It's in the freezer"

test "salmon that's added is dated two days from today, and isn't served on Sunday" {
  set_time_limit(120s)
  tab = open_tab("/?screen=at_home")
  tab.click("Add groceries")
  tab.type("Which food", salmon)
  tab.type("Packages", "2")
  expect tab.value("Use by") == "2027-03-03"
  for control in ["Save", "Week"] { tab.click(control) }
  cook(tab, "Sunday", "Baked salmon")
  expect bars(tab, salmon) == ["4 will spoil after Wednesday"]
  expect lines(tab, 4, salmon) == ["Salmon fillets: 2 packs of 2 (Need 4)"]

  wait(24h * 3)
  for control in ["At home", "Add groceries"] { tab.click(control) }
  tab.type("Which food", salmon)
  expect tab.value("Use by") == "2027-03-06"
}

test "a new line's date follows its food and both boxes, until one is typed" {
  set_time_limit(120s)
  tab = open_tab("/?screen=at_home")
  tab.click("Add groceries")
  tab.type("Which food", "Whole chicken")
  tab.click(freezer_box)
  expect tab.value("Use by") == "2027-05-30"
  tab.type("Which food", "Rice")
  expect tab.value("Use by") == "2028-02-29"
  tab.click(freezer_box)
  expect tab.value("Use by") == "2028-02-29"
  tab.click(open_box)
  expect tab.value("Use by") == "2027-08-28"
  tab.type("Use by", "2027-04-01")
  tab.type("Which food", salmon)
  for box in [open_box, freezer_box] { tab.click(box) }
  expect tab.value("Use by") == "2027-04-01"
  tab.click("Save")
  expect at_home(tab, salmon) == ["1 pack of 2 in the freezer | Apr 1"]
}

test "opening a can at home brings its date forward, and sealing the spinach doesn't put it back" {
  set_time_limit(120s)
  tab = open_tab("/?screen=at_home")
  for control in ["Edit Black beans", open_box] { tab.click(control) }
  tab.type("Amount left, in ounces", "10")
  expect tab.value("Use by") == "2027-03-04"
  for control in ["Save", "Week"] { tab.click(control) }
  expect bars(tab, "Black beans") == ["10 oz will spoil after Thursday"]
  expect lines(tab, 4, "Black beans") == ["Black beans: 2 cans of 15 oz (Need 30 oz)"]

  for control in ["At home", "Edit Spinach", open_box] { tab.click(control) }
  expect tab.value("Use by") == "2027-03-04"
}

// Four of the example's foods, in an order that lets each shorten a saved line's date.
table Sample | label: Str       | sealed: Int | opened: Int | frozen: Int? {
  rice       | "Rice"           | 365         | 180         | none
  broth      | "Chicken broth"  | 365         | 4           | 90
  beans      | "Black beans"    | 365         | 3           | none
  fish       | "Salmon fillets" | 2           | 1           | 90
}

// Days past the 31st run on into later months.
fn march(day: Int) -> time.Date {
  time.Date { year: 2027, month: 3, day: 1 }.plus_days(day - 1) else panic("no such day")
}

test "whatever the food and the boxes, a date that isn't typed never outlasts the food" {
  set_time_limit(5m)
  (is_saved, is_typed, today) = (each(false, true), each(false, true), 3)
  tab = open_tab("/?screen=at_home")
  wait(24h * (today - 1))
  tab.click(if is_saved { "Edit Black beans" } else { "Add groceries" })
  var expected = if is_saved { 201 } else { today + 365 }
  expect tab.value("Use by") == "{march(expected)}"
  if is_typed {
    expected = 100
    tab.type("Use by", "{march(expected)}")
  }

  for food in Sample.all {
    tab.type("Which food", food.label)
    for box in [none, some(freezer_box), some(open_box), some(freezer_box), some(open_box)] {
      if box is some(label) { tab.click(label) }
      unfrozen = if tab.is_checked(open_box) { food.opened } else { food.sealed }
      days = if tab.is_checked(freezer_box) { food.frozen else unfrozen } else { unfrozen }
      if not is_typed {
        expected = if is_saved { min(expected, today + days) } else { today + days }
      }

      expect tab.value("Use by") == "{march(expected)}"
    }
  }
}
