// The form for groceries at home: the dates that it offers, and the corrections that it saves.
import test_tabs { BrowserTab, css, open_tab, wait }
import time
import ../reading {
  at_home, bars, carried_over, change_dinner, chores, cook, enter, lines, offers_at_bars,
}

with test_tabs

const beef = "Ground beef"
const salmon = "Salmon fillets"
const open_box = "It's already open"
const freezer_box = "It's in the freezer"
const cannot_refreeze = "It has been thawed, so it can't be frozen again."
const thaw_for_friday = "Thaw 2 packs of Ground beef for Friday"

// Four of the example's foods, in an order that lets each shorten a saved line's date.
table Sample | label: Str       | sealed: Int | opened: Int | frozen: Int? {
  rice       | "Rice"           | 365         | 180         | none
  broth      | "Chicken broth"  | 365         | 4           | 90
  beans      | "Black beans"    | 365         | 3           | none
  fish       | "Salmon fillets" | 2           | 1           | 90
}

// Days past the 31st run on into later months.
fn march(day: Int) -> time.Date {
  time.Date { year: 2027, month: 3, day: 1 }.plus_days(day - 1) else panic("no such day")
}

// It's Thursday, and the chili is gone, though its beef from the freezer is ticked as thawed.
fn with_beef_thawed_for_nothing() -> BrowserTab {
  tab = open_tab("/?screen=at_home")
  enter(tab, beef, "2027-05-01", packages: 2)
  wait(24h * 3)
  for control in ["Week", thaw_for_friday] { tab.click(control) }
  change_dinner(tab, "Friday", "Remove")
  tab
}

test "salmon that's added is dated two days from today, and isn't served on Sunday" {
  set_time_limit(120s)
  tab = open_tab("/?screen=at_home")
  tab.click("Add groceries")
  tab.type("Which food", salmon)
  tab.type("Packages", "2")
  expect tab.value("Use by") == "2027-03-03"
  for control in ["Save", "Week"] { tab.click(control) }
  cook(tab, "Sunday", "Baked salmon")
  expect bars(tab, salmon) == ["4 will spoil after Wednesday"]
  expect lines(tab, 4, salmon) == ["Salmon fillets: 2 packs of 2 (Need 4)"]

  wait(24h * 3)
  for control in ["At home", "Add groceries"] { tab.click(control) }
  tab.type("Which food", salmon)
  expect tab.value("Use by") == "2027-03-06"
}

test "a new line's date follows its food and both boxes, until one is typed" {
  set_time_limit(120s)
  tab = open_tab("/?screen=at_home")
  tab.click("Add groceries")
  tab.type("Which food", "Whole chicken")
  tab.click(freezer_box)
  expect tab.value("Use by") == "2027-05-30"
  tab.type("Which food", "Rice")
  expect tab.value("Use by") == "2028-02-29"
  tab.click(freezer_box)
  expect tab.value("Use by") == "2028-02-29"
  tab.click(open_box)
  expect tab.value("Use by") == "2027-08-28"
  tab.type("Use by", "2027-04-01")
  tab.type("Which food", salmon)
  for box in [open_box, freezer_box] { tab.click(box) }
  expect tab.value("Use by") == "2027-04-01"
  tab.click("Save")
  expect at_home(tab, salmon) == ["1 pack of 2 in the freezer | Apr 1"]
}

test "opening a can at home brings its date forward, and sealing the spinach doesn't put it back" {
  set_time_limit(120s)
  tab = open_tab("/?screen=at_home")
  for control in ["Edit Black beans", open_box] { tab.click(control) }
  tab.type("Amount left, in ounces", "10")
  expect tab.value("Use by") == "2027-03-04"
  for control in ["Save", "Week"] { tab.click(control) }
  expect bars(tab, "Black beans") == ["10 oz will spoil after Thursday"]
  expect lines(tab, 4, "Black beans") == ["Black beans: 2 cans of 15 oz (Need 30 oz)"]

  for control in ["At home", "Edit Spinach", open_box] { tab.click(control) }
  expect tab.value("Use by") == "2027-03-04"
}

test "whatever the food and the boxes, a date that isn't typed never outlasts the food" {
  set_time_limit(5m)
  (is_saved, is_typed, today) = (each(false, true), each(false, true), 3)
  tab = open_tab("/?screen=at_home")
  wait(24h * (today - 1))
  tab.click(if is_saved { "Edit Black beans" } else { "Add groceries" })
  var expected = if is_saved { 201 } else { today + 365 }
  expect tab.value("Use by") == "{march(expected)}"
  if is_typed {
    expected = 100
    tab.type("Use by", "{march(expected)}")
  }

  for food in Sample.all {
    tab.type("Which food", food.label)
    for box in [none, some(freezer_box), some(open_box), some(freezer_box), some(open_box)] {
      if box is some(label) { tab.click(label) }
      unfrozen = if tab.is_checked(open_box) { food.opened } else { food.sealed }
      days = if tab.is_checked(freezer_box) { food.frozen else unfrozen } else { unfrozen }
      if not is_typed {
        expected = if is_saved { min(expected, today + days) } else { today + days }
      }

      expect tab.value("Use by") == "{march(expected)}"
    }
  }
}

test "a saved line's date stays early if its box is changed back, and Cancel undoes that" {
  tab = open_tab("/?screen=at_home")
  tab.click("Edit Black beans")
  for is_open in [true, false] {
    tab.click(open_box)
    expect tab.is_checked(open_box) == is_open and tab.value("Use by") == "2027-03-04"
  }

  tab.click("Cancel")
  expect at_home(tab, "Black beans") == ["1 can of 15 oz | Sep 17, 2027"]
}

test "beef that's taken out of the freezer under At home is thawed, and keeps as its tick allowed" {
  set_time_limit(5m)
  (days_later, is_typed) = each((1, false), (3, false), (1, true))
  tab = with_beef_thawed_for_nothing()
  wait(24h * days_later)
  for control in ["At home", "Edit {beef}"] { tab.click(control) }
  expect not tab.is_visible(cannot_refreeze)
  tab.click(freezer_box)
  expect tab.value("Use by") == "2027-03-06" and tab.is_visible(cannot_refreeze)
  if is_typed { tab.type("Use by", "2027-05-01") }
  tab.click("Save")
  expect at_home(tab, beef) == ["2 packs of 1 lb, thawed | Mar 6"]
  tab.click("Week")
  expect bars(tab, beef) == ["2 lb will spoil after Saturday"]
  expect tab.count(css(`.lane button[aria-label*="Ground beef"]`)) == 0
  expect carried_over(tab, beef).is_empty()
}

test "salmon that's taken out of the freezer with no reminder is thawed, and keeps as if open" {
  set_time_limit(120s)
  tab = open_tab("/?screen=at_home")
  enter(tab, salmon, "2027-05-01", packages: 2)
  for control in ["Edit {salmon}", freezer_box, "Save"] { tab.click(control) }
  expect at_home(tab, salmon) == ["2 packs of 2, thawed | Mar 2"]
  tab.click("Week")
  expect bars(tab, salmon) == ["4 will spoil after Tuesday"]
  expect offers_at_bars(tab) == ["Freeze it on Wednesday"]
    and tab.is_visible("Freeze 2 cups of Chicken broth on Wednesday")
}

test "a form that's open in another tab can't put a thawed line back in the freezer" {
  set_time_limit(120s)
  tab = with_beef_thawed_for_nothing()
  other = open_tab("/?screen=at_home")
  other.click("Edit {beef}")
  for control in ["At home", "Edit {beef}", freezer_box, "Save"] { tab.click(control) }
  expect other.is_visible(cannot_refreeze) and not other.is_visible(freezer_box)
  expect other.is_visible("What you ticked as thawed won't keep past Mar 6, whatever you enter.")
  other.click("Save")
  expect at_home(tab, beef) == ["2 packs of 1 lb, thawed | Mar 6"]
}

test "a line that's taken out of the freezer is split, if only some packs were ticked as thawed" {
  set_time_limit(120s)
  tab = open_tab("/?screen=at_home")
  enter(tab, beef, "2027-05-01", packages: 3)
  wait(24h * 3)
  for control in ["Week", thaw_for_friday, "At home", "Edit {beef}", freezer_box] {
    tab.click(control)
  }

  expect tab.value("Use by") == "2027-03-05"
  tab.type("Use by", "2027-03-10")
  tab.click("Save")
  expect at_home(tab, beef)
    == ["2 packs of 1 lb, thawed | Mar 6", "1 pack of 1 lb, thawed | Mar 10"]
  tab.click("Week")
  expect chores(tab).is_empty() and lines(tab, 4, beef).is_empty()
  expect carried_over(tab, beef) == ["1 pack of 1 lb, thawed | Mar 10"]
}

test "a thawed line stays thawed when it becomes another food" {
  set_time_limit(120s)
  tab = open_tab("/?screen=at_home")
  enter(tab, salmon, "2027-05-01", packages: 2)
  for control in ["Edit {salmon}", freezer_box, "Save", "Edit {salmon}"] { tab.click(control) }
  tab.type("Which food", beef)
  tab.click("Save")
  expect at_home(tab, beef) == ["2 packs of 1 lb, thawed | Mar 2"]
  tab.click("Week")
  expect bars(tab, beef) == ["2 lb will spoil after Tuesday"]
  expect lines(tab, 4, beef) == ["Ground beef: 2 packs of 1 lb (Need 2 lb)"]
}
