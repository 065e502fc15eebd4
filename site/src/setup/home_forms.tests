import test_tabs { open_tab, wait }
import ../reading { at_home, bars, carried_over, chores, enter, lines }

with test_tabs

const beef = "Ground beef"
const salmon = "Salmon fillets"
const open_box = "It's already open"
const freezer_box = "It's in the freezer"
const thaw_for_friday = "Thaw 2 packs of Ground beef for Friday"

test "a saved line's date stays early if its box is changed back, and Cancel undoes that" {
  tab = open_tab("/?screen=at_home")
  tab.click("Edit Black beans")
  for is_open in [true, false] {
    tab.click(open_box)
    expect tab.is_checked(open_box) == is_open and tab.value("Use by") == "2027-03-04"
  }

  tab.click("Cancel")
  expect at_home(tab, "Black beans") == ["1 can of 15 oz | Sep 17, 2027"]
}

test "a line that's taken out of the freezer is split, if only some packs were ticked as thawed" {
  set_time_limit(120s)
  tab = open_tab("/?screen=at_home")
  enter(tab, beef, "2027-05-01", packages: 3)
  wait(24h * 3)
  for control in ["Week", thaw_for_friday, "At home", "Edit {beef}", freezer_box] {
    tab.click(control)
  }

  expect tab.value("Use by") == "2027-03-05"
  tab.type("Use by", "2027-03-10")
  tab.click("Save")
  expect at_home(tab, beef)
    == ["2 packs of 1 lb, thawed | Mar 6", "1 pack of 1 lb, thawed | Mar 10"]
  tab.click("Week")
  expect chores(tab).is_empty() and lines(tab, 4, beef).is_empty()
  expect carried_over(tab, beef) == ["1 pack of 1 lb, thawed | Mar 10"]
}

test "a thawed line stays thawed when it becomes another food" {
  set_time_limit(120s)
  tab = open_tab("/?screen=at_home")
  enter(tab, salmon, "2027-05-01", packages: 2)
  for control in ["Edit {salmon}", freezer_box, "Save", "Edit {salmon}"] { tab.click(control) }
  tab.type("Which food", beef)
  tab.click("Save")
  expect at_home(tab, beef) == ["2 packs of 1 lb, thawed | Mar 2"]
  tab.click("Week")
  expect bars(tab, beef) == ["2 lb will spoil after Tuesday"]
  expect lines(tab, 4, beef) == ["Ground beef: 2 packs of 1 lb (Need 2 lb)"]
}
