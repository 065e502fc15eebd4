// The freezer, from one screen to another.
import test_tabs { css, open_tab }
import ../reading { at_home, bars, carried_over, chores, cook, enter, lines }

with test_tabs

const beef = "Ground beef"
const salmon = "Salmon fillets"

test "a dinner uses the fridge's pack, and then one from the freezer that's still good" {
  set_time_limit(120s)
  tab = open_tab("/?screen=at_home")
  enter(tab, beef, "2027-03-05", is_frozen: false)
  enter(tab, beef, "2027-03-04")
  enter(tab, beef, "2027-04-01", packages: 3)
  expect lines(tab, 0, beef).is_empty() and lines(tab, 4, beef).is_empty()
  expect tab.texts(css(".menu .chore")) == ["Thaw 1 pack of Ground beef for Friday"]
  tab.click("Week")
  expect chores(tab) == ["Thu: Thaw 1 pack of Ground beef for Friday"]
  expect bars(tab, beef) == ["1 lb will spoil after Thursday", "Finished on Friday"]
  expect tab.texts(css(".cold")) == ["In the freezer", "In the freezer, thawed for Friday"]
  expect (tab.count(css(".lane .frozen")), tab.count(css(".lane .thawed"))) == (8 + 7, 3)
  expect carried_over(tab, beef) == ["2 packs of 1 lb in the freezer | Apr 1"]
}

test "a frozen remainder thaws whole, and is still thawed next week" {
  set_time_limit(120s)
  tab = open_tab("/?screen=at_home")
  enter(tab, salmon, "2027-04-01", amount: "3")
  expect at_home(tab, salmon) == ["3, open, in the freezer | Apr 1"]
  tab.click("Week")
  cook(tab, "Sunday", "Baked salmon")
  expect chores(tab) == ["Sat: Thaw 3 Salmon fillets for Sunday"]
  expect lines(tab, 4, salmon) == ["Salmon fillets: 1 pack of 2 (Need 4, less 3 at home)"]
  tab.click("Week")
  tab.type("How much to cook on Sunday", "Half batch")
  expect chores(tab) == ["Sat: Thaw 3 Salmon fillets for Sunday"]
  expect lines(tab, 4, salmon).is_empty()
  expect carried_over(tab, salmon) == ["1, open, thawed | Mar 8"]

  // Correcting its line doesn't make it fresh.
  tab.click("Edit {salmon}")
  expect not tab.is_visible("It's in the freezer")
  tab.click("Save")
  expect at_home(tab, salmon) == ["1, open, thawed | Mar 8"]
  tab.click("Week")
  expect bars(tab, salmon) == ["1 will spoil after Monday"]
}

test "the week's first night carries its own reminder, and the next night's" {
  set_time_limit(120s)
  tab = open_tab("/?screen=at_home")
  enter(tab, "Whole chicken", "2027-04-01")
  enter(tab, "Heavy cream", "2027-04-01", amount: "1/2")
  enter(tab, "Heavy cream", "2027-04-01")
  tab.click("Week")
  expect chores(tab) == [
    "Mon: Thaw 1 Whole chicken for Monday, on the day before",
    "Mon: Thaw 1 carton and ½ cup of Heavy cream for Tuesday",
  ]
}
