// The freezer, from one screen to another.
import test_tabs { BrowserTab, css, open_tab, wait }
import ../reading {
  at_home, bars, carried_over, chores, cook, enter, lines, on_night, tick, warnings,
}

with test_tabs

const beef = "Ground beef"
const salmon = "Salmon fillets"
const too_slow = "This takes 75 min, and you have 30 min."

test "a dinner uses the fridge's pack, and then one from the freezer that's still good" {
  set_time_limit(120s)
  tab = open_tab("/?screen=at_home")
  enter(tab, beef, "2027-03-05", is_frozen: false)
  enter(tab, beef, "2027-03-04")
  enter(tab, beef, "2027-04-01", packages: 3)
  expect lines(tab, 0, beef).is_empty() and lines(tab, 4, beef).is_empty()
  expect tab.texts(css(".menu .chore")) == ["Thaw 1 pack of Ground beef for Friday"]
  tab.click("Week")
  expect chores(tab) == ["Thu: Thaw 1 pack of Ground beef for Friday"]
  expect bars(tab, beef) == ["1 lb will spoil after Thursday", "Finished on Friday"]
  expect tab.texts(css(".cold")) == ["In the freezer", "In the freezer, thawed for Friday"]
  expect (tab.count(css(".lane .frozen")), tab.count(css(".lane .thawed"))) == (8 + 7, 3)
  expect carried_over(tab, beef) == ["2 packs of 1 lb in the freezer | Apr 1"]
}

test "a frozen remainder thaws whole, and is still thawed next week" {
  set_time_limit(120s)
  tab = open_tab("/?screen=at_home")
  enter(tab, salmon, "2027-04-01", amount: "3")
  expect at_home(tab, salmon) == ["3, open, in the freezer | Apr 1"]
  tab.click("Week")
  cook(tab, "Sunday", "Baked salmon")
  expect chores(tab) == ["Sat: Thaw 3 Salmon fillets for Sunday"]
  expect lines(tab, 4, salmon) == ["Salmon fillets: 1 pack of 2 (Need 4, less 3 at home)"]
  tab.click("Week")
  tab.type("How much to cook on Sunday", "Half batch")
  expect chores(tab) == ["Sat: Thaw 3 Salmon fillets for Sunday"]
  expect lines(tab, 4, salmon).is_empty()
  expect carried_over(tab, salmon) == ["1, open, thawed | Mar 8"]

  // Correcting its line doesn't make it fresh.
  tab.click("Edit {salmon}")
  expect not tab.is_visible("It's in the freezer")
  tab.click("Save")
  expect at_home(tab, salmon) == ["1, open, thawed | Mar 8"]
  tab.click("Week")
  expect bars(tab, salmon) == ["1 will spoil after Monday"]
}

test "the week's first night carries its own reminder, and the next night's" {
  set_time_limit(120s)
  tab = open_tab("/?screen=at_home")
  enter(tab, "Whole chicken", "2027-04-01")
  enter(tab, "Heavy cream", "2027-04-01", amount: "1/2")
  enter(tab, "Heavy cream", "2027-04-01")
  tab.click("Week")
  expect chores(tab) == [
    "Mon: Thaw 1 Whole chicken for Monday, on the day before",
    "Mon: Thaw 1 carton and ½ cup of Heavy cream for Tuesday",
  ]
}

// Friday's trip is called off, and its chili's beef is bought on Monday to freeze.
fn with_beef_to_freeze() -> BrowserTab {
  tab = open_tab("/")
  for control in ["Shop on Friday", "Buy it on Monday and freeze it"] { tab.click(control) }
  tab
}

fn change_dinner(tab: BrowserTab, day: Str, change: Str) {
  for control in ["Week", "Change {day}'s dinner", change] { tab.click(control) }
}

fn cook_instead(tab: BrowserTab, day: Str, dish: Str) {
  change_dinner(tab, day, "Choose another")
  tab.click(css(".cook strong", text: dish))
}

test "beef that won't keep can be bought to freeze, until its trip is past" {
  set_time_limit(120s)
  tab = open_tab("/")
  tab.click("Shop on Friday")
  short = "Ground beef: short by 2 lb. It won't keep from Monday's trip."
  expect warnings(tab, 4) == [too_slow, short]
  expect on_night(tab, 4, ".note button")
    == ["Add a trip on Friday", "Buy it on Monday and freeze it"]
  tab.click("Buy it on Monday and freeze it")
  expect warnings(tab, 4) == [too_slow]
  expect chores(tab)
    == ["Mon: Freeze 2 packs of Ground beef", "Thu: Thaw 2 packs of Ground beef for Friday"]
  expect lines(tab, 0, beef) == ["Ground beef, to freeze: 2 packs of 1 lb (Need 2 lb)"]
  tab.click("Copy Monday's list")
  expect (tab.copied() else "").lines().has("Ground beef, to freeze: 2 packs of 1 lb")

  for control in ["Week", "Buy Ground beef to freeze for Friday"] { tab.click(control) }
  expect warnings(tab, 4) == [too_slow, short] and chores(tab).is_empty()
  wait(24h)
  expect on_night(tab, 4, ".note button") == ["Add a trip on Friday"]
}

test "the choice follows its dinner, and does nothing while fresh beef would keep" {
  set_time_limit(120s)
  tab = with_beef_to_freeze()
  change_dinner(tab, "Friday", "Swap with Tuesday")
  expect chores(tab).is_empty()
  expect lines(tab, 0, beef) == ["Ground beef: 2 packs of 1 lb (Need 2 lb)"]
  change_dinner(tab, "Tuesday", "Move to Sunday")
  expect chores(tab).last() == "Sat: Thaw 2 packs of Ground beef for Sunday"
}

test "ticked beef stays frozen when its dinner is dropped, and serves next week" {
  set_time_limit(120s)
  tab = with_beef_to_freeze()
  cook_instead(tab, "Tuesday", "Tacos")
  expect lines(tab, 0, beef) == [
    "Ground beef: 1 pack of 1 lb (Need 1 lb)",
    "Ground beef, to freeze: 2 packs of 1 lb (Need 2 lb)",
  ]
  for name in [beef, "Ground beef, to freeze"] { tick(tab, 0, name) }
  change_dinner(tab, "Friday", "Remove")
  expect chores(tab) == ["Mon: Freeze 2 packs of Ground beef"]
  expect bars(tab, beef) == ["2 lb left for next week"]
  expect carried_over(tab, beef) == ["2 packs of 1 lb in the freezer | May 30"]
  tab.click("Week")
  cook(tab, "Wednesday", "Tacos")
  expect chores(tab) == ["Tue: Thaw 1 pack of Ground beef for Wednesday"]
  expect lines(tab, 0, beef).is_empty()
}

test "a food's time in the freezer can't be blanked while the week freezes it" {
  set_time_limit(120s)
  tab = with_beef_to_freeze()
  for is_frozen in [true, false] {
    for control in ["Foods", "Edit Ground beef"] { tab.click(control) }
    tab.type("Keeps frozen", "")
    tab.click("Save")
    expect tab.is_visible("This week freezes Ground beef, so Keeps frozen can't be blank.")
      == is_frozen
    if is_frozen {
      for control in ["Cancel", "Week", "Buy Ground beef to freeze for Friday"] {
        tab.click(control)
      }
    }
  }

  tab.click("Week")
  expect on_night(tab, 4, ".note button") == ["Add a trip on Friday"]
}
