// The freezer, from one screen to another.
import test_tabs { BrowserTab, css, open_tab, wait }
import ../reading {
  at_home, bars, carried_over, change_dinner, chores, cook, cook_instead, enter, lines,
  offers_at_bars, on_night, tick, warnings,
}

with test_tabs

const beef = "Ground beef"
const broth = "Chicken broth"
const salmon = "Salmon fillets"
const too_slow = "This takes 75 min, and you have 30 min."
const thaw_for_friday = "Thaw 2 packs of Ground beef for Friday"

// Friday's trip is called off, and its chili's beef is bought on Monday to freeze.
fn with_beef_to_freeze() -> BrowserTab {
  tab = open_tab("/")
  for control in ["Shop on Friday", "Buy it on Monday and freeze it"] { tab.click(control) }
  tab
}

fn with_mondays_list_ticked() -> BrowserTab {
  tab = with_beef_to_freeze()
  tab.click("Shopping")
  for name in tab.texts(css("#trip-0 .name")) { tick(tab, 0, name) }
  tab.click("Week")
  tab
}

fn with_beef_ticked_early() -> BrowserTab {
  tab = open_tab("/?screen=shopping")
  tick(tab, 4, beef)
  for control in ["Tick it off", "Week"] { tab.click(control) }
  tab
}

test "a dinner uses the fridge's pack, and then one from the freezer that's still good" {
  set_time_limit(120s)
  tab = open_tab("/?screen=at_home")
  enter(tab, beef, "2027-03-05", is_frozen: false)
  enter(tab, beef, "2027-03-04")
  enter(tab, beef, "2027-04-01", packages: 3)
  expect lines(tab, 0, beef).is_empty() and lines(tab, 4, beef).is_empty()
  expect tab.texts(css(".menu .chore")) == ["Thaw 1 pack of Ground beef for Friday"]
  tab.click("Week")
  expect chores(tab) == ["Thu: Thaw 1 pack of Ground beef for Friday"]
  expect bars(tab, beef) == ["1 lb will spoil after Thursday", "Finished on Friday"]
  expect tab.count(css(".lane button")) == 1
    and tab.is_visible("Freeze 2 cups of Chicken broth on Wednesday")
  expect tab.texts(css(".cold")) == ["In the freezer", "In the freezer, thawed for Friday"]
  expect (tab.count(css(".lane .frozen")), tab.count(css(".lane .thawed"))) == (8 + 7, 3)
  expect carried_over(tab, beef) == ["2 packs of 1 lb in the freezer | Apr 1"]
}

test "a frozen remainder thaws whole, and is still thawed next week" {
  set_time_limit(120s)
  tab = open_tab("/?screen=at_home")
  enter(tab, salmon, "2027-04-01", amount: "3")
  expect at_home(tab, salmon) == ["3, open, in the freezer | Apr 1"]
  tab.click("Week")
  cook(tab, "Sunday", "Baked salmon")
  expect chores(tab) == ["Sat: Thaw 3 Salmon fillets for Sunday"]
  expect lines(tab, 4, salmon) == ["Salmon fillets: 1 pack of 2 (Need 4, less 3 at home)"]
  tab.click("Week")
  tab.type("How much to cook on Sunday", "Half batch")
  expect chores(tab) == ["Sat: Thaw 3 Salmon fillets for Sunday"]
  expect lines(tab, 4, salmon).is_empty()
  expect carried_over(tab, salmon) == ["1, open, thawed | Mar 8"]

  // Correcting its line doesn't make it fresh.
  tab.click("Edit {salmon}")
  expect not tab.is_visible("It's in the freezer")
  tab.click("Save")
  expect at_home(tab, salmon) == ["1, open, thawed | Mar 8"]
  tab.click("Week")
  expect bars(tab, salmon) == ["1 will spoil after Monday"] and offers_at_bars(tab).is_empty()
}

test "the week's first night carries its own reminder, and the next night's" {
  set_time_limit(120s)
  tab = open_tab("/?screen=at_home")
  enter(tab, "Whole chicken", "2027-04-01")
  enter(tab, "Heavy cream", "2027-04-01", amount: "1/2")
  enter(tab, "Heavy cream", "2027-04-01")
  tab.click("Week")
  expect chores(tab) == [
    "Mon: Thaw 1 Whole chicken for Monday, on the day before",
    "Mon: Thaw 1 carton and ½ cup of Heavy cream for Tuesday",
  ]
}

test "beef that won't keep can be bought to freeze, until its trip is past" {
  set_time_limit(120s)
  tab = open_tab("/")
  tab.click("Shop on Friday")
  short = "Ground beef: short by 2 lb. It won't keep from Monday's trip."
  expect warnings(tab, 4) == [too_slow, short]
  expect on_night(tab, 4, ".note button")
    == ["Add a trip on Friday", "Buy it on Monday and freeze it"]
  tab.click("Buy it on Monday and freeze it")
  expect warnings(tab, 4) == [too_slow]
  expect chores(tab)
    == ["Mon: Freeze 2 packs of Ground beef", "Thu: Thaw 2 packs of Ground beef for Friday"]
  expect lines(tab, 0, beef) == ["Ground beef, to freeze: 2 packs of 1 lb (Need 2 lb)"]
  tab.click("Copy Monday's list")
  expect (tab.copied() else "").lines().has("Ground beef, to freeze: 2 packs of 1 lb")

  for control in ["Week", "Buy Ground beef to freeze for Friday"] { tab.click(control) }
  expect warnings(tab, 4) == [too_slow, short] and chores(tab).is_empty()
  wait(24h)
  expect on_night(tab, 4, ".note button") == ["Add a trip on Friday"]
}

test "the choice follows its dinner, and does nothing while fresh beef would keep" {
  set_time_limit(120s)
  tab = with_beef_to_freeze()
  change_dinner(tab, "Friday", "Swap with Tuesday")
  expect chores(tab).is_empty()
  expect lines(tab, 0, beef) == ["Ground beef: 2 packs of 1 lb (Need 2 lb)"]
  change_dinner(tab, "Tuesday", "Move to Sunday")
  expect chores(tab).last() == "Sat: Thaw 2 packs of Ground beef for Sunday"
}

test "ticked beef stays frozen when its dinner is dropped, and serves next week" {
  set_time_limit(120s)
  tab = with_beef_to_freeze()
  cook_instead(tab, "Tuesday", "Tacos")
  expect lines(tab, 0, beef) == [
    "Ground beef: 1 pack of 1 lb (Need 1 lb)",
    "Ground beef, to freeze: 2 packs of 1 lb (Need 2 lb)",
  ]
  for name in [beef, "Ground beef, to freeze"] { tick(tab, 0, name) }
  change_dinner(tab, "Friday", "Remove")
  expect chores(tab) == ["Mon: Freeze 2 packs of Ground beef"]
  expect bars(tab, beef) == ["2 lb left for next week"]
  expect carried_over(tab, beef) == ["2 packs of 1 lb in the freezer | May 30"]
  tab.click("Week")
  expect on_night(tab, 2, ".offer span").any(it => it.starts_with("Thaws the ground beef."))
  cook(tab, "Wednesday", "Tacos")
  expect chores(tab) == ["Tue: Thaw 1 pack of Ground beef for Wednesday"]
  expect lines(tab, 0, beef).is_empty()
}

test "a food's time in the freezer can't be blanked while the week freezes it" {
  set_time_limit(120s)
  tab = with_beef_to_freeze()
  for is_frozen in [true, false] {
    for control in ["Foods", "Edit Ground beef"] { tab.click(control) }
    tab.type("Keeps frozen", "")
    tab.click("Save")
    expect tab.is_visible("This week freezes Ground beef, so Keeps frozen can't be blank.")
      == is_frozen
    if is_frozen {
      for control in ["Cancel", "Week", "Buy Ground beef to freeze for Friday"] {
        tab.click(control)
      }
    }
  }

  tab.click("Week")
  expect on_night(tab, 4, ".note button") == ["Add a trip on Friday"]
}

test "the soup's broth can be frozen after its dinner, or today if that's later" {
  tab = open_tab("/")
  expect offers_at_bars(tab) == ["Freeze it on Wednesday"]
  wait(24h * 4)
  expect offers_at_bars(tab) == ["Freeze it on Friday"]
  wait(24h * 3)
  expect offers_at_bars(tab).is_empty()
}

test "frozen broth is carried over, or else thawed for a later dinner" {
  set_time_limit(120s)
  tab = open_tab("/")
  tab.click("Freeze 2 cups of Chicken broth on Wednesday")
  expect bars(tab, broth) == ["2 cups left for next week"]
  expect tab.texts(css(".cold")) == ["Frozen on Wednesday"]
  expect carried_over(tab, broth) == ["2 cups, open, in the freezer | Jun 1"]
  for control in ["Undo", "Week"] { tab.click(control) }
  cook(tab, "Sunday", "Tomato soup")
  notes: List<Text> = ["Freeze 2 cups of Chicken broth", "Thaw 2 cups of Chicken broth for Sunday"]
  expect chores(tab) == ["Wed: {notes[0]}", "Sat: {notes[1]}"]
  expect lines(tab, 4, broth).is_empty() and tab.texts(css(".menu .what")) == notes
  expect carried_over(tab, broth).is_empty()
}

test "only what's left is frozen, and the choice can be taken back" {
  set_time_limit(120s)
  tab = open_tab("/")
  tab.click("Freeze 2 cups of Chicken broth on Wednesday")
  tab.type("How much to cook on Wednesday", "Half batch")
  expect chores(tab) == ["Wed: Freeze 1 cup of Chicken broth"]
  tab.type("How much to cook on Wednesday", "2 batches")
  expect chores(tab) == ["Wed: None of that Chicken broth is left to freeze"]
  tab.type("How much to cook on Wednesday", "1 batch")
  tab.click("Don't freeze Chicken broth on Wednesday")
  expect chores(tab).is_empty() and bars(tab, broth) == ["2 cups will spoil after Sunday"]
}

test "beef that's ticked off too early can be frozen while it's good" {
  set_time_limit(120s)
  tab = with_beef_ticked_early()
  expect bars(tab, beef) == ["2 lb will spoil after Wednesday"]
  expect tab.texts(css(".lane:nth-child(2) .cell"))[..4] == ["1 lb, sealed", "", "", "Spoiled"]
  wait(24h)
  tab.click("Freeze 2 packs of Ground beef on Tuesday")
  expect bars(tab, beef) == ["Finished on Friday"]
  expect chores(tab)
    == ["Tue: Freeze 2 packs of Ground beef", "Thu: Thaw 2 packs of Ground beef for Friday"]
  expect lines(tab, 4, beef) == ["Ground beef: 2 packs of 1 lb (Need 2 lb)"]
  expect tab.texts(css("input:checked + .name")) == [beef]
  for control in ["Undo", "Week"] { tab.click(control) }
  wait(24h * 2)
  expect offers_at_bars(tab) == ["Freeze it on Thursday"]
  expect tab.is_visible("Freeze 2 cups of Chicken broth on Thursday")
}

test "a short dinner is offered the food that would spoil before it" {
  set_time_limit(120s)
  tab = with_beef_ticked_early()
  tab.click("Shop on Friday")
  offer = "Freeze 2 packs of Ground beef on Monday"
  expect on_night(tab, 4, ".note button")
    == ["Add a trip on Friday", "Buy it on Monday and freeze it", offer]
  tab.click(css(".note button", text: offer))
  expect warnings(tab, 4) == [too_slow]
}

test "ticked beef stays thawed, and keeps from Friday, wherever its dinner goes" {
  set_time_limit(120s)
  tab = with_mondays_list_ticked()
  wait(24h * 3)
  tab.click(thaw_for_friday)
  change_dinner(tab, "Friday", "Swap with Saturday")
  expect not warnings(tab, 5).any(it => it.contains(beef))
  expect chores(tab)[1..] == ["Thu: {thaw_for_friday}"] and tab.is_checked(thaw_for_friday)

  change_dinner(tab, "Saturday", "Move to Sunday")
  expect bars(tab, beef)[0] == "2 lb will spoil after Saturday"
  expect offers_at_bars(tab).size == 1
    and tab.is_visible("Freeze 2 cups of Chicken broth on Thursday")
  expect warnings(tab, 6).any(it => it.contains(beef))
  expect on_night(tab, 6, ".note button") == ["Add a trip on Sunday"]

  tab.click(thaw_for_friday)
  expect chores(tab)[1..] == ["Sat: Thaw 2 packs of Ground beef for Sunday"]
  expect not warnings(tab, 6).any(it => it.contains(beef))
}

test "a reminder can be ticked from its day on, and until then its dinner is warned on the day" {
  set_time_limit(120s)
  tab = with_mondays_list_ticked()
  wait(24h * 2)
  expect tab.is_disabled(thaw_for_friday)
  wait(24h)
  expect not tab.is_disabled(thaw_for_friday) and warnings(tab, 4) == [too_slow]
  wait(24h)
  expect warnings(tab, 4)
    == [too_slow, "Ground beef may still be frozen. Tick its reminder once it's thawed."]
  for control in ["Shopping", thaw_for_friday, "Week"] { tab.click(control) }
  tab.reload()
  expect warnings(tab, 4) == [too_slow] and tab.is_checked(thaw_for_friday)
}

test "moving the week keeps a night's freezing if its date stays, and otherwise asks first" {
  set_time_limit(120s)
  tab = open_tab("/")
  for control in ["Freeze 2 cups of Chicken broth on Wednesday", "Family"] { tab.click(control) }
  tab.type("First night", "2027-02-28")
  for control in ["Move the week", "Week"] { tab.click(control) }
  expect on_night(tab, 3, ".what") == ["Freeze 2 cups of Chicken broth"]
  tab.click("Family")
  tab.type("First night", "2027-03-08")
  tab.click("Move the week")
  expect tab.is_visible("Clear the ticks, freezing and thawing of nights that get a new date?")
  for control in ["Clear them", "Week"] { tab.click(control) }
  expect chores(tab).is_empty()
}

test "a trip that's called off leaves its food frozen or thawed, with the same dates" {
  set_time_limit(120s)
  tab = with_beef_ticked_early()
  wait(24h)
  for control in ["Freeze 2 packs of Ground beef on Tuesday", "Shop on Friday"] {
    tab.click(control)
  }

  expect warnings(tab, 4) == [too_slow]
  expect at_home(tab, beef) == ["2 packs of 1 lb. Frozen on Tuesday, until May 31: 2 lb | Mar 3"]
  wait(24h * 2)
  for control in ["Week", thaw_for_friday] { tab.click(control) }
  expect at_home(tab, beef) == ["2 packs of 1 lb. Thawed for Friday, until Mar 6: 2 lb | Mar 3"]
}

test "what was bought to freeze goes under At home in the freezer, if its trip is called off" {
  set_time_limit(120s)
  tab = with_beef_to_freeze()
  tab.click("Shopping")
  tick(tab, 0, "Ground beef, to freeze")
  for control in ["Week", "Shop on Monday"] { tab.click(control) }
  expect chores(tab) == ["Thu: {thaw_for_friday}"]
  expect at_home(tab, beef) == ["2 packs of 1 lb in the freezer | May 30"]
}

test "beef that's ticked off before the week begins keeps its note to freeze, with its date" {
  set_time_limit(5m)
  tab = open_tab("/")
  tab.click("Shop on Friday")
  wait(24h * 6)
  for control in ["Start next week", "Start it"] { tab.click(control) }
  cook(tab, "Friday", "Tacos")
  tab.click("Buy it on Monday and freeze it")
  (freeze, thaw) = ("Freeze 1 pack of Ground beef", "Thaw 1 pack of Ground beef for Friday")
  expect chores(tab) == ["Mon: {freeze}", "Thu: {thaw}"]

  tab.click("Shopping")
  tick(tab, 0, "Ground beef, to freeze")
  tab.reload()
  tab.set_printing(true)
  expect tab.texts(css(".menu .what")) == ["{freeze} on Mar 7", "{thaw}"]
  expect tab.is_visible("{freeze} on Mar 7")
  tab.set_printing(false)
  tab.click("Week")
  expect chores(tab) == ["Mon: {freeze} on Mar 7", "Thu: {thaw}"]

  tab.click("Shopping")
  tick(tab, 0, "Ground beef, to freeze")
  tab.click("Week")
  expect chores(tab) == ["Mon: {freeze}", "Thu: {thaw}"]
}

test "a dinner that grows after its beef is ticked off early has a second note to freeze" {
  set_time_limit(5m)
  tab = open_tab("/")
  tab.click("Shop on Friday")
  wait(24h * 5)
  for control in ["Start next week", "Start it"] { tab.click(control) }
  cook(tab, "Friday", "Tacos")
  for control in ["Buy it on Monday and freeze it", "Shopping"] { tab.click(control) }
  tick(tab, 0, "Ground beef, to freeze")
  tab.click("Week")
  tab.type("How much to cook on Friday", "2 batches")
  expect chores(tab) == [
    "Mon: Freeze 1 pack of Ground beef on Mar 6",
    "Mon: Freeze 1 pack of Ground beef",
    "Thu: Thaw 2 packs of Ground beef for Friday",
  ]
  expect lines(tab, 0, beef)
    == ["Ground beef, to freeze: 1 pack of 1 lb (Need 2 lb. You already bought 1 pack of 1 lb)"]
}
