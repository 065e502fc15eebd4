import test_tabs { BrowserTab, css, open_tab }
import ../reading {
  at_home, change_dinner, cook, cook_instead, on_night, outcomes, rows, shopping_list, totals,
  warnings,
}

with test_tabs

fn packing(count: Int, day: Str) -> BrowserTab {
  tab = open_tab("/")
  tab.type("Lunches to pack on {day}", "{count}")
  tab
}

fn notes(tab: BrowserTab, day: Int) -> List<Text> { on_night(tab, day, ".packing") }

test "only a dinner that's cooked has lunches to pack, from 0 to 20, and it begins with none" {
  tab = open_tab("/")
  for control in ["Choose dinner for Sunday", "Eat out"] { tab.click(control) }
  expect List.filled_by(7, day => on_night(tab, day, ".lunches").size) == [1, 1, 1, 0, 1, 0, 0]
  expect on_night(tab, 0, ".lunches option") == List.filled_by(21, count => "{count}")
  expect tab.value("Lunches to pack on Monday") == "0" and tab.count(css(".packing")) == 0
}

test "Monday's spare roast goes into Tuesday's lunches, and the lists stay as they were" {
  set_time_limit(120s)
  tab = open_tab("/?screen=shopping")
  lists = (shopping_list(tab, 0), shopping_list(tab, 4))
  tab.click("Week")
  expect tab.is_visible("Plan Roast chicken leftovers")
  tab.type("Lunches to pack on Monday", "2")
  for _ in ["at once", "after a reload"] {
    expect tab.value("Lunches to pack on Monday") == "2"
    expect notes(tab, 0) == ["Pack 2 lunches for Tuesday"] and tab.count(css(".packing")) == 1
    expect on_night(tab, 2, ".arrival") == ["2 portions of Roast chicken from Monday"]
    expect not tab.is_visible("Plan Roast chicken leftovers")
    expect totals(tab) == "30 cooked, 21 eaten, 9 frozen, 0 wasted"
    tab.click("Shopping")
    expect tab.texts(css(".menu .packing")) == ["Pack 2 lunches for Tuesday"]
    expect (shopping_list(tab, 0), shopping_list(tab, 4)) == lists
    tab.click("Week")
    tab.reload()
  }
}

test "the night and the menu say what to pack on paper too" {
  tab = packing(2, "Monday")
  tab.click(each("Week", "Shopping"))
  tab.set_printing(true)
  expect tab.is_visible("Pack 2 lunches for Tuesday") and not tab.is_visible("Undo")
}

test "lunches have their own dots and are named in the table, and aren't drawn as leftovers" {
  tab = packing(2, "Monday")
  expect outcomes(tab, 0) == ["4 tonight", "2 lunches", "2 later"]
  expect tab.count(css("#night-0 .dots .lunch")) == 2
  expect rows(tab, "main", 7)[1]
    == "Roast chicken | Monday | Thursday | 8 | 4 on Monday, 2 lunches for Tuesday, 2 on Wednesday | 0 | 0"
  expect on_night(tab, 0, ".arrival").is_empty() and on_night(tab, 1, ".arrival").is_empty()
  expect tab.texts(css(".trace")) == ["🍗 2 portions", "🍲 2 portions"]
}

test "lunches come ahead of a later dinner, which can have more cooked" {
  tab = packing(3, "Monday")
  expect notes(tab, 0) == ["Pack 3 lunches for Tuesday"] and warnings(tab, 0).is_empty()
  expect warnings(tab, 2) == ["Short by 1 portion. Roast chicken from Monday runs out."]
  tab.click("Cook more on Monday")
  expect tab.value("How much to cook on Monday") == "one_and_a_half" and warnings(tab, 2).is_empty()
  expect totals(tab) == "34 cooked, 22 eaten, 9 frozen, 3 wasted"
}

test "dinner is served first, and its lunches are missing until more is cooked" {
  tab = packing(2, "Tuesday")
  expect outcomes(tab, 1) == ["4 tonight"] and tab.count(css(".packing")) == 0
  expect warnings(tab, 1) == ["2 lunches are missing. This makes only 4."]
  tab.click("Cook more on Tuesday")
  expect tab.value("How much to cook on Tuesday") == "one_and_a_half"
  expect notes(tab, 1) == ["Pack 2 lunches for Wednesday"] and warnings(tab, 1).is_empty()
  expect totals(tab) == "32 cooked, 21 eaten, 9 frozen, 2 wasted"
}

test "a night packs what there is, and is warned of the rest" {
  tab = packing(2, "Tuesday")
  tab.click("Joe is home on Tuesday")
  expect notes(tab, 1) == ["Pack 1 lunch for Wednesday"]
  expect outcomes(tab, 1) == ["3 tonight", "1 lunch"]
  expect warnings(tab, 1) == ["1 lunch is missing. This makes only 4."]
  expect totals(tab) == "30 cooked, 19 eaten, 9 frozen, 2 wasted"
  tab.click("Shopping")
  expect tab.texts(css(".menu .packing")) == ["Pack 1 lunch for Wednesday"]
  expect tab.texts(css(".menu .warning"))[0] == "1 lunch is missing. This makes only 4."
}

test "Friday's lunches are eaten this week, and the freezer gets what remains" {
  tab = packing(2, "Friday")
  expect notes(tab, 4) == ["Pack 2 lunches for Mar 8"]
  expect totals(tab) == "30 cooked, 21 eaten, 7 frozen, 2 wasted"
  tab.click("Shopping")
  expect tab.texts(css(".reminder")).last() == "Freeze 3 portions."
  for control in ["Week", "Start next week", "Start it"] { tab.click(control) }
  expect not tab.has_text(css("main"), "lunch")
  expect at_home(tab, "Beef chili leftovers") == ["3 portions in the freezer | Jun 3"]
}

test "the number follows its dinner, and goes when that's replaced" {
  tab = packing(2, "Friday")
  change_dinner(tab, "Friday", "Move to Thursday")
  expect tab.texts(css(".packing")) == ["Pack 2 lunches for Friday"] and notes(tab, 3).size == 1
  change_dinner(tab, "Thursday", "Move to Sunday")
  expect notes(tab, 6) == ["Pack 2 lunches for Mar 8"]
  expect outcomes(tab, 6) == ["4 tonight", "2 lunches", "2 frozen"]
  cook_instead(tab, "Sunday", "Tacos")
  expect tab.value("Lunches to pack on Sunday") == "0" and tab.count(css(".packing")) == 0
  expect not warnings(tab, 6).any(warning => warning.contains("lunch"))
}

test "swapped dinners keep their own numbers" {
  tab = packing(2, "Monday")
  tab.type("Lunches to pack on Friday", "1")
  change_dinner(tab, "Monday", "Swap with Friday")
  expect notes(tab, 0) == ["Pack 1 lunch for Tuesday"]
  expect notes(tab, 4) == ["Pack 2 lunches for Mar 8"]
}

test "Monday is named once the week has it" {
  tab = packing(2, "Friday")
  tab.click("Family")
  tab.type("First night", "2027-03-03")
  for control in ["Move the week", "Week"] { tab.click(control) }
  expect notes(tab, 2) == ["Pack 2 lunches for Monday"]
}

test "a dish that won't keep until the next school day isn't packed, and its night says why" {
  tab = open_tab("/")
  cook(tab, "Sunday", "Fried rice")
  tab.type("How much to cook on Sunday", "1½ batches")
  tab.type("Lunches to pack on Sunday", "2")
  expect notes(tab, 6) == ["Pack 2 lunches for Mar 8"] and warnings(tab, 6).is_empty()
  change_dinner(tab, "Sunday", "Swap with Friday")
  expect notes(tab, 4).is_empty() and outcomes(tab, 4) == ["3 tonight", "3 wasted"]
  expect warnings(tab, 4) == [
    "2 lunches are missing. Fried rice keeps only until Saturday, and the next school day is Mar 8.",
  ]
  expect on_night(tab, 4, ".note button").is_empty()
}
