import test_tabs { BrowserTab, css, open_tab, wait }
import ../reading { change_dinner, menu, outcomes, tick, totals, warnings }

with test_tabs

test "someone new is home every night, and someone who leaves stops eating" {
  tab = open_tab("/?screen=family")
  tab.type("People", "Gran")
  tab.press("enter")
  tab.click("Week")
  expect outcomes(tab, 4) == ["4 tonight", "4 frozen"]
  tab.click("Family")
  for _ in ["Ana", "Joe"] { tab.click(css(".chip:first-child .chip-remove")) }
  tab.click("Week")
  expect outcomes(tab, 4) == ["3 tonight", "5 frozen"]
}

test "someone whose name is corrected is still out on the same nights" {
  tab = open_tab("/?screen=family")
  tab.click("Joe")
  tab.type("People", "Joseph")
  tab.press("enter")
  tab.click("Week")
  expect tab.attribute("Joseph is home on Friday", "aria-pressed") == "false"
}

test "the week can start on another day" {
  tab = open_tab("/?screen=family")
  tab.type("First night", "2027-03-05")
  tab.click("Move the week")
  tab.click("Week")
  expect tab.is_visible("Mar 5 to Mar 11")
  expect menu(tab)[..4] == ["Beef chili", "Chicken soup", "-", "Roast chicken"]
  expect warnings(tab, 1) == ["Short by 2 portions. Chicken soup isn't cooked until Wednesday."]
}

fn with_ziti_on_tuesday() -> BrowserTab {
  tab = open_tab("/")
  change_dinner(tab, "Tuesday", "Choose another")
  tab.click(css(".reheat strong", text: "Baked ziti"))
  tab
}

fn move_to_wednesday(tab: BrowserTab) {
  tab.click("Family")
  tab.type("First night", "2027-03-03")
  tab.click("Move the week")
}

test "moving the week asks once before it plans past dinners again, and also speaks of any ticks" {
  set_time_limit(5m)
  has_ticks = each(false, true)
  tab = with_ziti_on_tuesday()
  if has_ticks {
    tab.click("Shopping")
    for name in tab.texts(css("#trip-0 .name")) { tick(tab, 0, name) }
  }

  wait(24h * 2)
  before = tab.stored(:local, "plan")
  var detail = "What was eaten then will count as uneaten, so correct At home afterwards."
  if has_ticks {
    detail += " The ticks of trips that get a new date will be cleared too."
      + " If you still have any of that food, add it under At home."
  }

  for (answer, dates) in [("Cancel", "Mar 1 to Mar 7"), ("Move it", "Mar 3 to Mar 9")] {
    move_to_wednesday(tab)
    expect tab.is_visible("Monday and Tuesday are past, and will be planned again. Move the week?")
    expect tab.is_visible(detail)
    tab.click(answer)
    expect tab.count(css("dialog")) == 0
    expect (tab.stored(:local, "plan") == before) == (answer == "Cancel")
    tab.click("Week")
    expect tab.is_visible(dates)
  }
}

test "moving the week asks nothing if no past dinner gets a new date, and nothing is ticked" {
  tab = with_ziti_on_tuesday()
  move_to_wednesday(tab)
  expect tab.count(css("dialog")) == 0
  tab.click("Week")
  expect tab.is_visible("Mar 3 to Mar 9")
}

test "moving the week asks about a past night of eating out, unless it keeps its date" {
  set_time_limit(120s)
  tab = open_tab("/")
  change_dinner(tab, "Monday", "Choose another")
  tab.click("Eat out")
  wait(24h)
  tab.click("Family")
  tab.type("First night", "2027-03-02")
  tab.click("Move the week")
  expect tab.is_visible("Monday is past, and will be planned again. Move the week?")
  tab.click("Cancel")

  tab.type("First night", "2027-02-27")
  tab.click("Move the week")
  expect tab.count(css("dialog")) == 0
  tab.click("Week")
  expect tab.is_visible("Feb 27 to Mar 5")
}

test "a copy brings back a plan that was cleared, and any other file is refused" {
  tab = open_tab("/?screen=family")
  tab.click("Download a copy")
  tab.click("Clear everything")
  tab.click("Replace")
  tab.add_file("notes.json", "application/json", "[1]".bytes)
  tab.type("Open a copy", "notes.json")
  expect tab.is_visible("That file isn't a copy of a plan.")
  tab.add_file("dinners.json", "application/json", tab.downloads()[0].body)
  tab.type("Open a copy", "dinners.json")
  tab.click("Replace")
  tab.click("Week")
  expect totals(tab) == "30 cooked, 19 eaten, 9 frozen, 2 wasted"
}

test "a copy is refused if two of its foods, recipes or people share an id, or soon would" {
  (from, to) = each(
    (`"id":101,`, `"id":100,`),
    (`"next_id":400`, `"next_id":101`),
    (`"id":100,`, `"id":0,`),
    (`"id":201,`, `"id":200,`),
    (`"next_id":400`, `"next_id":200`),
    (`"id":2,`, `"id":1,`),
  )
  tab = open_tab("/?screen=family")
  tab.click("Download a copy")
  tab.add_file("dinners.json", "application/json", tab.downloads()[0].body.replace(from, to))
  tab.type("Open a copy", "dinners.json")
  expect tab.is_visible("That file isn't a copy of a plan.")
}

test "every screen of an empty plan says what to do" {
  tab = open_tab("/?screen=family")
  tab.click("Clear everything")
  tab.click("Replace")
  for (screen, hint) in [
    ("Week", "Add the people who eat here under Family."),
    ("Shopping", "There's no shopping day yet."),
    ("Recipes", "There are no recipes yet."),
    ("Foods", "There are no foods yet."),
    ("At home", "Nothing is at home."),
  ] {
    tab.click(screen)
    expect tab.has_text(css("main"), hint)
  }
}

test "food can be added at home in the calendar's first and last weeks" {
  (date, button, field, offered) = each(
    ("2000-01-01", "Add leftovers", "Cooked on", "2000-01-01"),
    ("2999-12-31", "Add groceries", "Use by", "2028-02-29"),
  )
  tab = open_tab("/?screen=family")
  tab.type("First night", date)
  for control in ["Move the week", "At home", button] { tab.click(control) }
  expect tab.value(field) == offered
}

test "the calendar's last week has no next one" {
  tab = open_tab("/?screen=family")
  tab.type("First night", "2999-12-25")
  for control in ["Move the week", "Week", "Start next week"] { tab.click(control) }
  expect tab.is_visible("The calendar ends in 2999. You can move the week under Family.")
  expect not tab.is_visible("Start it")
}

test "every plan that has been set aside is given back exactly, with the newest first" {
  set_time_limit(120s)
  (tab, other) = (open_tab("/?screen=family"), open_tab("/?screen=family"))
  expect tab.count(css(".set-aside")) == 0
  texts: List<Text> = [" crème\r\n🍲\n", `{"starts_on": "2027-03-01", "nights": [{}]}`, `{"cut`]
  for done, text in texts {
    tab.store(:local, "plan", text)
    for is_overwritten in [false, true] {
      if is_overwritten {
        saver = [tab, other][done % 2]
        saver.type("People", "Guest {done}")
        saver.press("enter")
      }

      expect tab.count(css(".set-aside button")) == done + 1

      // A browser drops downloads after the tenth in one burst.
      wait(2s)
      for age in 0..=done {
        tab.click(css(".set-aside button:nth-child({age + 1})"))
        expect tab.downloads().last()?.body == texts[done - age].bytes
      }
    }
  }
}
