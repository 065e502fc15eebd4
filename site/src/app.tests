import test_tabs { css, open_tab, wait }
import ./reading { change_dinner, on_night, outcomes, shopping_list, totals, warnings }

with test_tabs

test "README.md's example runs as shown, whatever day the first visit is on" {
  set_time_limit(120s)
  wait(24h * each(0, 1, 6))
  tab = open_tab("/")
  expect warnings(tab, 4) == ["This takes 75 min, and you have 30 min."]
  change_dinner(tab, "Friday", "Move to Sunday")
  expect tab.count(css(".note")) == 0

  expect outcomes(tab, 0).last() == "2 wasted"
  for control in ["Plan Quesadillas", "On Thursday"] { tab.click(control) }
  expect on_night(tab, 3, ".arrival") == ["2 portions of Roast chicken from Monday"]
  expect totals(tab) == "34 cooked, 26 eaten, 8 frozen, 0 wasted"

  tab.click("Shopping")
  expect shopping_list(tab, 4) == [
    "Onions: 2 (Need 2)",
    "Ground beef: 2 packs of 1 lb (Need 2 lb)",
    "Black beans: 1 can of 15 oz (Need 30 oz, less 15 oz at home)",
    "Crushed tomatoes: 2 cans of 28 oz (Need 42 oz)",
  ]
  expect tab.texts(css("#trip-4 .at-home")) == ["Already at home: Celery."]
}

test "a change is saved, and can be undone and redone" {
  tab = open_tab("/")
  expect tab.is_disabled("Undo")
  tab.click("Freeze the rest on Monday")
  tab.click("Undo")
  expect not tab.is_checked("Freeze the rest on Monday")
  tab.press("ctrl+shift+z")
  tab.reload()
  expect totals(tab) == "30 cooked, 19 eaten, 11 frozen, 0 wasted"
}

test "two tabs keep each other's changes, and neither can undo the other's" {
  (first, second) = (open_tab("/"), open_tab("/"))
  first.click("Freeze the rest on Monday")
  second.click("Ben is home on Monday")
  expect totals(first) == "30 cooked, 18 eaten, 12 frozen, 0 wasted"
  expect totals(second) == totals(first) and first.is_disabled("Undo")
}

test "keeping only the recipes keeps one that another tab has just added" {
  (first, second) = (open_tab("/?screen=family"), open_tab("/?screen=recipes"))
  first.click("Keep only the recipes")
  second.click("New recipe")
  second.type("Name", "Stew")
  second.click("Save")
  first.click("Replace")
  expect second.is_visible("Edit Stew")
}

test "a recipe that was undone doesn't overwrite the next one when another tab saves it" {
  (first, second) = (open_tab("/?screen=recipes"), open_tab("/?screen=recipes"))
  first.click("New recipe")
  first.type("Name", "Pie")
  first.click("Save")
  second.click("Edit Pie")
  for control in ["Undo", "New recipe"] { first.click(control) }
  first.type("Name", "Stew")
  first.click("Save")
  second.click("Save")
  expect first.is_visible("Edit Stew")
}

test "a saved plan that can't be read is reported" {
  tab = open_tab("/")
  tab.store(:local, "plan", `{"starts_on": "2027-03-01", "nights": [{}]}`)
  expect tab.is_visible("Your saved plan couldn't be read, so this is the example.")
}

test "a saved plan in which two foods share an id isn't used" {
  tab = open_tab("/")
  tab.click("Freeze the rest on Monday")
  text = tab.stored(:local, "plan") else panic("the change should be saved")
  tab.store(:local, "plan", text.replace(`"id":101,`, `"id":100,`))
  expect tab.is_visible("Your saved plan couldn't be read, so this is the example.")
}

test "every screen fits a phone, a tablet and a small laptop" {
  set_time_limit(120s)
  tab = open_tab("/")
  for width in [360, 1000, 1240] {
    tab.resize(width, 800)
    for screen in ["Shopping", "Recipes", "Foods", "At home", "Family", "Week"] {
      tab.click(screen)
      expect not tab.overflows_horizontally(css("html"))
    }

    // The last screen is the week, whose table has to show its last column.
    expect not tab.overflows_horizontally(css(".framed"))
  }
}

test "the keyboard can reach every tooltip" {
  set_time_limit(120s)
  tab = open_tab("/")
  for screen in Screen.all {
    tab.click(screen.label)
    reachable = `button[data-tip], select[data-tip], [data-tip][tabindex="0"]`
    expect tab.count(css(reachable)) == tab.count(css("[data-tip]"))
  }
}

test "pressing things at random never breaks a screen" {
  set_time_limit(5m)
  tab = open_tab("/?screen={each("week", "shopping", "recipes", "foods", "at_home", "family")}")
  tab.run_random_steps(50)
}

test "a double click on Choose doesn't pick whatever opens under the pointer" {
  tab = open_tab("/")
  tab.resize(1280, 800)
  button = tab.bounding_box("Choose dinner for Thursday")
  tab.double_click("Choose dinner for Thursday")
  expect tab.count(css("#night-3 .dinner")) == 0
  expect tab.bounding_box(css("dialog")).overlaps(button)
}

test "a plan that can't be read can be downloaded, also after a change and a reload" {
  tab = open_tab("/")
  tab.store(:local, "plan", "broken")
  tab.reload()
  tab.click(css(".alert button", text: "Download it"))
  tab.click("Freeze the rest on Monday")
  tab.reload()
  tab.click(css(".alert button", text: "Download it"))
  tab.click("Hide this notice")
  tab.reload()
  expect tab.count(css(".alert")) == 0
  for control in ["Family", "Download the unreadable plan"] { tab.click(control) }
  expect tab.downloads().map(file => file.body.utf8_lossy()) == List.filled(3, "broken")
}
