import test_tabs { css, open_tab, wait }
import ../reading { menu, rows, totals }

with test_tabs

test "next week begins with what's still good, and with the same routine" {
  tab = open_tab("/")
  tab.click("Start next week")
  tab.click("Start it")
  expect tab.is_visible("Mar 8 to Mar 14") and menu(tab) == List.filled(7, "-")
  expect totals(tab) == "9 cooked, 0 eaten, 9 frozen, 0 wasted"
  expect tab.attribute("Joe is home on Friday", "aria-pressed") == "false"
  tab.click("At home")
  expect rows(tab, "main", 4) == [
    "Crushed tomatoes | 14 oz, open | Mar 9",
    "Carrots | 2, open | Mar 15",
    "Baked ziti leftovers | 4 portions in the freezer | May 18",
    "Beef chili leftovers | 5 portions in the freezer | Jun 3",
  ]
}

test "someone who comes back weeks later is offered the week that it is now" {
  first = open_tab("/")
  first.click("Shop on Sunday")
  first.close()
  wait(24h * 16)
  tab = open_tab("/")
  expect tab.has_text(css("hgroup"), "This week is over.")
  tab.click("Start next week")
  expect tab.is_visible("Start the week of Mar 15?")
  tab.press("escape")
  expect tab.is_visible("Mar 1 to Mar 7")
}

test "today's night is marked, until the week is over" {
  tab = open_tab("/")
  for (days, marked) in [(0, "Monday"), (3, "Thursday")] {
    wait(24h * days)
    expect tab.texts(css(".today")) == ["Today"]
    expect tab.has_text(css(".night[aria-current=date]:has(.today) h3"), marked)
  }

  wait(24h * 4)
  expect tab.count(css(".today")) == 0
}
