import test_tabs { BrowserTab, css, open_tab, wait }
import ../reading { cook }

with test_tabs

fn endings(tab: BrowserTab) -> List<Text> {
  (names, ends) = (tab.texts(css(".lane strong")), tab.texts(css(".lane small")))
  List.filled_by(names.size, at => "{names[at]}: {ends[at]}")
}

test "each open package says how it ends, with those that spoil first" {
  tab = open_tab("/")
  expect endings(tab) == [
    "Chicken broth: 2 cups will spoil after Sunday",
    "Heavy cream: 1 cup will spoil after Sunday",
    "Mushrooms: 6 oz will spoil after Saturday",
    "Spinach: 5 oz will spoil after Thursday",
    "Carrots: 2 left for next week",
    "Crushed tomatoes: 14 oz left for next week",
    "Carrots: Finished on Monday",
    "Celery: Finished on Friday",
    "Pasta: Finished on Wednesday",
  ]

  cook(tab, "Sunday", "Tomato soup")
  expect endings(tab).count(ending => ending.ends_with("Finished on Sunday")) == 3
  tab.click("Shop on Friday")
  expect endings(tab)[0] == "Ground beef: 2 lb short on Friday"
  expect tab.texts(css(".lane:first-child .cell")) == ["", "", "", "", "Short", "", ""]
}

test "the mushrooms' bar is sealed on Monday, steps down on Tuesday and ends on Saturday" {
  tab = open_tab("/")
  lane = ".lane:nth-child(3)"
  expect tab.texts(css("{lane} .cell > span")) == ["16 oz, sealed", "🍝 −10 oz", "Spoiled"]
  expect tab.count(css("{lane} .sealed")) == 2

  bars = tab.bounding_boxes(css("{lane} i"))
  ounces = bars.map(bar => (16.0 * bar.height / bars[0].height).round())
  expect ounces == List.filled(3, 16.0) + List.filled(9, 6.0)
}

test "the keyboard can find out what a dinner leaves in a package" {
  tab = open_tab("/")
  tab.focus(css("#night-6 .offer:last-of-type"))
  tab.press("tab")
  expect tab.is_focused("Freeze 2 cups of Chicken broth on Wednesday")
  tab.press("tab")
  wait(1s)
  expect tab.is_visible("Chicken soup leaves 2 cups")
}
