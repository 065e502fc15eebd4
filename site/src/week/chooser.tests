import test_tabs { css, open_tab }
import ../reading { change_dinner, cook, menu, on_night, outcomes, reheat, totals, warnings }

with test_tabs

test "an empty night offers what finishes open food, and taking an offer keeps its word" {
  tab = open_tab("/")
  expect on_night(tab, 3, ".offer strong") == ["🍳 Spinach frittata", "🍅 Tomato soup"]
  expect on_night(tab, 3, ".offer span")[0]
    == "Finishes the mushrooms and spinach. Adds 1 item to buy."

  tab.click("Choose dinner for Thursday")
  tab.click(css("dialog span", text: "Saves 2 portions of Roast chicken. Adds 2 items to buy."))
  expect menu(tab)[3] == "Quesadillas"
  expect totals(tab) == "34 cooked, 25 eaten, 9 frozen, 0 wasted"
}

test "leftovers past their keeping time are warned of, and freezing them mends that" {
  tab = open_tab("/")
  reheat(tab, "Sunday", "Roast chicken")
  for name in ["Ana", "Joe"] { tab.click("{name} is home on Sunday") }
  expect warnings(tab, 6) == ["Short by 2 portions. Roast chicken keeps only until Thursday."]
  tab.click("Freeze it on Monday")
  expect warnings(tab, 6).is_empty() and outcomes(tab, 0) == ["4 tonight", "4 later"]
  expect on_night(tab, 6, ".arrival") == ["2 portions from Monday, thawed"]
}

test "the same leftovers can't feed two nights" {
  tab = open_tab("/")
  for day in ["Thursday", "Sunday"] { reheat(tab, day, "Baked ziti") }
  expect on_night(tab, 3, ".arrival") == ["4 portions from the freezer"]
  expect warnings(tab, 6) == ["Short by 4 portions. Baked ziti from the freezer runs out."]
}

test "moving the soup before its roast is warned of, and so is removing the roast" {
  tab = open_tab("/")
  change_dinner(tab, "Monday", "Swap with Wednesday")
  expect warnings(tab, 0) == ["Short by 2 portions. Roast chicken isn't cooked until Wednesday."]
  change_dinner(tab, "Wednesday", "Remove")
  expect menu(tab)[..3] == ["Chicken soup", "Mushroom pasta", "-"]
  expect warnings(tab, 0) == ["Short by 2 portions. No night cooks Roast chicken."]
}

test "the chooser can be searched, marks slow dishes, and changes nothing if it's closed" {
  tab = open_tab("/")
  tab.click("Choose dinner for Thursday")
  tab.type("Find a recipe", "SOUP")
  expect tab.texts(css(".cook small")) == ["40 min, too slow", "30 min, 4 portions"]
  tab.click("Close")
  expect tab.is_disabled("Undo")
  cook(tab, "Thursday", "Tacos")
  tab.click("Choose dinner for Sunday")
  tab.click("Eat out")
  expect (menu(tab)[3], menu(tab)[6]) == ("Tacos", "Eating out")
}

test "the chooser says what's spare on its own night, and offers what's frozen" {
  tab = open_tab("/")
  tab.click("Choose dinner for Thursday")

  // These are the ziti, the chili, the soup, the pasta and the roast.
  expect tab.texts(css(".reheat small"))
    == [4, 0, 0, 0, 2].map(count => "{count} portions to spare that night")
  expect tab.texts(css("dialog .offer span")).has("From the freezer. Nothing to buy.")
}

test "an offer to replace a dinner says what has to be bought for it" {
  tab = open_tab("/")
  change_dinner(tab, "Friday", "Choose another")

  // The frittata needs eggs and fresh spinach.
  expect tab.texts(css("dialog .offer"))
    .has("🍳 Spinach frittata Finishes the mushrooms. Adds 2 items to buy.")
}

test "the portions that a dinner would give up are spare for the one that replaces it" {
  tab = open_tab("/")
  change_dinner(tab, "Wednesday", "Choose another")
  expect tab.texts(css(".reheat")).has("🍗 Roast chicken 4 portions to spare that night")
}
