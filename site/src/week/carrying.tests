import test_tabs { BrowserTab, css, open_blank_tab, open_tab, role, wait }
import ../reading { menu, outcomes, warnings }

with test_tabs

fn open_wide() -> BrowserTab {
  tab = open_tab("/")
  tab.resize(1400, 900)
  tab
}

fn hold_over(tab: BrowserTab, dish: Str, over: Str) {
  tab.point_at("Plan {dish}", 20.0, 10.0)
  tab.pointer_down()
  tab.point_at(css(over), 20.0, 10.0)
}

test "a dropped recipe is scaled to who's home, and warns if it's too slow" {
  tab = open_wide()
  tab.type("Guests on Thursday", "+1")
  tab.drag("Plan Pizza", css("#night-3"))
  expect outcomes(tab, 3) == ["5 tonight", "1 wasted"]
  expect warnings(tab, 3) == ["This takes 45 min, and you have 30 min."]
  expect tab.count(role(:menuitem)) == 0
}

test "dragging one dinner onto another swaps them" {
  tab = open_wide()
  tab.drag(css("#night-0 h4"), css("#night-1"))
  expect menu(tab)[..2] == ["Mushroom pasta", "Roast chicken"]
}

test "rushed nights are marked while a dish is held, and Escape puts it back" {
  tab = open_wide()
  hold_over(tab, "Pizza", "#night-6")
  expect tab.texts(css(".is-rushed h3 small")) == ["Mar 2", "Mar 4", "Mar 5"]
  expect tab.count(css(".held, #night-6.is-target")) == 2
  tab.press("escape")
  tab.pointer_up()
  expect tab.count(css(".held, .is-target, .is-rushed")) == 0 and tab.is_disabled("Undo")
}

test "a dish that's dropped off the week changes nothing" {
  tab = open_wide()
  hold_over(tab, "Pizza", "#night-6")
  tab.point_at(css("h1"), 5.0, 5.0)
  tab.pointer_up()
  expect tab.count(css(".held")) == 0 and tab.is_disabled("Undo")
}

test "a finger lifts a dinner by resting on it" {
  tab = open_blank_tab()
  tab.add_touch_screen()
  tab.resize(1400, 900)
  tab.visit("/")
  (from, dish) =
    each((css("#night-1 .title"), "Mushroom pasta"), (css(".name", text: "Pizza"), "Pizza"))
  tab.finger_down(from, 20.0, 10.0)
  wait(1s)
  tab.finger_move(css("#night-6"), 30.0, 30.0)
  tab.finger_up()
  expect menu(tab)[6] == dish
}

test "a dish can be placed without dragging" {
  tab = open_wide()
  expect tab.texts(css(".shelf small"))[..4] == ["4 spare", "5 spare", "2 spare", "25 min"]
  tab.click("Plan Beef chili leftovers")
  expect tab.count(role(:menuitem)) == 7
  tab.click("On Sunday")
  expect outcomes(tab, 4) == ["3 tonight", "4 later", "1 frozen"]
}
