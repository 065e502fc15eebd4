import test_tabs { BrowserTab, css, open_tab, role }
import ../reading { cook, menu, outcomes, shopping_list, warnings }

with test_tabs

fn begin_recipe(name: Str) -> BrowserTab {
  tab = open_tab("/?screen=recipes")
  tab.click("New recipe")
  tab.type("Name", name)
  tab
}

test "a new recipe can use leftovers, a known food and a new one" {
  tab = begin_recipe("Pot pie")
  tab.type("Uses leftovers of", "Roast chicken")
  tab.type("Portions it takes", "1")
  tab.type("Add an ingredient", "cream")
  tab.press("enter")
  expect tab.is_focused("Amount of Heavy cream")
  tab.type("Amount of Heavy cream", "1.5")

  tab.type("Add an ingredient", "Peas")
  tab.click("Add “Peas” as a new food")
  tab.type("Aisle", "Frozen")
  tab.type("Package size", "400")
  tab.type("Unit", "grams")
  tab.click(css("form:not(#recipe) .primary"))
  tab.type("Amount of Peas", "450")
  tab.click("Save")

  tab.click("Week")
  cook(tab, "Thursday", "Pot pie")
  expect outcomes(tab, 0) == ["4 tonight", "3 later", "1 wasted"]
  tab.click("Shopping")
  expect shopping_list(tab, 0).has("Heavy cream: 2 cartons of 2 cups (Need 2½ cups)")
  expect shopping_list(tab, 0).last() == "Peas: 2 packs of 400 g (Need 450 g)"
}

test "a half-entered ingredient stops the recipe from being saved" {
  tab = begin_recipe("Omelet")
  tab.type("Add an ingredient", "egg")
  tab.press_in("Name", "enter")
  expect tab.is_visible("Pick “egg” from the list of ingredients, or clear it.")
  tab.type("Add an ingredient", "eggs")
  tab.click(role(:option, "Eggs"))
  tab.click("Save")
  tab.click("Cancel")
  expect tab.is_disabled("Undo")
}

test "a shorter keeping time reaches the dinners that are already planned" {
  tab = open_tab("/?screen=recipes")
  expect tab.texts(css(".recipe:first-child li"))
    == ["Salmon fillets 4", "Broccoli 1½ heads", "Rice 1½ cups"]
  tab.click("Edit Roast chicken")
  tab.type("Days leftovers keep", "1")
  tab.click("Save")
  expect tab.is_visible("90 min · 8 portions · keeps 1 day")
  tab.click("Week")
  expect warnings(tab, 2) == ["Short by 2 portions. Roast chicken keeps only until Tuesday."]
}

test "removing a recipe empties its nights" {
  tab = open_tab("/?screen=recipes")
  tab.click("Remove Chicken soup")
  tab.click("Remove")
  tab.click("Week")
  expect menu(tab) == ["Roast chicken", "Mushroom pasta", "-", "-", "Beef chili", "-", "-"]
}

test "one Escape too many for the list of ingredients doesn't throw the recipe away" {
  tab = begin_recipe("Omelet")
  tab.type("Add an ingredient", "egg")
  for _ in 0..2 { tab.press("escape") }
  expect tab.count(css("#recipe")) == 1
}
