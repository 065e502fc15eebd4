import test_tabs { css, open_tab }
import ../reading { on_night, outcomes, rows, shopping_list }

with test_tabs

test "what's at home is listed with the soonest to spoil first, and can be changed" {
  tab = open_tab("/?screen=at_home")
  tab.click("Remove Carrots")
  tab.click("Edit Black beans")
  tab.type("Packages", "2")
  tab.click("Save")
  expect rows(tab, "main", 4) == [
    "Spinach | 5 oz, open | Mar 4",
    "Baked ziti leftovers | 4 portions in the freezer | May 18",
    "Black beans | 2 cans of 15 oz | Sep 17, 2027",
    "Pasta | 1 box of 16 oz | Dec 26, 2027",
  ]
}

test "open broth saves a carton, if it lasts until Wednesday's soup" {
  (use_by, line) = each(
    ("2027-03-03", "Chicken broth: 1 carton of 4 cups (Need 6 cups, less 2 cups at home)"),
    ("2027-03-02", "Chicken broth: 2 cartons of 4 cups (Need 6 cups)"),
  )
  tab = open_tab("/?screen=at_home")
  tab.click("Add groceries")
  tab.type("Which food", "Chicken broth")
  tab.click("It's already open")
  tab.type("Amount left, in cups", "2")
  tab.type("Use by", use_by)
  tab.click("Save")
  tab.click("Shopping")
  expect shopping_list(tab, 0).last() == line
}

test "yesterday's roast goes into the soup before Monday's does" {
  tab = open_tab("/?screen=at_home")
  tab.click("Add leftovers")
  tab.type("Which dish", "Roast chicken")
  tab.type("Portions left", "1")
  tab.click("Save")
  tab.click("Week")
  expect on_night(tab, 2, ".arrival")
    == ["1 portion of Roast chicken from the fridge", "1 portion of Roast chicken from Monday"]
  expect outcomes(tab, 0) == ["4 tonight", "1 later", "3 wasted"]
  expect tab.texts(css(".from-home")) == ["🍗 1 portion from the fridge"]
}
