import test_tabs { open_tab, role }
import ../reading { rows, shopping_list }

with test_tabs

test "a smaller package changes the shopping list" {
  tab = open_tab("/?screen=foods")
  tab.type("Find a food", "broth")
  expect rows(tab, "main", 6)
    == ["Chicken broth | Cans and dry goods | 1 carton of 4 cups | 365 | 4"]
  tab.click("Edit Chicken broth")
  tab.type("Sold as", "can")
  tab.type("Package size", "1.75")
  tab.click("Save")
  tab.click("Shopping")
  expect shopping_list(tab, 0).last() == "Chicken broth: 4 cans of 1¾ cups (Need 6 cups)"
}

test "a food needs a name of its own, a size and keeping times" {
  set_time_limit(120s)
  (field, entry) = each(
    ("Food", " "),
    ("Food", "EGGS "),
    ("Package size", "0"),
    ("Package size", ""),
    ("Days it keeps open", "-1"),
  )
  tab = open_tab("/?screen=foods")
  tab.click("New food")
  tab.type(role(:field, "Food"), "Tofu")
  tab.type(role(:field, field), entry)
  tab.click("Save")
  tab.click("Cancel")
  expect tab.is_disabled("Undo")
}

test "removing a food takes it out of the recipes and the lists" {
  tab = open_tab("/?screen=foods")
  tab.click("Remove Celery")
  expect tab.is_visible("It will be taken out of Beef chili and Chicken soup.")
  tab.click("Remove")
  tab.click("Shopping")
  expect shopping_list(tab, 0).size == 7
}
