import test_tabs { css, open_tab, wait }
import ../reading { at_home, bars, cook, lines, on_night, outcomes, rows, shopping_list }

with test_tabs

test "what's at home is listed with the soonest to spoil first, and can be changed" {
  tab = open_tab("/?screen=at_home")
  tab.click("Remove Carrots")
  tab.click("Edit Black beans")
  tab.type("Packages", "2")
  tab.click("Save")
  expect rows(tab, "main", 4) == [
    "Spinach | 5 oz, open | Mar 4",
    "Baked ziti leftovers | 4 portions in the freezer | May 18",
    "Black beans | 2 cans of 15 oz | Sep 17, 2027",
    "Pasta | 1 box of 16 oz | Dec 26, 2027",
  ]
}

test "open broth saves a carton, if it lasts until Wednesday's soup" {
  (use_by, line) = each(
    ("2027-03-03", "Chicken broth: 1 carton of 4 cups (Need 6 cups, less 2 cups at home)"),
    ("2027-03-02", "Chicken broth: 2 cartons of 4 cups (Need 6 cups)"),
  )
  tab = open_tab("/?screen=at_home")
  tab.click("Add groceries")
  tab.type("Which food", "Chicken broth")
  tab.click("It's already open")
  tab.type("Amount left, in cups", "2")
  tab.type("Use by", use_by)
  tab.click("Save")
  tab.click("Shopping")
  expect shopping_list(tab, 0).last() == line
}

test "yesterday's roast goes into the soup before Monday's does" {
  tab = open_tab("/?screen=at_home")
  tab.click("Add leftovers")
  tab.type("Which dish", "Roast chicken")
  tab.type("Portions left", "1")
  tab.click("Save")
  tab.click("Week")
  expect on_night(tab, 2, ".arrival")
    == ["1 portion of Roast chicken from the fridge", "1 portion of Roast chicken from Monday"]
  expect outcomes(tab, 0) == ["4 tonight", "1 later", "3 wasted"]
  expect tab.texts(css(".from-home")) == ["🍗 1 portion from the fridge"]
}

const salmon = "Salmon fillets"
const open_box = "It's already open"
const freezer_box = "It's in the freezer"

test "salmon that's added is dated two days from today, and isn't served on Sunday" {
  set_time_limit(120s)
  tab = open_tab("/?screen=at_home")
  tab.click("Add groceries")
  tab.type("Which food", salmon)
  tab.type("Packages", "2")
  expect tab.value("Use by") == "2027-03-03"
  for control in ["Save", "Week"] { tab.click(control) }
  cook(tab, "Sunday", "Baked salmon")
  expect bars(tab, salmon) == ["4 will spoil after Wednesday"]
  expect lines(tab, 4, salmon) == ["Salmon fillets: 2 packs of 2 (Need 4)"]

  wait(24h * 3)
  for control in ["At home", "Add groceries"] { tab.click(control) }
  tab.type("Which food", salmon)
  expect tab.value("Use by") == "2027-03-06"
}

test "a new line's date follows its food and both boxes, until one is typed" {
  set_time_limit(120s)
  tab = open_tab("/?screen=at_home")
  tab.click("Add groceries")
  tab.type("Which food", "Whole chicken")
  tab.click(freezer_box)
  expect tab.value("Use by") == "2027-05-30"
  tab.type("Which food", "Rice")
  expect tab.value("Use by") == "2028-02-29"
  tab.click(freezer_box)
  expect tab.value("Use by") == "2028-02-29"
  tab.click(open_box)
  expect tab.value("Use by") == "2027-08-28"
  tab.type("Use by", "2027-04-01")
  tab.type("Which food", salmon)
  for box in [open_box, freezer_box] { tab.click(box) }
  expect tab.value("Use by") == "2027-04-01"
  tab.click("Save")
  expect at_home(tab, salmon) == ["1 pack of 2 in the freezer | Apr 1"]
}

test "opening a can at home brings its date forward, and sealing the spinach doesn't put it back" {
  set_time_limit(120s)
  tab = open_tab("/?screen=at_home")
  for control in ["Edit Black beans", open_box] { tab.click(control) }
  tab.type("Amount left, in ounces", "10")
  expect tab.value("Use by") == "2027-03-04"
  for control in ["Save", "Week"] { tab.click(control) }
  expect bars(tab, "Black beans") == ["10 oz will spoil after Thursday"]
  expect lines(tab, 4, "Black beans") == ["Black beans: 2 cans of 15 oz (Need 30 oz)"]

  for control in ["At home", "Edit Spinach", open_box] { tab.click(control) }
  expect tab.value("Use by") == "2027-03-04"
}
