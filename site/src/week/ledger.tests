import test_tabs { open_tab }
import ../reading { cook, rows }

with test_tabs

test "every portion is shown as eaten, frozen or wasted" {
  tab = open_tab("/")
  cook(tab, "Sunday", "Pizza")
  tab.click("Ben is home on Sunday")
  expect rows(tab, "main", 7) == [
    "Baked ziti | Feb 17 | May 18 | 4 | 0 | 4 | 0",
    "Roast chicken | Monday | Thursday | 8 | 4 on Monday, 2 on Wednesday | 0 | 2",
    "Mushroom pasta | Tuesday | Friday | 4 | 4 on Tuesday | 0 | 0",
    "Chicken soup | Wednesday | Saturday | 6 | 4 on Wednesday, 2 on Saturday | 0 | 0",
    "Beef chili | Friday | Jun 3 | 8 | 3 on Friday | 5 | 0",
    "Pizza | Sunday | Mar 10 | 4 | 3 on Sunday | 0 | 1 unless eaten next week",
  ]
}
