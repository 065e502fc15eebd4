// Helpers for the page's tests. Their clock starts on Monday, March 1, 2027, and so does the week.
import test_tabs { BrowserTab, css }

pub fn on_night(tab: BrowserTab, day: Int, selector: Str) -> List<Text> {
  tab.texts(css("#night-{day} {selector}"))
}

pub fn warnings(tab: BrowserTab, day: Int) -> List<Text> { on_night(tab, day, ".note p") }

// What each night says to freeze and thaw, after the night's name.
pub fn chores(tab: BrowserTab) -> List<Text> {
  var found = List<Text>()
  for day, name in ["Mon", "Tue", "Wed", "Thu", "Fri", "Sat", "Sun"] {
    found += on_night(tab, day, ".chore .what").map(chore => "{name}: {chore}")
  }

  found
}

pub fn outcomes(tab: BrowserTab, day: Int) -> List<Text> { on_night(tab, day, ".outcomes li") }
pub fn totals(tab: BrowserTab) -> Text { tab.texts(css(".totals li")).join(", ") }

// The dinner on each night, with "-" for none.
pub fn menu(tab: BrowserTab) -> List<Text> {
  List.filled_by(7, day => on_night(tab, day, "h4").first() else "-")
}

pub fn cook(tab: BrowserTab, day: Str, dish: Str) {
  tab.click("Choose dinner for {day}")
  tab.click(css(".cook strong", text: dish))
}

pub fn reheat(tab: BrowserTab, day: Str, dish: Str) {
  tab.click("Choose dinner for {day}")
  tab.click(css(".reheat strong", text: dish))
}

// Goes to the week, and picks from the menu on a night's dinner.
pub fn change_dinner(tab: BrowserTab, day: Str, choice: Str) {
  for control in ["Week", "Change {day}'s dinner", choice] { tab.click(control) }
}

pub fn cook_instead(tab: BrowserTab, day: Str, dish: Str) {
  change_dinner(tab, day, "Choose another")
  tab.click(css(".cook strong", text: dish))
}

// The rows of the table in an element, without the cells that are empty.
pub fn rows(tab: BrowserTab, within: Str, columns: Int) -> List<Text> {
  cells = tab.texts(css("{within} tbody td[data-label]"))
  List.filled_by(cells.size / columns, row => {
    cells[row * columns..(row + 1) * columns].filter(cell => not cell.is_empty()).join(" | ")
  })
}

pub fn shopping_list(tab: BrowserTab, day: Int) -> List<Text> {
  item = "#trip-{day} .item"
  (names, packages) = (tab.texts(css("{item} .name")), tab.texts(css("{item} b")))
  sums = tab.texts(css("{item} small"))
  List.filled_by(names.size, at => "{names[at]}: {packages[at]} ({sums[at]})")
}

// Enters groceries on the At home screen. An `amount` is of an open package.
pub fn enter(
  tab: BrowserTab,
  food: Str,
  use_by: Str,
  packages: Int = 1,
  amount: Str? = none,
  is_frozen: Bool = true,
) {
  tab.click("Add groceries")
  tab.type("Which food", food)
  if amount is some(left) {
    tab.click("It's already open")
    tab.type(css(".fields label:first-child input"), left)
  } else {
    tab.type("Packages", "{packages}")
  }

  if is_frozen { tab.click("It's in the freezer") }
  tab.type("Use by", use_by)
  tab.click("Save")
}

// Starts next week, and returns what At home then has of a food.
pub fn carried_over(tab: BrowserTab, food: Str) -> List<Text> {
  for control in ["Week", "Start next week", "Start it"] { tab.click(control) }
  at_home(tab, food)
}

pub fn at_home(tab: BrowserTab, food: Str) -> List<Text> {
  tab.click("At home")
  rows(tab, "main", 4).filter(row => row.starts_with(food)).map(row => row.replace("{food} | ", ""))
}

// How each of a food's bars ends.
pub fn bars(tab: BrowserTab, food: Str) -> List<Text> {
  (names, ends) = (tab.texts(css(".lane strong")), tab.texts(css(".lane small")))
  var found = List<Text>()
  for at, name in names {
    if name.starts_with(food) { found.push(ends[at]) }
  }

  found
}

pub fn offers_at_bars(tab: BrowserTab) -> List<Text> { tab.texts(css(".lane button")) }

// Goes to Shopping, and returns a food's lines on one trip's list.
pub fn lines(tab: BrowserTab, day: Int, food: Str) -> List<Text> {
  tab.click("Shopping")
  shopping_list(tab, day).filter(line => line.starts_with(food))
}

pub fn tick(tab: BrowserTab, day: Int, food: Str) {
  tab.click(css("#trip-{day} .name", text: food))
}
