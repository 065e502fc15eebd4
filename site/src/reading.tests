// Helpers for the page's tests. Their clock starts on Monday, March 1, 2027, and so does the week.
import test_tabs { BrowserTab, css }

pub fn on_night(tab: BrowserTab, day: Int, selector: Str) -> List<Text> {
  tab.texts(css("#night-{day} {selector}"))
}

pub fn warnings(tab: BrowserTab, day: Int) -> List<Text> { on_night(tab, day, ".note p") }
pub fn outcomes(tab: BrowserTab, day: Int) -> List<Text> { on_night(tab, day, ".outcomes li") }
pub fn totals(tab: BrowserTab) -> Text { tab.texts(css(".totals li")).join(", ") }

// The dinner on each night, with "-" for none.
pub fn menu(tab: BrowserTab) -> List<Text> {
  List.filled_by(7, day => on_night(tab, day, "h4").first() else "-")
}

pub fn cook(tab: BrowserTab, day: Str, dish: Str) {
  tab.click("Choose dinner for {day}")
  tab.click(css(".cook strong", text: dish))
}

pub fn reheat(tab: BrowserTab, day: Str, dish: Str) {
  tab.click("Choose dinner for {day}")
  tab.click(css(".reheat strong", text: dish))
}

// The rows of the table in an element, without the cells that are empty.
pub fn rows(tab: BrowserTab, within: Str, columns: Int) -> List<Text> {
  cells = tab.texts(css("{within} tbody td[data-label]"))
  List.filled_by(cells.size / columns, row => {
    cells[row * columns..(row + 1) * columns].filter(cell => not cell.is_empty()).join(" | ")
  })
}

pub fn shopping_list(tab: BrowserTab, day: Int) -> List<Text> {
  item = "#trip-{day} .item"
  (names, packages) = (tab.texts(css("{item} .name")), tab.texts(css("{item} b")))
  sums = tab.texts(css("{item} small"))
  List.filled_by(names.size, at => "{names[at]}: {packages[at]} ({sums[at]})")
}

pub fn tick(tab: BrowserTab, day: Int, food: Str) {
  tab.click(css("#trip-{day} .name", text: food))
}
