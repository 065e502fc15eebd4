// What every form has to do, so that nobody's work is lost.
import test_tabs { BrowserTab, css, open_tab, role }

with test_tabs

// `field` says which thing it is, and `first` and `second` are entries for it.
table Form  | screen: Str | button: Str     | field: Str   | first: Str | second: Str {
  recipe    | "recipes"   | "New recipe"    | "Name"       | "Pie"      | "Stew"
  food      | "foods"     | "New food"      | "Food"       | "Tofu"     | "Kale"
  groceries | "at_home"   | "Add groceries" | "Which food" | "Eggs"     | "Rice"
  leftovers | "at_home"   | "Add leftovers" | "Which dish" | "Pizza"    | "Tacos"
}

fn Form.open_screen(self) -> BrowserTab { open_tab("/?screen={@screen}") }

fn Form.link(self, name: Str) -> Text {
  if self == :leftovers { "Edit {name} leftovers" } else { "Edit {name}" }
}

fn Form.enter(self, tab: BrowserTab, opener: Str, name: Str) {
  tab.click(opener)
  tab.type(role(:field, @field), name)
}

fn Form.save(self, tab: BrowserTab, opener: Str, name: Str) {
  @enter(tab, opener, name)
  tab.click("Save")
}

test "saving something that another tab took back never overwrites a newer thing" {
  set_time_limit(5m)
  form = each(Form.all)
  (tab, other) = (form.open_screen(), form.open_screen())
  form.save(other, form.button, form.first)
  tab.click(form.link(form.first))
  if each(false, true) {
    for control in ["Family", "Load the example", "Replace"] { other.click(control) }
    other.visit("/?screen={form.screen}")
  } else {
    other.click("Undo")
  }

  form.save(other, form.button, form.second)
  tab.click("Save")
  expect tab.is_visible(form.link(form.first)) and tab.is_visible(form.link(form.second))
}

test "a form warns before it overwrites another tab's change" {
  set_time_limit(5m)
  warning = "Another tab has changed this since you opened it. Saving will replace that change."
  form = each(Form.all)
  (tab, other) = (form.open_screen(), form.open_screen())
  form.save(other, form.button, form.first)
  tab.click(form.link(form.first))
  expect not tab.is_visible(warning)
  form.save(other, form.link(form.first), form.second)
  expect tab.is_visible(warning)
}

test "only Cancel throws away what's typed without asking" {
  set_time_limit(5m)
  form = each(Form.all)
  tab = form.open_screen()

  // With nothing typed, there's nothing to ask about.
  tab.click(form.button)
  tab.press("escape")
  expect tab.count(css("dialog")) == 0

  form.enter(tab, form.button, form.first)
  typed = tab.value(role(:field, form.field))
  tab.press("escape")
  tab.click("Keep editing")
  expect tab.value(role(:field, form.field)) == typed
  for control in ["Close", "Discard"] { tab.click(control) }
  expect tab.count(css("dialog")) == 0 and tab.is_disabled("Undo")

  tab.reload()
  expect tab.browser_messages().is_empty()
  form.enter(tab, form.button, form.first)
  tab.reload()
  expect tab.browser_messages() == ["Leave site?"]
}

test "every field for an amount takes fractions, and shows what a cook would write" {
  set_time_limit(5m)
  (screen, link, field, first) = each(
    ("recipes", "Edit Chicken soup", "Amount of Chicken broth", "6"),
    ("foods", "Edit Chicken broth", "Package size", "4"),
    ("at_home", "Edit Spinach", "Amount left, in ounces", "5"),
  )
  tab = open_tab("/?screen={screen}")
  tab.click(link)
  expect tab.value(field) == first
  for (typed, shown) in [("1/2", "½"), ("2¾", "2¾"), ("1 1/3", "1.33")] {
    tab.type(field, typed)
    for control in ["Save", link] { tab.click(control) }
    expect tab.value(field) == shown
  }
}
