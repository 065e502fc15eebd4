// Changes to who's in the family, and to what's at home.
import time
import ./cookbook { Food }
import ./cookbook_edits { unsaved }
import ./days { Date, first_date, last_date }
import ./plan { Person, Plan, Stash, Stock }

// A guess at the date on the label, for groceries that are entered today.
pub fn offered_date(food: Food, is_open: Bool, is_frozen: Bool, today: time.Date) -> Date {
  unfrozen = if is_open { food.keeps_opened } else { food.keeps_sealed }
  days = if is_frozen and food.keeps_frozen is some(frozen) { frozen } else { unfrozen }
  max(first_date, min(today.plus_days(days) else last_date, last_date))
}

pub fn save_stock(edit plan: Plan, stock: Stock) {
  // No correction makes frozen or thawed food fresh, or puts thawed food back in the freezer.
  claim if (old plan.stock).first_where(it => it.id == stock.id) is some(was) {
    every line in plan.stock {
      (old plan.stock).has(line)
        or was.storage == :fresh
        or line.storage == :thawed
        or line.storage == was.storage
    }
  }

  id = make_room(edit plan, stock.id)
  plan.stock.push(Stock { ..stock, id })
}

pub fn save_stash(edit plan: Plan, stash: Stash) {
  id = make_room(edit plan, stash.id)
  plan.stash.push(Stash { ..stash, id })
}

// Removes the earlier version of what's being saved, and returns the id to save it under.
fn make_room(edit plan: Plan, id: Int) -> Int {
  remove_line(edit plan, id)

  // The saved plan can be lost while a form is open, and then its id hasn't been given out.
  if id == unsaved or id >= plan.next_id { plan.new_id() } else { id }
}

pub fn remove_from_home(edit plan: Plan, id: Int) {
  remove_line(edit plan, id)
  plan.forget_packages(span => span.source == :home(id))
}

fn remove_line(edit plan: Plan, id: Int) {
  plan.stock.retain(stock => stock.id != id)
  plan.stash.retain(stash => stash.id != id)
}

// Those who stay keep their evenings out, and so does someone whose name is corrected.
pub fn set_people(edit plan: Plan, names: [Text]) {
  for name in names {
    if plan.people.any(person => person.name == name) { continue }
    if plan.people.find_where(person => not names.has(person.name)) is some(renamed) {
      plan.people[renamed].name = name
    } else {
      id = plan.new_id()
      plan.people.push(Person { id, name })
    }
  }

  plan.people.retain(person => names.has(person.name))
  ids = plan.people.map(person => person.id)
  for edit night in plan.nights { night.away.retain(id => ids.has(id)) }
}
