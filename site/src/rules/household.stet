// Changes to who's in the family, and to what's at home. correcting.stet has the rules for changing
// groceries that are there already.
import ./cookbook_edits { unsaved }
import ./plan { Person, Plan, Stash, Stock }

pub fn add_stock(edit plan: Plan, stock: Stock) {
  id = make_room(edit plan, stock.id)
  plan.stock.push(Stock { ..stock, id })
}

pub fn save_stash(edit plan: Plan, stash: Stash) {
  id = make_room(edit plan, stash.id)
  plan.stash.push(Stash { ..stash, id })
}

// Removes the earlier version of what's being saved, and returns the id to save it under.
fn make_room(edit plan: Plan, id: Int) -> Int {
  remove_line(edit plan, id)

  // The saved plan can be lost while a form is open, and then its id hasn't been given out.
  if id == unsaved or id >= plan.next_id { plan.new_id() } else { id }
}

pub fn remove_from_home(edit plan: Plan, id: Int) {
  claim plan.stock == (old plan.stock).filter(stock => stock.id != id)

  remove_line(edit plan, id)
  plan.forget_packages(span => span.source == :home(id))
}

fn remove_line(edit plan: Plan, id: Int) {
  plan.stock.retain(stock => stock.id != id)
  plan.stash.retain(stash => stash.id != id)
}

// Those who stay keep their evenings out, and so does someone whose name is corrected.
pub fn set_people(edit plan: Plan, names: [Text]) {
  for name in names {
    if plan.people.any(person => person.name == name) { continue }
    if plan.people.find_where(person => not names.has(person.name)) is some(renamed) {
      plan.people[renamed].name = name
    } else {
      id = plan.new_id()
      plan.people.push(Person { id, name })
    }
  }

  plan.people.retain(person => names.has(person.name))
  ids = plan.people.map(person => person.id)
  for edit night in plan.nights { night.away.retain(id => ids.has(id)) }
}
