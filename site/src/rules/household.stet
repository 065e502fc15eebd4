// Changes to who's in the family, and to what's at home.
import ./cookbook_edits { unsaved }
import ./plan { Plan, Stash, Stock }

pub fn save_stock(edit plan: Plan, stock: Stock) {
  id = make_room(edit plan, stock.id)
  plan.stock.push(Stock { ..stock, id })
}

pub fn save_stash(edit plan: Plan, stash: Stash) {
  id = make_room(edit plan, stash.id)
  plan.stash.push(Stash { ..stash, id })
}

// Removes the earlier version of what's being saved, and returns the id to save it under.
fn make_room(edit plan: Plan, id: Int) -> Int {
  remove_from_home(edit plan, id)
  if id == unsaved { plan.new_id() } else { id }
}

pub fn remove_from_home(edit plan: Plan, id: Int) {
  plan.stock.retain(stock => stock.id != id)
  plan.stash.retain(stash => stash.id != id)
}
