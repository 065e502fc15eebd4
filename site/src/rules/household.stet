// Changes to who's in the family, and to what's at home.
import time
import ./cookbook { Food }
import ./cookbook_edits { unsaved }
import ./days { Date, first_date, last_date }
import ./freezing { corrected }
import ./plan { Holding, Person, Plan, Stash, Stock }
import ./thawing { thaw_limits }

// A guess at the date on the label, for groceries that are entered today.
pub fn offered_date(food: Food, is_open: Bool, is_frozen: Bool, today: time.Date) -> Date {
  unfrozen = if is_open { food.keeps_opened } else { food.keeps_sealed }
  days = if is_frozen and food.keeps_frozen is some(frozen) { frozen } else { unfrozen }
  max(first_date, min(today.plus_days(days) else last_date, last_date))
}

// A line that's in the plan already is corrected, so its storage and its limit come from there too.
pub fn save_stock(edit plan: Plan, stock: Stock) {
  // No correction makes frozen or thawed food fresh, or puts thawed food back in the freezer.
  claim if (old plan.stock).first_where(it => it.id == stock.id) is some(was) {
    every line in plan.stock {
      (old plan.stock).has(line)
        or was.storage == :fresh
        or line.storage == :thawed
        or line.storage == was.storage
    }
  }

  was = copy plan.stock.first_where(it => it.id == stock.id) else {
    id = make_room(edit plan, stock.id)
    plan.stock.push(Stock { ..stock, id })
    return
  }

  allowed = thaw_limits(plan, was)
  storage = corrected(was.storage, stock.storage == :frozen)
  line = Stock { ..stock, id: make_room(edit plan, stock.id), storage, thawed_until: none }
  plan.stock.push(line)
  if storage != :thawed and stay_within(thaw_limits(plan, line), allowed) { return }

  // The reminders no longer hold these packages to their dates, so their lines have to.
  remove_from_home(edit plan, line.id)
  count = if line.holding is :sealed(packages) { packages } else { 1 }
  add_by_limit(edit plan, line, List.filled_by(count, at => allowed.get(at) else was.thawed_until))
}

// Every package that had a limit still has one, and no later.
fn stay_within(limits: [Date?], allowed: [Date?]) -> Bool {
  for at, limit in limits {
    if allowed.get(at) is some(some(last)) and not (limit is some(date) and date <= last) {
      return false
    }
  }

  true
}

// Takes a limit for each of the line's packages, and adds a line for those that share one.
fn add_by_limit(edit plan: Plan, line: Stock, limits: [Date?]) {
  claim every it in plan.stock {
    (old plan.stock).has(it) or it.storage == :thawed or it.storage == line.storage
  }

  for at, limit in Set.of(limits) {
    count = limits.count(other => other == limit)
    holding: Holding = if line.holding is :sealed(_) { :sealed(count) } else { line.holding }
    plan.stock.push(Stock {
      ..line,
      id: if at == 0 { line.id } else { plan.new_id() },
      holding,
      use_by: min(line.use_by, limit else line.use_by),
      storage: if limit is none { line.storage } else { :thawed },
      thawed_until: limit,
    })
  }
}

pub fn save_stash(edit plan: Plan, stash: Stash) {
  id = make_room(edit plan, stash.id)
  plan.stash.push(Stash { ..stash, id })
}

// Removes the earlier version of what's being saved, and returns the id to save it under.
fn make_room(edit plan: Plan, id: Int) -> Int {
  remove_line(edit plan, id)

  // The saved plan can be lost while a form is open, and then its id hasn't been given out.
  if id == unsaved or id >= plan.next_id { plan.new_id() } else { id }
}

pub fn remove_from_home(edit plan: Plan, id: Int) {
  claim plan.stock == (old plan.stock).filter(stock => stock.id != id)

  remove_line(edit plan, id)
  plan.forget_packages(span => span.source == :home(id))
}

fn remove_line(edit plan: Plan, id: Int) {
  plan.stock.retain(stock => stock.id != id)
  plan.stash.retain(stash => stash.id != id)
}

// Those who stay keep their evenings out, and so does someone whose name is corrected.
pub fn set_people(edit plan: Plan, names: [Text]) {
  for name in names {
    if plan.people.any(person => person.name == name) { continue }
    if plan.people.find_where(person => not names.has(person.name)) is some(renamed) {
      plan.people[renamed].name = name
    } else {
      id = plan.new_id()
      plan.people.push(Person { id, name })
    }
  }

  plan.people.retain(person => names.has(person.name))
  ids = plan.people.map(person => person.id)
  for edit night in plan.nights { night.away.retain(id => ids.has(id)) }
}
