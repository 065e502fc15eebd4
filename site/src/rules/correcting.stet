// Correcting a line of groceries at home, from the date that its form offers to the lines that are
// saved. Whatever the cook enters, food that has left the freezer stays thawed, and packages that
// she ticked as thawed keep no longer than that tick allowed.
import time
import ./cookbook { Food }
import ./cookbook_edits { unsaved }
import ./days { Date, first_date, last_date }
import ./freezing { Storage }
import ./groceries { follow }
import ./household { add_stock, remove_from_home }
import ./plan { Holding, Plan, Stock }
import ./thawing { thaw_limit }

// A line as it is before it's corrected. `limits` has the last date that a ticked reminder allows
// each of its packages, in the order of their numbers. A new line's id is `unsaved`.
pub data Original { stock: Stock, limits: List<Date?> }

pub fn Original.of(plan: Plan, take stock: Stock) -> Original {
  limits = thaw_limits(plan, stock)
  Original { stock, limits }
}

fn thaw_limits(plan: Plan, stock: Stock) -> List<Date?> {
  lots = follow(plan, plan.food(stock.food) else return []).lots
  lots
    .filter(lot => lot.span?.source == :home(stock.id))
    .sorted_by(lot => lot.span?.first else 0)
    .map(lot => thaw_limit(plan, lot))
}

pub fn Original.latest_limit(self) -> Date? { @limits.filter_map(limit => limit).max() }

// How a line at home is kept once its freezer box is set or cleared.
pub table corrected(was: Storage, is_frozen: Bool) -> Storage {
  :thawed | _     => :thawed
  _       | true  => :frozen
  :frozen | false => :thawed
  :fresh  | false => :fresh
}

// A guess at the date on the label, for groceries that are entered today.
pub fn guessed_date(food: Food, is_open: Bool, is_frozen: Bool, today: time.Date) -> Date {
  unfrozen = if is_open { food.keeps_opened } else { food.keeps_sealed }
  days = if is_frozen and food.keeps_frozen is some(frozen) { frozen } else { unfrozen }
  max(first_date, min(today.plus_days(days) else last_date, last_date))
}

// The date that the form shows in place of `shown`, when the food or a box is changed and no date
// has been typed.
pub fn Original.offered_date(
  self,
  food: Food,
  is_open: Bool,
  is_frozen: Bool,
  shown: Date,
  today: time.Date,
) -> Date {
  // A saved line has been at home for a while, so a guess from today mustn't lengthen its life.
  claim @stock.id == unsaved or result <= shown

  storage = corrected(@stock.storage, is_frozen)
  var offer = guessed_date(food, is_open or storage == :thawed, storage == :frozen, today)

  // Any packages that weren't ticked can keep longer than the rest.
  if storage == :thawed and not @limits.has(none) and @latest_limit() is some(last) {
    offer = min(offer, last)
  }

  if @stock.id == unsaved { offer } else { min(offer, shown) }
}

// Saves what the form has. If its line is new, or another tab has removed it, it's added.
pub fn save_stock(edit plan: Plan, entered: Stock) {
  // No correction makes frozen or thawed food fresh, or puts thawed food back in the freezer.
  claim if (old plan.stock).first_where(it => it.id == entered.id) is some(was) {
    every line in plan.stock {
      (old plan.stock).has(line)
        or was.storage == :fresh
        or line.storage == :thawed
        or line.storage == was.storage
    }
  }

  if plan.stock.first_where(it => it.id == entered.id) is some(was) {
    correct(edit plan, Original.of(plan, was), entered)
  } else {
    add_stock(edit plan, entered)
  }
}

// While a line's reminders still hold its packages to their dates, it keeps those and its choices
// to freeze. Otherwise they're dropped, and the packages go on lines that carry their limits.
fn correct(edit plan: Plan, original: Original, entered: Stock) {
  storage = corrected(original.stock.storage, entered.storage == :frozen)
  line = Stock { ..entered, storage, thawed_until: none }
  if storage != :thawed and would_keep_limits(plan, line, original.limits) {
    replace_line(edit plan, line)
  } else {
    remove_from_home(edit plan, line.id)
    add_by_limit(edit plan, line, original)
  }
}

// Whether every package that has a limit would still have one, and no later, if this line took the
// place of its original. That depends on the whole week, so it's tried on a copy of the plan.
fn would_keep_limits(plan: Plan, line: Stock, allowed: [Date?]) -> Bool {
  if allowed.all(limit => limit is none) { return true }
  var trial = copy plan
  replace_line(edit trial, line)
  for at, limit in thaw_limits(trial, line) {
    if allowed.get(at) is some(some(last)) and not (limit is some(date) and date <= last) {
      return false
    }
  }

  true
}

fn replace_line(edit plan: Plan, line: Stock) {
  plan.stock.retain(stock => stock.id != line.id)
  plan.stock.push(line)
}

// Adds a line for each group of packages that share a limit. Any that the original didn't have get
// the limit of its line.
fn add_by_limit(edit plan: Plan, line: Stock, original: Original) {
  claim every it in plan.stock {
    (old plan.stock).has(it) or it.storage == :thawed or it.storage == line.storage
  }

  packages = if line.holding is :sealed(count) { count } else { 1 }
  limits = List.filled_by(packages, at => original.limits.get(at) else original.stock.thawed_until)
  for at, limit in Set.of(limits) {
    count = limits.count(other => other == limit)
    holding: Holding = if line.holding is :sealed(_) { :sealed(count) } else { line.holding }
    plan.stock.push(Stock {
      ..line,
      id: if at == 0 { line.id } else { plan.new_id() },
      holding,
      use_by: min(line.use_by, limit else line.use_by),
      storage: if limit is none { line.storage } else { :thawed },
      thawed_until: limit,
    })
  }
}
