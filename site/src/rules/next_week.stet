// Moving on to another week.
import time
import ./carried { amount_left, final_storage, has_the_groceries, has_the_leftovers, sealed_size }
import ./cookbook { Amount, Count, Food, Hundredths }
import ./days { Date, Day, last_date, week_length }
import ./forecast { Forecast }
import ./freezing { Storage }
import ./groceries { Grocery }
import ./lots { Lot }
import ./plan { Holding, Night, Plan, Stash, Stock }
import ./planned { amount_in, first_day, is_packaged }
import ./portions { Ledger }
import ./thawing { thaw_limit }

// How many days ahead the next week starts. Weeks that are already over are skipped.
pub fn days_to_next_week(today: Int) -> Int { max(1, today / week_length) * week_length }

// An empty week with the same routine, which begins with whatever this one leaves that's still
// good. Food that would outlast the calendar is dated its last day.
pub fn week_after(plan: Plan, days: Int) -> Plan {
  require week_length <= days <= plan.day_of(last_date)
  claim first_day(result) == first_day(plan) + days

  // The keeping times stay, and nothing is left that would be cooked or bought a second time.
  claim result.foods == plan.foods
    and result.recipes == plan.recipes
    and result.next_id >= plan.next_id
  claim every night in result.nights {
    night.dinner is none
      and night.ticks.is_empty()
      and night.freezes.is_empty()
      and night.thaws.is_empty()
  }

  // Nothing that's still good is lost or doubled, and nothing gets a later date.
  claim if Forecast.of(plan) returns made {
    has_the_leftovers(result.stash, plan, made.ledger, days, made.ledger.batches.size)
  }

  claim if Forecast.of(plan) returns made {
    not plan.has_distinct_foods() or has_the_groceries(result.stock, plan, made.groceries, days)
  }

  forecast = Forecast.of(plan)
  nights = plan.nights.map(night => Night { ..night.redated(), guests: 0, dinner: none })
  var next = Plan { ..copy plan, starts_on: plan.date_of(days), nights, stock: [], stash: [] }

  carry_groceries(edit next, plan, forecast.groceries, days)
  carry_leftovers(edit next, plan, forecast.ledger, days)
  next
}

spec fn are_distinct(groceries: [Grocery]) -> Bool {
  every later in 0..groceries.size {
    every earlier in 0..later { groceries[earlier].food.id != groceries[later].food.id }
  }
}

fn carry_groceries(edit next: Plan, plan: Plan, groceries: [Grocery], days: Int) {
  proved require days >= 7 and next.stock.is_empty()
  proved require every grocery in groceries {
    is_packaged(plan, grocery.food, grocery.supply.packaging)
  }

  claim only_stocked(old next, next)
  claim if are_distinct(groceries) { has_the_groceries(next.stock, plan, groceries, days) }

  for done, grocery in groceries {
    invariant if are_distinct(groceries) {
      every at, other in groceries {
        every storage: Storage, size: Int?, date: Int {
          amount_in(next.stock, other.food, storage, size, date)
            == if at < done {
              amount_left(other.supply.lots, plan, days, storage, size, date)
            } else {
              0
            }
        }
      }
    }

    carry_food(edit next, plan, grocery, days)
  }
}

spec fn only_stocked(before: Plan, after: Plan) -> Bool {
  after.next_id >= before.next_id
    and after == Plan { ..before, stock: after.stock, next_id: after.next_id }
}

fn carry_food(edit next: Plan, plan: Plan, grocery: Grocery, days: Int) {
  proved require days >= 7 and is_packaged(plan, grocery.food, grocery.supply.packaging)
  claim only_stocked(old next, next)
  claim every food: Food, storage: Storage, size: Int?, date: Int {
    gains(
      old next.stock,
      next.stock,
      grocery.food,
      food,
      storage,
      size,
      date,
      amount_left(grocery.supply.lots, plan, days, storage, size, date),
    )
  }

  for lot in grocery.supply.lots {
    if lot.left > 0 and lot.good_until() >= days {
      use_by = min(plan.date_of(lot.good_until()), last_date)
      shelve(edit next, grocery.food, lot, use_by, thaw_limit(plan, lot))
    }
  }
}

// If `food` is `own`, there's this much more of it. A food with another id is as it was.
spec fn gains(
  before: [Stock],
  after: [Stock],
  own: Food,
  food: Food,
  storage: Storage,
  size: Int?,
  date: Int,
  amount: Int,
) -> Bool {
  gain = amount_in(after, food, storage, size, date) - amount_in(before, food, storage, size, date)
  if food == own { gain == amount } else { food.id == own.id or gain == 0 }
}

fn carry_leftovers(edit next: Plan, plan: Plan, ledger: Ledger, days: Int) {
  proved require next.stash.is_empty()
  claim next.next_id >= old next.next_id
    and next == Plan { ..old next, stash: next.stash, next_id: next.next_id }
  claim has_the_leftovers(next.stash, plan, ledger, days, ledger.batches.size)

  for at, batch in ledger.batches {
    invariant has_the_leftovers(next.stash, plan, ledger, days, at)

    portions = ledger.portions_of(at).count(portion => portion.fate is not :eaten(_))
    if portions == 0 or batch.good_until() < days { continue }
    (id, cooked_on) = (next.new_id(), plan.date_of(batch.cooked_on))
    next.stash.push(Stash {
      id,
      recipe: batch.dish,
      portions,
      cooked_on,
      is_frozen: batch.is_frozen,
    })
  }
}

// Sealed packages that share a size, a date and a place go back on one line.
fn shelve(edit plan: Plan, food: Food, lot: Lot, use_by: Date, thawed_until: Date?) {
  proved require sealed_size(lot) is none or lot.left == lot.size
  claim only_stocked(old plan, plan)
  claim every other: Food, storage: Storage, of_size: Int?, date: Int {
    is_alike = storage == final_storage(lot)
      and of_size == sealed_size(lot)
      and date == time.epoch_day(use_by)
    gains(
      old plan.stock,
      plan.stock,
      food,
      other,
      storage,
      of_size,
      date,
      if is_alike { Int(lot.left) } else { 0 },
    )
  }

  is_open = lot.is_open_before(week_length)
  size: Amount? = if is_open { none } else { Hundredths.units(lot.size) }
  for edit stock in plan.stock {
    if stock.food != food.id or stock.use_by != use_by or stock.size != size or is_open { continue }
    if stock.storage != lot.stored() or stock.thawed_until != thawed_until { continue }
    :sealed(count) = stock.holding else continue
    stock.holding = :sealed(Count.of(count + 1) else continue)
    return
  }

  holding: Holding = if is_open { :opened(Hundredths.units(lot.left)) } else { :sealed(1) }
  id = plan.new_id()
  plan.stock.push(Stock {
    id,
    food: food.id,
    holding,
    use_by,
    size,
    storage: lot.stored(),
    thawed_until,
  })
}

// Whether one of this week's days is also in a week that starts on the day `first`.
fn keeps_its_date(day: Int, first: Int) -> Bool { first <= day < first + week_length }

// Gives this week other dates. Each evening and its dinner stay on their day of the week.
pub fn move_week(edit plan: Plan, starts_on: Date) {
  spec shift = time.epoch_day(starts_on) - first_day(old plan)
  claim plan == Plan { ..old plan, starts_on, nights: plan.nights }

  // A date that's in both weeks loses nothing, and nothing is taken to be bought on a new one.
  claim every day in 0..7 {
    if 0 <= day + shift < 7 {
      plan.nights[day] == (old plan).nights[day + shift]
    } else {
      plan.nights[day].ticks.is_empty()
        and plan.nights[day].freezes.is_empty()
        and plan.nights[day].thaws.is_empty()
    }
  }

  first = plan.day_of(starts_on)
  plan.nights = List.filled_by(week_length, day => {
    was = (first + day).floor_mod(week_length)
    if keeps_its_date(was, first) { plan.nights[was] } else { plan.nights[was].redated() }
  })

  plan.starts_on = starts_on
}

// What to ask about before the week is moved. Only the cook knows what has been eaten, so nothing
// is put under At home for her, or taken from there.
pub data Upset {
  past_dinners: List<Day> = [],
  clears_ticks: Bool = false,
  clears_freezing: Bool = false,
}

pub fn upset_by_moving(plan: Plan, starts_on: Date, today: Int) -> Upset {
  // A dinner that has been eaten is named just when its date isn't in the new week.
  claim every day: Day {
    is_in_new_week = 0 <= first_day(plan) + day - time.epoch_day(starts_on) < 7
    was_eaten = day < today and plan.nights[day].dinner is not none
    result.past_dinners.has(day) == (was_eaten and not is_in_new_week)
  }

  first = plan.day_of(starts_on)
  var upset = Upset {}
  for day, night in plan.nights {
    if keeps_its_date(day, first) { continue }
    if day < today and night.dinner is not none { upset.past_dinners.push(day) }
    if not night.ticks.is_empty() { upset.clears_ticks = true }
    if not night.freezes.is_empty() or not night.thaws.is_empty() { upset.clears_freezing = true }
  }

  upset
}

expect [-3, 6, 13, 14, 30].map(today => days_to_next_week(today)) == [7, 7, 7, 14, 28]
