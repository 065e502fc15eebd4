// What one week should leave to the next, for the claims in next_week.stet. None of this runs. A
// date here is a count of days since 1970, so that it means the same in both weeks.
import time
import ./days { last_date }
import ./freezing { Storage }
import ./groceries { Grocery }
import ./lots { Lot }
import ./plan { Plan, Stash, Stock }
import ./planned { amount_in, first_day }
import ./portions { Ledger, last_good_day }

// For each food and date, just as much is at home, open and sealed in each size, and fresh, frozen
// and thawed, as was left and is still good.
pub spec fn has_the_groceries(stock: [Stock], plan: Plan, groceries: [Grocery], days: Int) -> Bool {
  every grocery in groceries {
    every storage: Storage, size: Int?, date: Int {
      amount_in(stock, grocery.food, storage, size, date)
        == amount_left(grocery.supply.lots, plan, days, storage, size, date)
    }
  }
}

pub spec fn amount_left(
  lots: [Lot],
  plan: Plan,
  days: Int,
  storage: Storage,
  size: Int?,
  date: Int,
) -> Int {
  lots.sum(lot => {
    is_alike = size == sealed_size(lot)
      and storage == final_storage(lot)
      and date == min(first_day(plan) + lot.last_good_day(), time.epoch_day(last_date))
    if is_alike and lot.last_good_day() >= days { Int(lot.left) } else { 0 }
  })
}

pub spec fn final_storage(lot: Lot) -> Storage {
  if lot.storage == :thawed or lot.freezing?.thawed_for is not none { return :thawed }
  if lot.freezing is none { :fresh } else { :frozen }
}

pub spec fn sealed_size(lot: Lot) -> Int? {
  if lot.origin == :open_at_home or lot.uses.size > 0 { none } else { Int(lot.size) }
}

// For each dish and day of cooking, the fridge and the freezer have just as many portions as
// nobody ate and are still good, out of the ledger's first so many batches.
pub spec fn has_the_leftovers(
  stash: [Stash],
  plan: Plan,
  ledger: Ledger,
  days: Int,
  batches: Int,
) -> Bool {
  every dish: Int, date: Int, is_frozen: Bool {
    portions_in(stash, dish, date, is_frozen) == ledger.portions.count(portion => {
      portion.batch < batches
        and portion.fate is not :eaten(_)
        and ledger.batches.get(portion.batch) is some(batch)
        and last_good_day(batch) >= days
        and batch.dish == dish
        and first_day(plan) + batch.cooked_on == date
        and batch.is_frozen == is_frozen
    })
  }
}

spec fn portions_in(stash: [Stash], dish: Int, date: Int, is_frozen: Bool) -> Int {
  stash.sum(tub => {
    is_alike =
      tub.recipe == dish and time.epoch_day(tub.cooked_on) == date and tub.is_frozen == is_frozen
    if is_alike { Int(tub.portions) } else { 0 }
  })
}
