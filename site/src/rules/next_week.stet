// Moving on to another week.
import ./cookbook { Count, Hundredths }
import ./days { Date, last_date, week_length }
import ./forecast { Forecast }
import ./plan { Holding, Night, Plan, Stash, Stock }
import ./supply { Lot }

// How many days ahead the next week starts. Weeks that are already over are skipped.
pub fn days_to_next_week(today: Int) -> Int { max(1, today / week_length) * week_length }

// An empty week with the same routine, which begins with whatever this one leaves that's still
// good. Food that would outlast the calendar is dated its last day.
pub fn week_after(plan: Plan, days: Int) -> Plan {
  require week_length <= days <= plan.day_of(last_date)

  forecast = Forecast.of(plan)
  nights = plan.nights.map(night => Night { ..night, guests: 0, ticks: [], dinner: none })
  var next = Plan { ..copy plan, starts_on: plan.date_of(days), nights, stock: [], stash: [] }

  for grocery in forecast.groceries {
    for lot in grocery.supply.lots {
      if lot.usable_on(days) > 0 {
        shelve(edit next, grocery.food.id, lot, min(plan.date_of(lot.good_until()), last_date))
      }
    }
  }

  for at, batch in forecast.ledger.batches {
    portions = forecast.ledger.portions_of(at).count(portion => portion.fate is not :eaten(_))
    if portions == 0 or batch.good_until() < days { continue }
    (id, cooked_on) = (next.new_id(), plan.date_of(batch.cooked_on))
    next.stash.push(Stash {
      id,
      recipe: batch.dish,
      portions,
      cooked_on,
      is_frozen: batch.is_frozen,
    })
  }

  next
}

// Sealed packages that share a date go back on one line.
fn shelve(edit plan: Plan, food: Int, lot: Lot, use_by: Date) {
  is_open = lot.is_open_before(week_length)
  for edit stock in plan.stock {
    if is_open or stock.food != food or stock.use_by != use_by { continue }
    :sealed(count) = stock.holding else continue
    stock.holding = :sealed(Count.of(count + 1) else continue)
    return
  }

  holding: Holding = if is_open { :opened(Hundredths.units(lot.left)) } else { :sealed(1) }
  id = plan.new_id()
  plan.stock.push(Stock { id, food, holding, use_by })
}

// Gives this week other dates. Each evening and its dinner stay on their day of the week.
pub fn move_week(edit plan: Plan, starts_on: Date) {
  if starts_on == plan.starts_on { return }
  first = plan.day_of(starts_on).floor_mod(week_length)
  plan.nights =
    (plan.nights[first..] + plan.nights[..first]).map(night => Night { ..night, ticks: [] })
  plan.starts_on = starts_on
}

expect [-3, 6, 13, 14, 30].map(today => days_to_next_week(today)) == [7, 7, 7, 14, 28]
