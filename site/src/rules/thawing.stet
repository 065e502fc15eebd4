// The reminders to take groceries out of the freezer.
import time
import ./cookbook { Food, Hundredths }
import ./days { Date, Day, last_date, last_day }
import ./forecast { Forecast }
import ./groceries { Grocery }
import ./lots { Lot }
import ./plan { Plan, Tick }

// What to thaw of one food for the dinner on `day`. It's due on the day before. If more is needed
// once it's ticked, that gets a reminder of its own.
pub data Thawing { food: Food, day: Day, lots: List<Lot>, is_ticked: Bool }

pub fn thawings_for(forecast: Forecast, day: Day) -> List<Thawing> {
  claim every grocery in forecast.groceries {
    every lot in grocery.supply.lots {
      if lot.freezing is some(frozen) and frozen.thawed_for == day {
        any thawing in result {
          thawing.food == grocery.food
            and thawing.is_ticked == frozen.is_ticked
            and thawing.lots.has(lot)
        }
      }
    }
  }

  claim every thawing in result { thawing.day == day }

  forecast.groceries.filter_map(grocery => thawing_of(grocery, day, true))
    + forecast.groceries.filter_map(grocery => thawing_of(grocery, day, false))
}

pub fn thawing_of(grocery: Grocery, day: Day, is_ticked: Bool) -> Thawing? {
  lots = grocery.supply.lots.filter(lot => {
    lot.freezing is some(frozen) and frozen.thawed_for == day and frozen.is_ticked == is_ticked
  })

  if lots.is_empty() { none } else { Thawing { food: grocery.food, day, lots, is_ticked } }
}

// A night carries the next one's reminders, and the week's first night carries its own too.
pub fn thawings_on(forecast: Forecast, night: Day) -> List<Thawing> {
  claim every grocery in forecast.groceries {
    every lot in grocery.supply.lots {
      if lot.freezing?.thawed_for is some(day) and night == max(0, day - 1) {
        any it in result {
          it.food == grocery.food and it.day == day and it.lots.has(lot)
        }
      }
    }
  }

  var found = List<Thawing>()
  if night == 0 { found += thawings_for(forecast, 0) }
  if night < last_day { found += thawings_for(forecast, night + 1) }
  found.sorted_by(thawing => (thawing.day, thawing.food.name[..]))
}

pub fn Thawing.is_due(self, today: Int) -> Bool { @day - 1 <= today }

pub fn Thawing.tick(self, edit plan: Plan, today: time.Date) {
  for lot in @lots {
    if lot.span is some(span) {
      plan.nights[@day].thaws.push(span)
    } else if lot.origin is :listed(trip) {
      // These were on the list only for this dinner's sake, and now have to outlast it.
      plan.nights[trip].ticks.push(Tick {
        food: @food.id,
        packages: lot.packages(),
        size: Hundredths.units(lot.size),
        ticked_on: today,
        purpose: :thawed_for(plan.date_of(@day)),
      })

      span = plan.span_of_tick(trip, plan.nights[trip].ticks.size - 1)
      plan.nights[@day].thaws.push(span)
    }
  }
}

pub fn Thawing.untick(self, edit plan: Plan) {
  date = plan.date_of(@day)
  plan.nights[@day].thaws.retain(span => span.food != @food.id)
  for edit night in plan.nights {
    night.ticks.retain(tick => tick.food != @food.id or tick.purpose != :thawed_for(date))
  }
}

// The last date that a ticked reminder allows these packages, if they've had one in any week.
pub fn thaw_limit(plan: Plan, lot: Lot) -> Date? {
  span = try lot.span
  if lot.freezing?.thawed_for is not none and plan.nights.any(night => span.is_among(night.thaws)) {
    return min(plan.date_of(lot.good_until()), last_date)
  }

  plan.stock.first_where(stock => span.source == :home(stock.id))?.thawed_until
}
