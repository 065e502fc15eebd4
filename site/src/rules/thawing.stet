// The reminders to take groceries out of the freezer.
import ./cookbook { Food }
import ./days { Day, last_day }
import ./forecast { Forecast }
import ./supply { Lot }

// What to thaw of one food for the dinner on `day`. It's due on the day before.
pub data Thawing { food: Food, day: Day, lots: List<Lot> }

pub fn thawings_for(forecast: Forecast, day: Day) -> List<Thawing> {
  claim every grocery in forecast.groceries {
    every lot in grocery.supply.lots {
      if lot.freezing?.thawed_for == day {
        any thawing in result { thawing.food == grocery.food and thawing.lots.has(lot) }
      }
    }
  }

  claim every thawing in result { thawing.day == day }

  forecast.groceries.filter_map(grocery => {
    lots = grocery.supply.lots.filter(lot => lot.freezing?.thawed_for == day)
    if lots.is_empty() { none } else { Thawing { food: grocery.food, day, lots } }
  })
}

// A night carries the next one's reminders, and the week's first night carries its own too.
pub fn thawings_on(forecast: Forecast, night: Day) -> List<Thawing> {
  var found = List<Thawing>()
  if night == 0 { found += thawings_for(forecast, 0) }
  if night < last_day { found += thawings_for(forecast, night + 1) }
  found
}
