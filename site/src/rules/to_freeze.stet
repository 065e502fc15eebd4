// The groceries that a week puts in the freezer.
import ./cookbook { Food }
import ./days { Day }
import ./forecast { Forecast }
import ./supply { Lot }

// Packages of one food that are frozen together.
pub data Load { food: Food, lots: List<Lot> }

pub fn bought_to_freeze(forecast: Forecast, day: Day) -> List<Load> {
  forecast.groceries.filter_map(grocery => {
    lots = grocery.supply.lots.filter(lot => lot.storage == :frozen and lot.freezing?.on == day)
    if lots.is_empty() { none } else { Load { food: grocery.food, lots } }
  })
}

// What was in the freezer already has a date of its own, and doesn't count.
pub fn is_frozen_this_week(forecast: Forecast, food: Int) -> Bool {
  forecast.groceries.any(grocery => {
    grocery.food.id == food and grocery.supply.lots.any(lot => {
      lot.freezing is some(frozen) and (frozen.on >= 0 or lot.origin.trip() is not none)
    })
  })
}
