// The shopping list for each trip.
import ./cookbook { Food }
import ./days { Day, week_length }
import ./forecast { Forecast }
import ./plan { Plan, Tick }
import ./supply { Purchase }

pub data Line { food: Food, purchase: Purchase, is_ticked: Bool }

// A trip buys for the nights from `day` to `until`. `at_home` has the foods that those nights need,
// and that there's already enough of.
pub data Trip { key day: Day, until: Day, to_buy: List<Line>, at_home: List<Line> }

pub fn trips(plan: Plan, forecast: Forecast) -> List<Trip> {
  var found = List<Trip>(), next_trip = week_length
  for day in reverse 0..week_length {
    if not plan.nights[day].is_shopping_day { continue }
    lines = lines_for(plan, forecast, day, next_trip)
    to_buy = lines.filter(line => line.purchase.packages > 0)
    at_home = lines.filter(line => line.purchase.packages == 0 and line.purchase.short == 0)
    found.push(Trip { day, until: next_trip - 1, to_buy, at_home })
    next_trip = day
  }

  found.reversed()
}

fn lines_for(plan: Plan, forecast: Forecast, day: Day, next_trip: Int) -> List<Line> {
  var lines = List<Line>()
  for grocery in forecast.groceries {
    purchase = grocery.supply.purchase(day, next_trip)
    if purchase.needed == 0 and purchase.packages == 0 { continue }
    is_ticked = plan.nights[day].packages_ticked(grocery.food.id) >= purchase.packages
    lines.push(Line { food: grocery.food, purchase, is_ticked })
  }

  lines.sorted_by(line => (Int(line.food.aisle), line.food.name[..]))
}

pub fn Trip.packages(self) -> Int { @to_buy.sum(line => line.purchase.packages) }

pub fn set_ticked(edit plan: Plan, day: Day, line: Line, is_ticked: Bool) {
  edit ticks = plan.nights[day].ticks
  ticks.retain(tick => tick.food != line.food.id)
  if is_ticked {
    ticks.push(Tick { food: line.food.id, packages: line.purchase.packages })
  }
}
