// The groceries that a week puts in the freezer.
import ./cookbook { Food }
import ./days { Day }
import ./forecast { Forecast }
import ./groceries { Grocery }
import ./lanes { Lane }
import ./lots { Lot }
import ./plan { Plan }

// Packages of one food that are frozen together, on a day that may be before the week.
pub data FreezerLoad { food: Food, day: Int, lots: List<Lot> }

// The week's first night also carries what's ticked off before it.
pub fn bought_to_freeze(forecast: Forecast, night: Day) -> List<FreezerLoad> {
  forecast.groceries.flat_map(grocery => loads_of(grocery, night)).sorted_by(load => load.day)
}

fn loads_of(grocery: Grocery, night: Day) -> List<FreezerLoad> {
  claim every lot in grocery.supply.lots {
    if lot.storage == :frozen and lot.origin.bought_on() is some(day) and night == max(0, day) {
      any load in result {
        load.food == grocery.food and load.day == day and load.lots.has(lot)
      }
    }
  }

  lots = grocery.supply.lots.filter(lot => lot.storage == :frozen)
  var loads = List<FreezerLoad>()
  for at, lot in lots {
    invariant every load in loads {
      load.food == grocery.food
        and load.lots == lots.filter(it => it.origin.bought_on() == load.day)
    }

    invariant every done in lots[..at] {
      if done.origin.bought_on() is some(day) and night == max(0, day) {
        any load in loads { load.day == day }
      }
    }

    day = lot.origin.bought_on() else continue
    if night != max(0, day) or loads.any(load => load.day == day) { continue }
    together = lots.filter(it => it.origin.bought_on() == day)
    loads.push(FreezerLoad { food: grocery.food, day, lots: together })
  }

  loads
}

// An offer to freeze packages that would spoil, after a day's dinner.
pub fn rescue_for(lane: Lane, today: Int) -> FreezerLoad? {
  // Nobody is asked to freeze food on a day that's past, once it has gone off, or a second time.
  claim if result is some(rescue) {
    max(0, today) <= rescue.day < 7
      and lane.food.keeps_frozen is not none
      and rescue.lots.first() is some(lot)
      and rescue.day <= lot.last_good_day()
      and lot.freezing is none
      and lot.storage == :fresh
  }

  lot = try lane.lots.first()
  if lane.ending is not :spoils(_, _) or lane.food.keeps_frozen is none { return none }
  last_dinner = lot.uses.last()?.day else 0
  day = try Day.of(max(max(today, last_dinner), lot.origin.bought_on() else 0))
  if lot.stored() != :fresh or day > lot.good_until() { return none }
  FreezerLoad { food: lane.food, day, lots: lane.lots }
}

// Takes an offer from `rescue_for`.
pub fn choose_to_freeze(edit plan: Plan, load: FreezerLoad) {
  plan.nights[load.day].freezes += load.lots.filter_map(lot => lot.span)
}

// What each food that's chosen for this night comes to, which may be nothing by now.
pub fn rescued_on(plan: Plan, forecast: Forecast, day: Day) -> List<FreezerLoad> {
  forecast.groceries.filter_map(grocery => {
    is_chosen = grocery.food.keeps_frozen is not none
      and plan.nights[day].freezes.any(span => span.food == grocery.food.id)
    lots = grocery.supply.lots.filter(lot => lot.storage != :frozen and lot.freezing?.on == day)
    if is_chosen or not lots.is_empty() {
      FreezerLoad { food: grocery.food, day, lots }
    } else {
      none
    }
  })
}

pub fn call_off_freezing(edit plan: Plan, day: Day, food: Int) {
  plan.nights[day].freezes.retain(span => span.food != food)
}

// What was in the freezer already has a date of its own, and doesn't count.
pub fn is_frozen_this_week(forecast: Forecast, food: Int) -> Bool {
  forecast.groceries.any(grocery => {
    grocery.food.id == food and grocery.supply.lots.any(lot => {
      lot.freezing is some(frozen) and (frozen.on >= 0 or lot.origin.trip() is not none)
    })
  })
}
