// Puts each night's need of one food to its supply, from the week's first night to its last.
import ./cookbook { Food }
import ./counted { packages_listed, packages_unpacked }
import ./days { Day, last_day, week_length }
import ./freezing { Storage, Thaw }
import ./lots { Origin }
import ./packaging { Packaging }
import ./plan { Plan }
import ./planned
import ./spans { Span }
import ./stocking { bags_of, lots_at_home, starts_from_home }
import ./supply { Supply }

pub data Grocery { food: Food, supply: Supply }

pub spec fn Grocery.listed_on(self, trip: Day, to_freeze: Bool) -> Int {
  packages_listed(@supply.lots, trip, to_freeze, @supply.packaging)
}

// The supply starts from just what's at home, has each night's need of the food put to it, and
// holds just what each trip has to buy or has ticked off.
pub spec fn supplies(plan: Plan, food: Food, held: Supply) -> Bool {
  planned.is_packaged(plan, food, held.packaging)
    and starts_from_home(plan, food, held.lots)
    and has_the_ticks(plan, food, held, 7)
    and (every trip in 0..7 { held.made_up_on[trip] == plan.made_up_on(trip) })
    and held.demands.size == 7
    and has_the_needs(plan, food, held)
    and lists_the_rest(held)
}

spec fn has_the_needs(plan: Plan, food: Food, held: Supply) -> Bool {
  every at, demand in held.demands {
    demand.day == at
      and demand.need == planned.need(plan, demand.day, food.id)
      and demand.trip == (plan.last_trip(demand.day) else -1)
      and demand.may_freeze == planned.may_freeze(plan, demand.day, food.id)
  }
}

// It has just the plan's ticks. Once a trip's nights are over, each kind of package that it ticked
// off is followed, or else at least 99 of them are.
spec fn has_the_ticks(plan: Plan, food: Food, held: Supply, current: Int) -> Bool {
  every origin: Origin, storage: Storage, size: Int {
    ticked = planned.ticked(plan, food, origin, storage, size)
    held.packages_ticked(origin, storage, size) == ticked
      and if origin.trip() is some(trip) and trip < current {
        packages_unpacked(held.lots, origin, storage, size) >= min(ticked, 99)
      }
  }
}

spec fn lists_the_rest(held: Supply) -> Bool {
  every trip: Day, to_freeze: Bool {
    packages_listed(held.lots, trip, to_freeze, held.packaging)
      == held.packages_needed(trip, to_freeze)
  }
}

fn packaging_of(plan: Plan, food: Food) -> Packaging {
  claim planned.is_packaged(plan, food, result)

  Packaging {
    sizes: plan.sizes_this_week(food),
    keeps_sealed: food.keeps_sealed,
    keeps_opened: food.keeps_opened,
    keeps_frozen: food.keeps_frozen,
  }
}

pub fn follow(plan: Plan, food: Food) -> Supply {
  claim supplies(plan, food, result)

  packaging = packaging_of(plan, food)
  var made_up_on: [Day?; 7] = [none; 7]
  for trip in 0..week_length { made_up_on[trip] = plan.made_up_on(trip) }

  thaws = thaws_of(plan, food)
  var held = Supply(
    packaging,
    lots_at_home(plan, food, thaws),
    bags: bags_of(plan, food, thaws),
    made_up_on: made_up_on,
  )
  for day in 0..week_length {
    invariant held.packaging == packaging
      and held.made_up_on == made_up_on
      and held.demands.size == day
    invariant starts_from_home(plan, food, held.lots)

    // The nights so far are provided for, and only the current trip has yet to get its surplus.
    invariant has_the_needs(plan, food, held)
    invariant day == 7 or held.is_ready_for(day, current_trip(plan, day))
    invariant has_the_ticks(plan, food, held, current_trip(plan, day))
    invariant lists_the_rest(held)

    trip = plan.last_trip(day)
    need = need_on(plan, day, food.id)
    next = if need > 0 and trip is some(on) { next_to_list(plan, food, held, on) } else { none }
    held.provide(day, need, trip, may_freeze: plan.buys_to_freeze(day, food.id), next: next)

    // What a trip has to spare is only known once the last of its dinners is provided for.
    is_last_dinner = day == last_day or plan.nights[day + 1].is_shopping_day
    if is_last_dinner and trip is some(on) { held.keep_surplus(on) }
    prove lists_the_rest(held)
    if not plan.nights[day].freezes.is_empty() { held.freeze(day, plan.nights[day].freezes, thaws) }
  }

  held
}

fn thaws_of(plan: Plan, food: Food) -> List<Thaw> {
  var thaws = List<Thaw>()
  for day, night in plan.nights {
    for span in night.thaws {
      if span.food == food.id {
        thaws.push(Thaw { span, day, is_wanted: need_on(plan, day, food.id) > 0 })
      }
    }
  }

  thaws
}

fn next_to_list(plan: Plan, food: Food, held: Supply, trip: Day) -> Span {
  after_ticks = plan.next_on_line(trip, plan.nights[trip].ticks.size, food.id, :fresh)
  Span { ..after_ticks, first: after_ticks.first + held.left_to_buy(trip) }
}

// The trips before this day are over, and their surplus has been taken in.
spec fn current_trip(plan: Plan, day: Int) -> Int {
  if 0 <= day < 7 { plan.last_trip(day) else -1 } else { 7 }
}

fn need_on(plan: Plan, day: Day, food: Int) -> Size {
  claim result == planned.need(plan, day, food)

  some(:cook(cooking)) = plan.nights[day].dinner else return 0
  cooking.scale.takes(plan.recipe(cooking.recipe)?.amount_of(food) else 0)
}
