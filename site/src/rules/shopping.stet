// The shopping list for each trip.
import time
import ./cookbook { Amount, Count, Food }
import ./days { Day, last_date, week_length }
import ./forecast { Forecast }
import ./groceries { Grocery }
import ./household { add_stock }
import ./plan { Plan, Stock, Tick }
import ./planned { days_until, size_on, ticked_off }
import ./purchases { Purchase, purchase_of }
import ./spans { Span }
import ./supply { max_surplus }
import ./timing { Timing, timing_of }

pub data Line {
  food: Food,
  to_freeze: Bool,   // Packages that are bought to freeze have a line of their own.
  left_to_buy: Int,  // How many of the purchase's packages the shopper is asked for.
  size: Amount,      // Of each of those.
  ticks: List<Tick>,
  fresh_beside: Int,  // For a line to freeze, how many packages the fresh one has.
  purchase: Purchase,
  timing: Timing,
}

pub fn Line.is_ticked(self) -> Bool { @left_to_buy == 0 }

// How many packages of each size it has had ticked off.
pub fn Line.bought(self) -> Map<Int, Int> {
  claim every size: Int {
    (result.get(size) else 0) == packages_in(@ticks, @food, size)
  }

  count_by_size(@ticks.map(tick => (Int(tick.packages), Int(@food.owned_size(tick.size).units))))
}

// The packages that it shows, by size. A line that's ticked off shows all that was bought.
pub fn Line.shown(self) -> Map<Int, Int> {
  if @is_ticked() { @bought() } else { count_by_size([(@left_to_buy, Int(@size.units))]) }
}

// Takes pairs of a count and a size.
pub fn count_by_size(groups: [(Int, Int)]) -> Map<Int, Int> {
  claim every size: Int {
    (result.get(size) else 0) == groups.sum(group => if group.1 == size { group.0 } else { 0 })
  }

  var counts = Map<Int, Int>()
  for (count, size) in groups { counts.get_or_insert(size, 0) += count }
  counts
}

pub spec fn packages_in(ticks: [Tick], food: Food, size: Int) -> Int {
  ticks.sum(tick => if (tick.size else food.package_size).units == size {
    Int(tick.packages)
  } else {
    0
  })
}

pub spec fn Line.has_its_ticks(self, plan: Plan, day: Day) -> Bool {
  opaque

  every size: Int {
    packages_in(@ticks, @food, size) == ticked_off(plan, day, @food, @to_freeze, size)
  }
}

pub spec fn have_their_ticks(lines: [Line], plan: Plan, day: Day) -> Bool {
  every line in lines { line.has_its_ticks(plan, day) }
}

pub fn Line.keeps(self) -> Int { @food.keeps(@to_freeze) }

// The first night that what's left to buy wouldn't last until, if it were ticked off today.
pub fn Line.night_missed(self, today: Int) -> Int? {
  @timing.wanted_on.first_where(night => night > today + @keeps())
}

// A trip buys for the nights from `day` to `until`. `at_home` has the foods that those nights need,
// and that there's already enough of.
pub data Trip { key day: Day, until: Day, to_buy: List<Line>, at_home: List<Line> }

pub fn trips(plan: Plan, forecast: Forecast) -> List<Trip> {
  // Each shopping day has one list, which asks for all that's still to buy then and nothing else.
  claim every day: Day {
    result.count(trip => trip.day == day) == if plan.nights[day].is_shopping_day { 1 } else { 0 }
  }

  claim every trip in result {
    trip.lasts_until_the_next(plan) and lists_all(trip.to_buy, forecast.groceries, trip.day)
  }

  claim every trip in result { have_their_ticks(trip.to_buy, plan, trip.day) }
  claim every trip in result {
    leaves_nothing_out(trip.to_buy, forecast.groceries, trip.day)
  }

  var found = List<Trip>(), next_trip = week_length
  for day in reverse 0..week_length {
    invariant day <= next_trip <= 7 and (next_trip == 7 or plan.nights[next_trip].is_shopping_day)
    invariant every night in day..next_trip { not plan.nights[night].is_shopping_day }
    invariant every on: Day {
      found.count(trip => trip.day == on)
        == if on >= day and plan.nights[on].is_shopping_day { 1 } else { 0 }
    }

    invariant every trip in found {
      trip.lasts_until_the_next(plan) and lists_all(trip.to_buy, forecast.groceries, trip.day)
    }

    invariant every trip in found {
      leaves_nothing_out(trip.to_buy, forecast.groceries, trip.day)
    }

    invariant every trip in found { have_their_ticks(trip.to_buy, plan, trip.day) }

    if not plan.nights[day].is_shopping_day { continue }
    lines = lines_for(plan, forecast, day, next_trip)
    to_buy = lines.filter(line => line.purchase.packages > 0)
    at_home = lines.filter(line => line.purchase.packages == 0 and line.purchase.short == 0)
    found.push(Trip { day, until: next_trip - 1, to_buy, at_home })
    next_trip = day
  }

  found.reversed()
}

pub spec fn Trip.lasts_until_the_next(self, plan: Plan) -> Bool {
  @day <= @until
    and plan.nights[@day].is_shopping_day
    and (every night in @day + 1..=@until { not plan.nights[night].is_shopping_day })
    and (@until == 6 or plan.nights[@until + 1].is_shopping_day)
}

pub spec fn listed(lines: [Line], food: Food, to_freeze: Bool) -> Int {
  lines.sum(line => if line.food == food and line.to_freeze == to_freeze {
    line.left_to_buy
  } else {
    0
  })
}

spec fn lists_all(lines: [Line], groceries: [Grocery], day: Day) -> Bool {
  every food: Food, to_freeze: Bool {
    listed(lines, food, to_freeze) == groceries.sum(grocery => if grocery.food == food {
      grocery.listed_on(day, to_freeze)
    } else {
      0
    })
  }
}

pub spec fn has_line(lines: [Line], food: Food, to_freeze: Bool) -> Bool {
  any line in lines {
    line.food == food and line.to_freeze == to_freeze and line.purchase.packages > 0
  }
}

spec fn leaves_nothing_out(lines: [Line], groceries: [Grocery], day: Day) -> Bool {
  every grocery in groceries {
    every to_freeze: Bool {
      if grocery.supply.buys_any(day, to_freeze) { has_line(lines, grocery.food, to_freeze) }
    }
  }
}

fn lines_for(plan: Plan, forecast: Forecast, day: Day, next_trip: Int) -> List<Line> {
  claim lists_all(result, forecast.groceries, day)
  claim have_their_ticks(result, plan, day) and leaves_nothing_out(result, forecast.groceries, day)
  claim every line in result { line.purchase.packages >= line.left_to_buy >= 0 }

  var lines = List<Line>()
  for done, grocery in forecast.groceries {
    invariant lists_all(lines, forecast.groceries[..done], day)

    if line_for(plan, grocery, day, next_trip, false) is some(line) { lines.push(line) }
    if line_for(plan, grocery, day, next_trip, true) is some(line) { lines.push(line) }
  }

  lines.sorted_by(line => (Int(line.food.aisle), line.food.name[..]))
}

fn line_for(plan: Plan, grocery: Grocery, day: Day, next_trip: Int, to_freeze: Bool) -> Line? {
  claim (result?.left_to_buy else 0) == grocery.listed_on(day, to_freeze)
  claim if grocery.supply.buys_any(day, to_freeze) {
    result is some(line) and line.purchase.packages > 0
  }

  claim if result is some(line) {
    line.has_its_ticks(plan, day)
      and line.food == grocery.food
      and line.size.units == size_on(plan, grocery.food, day)
      and line.to_freeze == to_freeze
      and line.purchase.packages >= line.left_to_buy >= 0
  }

  Grocery { food, supply } = grocery
  purchase = purchase_of(supply, day, next_trip, to_freeze: to_freeze)
  if purchase.needed == 0 and purchase.packages == 0 { return none }
  Line {
    food,
    to_freeze,
    left_to_buy: supply.left_to_buy(day, to_freeze: to_freeze),
    size: plan.size_on(food, day),
    ticks: plan.nights[day].ticks.filter(
      tick => tick.food == food.id and tick.is_to_freeze() == to_freeze
    ),
    fresh_beside: if to_freeze { purchase_of(supply, day, next_trip).packages } else { 0 },
    purchase,
    timing: timing_of(grocery, day, next_trip, to_freeze),
  }
}

pub fn Trip.left_to_buy(self) -> Int { @to_buy.sum(line => line.left_to_buy) }

// Ticks off what a line still asks for.
pub fn tick_off(edit plan: Plan, day: Day, line: Line, today: time.Date) {
  // The new packages count as bought today at the latest, and earlier ticks keep their own dates.
  claim plan.nights[day].ticks.last() is some(tick)
    and plan.nights[day].ticks == (old plan).nights[day].ticks + [tick]
    and plan.bought_on(day, tick) == min(Int(day), days_until(plan, today))

  // It adds just the packages that the line asked for.
  claim every size: Int {
    ticked_off(plan, day, line.food, line.to_freeze, size)
      == ticked_off(old plan, day, line.food, line.to_freeze, size)
        + if size == line.size.units { line.left_to_buy } else { 0 }
  }

  plan.nights[day].ticks.push(Tick {
    food: line.food.id,
    packages: line.left_to_buy,
    size: line.size,
    ticked_on: today,
    purpose: if line.to_freeze { :to_freeze } else { :fresh },
    fresh_beside: line.fresh_beside,
  })
}

pub fn untick(edit plan: Plan, day: Day, food: Int, to_freeze: Bool = false) {
  plan.nights[day].ticks.retain(tick => tick.food != food or tick.is_to_freeze() != to_freeze)

  // Fresh packages go back on the list with their numbers, so choices from the trip on still hold.
  date = plan.date_of(day)
  if to_freeze {
    plan.forget_packages(
      span => span.food == food
        and span.source is :trip(on, purpose)
        and on == date
        and purpose != :fresh
    )
  } else {
    for night in 0..day {
      plan.nights[night].freezes.retain(
        span => span.food != food or span.source != :trip(date, :fresh)
      )
    }
  }
}

// What was ticked off goes under At home, up to a full line for each tick. Even a tick that has no
// date was made by `today` at the latest.
pub fn call_off_trip(edit plan: Plan, day: Day, today: time.Date) {
  for at, tick in copy plan.nights[day].ticks {
    food = plan.food(tick.food) else continue
    packages = Count.of(min(tick.packages, max_surplus)) else continue
    bought_on = min(plan.bought_on(day, tick), plan.day_of(today))
    use_by = min(plan.date_of(bought_on + food.keeps(tick.is_to_freeze())), last_date)
    (id, moved) = (plan.new_id(), plan.span_of_tick(day, at))
    for edit night in plan.nights {
      follow_home(edit night.freezes, moved, id)
      follow_home(edit night.thaws, moved, id)
    }

    add_stock(edit plan, Stock {
      id,
      food: tick.food,
      holding: :sealed(packages),
      use_by,
      size: food.owned_size(tick.size),
      storage: if tick.is_to_freeze() { :frozen } else { :fresh },
    })
  }

  date = plan.date_of(day)
  plan.forget_packages(span => span.source is :trip(on, _) and on == date)
  plan.nights[day].ticks = []
  plan.nights[day].is_shopping_day = false
  plan.nights[day].makes_up_for = []
}

// What was chosen for a tick's packages still holds for them at home.
fn follow_home(edit spans: List<Span>, moved: Span, stock: Int) {
  spans += spans.filter_map(span => span.moved_home(moved, stock))
}
