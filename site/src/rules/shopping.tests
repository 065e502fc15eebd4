import ./cookbook { Hundredths, Scale }
import ./fridge { Fridge, Kind, Record }
import ./groceries { follow }
import ./kitchen { chicken, cook, cream, date_of_day, january, pasta, roast, small_plan, soup }
import ./lots { Use, used_during }
import ./plan { Holding, Lunches, Night, Stock }
import ./sequels { Sequel }
import ./weeks { Dish, Ticked, Week, spoon }

fn trips_of(plan: Plan) -> List<Trip> { trips(plan, Forecast.of(plan)) }

fn kind_of(line: Line) -> Kind {
  if line.to_freeze { :to_freeze } else { :fresh }
}

test "a tick lapses when more is needed than was bought" {
  var plan = small_plan()
  plan.nights[1].dinner = cook(pasta)
  tick_off(edit plan, 0, trips_of(plan)[0].to_buy[0], january(11))
  expect trips_of(plan)[0].to_buy[0].is_ticked()
  plan.nights[2].dinner = cook(pasta)
  expect not trips_of(plan)[0].to_buy[0].is_ticked()
}

test "changing only the number of lunches changes no list" (drawn: Week, lunches: [Lunches; 7]) {
  plan = each(drawn, drawn.with_more_freezing()).plan()
  var changed = copy plan
  for day, count in lunches { changed.set_lunches(day, count) }
  expect trips_of(changed) == trips_of(plan)
}

type HalfCups = Int where 1 <= it <= 9
data Evening { shops: Bool, scale: Scale? }

// A plain model, which keeps the last good day of each quarter of a cup in the fridge, and sends
// for a package whenever there's none left. It returns how many are bought on each day.
fn spoon_by_spoon(evenings: [Evening], tubs: [(HalfCups, Day)], keeps_opened: Int) -> List<Int> {
  var fridge = tubs.flat_map(((half_cups, day)) => List.filled(half_cups * 2, Int(day)))
  var bought = List.filled(7, 0), trip: Int? = none
  for day, evening in evenings {
    if evening.shops { trip = day }
    fridge.retain(good_until => good_until >= day)
    fridge.sort_by(good_until => -good_until)
    for _ in 0..3 * (evening.scale?.halves else 0) {
      if fridge.is_empty() {
        bought[trip else break] += 1
        fridge = List.filled(8, day + keeps_opened)
      }

      _ = fridge.pop()
    }
  }

  bought
}

test "each list is what's needed, less what's at home, in the fewest whole packages" (
  evenings: [Evening; 7],
  tubs: [(HalfCups, Day); 2],
  keeps_opened: Day,
) {
  var plan = small_plan()
  plan.foods[1].keeps_opened = keeps_opened
  for (half_cups, day) in tubs {
    amount = Hundredths.units(half_cups * 50)
    plan.stock.push(Stock {
      id: plan.new_id(),
      food: cream,
      holding: :opened(amount),
      use_by: date_of_day(day),
    })
  }

  for day, evening in evenings {
    plan.nights[day].is_shopping_day = evening.shops
    plan.nights[day].dinner = evening.scale.map(scale => cook(pasta, scale: scale))
  }

  // A batch of pasta takes 1.5 of cream, which comes in 2s and keeps all week while it's sealed.
  bought = spoon_by_spoon(evenings, tubs, keeps_opened)
  for trip in trips_of(plan) {
    needed = evenings[trip.day..=trip.until].sum(evening => 75 * (evening.scale?.halves else 0))
    lines = trip.to_buy + trip.at_home
    at_home = lines.sum(line => line.purchase.at_home)
    expect lines.sum(line => line.purchase.needed) == needed
    expect trip.left_to_buy() == bought[trip.day]

    // More than this is needed only if an open package spoils between two of the trip's dinners.
    if keeps_opened >= trip.until - trip.day {
      expect trip.left_to_buy() == (needed - at_home).ceil_div(200)
    }
  }
}

fn sums_for(food: Food, kind: Kind, lines: [Line]) -> List<(Purchase, Int)> {
  lines
    .filter(line => line.food == food and kind_of(line) == kind)
    .map(line => (line.purchase, line.left_to_buy))
}

// How many packages one of a trip's lines has, ticked or not.
fn plain_packages(trip: Record, ticks: [Ticked], kind: Kind) -> Int {
  own = ticks.filter(tick => tick.to_freeze == (kind == :to_freeze))
  trip.lines.of(kind).listed + own.sum(tick => tick.packs.count)
}

// What the plain fridge makes of one of a trip's lines.
fn plain_purchase(days: [Record], ticks: [Ticked], kind: Kind) -> Purchase {
  // One line also has the nights that use neither's packages.
  is_all_to_freeze =
    plain_packages(days[0], ticks, :fresh) == 0 and plain_packages(days[0], ticks, :to_freeze) > 0
  main: Kind = if is_all_to_freeze { :to_freeze } else { :fresh }
  own = days.filter(day => {
    uses_neither = day.from_line.fresh == 0 and day.from_line.to_freeze == 0
    day.from_line.of(kind) > 0 or (kind == main and uses_neither)
  })

  (bought, used) = (days[0].lines.of(kind), own.sum(day => day.from_line.of(kind)))
  Purchase {
    needed: spoon * own.sum(day => day.needed),
    at_home: spoon * (own.sum(day => day.needed - day.short) - used),
    short: spoon * own.sum(day => day.short),
    packages: plain_packages(days[0], ticks, kind),
    surplus: bought.extra,
    for_later: bought.opened_later.sorted()
      .map(((day, spoons)) => Use { day, amount: spoon * spoons }),
    reopens: bought.opened.size > 1 and bought.opened[..bought.opened.size - 1].sum() >= used,
  }
}

test "each line agrees with a plain fridge that has sealed packages, spoiling and ticks" (
  drawn: Week,
) {
  week = each(drawn, drawn.with_more_freezing())
  plan = week.plan()
  lists = trips_of(plan)
  expect lists.map(trip => Int(trip.day))
    == List.filled_by(7, day => Int(day)).filter(day => week.evenings[day].shops)
  for at, food in plan.foods {
    days = Fridge.after(week, at).days
    for trip in lists {
      for kind in Kind.all {
        purchase =
          plain_purchase(days[trip.day..=trip.until], week.larders[at].ticks[trip.day], kind)
        is_at_home =
          purchase.packages == 0 and purchase.needed > 0 and purchase.at_home == purchase.needed
        line: List<(Purchase, Int)> = [(purchase, days[trip.day].lines.of(kind).listed)]
        expect sums_for(food, kind, trip.to_buy) == if purchase.packages > 0 { line } else { [] }
        expect sums_for(food, kind, trip.at_home) == if is_at_home { line } else { [] }
      }
    }
  }
}

test "at most 99 packages that were ticked off and aren't needed are followed" {
  (ticked, followed) = each((99, 99), (100, 99))
  var plan = small_plan()
  plan.nights[0].ticks = [Tick { food: cream, packages: ticked }]
  expect trips_of(plan)[0].to_buy.map(line => line.purchase.packages) == [followed]
}

test "taking a tick back forgets its surplus, and leaves the other ticks" {
  var plan = small_plan()
  plan.nights[0].ticks = [Tick { food: chicken, packages: 2 }, Tick { food: cream, packages: 3 }]
  untick(edit plan, 0, chicken)
  expect trips_of(plan)[0].to_buy.map(line => (line.food.id, line.purchase.packages))
    == [(cream, 3)]
}

test "calling off every trip loses nothing that was ticked off, and dates none of it later" (
  week: Week,
) {
  var plan = week.plan()
  days = trips_of(plan).map(trip => trip.day)
  plan.stock = []
  for day in days { call_off_trip(edit plan, day, january(17)) }
  expect trips_of(plan).is_empty()

  // Bringing the trips back mustn't count the food twice.
  if each(false, true) {
    for edit night in plan.nights { night.dinner = none }
    for day in days { plan.nights[day].is_shopping_day = true }
  }

  for at, larder in week.larders {
    bought = days.flat_map(day => {
      larder.ticks[day].flat_map(tick => {
        use_by = min(Int(day), tick.on else day) + larder.keeps(tick)
        List.filled(tick.packs.count, (use_by, spoon * larder.size_of(tick.packs), tick.to_freeze))
      })
    })

    lots = Forecast.of(plan).groceries[at].supply.lots
    expect lots.map(lot => (lot.use_by, Int(lot.amount), lot.storage == :frozen)).sorted()
      == bought.sorted()
  }
}

test "food that's ticked off ahead of a trip that's called off keeps from today" {
  var plan = small_plan()
  plan.nights[4] = Night { is_shopping_day: true, ticks: [Tick { food: chicken, packages: 100 }] }
  call_off_trip(edit plan, 4, january(11))
  expect plan.stock.map(stock => (stock.holding, stock.use_by.day)) == [(Holding.sealed(99), 13)]
}

test "food at home goes to the earliest dinner, even if another package is ticked off" {
  var plan = small_plan()
  plan.stock = [Stock { id: 30, food: chicken, holding: :sealed(1), use_by: january(30) }]
  plan.nights[0].ticks = [Tick { food: chicken, packages: 1 }]
  for day in [0, 4] { plan.nights[day].dinner = cook(roast) }
  expect Forecast.of(plan).groceries[0].supply.shortages.map(lack => Int(lack.day)) == [4]
}

type Today = Int where -3 <= it <= 8

// On some day, the cook changes a night's dinner and ticks off all of that night's list.
data Errand { today: Today, night: Day, dish: Dish, scale: Scale }

test "each package keeps from its tick or its trip, whichever came first, wherever it goes" (
  week: Week,
  errands: [Errand; 5],
  sequel: Sequel,
) {
  var plan = week.plan(), bought = List<(Int, time.Date)>()
  plan.stock = []
  for edit night in plan.nights { night.ticks = [] }
  plan.forget_packages(_ => true)
  for errand in errands.sorted_by(it => it.today) {
    plan.nights[errand.night].dinner = cook(errand.dish.id, scale: errand.scale)
    for trip in trips_of(plan).filter(it => it.day <= errand.night <= it.until) {
      for line in trip.to_buy.filter(it => not it.is_ticked()) {
        tick_off(edit plan, trip.day, line, date_of_day(errand.today))
        keeps = if line.to_freeze {
          line.food.keeps_frozen else panic("it can't be frozen")
        } else {
          line.food.keeps_sealed
        }

        use_by = plan.date_of(min(Int(trip.day), errand.today) + keeps)
        bought += List.filled(min(line.left_to_buy, 99), (line.food.id, use_by))
      }
    }
  }

  sequel.play(edit plan, january(19))
  if sequel == :next_week { bought.retain(((_, use_by)) => use_by >= january(18)) }
  followed = Forecast.of(plan).groceries.flat_map(grocery => {
    grocery.supply.lots.map(lot => (grocery.food.id, plan.date_of(lot.use_by)))
  })

  expect followed.sorted() == bought.sorted()
}

// How much of a line's food each dinner has from the freezer, and how much of that is the line's
// own.
fn thawed(plan: Plan, trip: Day, line: Line) -> List<(Int, Int)> {
  lots = follow(plan, line.food).lots
  List.filled_by(7, day => {
    frozen = lots.filter(lot => not lot.is_fresh_on(day))
    own = frozen.filter(lot => lot.is_bought(trip, line.to_freeze))
    (used_during(frozen, day, day + 1), used_during(own, day, day + 1))
  })
}

test "a tick settles its line, unless the cook was asked first and the line then says why" (
  drawn: Week,
  today: Today,
) {
  week = each(drawn, drawn.with_more_freezing())

  // No tick comes from the future, and the food spoils soon enough for that to matter.
  var plan = week.plan()
  for edit food in plan.foods { food.keeps_sealed %= 6 }
  for edit night in plan.nights {
    night.ticks.retain(tick => tick.ticked_on is some(date) and date <= date_of_day(today))
  }

  for at, trip in trips_of(plan) {
    for line in trip.to_buy {
      if line.is_ticked() { continue }
      var ticked = copy plan
      tick_off(edit ticked, trip.day, line, date_of_day(today))
      lists = trips_of(ticked)
      after = lists[at].to_buy.first_where(
        it => it.food == line.food and it.to_freeze == line.to_freeze
      ) else panic("a ticked line stays")
      is_missed = line.night_missed(today) is some(night) and night <= trip.until

      // A tick goes before the freezer, so it can change what each dinner has from there. And its
      // own packages may have been chosen to be frozen.
      chosen = plan.nights.flat_map(night => night.freezes + night.thaws)
      if after.timing.mistimed_for is not none and chosen.any(span => span.food == line.food.id) {
        continue
      }

      if thawed(ticked, trip.day, line) != thawed(plan, trip.day, line) {
        expect after.is_ticked()
          or after.timing.taken_first_on is not none
          or after.timing.ticked_too_early.has(today)
        continue
      }

      expect after.is_ticked() == not is_missed
      expect after.is_ticked() or after.timing.ticked_too_early.has(today)
    }
  }
}

test "a later list asks for what an early tick won't last for, and says why" {
  var plan = small_plan()
  plan.foods[1].keeps_sealed = 3
  for day in [2, 4] {
    plan.nights[day] = Night { is_shopping_day: true, dinner: cook(soup) }
  }

  expect trips_of(plan)[2].to_buy.is_empty()
  expect [0, 1].map(today => trips_of(plan)[1].to_buy[0].night_missed(today) else -1) == [4, -1]
  tick_off(edit plan, 2, trips_of(plan)[1].to_buy[0], january(11))
  expect trips_of(plan)[2].to_buy
    is [Line { left_to_buy: 1, timing: Timing { ticked_too_early: [0], .. }, .. }]
}

// Tuesday's chicken is bought fresh on Monday, and Friday's to freeze.
fn with_two_lines() -> Plan {
  var plan = small_plan()
  plan.foods[0].keeps_frozen = 90
  for day in [1, 4] { plan.nights[day].dinner = cook(roast) }
  plan.set_buying_to_freeze(4, chicken, true)
  plan
}

fn asked_for(plan: Plan) -> List<(Kind, Int)> {
  trips_of(plan)[0].to_buy.map(line => (kind_of(line), line.left_to_buy))
}

fn asking_only_for(wanted: Kind) -> List<(Kind, Int)> {
  Kind.all.map(kind => (kind, if kind == wanted { 1 } else { 0 }))
}

fn tick_on_monday(edit plan: Plan, kind: Kind) {
  line = trips_of(plan)[0].to_buy.first_where(it => kind_of(it) == kind)
    else panic("there should be such a line")
  tick_off(edit plan, 0, line, january(11))
}

test "a food's two lines can be ticked and unticked in either order" {
  var plan = with_two_lines()
  (first, second) = each((Kind.fresh, Kind.to_freeze), (Kind.to_freeze, Kind.fresh))
  tick_on_monday(edit plan, first)
  expect asked_for(plan) == asking_only_for(second)
  tick_on_monday(edit plan, second)
  expect asked_for(plan) == [(:fresh, 0), (:to_freeze, 0)]
  untick(edit plan, 0, chicken, to_freeze: first == :to_freeze)
  expect asked_for(plan) == asking_only_for(first)
}

test "ticked packages to freeze aren't held for a dinner that's dropped" {
  var plan = with_two_lines()
  tick_on_monday(edit plan, :to_freeze)
  plan.nights[4].dinner = none
  expect asked_for(plan) == [(:to_freeze, 0)]
}

test "a dinner that's planned later takes them, from the day after they're frozen" {
  var plan = with_two_lines()
  plan.nights[1].dinner = none
  tick_off(edit plan, 0, trips_of(plan)[0].to_buy[0], january(11))
  (day, fresh, frozen) = each((0, 1, 0), (1, 0, 1))
  plan.nights[day].dinner = cook(roast)
  expect asked_for(plan).last() == (Kind.to_freeze, frozen)
    and trips_of(plan)[0].left_to_buy() == fresh + frozen
}

test "a tick goes to an earlier dinner before the freezer does, and its line says so" {
  var plan = small_plan()
  plan.stock = [
    Stock { id: 30, food: chicken, holding: :sealed(1), use_by: january(12), storage: :frozen },
  ]
  for day in [1, 2] { plan.nights[day].dinner = cook(roast) }
  tick_off(edit plan, 0, trips_of(plan)[0].to_buy[0], january(11))
  expect trips_of(plan)[0].to_buy
    is [Line { left_to_buy: 1, timing: Timing { taken_first_on: some(1), .. }, .. }]
}

test "a line says if its ticks are frozen at the wrong time, and unticking forgets an early choice" {
  var plan = small_plan()
  plan.foods[0].keeps_frozen = 1
  plan.nights[5] = Night { is_shopping_day: true, dinner: cook(roast) }
  tick_off(edit plan, 5, trips_of(plan)[1].to_buy[0], january(11))
  plan.nights[0].freezes = [plan.span_of_tick(5, 0)]
  expect trips_of(plan)[1].to_buy
    is [Line { left_to_buy: 1, timing: Timing { mistimed_for: some(5), .. }, .. }]
  untick(edit plan, 5, chicken)
  expect plan.nights[0].freezes.is_empty()
}

test "a line says so if its packages are ticked as thawed for a later night, which uses them" {
  var plan = with_two_lines()
  plan.nights[1].dinner = none
  tick_off(edit plan, 0, trips_of(plan)[0].to_buy[0], january(11))
  plan.nights[6].thaws = [plan.span_of_tick(0, 0)]
  plan.nights[5].dinner = cook(roast)
  expect trips_of(plan)[0].to_buy
    is [Line { left_to_buy: 1, timing: Timing { mistimed_for: some(4), .. }, .. }]
}

test "a line to freeze says so if an early tick's date ends a thawed package too soon" {
  var plan = small_plan()
  (plan.foods[1].keeps_sealed, plan.foods[1].keeps_frozen) = (0, 5)
  for day in [4, 5] {
    plan.nights[day].dinner = cook(soup)
    plan.set_buying_to_freeze(day, cream, true)
  }

  tick_off(edit plan, 0, trips_of(plan)[0].to_buy[0], january(10))
  expect trips_of(plan)[0].to_buy
    is [Line { left_to_buy: 1, timing: Timing { ticked_too_early: [-1], .. }, .. }]
}
