import ./cookbook_edits { remove_food }
import ./correcting { save_stock }
import ./household { remove_from_home }
import ./kitchen { chicken, cook, cream, january, pasta, roast, small_plan, soup }
import ./lanes { lanes_of }
import ./plan { Night, Stock, Tick }
import ./shopping { call_off_trip, tick_off, trips }
import ./weeks { Week }

fn rescues(plan: Plan, today: Int = 0) -> List<FreezerLoad> {
  lanes_of(Forecast.of(plan)).filter_map(lane => rescue_for(lane, today))
}

fn frozen_on(plan: Plan, day: Day, food: Int) -> Int {
  lots = rescued_on(plan, Forecast.of(plan), day)
    .filter(load => load.food.id == food)
    .flat_map(load => load.lots)
  lots.sum(lot => lot.amount - lot.uses.filter(use => use.day <= day).sum(use => use.amount))
}

test "taking an offer freezes just what its bar said would spoil" (week: Week, today: Day) {
  plan = week.with_more_freezing().plan()
  for rescue in rescues(plan, today: today) {
    var taken = copy plan
    choose_to_freeze(edit taken, rescue)
    expect frozen_on(taken, rescue.day, rescue.food.id)
        - frozen_on(plan, rescue.day, rescue.food.id)
      == rescue.lots.sum(lot => lot.left)
  }
}

// Wednesday's pasta leaves half a cup of a carton from Monday's list, which is to be frozen.
fn with_cream_to_freeze() -> Plan {
  var plan = small_plan()
  plan.foods[1].keeps_frozen = 30
  plan.nights[2].dinner = cook(pasta)
  choose_to_freeze(edit plan, rescues(plan)[0])
  plan
}

test "a choice stays with its package when that's ticked off, and when its trip is called off" {
  var plan = with_cream_to_freeze()
  tick_off(edit plan, 0, trips(plan, Forecast.of(plan))[0].to_buy[0], january(10))
  expect frozen_on(plan, 2, cream) == 50
  call_off_trip(edit plan, 0, january(14))
  expect frozen_on(plan, 2, cream) == 50
  plan.nights[2].dinner = none
  expect frozen_on(plan, 2, cream) == 200
}

test "a choice doesn't pass to another package once its own is finished" {
  var plan = with_cream_to_freeze()
  plan.nights[1].dinner = cook(pasta)
  expect frozen_on(plan, 2, cream) == 0 and rescues(plan).size == 1
}

test "a package that has gone off by its day isn't frozen" {
  var plan = with_cream_to_freeze()
  plan.foods[1].keeps_opened = 1
  plan.swap_dinners(2, 1)
  expect frozen_on(plan, 2, cream) == 50
  plan.swap_dinners(1, 0)
  expect frozen_on(plan, 2, cream) == 0
}

test "an open package and the sealed ones beside it are separate choices" {
  var plan = small_plan()
  plan.foods[1].keeps_frozen = 30
  plan.stock = [Stock { id: 30, food: cream, holding: :sealed(3), use_by: january(16) }]
  plan.nights[1].dinner = cook(soup)
  (at, frozen) = each((0, 150), (1, 400))
  choose_to_freeze(edit plan, rescues(plan, today: 2)[at])
  expect frozen_on(plan, 2, cream) == frozen
}

test "a choice outlasts an edit to its line at home, but not the removal of that line or its food" {
  var plan = small_plan()
  plan.foods[1].keeps_frozen = 30
  stock = Stock { id: 30, food: cream, holding: :sealed(1), use_by: january(16) }
  plan.stock = [stock]
  choose_to_freeze(edit plan, rescues(plan)[0])
  save_stock(edit plan, Stock { ..stock, holding: :sealed(2) })
  expect frozen_on(plan, 0, cream) == 200
  if each(false, true) { remove_from_home(edit plan, 30) } else { remove_food(edit plan, cream) }
  expect plan.nights[0].freezes.is_empty()
}

test "what's ticked off early serves no night before its trip, even once it's frozen" {
  var plan = small_plan()
  plan.foods[0].keeps_frozen = 90
  tick = Tick { food: chicken, packages: 1, ticked_on: january(11) }
  plan.nights[4] = Night { is_shopping_day: true, ticks: [tick] }
  choose_to_freeze(edit plan, rescues(plan)[0])
  (day, stored) = each((3, "frozen"), (4, "thawed"))
  plan.nights[day].dinner = cook(roast)
  expect Forecast.of(plan).groceries[0].supply.lots.map(lot => lot.stored().name) == [stored]
}

test "ticking off a package that's to be frozen asks only if it wouldn't last until then" {
  var plan = with_cream_to_freeze()
  plan.foods[1].keeps_sealed = 2
  plan.nights[6].dinner = cook(soup)
  line = trips(plan, Forecast.of(plan))[0].to_buy[0]
  expect line.night_missed(0) is none and line.night_missed(-1) == 2
}

test "each package that a week freezes is in one note, on its night or else on the first" (
  week: Week,
) {
  plan = week.with_more_freezing().plan()
  forecast = Forecast.of(plan)
  for night in 0..7 {
    loads = bought_to_freeze(forecast, night) + rescued_on(plan, forecast, night)
    for grocery in forecast.groceries {
      noted = loads.filter(load => load.food == grocery.food).flat_map(load => load.lots)
      frozen = grocery.supply.lots.filter(lot => {
        was_at_home_frozen = lot.storage == :frozen and lot.origin.trip() is none
        lot.freezing is some(it) and max(0, it.on) == night and not was_at_home_frozen
      })

      expect noted.size == frozen.size and frozen.all(lot => noted.has(lot))
    }
  }
}
