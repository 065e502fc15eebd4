import ./fridge { Fridge }
import ./kitchen { chicken, cook, date_of_day, january, pasta, roast, small_plan }
import ./next_week { week_after }
import ./shopping { call_off_trip, tick_off, trips }
import ./warnings { warnings_on }
import ./weeks { Week, spoon }

test "each dinner has reminders for just what a plain fridge has to thaw" (drawn: Week) {
  week = each(drawn, drawn.with_more_freezing())
  plan = week.plan()
  forecast = Forecast.of(plan)
  for at, food in plan.foods {
    for day, record in Fridge.after(week, at).days {
      lots = thawings_for(forecast, day).filter(it => it.food == food).flat_map(it => it.lots)
      expect spoon * record.thawed
        == lots.sum(lot => lot.left + lot.uses.filter(use => use.day >= day).sum(use => use.amount))
    }
  }
}

// Friday's chicken is on Monday's list, to freeze.
fn with_chicken_to_freeze() -> Plan {
  var plan = small_plan()
  plan.foods[0].keeps_frozen = 90
  plan.nights[4].dinner = cook(roast)
  plan.set_buying_to_freeze(4, chicken, true)
  plan
}

fn reminders(plan: Plan, day: Day) -> List<Thawing> { thawings_for(Forecast.of(plan), day) }

// How each chicken ends the week, with what's left of it and its last good day.
fn chickens(plan: Plan) -> List<(Str, Size, Int)> {
  Forecast.of(plan).groceries[0].supply.lots
    .map(lot => (lot.stored().name, lot.left, lot.good_until()))
}

test "ticked packages stay thawed without their dinner or their trip, even if the list is on paper" {
  var plan = with_chicken_to_freeze()
  if each(false, true) {
    tick_off(edit plan, 0, trips(plan, Forecast.of(plan))[0].to_buy[0], january(11))
  }

  reminders(plan, 4)[0].tick(edit plan, january(14))
  plan.nights[4].dinner = none
  if each(false, true) { call_off_trip(edit plan, 0, january(14)) }
  expect chickens(plan) == [("thawed", 100, 5)]
  plan.foods[0].keeps_opened = 3
  expect week_after(plan, 7).stock.map(stock => (stock.storage.name, stock.use_by.day))
    == [("thawed", 18)]
}

test "ticking a reminder doesn't make a paper list a ticked one, and unticking leaves no trace" {
  var plan = with_chicken_to_freeze()
  plan.nights[5].dinner = cook(pasta)
  before = copy plan
  reminders(plan, 4)[0].tick(edit plan, january(14))
  expect warnings_on(plan, Forecast.of(plan), 5, 3).is_empty()
  reminders(plan, 4)[0].untick(edit plan)
  expect plan == before
}

test "a dinner that grows after its reminder is ticked gets another for the rest" {
  var plan = with_chicken_to_freeze()
  reminders(plan, 4)[0].tick(edit plan, january(14))
  plan.set_scale(4, :triple)
  expect reminders(plan, 4).map(it => (it.is_ticked, it.lots.sum(lot => lot.packages())))
    == [(true, 1), (false, 2)]
}

test "a dinner that moves to the reminder's own day has its food, and is warned that it may be frozen" {
  var plan = with_chicken_to_freeze()
  reminders(plan, 4)[0].tick(edit plan, january(14))
  plan.swap_dinners(4, 3)
  expect chickens(plan) == [("thawed", 0, 4)]
  expect warnings_on(plan, Forecast.of(plan), 3, 3) is [:still_frozen(_)]
}

test "ticking a reminder settles it, and leaves its dinner and the earlier ones no shorter" (
  week: Week,
) {
  plan = week.with_more_freezing().plan()
  for day in 0..7 {
    for reminder in reminders(plan, day).filter(it => not it.is_ticked) {
      var ticked = copy plan
      reminder.tick(edit ticked, date_of_day(day - 1))
      expect reminders(ticked, day).filter(it => it.food == reminder.food).map(it => it.is_ticked)
        == [true]
      for night in 0..=day {
        expect warnings_on(ticked, Forecast.of(ticked), night, -1)
          == warnings_on(plan, Forecast.of(plan), night, -1)
      }
    }
  }
}

test "the most packages that a dinner can need are bought to freeze, ticked and thawed" {
  var plan = with_chicken_to_freeze()
  plan.foods[0].package_size = 0.01
  plan.recipes[0].ingredients[0].amount = 99_999.00
  plan.set_scale(4, :quadruple)
  tick_off(edit plan, 0, trips(plan, Forecast.of(plan))[0].to_buy[0], january(11))
  reminders(plan, 4)[0].tick(edit plan, january(14))
  expect trips(plan, Forecast.of(plan))[0].left_to_buy() == 0
  expect reminders(plan, 4).map(it => it.lots.sum(lot => lot.packages())) == [39_999_600]
  plan.nights[4].dinner = none
  expect chickens(plan) == List.filled(99, ("thawed", 1, 5))
}
