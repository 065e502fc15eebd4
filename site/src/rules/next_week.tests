import ./fridge { Fridge }
import ./kitchen { cook, cream, date_of_day, january, pasta, roast, small_plan }
import ./plan { Tick }
import ./weeks { Week, spoon }

test "sealed packages stay sealed, and an open one keeps its shorter date" {
  var plan = small_plan()
  plan.stock = [Stock { id: 30, food: cream, holding: :sealed(3), use_by: january(30) }]
  plan.nights[4].dinner = cook(pasta)
  kept = week_after(plan, 7).stock.map(stock => (stock.holding, stock.use_by.day))
  expect kept == [(Holding.opened(0.50), 18), (Holding.sealed(2), 30)]
  expect week_after(plan, 14).stock.size == 1
}

test "leftovers are carried over only if they're still good" {
  (day, freezes, carried) = each((3, false, 0), (4, false, 3), (3, true, 3))
  var plan = small_plan()
  plan.nights[day].dinner = cook(roast, freezes_rest: freezes)
  expect week_after(plan, 7).stash.sum(stash => stash.portions) == carried
}

test "the largest batch can be carried over" {
  var plan = small_plan()
  plan.recipes[0].portions = 99
  plan.nights[6].dinner = cook(roast, scale: :quadruple)
  expect week_after(plan, 7).stash[0].portions == 394
}

test "a week that's moved to start on Saturday still has its roast on Monday" {
  var plan = small_plan()
  plan.nights[0].dinner = cook(roast)
  move_week(edit plan, january(9))
  expect plan.nights[2] == Night { is_shopping_day: true, dinner: cook(roast) }
}

test "the routine goes on to next week, without this one's guests or ticks" {
  var plan = small_plan()
  routine = Night { away: [1], pace: :hour, is_shopping_day: true }
  plan.nights[0] = Night { ..routine, guests: 2, ticks: [Tick { food: cream, packages: 1 }] }
  expect week_after(plan, 7).nights[0] == routine
}

// Each open spoonful and each sealed package, with its last good day as `first` counts days, its
// size and how it's stored.
fn unpacked(next: Plan, food: Int, first: Plan) -> List<(Int, Bool, Int, Int)> {
  items = next.stock.filter(stock => stock.food == food).flat_map(stock => {
    match stock.holding {
      :opened(amount) => List.filled(
        amount.units / spoon,
        (first.day_of(stock.use_by), false, 1, Int(stock.storage)),
      )
      :sealed(count) => List.filled(
        count,
        (first.day_of(stock.use_by), true, (stock.size?.units else 0) / spoon, Int(stock.storage)),
      )
    }
  })

  items.sorted()
}

test "next week has just the good food that a plain fridge is left with" (
  drawn: Week,
  skips: Bool,
) {
  week = each(drawn, drawn.with_more_freezing())
  (plan, days) = (week.plan(), if skips { 14 } else { 7 })
  next = week_after(plan, days)
  for at, food in plan.foods {
    good = Fridge.after(week, at).contents().filter(item => item.good_until >= days)
    expect unpacked(next, food.id, plan)
      == good
        .map(item => (item.good_until, item.is_sealed, item.spoons, Int(item.storage)))
        .sorted()
  }
}

// Each portion that nobody eats, with its dish, its two dates and whether it's in the freezer.
fn uneaten(plan: Plan) -> List<(Int, time.Date, time.Date, Bool)> {
  ledger = Forecast.of(plan).ledger
  spare = ledger.portions.filter(portion => portion.fate is not :eaten(_)).map(portion => {
    batch = ledger.batches[portion.batch]
    (batch.dish, plan.date_of(batch.cooked_on), plan.date_of(batch.good_until()), batch.is_frozen)
  })

  spare.sorted()
}

test "next week has just the good portions that nobody ate, with the same dates" (
  week: Week,
  skips: Bool,
) {
  plan = week.plan()
  next = week_after(plan, if skips { 14 } else { 7 })
  expect uneaten(next)
    == uneaten(plan).filter(((_, _, good_until, _)) => good_until >= next.starts_on)
}

test "skipping a week leaves what an empty week would" (week: Week) {
  plan = week.plan()
  (skipped, idle) = (week_after(plan, 14), week_after(week_after(plan, 7), 7))
  expect uneaten(skipped) == uneaten(idle)
  for food in plan.foods {
    expect unpacked(skipped, food.id, plan) == unpacked(idle, food.id, plan)
  }
}

test "a hundredth sealed package starts another line" {
  var plan = small_plan()
  plan.stock =
    [30, 31].map(id => Stock { id, food: cream, holding: :sealed(60), use_by: january(30) })
  expect week_after(plan, 7).stock.map(stock => stock.holding) == [Holding.sealed(99), :sealed(21)]
}

test "food that would outlast the calendar is carried over, with its last date" {
  var plan = small_plan()
  plan.starts_on = time.Date { year: 2999, month: 12, day: 24 }
  plan.nights[0].ticks = [Tick { food: cream, packages: 1 }]
  expect week_after(plan, 7).stock.map(stock => "{stock.use_by}") == ["2999-12-31"]
}

test "a week that's moved forgets its ticks, unless its dates stay the same" {
  var plan = small_plan()
  plan.nights[0].ticks = [Tick { food: cream, packages: 1 }]
  move_week(edit plan, january(11))
  expect plan.nights[0].ticks.size == 1
  move_week(edit plan, january(18))
  expect plan.nights[0].ticks.is_empty()
}

test "sealed packages of two sizes stay on two lines" {
  var plan = small_plan()
  plain = Stock { id: 30, food: cream, holding: :sealed(2), use_by: january(30) }
  plan.stock = [plain, Stock { ..plain, id: 31, size: 3.00 }]
  expect week_after(plan, 7).stock.map(stock => (stock.holding, stock.size?.units else 0))
    == [(Holding.sealed(2), 200), (Holding.sealed(2), 300)]
}

type Near = Int where -9 <= it <= 16

test "moving the week serves no past dinner on another date, unless it's named first" (
  week: Week,
  first_night: Near,
  today: Near,
) {
  plan = week.plan()
  var moved = copy plan
  move_week(edit moved, date_of_day(first_night))
  var redated = List<Day>()
  for day, night in moved.nights {
    was = moved.date_of(day).weekday() - 1
    expect night.dinner == plan.nights[was].dinner
    if night.dinner is not none and was < today and moved.date_of(day) != plan.date_of(was) {
      redated.push(was)
    }
  }

  expect upset_by_moving(plan, moved.starts_on, today).past_dinners == redated.sorted()
}

fn count_ticks(plan: Plan) -> Int { plan.nights.sum(night => night.ticks.size) }

fn count_freezer_choices(plan: Plan) -> Int {
  plan.nights.sum(night => night.freezes.size + night.thaws.size)
}

test "moving the week asks about ticks and the freezer just when it clears some" (
  week: Week,
  first_night: Near,
) {
  plan = week.plan()
  var moved = copy plan
  move_week(edit moved, date_of_day(first_night))
  upset = upset_by_moving(plan, moved.starts_on, 0)
  expect upset.clears_ticks == (count_ticks(moved) < count_ticks(plan))
  expect upset.clears_freezing == (count_freezer_choices(moved) < count_freezer_choices(plan))
}
