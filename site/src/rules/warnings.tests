import ./cookbook_edits { remove_food }
import ./fridge { Fridge }
import ./kitchen { chicken, cook, date_of_day, january, pasta, roast, small_plan, soup }
import ./plan { Stash, Tick }
import ./portions { tally }
import ./weeks { Week, spoon }

pub fn warnings_of(plan: Plan, day: Day, today: Int = 0) -> List<Warning> {
  warnings_on(plan, Forecast.of(plan), day, today)
}

test "a dish is too slow only if it takes longer than the evening allows" {
  var plan = small_plan()
  plan.nights[0].dinner = cook(roast)
  plan.nights[0].pace = :hour_and_a_half
  plan.nights[1].dinner = :leftovers(roast)
  plan.nights[1].pace = :quarter_hour
  expect warnings_of(plan, 0).is_empty() and warnings_of(plan, 1).is_empty()
  plan.nights[0].pace = :hour
  expect warnings_of(plan, 0) == [:too_slow(90)]
}

test "a soup can't come before its roast, or without one" {
  var plan = small_plan()
  plan.nights[0].dinner = cook(soup)
  expect warnings_of(plan, 0) is [:too_few(Shortfall { missing: 2, cause: :never_cooked, .. })]
  plan.nights[1].dinner = cook(roast)
  expect warnings_of(plan, 0) is [:too_few(Shortfall { cause: :not_yet_cooked(_), .. })]
}

test "a dinner for nobody is warned of" {
  var plan = small_plan()
  plan.nights[0].away = [1, 2]
  plan.nights[0].dinner = cook(pasta)
  expect warnings_of(plan, 0) == [:nobody_home]
}

type Choice = nothing | roast(freezes: Bool, lunches: Day) | reheat | soup
data Evening { choice: Choice, guests: Day }

// A plain model of the fridge, which has the last good day of each portion of roast. This eats
// some, and returns how many weren't there.
fn eat_from(edit fridge: List<Int>, day: Int, wanted: Int) -> Int {
  fridge.sort()
  for eaten in 0..wanted {
    _ = fridge.remove(fridge.find_where(good_until => good_until >= day) else return wanted - eaten)
  }

  0
}

test "a night is warned of just the roast that a real fridge wouldn't have" (
  evenings: [Evening; 7],
  keeps: Day,
  first_weekday: Day,
) {
  var plan = small_plan(), fridge = List<Int>()
  var missing = List.filled(7, 0), missing_lunches = List.filled(7, 0)
  plan.starts_on = date_of_day(first_weekday)
  plan.recipes[0].keeps = keeps
  for day, evening in evenings {
    diners = 2 + evening.guests
    edit night = plan.nights[day]
    night.guests = evening.guests
    match evening.choice {
      :nothing => {}
      :reheat =>
        (night.dinner, missing[day]) = (:leftovers(roast), eat_from(edit fridge, day, diners))
      :soup => (night.dinner, missing[day]) = (cook(soup), eat_from(edit fridge, day, 2))
      :roast(freezes, lunches) => {
        (night.dinner, missing[day]) = (cook(roast, freezes_rest: freezes), max(0, diners - 5))
        plan.set_lunches(day, lunches)
        spare = max(0, 5 - diners)
        days_to_school = [1, 1, 1, 1, 3, 2, 1][(first_weekday + day) % 7]
        packed = if days_to_school <= keeps { min(spare, lunches) } else { 0 }
        missing_lunches[day] = lunches - packed
        fridge += List.filled(spare - packed, day + if freezes { 90 } else { keeps })
      }
    }
  }

  forecast = Forecast.of(plan)
  for day in 0..7 {
    var for_dinner = 0, for_lunch = 0
    for warning in warnings_on(plan, forecast, day, 0) {
      :too_few(short) = warning else continue
      if short.helping.serving is :lunch(_) {
        for_lunch += short.missing
      } else if short.helping.dish == roast {
        for_dinner += short.missing
      }
    }

    expect (for_dinner, for_lunch) == (missing[day], missing_lunches[day])
  }

  ledger = forecast.ledger
  counts = tally(ledger.portions.filter(portion => ledger.batches[portion.batch].dish == roast))
  expect counts.frozen == fridge.count(good_until => good_until >= 90)
  expect counts.wasted == fridge.count(good_until => good_until < 90)
}

test "a night is warned of just the food that a plain fridge runs out of" (drawn: Week) {
  week = each(drawn, drawn.with_more_freezing())
  plan = week.plan()
  forecast = Forecast.of(plan)
  for at, food in plan.foods {
    for day, record in Fridge.after(week, at).days {
      expect spoon * record.short == warnings_on(plan, forecast, day, 0).sum(warning => {
        if warning is :runs_short(lack) and lack.food == food { lack.amount } else { 0 }
      })
    }
  }
}

test "a shortfall blames spoiled leftovers only if some were left to spoil" {
  (guests, is_spoiled) = each((0, true), (3, false))
  var plan = small_plan()
  for day in [0, 3] { plan.nights[day].dinner = cook(roast) }
  plan.nights[0].guests = guests
  plan.nights[4].dinner = :leftovers(roast)
  plan.nights[4].guests = 2
  [:too_few(short)] = warnings_of(plan, 4) else panic("there should be one shortfall")
  expect (short.cause is :past_keeping(Batch { cooked_on: 0, .. })) == is_spoiled
  expect (short.cause is :used_up(Batch { cooked_on: 3, .. })) == not is_spoiled
}

test "leftovers at home can't be reheated on the day that they're cooked" {
  var plan = small_plan()
  plan.stash = [
    Stash { id: 30, recipe: roast, portions: 2, cooked_on: january(11), is_frozen: false },
  ]
  plan.nights[0].dinner = :leftovers(roast)
  expect warnings_of(plan, 0) is [:too_few(Shortfall { missing: 2, cause: :not_yet_cooked(_), .. })]
}

test "a night is warned once of each past trip whose unticked food a plain fridge gives it" (
  week: Week,
  today: Day,
) {
  plan = week.plan()
  for at, food in plan.foods {
    for day, record in Fridge.after(week, at).days {
      shown = warnings_of(plan, day, today: today)
      for trip in 0..7 {
        is_over = trip < today and week.larders.any(larder => not larder.ticks[trip].is_empty())
        is_due = is_over and day >= today and record.unticked_from.has(trip)
        expect shown.count(it => it == :not_ticked(food, trip)) == if is_due { 1 } else { 0 }
      }
    }
  }
}

test "the tick of a food that has been removed doesn't make a list one that's ticked" {
  var plan = small_plan()
  plan.nights[0].ticks = [Tick { food: chicken, packages: 1 }]
  plan.nights[1].dinner = cook(pasta)
  expect warnings_of(plan, 1, today: 1) is [:not_ticked(_, 0)]
  remove_food(edit plan, chicken)
  expect warnings_of(plan, 1, today: 1).is_empty()
}
