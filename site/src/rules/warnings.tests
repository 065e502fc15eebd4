import ./cookbook_edits { remove_food }
import ./kitchen { chicken, cook, january, pasta, roast, small_plan, soup }
import ./plan { Stash, Tick }
import ./portions { tally }
import ./weeks { Week, spoon }

fn warnings_of(plan: Plan, day: Day, today: Int = 0) -> List<Warning> {
  warnings_on(plan, Forecast.of(plan), day, today)
}

// Takes the remedy for the night's first warning, which should then leave it with none.
fn mend(edit plan: Plan, day: Day) -> Remedy? {
  remedy = try remedy_for(plan, day, warnings_of(plan, day)[0], 0)
  remedy.apply(edit plan)
  expect warnings_of(plan, day).is_empty()
  remedy
}

test "a dish is too slow only if it takes longer than the evening allows" {
  var plan = small_plan()
  plan.nights[0].dinner = cook(roast)
  plan.nights[0].pace = :hour_and_a_half
  plan.nights[1].dinner = :leftovers(roast)
  plan.nights[1].pace = :quarter_hour
  expect warnings_of(plan, 0).is_empty() and warnings_of(plan, 1).is_empty()
  plan.nights[0].pace = :hour
  expect warnings_of(plan, 0) == [:too_slow(90)]
}

test "a soup can't come before its roast, or without one" {
  var plan = small_plan()
  plan.nights[0].dinner = cook(soup)
  expect warnings_of(plan, 0) is [:too_few(Shortfall { missing: 2, cause: :never_cooked, .. })]
  plan.nights[1].dinner = cook(roast)
  expect warnings_of(plan, 0) is [:too_few(Shortfall { cause: :not_yet_cooked(_), .. })]
}

test "the later of two nights that want the same portions is warned, until more are cooked" {
  var plan = small_plan()
  plan.nights[0].dinner = cook(roast)
  plan.nights[1].dinner = :leftovers(roast)
  plan.nights[2].dinner = cook(soup)
  expect warnings_of(plan, 1).is_empty()
  expect warnings_of(plan, 2) is [:too_few(Shortfall { missing: 1, cause: :used_up(_), .. })]
  expect mend(edit plan, 2) == Remedy.cook_more(0, :one_and_a_half)
}

test "leftovers past their keeping time are warned of, until they're frozen" {
  var plan = small_plan()
  plan.nights[0].dinner = cook(roast)
  plan.nights[4].dinner = :leftovers(roast)
  expect warnings_of(plan, 4) is [:too_few(Shortfall { missing: 2, cause: :past_keeping(_), .. })]
  expect mend(edit plan, 4) == Remedy.freeze(0)
}

test "a chicken that wouldn't keep from Monday runs short, until there's another trip" {
  var plan = small_plan()
  plan.nights[3].dinner = cook(roast)
  expect warnings_of(plan, 3) is [:runs_short(Lack { amount: 100, trip: some(0), .. })]
  expect mend(edit plan, 3) == Remedy.shop(3)
}

test "a dinner for nobody is warned of" {
  var plan = small_plan()
  plan.nights[0].away = [1, 2]
  plan.nights[0].dinner = cook(pasta)
  expect warnings_of(plan, 0) == [:nobody_home]
}

test "cooking more for lunches also makes up what their night's dinner lacks" {
  var plan = small_plan()
  plan.nights[0].guests = 2
  plan.nights[0].dinner = cook(pasta)
  plan.set_lunches(0, 1)
  offered = warnings_of(plan, 0).filter_map(warning => remedy_for(plan, 0, warning, 0))
  expect offered == [:cook_more(0, :double), :cook_more(0, :triple)]
  offered[1].apply(edit plan)
  expect warnings_of(plan, 0).is_empty()
}

test "cooking more for a later dinner also makes up the lunches that come ahead of it" {
  var plan = small_plan()
  plan.nights[0].dinner = cook(roast)
  plan.set_lunches(0, 5)
  plan.nights[1].dinner = :leftovers(roast)
  expect mend(edit plan, 1) == Remedy.cook_more(0, :double)
  expect warnings_of(plan, 0).is_empty()
}

test "cooking more for a later dinner leaves out lunches that wouldn't keep" {
  var plan = small_plan()
  plan.recipes[2].keeps = 1
  plan.nights[4].dinner = cook(pasta)
  plan.set_lunches(4, 3)
  plan.nights[5].dinner = :leftovers(pasta)
  expect mend(edit plan, 5) == Remedy.cook_more(4, :double)
}

test "lunches are offered a larger batch through their own night, if any batch is enough" {
  (lunches, today, is_offered) = each((6, 1, true), (6, 2, false), (7, 1, false))
  var plan = small_plan()
  plan.nights[1].dinner = cook(pasta)
  plan.set_lunches(1, lunches)
  expect remedy_for(plan, 1, warnings_of(plan, 1, today: today)[0], today)
    == if is_offered { Remedy.cook_more(1, :quadruple) } else { none }
}

test "a lunch that wouldn't keep until its school day is warned of, even if the rest is frozen" {
  (keeps, freezes) = (each(2, 3), each(false, true))
  var plan = small_plan()
  plan.recipes[0].keeps = keeps
  plan.nights[4].is_shopping_day = true
  plan.nights[4].dinner = cook(roast, freezes_rest: freezes)
  plan.set_lunches(4, 2)
  expect tally(Forecast.of(plan).ledger.portions).eaten == if keeps == 3 { 4 } else { 2 }
  if keeps == 3 {
    expect warnings_of(plan, 4).is_empty()
  } else {
    expect warnings_of(plan, 4)
      is [:too_few(Shortfall { missing: 2, cause: :spoils_before_school(_, 7), .. })]
    expect remedy_for(plan, 4, warnings_of(plan, 4)[0], 0) is none
  }
}

type Choice = nothing | roast(freezes: Bool, lunches: Day) | reheat | soup
data Evening { choice: Choice, guests: Day }

// A plain model of the fridge, which has the last good day of each portion of roast. This eats
// some, and returns how many weren't there.
fn eat_from(edit fridge: List<Int>, day: Int, wanted: Int) -> Int {
  fridge.sort()
  for eaten in 0..wanted {
    _ = fridge.remove(fridge.find_where(good_until => good_until >= day) else return wanted - eaten)
  }

  0
}

test "a night is warned of just the roast that a real fridge wouldn't have" (
  evenings: [Evening; 7],
  keeps: Day,
  first_weekday: Day,
) {
  var plan = small_plan(), fridge = List<Int>()
  var missing = List.filled(7, 0), missing_lunches = List.filled(7, 0)
  plan.starts_on = january(11 + first_weekday)
  plan.recipes[0].keeps = keeps
  for day, evening in evenings {
    diners = 2 + evening.guests
    edit night = plan.nights[day]
    night.guests = evening.guests
    match evening.choice {
      :nothing => {}
      :reheat =>
        (night.dinner, missing[day]) = (:leftovers(roast), eat_from(edit fridge, day, diners))
      :soup => (night.dinner, missing[day]) = (cook(soup), eat_from(edit fridge, day, 2))
      :roast(freezes, lunches) => {
        (night.dinner, missing[day]) = (cook(roast, freezes_rest: freezes), max(0, diners - 5))
        plan.set_lunches(day, lunches)
        spare = max(0, 5 - diners)
        days_to_school = [1, 1, 1, 1, 3, 2, 1][(first_weekday + day) % 7]
        packed = if days_to_school <= keeps { min(spare, lunches) } else { 0 }
        missing_lunches[day] = lunches - packed
        fridge += List.filled(spare - packed, day + if freezes { 90 } else { keeps })
      }
    }
  }

  forecast = Forecast.of(plan)
  for day in 0..7 {
    var for_dinner = 0, for_lunch = 0
    for warning in warnings_on(plan, forecast, day, 0) {
      :too_few(short) = warning else continue
      if short.helping.serving is :lunch(_) {
        for_lunch += short.missing
      } else if short.helping.dish == roast {
        for_dinner += short.missing
      }
    }

    expect (for_dinner, for_lunch) == (missing[day], missing_lunches[day])
  }

  ledger = forecast.ledger
  counts = tally(ledger.portions.filter(portion => ledger.batches[portion.batch].dish == roast))
  expect counts.frozen == fridge.count(good_until => good_until >= 90)
  expect counts.wasted == fridge.count(good_until => good_until < 90)
}

test "a night is warned of just the food that a plain fridge runs out of" (drawn: Week) {
  week = each(drawn, drawn.with_more_freezing())
  plan = week.plan()
  forecast = Forecast.of(plan)
  for at, food in plan.foods {
    for day, record in week.fridge(at).days {
      expect spoon * record.short == warnings_on(plan, forecast, day, 0).sum(warning => {
        if warning is :runs_short(lack) and lack.food == food { lack.amount } else { 0 }
      })
    }
  }
}

test "a shortfall blames spoiled leftovers only if some were left to spoil" {
  (guests, is_spoiled) = each((0, true), (3, false))
  var plan = small_plan()
  for day in [0, 3] { plan.nights[day].dinner = cook(roast) }
  plan.nights[0].guests = guests
  plan.nights[4].dinner = :leftovers(roast)
  plan.nights[4].guests = 2
  [:too_few(short)] = warnings_of(plan, 4) else panic("there should be one shortfall")
  expect (short.cause is :past_keeping(Batch { cooked_on: 0, .. })) == is_spoiled
  expect (short.cause is :used_up(Batch { cooked_on: 3, .. })) == not is_spoiled
}

test "leftovers at home can't be reheated on the day that they're cooked" {
  var plan = small_plan()
  plan.stash = [
    Stash { id: 30, recipe: roast, portions: 2, cooked_on: january(11), is_frozen: false },
  ]
  plan.nights[0].dinner = :leftovers(roast)
  expect warnings_of(plan, 0) is [:too_few(Shortfall { missing: 2, cause: :not_yet_cooked(_), .. })]
}

test "a remedy changes no past night, except to freeze a dish that's still good" (
  week: Week,
  today: Day,
) {
  plan = week.plan()
  for day in 0..7 {
    for warning in warnings_of(plan, day, today: today) {
      var mended = copy plan
      (remedy_for(plan, day, warning, today) else continue).apply(edit mended)
      for past in 0..today {
        if mended.nights[past] == plan.nights[past] { continue }
        mended.set_freezing(past, false)
        expect mended == plan and today - past <= week.dishes_keep
      }
    }
  }
}

test "a night is warned once of each past trip whose unticked food a plain fridge gives it" (
  week: Week,
  today: Day,
) {
  plan = week.plan()
  for at, food in plan.foods {
    for day, record in week.fridge(at).days {
      shown = warnings_of(plan, day, today: today)
      for trip in 0..7 {
        is_over = trip < today and week.larders.any(larder => not larder.ticks[trip].is_empty())
        is_due = is_over and day >= today and record.unticked_from.has(trip)
        expect shown.count(it => it == :not_ticked(food, trip)) == if is_due { 1 } else { 0 }
      }
    }
  }
}

test "the tick of a food that has been removed doesn't make a list one that's ticked" {
  var plan = small_plan()
  plan.nights[0].ticks = [Tick { food: chicken, packages: 1 }]
  plan.nights[1].dinner = cook(pasta)
  expect warnings_of(plan, 1, today: 1) is [:not_ticked(_, 0)]
  remove_food(edit plan, chicken)
  expect warnings_of(plan, 1, today: 1).is_empty()
}

test "the trip that's offered for unticked food ends its warning, and spoils no night up to it" (
  week: Week,
  today: Day,
) {
  plan = week.plan()
  for day in 0..7 {
    for warning in warnings_of(plan, day, today: today).filter(it => it is :not_ticked(_, _)) {
      var mended = copy plan
      (remedy_for(plan, day, warning, today) else panic("there should be one")).apply(edit mended)
      expect not warnings_of(mended, day, today: today).has(warning)
      for night in 0..=day {
        expect warnings_of(mended, night).all(it => warnings_of(plan, night).has(it))
      }
    }
  }
}

test "buying to freeze is offered just when it would end a shortage, and its trip isn't past" (
  week: Week,
  today: Day,
) {
  plan = week.with_more_freezing().plan()
  for day in 0..7 {
    for warning in warnings_of(plan, day, today: today) {
      :runs_short(lack) = warning else continue
      var chosen = copy plan
      chosen.set_buying_to_freeze(day, lack.food.id, true)
      would_work =
        not warnings_of(chosen, day).any(it => it is :runs_short(still) and still.food == lack.food)
      expect remedies_for(plan, Forecast.of(plan), day, warning, today)
          .any(it => it is :buy_to_freeze(_, _, _))
        == (would_work and lack.trip is some(trip) and trip >= today)
    }
  }
}
