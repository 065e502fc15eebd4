import ./kitchen { cook, pasta, roast, small_plan, soup }
import ./portions { tally }
import ./warnings { warnings_of }
import ./weeks { Week }

// Takes the remedy for the night's first warning, which should then leave it with none.
fn mend(edit plan: Plan, day: Day) -> Remedy? {
  remedy = try usual_remedy(plan, day, warnings_of(plan, day)[0], 0)
  remedy.apply(edit plan)
  expect warnings_of(plan, day).is_empty()
  remedy
}

test "the later of two nights that want the same portions is warned, until more are cooked" {
  var plan = small_plan()
  plan.nights[0].dinner = cook(roast)
  plan.nights[1].dinner = :leftovers(roast)
  plan.nights[2].dinner = cook(soup)
  expect warnings_of(plan, 1).is_empty()
  expect warnings_of(plan, 2) is [:too_few(Shortfall { missing: 1, cause: :used_up(_), .. })]
  expect mend(edit plan, 2) == Remedy.cook_more(0, :one_and_a_half)
}

test "leftovers past their keeping time are warned of, until they're frozen" {
  var plan = small_plan()
  plan.nights[0].dinner = cook(roast)
  plan.nights[4].dinner = :leftovers(roast)
  expect warnings_of(plan, 4) is [:too_few(Shortfall { missing: 2, cause: :past_keeping(_), .. })]
  expect mend(edit plan, 4) == Remedy.freeze(0)
}

test "a chicken that wouldn't keep from Monday runs short, until there's another trip" {
  var plan = small_plan()
  plan.nights[3].dinner = cook(roast)
  expect warnings_of(plan, 3) is [:runs_short(Lack { amount: 100, trip: some(0), .. })]
  expect mend(edit plan, 3) == Remedy.shop(3)
}

test "cooking more for lunches also makes up what their night's dinner lacks" {
  var plan = small_plan()
  plan.nights[0].guests = 2
  plan.nights[0].dinner = cook(pasta)
  plan.set_lunches(0, 1)
  offered = warnings_of(plan, 0).filter_map(warning => usual_remedy(plan, 0, warning, 0))
  expect offered == [:cook_more(0, :double), :cook_more(0, :triple)]
  offered[1].apply(edit plan)
  expect warnings_of(plan, 0).is_empty()
}

test "cooking more for a later dinner also makes up the lunches that come ahead of it" {
  var plan = small_plan()
  plan.nights[0].dinner = cook(roast)
  plan.set_lunches(0, 5)
  plan.nights[1].dinner = :leftovers(roast)
  expect mend(edit plan, 1) == Remedy.cook_more(0, :double)
  expect warnings_of(plan, 0).is_empty()
}

test "cooking more for a later dinner leaves out lunches that wouldn't keep" {
  var plan = small_plan()
  plan.recipes[2].keeps = 1
  plan.nights[4].dinner = cook(pasta)
  plan.set_lunches(4, 3)
  plan.nights[5].dinner = :leftovers(pasta)
  expect mend(edit plan, 5) == Remedy.cook_more(4, :double)
}

test "lunches are offered a larger batch through their own night, if any batch is enough" {
  (lunches, today, is_offered) = each((6, 1, true), (6, 2, false), (7, 1, false))
  var plan = small_plan()
  plan.nights[1].dinner = cook(pasta)
  plan.set_lunches(1, lunches)
  expect usual_remedy(plan, 1, warnings_of(plan, 1, today: today)[0], today)
    == if is_offered { Remedy.cook_more(1, :quadruple) } else { none }
}

test "a lunch that wouldn't keep until its school day is warned of, even if the rest is frozen" {
  (keeps, freezes) = (each(2, 3), each(false, true))
  var plan = small_plan()
  plan.recipes[0].keeps = keeps
  plan.nights[4].is_shopping_day = true
  plan.nights[4].dinner = cook(roast, freezes_rest: freezes)
  plan.set_lunches(4, 2)
  expect tally(Forecast.of(plan).ledger.portions).eaten == if keeps == 3 { 4 } else { 2 }
  if keeps == 3 {
    expect warnings_of(plan, 4).is_empty()
  } else {
    expect warnings_of(plan, 4)
      is [:too_few(Shortfall { missing: 2, cause: :spoils_before_school(_, 7), .. })]
    expect usual_remedy(plan, 4, warnings_of(plan, 4)[0], 0) is none
  }
}

test "a remedy changes no past night, except to freeze a dish that's still good" (
  week: Week,
  today: Day,
) {
  plan = week.plan()
  for day in 0..7 {
    for warning in warnings_of(plan, day, today: today) {
      var mended = copy plan
      (usual_remedy(plan, day, warning, today) else continue).apply(edit mended)
      for past in 0..today {
        if mended.nights[past] == plan.nights[past] { continue }
        mended.set_freezing(past, false)
        expect mended == plan and today - past <= week.dishes_keep
      }
    }
  }
}

test "the trip that's offered for unticked food ends its warning, and spoils no night up to it" (
  week: Week,
  today: Day,
) {
  plan = week.plan()
  for day in 0..7 {
    for warning in warnings_of(plan, day, today: today).filter(it => it is :not_ticked(_, _)) {
      var mended = copy plan
      (usual_remedy(plan, day, warning, today) else panic("there should be one")).apply(edit mended)
      expect not warnings_of(mended, day, today: today).has(warning)
      for night in 0..=day {
        expect warnings_of(mended, night).all(it => warnings_of(plan, night).has(it))
      }
    }
  }
}

test "buying to freeze is offered just when it would end a shortage, and its trip isn't past" (
  week: Week,
  today: Day,
) {
  plan = week.with_more_freezing().plan()
  for day in 0..7 {
    for warning in warnings_of(plan, day, today: today) {
      :runs_short(lack) = warning else continue
      var chosen = copy plan
      chosen.set_buying_to_freeze(day, lack.food.id, true)
      would_work =
        not warnings_of(chosen, day).any(it => it is :runs_short(still) and still.food == lack.food)
      expect remedies_for(plan, Forecast.of(plan), day, warning, today)
          .any(it => it is :buy_to_freeze(_, _, _))
        == (would_work and lack.trip is some(trip) and trip >= today)
    }
  }
}
