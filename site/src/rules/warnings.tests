import ./kitchen { cook, pasta, roast, small_plan, soup }

fn warnings_of(plan: Plan, day: Day) -> List<Warning> { warnings_on(plan, Forecast.of(plan), day) }

// Takes the remedy for the night's first warning, which should then leave it with none.
fn mend(edit plan: Plan, day: Day) -> Remedy? {
  remedy = try remedy_for(plan, day, warnings_of(plan, day)[0])
  remedy.apply(edit plan)
  expect warnings_of(plan, day).is_empty()
  remedy
}

test "a dish is too slow only if it takes longer than the evening allows" {
  var plan = small_plan()
  plan.nights[0].dinner = cook(roast)
  plan.nights[0].pace = :hour_and_a_half
  plan.nights[1].dinner = :leftovers(roast)
  plan.nights[1].pace = :quarter_hour
  expect warnings_of(plan, 0).is_empty() and warnings_of(plan, 1).is_empty()
  plan.nights[0].pace = :hour
  expect warnings_of(plan, 0) == [:too_slow(90)]
}

test "a soup can't come before its roast, or without one" {
  var plan = small_plan()
  plan.nights[0].dinner = cook(soup)
  expect warnings_of(plan, 0) is [:too_few(Shortfall { missing: 2, cause: :never_cooked, .. })]
  plan.nights[1].dinner = cook(roast)
  expect warnings_of(plan, 0) is [:too_few(Shortfall { cause: :not_yet_cooked(_), .. })]
}

test "the later of two nights that want the same portions is warned, until more are cooked" {
  var plan = small_plan()
  plan.nights[0].dinner = cook(roast)
  plan.nights[1].dinner = :leftovers(roast)
  plan.nights[2].dinner = cook(soup)
  expect warnings_of(plan, 1).is_empty()
  expect warnings_of(plan, 2) is [:too_few(Shortfall { missing: 1, cause: :used_up(_), .. })]
  expect mend(edit plan, 2) == Remedy.cook_more(0, :one_and_a_half)
}

test "leftovers past their keeping time are warned of, until they're frozen" {
  var plan = small_plan()
  plan.nights[0].dinner = cook(roast)
  plan.nights[4].dinner = :leftovers(roast)
  expect warnings_of(plan, 4) is [:too_few(Shortfall { missing: 2, cause: :past_keeping(_), .. })]
  expect mend(edit plan, 4) == Remedy.freeze(0)
}

test "a chicken that wouldn't keep from Monday runs short, until there's another trip" {
  var plan = small_plan()
  plan.nights[3].dinner = cook(roast)
  expect warnings_of(plan, 3) is [:runs_short(Lack { amount: 100, trip: some(0), .. })]
  expect mend(edit plan, 3) == Remedy.shop(3)
}

test "a dinner for nobody is warned of" {
  var plan = small_plan()
  plan.nights[0].away = [1, 2]
  plan.nights[0].dinner = cook(pasta)
  expect warnings_of(plan, 0) == [:nobody_home]
}
