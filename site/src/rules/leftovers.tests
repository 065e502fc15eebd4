import ./kitchen { cook, roast, small_plan }

test "a pot's night keeps or freezes its spare portions, and a late night thaws its own" {
  var plan = small_plan()
  plan.nights[0].dinner = cook(roast, scale: :double, freezes_rest: true)
  for day in [2, 5] { plan.nights[day].dinner = :leftovers(roast) }
  forecast = Forecast.of(plan)
  expect leftover_steps(forecast, 0) == [:keep(2, 2), :freeze(6)]
  expect leftover_steps(forecast, 2).is_empty()
  expect leftover_steps(forecast, 5) == [:thaw(2, roast)]
}
