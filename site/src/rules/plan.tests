import ./kitchen { cook, pasta, roast, small_plan }

test "a new dinner is scaled up for guests, but never down" {
  var plan = small_plan()
  plan.nights[1].guests = 2
  plan.set_home(1, 2, false)
  expect plan.diners(1) == 3
  expect plan.cooking_for(1, plan.recipes[2]) == cook(pasta, scale: :one_and_a_half)
  expect plan.cooking_for(0, plan.recipes[0]) == cook(roast)
}

test "swapping moves the dinners, and leaves the evenings as they were" {
  var plan = small_plan()
  plan.nights[0].dinner = cook(roast)
  plan.swap_dinners(0, 2)
  plan.swap_dinners(2, 2)
  expect plan.nights[0] == Night { is_shopping_day: true }
  expect plan.nights[2] == Night { dinner: cook(roast) }
}

test "a plan reads back as it was saved" {
  var plan = small_plan()
  plan.nights[0].dinner = cook(roast, scale: :half, freezes_rest: true)
  plan.nights[1].dinner = :leftovers(roast)
  expect json.try_decode<Plan>(json.encode(plan)) == plan
}
