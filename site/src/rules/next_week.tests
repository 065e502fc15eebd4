import ./kitchen { cook, cream, january, pasta, roast, small_plan }
import ./plan { Tick }

test "sealed packages stay sealed, and an open one keeps its shorter date" {
  var plan = small_plan()
  plan.stock = [Stock { id: 30, food: cream, holding: :sealed(3), use_by: january(30) }]
  plan.nights[4].dinner = cook(pasta)
  kept = week_after(plan, 7).stock.map(stock => (stock.holding, stock.use_by.day))
  expect kept == [(Holding.opened(0.50), 18), (Holding.sealed(2), 30)]
  expect week_after(plan, 14).stock.size == 1
}

test "leftovers are carried over only if they're still good" {
  (day, freezes, carried) = each((3, false, 0), (4, false, 3), (3, true, 3))
  var plan = small_plan()
  plan.nights[day].dinner = cook(roast, freezes_rest: freezes)
  expect week_after(plan, 7).stash.sum(stash => stash.portions) == carried
}

test "the largest batch can be carried over" {
  var plan = small_plan()
  plan.recipes[0].portions = 99
  plan.nights[6].dinner = cook(roast, scale: :quadruple)
  expect week_after(plan, 7).stash[0].portions == 394
}

test "a week that's moved to start on Saturday still has its roast on Monday" {
  var plan = small_plan()
  plan.nights[0].dinner = cook(roast)
  move_week(edit plan, january(9))
  expect plan.nights[2] == Night { is_shopping_day: true, dinner: cook(roast) }
}

test "the routine goes on to next week, without this one's guests or ticks" {
  var plan = small_plan()
  routine = Night { away: [1], pace: :hour, is_shopping_day: true }
  plan.nights[0] = Night { ..routine, guests: 2, ticks: [Tick { food: cream, packages: 1 }] }
  expect week_after(plan, 7).nights[0] == routine
}
