import ./cookbook { Base }
import ./kitchen { cook, cream, january, pasta, roast, small_plan, soup }
import ./lots { will_spoil }
import ./plan { Stash, Stock }
import ./portions { Tally, tally }
import ./servings { helpings_on }

test "Monday's roast goes into Wednesday's soup" {
  var plan = small_plan()
  plan.nights[0].dinner = cook(roast)
  plan.nights[2].dinner = cook(soup)
  ledger = Forecast.of(plan).ledger
  flows = ledger.flows().map(flow => (flow.batch.dish, flow.helping.day, flow.portions))
  expect flows == [(roast, 0, 2), (roast, 2, 2), (soup, 2, 2)]
  expect tally(ledger.portions) == Tally { cooked: 7, eaten: 6, frozen: 0, wasted: 1 }
}

test "freezing the rest saves it, and lets a late night eat some" {
  var plan = small_plan()
  plan.nights[0].dinner = cook(roast, freezes_rest: true)
  plan.nights[6].dinner = :leftovers(roast)
  counts = tally(Forecast.of(plan).ledger.portions)
  expect counts == Tally { cooked: 5, eaten: 4, frozen: 1, wasted: 0 }
}

test "leftovers from before the week keep from the day that they were cooked" {
  (day, served) = each((1, 2), (2, 0))
  var plan = small_plan()
  plan.stash = [
    Stash { id: 30, recipe: roast, portions: 2, cooked_on: january(9), is_frozen: false },
  ]
  plan.nights[day].dinner = :leftovers(roast)
  expect Forecast.of(plan).ledger.served(0) == served
}

test "a package spoils this week only if it won't last until next Monday" {
  (day, spoils) = each((3, true), (4, false))
  var plan = small_plan()
  plan.stock = [Stock { id: 30, food: cream, holding: :sealed(2), use_by: january(30) }]
  plan.nights[day].dinner = cook(pasta)
  lots = Forecast.of(plan).groceries[1].supply.lots
  expect lots.map(lot => (lot.left, will_spoil(lot))) == [(50, spoils), (200, false)]
}

test "half a batch still takes a whole portion of leftovers" {
  var plan = small_plan()
  plan.recipes[1].base = Base { recipe: roast, portions: 1 }
  plan.nights[2].dinner = cook(soup, scale: :half)
  expect helpings_on(plan, 2)[0]
    == Helping { day: 2, dish: roast, portions: 1, serving: :ingredient }
}
