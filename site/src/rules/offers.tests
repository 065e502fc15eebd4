import ./cookbook { Amount }
import ./kitchen { cook, cream, january, pasta, roast, small_plan, soup }
import ./plan { Stock }
import ./weeks { Week }

fn offered(plan: Plan, day: Day, today: Int = 0) -> List<Offer> {
  offers_for(plan, Forecast.of(plan), day, today)
}

// The cream is good until Wednesday.
fn with_open_cream(amount: Amount) -> Plan {
  var plan = small_plan()
  plan.stock = [Stock { id: 30, food: cream, holding: :opened(amount), use_by: january(13) }]
  plan
}

expect offered(small_plan(), 1).is_empty()

test "a recipe that finishes an open package is offered for as long as that's good" {
  plan = with_open_cream(1.50)
  [offer] = offered(plan, 2) else panic("there should be one offer")
  expect offer.dinner == cook(pasta) and offer.extra_packages == 0
  expect offer.savings == [:finishes("Cream", true)]
  expect offered(plan, 3).is_empty()
}

test "an offer says if it leaves some, or needs another package" {
  expect offered(with_open_cream(1.75), 1)[0].savings == [:uses_some("Cream")]
  expect offered(with_open_cream(1.00), 1)[0].extra_packages == 1
}

test "the dinner that saves the most comes first" {
  var plan = with_open_cream(0.50)
  plan.nights[0].dinner = cook(roast)
  expect offered(plan, 1).map(offer => offer.dinner) == [cook(soup), :leftovers(roast), cook(pasta)]
}

test "nothing is offered that's too slow, or that wouldn't feed everyone" {
  var plan = with_open_cream(1.50)
  plan.nights[0].dinner = cook(roast)
  plan.nights[1].pace = :quarter_hour
  expect offered(plan, 1).map(offer => offer.dinner) == [:leftovers(roast)]
  plan.nights[1].guests = 2
  expect offered(plan, 1).is_empty()
}

test "nothing is offered that takes a later night's portions" {
  var plan = small_plan()
  plan.nights[0].dinner = cook(roast)
  plan.nights[2].dinner = cook(soup)
  expect offered(plan, 1).is_empty()
}

test "a sealed package is worth an offer only if its date comes this week" {
  (use_by, count) = each((17, 1), (18, 0))
  var plan = small_plan()
  plan.stock = [Stock { id: 30, food: cream, holding: :sealed(1), use_by: january(use_by) }]
  expect offered(plan, 1).size == count
}

test "frozen portions are offered, unless the week's last night is counting on them" {
  var plan = small_plan()
  plan.nights[0].dinner = cook(roast, freezes_rest: true)
  expect offered(plan, 5).map(offer => offer.dinner) == [:leftovers(roast), cook(soup)]
  plan.nights[6].dinner = :leftovers(roast)
  expect offered(plan, 5).is_empty()
}

// The day and the food of each package on the week's lists.
fn basket(plan: Plan) -> List<(Day, Int)> {
  trips(plan, Forecast.of(plan)).flat_map(trip => {
    trip.to_buy.flat_map(line => List.filled(line.purchase.packages, (trip.day, line.food.id)))
  })
}

test "an offer counts each package that a list has only for its sake" (week: Week) {
  for day in 0..week_length {
    var plan = week.plan()
    for offer in offered(week.plan(), day) {
      plan.nights[day].dinner = offer.dinner
      var added = basket(plan)
      plan.nights[day].dinner = none
      for package in basket(plan) { _ = added.remove(added.find(package) else continue) }
      expect offer.extra_packages == added.size
    }
  }
}

test "an offer has no warning, and brings none to another night" (week: Week, today: Day) {
  plan = week.plan()
  for day in 0..week_length {
    for offer in offered(plan, day, today: today) {
      var taken = copy plan
      taken.nights[day].dinner = offer.dinner
      (before, after) = (Forecast.of(plan), Forecast.of(taken))
      for night in 0..week_length {
        for warning in warnings_on(taken, after, night, today) {
          expect night != day and warnings_on(plan, before, night, today).has(warning)
        }
      }
    }
  }
}

test "an offer that needs a package sooner counts it, though a later trip is spared one" {
  var plan = small_plan()
  plan.nights[0].dinner = cook(roast)
  plan.nights[3].is_shopping_day = true
  plan.nights[3].dinner = cook(pasta)
  expect offered(plan, 2).first_where(offer => offer.dinner == cook(soup))?.extra_packages == 1
}

test "the freezer's food is offered and costs nothing, except today, when it may still be frozen" {
  var plan = small_plan()
  plan.stock = [
    Stock { id: 30, food: cream, holding: :sealed(1), use_by: january(30), storage: :frozen },
  ]
  [offer] = offered(plan, 2, today: 1) else panic("there should be one offer")
  expect offer.dinner == cook(pasta) and offer.extra_packages == 0
  expect offer.savings == [:thaws("Cream")]
  expect offered(plan, 2, today: 2).is_empty()
}

test "frozen food is urgent if its date comes this week" {
  var plan = small_plan()
  plan.stock = [
    Stock { id: 30, food: cream, holding: :opened(1.50), use_by: january(15), storage: :frozen },
  ]
  expect offered(plan, 2)[0].savings == [:finishes("Cream", true), :thaws("Cream")]
  expect offered(plan, 5).is_empty()
}
