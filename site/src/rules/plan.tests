import ./kitchen { cook, january, pasta, roast, small_plan }

test "a new dinner is scaled up for guests, but never down" {
  var plan = small_plan()
  plan.nights[1].guests = 2
  plan.set_home(1, 2, false)
  expect plan.diners(1) == 3
  expect plan.cooking_for(1, plan.recipes[2]) == cook(pasta, scale: :one_and_a_half)
  expect plan.cooking_for(0, plan.recipes[0]) == cook(roast)
}

test "swapping moves the dinners, and leaves the evenings as they were" {
  var plan = small_plan()
  plan.nights[0].dinner = cook(roast)
  plan.swap_dinners(0, 2)
  plan.swap_dinners(2, 2)
  expect plan.nights[0] == Night { is_shopping_day: true }
  expect plan.nights[2] == Night { dinner: cook(roast) }
}

test "the next school day goes by the calendar, whichever day the week begins on" {
  (first, expected) =
    each((11, [1, 2, 3, 4, 7, 7, 7]), (13, [1, 2, 5, 5, 5, 6, 7]), (16, [2, 2, 3, 4, 5, 6, 9]))
  plan = Plan { starts_on: january(first) }
  expect List.filled_by(7, day => plan.next_school_day(day)) == expected
}

test "a plan reads back as it was saved" {
  var plan = small_plan()
  plan.nights[0].dinner = cook(roast, scale: :half, freezes_rest: true)
  plan.set_lunches(0, 20)
  plan.nights[1].dinner = :leftovers(roast)
  expect json.try_decode<Plan>(json.encode(plan)) == plan
}

// The claims take these figures on trust, so they're checked against the words that people choose.
test "each pace and each size of batch is what its label says" {
  expect Pace.all.map(pace => "{pace.label}: {pace.minutes else 0}").join(", ")
    == "15 min: 15, 30 min: 30, 45 min: 45, 1 hour: 60, 1½ hours: 90, No rush: 0"
  expect Scale.all.map(scale => "{scale.label}: {scale.makes(10)}").join(", ")
    == "Half batch: 5, 1 batch: 10, 1½ batches: 15, 2 batches: 20, 3 batches: 30, 4 batches: 40"
}
