import ./cookbook { Amount }
import ./forecast { Forecast }
import ./kitchen { cream, january, roast, small_plan }
import ./next_week { week_after }
import ./plan { Stash }
import ./shopping { call_off_trip }
import ./weeks { Week }

test "removing a dish also removes its leftovers, wherever they're wanted" {
  var plan = small_plan()
  plan.stash = [
    Stash { id: 30, recipe: roast, portions: 2, cooked_on: january(9), is_frozen: true },
  ]
  remove_recipe(edit plan, roast)
  expect plan.stash.is_empty() and plan.recipes.all(recipe => recipe.base is none)
}

test "a recipe is saved without whatever was removed while its form was open" {
  var plan = small_plan()
  soup = copy plan.recipes[1]
  remove_recipe(edit plan, roast)
  remove_food(edit plan, cream)
  save_recipe(edit plan, soup)
  expect plan.recipe(soup.id) == Recipe { ..soup, ingredients: [], base: none }
}

type Sequel = nothing | trips_called_off | next_week

// The food and the amount of each package that the family has, if it cooks nothing.
fn owned(take plan: Plan, sequel: Sequel) -> List<(Int, Size)> {
  for edit night in plan.nights { night.dinner = none }
  match sequel {
    :nothing => {}
    :trips_called_off => for day in 0..7 { call_off_trip(edit plan, day, january(17)) }
    :next_week => plan = week_after(plan, 7)
  }

  Forecast.of(plan).groceries
    .flat_map(grocery => grocery.supply.lots.map(lot => (grocery.food.id, lot.amount)))
    .sorted()
}

test "no new size changes a package that the family has, wherever it goes afterwards" (
  week: Week,
  sizes: [Amount; 4],
  sequel: Sequel,
) {
  var plan = week.plan()
  for at, package_size in sizes {
    _ = save_food(edit plan, Food { ..copy plan.foods[at % 2], package_size })
    expect owned(plan, sequel) == owned(week.plan(), sequel)
  }
}
