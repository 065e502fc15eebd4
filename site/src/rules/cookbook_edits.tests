import json
import ./cookbook { Amount, Hundredths }
import ./forecast { Forecast }
import ./kitchen { cook, cream, date_of_day, january, pasta, roast, small_plan }
import ./lots { Origin }
import ./next_week { move_week, week_after }
import ./opening { read_plan }
import ./plan { Stash }
import ./sequels { Sequel }
import ./shopping { call_off_trip, trips }
import ./weeks { Week, spoon }

test "removing a dish also removes its leftovers, wherever they're wanted" {
  var plan = small_plan()
  plan.stash = [
    Stash { id: 30, recipe: roast, portions: 2, cooked_on: january(9), is_frozen: true },
  ]
  remove_recipe(edit plan, roast)
  expect plan.stash.is_empty() and plan.recipes.all(recipe => recipe.base is none)
}

test "a recipe is saved without whatever was removed while its form was open" {
  var plan = small_plan()
  soup = copy plan.recipes[1]
  remove_recipe(edit plan, roast)
  remove_food(edit plan, cream)
  save_recipe(edit plan, soup)
  expect plan.recipe(soup.id) == Recipe { ..soup, ingredients: [], base: none }
}

// The food and the amount of each package that the family has, if it cooks nothing.
fn owned(take plan: Plan, sequel: Sequel) -> List<(Int, Size)> {
  sequel.play(edit plan, january(17))
  Forecast.of(plan).groceries
    .flat_map(grocery => grocery.supply.lots.map(lot => (grocery.food.id, lot.amount)))
    .sorted()
}

test "no new size changes a package that the family has, wherever it goes afterwards" (
  week: Week,
  sizes: [Amount; 4],
  sequel: Sequel,
) {
  var plan = week.plan()
  for at, package_size in sizes {
    _ = save_food(edit plan, Food { ..copy plan.foods[at % 2], package_size }, january(14))
    expect owned(plan, sequel) == owned(week.plan(), sequel)
  }
}

type Today = Int where -2 <= it <= 9
type Spoons = Int where 1 <= it <= 10
data Resizing { today: Today, is_cream: Bool, spoons: Spoons }

// How much has come into the house, by its food, where it came from and its size. A past list
// counts as bought.
fn brought_home(plan: Plan, today: Int) -> Map<(Int, Origin, Int), Int> {
  var amounts = Map<(Int, Origin, Int), Int>()
  for grocery in Forecast.of(plan).groceries {
    for lot in grocery.supply.lots {
      if lot.origin is :listed(trip) and trip >= today { continue }
      size = if lot.origin == :open_at_home { 0 } else { Int(lot.size) }
      amounts.get_or_insert((grocery.food.id, lot.origin, size), 0) += lot.amount
    }
  }

  amounts
}

test "a new size changes nothing that's bought, ticked or not, and all that's still to buy" (
  drawn: Week,
  changes: [Resizing; 3],
) {
  var plan = each(drawn, drawn.with_more_freezing()).plan()
  for Resizing { today, is_cream, spoons } in changes {
    before = copy plan
    package_size = Hundredths.units(spoons * spoon)
    food = Food { ..copy plan.foods[if is_cream { 1 } else { 0 }], package_size }
    _ = save_food(edit plan, food, date_of_day(today))
    expect brought_home(plan, today) == brought_home(before, today)

    were = trips(before, Forecast.of(before))
    for at, trip in trips(plan, Forecast.of(plan)) {
      if trip.day < today or before.foods.has(food) {
        expect trip.to_buy.map(line => line.shown()) == were[at].to_buy.map(line => line.shown())
        continue
      }

      for line in trip.to_buy.filter(it => it.food.id == food.id and not it.is_ticked()) {
        expect line.shown().keys() == [package_size.units]
      }
    }
  }
}

// The size that each day's trip would ask for, if every night shopped and cooked with cream.
fn sizes_listed(take plan: Plan) -> List<Int> {
  plan.foods[1].keeps_opened = 0
  for edit night in plan.nights { (night.is_shopping_day, night.dinner) = (true, cook(pasta)) }
  trips(plan, Forecast.of(plan)).flat_map(trip => trip.to_buy[0].shown().keys())
}

// Cream went from 2 to 3 on Wednesday, and then to 4 on Friday.
fn twice_resized() -> Plan {
  var plan = small_plan()
  _ = save_food(edit plan, Food { ..copy plan.foods[1], package_size: 3.00 }, january(13))
  _ = save_food(edit plan, Food { ..copy plan.foods[1], package_size: 4.00 }, january(15))
  plan
}

test "a trip has its own date's size, even if it's added later or the week is moved" {
  var plan = twice_resized()
  expect sizes_listed(plan) == [200, 200, 300, 300, 400, 400, 400]
  expect sizes_listed(week_after(plan, 7)) == List.filled(7, 400)
  expect read_plan(json.encode(plan)) == plan
  move_week(edit plan, january(9))
  expect sizes_listed(plan) == [200, 200, 200, 200, 300, 300, 400]
}

test "with a new unit, past trips take the food's size too" {
  var plan = twice_resized()
  package_size: Amount = Hundredths.units(each(400, 500))
  _ = save_food(edit plan, Food { ..copy plan.foods[1], package_size, unit: :cup }, january(16))
  expect sizes_listed(plan) == List.filled(7, package_size.units)

  // This is how an old typo is corrected.
  _ = save_food(edit plan, Food { ..copy plan.foods[1], unit: :item }, january(16))
  expect sizes_listed(plan) == List.filled(7, package_size.units)
}
