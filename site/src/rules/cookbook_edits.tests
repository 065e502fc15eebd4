import ./kitchen { cream, january, roast, small_plan }
import ./plan { Stash }

test "removing a dish also removes its leftovers, wherever they're wanted" {
  var plan = small_plan()
  plan.stash = [
    Stash { id: 30, recipe: roast, portions: 2, cooked_on: january(9), is_frozen: true },
  ]
  remove_recipe(edit plan, roast)
  expect plan.stash.is_empty() and plan.recipes.all(recipe => recipe.base is none)
}

test "a recipe is saved without whatever was removed while its form was open" {
  var plan = small_plan()
  soup = copy plan.recipes[1]
  remove_recipe(edit plan, roast)
  remove_food(edit plan, cream)
  save_recipe(edit plan, soup)
  expect plan.recipe(soup.id) == Recipe { ..soup, ingredients: [], base: none }
}
