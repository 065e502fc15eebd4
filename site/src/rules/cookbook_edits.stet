// Changes to a plan's foods and recipes. Removing one also removes whatever refers to it.
import ./cookbook { Food, Recipe }
import ./freezing { Storage }
import ./plan { Plan, Tick }
import ./planned { amount_in, ticked }
import ./supply { Origin }

// This is the id of something that isn't in the plan yet.
pub const unsaved = 0

// Returns the food's id.
pub fn save_food(edit plan: Plan, food: Food) -> Int {
  claim if (old plan).has_distinct_foods() { plan.has_distinct_foods() }
  claim plan.foods.has(Food { ..food, id: result })
  claim every other in old plan.foods { other.id == food.id or plan.foods.has(other) }

  // A new package size changes nothing that the family already has.
  claim if (old plan).food(food.id) is some(was) {
    every storage: Storage, size: Int?, date: Int {
      amount_in(plan.stock, food, storage, size, date)
        == amount_in(old plan.stock, was, storage, size, date)
    }
  }

  claim if (old plan).food(food.id) is some(was) {
    every origin: Origin, storage: Storage, size: Int {
      ticked(plan, food, origin, storage, size) == ticked(old plan, was, origin, storage, size)
    }
  }

  if plan.foods.find_where(other => other.id == food.id) is some(at) {
    was = replace(edit plan.foods[at], food)
    if was.package_size != food.package_size { record_sizes(edit plan, was) }
    return food.id
  }

  id = plan.new_id()
  plan.foods.push(Food { ..food, id })
  id
}

fn record_sizes(edit plan: Plan, food: Food) {
  claim every day, night in old plan.nights {
    plan.nights[day].is_shopping_day == night.is_shopping_day
      and plan.nights[day].ticks == night.ticks.map(tick => with_size(tick, food))
  }

  for edit stock in plan.stock {
    if stock.food == food.id and stock.holding is :sealed(_) {
      stock.size = stock.package_size(food)
    }
  }

  for edit night in plan.nights { night.ticks = night.ticks.map(tick => with_size(tick, food)) }
}

fn with_size(tick: Tick, food: Food) -> Tick {
  if tick.food == food.id { Tick { ..tick, size: tick.package_size(food) } } else { tick }
}

pub fn remove_food(edit plan: Plan, id: Int) {
  plan.foods.retain(food => food.id != id)
  plan.stock.retain(stock => stock.food != id)
  plan.forget_packages(span => span.food == id)
  for edit recipe in plan.recipes { recipe.ingredients.retain(line => line.food != id) }
}

pub fn save_recipe(edit plan: Plan, recipe: Recipe) {
  // Another tab may have removed a food or a recipe while this one's form was open.
  var saved = copy recipe
  saved.ingredients.retain(line => plan.food(line.food) is not none)
  if saved.base is some(base) and plan.recipe(base.recipe) is none { saved.base = none }

  if plan.recipes.find_where(other => other.id == recipe.id) is some(at) {
    plan.recipes[at] = saved
  } else {
    saved.id = plan.new_id()
    plan.recipes.push(saved)
  }
}

pub fn remove_recipe(edit plan: Plan, id: Int) {
  plan.recipes.retain(recipe => recipe.id != id)
  plan.stash.retain(stash => stash.recipe != id)
  for edit recipe in plan.recipes {
    if recipe.base?.recipe == id { recipe.base = none }
  }

  for edit night in plan.nights {
    if night.dinner?.dish() == id { night.dinner = none }
  }
}
