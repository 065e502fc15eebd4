// Changes to a plan's foods and recipes. Removing one also removes whatever refers to it.
import time
import ./cookbook { Food, Recipe }
import ./freezing { Storage }
import ./lots { Origin }
import ./plan { EarlierSize, Plan, Tick }
import ./planned { amount_in, days_until, size_on, ticked }

// This is the id of something that isn't in the plan yet.
pub const unsaved = 0

// Returns the food's id.
pub fn save_food(edit plan: Plan, food: Food, today: time.Date) -> Int {
  claim if (old plan).has_distinct_foods() { plan.has_distinct_foods() }
  claim plan.foods.has(Food { ..food, id: result })
  claim every other in old plan.foods { other.id == food.id or plan.foods.has(other) }

  // A new package size changes nothing that the family already has.
  claim if (old plan).food(food.id) is some(was) {
    every storage: Storage, size: Int?, date: Int {
      amount_in(plan.stock, food, storage, size, date)
        == amount_in(old plan.stock, was, storage, size, date)
    }
  }

  claim if (old plan).food(food.id) is some(was) {
    every origin: Origin, storage: Storage, size: Int {
      ticked(plan, food, origin, storage, size) == ticked(old plan, was, origin, storage, size)
    }
  }

  // Past days keep the size that they had, unless it was in another unit. The rest take this one.
  claim if (old plan).food(food.id) is some(was) {
    every day: Int {
      if food.unit != was.unit {
        size_on(plan, food, day) == food.package_size.units
      } else if day < days_until(plan, today) or food.package_size == was.package_size {
        size_on(plan, food, day) == size_on(old plan, was, day)
      } else {
        size_on(plan, food, day) == food.package_size.units
      }
    }
  }

  claim every other: Food, day: Int {
    other.id == food.id or size_on(plan, other, day) == size_on(old plan, other, day)
  }

  if plan.foods.find_where(other => other.id == food.id) is some(at) {
    was = replace(edit plan.foods[at], food)
    if was.package_size != food.package_size {
      record_sizes(edit plan, was)
      retire_size(edit plan.earlier_sizes, was, today)
    }

    if was.unit != food.unit { plan.earlier_sizes.retain(it => it.food != food.id) }
    return food.id
  }

  id = plan.new_id()
  plan.foods.push(Food { ..food, id })
  id
}

fn record_sizes(edit plan: Plan, food: Food) {
  claim every day, night in old plan.nights {
    plan.nights[day].is_shopping_day == night.is_shopping_day
      and plan.nights[day].ticks == night.ticks.map(tick => with_size(tick, food))
  }

  for edit stock in plan.stock {
    if stock.food == food.id and stock.holding is :sealed(_) {
      stock.size = food.owned_size(stock.size)
    }
  }

  for edit night in plan.nights { night.ticks = night.ticks.map(tick => with_size(tick, food)) }
}

fn retire_size(edit sizes: List<EarlierSize>, food: Food, today: time.Date) {
  // A change can seem to be from the future, if a device's clock was wrong.
  for edit earlier in sizes {
    if earlier.food == food.id { earlier.changed_on = min(earlier.changed_on, today) }
  }

  sizes.push(EarlierSize { food: food.id, size: food.package_size, changed_on: today })
}

fn with_size(tick: Tick, food: Food) -> Tick {
  if tick.food == food.id { Tick { ..tick, size: food.owned_size(tick.size) } } else { tick }
}

pub fn remove_food(edit plan: Plan, id: Int) {
  plan.foods.retain(food => food.id != id)
  plan.stock.retain(stock => stock.food != id)
  plan.earlier_sizes.retain(earlier => earlier.food != id)
  plan.forget_packages(span => span.food == id)
  for edit recipe in plan.recipes { recipe.ingredients.retain(line => line.food != id) }
}

pub fn save_recipe(edit plan: Plan, recipe: Recipe) {
  // Another tab may have removed a food or a recipe while this one's form was open.
  var saved = copy recipe
  saved.ingredients.retain(line => plan.food(line.food) is not none)
  if saved.base is some(base) and plan.recipe(base.recipe) is none { saved.base = none }

  if plan.recipes.find_where(other => other.id == recipe.id) is some(at) {
    plan.recipes[at] = saved
  } else {
    saved.id = plan.new_id()
    plan.recipes.push(saved)
  }
}

pub fn remove_recipe(edit plan: Plan, id: Int) {
  plan.recipes.retain(recipe => recipe.id != id)
  plan.stash.retain(stash => stash.recipe != id)
  for edit recipe in plan.recipes {
    if recipe.base?.recipe == id { recipe.base = none }
  }

  for edit night in plan.nights {
    if night.dinner?.dish() == id { night.dinner = none }
  }
}
