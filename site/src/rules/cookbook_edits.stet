// Changes to a plan's foods and recipes. Removing one also removes whatever refers to it.
import ./cookbook { Food, Recipe }
import ./plan { Plan }

// This is the id of something that isn't in the plan yet.
pub const unsaved = 0

// Returns the food's id.
pub fn save_food(edit plan: Plan, food: Food) -> Int {
  if plan.foods.find_where(other => other.id == food.id) is some(at) {
    plan.foods[at] = food
    return food.id
  }

  id = plan.new_id()
  plan.foods.push(Food { ..food, id })
  id
}

pub fn remove_food(edit plan: Plan, id: Int) {
  plan.foods.retain(food => food.id != id)
  plan.stock.retain(stock => stock.food != id)
  for edit recipe in plan.recipes { recipe.ingredients.retain(line => line.food != id) }
}
