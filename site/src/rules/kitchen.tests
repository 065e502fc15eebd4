// A small kitchen for the rules' tests, with numbers that are easy to work out by hand.
import time
import ./cookbook { Amount, Base, Food, Ingredient, Recipe, Scale }
import ./days { Date, KeepingTime }
import ./plan { Cooking, Dinner, Person, Plan }

pub const chicken = 10
pub const cream = 11
pub const roast = 20
pub const soup = 21
pub const pasta = 22

// The week begins on Monday, January 11.
pub fn january(day: Int) -> Date { time.Date.of(2027, 1, day) else panic("no such day") }

// The date of a day that's counted from that Monday.
pub fn date_of_day(day: Int) -> Date { january(11 + day) }

fn food(id: Int, name: Str, size: Amount, sealed: KeepingTime, opened: KeepingTime) -> Food {
  Food {
    id,
    name,
    container: :pack,
    package_size: size,
    unit: :item,
    keeps_sealed: sealed,
    keeps_opened: opened,
    aisle: :dairy,
  }
}

fn recipe(id: Int, name: Str, needs: Int, amount: Amount) -> Recipe {
  ingredients: List<Ingredient> = [Ingredient { food: needs, amount }]
  Recipe { id, name, picture: :stew, minutes: 30, portions: 2, keeps: 3, ingredients }
}

// Two people, who shop on Monday and have no dinners planned.
pub fn small_plan() -> Plan {
  var plan = Plan { starts_on: january(11), next_id: 100 }
  plan.people = [Person { id: 1, name: "Ana" }, Person { id: 2, name: "Joe" }]
  plan.foods = [food(chicken, "Chicken", 1.00, 2, 1), food(cream, "Cream", 2.00, 14, 3)]
  plan.recipes = [
    Recipe { ..recipe(roast, "Roast", chicken, 1.00), minutes: 90, portions: 5 },
    Recipe { ..recipe(soup, "Soup", cream, 0.50), base: Base { recipe: roast, portions: 2 } },
    recipe(pasta, "Pasta", cream, 1.50),
  ]
  plan.nights[0].is_shopping_day = true
  plan
}

pub fn cook(dish: Int, scale: Scale = :single, freezes_rest: Bool = false) -> Dinner {
  :cook(Cooking { recipe: dish, scale, freezes_rest })
}
