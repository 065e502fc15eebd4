// Plays a plan through, night by night, to see what becomes of the food.
import ./days { Day }
import ./groceries { Grocery, follow, supplies }
import ./plan { Plan }
import ./portions { Helping, Ledger }
import ./servings { ledger_of, serves }

pub data Forecast { ledger: Ledger, groceries: List<Grocery> }

pub fn Forecast.of(plan: Plan) -> Forecast {
  claim serves(plan, result.ledger)
  claim result.groceries.map(grocery => grocery.food) == plan.foods
  claim every grocery in result.groceries { supplies(plan, grocery.food, grocery.supply) }

  Forecast {
    ledger: ledger_of(plan),
    groceries: plan.foods.map(food => Grocery { food, supply: follow(plan, food) }),
  }
}

// The place in the ledger of the batch that's cooked for this night's dinner.
pub fn Forecast.batch_cooked_on(self, day: Day) -> Size? {
  @ledger.batches.find_where(batch => batch.is_pot_of(day))
}

// How many portions of a dish no night eats, and would be good to reheat on this one.
pub fn Forecast.spare_portions(self, dish: Int, day: Day) -> Size {
  helping = Helping { day, dish, portions: 1, serving: :reheated }
  @ledger.portions.count(portion => {
    portion.fate is not :eaten(_) and @ledger.batches[portion.batch].can_feed(helping)
  })
}
