// The family that a first visit shows. Its week is half planned, with one warning to put right.
import ./cookbook {
  Aisle, Amount, Base, Container, Count, Food, Ingredient, Minutes, Picture, Recipe, Unit,
}
import ./days { Date, KeepingTime }
import ./plan { Cooking, Dinner, Night, Person, Plan, Stash, Stock }

table Staple | label: Str | container: Container | size: Amount | unit: Unit
    | keeps: (KeepingTime, KeepingTime) {
  chicken   | "Whole chicken"    | :loose  | 1.00  | :item  | (2, 1)
  beef      | "Ground beef"      | :pack   | 1.00  | :pound | (2, 1)
  salmon    | "Salmon fillets"   | :pack   | 2.00  | :item  | (2, 1)
  broccoli  | "Broccoli"         | :loose  | 1.00  | :head  | (6, 4)
  carrots   | "Carrots"          | :bag    | 8.00  | :item  | (21, 14)
  celery    | "Celery"           | :bunch  | 8.00  | :stalk | (14, 10)
  mushrooms | "Mushrooms"        | :box    | 16.00 | :ounce | (6, 4)
  onions    | "Onions"           | :loose  | 1.00  | :item  | (30, 7)
  potatoes  | "Potatoes"         | :bag    | 3.00  | :pound | (30, 21)
  spinach   | "Spinach"          | :bag    | 10.00 | :ounce | (6, 3)
  cheddar   | "Cheddar"          | :pack   | 8.00  | :ounce | (60, 21)
  cream     | "Heavy cream"      | :carton | 2.00  | :cup   | (14, 5)
  eggs      | "Eggs"             | :carton | 12.00 | :item  | (28, 28)
  ricotta   | "Ricotta"          | :tub    | 15.00 | :ounce | (14, 4)
  dough     | "Pizza dough"      | :bag    | 1.00  | :pound | (5, 2)
  tortillas | "Tortillas"        | :pack   | 12.00 | :item  | (21, 7)
  beans     | "Black beans"      | :can    | 15.00 | :ounce | (365, 3)
  broth     | "Chicken broth"    | :carton | 4.00  | :cup   | (365, 4)
  pasta     | "Pasta"            | :box    | 16.00 | :ounce | (365, 180)
  rice      | "Rice"             | :bag    | 5.00  | :cup   | (365, 180)
  tomatoes  | "Crushed tomatoes" | :can    | 28.00 | :ounce | (365, 4)
}

table aisle_of(staple: Staple) -> Aisle {
  :chicken or :beef or :salmon            => :meat
  :cheddar or :cream or :eggs or :ricotta => :dairy
  :dough or :tortillas                    => :bakery
  :beans or :broth or :pasta or :rice or :tomatoes => :shelf
  else                                    => :produce
}

table Dish | label: Str | picture: Picture | minutes: Minutes | portions: Count
    | keeps: KeepingTime {
  roast       | "Roast chicken"    | :chicken   | 90 | 8 | 3
  soup        | "Chicken soup"     | :stew      | 40 | 6 | 3
  quesadillas | "Quesadillas"      | :flatbread | 15 | 4 | 2
  chili       | "Beef chili"       | :chili     | 75 | 8 | 4
  tacos       | "Tacos"            | :taco      | 25 | 4 | 3
  pasta       | "Mushroom pasta"   | :pasta     | 25 | 4 | 3
  ziti        | "Baked ziti"       | :cheese    | 60 | 8 | 4
  frittata    | "Spinach frittata" | :egg       | 20 | 4 | 3
  fried_rice  | "Fried rice"       | :rice      | 30 | 4 | 1
  salmon      | "Baked salmon"     | :fish      | 25 | 4 | 2
  bisque      | "Tomato soup"      | :tomato    | 30 | 4 | 4
  pizza       | "Pizza"            | :pizza     | 45 | 4 | 3
}

fn needs(dish: Dish) -> List<(Staple, Amount)> {
  match dish {
    :roast => [(:chicken, 1.00), (:potatoes, 3.00), (:carrots, 5.00), (:onions, 1.00)]
    :soup => [(:broth, 6.00), (:carrots, 3.00), (:celery, 4.00), (:pasta, 4.00)]
    :quesadillas => [(:tortillas, 4.00), (:cheddar, 6.00)]
    :chili => [(:beef, 2.00), (:beans, 30.00), (:tomatoes, 42.00), (:celery, 4.00), (:onions, 2.00)]
    :tacos => [(:beef, 1.00), (:tortillas, 8.00), (:cheddar, 2.00), (:onions, 1.00)]
    :pasta => [(:pasta, 12.00), (:mushrooms, 10.00), (:cream, 1.00)]
    :ziti => [(:pasta, 16.00), (:ricotta, 10.00), (:spinach, 5.00), (:tomatoes, 28.00)]
    :frittata => [(:eggs, 8.00), (:spinach, 5.00), (:mushrooms, 6.00)]
    :fried_rice => [(:rice, 2.00), (:eggs, 4.00), (:carrots, 2.00), (:broccoli, 0.50)]
    :salmon => [(:salmon, 4.00), (:broccoli, 1.50), (:rice, 1.50)]
    :bisque => [(:tomatoes, 14.00), (:broth, 2.00), (:cream, 1.00), (:onions, 1.00)]
    :pizza => [(:dough, 1.00), (:tomatoes, 14.00), (:ricotta, 5.00), (:mushrooms, 6.00)]
  }
}

fn Staple.id(self) -> Int { 100 + Int(self) }
fn Dish.id(self) -> Int { 200 + Int(self) }

fn Staple.food(self) -> Food {
  Food {
    id: @id(),
    name: @label,
    container: @container,
    package_size: @size,
    unit: @unit,
    keeps_sealed: @keeps.0,
    keeps_opened: @keeps.1,
    aisle: aisle_of(self),
    keeps_frozen: if self is :chicken | :beef | :salmon | :broth { 90 } else { none },
  }
}

fn Dish.recipe(self) -> Recipe {
  Recipe {
    id: @id(),
    name: @label,
    picture: @picture,
    minutes: @minutes,
    portions: @portions,
    keeps: @keeps,
    ingredients: needs(self).map(((staple, amount)) => Ingredient { food: staple.id(), amount }),
    base: if self is :soup | :quesadillas {
      Base { recipe: Dish.roast.id(), portions: 2 }
    } else {
      none
    },
  }
}

fn cook(dish: Dish, freezes_rest: Bool = false) -> Dinner {
  :cook(Cooking { recipe: dish.id(), freezes_rest })
}

fn nights() -> List<Night> {
  [
    Night { is_shopping_day: true, dinner: cook(:roast) },
    Night { pace: :half_hour, dinner: cook(:pasta) },
    Night { pace: :three_quarters, dinner: cook(:soup) },
    Night { pace: :half_hour },
    Night {
      pace: :half_hour,
      away: [2],
      is_shopping_day: true,
      dinner: cook(:chili, freezes_rest: true),
    },
    Night { away: [3, 4], dinner: :leftovers(Dish.soup.id()) },
    Night {},
  ]
}

pub fn example_plan(monday: Date) -> Plan {
  var plan = Plan { starts_on: monday, nights: nights(), next_id: 400 }
  for at, name in ["Ana", "Joe", "Lily", "Ben"] { plan.people.push(Person { id: at + 1, name }) }
  plan.foods = Staple.all.map(staple => staple.food())
  plan.recipes = Dish.all.map(dish => dish.recipe())
  plan.stock = [
    Stock { id: 300, food: Staple.spinach.id(), holding: :opened(5.00), use_by: plan.date_of(3) },
    Stock { id: 301, food: Staple.carrots.id(), holding: :opened(2.00), use_by: plan.date_of(5) },
    Stock { id: 302, food: Staple.beans.id(), holding: :sealed(1), use_by: plan.date_of(200) },
    Stock { id: 303, food: Staple.pasta.id(), holding: :sealed(1), use_by: plan.date_of(300) },
  ]
  plan.stash = [
    Stash {
      id: 304,
      recipe: Dish.ziti.id(),
      portions: 4,
      cooked_on: plan.date_of(-12),
      is_frozen: true,
    },
  ]
  plan
}
