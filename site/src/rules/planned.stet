// What a plan means, said again for the claims. None of this runs. It's kept apart from the code
// that it judges, so that one slip can't change both.
import time
import ./cookbook { Food }
import ./days { Day }
import ./freezing { Storage }
import ./lots { Origin }
import ./packaging { Packaging }
import ./plan { Plan, Stash, Stock }
import ./portions { Batch, Helping }

pub spec fn first_day(plan: Plan) -> Int { time.epoch_day(plan.starts_on) }

pub spec fn days_until(plan: Plan, date: time.Date) -> Int {
  time.epoch_day(date) - first_day(plan)
}

pub spec fn mouths(plan: Plan, day: Day) -> Int {
  night = plan.nights[day]
  plan.people.size - plan.people.count(person => night.away.has(person.id)) + night.guests
}

// Leftovers of a dish that's no longer in the cookbook have no keeping time, and aren't followed.
pub spec fn stashed(plan: Plan, stash: Stash) -> Batch? {
  recipe = try plan.recipe(stash.recipe)
  Batch {
    source: :home(stash.id),
    dish: recipe.id,
    portions: stash.portions,
    cooked_on: days_until(plan, stash.cooked_on),
    fridge_until: days_until(plan, stash.cooked_on) + recipe.keeps,
    is_frozen: stash.is_frozen,
  }
}

pub spec fn cooked(plan: Plan, day: Int) -> Batch? {
  if not 0 <= day < 7 { return none }
  some(:cook(cooking)) = plan.nights[day].dinner else return none
  recipe = try plan.recipe(cooking.recipe)
  Batch {
    source: :dinner,
    dish: cooking.recipe,
    portions: (recipe.portions * cooking.scale.halves).floor_div(2),
    cooked_on: day,
    fridge_until: day + recipe.keeps,
    is_frozen: cooking.freezes_rest,
  }
}

// What's at home, and what the first so many nights cook.
pub spec fn batches(plan: Plan, nights: Int) -> [Batch] {
  plan.stash.filter_map(stash => stashed(plan, stash))
    + range_list(0, nights).filter_map(day => cooked(plan, day))
}

// The count of days begins on a Thursday.
pub spec fn is_school_day(plan: Plan, day: Int) -> Bool {
  (first_day(plan) + day + 3).floor_mod(7) < 5
}

pub spec fn is_next_school_day(plan: Plan, night: Int, day: Int) -> Bool {
  night < day
    and is_school_day(plan, day)
    and every between in night + 1..day { not is_school_day(plan, between) }
}

// Everyone who's home eats a portion. A dish may also start from another's leftovers, and have
// lunches packed from it.
pub spec fn calls_for(plan: Plan, helping: Helping) -> Bool {
  if not 0 <= helping.day < 7 { return false }
  dinner = plan.nights[helping.day].dinner else return false
  feeds_everyone = helping.portions == mouths(plan, helping.day)
  match helping.serving {
    :fresh => dinner is :cook(cooking) and cooking.recipe == helping.dish and feeds_everyone
    :reheated => dinner == :leftovers(helping.dish) and feeds_everyone
    :ingredient => dinner is :cook(cooking)
      and plan.recipe(cooking.recipe)?.base is some(base)
      and base.recipe == helping.dish
      and helping.portions == (base.portions * cooking.scale.halves + 1) / 2
    :lunch(eaten_on) => dinner is :cook(cooking)
      and cooking.recipe == helping.dish
      and 0 < helping.portions == cooking.lunches
      and is_next_school_day(plan, helping.day, eaten_on)
  }
}

// Night by night, with a night's lunches last, and with no helping twice.
pub spec fn are_in_order(helpings: [Helping]) -> Bool {
  every later in 0..helpings.size {
    every earlier in 0..later {
      helpings[earlier].day <= helpings[later].day
        and helpings[earlier] != helpings[later]
        and (helpings[earlier].serving is not :lunch(_)
          or helpings[earlier].day < helpings[later].day)
    }
  }
}

// How much of a food a night's cooking takes, in hundredths of its unit.
pub spec fn need(plan: Plan, day: Day, food: Int) -> Int {
  some(:cook(cooking)) = plan.nights[day].dinner else return 0
  recipe = plan.recipe(cooking.recipe) else return 0
  listed = recipe.ingredients.sum(line => if line.food == food { line.amount.units } else { 0 })
  (listed * cooking.scale.halves + 1) / 2
}

pub spec fn may_freeze(plan: Plan, day: Day, food: Int) -> Bool {
  some(:cook(cooking)) = plan.nights[day].dinner else return false
  any id in cooking.buys_to_freeze { id == food }
}

// How much of a food the plan has at home with this last good day, in sealed packages of this size.
// With no size, it's how much is open.
pub spec fn at_home(plan: Plan, food: Food, storage: Storage, size: Int?, use_by: Int) -> Int {
  amount_in(plan.stock, food, storage, size, first_day(plan) + use_by)
}

pub spec fn amount_in(
  stocks: [Stock],
  food: Food,
  storage: Storage,
  size: Int?,
  epoch_day: Int,
) -> Int {
  stocks.sum(stock => {
    is_alike = stock.storage == storage and time.epoch_day(stock.use_by) == epoch_day
    if is_alike { held(stock, food, size) } else { 0 }
  })
}

pub spec fn held(stock: Stock, food: Food, size: Int?) -> Int {
  if stock.food != food.id { return 0 }
  match stock.holding {
    :opened(amount) => if size is none { amount.units } else { 0 }
    :sealed(count) => {
      own = (stock.size else food.package_size).units
      if size == own { count * own } else { 0 }
    }
  }
}

// How many packages of this size are ticked off a trip's list, and keep from a certain day.
pub spec fn ticked(plan: Plan, food: Food, origin: Origin, storage: Storage, size: Int) -> Int {
  :ticked(trip, keeps_from) = origin else return 0
  if not (0 <= trip < 7 and plan.nights[trip].is_shopping_day) { return 0 }
  plan.nights[trip].ticks.sum(tick => {
    is_alike = tick.food == food.id and (tick.size else food.package_size).units == size
    ticked_on = if tick.ticked_on is some(date) { days_until(plan, date) } else { trip }
    is_dated_so = keeps_from == if ticked_on < trip { ticked_on } else { trip }
    is_stored_so = storage == if tick.purpose == :fresh { Storage.fresh } else { Storage.frozen }
    if is_alike and is_dated_so and is_stored_so { Int(tick.packages) } else { 0 }
  })
}

// How many packages of this size are ticked off one line of a day's list, whatever their dates.
pub spec fn ticked_off(plan: Plan, day: Day, food: Food, to_freeze: Bool, size: Int) -> Int {
  plan.nights[day].ticks.sum(tick => {
    is_on_line = tick.food == food.id and (tick.purpose != :fresh) == to_freeze
    if is_on_line and (tick.size else food.package_size).units == size {
      Int(tick.packages)
    } else {
      0
    }
  })
}

// A food's size on a day is the one that the next change replaced, or else the one that it has now.
pub spec fn size_on(plan: Plan, food: Food, day: Int) -> Int {
  next = plan.earlier_sizes.first_where(
    it => it.food == food.id and days_until(plan, it.changed_on) > day
  )
  (next?.size else food.package_size).units
}

pub spec fn is_packaged(plan: Plan, food: Food, packaging: Packaging) -> Bool {
  packaging.keeps_sealed == food.keeps_sealed
    and packaging.keeps_opened == food.keeps_opened
    and packaging.keeps_frozen == food.keeps_frozen
    and every trip in 0..7 { packaging.sizes[trip] == size_on(plan, food, trip) }
}
