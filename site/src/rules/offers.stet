// Dinners to offer an empty night. Each one is tried on a copy of the plan, so what it promises is
// just what the page will show once it's taken.
import ./cookbook { Recipe }
import ./days { Day, last_day, week_length }
import ./forecast { Forecast }
import ./groceries { Grocery }
import ./lots { Lot, will_spoil }
import ./plan { Dinner, Plan }
import ./portions { Tally, tally }
import ./shopping { Trip, trips }
import ./warnings { Warning, warnings_on }

// What a dinner would make use of. A food is urgent if it would otherwise spoil this week.
pub type Saving =
  | portions(dish: Text, count: Int)
  | finishes(food: Text, is_urgent: Bool)
  | uses_some(food: Text)
  | from_freezer
  | thaws(food: Text)

fn Saving.worth(self) -> Int {
  match self {
    :portions(_, count) => 4 * count
    :finishes(_, is_urgent) => if is_urgent { 5 } else { 1 }
    :uses_some(_) => 2
    :from_freezer | :thaws(_) => 1
  }
}

// `extra_packages` is how many the lists have only for this dinner's sake.
pub data Offer { dinner: Dinner, recipe: Recipe, savings: List<Saving>, extra_packages: Int }

// The best come first, and none would cause a warning on any night. If the night has a dinner
// already, what an offer saves and costs is measured without it.
pub fn offers_for(plan: Plan, forecast: Forecast, day: Day, today: Int) -> List<Offer> {
  emptied = plan.without_dinner(day)
  before = Forecast.of(emptied)
  known = List.filled_by(week_length, night => {
    shown = warnings_on(plan, forecast, night, today)
    warnings_on(emptied, before, night, today).filter(warning => shown.has(warning))
  })

  var offers = List<Offer>()
  for recipe in plan.recipes {
    for dinner in candidates(emptied, before, day, recipe) {
      if try_out(emptied, before, known, today, day, dinner, recipe) is some(offer) {
        offers.push(offer)
      }
    }
  }

  offers.sorted_by(offer => {
    (is_repeat(emptied, offer), -offer.savings.sum(saving => saving.worth()), offer.extra_packages)
  })
}

fn is_repeat(plan: Plan, offer: Offer) -> Bool {
  offer.dinner is :cook(_) and plan.nights.any(night => night.dinner?.dish() == offer.recipe.id)
}

// A quick look, which spares most of a large cookbook from being tried out.
fn candidates(plan: Plan, forecast: Forecast, day: Day, recipe: Recipe) -> List<Dinner> {
  var dinners = List<Dinner>()
  if forecast.spare_portions(recipe.id, day) > 0 { dinners.push(:leftovers(recipe.id)) }

  uses_leftovers = recipe.base is some(base) and forecast.spare_portions(base.recipe, day) > 0
  uses_groceries = forecast.groceries.any(grocery => {
    need = recipe.amount_of(grocery.food.id)
    need > 0 and (not lots_to_finish(grocery, day).is_empty() or left_frozen(grocery, day) > 0)
  })

  if (uses_leftovers or uses_groceries) and plan.nights[day].pace.allows(recipe) {
    dinners.push(plan.cooking_for(day, recipe))
  }

  dinners
}

// `known` has the warnings that each night may go on having.
fn try_out(
  plan: Plan,
  before: Forecast,
  known: [List<Warning>],
  today: Int,
  day: Day,
  dinner: Dinner,
  recipe: Recipe,
) -> Offer? {
  var trial = copy plan
  trial.nights[day].dinner = dinner
  after = Forecast.of(trial)
  savings =
    portions_saved(plan, before, after, dinner, recipe) + groceries_saved(before, after, day)
  if savings.is_empty() { return none }

  for night in 0..week_length {
    if warnings_on(trial, after, night, today).any(warning => not known[night].has(warning)) {
      return none
    }
  }

  extra_packages = packages_added(trips(plan, before), trips(trial, after))
  Offer { dinner, recipe, savings, extra_packages }
}

// What one list is spared doesn't make up for what another gains.
fn packages_added(before: [Trip], after: [Trip]) -> Int {
  var added = 0
  for at, trip in after {
    for line in trip.to_buy {
      listed = before[at].to_buy.sum(
        was => if was.food.id == line.food.id and was.to_freeze == line.to_freeze {
          was.left_to_buy
        } else {
          0
        }
      )
      added += max(0, line.left_to_buy - listed)
    }
  }

  added
}

fn portions_saved(
  plan: Plan,
  before: Forecast,
  after: Forecast,
  dinner: Dinner,
  recipe: Recipe,
) -> List<Saving> {
  id = if dinner is :leftovers(_) { recipe.id } else { recipe.base?.recipe else return [] }
  (was, now) = (tally_of(before, id), tally_of(after, id))
  if now.wasted < was.wasted and plan.recipe(id) is some(dish) {
    return [:portions(dish.name, was.wasted - now.wasted)]
  }

  if now.frozen < was.frozen { [:from_freezer] } else { [] }
}

fn tally_of(forecast: Forecast, dish: Int) -> Tally {
  ledger = forecast.ledger
  tally(ledger.portions.filter(portion => ledger.batches[portion.batch].dish == dish))
}

fn groceries_saved(before: Forecast, after: Forecast, day: Day) -> List<Saving> {
  var savings = List<Saving>()
  for at, grocery in before.groceries {
    (was, now) = (lots_to_finish(grocery, day), lots_to_finish(after.groceries[at], day))
    is_urgent = was.any(will_spoil)
    if now.is_empty() and not was.is_empty() {
      savings.push(:finishes(grocery.food.name, is_urgent))
    } else if is_urgent and now.sum(lot => lot.left) < was.sum(lot => lot.left) {
      savings.push(:uses_some(grocery.food.name))
    }

    if left_frozen(after.groceries[at], day) < left_frozen(grocery, day) {
      savings.push(:thaws(grocery.food.name))
    }
  }

  savings
}

// Packages that no dinner finishes, and that are open by this night or else are near their date.
fn lots_to_finish(grocery: Grocery, day: Day) -> List<Lot> {
  grocery.supply.lots.filter(lot => {
    is_due = if lot.freezing is some(frozen) {
      (if frozen.is_ticked { lot.good_until() } else { frozen.until }) <= last_day
    } else {
      lot.origin == :sealed_at_home and lot.use_by <= last_day
    }

    lot.usable_on(day) > 0 and (lot.is_open_before(day) or is_due)
  })
}

// How much the freezer could give this night, that no dinner thaws.
fn left_frozen(grocery: Grocery, day: Day) -> Int {
  grocery.supply.lots.sum(lot => {
    if lot.stored() == :frozen and not lot.is_fresh_on(day) { lot.usable_on(day) } else { 0 }
  })
}
