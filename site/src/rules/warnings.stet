// What will go wrong on a night. remedies.stet has the changes that would put it right.
import ./cookbook { Food }
import ./days { Day }
import ./forecast { Forecast }
import ./groceries { Grocery }
import ./lots { total_during }
import ./plan { Plan }
import ./planned
import ./portions { Batch, Helping, Ledger, last_good_day, suits }
import ./thawing { thawing_of }

// Why a helping can't have all of its portions.
pub type Cause =
  | past_keeping(Batch)
  | used_up(Batch)
  | not_yet_cooked(Batch)
  | never_cooked
  | spoils_before_school(pot: Batch, school_day: Int)

pub data Shortfall { helping: Helping, missing: Int, cause: Cause }

// `trip` is the last shopping day before the food is needed, if there is one.
pub data Lack { food: Food, amount: Size, trip: Day? }

pub type Warning =
  | too_slow(minutes: Int)
  | nobody_home
  | too_few(Shortfall)
  | runs_short(Lack)
  | not_ticked(food: Food, trip: Day)
  | still_frozen(Food)

pub fn warnings_on(plan: Plan, forecast: Forecast, day: Day, today: Int) -> List<Warning> {
  // Nobody is left without a portion that they were counting on, unless they're warned.
  claim every at in 0..forecast.ledger.helpings.size {
    forecast.ledger.helpings[at].day != day or is_served_or_warned(forecast.ledger, at, result)
  }

  claim warns_of_shortages(forecast, day, result)
  claim warns_of_unticked(plan, forecast, day, today, result)
  claim warns_of_frozen(forecast, day, today, result)

  // There are no false alarms, which would teach a cook to ignore the real ones.
  claim every warning in result { is_true(warning, plan, forecast, day, today) }

  // A dish that takes longer than the evening has is always warned of.
  claim if plan.nights[day].dinner is some(:cook(cooking))
      and plan.recipe(cooking.recipe) is some(recipe)
      and plan.nights[day].pace.minutes is some(limit)
      and recipe.minutes > limit {
    result.has(:too_slow(recipe.minutes))
  }

  about_the_evening(plan, day)
    + about_portions(forecast.ledger, day)
    + about_groceries(plan, forecast, day)
    + about_past_trips(plan, forecast, day, today)
    + about_the_freezer(forecast, day, today)
}

spec fn is_served_or_warned(ledger: Ledger, at: Size, warnings: [Warning]) -> Bool {
  missing = ledger.helpings[at].portions - ledger.served(at)
  missing <= 0 or any warning in warnings {
    warning is :too_few(short) and short.helping == ledger.helpings[at] and short.missing == missing
  }
}

spec fn warns_of_shortages(forecast: Forecast, day: Day, warnings: [Warning]) -> Bool {
  every grocery in forecast.groceries {
    missing = total_during(grocery.supply.shortages, day, day + 1)
    missing == 0 or any warning in warnings {
      warning is :runs_short(lack) and lack.food == grocery.food and lack.amount == missing
    }
  }
}

spec fn warns_of_unticked(
  plan: Plan,
  forecast: Forecast,
  day: Day,
  today: Int,
  warnings: [Warning],
) -> Bool {
  every grocery in forecast.groceries {
    every trip: Day {
      if counts_on_unticked(plan, grocery, trip, day, today) {
        warnings.has(:not_ticked(grocery.food, trip))
      }
    }
  }
}

// A dinner that's still to come uses a package that was left on a past list, which has ticks.
spec fn counts_on_unticked(plan: Plan, grocery: Grocery, trip: Day, day: Day, today: Int) -> Bool {
  trip < today <= day and plan.has_ticks(trip) and any lot in grocery.supply.lots {
    lot.origin == :listed(trip) and any use in lot.uses { use.day == day }
  }
}

spec fn warns_of_frozen(forecast: Forecast, day: Day, today: Int, warnings: [Warning]) -> Bool {
  every grocery in forecast.groceries {
    if may_be_frozen(grocery, day, today) { warnings.has(:still_frozen(grocery.food)) }
  }
}

// Today's dinner has food from the freezer, and its reminder isn't ticked.
spec fn may_be_frozen(grocery: Grocery, day: Day, today: Int) -> Bool {
  day == today and any lot in grocery.supply.lots {
    lot.freezing is some(frozen) and frozen.thawed_for == day and not frozen.is_ticked
  }
}

spec fn is_true(warning: Warning, plan: Plan, forecast: Forecast, day: Day, today: Int) -> Bool {
  match warning {
    :too_slow(minutes) => plan.nights[day].dinner is some(:cook(cooking))
      and plan.recipe(cooking.recipe)?.minutes == minutes
      and plan.nights[day].pace.minutes is some(limit)
      and minutes > limit
    :nobody_home => planned.mouths(plan, day) == 0
    :too_few(short) => falls_short(forecast.ledger, day, short)
    :runs_short(lack) => lack.amount > 0
      and lack.trip == plan.last_trip(day)
      and any grocery in forecast.groceries {
        grocery.food == lack.food
          and total_during(grocery.supply.shortages, day, day + 1) == lack.amount
      }
    :not_ticked(food, trip) => any grocery in forecast.groceries {
      grocery.food == food and counts_on_unticked(plan, grocery, trip, day, today)
    }
    :still_frozen(food) => any grocery in forecast.groceries {
      grocery.food == food and may_be_frozen(grocery, day, today)
    }
  }
}

spec fn falls_short(ledger: Ledger, day: Day, short: Shortfall) -> Bool {
  short.helping.day == day
    and short.missing > 0
    and explains(short.cause, ledger, short.helping)
    and any at, helping in ledger.helpings {
      helping == short.helping and ledger.served(at) + short.missing == helping.portions
    }
}

// The batch that's blamed is one of that dish's, and what's said of it is so.
spec fn explains(cause: Cause, ledger: Ledger, helping: Helping) -> Bool {
  own = ledger.batches.filter(batch => batch.dish == helping.dish)
  match cause {
    :used_up(batch) => own.has(batch) and suits(batch, helping)
    :not_yet_cooked(batch) => own.has(batch) and batch.cooked_on >= helping.day
    // For a fresh helping or a lunch, any earlier day's cooking is too old.
    :past_keeping(batch) => own.has(batch)
      and helping.day
        > if helping.serving is :fresh | :lunch(_) { batch.cooked_on } else { last_good_day(batch) }
    :never_cooked => own.is_empty()
    :spoils_before_school(pot, school_day) => own.has(pot)
      and pot.source == :dinner
      and pot.cooked_on == helping.day
      and helping.serving == :lunch(school_day)
      and pot.fridge_until < school_day
  }
}

fn about_the_evening(plan: Plan, day: Day) -> List<Warning> {
  night = plan.nights[day]
  recipe = plan.recipe_of(night.dinner else return []) else return []
  var warnings = List<Warning>()
  if night.dinner is some(:cook(_)) and not night.pace.allows(recipe) {
    warnings.push(:too_slow(recipe.minutes))
  }

  if plan.diners(day) == 0 { warnings.push(:nobody_home) }
  warnings
}

fn about_portions(ledger: Ledger, day: Day) -> List<Warning> {
  claim every at in 0..ledger.helpings.size {
    ledger.helpings[at].day != day or is_served_or_warned(ledger, at, result)
  }

  claim every warning in result {
    warning is :too_few(short) and falls_short(ledger, day, short)
  }

  var warnings = List<Warning>()
  for done, helping in ledger.helpings {
    if helping.day != day { continue }
    missing = Int(helping.portions) - ledger.served(done)
    if missing > 0 {
      warnings.push(:too_few(Shortfall { helping, missing, cause: cause_of(ledger, helping) }))
    }
  }

  warnings
}

// If several batches are to blame, this names the one that's easiest to do something about.
fn cause_of(ledger: Ledger, helping: Helping) -> Cause {
  claim explains(result, ledger, helping)

  for portion in ledger.portions {
    batch = ledger.batches[portion.batch]
    if portion.fate == :wasted
        and batch.dish == helping.dish
        and batch.good_until() < helping.day
        and helping.serving.is_left_over() {
      return :past_keeping(batch)
    }
  }

  batches =
    ledger.batches.filter(batch => batch.dish == helping.dish).sorted_by(batch => batch.cooked_on)
  if batches.last_where(batch => batch.can_feed(helping)) is some(batch) { return :used_up(batch) }
  if helping.serving is :lunch(eaten_on)
      and batches.first_where(
        batch => batch.is_pot_of(helping.day) and batch.fridge_until < eaten_on
      ) is some(pot) {
    return :spoils_before_school(pot, eaten_on)
  }

  if batches.first_where(batch => batch.cooked_on >= helping.day) is some(batch) {
    return :not_yet_cooked(batch)
  }

  prove every batch in batches { not suits(batch, helping) and batch.cooked_on < helping.day }
  :past_keeping(batches.last() else return :never_cooked)
}

fn about_groceries(plan: Plan, forecast: Forecast, day: Day) -> List<Warning> {
  claim warns_of_shortages(forecast, day, result)

  forecast.groceries.filter_map(grocery => {
    shortage = try grocery.supply.shortages.first_where(use => use.day == day)
    Warning.runs_short(Lack {
      food: grocery.food,
      amount: shortage.amount,
      trip: plan.last_trip(day),
    })
  })
}

// A past list with no ticks counts as all bought, since some people shop from paper.
fn about_past_trips(plan: Plan, forecast: Forecast, day: Day, today: Int) -> List<Warning> {
  claim warns_of_unticked(plan, forecast, day, today, result)
  claim every warning in result { is_true(warning, plan, forecast, day, today) }

  var warnings = List<Warning>()
  for grocery in forecast.groceries {
    for lot in grocery.supply.lots {
      :listed(trip) = lot.origin else continue
      if trip < today <= day and lot.uses.any(use => use.day == day) and plan.has_ticks(trip) {
        warning = Warning.not_ticked(grocery.food, trip)
        if not warnings.has(warning) { warnings.push(warning) }
      }
    }
  }

  warnings
}

fn about_the_freezer(forecast: Forecast, day: Day, today: Int) -> List<Warning> {
  claim warns_of_frozen(forecast, day, today, result)
  claim every warning in result {
    any grocery in forecast.groceries {
      warning == :still_frozen(grocery.food) and may_be_frozen(grocery, day, today)
    }
  }

  if day != today { return [] }
  forecast.groceries.filter_map(
    grocery => Warning.still_frozen((try thawing_of(grocery, day, false)).food)
  )
}
