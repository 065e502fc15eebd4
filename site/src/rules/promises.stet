// The brief's rules, proved for any plan, of the functions that the page calls.
import ./cookbook { Food }
import ./counted { on_hand, packages_unpacked, used_on }
import ./days { Day, last_date }
import ./forecast { Forecast }
import ./freezing { Freezing, Storage }
import ./groceries { Grocery, supplies }
import ./lots { Lot, Origin, Use, total_during }
import ./next_week { week_after }
import ./plan { Plan, Stash, Tick }
import ./planned
import ./portions { Batch, Helping, Ledger, Portion, last_good_day, suits, tally }
import ./shopping { Line, Trip, has_line, listed, trips }
import ./thawing { thawings_on }
import ./to_freeze { bought_to_freeze, rescued_on }
import ./warnings { Warning, warnings_on }

// Nobody eats a portion before it's cooked, or after its recipe's keeping time.
pub proof fn portions_are_eaten_in_time(plan: Plan, ledger: Ledger) {
  require Forecast.of(plan) returns _ and ledger == Forecast.of(plan).ledger
  claim every portion in ledger.portions {
    if portion.fate is :eaten(at) {
      is_in_time(plan, ledger.batches[portion.batch], ledger.helpings[at])
    }
  }

  prove every batch in ledger.batches {
    every helping: Helping {
      if suits(batch, helping) { is_in_time(plan, batch, helping) }
    }
  } by {
    keeps_by_its_recipe(plan, batch)
  }
}

proof fn keeps_by_its_recipe(plan: Plan, batch: Batch) {
  require planned.batches(plan, 7).has(batch)
  claim every helping: Helping {
    if suits(batch, helping) { is_in_time(plan, batch, helping) }
  }

  prove (any stash in plan.stash { planned.stashed(plan, stash) == batch })
    or any day in 0..7 { planned.cooked(plan, day) == batch }
}

// This goes by the plan's recipes and dates, and not by the keeping time that the batch was given.
spec fn is_in_time(plan: Plan, batch: Batch, helping: Helping) -> Bool {
  recipe = plan.recipe(helping.dish) else return false
  if helping.serving is :lunch(eaten_on) {
    return batch.source == :dinner
      and batch.cooked_on == helping.day
      and plan.nights.get(helping.day)?.dinner is some(:cook(cooking))
      and cooking.recipe == recipe.id
      and eaten_on - helping.day <= recipe.keeps
  }

  youngest = if helping.serving == :fresh { 0 } else { 1 }
  match batch.source {
    :dinner => plan.nights.get(batch.cooked_on)?.dinner is some(:cook(cooking))
      and cooking.recipe == recipe.id
      and youngest
        <= helping.day - batch.cooked_on
        <= if cooking.freezes_rest { 90 } else { recipe.keeps }
    :home(id) => any stash in plan.stash {
      age = helping.day - planned.days_until(plan, stash.cooked_on)
      stash.id == id
        and stash.recipe == recipe.id
        and 1 <= age <= if stash.is_frozen { 90 } else { recipe.keeps }
    }
  }
}

// A night gets the portions that it calls for, each of which has gone to it alone, or else it's
// warned of how many are missing.
pub proof fn dinners_are_served_or_warned_of(
  plan: Plan,
  ledger: Ledger,
  day: Day,
  helping: Helping,
  today: Int,
  shown: [Warning],
) {
  require Forecast.of(plan) returns _ and ledger == Forecast.of(plan).ledger
  require warnings_on(plan, Forecast.of(plan), day, today) returns _
  require shown == warnings_on(plan, Forecast.of(plan), day, today)
  require helping.day == day and planned.calls_for(plan, helping)
  claim any at in 0..ledger.helpings.size {
    missing = helping.portions - ledger.portions.count(portion => portion.fate == :eaten(at))
    is_warned = any warning in shown {
      warning is :too_few(short) and short.helping == helping and short.missing == missing
    }

    ledger.helpings[at] == helping and (missing == 0 or is_warned)
  }
}

// A lunch is one portion of its night's pot, and is still good on the next school day.
pub proof fn lunches_keep_until_school(plan: Plan, ledger: Ledger, portion: Portion, at: Size) {
  require Forecast.of(plan) returns _ and ledger == Forecast.of(plan).ledger
  require ledger.portions.has(portion) and portion.fate == :eaten(at)

  spec (pot, helping) = (ledger.batches[portion.batch], ledger.helpings[at])
  claim if helping.serving is :lunch(eaten_on) {
    planned.cooked(plan, helping.day) == pot
      and planned.is_next_school_day(plan, helping.day, eaten_on)
      and plan.recipe(pot.dish) is some(recipe)
      and eaten_on - helping.day <= recipe.keeps
  }

  prove planned.batches(plan, 7).has(pot)
  prove (any stash in plan.stash { planned.stashed(plan, stash) == pot })
    or any day in 0..7 { planned.cooked(plan, day) == pot }
}

// Packing lunches never takes a portion from that night's own dinner: if even one is packed, then
// everyone who's home has been served.
pub proof fn dinner_comes_before_lunches(plan: Plan, ledger: Ledger, lunches: Size, dinner: Size) {
  require Forecast.of(plan) returns _ and ledger == Forecast.of(plan).ledger
  require lunches < ledger.helpings.size and ledger.helpings[lunches].serving is :lunch(_)
  require dinner < ledger.helpings.size and ledger.helpings[dinner].serving == :fresh
  require ledger.helpings[dinner].day == ledger.helpings[lunches].day
  claim ledger.served(lunches) == 0
    or ledger.served(dinner) == planned.mouths(plan, ledger.helpings[dinner].day)
}

// If a lunch is missing, no portion that would have done for it is left for a later night, the
// freezer or the bin.
pub proof fn lunches_come_before_the_rest(plan: Plan, ledger: Ledger, at: Size, portion: Portion) {
  require Forecast.of(plan) returns _ and ledger == Forecast.of(plan).ledger
  require at < ledger.helpings.size and ledger.helpings[at].serving is :lunch(_)
  require ledger.served(at) < ledger.helpings[at].portions
  require ledger.portions.has(portion) and suits(ledger.batches[portion.batch], ledger.helpings[at])
  claim portion.fate is :eaten(eater) and ledger.helpings[eater].day == ledger.helpings[at].day
}

// The week's totals have every portion that the plan cooks, or has at home.
pub proof fn every_portion_is_counted(plan: Plan, ledger: Ledger) {
  require Forecast.of(plan) returns _ and ledger == Forecast.of(plan).ledger

  spec totals = tally(ledger.portions)
  claim totals.eaten + totals.frozen + totals.wasted
    == planned.batches(plan, 7).sum(batch => batch.portions)

  permutation_sum(ledger.batches, planned.batches(plan, 7), batch => batch.portions)
}

// A trip's list asks for just the foods that it should, each in the right number of packages.
pub proof fn lists_subtract_before_rounding(
  plan: Plan,
  groceries: [Grocery],
  trip: Trip,
  to_freeze: Bool,
) {
  require Forecast.of(plan) returns _ and groceries == Forecast.of(plan).groceries
  require trips(plan, Forecast.of(plan)) returns _ and trips(plan, Forecast.of(plan)).has(trip)
  claim every food: Food {
    listed(trip.to_buy, food, to_freeze) == groceries.sum(grocery => {
      if grocery.food == food { to_buy(plan, grocery, trip, to_freeze) } else { 0 }
    })
  }

  prove every grocery in groceries {
    grocery.listed_on(trip.day, to_freeze) == to_buy(plan, grocery, trip, to_freeze)
  } by {
    adds_up_its_dinners(plan, grocery, trip, to_freeze)
  }
}

spec fn to_buy(plan: Plan, grocery: Grocery, trip: Trip, to_freeze: Bool) -> Int {
  range_list(0, 7).sum(day => to_buy_for(plan, grocery, trip, to_freeze, day))
}

// A night's need, less what's at home or ticked off and is good that night, in whole packages of
// the size that the food had on the trip's day.
// Nothing is bought that would have gone off by then, and nothing is bought to freeze unless the
// cook asked for that and fresh food wouldn't keep.
spec fn to_buy_for(plan: Plan, grocery: Grocery, trip: Trip, to_freeze: Bool, day: Int) -> Int {
  food = grocery.food
  if not trip.day <= day <= trip.until { return 0 }
  keeps_fresh = day <= trip.day + food.keeps_sealed
  keeps_frozen = food.keeps_frozen is some(days) and day <= trip.day + days
  is_frozen = not keeps_fresh and keeps_frozen and planned.may_freeze(plan, day, food.id)
  if not (if to_freeze { is_frozen } else { keeps_fresh }) { return 0 }
  missing = planned.need(plan, day, food.id) - on_hand(grocery.supply.lots, day, trip.day)
  max(0, missing).ceil_div(planned.size_on(plan, food, trip.day))
}

proof fn adds_up_its_dinners(plan: Plan, grocery: Grocery, trip: Trip, to_freeze: Bool) {
  require supplies(plan, grocery.food, grocery.supply) and trip.lasts_until_the_next(plan)
  claim grocery.listed_on(trip.day, to_freeze) == to_buy(plan, grocery, trip, to_freeze)

  spec held = grocery.supply

  prove every day, demand in held.demands {
    to_buy_for(plan, grocery, trip, to_freeze, day)
      == demand.packages(trip.day, to_freeze, held.packaging)
  }
}

// A ticked line shows as many packages of each size as were ticked off it.
pub proof fn ticked_lines_show_their_ticks(plan: Plan, trip: Trip, line: Line) {
  require Forecast.of(plan) returns _
  require trips(plan, Forecast.of(plan)) returns _ and trips(plan, Forecast.of(plan)).has(trip)
  require trip.to_buy.has(line) and line.is_ticked()
  claim if line.shown() returns shown {
    every size: Int {
      (shown.get(size) else 0)
        == planned.ticked_off(plan, trip.day, line.food, line.to_freeze, size)
    }
  }
}

// No tick is left without a line to show it.
pub proof fn ticks_have_lines(plan: Plan, grocery: Grocery, trip: Trip, tick: Tick) {
  require Forecast.of(plan) returns _ and Forecast.of(plan).groceries.has(grocery)
  require trips(plan, Forecast.of(plan)) returns _ and trips(plan, Forecast.of(plan)).has(trip)
  require plan.nights[trip.day].ticks.has(tick)
    and tick.food == grocery.food.id
    and tick.packages > 0
  claim has_line(trip.to_buy, grocery.food, tick.is_to_freeze())

  is_followed(plan, grocery, trip.day, tick)
}

proof fn is_followed(plan: Plan, grocery: Grocery, day: Day, tick: Tick) {
  require supplies(plan, grocery.food, grocery.supply) and plan.nights[day].is_shopping_day
  require plan.nights[day].ticks.has(tick) and tick.food == grocery.food.id and tick.packages > 0
  claim grocery.supply.buys_any(day, tick.is_to_freeze())

  spec origin = Origin.ticked(day, plan.bought_on(day, tick))
  spec storage = if tick.is_to_freeze() { Storage.frozen } else { Storage.fresh }
  spec size = grocery.food.owned_size(tick.size).units
  prove planned.ticked(plan, grocery.food, origin, storage, size) > 0
  prove packages_unpacked(grocery.supply.lots, origin, storage, size) > 0
}

// A cook has all that she needs of each food, or else is warned of how much is missing.
pub proof fn foods_are_found_or_warned_of(
  plan: Plan,
  grocery: Grocery,
  day: Day,
  today: Int,
  shown: [Warning],
) {
  require Forecast.of(plan) returns _ and Forecast.of(plan).groceries.has(grocery)
  require warnings_on(plan, Forecast.of(plan), day, today) returns _
  require shown == warnings_on(plan, Forecast.of(plan), day, today)

  spec missing = planned.need(plan, day, grocery.food.id) - used_on(grocery.supply.lots, day)
  claim missing == 0 or any warning in shown {
    warning is :runs_short(lack) and lack.food == grocery.food and lack.amount == missing
  }

  prove grocery.supply.demands[day].day == day
}

// No dinner uses food before it's bought, after its date, or when it has been open too long.
pub proof fn foods_are_used_in_time(plan: Plan, grocery: Grocery, lot: Lot, use: Use) {
  require Forecast.of(plan) returns _ and Forecast.of(plan).groceries.has(grocery)
  require grocery.supply.lots.has(lot) and lot.uses.has(use)
  claim if lot.origin.trip() is some(trip) { trip <= use.day }
  claim if lot.is_fresh_on(use.day) { is_fresh_enough(lot, grocery.food, use.day) }

  // Frozen food serves from the day after it's frozen through its date, and once it's thawed, it
  // keeps as if it were open.
  claim if not lot.is_fresh_on(use.day) {
    lot.freezing is some(frozen)
      and frozen.on < use.day
      and use.day
        <= (if lot.storage == :frozen and lot.origin.trip() is none {
          lot.use_by
        } else {
          frozen.on + (grocery.food.keeps_frozen else grocery.food.keeps_sealed)
        })
      and frozen.thawed_for is some(day)
      and 0 <= use.day - day <= grocery.food.keeps_opened
  }
}

// It's within its date, its time from being bought, and its time from being opened.
spec fn is_fresh_enough(lot: Lot, food: Food, day: Int) -> Bool {
  day <= lot.use_by
    and (day - (lot.origin.bought_on() else day) <= food.keeps_sealed)
    and (lot.origin == :open_at_home
      or every use in lot.uses { day - use.day <= food.keeps_opened })
}

// Groceries are frozen as they're bought, or else on a day when they're at home and good. What came
// into the week frozen or thawed isn't frozen in it, and `Lot.freeze` claims that nothing else is
// frozen twice.
pub proof fn foods_are_frozen_while_good(plan: Plan, grocery: Grocery, lot: Lot, frozen: Freezing) {
  require Forecast.of(plan) returns _ and Forecast.of(plan).groceries.has(grocery)
  require grocery.supply.lots.has(lot) and lot.freezing == frozen
  claim match lot.storage {
    :fresh => (lot.origin.bought_on() else frozen.on) <= frozen.on
      and is_fresh_enough(lot, grocery.food, frozen.on)
    :frozen => if lot.origin.bought_on() is some(day) { frozen.on == day } else { frozen.on < 0 }
    :thawed => false
  }
}

// Whatever this week freezes has a note, on the night that it's frozen, or on the first if that's
// before the week. Only what was under At home in the freezer has none.
pub proof fn frozen_foods_have_notes(plan: Plan, forecast: Forecast, grocery: Grocery, lot: Lot) {
  require Forecast.of(plan) returns _ and forecast == Forecast.of(plan)
  require forecast.groceries.has(grocery) and grocery.supply.lots.has(lot)
  require lot.storage != :frozen or lot.origin.trip() is not none
  claim if lot.freezing is some(frozen) { frozen.on < 7 }
  claim every night: Day {
    if lot.freezing is some(frozen)
        and night == max(0, frozen.on)
        and bought_to_freeze(forecast, night) returns bought
        and rescued_on(plan, forecast, night) returns rescued {
      any load in if lot.storage == :frozen { bought } else { rescued } {
        load.food == grocery.food and load.day == frozen.on and load.lots.has(lot)
      }
    }
  }
}

// No dinner uses frozen food without a reminder to thaw it, on the night before the dinner that
// it's thawed for, or else on the first.
pub proof fn frozen_foods_have_reminders(
  plan: Plan,
  forecast: Forecast,
  grocery: Grocery,
  lot: Lot,
  use: Use,
) {
  require Forecast.of(plan) returns _ and forecast == Forecast.of(plan)
  require forecast.groceries.has(grocery) and grocery.supply.lots.has(lot)
  require lot.uses.has(use) and not lot.is_fresh_on(use.day)
  claim lot.freezing?.thawed_for is some(day) and day <= use.day
  claim every day: Day, night: Day {
    if lot.freezing?.thawed_for == day
        and night == max(0, day - 1)
        and thawings_on(forecast, night) returns reminders {
      any it in reminders {
        it.food == grocery.food and it.day == day and it.lots.has(lot)
      }
    }
  }
}

// `week_after` claims that portions are carried over with their dish, their day of cooking and
// their place in the fridge or the freezer. So they go off on just the date that they would have.
pub proof fn leftovers_keep_no_longer_next_week(
  plan: Plan,
  days: Int,
  next: Plan,
  batch: Batch,
  stash: Stash,
) {
  require 7 <= days <= plan.day_of(last_date)
  require week_after(plan, days) returns _ and next == week_after(plan, days)
  require planned.batches(plan, 7).has(batch)
  require stash.recipe == batch.dish and stash.is_frozen == batch.is_frozen
  require planned.days_until(plan, stash.cooked_on) == batch.cooked_on
  claim planned.stashed(next, stash) is some(again)
    and last_good_day(again) + days == last_good_day(batch)

  prove (any tub in plan.stash { planned.stashed(plan, tub) == batch })
    or any day in 0..7 { planned.cooked(plan, day) == batch }
}
