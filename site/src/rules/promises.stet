// The brief's rules, proved for any plan, of the functions that the page calls.
import ./days { Day }
import ./forecast { Forecast }
import ./plan { Plan }
import ./planned
import ./portions { Batch, Helping, Ledger, suits, tally }
import ./warnings { Warning, warnings_on }

// Nobody eats a portion before it's cooked, or after its recipe's keeping time.
pub proof fn portions_are_eaten_in_time(plan: Plan, ledger: Ledger) {
  require Forecast.of(plan) returns _ and ledger == Forecast.of(plan).ledger
  claim every portion in ledger.portions {
    if portion.fate is :eaten(at) {
      is_in_time(plan, ledger.batches[portion.batch], ledger.helpings[at])
    }
  }

  prove every batch in ledger.batches {
    every helping: Helping {
      if suits(batch, helping) { is_in_time(plan, batch, helping) }
    }
  } by {
    keeps_by_its_recipe(plan, batch)
  }
}

proof fn keeps_by_its_recipe(plan: Plan, batch: Batch) {
  require planned.batches(plan, 7).has(batch)
  claim every helping: Helping {
    if suits(batch, helping) { is_in_time(plan, batch, helping) }
  }

  prove (any stash in plan.stash { planned.stashed(plan, stash) == batch })
    or any day in 0..7 { planned.cooked(plan, day) == batch }
}

// This goes by the plan's recipes and dates, and not by the keeping time that the batch was given.
spec fn is_in_time(plan: Plan, batch: Batch, helping: Helping) -> Bool {
  recipe = plan.recipe(helping.dish) else return false
  youngest = if helping.serving == :fresh { 0 } else { 1 }
  match batch.source {
    :dinner => plan.nights.get(batch.cooked_on)?.dinner is some(:cook(cooking))
      and cooking.recipe == recipe.id
      and youngest
        <= helping.day - batch.cooked_on
        <= if cooking.freezes_rest { 90 } else { recipe.keeps }
    :home(id) => any stash in plan.stash {
      age = helping.day - planned.days_until(plan, stash.cooked_on)
      stash.id == id
        and stash.recipe == recipe.id
        and 1 <= age <= if stash.is_frozen { 90 } else { recipe.keeps }
    }
  }
}

// A night gets the portions that it calls for, each of which has gone to it alone, or else it's
// warned of how many are missing.
pub proof fn dinners_are_served_or_warned_of(
  plan: Plan,
  ledger: Ledger,
  day: Day,
  helping: Helping,
  shown: [Warning],
) {
  require Forecast.of(plan) returns _ and ledger == Forecast.of(plan).ledger
  require warnings_on(plan, Forecast.of(plan), day) returns _
  require shown == warnings_on(plan, Forecast.of(plan), day)
  require helping.day == day and planned.calls_for(plan, helping)
  claim any at in 0..ledger.helpings.size {
    missing = helping.portions - ledger.portions.count(portion => portion.fate == :eaten(at))
    is_warned = any warning in shown {
      warning is :too_few(short) and short.helping == helping and short.missing == missing
    }

    ledger.helpings[at] == helping and (missing == 0 or is_warned)
  }
}

// The week's totals have every portion that the plan cooks, or has at home.
pub proof fn every_portion_is_counted(plan: Plan, ledger: Ledger) {
  require Forecast.of(plan) returns _ and ledger == Forecast.of(plan).ledger

  spec totals = tally(ledger.portions)
  claim totals.eaten + totals.frozen + totals.wasted
    == planned.batches(plan, 7).sum(batch => batch.portions)

  permutation_sum(ledger.batches, planned.batches(plan, 7), batch => batch.portions)
}
