// What a plan's nights cook, and the portions that they call for. portions.stet shares those out.
import ./days { Day, last_day, week_length }
import ./plan { Plan }
import ./planned
import ./portions { Batch, Helping, Ledger, Serving, is_rightly_left, serve }

pub fn ledger_of(plan: Plan) -> Ledger {
  claim serves(plan, result)

  var batches = stashed_batches(plan), helpings = List<Helping>()
  for day in 0..week_length {
    invariant batches == planned.batches(plan, day)
    invariant every helping: Helping {
      helpings.has(helping) == (helping.day < day and planned.calls_for(plan, helping))
    }

    invariant planned.are_in_order(helpings)

    if batch_on(plan, day) is some(batch) { batches.push(batch) }
    helpings += helpings_on(plan, day)
  }

  serve(batches, helpings, last_day)
}

// The ledger has just the plan's batches and helpings, and serves each helping as far as it can.
pub spec fn serves(plan: Plan, ledger: Ledger) -> Bool {
  is_permutation(ledger.batches, planned.batches(plan, 7))
    and (every helping: Helping {
      ledger.helpings.has(helping) == planned.calls_for(plan, helping)
    })
    and planned.are_in_order(ledger.helpings)
    and (every at, helping in ledger.helpings {
      ledger.served(at) == helping.portions
        or (ledger.served(at) < helping.portions and ledger.had_nothing_for(at))
    })
    and every portion in ledger.portions {
      is_rightly_left(portion, ledger.batches[portion.batch], 6)
    }
}

fn stashed_batches(plan: Plan) -> List<Batch> {
  claim result == plan.stash.filter_map(stash => planned.stashed(plan, stash))

  plan.stash.filter_map(stash => {
    cooked_on = plan.day_of(stash.cooked_on)
    Batch {
      source: :home(stash.id),
      dish: stash.recipe,
      portions: stash.portions,
      cooked_on,
      fridge_until: cooked_on + (try plan.recipe(stash.recipe)).keeps,
      is_frozen: stash.is_frozen,
    }
  })
}

fn batch_on(plan: Plan, day: Day) -> Batch? {
  claim result == planned.cooked(plan, day)

  some(:cook(cooking)) = plan.nights[day].dinner else return none
  recipe = try plan.recipe(cooking.recipe)
  Batch {
    source: :dinner,
    dish: recipe.id,
    portions: cooking.scale.makes(recipe.portions),
    cooked_on: day,
    fridge_until: day + recipe.keeps,
    is_frozen: cooking.freezes_rest,
  }
}

pub fn helpings_on(plan: Plan, day: Day) -> List<Helping> {
  claim every helping: Helping {
    result.has(helping) == (helping.day == day and planned.calls_for(plan, helping))
  }

  claim planned.are_in_order(result)

  diners = plan.diners(day)
  match plan.nights[day].dinner {
    some(:leftovers(dish)) => [Helping { day, dish, portions: diners, serving: :reheated }]
    some(:cook(cooking)) => {
      var helpings = List<Helping>()
      if plan.recipe(cooking.recipe)?.base is some(base) {
        needed = cooking.scale.takes(base.portions)
        helpings.push(Helping { day, dish: base.recipe, portions: needed, serving: :ingredient })
      }

      helpings.push(Helping { day, dish: cooking.recipe, portions: diners, serving: :fresh })
      if cooking.lunches > 0 {
        serving = Serving.lunch(plan.next_school_day(day))
        helpings.push(Helping { day, dish: cooking.recipe, portions: cooking.lunches, serving })
      }

      helpings
    }
    else => []
  }
}
