// The changes that are offered to put a warning right.
import ./cookbook { Scale }
import ./days { Day }
import ./forecast { Forecast }
import ./groceries { follow }
import ./lanes { lanes_for }
import ./lots { used_during }
import ./plan { Plan }
import ./portions { Batch }
import ./servings { helpings_on }
import ./supply { Supply }
import ./to_freeze { FreezerLoad, choose_to_freeze, rescue_for }
import ./warnings { Lack, Shortfall, Warning }

// `freeze_today` is for what's left of a past night's cooking.
pub type Remedy =
  | cook_more(day: Day, scale: Scale)
  | freeze(day: Day)
  | freeze_today(cooked_on: Day)
  | shop(day: Day)
  | shop_again(day: Day, missed: Day)
  | buy_to_freeze(day: Day, food: Int, trip: Day)
  | rescue(FreezerLoad)

// The day on which the cook has to do something.
pub spec fn Remedy.done_on(self, today: Int) -> Int {
  match self {
    :cook_more(day, _) | :freeze(day) | :shop(day) | :shop_again(day, _) => day
    :freeze_today(_) => today
    :buy_to_freeze(_, _, trip) => trip
    :rescue(rescue) => rescue.day
  }
}

// The usual remedy comes first, and then any that use the freezer.
pub fn remedies_for(
  plan: Plan,
  forecast: Forecast,
  day: Day,
  warning: Warning,
  today: Int,
) -> List<Remedy> {
  claim every remedy in result { remedy.done_on(today) >= today }
  claim if usual_remedy(plan, day, warning, today) returns some(usual) { result.first() == usual }

  var remedies = List<Remedy>()
  if usual_remedy(plan, day, warning, today) is some(usual) { remedies.push(usual) }
  if warning is :runs_short(Lack { food, trip: some(trip), .. })
      and food.keeps_frozen is some(keeps)
      and today <= trip
      and day <= trip + keeps {
    remedies.push(:buy_to_freeze(day, food.id, trip))
  }

  remedies + rescues_that_help(plan, forecast, day, warning, today)
}

fn usual_remedy(plan: Plan, day: Day, warning: Warning, today: Int) -> Remedy? {
  // Nobody is asked to do something on a day that's past, or to freeze what has gone off.
  claim if result is some(remedy) { remedy.done_on(today) >= today }
  claim if result is some(:freeze_today(cooked_on)) {
    warning is :too_few(short)
      and short.cause is :past_keeping(batch)
      and batch.cooked_on == cooked_on
      and cooked_on < today <= batch.fridge_until
  }

  // A dinner that's still to come, and lacks a food, is offered a trip on its own day.
  claim if today <= day and warning is :runs_short(_) { result == Remedy.shop(day) }
  claim if today <= day and warning is :not_ticked(_, trip) {
    result == Remedy.shop_again(day, trip)
  }

  if today <= day and warning is :runs_short(_) { return Remedy.shop(day) }
  if today <= day and warning is :not_ticked(_, trip) { return Remedy.shop_again(day, trip) }
  :too_few(shortfall) = warning else return none
  match shortfall.cause {
    :past_keeping(batch) if batch.source == :dinner and today <= batch.fridge_until => if today
        <= batch.cooked_on {
      Remedy.freeze(batch.cooked_on)
    } else {
      Remedy.freeze_today(batch.cooked_on)
    }
    :used_up(batch) if batch.source == :dinner and today <= batch.cooked_on => {
      recipe = try plan.recipe(batch.dish)
      Remedy.cook_more(batch.cooked_on, try recipe.scale_for(enough_for(plan, shortfall, batch)))
    }
    else => none
  }
}

// How many portions a night's pot should make. A larger one goes first to that night's dinner, and
// then to its lunches, so what those lack has to be cooked too.
fn enough_for(plan: Plan, short: Shortfall, pot: Batch) -> Int {
  own = helpings_on(plan, pot.cooked_on).filter(helping => pot.can_feed(helping))
  wanted = own.sum(helping => helping.portions)
  has_lunches = own.any(helping => helping.serving is :lunch(_))
  match short.helping.serving {
    :lunch(_) => wanted
    :reheated | :ingredient if has_lunches => max(pot.portions, wanted) + short.missing
    else => pot.portions + short.missing
  }
}

// Each is tried on a copy of the plan.
fn rescues_that_help(
  plan: Plan,
  forecast: Forecast,
  day: Day,
  warning: Warning,
  today: Int,
) -> List<Remedy> {
  claim every remedy in result { remedy.done_on(today) >= today }

  food = match warning {
    :runs_short(lack) => lack.food
    :not_ticked(unticked, _) => unticked
    else => return []
  }

  grocery = forecast.groceries.first_where(it => it.food == food) else return []
  lanes_for(grocery).filter_map(lane => {
    rescue = try rescue_for(lane, today)
    var trial = copy plan
    choose_to_freeze(edit trial, rescue)
    does_help = lacking(follow(trial, food), day, warning) < lacking(grocery.supply, day, warning)
    if does_help { Remedy.rescue(rescue) } else { none }
  })
}

// How much of its food a warning is about.
fn lacking(supply: Supply, day: Day, warning: Warning) -> Int {
  if warning is :not_ticked(_, trip) {
    return used_during(supply.lots.filter(lot => lot.origin == :listed(trip)), day, day + 1)
  }

  supply.shortages.filter(lack => lack.day == day).sum(lack => lack.amount)
}

pub fn Remedy.apply(self, edit plan: Plan) {
  match self {
    :cook_more(day, scale) => plan.set_scale(day, scale)
    :freeze(day) | :freeze_today(day) => plan.set_freezing(day, true)
    :shop(day) => plan.nights[day].is_shopping_day = true
    :buy_to_freeze(day, food, _) => plan.set_buying_to_freeze(day, food, true)
    :rescue(rescue) => choose_to_freeze(edit plan, rescue)
    :shop_again(day, missed) => {
      date = plan.date_of(missed)
      plan.nights[day].is_shopping_day = true
      plan.nights[day].makes_up_for.push(date)
    }
  }
}
