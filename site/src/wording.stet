// How days, amounts and warnings are put into words.
import ./rules/cookbook { Food, Unit }
import ./rules/days { Day, last_day }
import ./rules/leftovers { LeftoverStep }
import ./rules/lots { Lot, used_during }
import ./rules/plan { Dinner, Plan }
import ./rules/portions { Batch }
import ./rules/remedies { Remedy }
import ./rules/thawing { Thawing }
import ./rules/to_freeze { FreezerLoad }
import ./rules/warnings { Lack, Shortfall, Warning }

const weekdays: List<Text> = [
  "Monday", "Tuesday", "Wednesday", "Thursday", "Friday", "Saturday", "Sunday",
]

const months: List<Text> = [
  "Jan", "Feb", "Mar", "Apr", "May", "Jun", "Jul", "Aug", "Sep", "Oct", "Nov", "Dec",
]

pub fn date(plan: Plan, day: Int) -> Text {
  found = plan.date_of(day)
  year = if day.abs() > 180 { ", {found.year}" } else { "" }
  "{months[found.month - 1]} {found.day}{year}"
}

// A day outside the week goes by its date, so that it isn't taken for one of the week's.
pub fn day_name(plan: Plan, day: Int) -> Text {
  if 0 <= day <= last_day { weekdays[plan.date_of(day).weekday() - 1] } else { date(plan, day) }
}

pub fn dish_name(plan: Plan, dish: Int) -> Text { plan.recipe(dish)?.name else "Unknown dish" }

pub fn dinner(plan: Plan, planned: Dinner) -> Text {
  match planned {
    :cook(cooking) => dish_name(plan, cooking.recipe)
    :leftovers(dish) => "{dish_name(plan, dish)} leftovers"
    :out => "Eating out"
  }
}

pub fn list(items: [Text]) -> Text {
  if items.size < 2 { return items.join("") }
  "{items[..items.size - 1].join(", ")} and {items[items.size - 1]}"
}

pub fn portions(count: Int) -> Text { count.with_noun("portion", "portions") }

pub fn lunches(count: Int) -> Text { count.with_noun("lunch", "lunches") }

pub fn lunches_for(plan: Plan, count: Int, day: Int) -> Text {
  "{lunches(count)} for {day_name(plan, day)}"
}

pub fn leftover_step(plan: Plan, step: LeftoverStep) -> Text {
  match step {
    :thaw(count, dish) => "Thaw {portions(count)} of {dish_name(plan, dish)}."
    :keep(count, day) => "Keep {portions(count)} for {day_name(plan, day)}."
    :freeze(count) => "Freeze {portions(count)}."
  }
}

// Writes a number of hundredths as a cook would.
pub fn number(hundredths: Int) -> Text {
  (whole, part) = (hundredths / 100, hundredths % 100)
  fraction = match part {
    0 => return whole.with_commas()
    25 => "¼"
    50 => "½"
    75 => "¾"
    else =>
      return "{whole.with_commas()}.{if part % 10 == 0 { "{part / 10}" } else { part.zero_pad(2) }}"
  }

  if whole == 0 { fraction } else { "{whole.with_commas()}{fraction}" }
}

pub fn amount(hundredths: Int, unit: Unit) -> Text {
  "{number(hundredths)} {if hundredths > 100 { unit.many } else { unit.one }}".trim()
}

// The size is in hundredths.
pub fn packages(count: Int, size: Int, food: Food) -> Text {
  if food.container == :loose { return amount(count * size, food.unit) }
  "{containers(count, food)} of {amount(size, food.unit)}"
}

fn containers(count: Int, food: Food) -> Text {
  one = food.container.name
  count.with_noun(one, if food.container is :box | :bunch { "{one}es" } else { "{one}s" })
}

// What these hold after a day's dinner, as in "2 packs and ½ lb of Ground beef".
pub fn groceries(lots: [Lot], day: Int, food: Food) -> Text {
  var counts = Map<Int, Int>(), loose = 0
  for lot in lots {
    if lot.is_open_before(day + 1) or food.container == :loose {
      loose += lot.amount - used_during([lot], 0, day + 1)
    } else {
      counts.get_or_insert(lot.size, 0) += lot.packages()
    }
  }

  var parts = counts.map((size, count) => {
    is_usual = size == food.package_size.units
    if is_usual { containers(count, food) } else { packages(count, size, food) }
  })

  if loose > 0 { parts.push(amount(loose, food.unit)) }
  "{list(parts)} {if loose > 0 and food.unit == :item { "" } else { "of " }}{food.name}"
}

// An offer always names its day. A note is on that night, unless the day is before the week.
pub fn freezing(plan: Plan, load: FreezerLoad, is_offer: Bool = false) -> Text {
  when = if is_offer or load.day < 0 { " on {day_name(plan, load.day)}" } else { "" }
  "Freeze {groceries(load.lots, load.day, load.food)}{when}"
}

pub fn thawing(plan: Plan, reminder: Thawing) -> Text {
  what = groceries(reminder.lots, reminder.day - 1, reminder.food)
  when = if reminder.day == 0 { ", on the day before" } else { "" }
  "Thaw {what} for {day_name(plan, reminder.day)}{when}"
}

// Takes a count for each size.
pub fn assorted_packages(counts: Map<Int, Int>, food: Food) -> Text {
  if food.container == :loose {
    return amount(counts.map((size, count) => count * size).sum(), food.unit)
  }

  list(counts.map((size, count) => packages(count, size, food)))
}

// What's said of one warning, and of any others that have the same remedy.
pub data Note { text: Text, warning: Warning }

// The unticked foods from one trip share a note.
pub fn notes(plan: Plan, day: Day, warnings: [Warning]) -> List<Note> {
  var found = List<Note>()
  for about in warnings {
    if about is :not_ticked(_, trip)
        and found.any(note => note.warning is :not_ticked(_, on) and on == trip) {
      continue
    }

    found.push(Note { text: warning(plan, day, about, warnings), warning: about })
  }

  found
}

fn warning(plan: Plan, day: Day, about: Warning, all: [Warning]) -> Text {
  match about {
    :too_slow(minutes) => "This takes {minutes} min, and you have {plan.nights[day].pace.label}."
    :nobody_home => "Nobody is home to eat this."
    :too_few(short) if short.helping.serving is :lunch(_) =>
      "{short.missing.with_noun("lunch is", "lunches are")} missing. {cause(plan, short)}"
    :too_few(short) => "Short by {portions(short.missing)}. {cause(plan, short)}"
    :runs_short(lack) => shortage(plan, lack)
    :still_frozen(food) => "{food.name} may still be frozen. Tick its reminder once it's thawed."
    :not_ticked(_, trip) => {
      foods: List<Text> = all.filter_map(other => {
        if other is :not_ticked(food, on) and on == trip { food.name } else { none }
      })

      "{list(foods)}: not ticked off, and {day_name(plan, trip)}'s trip is over."
    }
  }
}

fn cause(plan: Plan, short: Shortfall) -> Text {
  dish = dish_name(plan, short.helping.dish)
  match short.cause {
    :used_up(batch) if not short.helping.serving.is_left_over() =>
      "This makes only {batch.portions}."
    :used_up(batch) => "{dish} from {origin(plan, batch)} runs out."
    :past_keeping(batch) => "{dish} keeps only until {day_name(plan, batch.good_until())}."
    :not_yet_cooked(batch) => "{dish} isn't cooked until {day_name(plan, batch.cooked_on)}."
    :never_cooked => "No night cooks {dish}."
    :spoils_before_school(pot, school_day) =>
      "{dish} keeps only until {day_name(plan, pot.fridge_until)}, "
        + "and the next school day is {day_name(plan, school_day)}."
  }
}

pub fn origin(plan: Plan, batch: Batch) -> Text {
  if batch.source == :dinner { return day_name(plan, batch.cooked_on) }
  if batch.is_frozen { "the freezer" } else { "the fridge" }
}

fn shortage(plan: Plan, lack: Lack) -> Text {
  reason = match lack.trip {
    some(trip) => "It won't keep from {day_name(plan, trip)}'s trip."
    none => "There's no shopping trip by then."
  }

  "{lack.food.name}: short by {amount(lack.amount, lack.food.unit)}. {reason}"
}

pub fn remedy(plan: Plan, change: Remedy) -> Text {
  match change {
    :cook_more(day, _) => "Cook more on {day_name(plan, day)}"
    :freeze(day) => "Freeze it on {day_name(plan, day)}"
    :freeze_today(_) => "Freeze it today"
    :buy_to_freeze(_, _, trip) => "Buy it on {day_name(plan, trip)} and freeze it"
    :rescue(offer) => freezing(plan, offer, is_offer: true)
    :shop_again(day, _) if plan.nights[day].is_shopping_day =>
      "Add it to {day_name(plan, day)}'s trip"
    :shop(day) | :shop_again(day, _) => "Add a trip on {day_name(plan, day)}"
  }
}

expect [5, 25, 110, 150, 120_000].map(n => number(n)) == ["0.05", "¼", "1.1", "1½", "1,200"]
expect [amount(100, :cup), amount(125, :cup), amount(300, :item)] == ["1 cup", "1¼ cups", "3"]
