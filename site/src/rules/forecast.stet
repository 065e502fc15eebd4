// Plays a plan through, night by night, to see what becomes of the food.
import ./bags { Bag, packages_bagged }
import ./cookbook { Food }
import ./counted { packages_listed, packages_unpacked, stocked }
import ./days { Day, last_day, week_length }
import ./freezing { Storage, Thaw }
import ./lots { Lot, Origin }
import ./packaging { PackageSize, Packaging }
import ./plan { Plan, Stock, Tick }
import ./planned
import ./portions { Batch, Helping, Ledger, Serving, is_rightly_left, serve }
import ./spans { Span }
import ./supply { Supply }

pub data Grocery { food: Food, supply: Supply }
pub data Forecast { ledger: Ledger, groceries: List<Grocery> }

pub spec fn Grocery.listed_on(self, trip: Int, to_freeze: Bool) -> Int {
  packages_listed(@supply.lots, trip, to_freeze, @supply.packaging)
}

pub fn Forecast.of(plan: Plan) -> Forecast {
  claim serves(plan, result.ledger)
  claim result.groceries.map(grocery => grocery.food) == plan.foods
  claim every grocery in result.groceries { supplies(plan, grocery.food, grocery.supply) }

  var batches = stashed_batches(plan), helpings = List<Helping>()
  for day in 0..week_length {
    invariant batches == planned.batches(plan, day)
    invariant every helping: Helping {
      helpings.has(helping) == (helping.day < day and planned.calls_for(plan, helping))
    }

    invariant planned.are_in_order(helpings)

    if batch_on(plan, day) is some(batch) { batches.push(batch) }
    helpings += helpings_on(plan, day)
  }

  Forecast {
    ledger: serve(batches, helpings, last_day),
    groceries: plan.foods.map(food => Grocery { food, supply: follow(plan, food) }),
  }
}

// The ledger has just the plan's batches and helpings, and serves each helping as far as it can.
spec fn serves(plan: Plan, ledger: Ledger) -> Bool {
  is_permutation(ledger.batches, planned.batches(plan, 7))
    and (every helping: Helping {
      ledger.helpings.has(helping) == planned.calls_for(plan, helping)
    })
    and planned.are_in_order(ledger.helpings)
    and (every at, helping in ledger.helpings {
      ledger.served(at) == helping.portions
        or (ledger.served(at) < helping.portions and ledger.had_nothing_for(at))
    })
    and every portion in ledger.portions {
      is_rightly_left(portion, ledger.batches[portion.batch], 6)
    }
}

fn stashed_batches(plan: Plan) -> List<Batch> {
  claim result == plan.stash.filter_map(stash => planned.stashed(plan, stash))

  plan.stash.filter_map(stash => {
    cooked_on = plan.day_of(stash.cooked_on)
    Batch {
      source: :home(stash.id),
      dish: stash.recipe,
      portions: stash.portions,
      cooked_on,
      fridge_until: cooked_on + (try plan.recipe(stash.recipe)).keeps,
      is_frozen: stash.is_frozen,
    }
  })
}

fn batch_on(plan: Plan, day: Day) -> Batch? {
  claim result == planned.cooked(plan, day)

  some(:cook(cooking)) = plan.nights[day].dinner else return none
  recipe = try plan.recipe(cooking.recipe)
  Batch {
    source: :dinner,
    dish: recipe.id,
    portions: cooking.scale.makes(recipe.portions),
    cooked_on: day,
    fridge_until: day + recipe.keeps,
    is_frozen: cooking.freezes_rest,
  }
}

pub fn helpings_on(plan: Plan, day: Day) -> List<Helping> {
  claim every helping: Helping {
    result.has(helping) == (helping.day == day and planned.calls_for(plan, helping))
  }

  claim planned.are_in_order(result)

  diners = plan.diners(day)
  match plan.nights[day].dinner {
    some(:leftovers(dish)) => [Helping { day, dish, portions: diners, serving: :reheated }]
    some(:cook(cooking)) => {
      var helpings = List<Helping>()
      if plan.recipe(cooking.recipe)?.base is some(base) {
        needed = cooking.scale.takes(base.portions)
        helpings.push(Helping { day, dish: base.recipe, portions: needed, serving: :ingredient })
      }

      helpings.push(Helping { day, dish: cooking.recipe, portions: diners, serving: :fresh })
      if cooking.lunches > 0 {
        serving = Serving.lunch(plan.next_school_day(day))
        helpings.push(Helping { day, dish: cooking.recipe, portions: cooking.lunches, serving })
      }

      helpings
    }
    else => []
  }
}

// The supply starts from just what's at home, has each night's need of the food put to it, and
// holds just what each trip has to buy or has ticked off.
pub spec fn supplies(plan: Plan, food: Food, held: Supply) -> Bool {
  planned.is_packaged(plan, food, held.packaging)
    and starts_from_home(plan, food, held.lots)
    and has_the_ticks(plan, food, held, 7)
    and (every trip in 0..7 { held.made_up_on[trip] == plan.made_up_on(trip) })
    and held.demands.size == 7
    and has_the_needs(plan, food, held)
    and lists_the_rest(held)
}

spec fn starts_from_home(plan: Plan, food: Food, lots: [Lot]) -> Bool {
  every storage: Storage, size: Int?, use_by: Int {
    stocked(lots, storage, size, use_by) == planned.at_home(plan, food, storage, size, use_by)
  }
}

spec fn has_the_needs(plan: Plan, food: Food, held: Supply) -> Bool {
  every at, demand in held.demands {
    demand.day == at
      and demand.need == planned.need(plan, demand.day, food.id)
      and demand.trip == (plan.last_trip(demand.day) else -1)
      and demand.may_freeze == planned.may_freeze(plan, demand.day, food.id)
  }
}

// It has just the plan's ticks. Once a trip's nights are over, each kind of package that it ticked
// off is followed, or else at least 99 of them are.
spec fn has_the_ticks(plan: Plan, food: Food, held: Supply, current: Int) -> Bool {
  every origin: Origin, storage: Storage, size: Int {
    ticked = planned.ticked(plan, food, origin, storage, size)
    held.packages_ticked(origin, storage, size) == ticked
      and if origin.trip() is some(trip) and trip < current {
        packages_unpacked(held.lots, origin, storage, size) >= min(ticked, 99)
      }
  }
}

spec fn lists_the_rest(held: Supply) -> Bool {
  every trip: Day, to_freeze: Bool {
    packages_listed(held.lots, trip, to_freeze, held.packaging)
      == held.packages_needed(trip, to_freeze)
  }
}

fn packaging_of(plan: Plan, food: Food) -> Packaging {
  claim planned.is_packaged(plan, food, result)

  Packaging {
    size: food.package_size.units,
    keeps_sealed: food.keeps_sealed,
    keeps_opened: food.keeps_opened,
    keeps_frozen: food.keeps_frozen,
    daily_sizes: daily_sizes(plan, food),
  }
}

fn daily_sizes(plan: Plan, food: Food) -> [PackageSize; 7]? {
  claim every day in 0..7 {
    (result?.get(day) else food.package_size.units) == planned.size_on(plan, food, day)
  }

  // Most foods haven't changed since the week began, and every offer follows them all again.
  if plan.earlier_size(food.id, 0) is none { return none }
  var sizes: [PackageSize; 7] = [food.package_size.units; 7]
  for day in 0..week_length {
    sizes[day] = (plan.earlier_size(food.id, day) else food.package_size).units
  }

  sizes
}

pub fn follow(plan: Plan, food: Food) -> Supply {
  claim supplies(plan, food, result)

  packaging = packaging_of(plan, food)
  var made_up_on: [Day?; 7] = [none; 7]
  for trip in 0..week_length { made_up_on[trip] = plan.made_up_on(trip) }

  thaws = thaws_of(plan, food)
  var held = Supply(
    packaging,
    lots_at_home(plan, food, packaging, thaws),
    bags: bags_of(plan, food, thaws),
    made_up_on: made_up_on,
  )
  for day in 0..week_length {
    invariant held.packaging == packaging
      and held.made_up_on == made_up_on
      and held.demands.size == day
    invariant starts_from_home(plan, food, held.lots)

    // The nights so far are provided for, and only the current trip has yet to get its surplus.
    invariant has_the_needs(plan, food, held)
    invariant day == 7 or held.is_ready_for(day, current_trip(plan, day))
    invariant has_the_ticks(plan, food, held, current_trip(plan, day))
    invariant lists_the_rest(held)

    trip = plan.last_trip(day)
    need = need_on(plan, day, food.id)
    next = if need > 0 and trip is some(on) { next_to_list(plan, food, held, on) } else { none }
    held.provide(day, need, trip, may_freeze: plan.buys_to_freeze(day, food.id), next: next)

    // What a trip has to spare is only known once the last of its dinners is provided for.
    is_last_dinner = day == last_day or plan.nights[day + 1].is_shopping_day
    if is_last_dinner and trip is some(on) { held.keep_surplus(on) }
    prove lists_the_rest(held)
    if not plan.nights[day].freezes.is_empty() { held.freeze(day, plan.nights[day].freezes, thaws) }
  }

  held
}

fn thaws_of(plan: Plan, food: Food) -> List<Thaw> {
  var thaws = List<Thaw>()
  for day, night in plan.nights {
    for span in night.thaws {
      if span.food == food.id {
        thaws.push(Thaw { span, day, is_wanted: need_on(plan, day, food.id) > 0 })
      }
    }
  }

  thaws
}

fn next_to_list(plan: Plan, food: Food, held: Supply, trip: Day) -> Span {
  after_ticks = plan.next_on_line(trip, plan.nights[trip].ticks.size, food.id, :fresh)
  Span { ..after_ticks, first: after_ticks.first + held.left_to_buy(trip) }
}

// The trips before this day are over, and their surplus has been taken in.
spec fn current_trip(plan: Plan, day: Int) -> Int {
  if 0 <= day < 7 { plan.last_trip(day) else -1 } else { 7 }
}

fn need_on(plan: Plan, day: Day, food: Int) -> Size {
  claim result == planned.need(plan, day, food)

  some(:cook(cooking)) = plan.nights[day].dinner else return 0
  cooking.scale.takes(plan.recipe(cooking.recipe)?.amount_of(food) else 0)
}

fn lots_at_home(plan: Plan, food: Food, packaging: Packaging, thaws: [Thaw]) -> List<Lot> {
  claim starts_from_home(plan, food, result)
  claim every lot in result {
    lot.is_packed_as(packaging) and lot.is_untouched() and lot.origin.trip() is none
  }

  var lots = List<Lot>()
  for done, stock in plan.stock {
    invariant every lot in lots {
      lot.is_packed_as(packaging) and lot.is_untouched() and lot.origin.trip() is none
    }

    invariant every storage: Storage, size: Int?, day: Int {
      stocked(lots, storage, size, day)
        == planned.amount_in(plan.stock[..done], food, storage, size, planned.first_day(plan) + day)
    }

    if stock.food == food.id { lots += lots_on_line(plan, food, packaging, stock, thaws) }
  }

  lots
}

fn lots_on_line(
  plan: Plan,
  food: Food,
  packaging: Packaging,
  stock: Stock,
  thaws: [Thaw],
) -> List<Lot> {
  proved require stock.food == food.id
  claim every lot in result {
    lot.is_packed_as(packaging) and lot.is_untouched() and lot.origin.trip() is none
  }

  claim every storage: Storage, size: Int?, day: Int {
    is_alike = stock.storage == storage and planned.days_until(plan, stock.use_by) == day
    stocked(result, storage, size, day)
      == if is_alike { planned.held(stock, food, size) } else { 0 }
  }

  use_by = plan.day_of(stock.use_by)
  span = Span { food: food.id, source: :home(stock.id), first: 0, count: 1 }
  match stock.holding {
    :opened(amount) => List.filled(
      1,
      Lot(
        :open_at_home,
        amount.units,
        use_by,
        packaging,
        storage: stock.storage,
        span: span,
        thaws: thaws,
      ),
    )
    :sealed(count) => {
      own = Packaging { ..packaging, size: stock.package_size(food).units }
      List.filled_by(
        count,
        first => Lot(
          :sealed_at_home,
          own.size,
          use_by,
          own,
          storage: stock.storage,
          span: Span { ..span, first },
          thaws: thaws,
        ),
      )
    }
  }
}

spec fn are_as_bought(bags: [Bag], plan: Plan, food: Food) -> Bool {
  every bag in bags {
    bag.sample.is_untouched() and every packaging: Packaging, made_up_on: [Day?; 7] {
      if planned.is_packaged(plan, food, packaging) { bag.sample.is_kept_as(packaging, made_up_on) }
    }
  }
}

fn bags_of(plan: Plan, food: Food, thaws: [Thaw]) -> List<Bag> {
  claim are_as_bought(result, plan, food)
  claim every origin: Origin, storage: Storage, size: Int {
    packages_bagged(result, origin, storage, size)
      == planned.ticked(plan, food, origin, storage, size)
  }

  var bags = List<Bag>()
  for trip, night in plan.nights {
    invariant every origin: Origin, storage: Storage, size: Int {
      is_done = origin.trip() is some(on) and on < trip
      packages_bagged(bags, origin, storage, size)
        == if is_done { planned.ticked(plan, food, origin, storage, size) } else { 0 }
    }

    if night.is_shopping_day { bags += bags_from(plan, food, trip, thaws) }
  }

  bags
}

fn bags_from(plan: Plan, food: Food, trip: Day, thaws: [Thaw]) -> List<Bag> {
  proved require plan.nights[trip].is_shopping_day
  claim are_as_bought(result, plan, food)
  claim every origin: Origin, storage: Storage, size: Int {
    packages_bagged(result, origin, storage, size)
      == if origin.trip() == trip { planned.ticked(plan, food, origin, storage, size) } else { 0 }
  }

  var bags = List<Bag>()
  for at, tick in plan.nights[trip].ticks {
    invariant are_as_bought(bags, plan, food)
    invariant every origin: Origin, storage: Storage, size: Int {
      packages_bagged(bags, origin, storage, size) == plan.nights[trip].ticks[..at].sum(
        done => packages_of(plan, food, trip, done, origin, storage, size)
      )
    }

    if tick.food == food.id {
      bags += bags_in(plan, food, trip, tick, plan.span_of_tick(trip, at), thaws)
    }
  }

  bags
}

spec fn packages_of(
  plan: Plan,
  food: Food,
  trip: Day,
  tick: Tick,
  origin: Origin,
  storage: Storage,
  size: Int,
) -> Int {
  is_alike = tick.food == food.id
    and origin is :ticked(on, bought_on)
    and on == trip
    and bought_on == min(
      Int(trip),
      if tick.ticked_on is some(date) { planned.days_until(plan, date) } else { trip },
    )
    and storage == (if tick.purpose == :fresh { Storage.fresh } else { Storage.frozen })
    and size == (tick.size else food.package_size).units
  if is_alike { Int(tick.packages) } else { 0 }
}

// Packages that the cook has chosen something for get a bag of their own.
fn bags_in(plan: Plan, food: Food, trip: Day, tick: Tick, whole: Span, thaws: [Thaw]) -> List<Bag> {
  proved require tick.food == food.id and whole.count == tick.packages
  claim are_as_bought(result, plan, food)
  claim every origin: Origin, storage: Storage, size: Int {
    packages_bagged(result, origin, storage, size)
      == packages_of(plan, food, trip, tick, origin, storage, size)
  }

  pieces = whole.cut_by(plan.nights.flat_map(night => night.freezes + night.thaws))
  var bags = List<Bag>()
  for at, span in pieces {
    invariant every origin: Origin, storage: Storage, size: Int {
      packages_bagged(bags, origin, storage, size)
        == if packages_of(plan, food, trip, tick, origin, storage, size) > 0 {
          pieces[..at].sum(piece => piece.count)
        } else {
          0
        }
    }

    bags.push(Bag(sample_of(plan, food, trip, tick, span, thaws), span.count))
  }

  bags
}

fn sample_of(plan: Plan, food: Food, trip: Day, tick: Tick, span: Span, thaws: [Thaw]) -> Lot {
  bought_on = plan.bought_on(trip, tick)
  own = Packaging { ..packaging_of(plan, food), size: tick.package_size(food).units }
  Lot(
    :ticked(trip, bought_on),
    own.size,
    bought_on + food.keeps(tick.is_to_freeze()),
    own,
    storage: if tick.is_to_freeze() { :frozen } else { :fresh },
    held_until: plan.held_until(trip, tick, food),
    span: span,
    thaws: thaws,
  )
}

// The place in the ledger of the batch that's cooked for this night's dinner.
pub fn Forecast.batch_cooked_on(self, day: Day) -> Size? {
  @ledger.batches.find_where(batch => batch.is_pot_of(day))
}

// How many portions of a dish no night eats, and would be good to reheat on this one.
pub fn Forecast.spare_portions(self, dish: Int, day: Day) -> Size {
  helping = Helping { day, dish, portions: 1, serving: :reheated }
  @ledger.portions.count(portion => {
    portion.fate is not :eaten(_) and @ledger.batches[portion.batch].can_feed(helping)
  })
}
