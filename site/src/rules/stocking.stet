// Turns what a plan has of one food into packages: lots for what's at home, and bags for its ticks.
import ./bags { Bag, packages_bagged }
import ./cookbook { Food }
import ./counted { stocked }
import ./days { Day }
import ./freezing { Storage, Thaw }
import ./lots { Lot, Origin }
import ./packaging { Packaging }
import ./plan { Plan, Stock, Tick }
import ./planned
import ./spans { Span }

pub spec fn starts_from_home(plan: Plan, food: Food, lots: [Lot]) -> Bool {
  every storage: Storage, size: Int?, use_by: Int {
    stocked(lots, storage, size, use_by) == planned.at_home(plan, food, storage, size, use_by)
  }
}

spec fn are_as_stocked(lots: [Lot], plan: Plan, food: Food) -> Bool {
  every lot in lots {
    lot.is_untouched() and lot.origin.trip() is none and every packaging: Packaging {
      if planned.is_packaged(plan, food, packaging) { lot.is_packed_as(packaging) }
    }
  }
}

pub fn lots_at_home(plan: Plan, food: Food, thaws: [Thaw]) -> List<Lot> {
  claim starts_from_home(plan, food, result)
  claim are_as_stocked(result, plan, food)

  var lots = List<Lot>()
  for done, stock in plan.stock {
    invariant are_as_stocked(lots, plan, food)
    invariant every storage: Storage, size: Int?, day: Int {
      stocked(lots, storage, size, day)
        == planned.amount_in(plan.stock[..done], food, storage, size, planned.first_day(plan) + day)
    }

    if stock.food == food.id { lots += lots_on_line(plan, food, stock, thaws) }
  }

  lots
}

fn lots_on_line(plan: Plan, food: Food, stock: Stock, thaws: [Thaw]) -> List<Lot> {
  proved require stock.food == food.id
  claim are_as_stocked(result, plan, food)
  claim every storage: Storage, size: Int?, day: Int {
    is_alike = stock.storage == storage and planned.days_until(plan, stock.use_by) == day
    stocked(result, storage, size, day)
      == if is_alike { planned.held(stock, food, size) } else { 0 }
  }

  (use_by, keeps) = (plan.day_of(stock.use_by), food.keeps_opened)
  span = Span { food: food.id, source: :home(stock.id), first: 0, count: 1 }
  match stock.holding {
    :opened(left) => [
      Lot(
        :open_at_home,
        left.units,
        use_by,
        keeps,
        storage: stock.storage,
        span: span,
        thaws: thaws,
      ),
    ]
    :sealed(count) => {
      size = food.owned_size(stock.size).units
      List.filled_by(count, first => {
        numbered = Span { ..span, first }
        Lot(
          :sealed_at_home,
          size,
          use_by,
          keeps,
          storage: stock.storage,
          span: numbered,
          thaws: thaws,
        )
      })
    }
  }
}

spec fn are_as_bought(bags: [Bag], plan: Plan, food: Food) -> Bool {
  every bag in bags {
    bag.sample.is_untouched() and every packaging: Packaging, made_up_on: [Day?; 7] {
      if planned.is_packaged(plan, food, packaging) { bag.sample.is_kept_as(packaging, made_up_on) }
    }
  }
}

pub fn bags_of(plan: Plan, food: Food, thaws: [Thaw]) -> List<Bag> {
  claim are_as_bought(result, plan, food)
  claim every origin: Origin, storage: Storage, size: Int {
    packages_bagged(result, origin, storage, size)
      == planned.ticked(plan, food, origin, storage, size)
  }

  var bags = List<Bag>()
  for trip, night in plan.nights {
    invariant every origin: Origin, storage: Storage, size: Int {
      is_done = origin.trip() is some(on) and on < trip
      packages_bagged(bags, origin, storage, size)
        == if is_done { planned.ticked(plan, food, origin, storage, size) } else { 0 }
    }

    if night.is_shopping_day { bags += bags_from(plan, food, trip, thaws) }
  }

  bags
}

fn bags_from(plan: Plan, food: Food, trip: Day, thaws: [Thaw]) -> List<Bag> {
  proved require plan.nights[trip].is_shopping_day
  claim are_as_bought(result, plan, food)
  claim every origin: Origin, storage: Storage, size: Int {
    packages_bagged(result, origin, storage, size)
      == if origin.trip() == trip { planned.ticked(plan, food, origin, storage, size) } else { 0 }
  }

  var bags = List<Bag>()
  for at, tick in plan.nights[trip].ticks {
    invariant are_as_bought(bags, plan, food)
    invariant every origin: Origin, storage: Storage, size: Int {
      packages_bagged(bags, origin, storage, size) == plan.nights[trip].ticks[..at].sum(
        done => packages_of(plan, food, trip, done, origin, storage, size)
      )
    }

    if tick.food == food.id {
      bags += bags_in(plan, food, trip, tick, plan.span_of_tick(trip, at), thaws)
    }
  }

  bags
}

spec fn packages_of(
  plan: Plan,
  food: Food,
  trip: Day,
  tick: Tick,
  origin: Origin,
  storage: Storage,
  size: Int,
) -> Int {
  is_alike = tick.food == food.id
    and origin is :ticked(on, bought_on)
    and on == trip
    and bought_on == min(
      Int(trip),
      if tick.ticked_on is some(date) { planned.days_until(plan, date) } else { trip },
    )
    and storage == (if tick.purpose == :fresh { Storage.fresh } else { Storage.frozen })
    and size == (tick.size else food.package_size).units
  if is_alike { Int(tick.packages) } else { 0 }
}

// Packages that the cook has chosen something for get a bag of their own.
fn bags_in(plan: Plan, food: Food, trip: Day, tick: Tick, whole: Span, thaws: [Thaw]) -> List<Bag> {
  proved require tick.food == food.id and whole.count == tick.packages
  claim are_as_bought(result, plan, food)
  claim every origin: Origin, storage: Storage, size: Int {
    packages_bagged(result, origin, storage, size)
      == packages_of(plan, food, trip, tick, origin, storage, size)
  }

  pieces = whole.cut_by(plan.nights.flat_map(night => night.freezes + night.thaws))
  var bags = List<Bag>()
  for at, span in pieces {
    invariant every origin: Origin, storage: Storage, size: Int {
      packages_bagged(bags, origin, storage, size)
        == if packages_of(plan, food, trip, tick, origin, storage, size) > 0 {
          pieces[..at].sum(piece => piece.count)
        } else {
          0
        }
    }

    bags.push(Bag(sample_of(plan, food, trip, tick, span, thaws), span.count))
  }

  bags
}

fn sample_of(plan: Plan, food: Food, trip: Day, tick: Tick, span: Span, thaws: [Thaw]) -> Lot {
  bought_on = plan.bought_on(trip, tick)
  Lot(
    :ticked(trip, bought_on),
    food.owned_size(tick.size).units,
    bought_on + food.keeps(tick.is_to_freeze()),
    food.keeps_opened,
    storage: if tick.is_to_freeze() { :frozen } else { :fresh },
    held_until: plan.held_until(trip, tick, food),
    span: span,
    thaws: thaws,
  )
}
