// Generated weeks in the small kitchen. fridge.tests has a plain fridge to compare them with.
import ./cookbook { Amount, Hundredths, Scale }
import ./days { Day }
import ./freezing { Storage }
import ./kitchen { chicken, cook, cream, date_of_day, january, pasta, roast, small_plan, soup }
import ./plan { EarlierSize, Holding, Plan, Stash, Stock, Tick }
import ./spans { Purpose, Source, Span }

// Food is counted in spoons, each of which is this many hundredths of its unit.
pub const spoon = 25

type Spoons = Int where 1 <= it <= 10
type Few = Int where 1 <= it <= 4
type Days = Int where 0 <= it <= 16
type FrozenDays = Int where 1 <= it <= 16
type NearDay = Int where -4 <= it <= 16

pub table Dish | id: Int | chicken: Int | cream: Int {
  roast        | roast   | 4            | 0
  soup         | soup    | 0            | 2
  pasta        | pasta   | 0            | 6
}

pub type Choice = nothing | cook(Dish, Scale, freezes: Bool, buys_to_freeze: Bool) | reheat(Dish)
pub data Evening { shops: Bool, choice: Choice, lunches: Few? }

// With no size, they have their food's, as packages that an earlier version saved do.
pub data Packs { count: Few, size: Spoons? }

fn Packs.amount(self) -> Amount? { Hundredths.units(spoon * try @size) }

pub type Shelved = open(Spoons, use_by: NearDay, Storage) | sealed(Packs, use_by: NearDay, Storage)
type Shelf = List<Shelved> where it.size <= 4
pub data Ticked { packs: Packs, on: NearDay?, to_freeze: Bool }
type Ticks = List<Ticked> where it.size <= 2

pub type Number = Int where 0 <= it <= 2
pub type Line = shelf(Number) | fresh(trip: Day) | to_freeze(trip: Day)

// So many of a line's packages, which the cook chose something for on a night.
pub data Chosen { night: Day, line: Line, first: Number, count: Few }
type Choices = List<Chosen> where it.size <= 4

pub data Resized { from: Spoons, on: Day }

// All about one food. `ticks` has the packages that were ticked off on each day.
pub data Larder {
  size: Spoons,
  resized: Resized?,
  keeps_sealed: Days,
  keeps_opened: Days,
  keeps_frozen: FrozenDays?,
  shelf: Shelf,
  ticks: [Ticks; 7],
  freezes: Choices,
  thaws: Choices,
}

pub fn Larder.size_of(self, packs: Packs) -> Int { packs.size else @size }

pub fn Larder.size_on(self, trip: Day) -> Int {
  if @resized is some(it) and trip < it.on { it.from } else { @size }
}

pub data Tub { dish: Dish, portions: Few, cooked_on: NearDay, is_frozen: Bool }

pub fn Larder.keeps(self, ticked: Ticked) -> Int {
  if ticked.to_freeze { @keeps_frozen else @keeps_sealed } else { @keeps_sealed }
}

// The larders are the chicken's and the cream's.
pub data Week { evenings: [Evening; 7], larders: [Larder; 2], tubs: [Tub?; 3], dishes_keep: Days }

pub fn Week.plan(self) -> Plan {
  var plan = small_plan()
  for edit recipe in plan.recipes { recipe.keeps = @dishes_keep }
  for day, evening in @evenings {
    plan.nights[day].is_shopping_day = evening.shops
    plan.nights[day].dinner = match evening.choice {
      :nothing => none
      :cook(dish, scale, freezes, _) => cook(dish.id, scale: scale, freezes_rest: freezes)
      :reheat(dish) => :leftovers(dish.id)
    }

    if evening.lunches is some(count) { plan.set_lunches(day, count) }
    if evening.choice is :cook(_, _, _, true) {
      for food in [chicken, cream] { plan.set_buying_to_freeze(day, food, true) }
    }
  }

  for at, larder in @larders { stock_up(edit plan, at, larder) }
  for slot in @tubs {
    Tub { dish, portions, cooked_on, is_frozen } = slot else continue
    (id, date) = (plan.new_id(), date_of_day(cooked_on))
    plan.stash.push(Stash { id, recipe: dish.id, portions, cooked_on: date, is_frozen })
  }

  plan
}

fn stock_up(edit plan: Plan, at: Size, larder: Larder) {
  food = plan.foods[at].id
  plan.foods[at].package_size = Hundredths.units(larder.size * spoon)
  plan.foods[at].keeps_sealed = larder.keeps_sealed
  plan.foods[at].keeps_opened = larder.keeps_opened
  plan.foods[at].keeps_frozen = larder.keeps_frozen
  if larder.resized is some(Resized { from, on }) {
    size = Hundredths.units(from * spoon)
    plan.earlier_sizes.push(EarlierSize { food, size, changed_on: date_of_day(on) })
  }

  for day, ticked in larder.ticks {
    for tick in ticked {
      (packages, ticked_on) = (tick.packs.count, tick.on.map(on => plan.date_of(on)))
      purpose: Purpose = if tick.to_freeze { :to_freeze } else { :fresh }
      plan.nights[day].ticks.push(Tick {
        food,
        packages,
        size: tick.packs.amount(),
        ticked_on,
        purpose,
      })
    }
  }

  for chosen in larder.freezes {
    plan.nights[chosen.night].freezes.push(span_of(plan, food, chosen))
  }

  for chosen in larder.thaws {
    plan.nights[chosen.night].thaws.push(span_of(plan, food, chosen))
  }

  for shelved in larder.shelf {
    (holding, size, use_by, storage): (Holding, Amount?, Int, Storage) = match shelved {
      :open(spoons, day, kept) =>
        (Holding.opened(Hundredths.units(spoons * spoon)), none, day, kept)
      :sealed(packs, day, kept) => (Holding.sealed(packs.count), packs.amount(), day, kept)
    }

    plan.stock.push(Stock {
      id: plan.new_id(),
      food,
      holding,
      use_by: date_of_day(use_by),
      size,
      storage,
    })
  }
}

// The shelf's lines get the plan's next ids.
fn span_of(plan: Plan, food: Int, chosen: Chosen) -> Span {
  source: Source = match chosen.line {
    :shelf(at) => :home(plan.next_id + at)
    :fresh(trip) => :trip(date_of_day(trip), :fresh)
    :to_freeze(trip) => :trip(date_of_day(trip), :to_freeze)
  }

  Span { food, source, first: chosen.first, count: chosen.count }
}

// Generated weeks seldom use the freezer. In these it's always there, food spoils soon, most
// choices name a line that exists, and the first night has a trip.
pub fn Week.with_more_freezing(self) -> Week {
  var week = copy self
  week.evenings[0].shops = true
  for edit larder in week.larders {
    larder.keeps_sealed %= 4
    larder.keeps_opened %= 4
    larder.keeps_frozen = larder.keeps_frozen else 16
    for edit chosen in larder.freezes {
      chosen.first /= 2
      if chosen.line is :fresh(trip) | :to_freeze(trip) {
        chosen.line = :fresh(if week.evenings[trip].shops { trip } else { 0 })
      }
    }

    for at, chosen in copy larder.freezes {
      if at % 2 == 1 and at <= larder.thaws.size {
        larder.thaws[at - 1] = Chosen { ..chosen, night: larder.thaws[at - 1].night }
      }
    }
  }

  week
}
