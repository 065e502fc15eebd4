// Generated weeks in the small kitchen, and a plain fridge to compare them with.
import ./cookbook { Amount, Hundredths, Scale }
import ./days { Day }
import ./freezing { Storage }
import ./kitchen { cook, january, pasta, roast, small_plan, soup }
import ./plan { Holding, Plan, Stash, Stock, Tick }

// Food is counted in spoons, each of which is this many hundredths of its unit.
pub const spoon = 25

type Spoons = Int where 1 <= it <= 10
type Few = Int where 1 <= it <= 4
type Days = Int where 0 <= it <= 16
type NearDay = Int where -4 <= it <= 16

pub table Dish | id: Int | chicken: Int | cream: Int {
  roast        | roast   | 4            | 0
  soup         | soup    | 0            | 2
  pasta        | pasta   | 0            | 6
}

pub type Choice = nothing | cook(Dish, Scale, freezes: Bool) | reheat(Dish)
pub data Evening { shops: Bool, choice: Choice }

// With no size, they have their food's, as packages that an earlier version saved do.
pub data Packs { count: Few, size: Spoons? }

fn Packs.amount(self) -> Amount? { Hundredths.units(spoon * try @size) }

pub type Shelved = open(Spoons, use_by: NearDay, Storage) | sealed(Packs, use_by: NearDay, Storage)
type Shelf = List<Shelved> where it.size <= 4
pub data Ticked { packs: Packs, on: NearDay? }
type Ticks = List<Ticked> where it.size <= 2

// All about one food. `ticks` has the packages that were ticked off on each day.
pub data Larder {
  size: Spoons,
  keeps_sealed: Days,
  keeps_opened: Days,
  shelf: Shelf,
  ticks: [Ticks; 7],
}

pub fn Larder.size_of(self, packs: Packs) -> Int { packs.size else @size }

pub data Tub { dish: Dish, portions: Few, cooked_on: NearDay, is_frozen: Bool }

// The larders are the chicken's and the cream's.
pub data Week { evenings: [Evening; 7], larders: [Larder; 2], tubs: [Tub?; 3], dishes_keep: Days }

pub fn Week.plan(self) -> Plan {
  var plan = small_plan()
  for edit recipe in plan.recipes { recipe.keeps = @dishes_keep }
  for day, evening in @evenings {
    plan.nights[day].is_shopping_day = evening.shops
    plan.nights[day].dinner = match evening.choice {
      :nothing => none
      :cook(dish, scale, freezes) => cook(dish.id, scale: scale, freezes_rest: freezes)
      :reheat(dish) => :leftovers(dish.id)
    }
  }

  for at, larder in @larders { stock_up(edit plan, at, larder) }
  for slot in @tubs {
    Tub { dish, portions, cooked_on, is_frozen } = slot else continue
    (id, date) = (plan.new_id(), january(11 + cooked_on))
    plan.stash.push(Stash { id, recipe: dish.id, portions, cooked_on: date, is_frozen })
  }

  plan
}

fn stock_up(edit plan: Plan, at: Size, larder: Larder) {
  food = plan.foods[at].id
  plan.foods[at].package_size = Hundredths.units(larder.size * spoon)
  plan.foods[at].keeps_sealed = larder.keeps_sealed
  plan.foods[at].keeps_opened = larder.keeps_opened
  for day, ticked in larder.ticks {
    for tick in ticked {
      (packages, ticked_on) = (tick.packs.count, tick.on.map(on => plan.date_of(on)))
      plan.nights[day].ticks.push(Tick { food, packages, size: tick.packs.amount(), ticked_on })
    }
  }

  for shelved in larder.shelf {
    (holding, size, use_by, storage): (Holding, Amount?, Int, Storage) = match shelved {
      :open(spoons, day, kept) => (Holding.opened(Hundredths.units(spoons * spoon)), none, day, kept)
      :sealed(packs, day, kept) => (Holding.sealed(packs.count), packs.amount(), day, kept)
    }

    plan.stock.push(Stock { id: plan.new_id(), food, holding, use_by: january(11 + use_by), size, storage })
  }
}

// A spoonful that's open, a package that's sealed, or a remainder that's frozen.
pub data Item {
  good_until: Int,
  is_sealed: Bool,
  spoons: Int = 1,
  trip: Int? = none,
  is_listed: Bool = false,
  storage: Storage = :fresh,
}

fn Item.spoonfuls(self) -> List<Item> { List.filled(@spoons, Item { ..self, is_sealed: false, spoons: 1 }) }

// What happened on one day. `older` is the part of what's used that its own trip didn't buy.
// `opened` has the size of each package from that day's trip that the trip's own nights open, and
// `opened_later` has the night and the size of each that's opened after those.
pub data Record {
  needed: Int = 0,
  older: Int = 0,
  short: Int = 0,
  listed: Int = 0,
  extra: Int = 0,
  unticked_from: List<Int> = [],  // The trips whose unticked packages it used.
  opened: List<Int> = [],
  opened_later: List<(Day, Int)> = [],
}

// `ticked` has what the last trip ticked off, which waits until there's nothing else.
pub data Fridge {
  items: List<Item> = [],
  ticked: List<Item> = [],
  freezer: List<Item> = [],
  days: List<Record> = List.filled(7, Record {}),
}

// Lives through the week a spoonful at a time, with none of the code that it checks.
pub fn Week.fridge(self, at: Size) -> Fridge {
  larder = @larders[at]
  var fridge = Fridge {}, trip: Int? = none
  for shelved in larder.shelf {
    match shelved {
      :open(spoons, good_until, storage) => fridge.put(Item { good_until, is_sealed: false, spoons, storage })
      :sealed(packs, good_until, storage) => for _ in 0..packs.count {
        fridge.put(Item { good_until, is_sealed: true, spoons: larder.size_of(packs), storage })
      }
    }
  }

  for day, evening in @evenings {
    if evening.shops {
      fridge.unpack_extras(trip)
      fridge.bring_home(larder, day)
      trip = day
    }

    :cook(dish, scale, _) = evening.choice else continue
    for _ in 0..[dish.chicken, dish.cream][at] * scale.halves / 2 {
      fridge.take_a_spoon(larder, day, trip)
    }
  }

  fridge.unpack_extras(trip)
  fridge
}

fn Fridge.put(edit self, item: Item) {
  if item.storage == :frozen {
    @freezer.push(item)
  } else if item.is_sealed {
    @items.push(item)
  } else {
    @items += item.spoonfuls()
  }
}

// Takes one package out of the freezer, if any is good.
fn Fridge.thaw(edit self, larder: Larder, day: Day) {
  @freezer.sort_by(item => (item.good_until, item.is_sealed, item.spoons))
  item = @freezer.remove(@freezer.find_where(item => item.good_until >= day) else return)
  @put(Item { ..item, good_until: min(item.good_until, day + larder.keeps_opened), storage: :thawed })
}

// All that's left, with what's open in spoonfuls.
pub fn Fridge.contents(self) -> List<Item> {
  @items + @freezer.flat_map(item => if item.is_sealed { List.filled(1, item) } else { item.spoonfuls() })
}

fn Fridge.bring_home(edit self, larder: Larder, trip: Int) {
  for ticked in larder.ticks[trip] {
    (packs, bought_on) = (ticked.packs, min(trip, ticked.on else trip))
    (good_until, spoons) = (bought_on + larder.keeps_sealed, larder.size_of(packs))
    @ticked += List.filled(packs.count, Item { good_until, is_sealed: true, spoons, trip })
  }

  @ticked.sort_by(item => item.good_until)
}

fn Fridge.buy(edit self, larder: Larder, trip: Int) {
  good_until = trip + larder.keeps_sealed
  @items.push(Item { good_until, is_sealed: true, spoons: larder.size, trip, is_listed: true })
  @days[trip].listed += 1
}

fn Fridge.unpack_extras(edit self, last_trip: Int?) {
  @days[last_trip else return].extra = @ticked.size
  @items += replace(edit @ticked, [])
}

fn Fridge.take_a_spoon(edit self, larder: Larder, day: Day, trip: Int?) {
  @days[day].needed += 1
  @items.retain(item => item.good_until >= day)
  if @items.is_empty() and @ticked.find_where(item => item.good_until >= day) is some(at) {
    @items.push(@ticked.remove(at))
  }

  if @items.is_empty() { @thaw(larder, day) }
  if @items.is_empty() and trip is some(on) and day - on <= larder.keeps_sealed { @buy(larder, on) }
  if @items.is_empty() {
    @days[day].short += 1
    return
  }

  @items.sort_by(item => (item.good_until, item.is_sealed, item.storage != :thawed))
  first = @items.remove(0)
  if first.trip != trip { @days[day].older += 1 }
  if first.is_listed and first.trip is some(on) { @days[day].unticked_from.push(on) }

  // What was ticked off too early for a dinner is thrown out, and isn't counted as an extra.
  if first.trip == trip { @ticked.retain(item => item.good_until >= day) }
  if first.is_sealed {
    if first.trip is some(on) {
      // A package is extra only if no dinner opens it all week.
      if trip == on {
        @days[on].opened.push(first.spoons)
      } else {
        @days[on].extra -= 1
        @days[on].opened_later.push((day, first.spoons))
      }
    }

    good_until = min(first.good_until, day + larder.keeps_opened)
    @items += List.filled(first.spoons - 1, Item {
      ..first,
      good_until,
      is_sealed: false,
      spoons: 1,
    })
  }
}
