// Generated weeks in the small kitchen, and a plain fridge to compare them with.
import ./cookbook { Hundredths, Scale }
import ./days { Day }
import ./kitchen { cook, january, pasta, roast, small_plan, soup }
import ./plan { Holding, Plan, Stash, Stock, Tick }

// Food is counted in spoons, each of which is this many hundredths of its unit.
pub const spoon = 25

type Spoons = Int where 1 <= it <= 10
type Few = Int where 1 <= it <= 4
type Days = Int where 0 <= it <= 16
type NearDay = Int where -4 <= it <= 16

pub table Dish | id: Int | chicken: Int | cream: Int {
  roast        | roast   | 4            | 0
  soup         | soup    | 0            | 2
  pasta        | pasta   | 0            | 6
}

pub type Choice = nothing | cook(Dish, Scale, freezes: Bool) | reheat(Dish)
pub data Evening { shops: Bool, choice: Choice }
pub type Shelved = open(Spoons, use_by: NearDay) | sealed(Few, use_by: NearDay)
type Shelf = List<Shelved> where it.size <= 4

// All about one food. `ticks` has how many packages were ticked off on each day.
pub data Larder {
  size: Spoons,
  keeps_sealed: Days,
  keeps_opened: Days,
  shelf: Shelf,
  ticks: [Few?; 7],
}

pub data Tub { dish: Dish, portions: Few, cooked_on: NearDay, is_frozen: Bool }

// The larders are the chicken's and the cream's.
pub data Week { evenings: [Evening; 7], larders: [Larder; 2], tubs: [Tub?; 3], dishes_keep: Days }

pub fn Week.plan(self) -> Plan {
  var plan = small_plan()
  for edit recipe in plan.recipes { recipe.keeps = @dishes_keep }
  for day, evening in @evenings {
    plan.nights[day].is_shopping_day = evening.shops
    plan.nights[day].dinner = match evening.choice {
      :nothing => none
      :cook(dish, scale, freezes) => cook(dish.id, scale: scale, freezes_rest: freezes)
      :reheat(dish) => :leftovers(dish.id)
    }
  }

  for at, larder in @larders { stock_up(edit plan, at, larder) }
  for slot in @tubs {
    Tub { dish, portions, cooked_on, is_frozen } = slot else continue
    (id, date) = (plan.new_id(), january(11 + cooked_on))
    plan.stash.push(Stash { id, recipe: dish.id, portions, cooked_on: date, is_frozen })
  }

  plan
}

fn stock_up(edit plan: Plan, at: Size, larder: Larder) {
  food = plan.foods[at].id
  plan.foods[at].package_size = Hundredths.units(larder.size * spoon)
  plan.foods[at].keeps_sealed = larder.keeps_sealed
  plan.foods[at].keeps_opened = larder.keeps_opened
  for day, ticked in larder.ticks {
    if ticked is some(packages) { plan.nights[day].ticks.push(Tick { food, packages }) }
  }

  for shelved in larder.shelf {
    (holding, use_by) = match shelved {
      :open(spoons, day) => (Holding.opened(Hundredths.units(spoons * spoon)), day)
      :sealed(count, day) => (Holding.sealed(count), day)
    }

    plan.stock.push(Stock { id: plan.new_id(), food, holding, use_by: january(11 + use_by) })
  }
}

// A spoonful that's open, or a package that's sealed.
pub data Item { good_until: Int, is_sealed: Bool, trip: Int? = none }

// What happened on one day. `older` is the part of what's used that its own trip didn't buy.
pub data Record { needed: Int = 0, older: Int = 0, short: Int = 0, bought: Int = 0, extra: Int = 0 }

pub data Fridge { items: List<Item> = [], days: List<Record> = List.filled(7, Record {}) }

// Lives through the week a spoonful at a time, with none of the code that it checks.
pub fn Week.fridge(self, at: Size) -> Fridge {
  larder = @larders[at]
  var fridge = Fridge {}, trip: Int? = none
  for shelved in larder.shelf {
    fridge.items += match shelved {
      :open(spoons, good_until) => List.filled(spoons, Item { good_until, is_sealed: false })
      :sealed(count, good_until) => List.filled(count, Item { good_until, is_sealed: true })
    }
  }

  for day, evening in @evenings {
    if evening.shops {
      fridge.unpack_extras(larder, trip)
      trip = day
    }

    :cook(dish, scale, _) = evening.choice else continue
    for _ in 0..[dish.chicken, dish.cream][at] * scale.halves / 2 {
      fridge.take_a_spoon(larder, day, trip)
    }
  }

  fridge.unpack_extras(larder, trip)
  fridge
}

fn Fridge.buy(edit self, larder: Larder, trip: Int) {
  @items.push(Item { good_until: trip + larder.keeps_sealed, is_sealed: true, trip })
  @days[trip].bought += 1
}

fn Fridge.unpack_extras(edit self, larder: Larder, last_trip: Int?) {
  trip = last_trip else return
  while @days[trip].bought < (larder.ticks[trip] else 0) {
    @buy(larder, trip)
    @days[trip].extra += 1
  }
}

fn Fridge.take_a_spoon(edit self, larder: Larder, day: Day, trip: Int?) {
  @days[day].needed += 1
  @items.retain(item => item.good_until >= day)
  if @items.is_empty() and trip is some(on) and day - on <= larder.keeps_sealed { @buy(larder, on) }
  if @items.is_empty() {
    @days[day].short += 1
    return
  }

  @items.sort_by(item => (item.good_until, item.is_sealed))
  first = @items.remove(0)
  if first.trip != trip { @days[day].older += 1 }
  if first.is_sealed {
    good_until = min(first.good_until, day + larder.keeps_opened)
    @items += List.filled(larder.size - 1, Item { good_until, is_sealed: false, trip: first.trip })
  }
}
