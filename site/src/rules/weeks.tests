// Generated weeks in the small kitchen, and a plain fridge to compare them with.
import ./cookbook { Amount, Hundredths, Scale }
import ./days { Day }
import ./freezing { Storage }
import ./kitchen { chicken, cook, cream, january, pasta, roast, small_plan, soup }
import ./plan { EarlierSize, Holding, Plan, Stash, Stock, Tick }
import ./spans { Purpose, Source, Span }

// Food is counted in spoons, each of which is this many hundredths of its unit.
pub const spoon = 25

type Spoons = Int where 1 <= it <= 10
type Few = Int where 1 <= it <= 4
type Days = Int where 0 <= it <= 16
type FrozenDays = Int where 1 <= it <= 16
type NearDay = Int where -4 <= it <= 16

pub table Dish | id: Int | chicken: Int | cream: Int {
  roast        | roast   | 4            | 0
  soup         | soup    | 0            | 2
  pasta        | pasta   | 0            | 6
}

pub type Choice = nothing | cook(Dish, Scale, freezes: Bool, buys_to_freeze: Bool) | reheat(Dish)
pub data Evening { shops: Bool, choice: Choice, lunches: Few? }

// With no size, they have their food's, as packages that an earlier version saved do.
pub data Packs { count: Few, size: Spoons? }

fn Packs.amount(self) -> Amount? { Hundredths.units(spoon * try @size) }

pub type Shelved = open(Spoons, use_by: NearDay, Storage) | sealed(Packs, use_by: NearDay, Storage)
type Shelf = List<Shelved> where it.size <= 4
pub data Ticked { packs: Packs, on: NearDay?, to_freeze: Bool }
type Ticks = List<Ticked> where it.size <= 2

type Number = Int where 0 <= it <= 2
pub type Line = shelf(Number) | fresh(trip: Day) | to_freeze(trip: Day)

// So many of a line's packages, which the cook chose something for on a night.
pub data Chosen { night: Day, line: Line, first: Number, count: Few }
type Choices = List<Chosen> where it.size <= 4

pub data Resized { from: Spoons, on: Day }

// All about one food. `ticks` has the packages that were ticked off on each day.
pub data Larder {
  size: Spoons,
  resized: Resized?,
  keeps_sealed: Days,
  keeps_opened: Days,
  keeps_frozen: FrozenDays?,
  shelf: Shelf,
  ticks: [Ticks; 7],
  freezes: Choices,
  thaws: Choices,
}

pub fn Larder.size_of(self, packs: Packs) -> Int { packs.size else @size }

pub fn Larder.size_on(self, trip: Day) -> Int {
  if @resized is some(it) and trip < it.on { it.from } else { @size }
}

pub data Tub { dish: Dish, portions: Few, cooked_on: NearDay, is_frozen: Bool }

pub fn Larder.keeps(self, ticked: Ticked) -> Int {
  if ticked.to_freeze { @keeps_frozen else @keeps_sealed } else { @keeps_sealed }
}

// The larders are the chicken's and the cream's.
pub data Week { evenings: [Evening; 7], larders: [Larder; 2], tubs: [Tub?; 3], dishes_keep: Days }

pub fn Week.plan(self) -> Plan {
  var plan = small_plan()
  for edit recipe in plan.recipes { recipe.keeps = @dishes_keep }
  for day, evening in @evenings {
    plan.nights[day].is_shopping_day = evening.shops
    plan.nights[day].dinner = match evening.choice {
      :nothing => none
      :cook(dish, scale, freezes, _) => cook(dish.id, scale: scale, freezes_rest: freezes)
      :reheat(dish) => :leftovers(dish.id)
    }

    if evening.lunches is some(count) { plan.set_lunches(day, count) }
    if evening.choice is :cook(_, _, _, true) {
      for food in [chicken, cream] { plan.set_buying_to_freeze(day, food, true) }
    }
  }

  for at, larder in @larders { stock_up(edit plan, at, larder) }
  for slot in @tubs {
    Tub { dish, portions, cooked_on, is_frozen } = slot else continue
    (id, date) = (plan.new_id(), january(11 + cooked_on))
    plan.stash.push(Stash { id, recipe: dish.id, portions, cooked_on: date, is_frozen })
  }

  plan
}

fn stock_up(edit plan: Plan, at: Size, larder: Larder) {
  food = plan.foods[at].id
  plan.foods[at].package_size = Hundredths.units(larder.size * spoon)
  plan.foods[at].keeps_sealed = larder.keeps_sealed
  plan.foods[at].keeps_opened = larder.keeps_opened
  plan.foods[at].keeps_frozen = larder.keeps_frozen
  if larder.resized is some(Resized { from, on }) {
    size = Hundredths.units(from * spoon)
    plan.earlier_sizes.push(EarlierSize { food, size, changed_on: january(11 + on) })
  }

  for day, ticked in larder.ticks {
    for tick in ticked {
      (packages, ticked_on) = (tick.packs.count, tick.on.map(on => plan.date_of(on)))
      purpose: Purpose = if tick.to_freeze { :to_freeze } else { :fresh }
      plan.nights[day].ticks.push(Tick {
        food,
        packages,
        size: tick.packs.amount(),
        ticked_on,
        purpose,
      })
    }
  }

  for chosen in larder.freezes {
    plan.nights[chosen.night].freezes.push(span_of(plan, food, chosen))
  }

  for chosen in larder.thaws {
    plan.nights[chosen.night].thaws.push(span_of(plan, food, chosen))
  }

  for shelved in larder.shelf {
    (holding, size, use_by, storage): (Holding, Amount?, Int, Storage) = match shelved {
      :open(spoons, day, kept) =>
        (Holding.opened(Hundredths.units(spoons * spoon)), none, day, kept)
      :sealed(packs, day, kept) => (Holding.sealed(packs.count), packs.amount(), day, kept)
    }

    plan.stock.push(Stock {
      id: plan.new_id(),
      food,
      holding,
      use_by: january(11 + use_by),
      size,
      storage,
    })
  }
}

// The shelf's lines get the plan's next ids.
fn span_of(plan: Plan, food: Int, chosen: Chosen) -> Span {
  source: Source = match chosen.line {
    :shelf(at) => :home(plan.next_id + at)
    :fresh(trip) => :trip(january(11 + trip), :fresh)
    :to_freeze(trip) => :trip(january(11 + trip), :to_freeze)
  }

  Span { food, source, first: chosen.first, count: chosen.count }
}

// A spoonful that's open, a package that's sealed, or a remainder that's frozen.
pub data Item {
  good_until: Int,
  is_sealed: Bool,
  spoons: Int = 1,
  trip: Day? = none,
  is_listed: Bool = false,
  storage: Storage = :fresh,
  line: Int = 0,  // It's 1 if it was bought to freeze.
  serves_from: Int = 0,
  bought_on: Int = 0,
  ticked_for: Day? = none,
  label: (Line, Int)? = none,  // The line and the number of its package.
}

fn Item.turn(self) -> (Int, Bool, Bool, (Int, Int, Int)) {
  is_thawed = @storage == :thawed
  (@good_until, @is_sealed, not is_thawed, if is_thawed { @rank() } else { (0, 0, 0) })
}

fn Item.rank(self) -> (Int, Int, Int) { (@spoons, @trip else -1, @line) }

fn Item.is_in(self, chosen: Chosen) -> Bool {
  @label is some((line, number))
    and line == chosen.line
    and chosen.first <= number < chosen.first + chosen.count
}

fn Item.spoonfuls(self) -> List<Item> {
  List.filled(@spoons, Item { ..self, is_sealed: false, spoons: 1 })
}

// What became of one line of a list. `opened` has the size of each package that the trip's own
// nights open, and `opened_later` has the night and the size of each that's opened after those.
pub data Bought {
  listed: Int = 0,
  extra: Int = 0,
  opened: List<Int> = [],
  opened_later: List<(Day, Int)> = [],
}

// What happened on one day. `from_line` is how much it used from each of its own trip's two lines.
pub data Record {
  needed: Int = 0,
  short: Int = 0,
  from_line: [Int; 2] = [0, 0],
  unticked_from: List<Int> = [],  // The trips whose unticked packages it used.
  thawed: Int = 0,
  lines: List<Bought> = List.filled(2, Bought {}),  // Those of this day's trip, if it has one.
}

// `ticked` has what this trip and later ones ticked off, which waits until there's nothing else.
pub data Fridge {
  items: List<Item> = [],
  ticked: List<Item> = [],
  freezer: List<Item> = [],
  days: List<Record> = List.filled(7, Record {}),
}

// Lives through the week a spoonful at a time, with none of the code that it checks.
pub fn Week.fridge(self, at: Size) -> Fridge {
  larder = @larders[at]
  var fridge = Fridge {}, trip: Day? = none
  for place, shelved in larder.shelf {
    line = Number.of(place).map(number => Line.shelf(number))
    match shelved {
      :open(spoons, good_until, storage) => fridge.put(Item {
        good_until,
        is_sealed: false,
        spoons,
        storage,
        label: line.map(it => (it, 0)),
      })
      :sealed(packs, good_until, storage) => for number in 0..packs.count {
        fridge.put(Item {
          good_until,
          is_sealed: true,
          spoons: larder.size_of(packs),
          storage,
          label: line.map(it => (it, Int(number))),
        })
      }
    }
  }

  for day, evening in @evenings {
    if evening.shops { fridge.bring_home(larder, day) }
  }

  fridge.reserve(self, at)
  for day, evening in @evenings {
    if evening.shops {
      fridge.unpack_extras(trip)
      trip = day
    }

    fridge.take_out_ticked(day)
    for _ in 0..@spoons_needed(at, day) {
      fridge.take_a_spoon(larder, day, trip, evening.choice is :cook(_, _, _, true))
    }

    fridge.freeze(larder, day)
    fridge.reserve(self, at)
  }

  fridge.unpack_extras(trip)
  fridge
}

fn Week.spoons_needed(self, at: Size, day: Day) -> Int {
  :cook(dish, scale, _, _) = @evenings[day].choice else return 0
  [dish.chicken, dish.cream][at] * scale.halves / 2
}

// Frozen packages that are ticked as thawed wait for the first such night, and keep from it.
fn Fridge.reserve(edit self, week: Week, at: Size) {
  for edit item in @freezer { item.reserve(week, at, edit @days) }
  for edit item in @ticked { item.reserve(week, at, edit @days) }
}

fn Item.reserve(edit self, week: Week, at: Size, edit days: List<Record>) {
  if @storage != :frozen or @ticked_for is not none { return }
  larder = week.larders[at]
  night = larder.thaws
      .filter(it => @is_in(it) and it.night >= @serves_from)
      .map(it => it.night)
      .min()
    else return
  @ticked_for = night
  days[night].thawed += @spoons
  @good_until = min(@good_until, night + larder.keeps_opened)
  @serves_from =
    max(@serves_from, if week.spoons_needed(at, night) > 0 { Int(night) } else { night - 1 })
}

fn Fridge.take_out_ticked(edit self, day: Day) {
  for edit item in @ticked {
    if item.ticked_for == day { item.storage = :thawed }
  }

  for item in @freezer.filter(it => it.ticked_for == day) {
    @put(Item { ..item, storage: :thawed })
  }

  @freezer.retain(it => it.ticked_for != day)
  @ticked.sort_by(item => item.turn())
}

// An open package's spoonfuls go in as one remainder.
fn Fridge.freeze(edit self, larder: Larder, day: Day) {
  keeps = larder.keeps_frozen else return
  for edit item in @ticked { item.freeze(larder, day, keeps) }
  for edit item in @items { item.freeze(larder, day, keeps) }
  for item in @items.filter(it => it.storage == :frozen) {
    if @freezer.find_where(other => other.label == item.label) is some(at) {
      @freezer[at].spoons += item.spoons
    } else {
      @freezer.push(item)
    }
  }

  @items.retain(item => item.storage != :frozen)
}

fn Item.freeze(edit self, larder: Larder, day: Day, keeps: Int) {
  is_chosen = larder.freezes.any(chosen => chosen.night == day and @is_in(chosen))
  if is_chosen and @storage == :fresh and @bought_on <= day <= @good_until {
    (@storage, @good_until, @serves_from) = (:frozen, day + keeps, day + 1)
  }
}

fn Fridge.put(edit self, item: Item) {
  if item.storage == :frozen {
    @freezer.push(item)
  } else if item.is_sealed {
    @items.push(item)
  } else {
    @items += item.spoonfuls()
  }
}

// Takes one package out of the freezer, if any is good. Some may be among the trip's ticks.
fn Fridge.thaw(edit self, larder: Larder, day: Day, trip: Day?) {
  best = (@freezer + @ticked.filter(item => item.trip == trip))
      .filter(item => item.storage == :frozen and item.serves_from <= day <= item.good_until)
      .min_by(item => (item.good_until, item.is_sealed, item.ticked_for is none, item.rank()))
    else return
  if @freezer.find(best) is some(at) {
    _ = @freezer.remove(at)
  } else {
    _ = @ticked.remove(@ticked.find(best) else panic("it's in one of them"))
  }

  @days[day].thawed += best.spoons
  if best.ticked_for is some(night) { @days[night].thawed -= best.spoons }
  @put(Item {
    ..best,
    good_until: min(best.good_until, day + larder.keeps_opened),
    storage: :thawed,
  })
}

// All that's left, with what's open in spoonfuls.
pub fn Fridge.contents(self) -> List<Item> {
  @items + @freezer.flat_map(item => if item.is_sealed {
    List.filled(1, item)
  } else {
    item.spoonfuls()
  })
}

fn Fridge.bring_home(edit self, larder: Larder, trip: Day) {
  var numbers = [0, 0]
  for ticked in larder.ticks[trip] {
    (packs, bought_on) = (ticked.packs, min(Int(trip), ticked.on else trip))
    (good_until, spoons) = (bought_on + larder.keeps(ticked), larder.size_of(packs))
    var item = Item { good_until, is_sealed: true, spoons, trip, bought_on }
    if ticked.to_freeze {
      item = Item { ..item, storage: :frozen, line: 1, serves_from: bought_on + 1 }
    }

    line: Line = if ticked.to_freeze { :to_freeze(trip) } else { :fresh(trip) }
    for _ in 0..packs.count {
      @ticked.push(Item { ..item, label: (line, numbers[item.line]) })
      numbers[item.line] += 1
    }
  }
}

fn Fridge.buy(edit self, larder: Larder, day: Day, trip: Day, may_freeze: Bool) {
  good_until = trip + larder.keeps_sealed
  spoons = larder.size_on(trip)
  item = Item { good_until, is_sealed: true, spoons, trip, is_listed: true }
  ticked = larder.ticks[trip].filter(tick => not tick.to_freeze).sum(tick => tick.packs.count)
  if day <= good_until {
    @items.push(Item { ..item, label: (Line.fresh(trip), ticked + @days[trip].lines[0].listed) })
    @days[trip].lines[0].listed += 1
  } else if may_freeze and larder.keeps_frozen is some(keeps) and day <= trip + keeps {
    @freezer.push(Item { ..item, good_until: trip + keeps, storage: :frozen, line: 1 })
    @days[trip].lines[1].listed += 1
    @thaw(larder, day, trip)
  }
}

fn Fridge.unpack_extras(edit self, last_trip: Day?) {
  trip = last_trip else return
  for item in @ticked.filter(it => it.trip == trip) {
    @days[trip].lines[item.line].extra += 1
    @put(item)
  }

  @ticked.retain(item => item.trip != trip)
}

fn Fridge.take_a_spoon(edit self, larder: Larder, day: Day, trip: Day?, may_freeze: Bool) {
  @days[day].needed += 1
  @items.retain(item => item.good_until >= day)
  if @items.is_empty()
      and @ticked.find_where(
        item => item.trip == trip and item.storage != :frozen and item.good_until >= day
      ) is some(at) {
    @items.push(@ticked.remove(at))
  }

  if @items.is_empty() { @thaw(larder, day, trip) }
  if @items.is_empty() and trip is some(on) { @buy(larder, day, on, may_freeze) }
  if @items.is_empty() {
    @days[day].short += 1
    return
  }

  @items.sort_by(item => item.turn())
  first = @items.remove(0)
  if first.trip is some(on) and trip == on { @days[day].from_line[first.line] += 1 }
  if first.is_listed and first.trip is some(on) { @days[day].unticked_from.push(on) }

  // What was ticked off too early for a dinner is thrown out, and isn't counted as an extra.
  if first.trip == trip {
    @ticked.retain(item => item.good_until >= day or item.line != first.line or item.trip != trip)
  }

  if first.is_sealed {
    if first.trip is some(on) {
      // A package is extra only if no dinner opens it all week.
      if trip == on {
        @days[on].lines[first.line].opened.push(first.spoons)
      } else {
        @days[on].lines[first.line].extra -= 1
        @days[on].lines[first.line].opened_later.push((day, first.spoons))
      }
    }

    good_until = min(first.good_until, day + larder.keeps_opened)
    @items += List.filled(first.spoons - 1, Item {
      ..first,
      good_until,
      is_sealed: false,
      spoons: 1,
    })
  }
}

// Generated weeks seldom use the freezer. In these it's always there, food spoils soon, most
// choices name a line that exists, and the first night has a trip.
pub fn Week.with_more_freezing(self) -> Week {
  var week = copy self
  week.evenings[0].shops = true
  for edit larder in week.larders {
    larder.keeps_sealed %= 4
    larder.keeps_opened %= 4
    larder.keeps_frozen = larder.keeps_frozen else 16
    for edit chosen in larder.freezes {
      chosen.first /= 2
      if chosen.line is :fresh(trip) | :to_freeze(trip) {
        chosen.line = :fresh(if week.evenings[trip].shops { trip } else { 0 })
      }
    }

    for at, chosen in copy larder.freezes {
      if at % 2 == 1 and at <= larder.thaws.size {
        larder.thaws[at - 1] = Chosen { ..chosen, night: larder.thaws[at - 1].night }
      }
    }
  }

  week
}
