// A plain fridge, which lives through a generated week a spoonful at a time. It's kept apart from
// the code that it checks, and uses none of it.
import ./days { Day }
import ./freezing { Storage }
import ./weeks { Chosen, Larder, Line, Number, Week }

// A list has two lines for a food.
pub type Kind = fresh | to_freeze
pub data ByKind<T> { fresh: T, to_freeze: T }

pub fn ByKind.of(self, kind: Kind) -> edit T {
  match kind {
    :fresh => @fresh
    :to_freeze => @to_freeze
  }
}

// A spoonful that's open, a package that's sealed, or a remainder that's frozen.
pub data Item {
  good_until: Int,
  is_sealed: Bool,
  spoons: Int = 1,
  trip: Day? = none,
  is_listed: Bool = false,
  storage: Storage = :fresh,
  kind: Kind = :fresh,  // Of the line that it was bought on.
  serves_from: Int = 0,
  bought_on: Int = 0,
  ticked_for: Day? = none,
  label: (Line, Int)? = none,  // The line and the number of its package.
}

fn Item.turn(self) -> (Int, Bool, Bool, (Int, Int, Bool)) {
  is_thawed = @storage == :thawed
  (@good_until, @is_sealed, not is_thawed, if is_thawed { @rank() } else { (0, 0, false) })
}

fn Item.rank(self) -> (Int, Int, Bool) { (@spoons, @trip else -1, @kind == :to_freeze) }

fn Item.is_in(self, chosen: Chosen) -> Bool {
  @label is some((line, number))
    and line == chosen.line
    and chosen.first <= number < chosen.first + chosen.count
}

fn Item.spoonfuls(self) -> List<Item> {
  List.filled(@spoons, Item { ..self, is_sealed: false, spoons: 1 })
}

// What became of one line of a list. `opened` has the size of each package that the trip's own
// nights open, and `opened_later` has the night and the size of each that's opened after those.
pub data Bought {
  listed: Int = 0,
  extra: Int = 0,
  opened: List<Int> = [],
  opened_later: List<(Day, Int)> = [],
}

// What happened on one day. `from_line` is how much it used from each of its own trip's two lines,
// and `lines` has those of this day's trip, if it has one.
pub data Record {
  needed: Int = 0,
  short: Int = 0,
  from_line: ByKind<Int> = ByKind { fresh: 0, to_freeze: 0 },
  unticked_from: List<Int> = [],  // The trips whose unticked packages it used.
  thawed: Int = 0,
  lines: ByKind<Bought> = ByKind { fresh: Bought {}, to_freeze: Bought {} },
}

// `ticked` has what this trip and later ones ticked off, which waits until there's nothing else.
pub data Fridge {
  items: List<Item> = [],
  ticked: List<Item> = [],
  freezer: List<Item> = [],
  days: List<Record> = List.filled(7, Record {}),
}

// Follows the food of one of the week's larders.
pub fn Fridge.after(week: Week, at: Size) -> Fridge {
  larder = week.larders[at]
  var fridge = Fridge {}, trip: Day? = none
  for place, shelved in larder.shelf {
    line = Number.of(place).map(number => Line.shelf(number))
    match shelved {
      :open(spoons, good_until, storage) => fridge.put(Item {
        good_until,
        is_sealed: false,
        spoons,
        storage,
        label: line.map(it => (it, 0)),
      })
      :sealed(packs, good_until, storage) => for number in 0..packs.count {
        fridge.put(Item {
          good_until,
          is_sealed: true,
          spoons: larder.size_of(packs),
          storage,
          label: line.map(it => (it, Int(number))),
        })
      }
    }
  }

  for day, evening in week.evenings {
    if evening.shops { fridge.bring_home(larder, day) }
  }

  fridge.reserve(week, at)
  for day, evening in week.evenings {
    if evening.shops {
      fridge.unpack_extras(trip)
      trip = day
    }

    fridge.take_out_ticked(day)
    for _ in 0..spoons_needed(week, at, day) {
      fridge.take_a_spoon(larder, day, trip, evening.choice is :cook(_, _, _, true))
    }

    fridge.freeze(larder, day)
    fridge.reserve(week, at)
  }

  fridge.unpack_extras(trip)
  fridge
}

fn spoons_needed(week: Week, at: Size, day: Day) -> Int {
  :cook(dish, scale, _, _) = week.evenings[day].choice else return 0
  [dish.chicken, dish.cream][at] * scale.halves / 2
}

// Frozen packages that are ticked as thawed wait for the first such night, and keep from it.
fn Fridge.reserve(edit self, week: Week, at: Size) {
  for edit item in @freezer { item.reserve(week, at, edit @days) }
  for edit item in @ticked { item.reserve(week, at, edit @days) }
}

fn Item.reserve(edit self, week: Week, at: Size, edit days: List<Record>) {
  if @storage != :frozen or @ticked_for is not none { return }
  larder = week.larders[at]
  night = larder.thaws
      .filter(it => @is_in(it) and it.night >= @serves_from)
      .map(it => it.night)
      .min()
    else return
  @ticked_for = night
  days[night].thawed += @spoons
  @good_until = min(@good_until, night + larder.keeps_opened)
  @serves_from =
    max(@serves_from, if spoons_needed(week, at, night) > 0 { Int(night) } else { night - 1 })
}

fn Fridge.take_out_ticked(edit self, day: Day) {
  for edit item in @ticked {
    if item.ticked_for == day { item.storage = :thawed }
  }

  for item in @freezer.filter(it => it.ticked_for == day) {
    @put(Item { ..item, storage: :thawed })
  }

  @freezer.retain(it => it.ticked_for != day)
  @ticked.sort_by(item => item.turn())
}

// An open package's spoonfuls go in as one remainder.
fn Fridge.freeze(edit self, larder: Larder, day: Day) {
  keeps = larder.keeps_frozen else return
  for edit item in @ticked { item.freeze(larder, day, keeps) }
  for edit item in @items { item.freeze(larder, day, keeps) }
  for item in @items.filter(it => it.storage == :frozen) {
    if @freezer.find_where(other => other.label == item.label) is some(at) {
      @freezer[at].spoons += item.spoons
    } else {
      @freezer.push(item)
    }
  }

  @items.retain(item => item.storage != :frozen)
}

fn Item.freeze(edit self, larder: Larder, day: Day, keeps: Int) {
  is_chosen = larder.freezes.any(chosen => chosen.night == day and @is_in(chosen))
  if is_chosen and @storage == :fresh and @bought_on <= day <= @good_until {
    (@storage, @good_until, @serves_from) = (:frozen, day + keeps, day + 1)
  }
}

fn Fridge.put(edit self, item: Item) {
  if item.storage == :frozen {
    @freezer.push(item)
  } else if item.is_sealed {
    @items.push(item)
  } else {
    @items += item.spoonfuls()
  }
}

// Takes one package out of the freezer, if any is good. Some may be among the trip's ticks.
fn Fridge.thaw(edit self, larder: Larder, day: Day, trip: Day?) {
  best = (@freezer + @ticked.filter(item => item.trip == trip))
      .filter(item => item.storage == :frozen and item.serves_from <= day <= item.good_until)
      .min_by(item => (item.good_until, item.is_sealed, item.ticked_for is none, item.rank()))
    else return
  if @freezer.find(best) is some(at) {
    _ = @freezer.remove(at)
  } else {
    _ = @ticked.remove(@ticked.find(best) else panic("it's in one of them"))
  }

  @days[day].thawed += best.spoons
  if best.ticked_for is some(night) { @days[night].thawed -= best.spoons }
  @put(Item {
    ..best,
    good_until: min(best.good_until, day + larder.keeps_opened),
    storage: :thawed,
  })
}

// All that's left, with what's open in spoonfuls.
pub fn Fridge.contents(self) -> List<Item> {
  @items + @freezer.flat_map(item => if item.is_sealed {
    List.filled(1, item)
  } else {
    item.spoonfuls()
  })
}

fn Fridge.bring_home(edit self, larder: Larder, trip: Day) {
  var numbers = ByKind { fresh: 0, to_freeze: 0 }
  for ticked in larder.ticks[trip] {
    (packs, bought_on) = (ticked.packs, min(Int(trip), ticked.on else trip))
    (good_until, spoons) = (bought_on + larder.keeps(ticked), larder.size_of(packs))
    var item = Item { good_until, is_sealed: true, spoons, trip, bought_on }
    if ticked.to_freeze {
      item = Item { ..item, storage: :frozen, kind: :to_freeze, serves_from: bought_on + 1 }
    }

    line: Line = if ticked.to_freeze { :to_freeze(trip) } else { :fresh(trip) }
    for _ in 0..packs.count {
      @ticked.push(Item { ..item, label: (line, numbers.of(item.kind)) })
      numbers.of(item.kind) += 1
    }
  }
}

fn Fridge.buy(edit self, larder: Larder, day: Day, trip: Day, may_freeze: Bool) {
  good_until = trip + larder.keeps_sealed
  spoons = larder.size_on(trip)
  item = Item { good_until, is_sealed: true, spoons, trip, is_listed: true }
  ticked = larder.ticks[trip].filter(tick => not tick.to_freeze).sum(tick => tick.packs.count)
  if day <= good_until {
    @items.push(Item { ..item, label: (Line.fresh(trip), ticked + @days[trip].lines.fresh.listed) })
    @days[trip].lines.fresh.listed += 1
  } else if may_freeze and larder.keeps_frozen is some(keeps) and day <= trip + keeps {
    @freezer.push(Item { ..item, good_until: trip + keeps, storage: :frozen, kind: :to_freeze })
    @days[trip].lines.to_freeze.listed += 1
    @thaw(larder, day, trip)
  }
}

fn Fridge.unpack_extras(edit self, last_trip: Day?) {
  trip = last_trip else return
  for item in @ticked.filter(it => it.trip == trip) {
    @days[trip].lines.of(item.kind).extra += 1
    @put(item)
  }

  @ticked.retain(item => item.trip != trip)
}

fn Fridge.take_a_spoon(edit self, larder: Larder, day: Day, trip: Day?, may_freeze: Bool) {
  @days[day].needed += 1
  @items.retain(item => item.good_until >= day)
  if @items.is_empty()
      and @ticked.find_where(
        item => item.trip == trip and item.storage != :frozen and item.good_until >= day
      ) is some(at) {
    @items.push(@ticked.remove(at))
  }

  if @items.is_empty() { @thaw(larder, day, trip) }
  if @items.is_empty() and trip is some(on) { @buy(larder, day, on, may_freeze) }
  if @items.is_empty() {
    @days[day].short += 1
    return
  }

  @items.sort_by(item => item.turn())
  first = @items.remove(0)
  if first.trip is some(on) and trip == on { @days[day].from_line.of(first.kind) += 1 }
  if first.is_listed and first.trip is some(on) { @days[day].unticked_from.push(on) }

  // What was ticked off too early for a dinner is thrown out, and isn't counted as an extra.
  if first.trip == trip {
    @ticked.retain(item => item.good_until >= day or item.kind != first.kind or item.trip != trip)
  }

  if first.is_sealed {
    if first.trip is some(on) {
      // A package is extra only if no dinner opens it all week.
      if trip == on {
        @days[on].lines.of(first.kind).opened.push(first.spoons)
      } else {
        @days[on].lines.of(first.kind).extra -= 1
        @days[on].lines.of(first.kind).opened_later.push((day, first.spoons))
      }
    }

    good_until = min(first.good_until, day + larder.keeps_opened)
    @items += List.filled(first.spoons - 1, Item {
      ..first,
      good_until,
      is_sealed: false,
      spoons: 1,
    })
  }
}
