// Follows one food through the week, package by package, and buys more of it as it runs out.
// Amounts are in hundredths of the food's unit, and days are counted from the week's first night.
import ./days { Day, FrozenTime, KeepingTime }
import ./freezing { Freezing, Storage, Thaw }
import ./spans { Span }

// Each sealed package is followed by itself, so there is a limit, as there is under At home.
pub const max_surplus = 99

pub type PackageSize = Size where it > 0

// `daily_sizes` has its size on each of the week's days, if that has changed since the first.
pub data Packaging {
  size: Size,
  keeps_sealed: KeepingTime,
  keeps_opened: KeepingTime,
  keeps_frozen: FrozenTime? = none,
  daily_sizes: [PackageSize; 7]? = none,
} where size > 0

pub fn Packaging.size_on(self, trip: Int) -> PackageSize { @daily_sizes?.get(trip) else @size }

// How long a sealed package keeps from the day that it's bought.
pub spec fn Packaging.keeps(self, storage: Storage) -> Int {
  if storage == :frozen { @keeps_frozen else @keeps_sealed } else { @keeps_sealed }
}

pub data Use { day: Day, amount: Size }

// What a trip buys is either ticked off, or still on its list. A tick can come before its trip.
pub type Origin =
  | open_at_home
  | sealed_at_home
  | ticked(trip: Int, bought_on: Int)
  | listed(trip: Int)

pub fn Origin.trip(self) -> Int? {
  match self {
    :ticked(trip, _) | :listed(trip) => trip
    else => none
  }
}

pub fn Origin.bought_on(self) -> Int? {
  match self {
    :ticked(_, day) | :listed(day) => day
    else => none
  }
}

// One package of a food, or several that share a size and a date and are opened for one dinner.
pub type Lot {
  pub readonly origin: Origin,
  pub readonly size: Size,  // Of each of its packages.
  pub readonly amount: Size,
  pub readonly left: Size,
  pub readonly uses: List<Use>,
  pub readonly use_by: Int,
  pub readonly keeps_opened: KeepingTime,
  pub readonly storage: Storage,  // How it came into the week.
  pub readonly freezing: Freezing?,
  pub readonly span: Span?,  // Which packages these are, if a plan can name them.
}
  claim @size > 0
  // Nothing is used twice, before it's bought or after it has spoiled.
  claim @amount == @left + @uses.sum(use => use.amount)
  claim every use in @uses { use.day <= @last_good_day() }
  claim if @origin.trip() is some(day) {
    every use in @uses { day <= use.day }
  }
  // A package's first use is the one that opened it.
  claim every use in @uses { @uses[0].day <= use.day }
  // Food is only frozen while it's good, and never once it has been thawed.
  claim if @freezing is some(frozen) {
    frozen.is_in_order()
      and frozen.on <= @last_fresh_day()
      and @storage != :thawed
      and (@storage == :frozen or 0 <= frozen.on < 7)
      and (@origin.bought_on() else frozen.on) <= frozen.on
  } else {
    @storage != :frozen
  }
  // What's bought to freeze is frozen on the day that it counts as bought.
  claim if @storage == :frozen and @freezing is some(frozen) {
    frozen.until == @use_by and frozen.on == (@origin.bought_on() else min(-1, @use_by))
  }
  // Frozen food is thawed before any dinner uses it.
  claim if @freezing is some(frozen) {
    every use in @uses {
      @is_fresh_on(use.day) or (frozen.can_thaw_for(use.day) and frozen.is_thawed_by(use.day))
    }
  }

pub fn Lot.new(
  origin: Origin,
  amount: Size,
  use_by: Int,
  packaging: Packaging,
  storage: Storage = :fresh,
  held_until: Int = 0,
  span: Span? = none,
  thaws: [Thaw] = [],
) -> Lot {
  proved require (origin.bought_on() else use_by) <= use_by

  // What's in the freezer already was put there before the week began.
  on = origin.bought_on() else min(-1, use_by)
  freezing = if storage == :frozen {
    Freezing { on, until: use_by, held_until }.with_ticks(span, thaws)
  } else {
    none
  }

  Lot {
    origin,
    size: packaging.size,
    amount,
    left: amount,
    uses: [],
    use_by,
    keeps_opened: packaging.keeps_opened,
    storage,
    freezing,
    span,
  }
}

pub fn Lot.unnumbered(self) -> Lot { Lot { ..copy self, span: none } }

pub fn Lot.is_bought(self, trip: Int, to_freeze: Bool) -> Bool {
  @origin.trip() == trip and (@storage == :frozen) == to_freeze
}

pub fn Lot.packages(self) -> Size { @amount / @size }

// Opening a package can shorten its life. The date on one that was already open allows for that.
pub spec fn Lot.last_fresh_day(self) -> Int {
  was_opened_this_week = @origin != :open_at_home and @uses.size > 0
  if was_opened_this_week { min(@use_by, @uses[0].day + @keeps_opened) } else { @use_by }
}

// Thawed food keeps as if it were opened on its dinner's day, and never beyond its frozen date.
pub spec fn Lot.last_good_day(self) -> Int {
  frozen = @freezing else return @last_fresh_day()
  if frozen.thawed_for is some(day) { min(frozen.until, day + @keeps_opened) } else { frozen.until }
}

pub fn Lot.good_until(self) -> Int {
  claim result == @last_good_day()

  if @freezing is some(frozen) {
    return min(frozen.until, (frozen.thawed_for else return frozen.until) + @keeps_opened)
  }

  if @origin == :open_at_home or @uses.is_empty() { return @use_by }
  min(@use_by, @uses[0].day + @keeps_opened)
}

// How it's kept once the week's dinners so far are over.
pub fn Lot.stored(self) -> Storage {
  frozen = @freezing else return @storage
  if frozen.thawed_for is none { :frozen } else { :thawed }
}

// Whether this night's dinner would have to thaw it.
fn Lot.needs_thawing(self, day: Int) -> Bool {
  @freezing is some(frozen) and not frozen.is_thawed_by(day)
}

// Unfrozen food goes before the freezer's. In each, what will spoil soonest goes first, then what's
// open, and then what's thawed. Of the freezer's packages, even once they're out, smaller ones go
// first, and then those from an earlier list or line.
fn Lot.turn(self, day: Int) -> (Bool, Int, Bool, Bool, Int, Int) {
  (is_frozen, is_sealed, stored) = (@needs_thawing(day), not @is_open_before(day), @stored())
  if stored == :fresh { return (false, @good_until(), is_sealed, true, 0, 0) }
  size = if is_frozen or is_sealed { Int(@left) } else { 0 }
  line = @origin.trip().map(trip => 2 * trip + if @storage == :frozen { 1 } else { 0 }) else -1
  (is_frozen, @good_until(), is_sealed, stored != :thawed, size, line)
}

pub fn Lot.is_open_before(self, day: Int) -> Bool {
  @origin == :open_at_home or @uses.any(use => use.day < day)
}

// It hasn't gone into the freezer by this night's dinner.
pub fn Lot.is_fresh_on(self, day: Int) -> Bool {
  @storage != :frozen and day <= (@freezing?.on else day)
}

pub spec fn Lot.is_good_on(self, day: Int) -> Bool {
  day <= @last_good_day()
    and if @freezing is some(frozen) { @is_fresh_on(day) or frozen.can_thaw_for(day) } else { true }
}

pub fn Lot.usable_on(self, day: Int) -> Size {
  spec is_home = if @origin.trip() is some(on) { on <= day } else { true }
  spec is_open_too_long =
    @origin != :open_at_home and @uses.size > 0 and day - @uses[0].day > @keeps_opened
  spec is_good = if @freezing is some(frozen) {
    (@is_fresh_on(day) or frozen.can_thaw_for(day))
      and day <= frozen.until
      and day - (frozen.thawed_for else day) <= @keeps_opened
  } else {
    day <= @use_by and not is_open_too_long
  }

  claim result == if is_home and is_good { @left } else { 0 }

  if @origin.trip() is some(trip) and day < trip { return 0 }
  if @freezing is some(frozen) and not @is_fresh_on(day) and not frozen.can_thaw_for(day) {
    return 0
  }

  if day <= @good_until() { @left } else { 0 }
}

pub spec fn total_during(uses: [Use], from: Int, until: Int) -> Int {
  uses.sum(use => if from <= use.day < until { Int(use.amount) } else { 0 })
}

// Looking back, how much of this was at home and good as a night's cooking began. What's still
// on the list of that night's own trip only counts once an earlier dinner has opened it.
pub spec fn Lot.on_hand(self, day: Int, trip: Int) -> Int {
  was_opened = @uses.size > 0 and @uses[0].day < day
  was_home = match @origin {
    :ticked(on, _) => on <= trip
    :listed(on) => on < trip or was_opened
    else => true
  }

  if was_home and @is_good_on(day) { @amount - total_during(@uses, 0, day) } else { 0 }
}

pub spec fn on_hand(lots: [Lot], day: Int, trip: Int) -> Int {
  lots.sum(lot => lot.on_hand(day, trip))
}

pub spec fn used_on(lots: [Lot], day: Int) -> Int {
  lots.sum(lot => total_during(lot.uses, day, day + 1))
}

pub spec fn packages_listed(lots: [Lot], trip: Int, to_freeze: Bool, packaging: Packaging) -> Int {
  lots.sum(lot => if lot.origin is :listed(_) and lot.is_bought(trip, to_freeze) {
    Int(lot.amount / packaging.size_on(trip))
  } else {
    0
  })
}

// How much with this date was at home as the week began, sealed in this size or, with none, open.
pub spec fn stocked(lots: [Lot], storage: Storage, size: Int?, use_by: Int) -> Int {
  lots.sum(lot => {
    is_alike = if size is some(sealed) {
      lot.origin == :sealed_at_home and lot.size == sealed
    } else {
      lot.origin == :open_at_home
    }

    if is_alike and lot.storage == storage and lot.use_by == use_by { Int(lot.amount) } else { 0 }
  })
}

// It's as it came into the week.
pub spec fn Lot.is_untouched(self) -> Bool {
  @uses.is_empty() and (@freezing is none or @storage == :frozen)
}

// No later night has used it, and it's not waiting to be frozen after this one's dinner.
spec fn Lot.is_settled_by(self, day: Int) -> Bool {
  (every use in @uses { use.day <= day }) and (@freezing is none or not @is_fresh_on(day))
}

// It's at home by this night, and no dinner from then on has used it yet.
spec fn Lot.is_ready_for(self, day: Int, trip: Int) -> Bool {
  (every use in @uses { use.day < day })
    and @is_settled_by(day)
    and if @origin.trip() is some(on) { on < trip or (on == trip and @uses.size > 0) } else { true }
}

// Uses as much of what's wanted as this lot can give, and returns how much that was.
fn Lot.draw(edit self, day: Day, wanted: Size) -> Size {
  proved require @is_settled_by(day)
  claim @size == old @size and @storage == old @storage
  claim @freezing?.on == (old @freezing)?.on and @freezing?.until == (old @freezing)?.until
  claim result == min(wanted, (old self).usable_on(day)) and @left == old @left - result
  claim @origin == old @origin and @amount == old @amount
  claim @use_by == old @use_by and @keeps_opened == old @keeps_opened
  claim @uses == if result > 0 { old @uses + [Use { day, amount: result }] } else { old @uses }
  claim every night: Day, trip: Int {
    if night <= day { @on_hand(night, trip) == (old self).on_hand(night, trip) }
  }

  claim every night: Day {
    total_during(@uses, night, night + 1)
      == total_during(old @uses, night, night + 1) + if night == day { result } else { 0 }
  }

  amount = min(wanted, @usable_on(day))
  if amount > 0 {
    @uses.push(Use { day, amount })
    @left -= amount
    if edit @freezing is some(frozen) and not frozen.is_thawed_by(day) {
      (frozen.thawed_for, frozen.is_ticked) = (day, false)
    }
  }

  amount
}

// Freezes what's left after this day's dinner, if it's at home and good, and has never been frozen.
fn Lot.freeze(edit self, day: Day, until: Int, thaws: [Thaw]) {
  proved require (every use in @uses { use.day <= day })
    and (day > @last_good_day() or day <= until)
  claim self == Lot { ..old self, freezing: @freezing }
  claim old @freezing is none or @freezing == old @freezing
  claim every night: Day, trip: Int {
    if night <= day { @on_hand(night, trip) == (old self).on_hand(night, trip) }
  }

  is_home = (@origin.bought_on() else day) <= day
  if @stored() == :fresh and @left > 0 and is_home and day <= @good_until() {
    @freezing = Freezing { on: day, until }.with_ticks(@span, thaws)
  }
}

// The packages of one tick that aren't followed as lots yet. They stay here until a dinner has used
// up what's at home, or else until their trip's last dinner is over.
pub type Bag { pub readonly sample: Lot, pub readonly packages: Size }
  // The sample is one of its packages, which are all alike, and has the numbers of them all.
  claim @sample.origin is :ticked(_, _)
    and @sample.uses.is_empty()
    and @sample.amount == @sample.size

pub fn Bag.new(take sample: Lot, packages: Size) -> Bag {
  proved require sample.origin is :ticked(_, _)
    and sample.uses.is_empty()
    and sample.amount == sample.size

  Bag { sample, packages }
}

// So many of its next packages, after skipping some.
fn Bag.lot_of(self, packages: Size, skipped: Size = 0) -> Lot {
  amount = packages * @sample.size
  span =
    @sample.span.map(all => Span { ..all, first: all.end() - @packages + skipped, count: packages })
  Lot { ..copy @sample, amount, left: amount, span }
}

// So many of its next packages, each by itself.
fn Bag.singles(self, packages: Size) -> List<Lot> {
  claim every lot in result { lot == Lot { ..@sample, span: lot.span } }
  claim every origin: Origin, storage: Storage, size: Int {
    is_alike = @sample.origin == origin and @sample.storage == storage and @sample.size == size
    packages_unpacked(result, origin, storage, size) == if is_alike { packages } else { 0 }
  }

  List.filled_by(packages, skipped => @lot_of(1, skipped: skipped))
}

// How much of it a night that relies on this trip could use.
spec fn Bag.usable_on(self, day: Int, trip: Int) -> Int {
  if @sample.origin.trip() == trip and @sample.is_good_on(day) {
    @packages * @sample.size
  } else {
    0
  }
}

spec fn have_nothing_for(bags: [Bag], day: Int, trip: Int) -> Bool {
  every bag in bags { bag.usable_on(day, trip) == 0 }
}

// It was ticked off this trip's list, and only this night has used it.
spec fn Lot.is_opened_for(self, day: Int, trip: Int) -> Bool {
  @origin is :ticked(on, _)
    and on == trip
    and @uses.size == 1
    and @uses[0].day == day
    and @is_settled_by(day)
}

// It has whole packages, with this one's size and dates.
spec fn Lot.is_like(self, sample: Lot) -> Bool {
  @origin == sample.origin
    and @size == sample.size
    and @amount % @size == 0
    and @storage == sample.storage
    and @use_by == sample.use_by
    and @keeps_opened == sample.keeps_opened
    and @freezing?.on == sample.freezing?.on
    and @freezing?.until == sample.freezing?.until
}

// Opens as few packages as will give what's wanted, or else all of them.
fn Bag.open(edit self, day: Day, trip: Int, wanted: Size) -> Lot? {
  proved require trip <= day and @sample.is_settled_by(day)
  spec given = min(wanted, (old self).usable_on(day, trip))
  claim @sample == old @sample
  claim given == wanted or @usable_on(day, trip) == 0
  claim if result is some(lot) {
    lot.is_opened_for(day, trip)
      and lot.is_like(@sample)
      and (every night: Day, on: Int {
        night >= day
          or on > trip
          or lot.on_hand(night, on) == 0
          or (old self).usable_on(night, on) > 0
      })
      and lot.packages() + @packages == old @packages
      and lot.uses[0].amount == given
      and given > 0
      and (given == wanted or lot.left == 0)
  } else {
    given == 0 and @packages == old @packages
  }

  packages = min(@packages, wanted.ceil_div(@sample.size))
  if packages == 0 or @sample.origin.trip() != trip or @sample.usable_on(day) == 0 { return none }
  var lot = @lot_of(packages)
  _ = lot.draw(day, wanted)
  @packages -= packages
  lot
}

pub spec fn packages_bagged(bags: [Bag], origin: Origin, storage: Storage, size: Int) -> Int {
  bags.sum(bag => {
    if bag.sample.origin == origin and bag.sample.storage == storage and bag.sample.size == size {
      Int(bag.packages)
    } else {
      0
    }
  })
}

pub spec fn packages_unpacked(lots: [Lot], origin: Origin, storage: Storage, size: Int) -> Int {
  lots.sum(lot => {
    is_alike = origin is :ticked(_, _)
      and lot.origin == origin
      and lot.storage == storage
      and lot.size == size
    if is_alike { Int(lot.packages()) } else { 0 }
  })
}

// What one night needed, and how much of that was at home or ticked off. With no trip by then,
// `trip` is -1. `may_freeze` says whether the cook has asked to buy this food and freeze it.
pub data Demand { day: Day, need: Size, trip: Int, found: Size, may_freeze: Bool }

// Whether its trip buys the rest to freeze. It's none if that trip can't supply this night at all.
pub spec fn Demand.to_freeze(self, packaging: Packaging) -> Bool? {
  if @trip < 0 { return none }
  if @day - @trip <= packaging.keeps_sealed { return false }
  if @may_freeze and packaging.keeps_frozen is some(days) and @day - @trip <= days {
    true
  } else {
    none
  }
}

pub spec fn Demand.short(self, packaging: Packaging) -> Int {
  if @to_freeze(packaging) is none { @need - @found } else { 0 }
}

pub spec fn Demand.packages(self, trip: Int, to_freeze: Bool, packaging: Packaging) -> Int {
  claim @need != @found or result == 0

  is_asked = @trip == trip and @to_freeze(packaging) == to_freeze
  if is_asked { (@need - @found).ceil_div(packaging.size_on(trip)) } else { 0 }
}

pub type Supply {
  pub readonly packaging: Packaging,
  pub readonly lots: List<Lot>,
  pub readonly bags: List<Bag>,
  // For each trip, the later one that buys afresh whatever it left unticked, if there is one.
  pub readonly made_up_on: [Day?; 7],
  pub readonly shortages: List<Use>,
  pub readonly demands: ProofOnly<List<Demand>> = proof_only([]),
}
  claim every lot in @lots { lot.is_packed_as(@packaging) }
  claim every lot in @lots { lot.is_dated_by(@packaging, @made_up_on) }
  claim every bag in @bags { bag.sample.is_kept_as(@packaging, @made_up_on) }
  // A night is short of a food at most once, and never by nothing.
  claim every shortage in @shortages {
    0 < shortage.amount
      and shortage.amount == total_during(@shortages, shortage.day, shortage.day + 1)
  }
  // Each night counts all that it can of what's at home and good, and gets the rest or is short.
  claim every demand in @demands {
    demand.found == min(demand.need, on_hand(@lots, demand.day, demand.trip))
  }
  claim every demand in @demands {
    demand.found == demand.need or have_nothing_for(@bags, demand.day, demand.trip)
  }
  claim every demand in @demands {
    used_on(@lots, demand.day) == demand.need - demand.short(@packaging)
  }
  claim every demand in @demands {
    total_during(@shortages, demand.day, demand.day + 1) == demand.short(@packaging)
  }

// How many packages the dinners that rely on a trip still need from it.
pub spec fn Supply.packages_needed(self, trip: Int, to_freeze: Bool) -> Int {
  @demands.sum(demand => demand.packages(trip, to_freeze, @packaging))
}

pub spec fn Supply.packages_ticked(self, origin: Origin, storage: Storage, size: Int) -> Int {
  packages_unpacked(@lots, origin, storage, size) + packages_bagged(@bags, origin, storage, size)
}

// No ticked package has been lost, made up, or given another size or date.
spec fn Supply.has_the_ticks_of(self, before: Supply) -> Bool {
  every origin: Origin, storage: Storage, size: Int {
    @packages_ticked(origin, storage, size) == before.packages_ticked(origin, storage, size)
      and packages_unpacked(@lots, origin, storage, size)
        >= packages_unpacked(before.lots, origin, storage, size)
  }
}

// Packages may have been used, frozen or thawed, but they're the ones that there were.
pub spec fn Supply.has_only_moved_since(self, before: Supply) -> Bool {
  @packaging == before.packaging
    and @made_up_on == before.made_up_on
    and @shortages == before.shortages
    and @demands == before.demands
    and @has_the_ticks_of(before)
    and (every storage: Storage, size: Int?, use_by: Int {
      stocked(@lots, storage, size, use_by) == stocked(before.lots, storage, size, use_by)
    })
    and every on: Day, to_freeze: Bool {
      packages_listed(@lots, on, to_freeze, @packaging)
        == packages_listed(before.lots, on, to_freeze, @packaging)
    }
}

// Nights are provided for in order, and a trip's surplus comes after the last of its nights.
pub spec fn Supply.is_ready_for(self, day: Int, trip: Int) -> Bool {
  trip <= day
    and (every demand in @demands { demand.day < day and demand.trip <= trip })
    and (every shortage in @shortages { shortage.day < day })
    and (every bag in @bags { bag.sample.is_settled_by(day) })
    and every lot in @lots { lot.is_ready_for(day, trip) }
}

// Bought food comes in whole packages. Anything that's still sealed is one package, which keeps as
// its food does once it's open.
pub spec fn Lot.is_packed_as(self, packaging: Packaging) -> Bool {
  @keeps_opened == packaging.keeps_opened
    and (@origin == :open_at_home or @uses.size > 0 or @amount == @size)
    and (if @origin is :listed(trip) { @size == packaging.size_on(trip) } else { true })
    and if @origin.trip() is some(trip) { 0 <= trip < 7 and @amount % @size == 0 } else { true }
}

// A food's time runs from when it's bought, however late it's used. What's left unticked is only
// counted on until a trip makes up for it.
pub spec fn Lot.is_dated_by(self, packaging: Packaging, made_up_on: [Day?; 7]) -> Bool {
  keeps = packaging.keeps(@storage)
  is_frozen_in_time = if @storage != :frozen and @freezing is some(frozen) {
    packaging.keeps_frozen is some(days)
      and frozen.until
        == min(frozen.on + days, counted_until(@origin, made_up_on) else frozen.on + days)
  } else {
    true
  }

  is_frozen_in_time and match @origin {
    :ticked(trip, bought_on) => bought_on <= trip and @use_by == bought_on + keeps
    :listed(trip) => 0 <= trip < 7
      and if made_up_on[trip] is some(later) {
        @use_by == min(trip + keeps, later - 1)
      } else {
        @use_by == trip + keeps
      }
    else => true
  }
}

pub spec fn Lot.is_kept_as(self, packaging: Packaging, made_up_on: [Day?; 7]) -> Bool {
  @is_packed_as(packaging) and @is_dated_by(packaging, made_up_on)
}

// The last night that may count on an unticked package, if a later trip makes up for it.
pub fn counted_until(origin: Origin, made_up_on: [Day?; 7]) -> Int? {
  :listed(trip) = origin else return none
  (try try made_up_on.get(trip)) - 1
}

pub fn Supply.new(
  packaging: Packaging,
  take at_home: List<Lot>,
  take bags: List<Bag> = [],
  made_up_on: [Day?; 7] = [none; 7],
) -> Supply {
  proved require every lot in at_home {
    lot.is_packed_as(packaging) and lot.is_untouched() and lot.origin.trip() is none
  }

  proved require every bag in bags { bag.sample.is_kept_as(packaging, made_up_on) }

  Supply { packaging, lots: at_home, bags, made_up_on, shortages: [] }
}

// Finds what one dinner needs. `trip` is the last shopping day up to that night, if there is one.
// `next` is where the numbers of the fresh packages that it lists begin.
pub fn Supply.provide(
  edit self,
  day: Day,
  need: Size,
  trip: Day?,
  may_freeze: Bool = false,
  next: Span? = none,
) {
  proved require @is_ready_for(day, trip else -1)
  proved require if trip is some(on) and @made_up_on[on] is some(later) { day < later }
  spec at_home = (old @lots).sum(lot => lot.usable_on(day))
  spec ticked = (old @bags).sum(bag => bag.usable_on(day, trip else -1))
  spec unfrozen = unfrozen_on(old @lots, day)
  spec missing = need - at_home - ticked
  spec will_keep = trip is some(on) and on <= day <= on + old @packaging.keeps_sealed
  spec will_freeze = may_freeze
    and trip is some(on)
    and (old @packaging).keeps_frozen is some(days)
    and day <= on + days
  spec is_bought = missing > 0 and (will_keep or will_freeze)

  // Food is listed just when what's usable falls short, and the trip's will still be good.
  claim @lots.count(lot => lot.origin is :listed(_))
    == (old @lots).count(lot => lot.origin is :listed(_)) + if is_bought { 1 } else { 0 }

  // What's usable is subtracted first, and the rest is rounded up to the fewest whole packages.
  claim if is_bought {
    bought = @lots[@lots.size - 1]
    bought.origin is :listed(on)
      and trip == on
      and (bought.storage == :frozen) == not will_keep
      and bought.amount % @packaging.size_on(on) == 0
      and missing <= bought.amount < missing + @packaging.size_on(on)
      and bought.left == bought.amount - missing
  }

  // What a dinner takes is gone, so no later dinner can count on it too.
  // What's at home goes first, except that what's ticked off may go before the freezer's.
  spec before = (old @lots).sum(lot => lot.left)
  claim min(need, max(unfrozen, min(at_home, need - ticked)))
    <= before - @lots[..old @lots.size].sum(lot => lot.left)
    <= min(need, at_home)

  // Whatever can't be found or bought is reported.
  claim if missing > 0 and not is_bought {
    any shortage in @shortages { shortage.day == day and shortage.amount == missing }
  } else {
    @shortages == old @shortages
  }

  claim @packaging == old @packaging
    and @made_up_on == old @made_up_on
    and @is_ready_for(day + 1, trip else -1)
  claim @demands.size == old @demands.size + 1 and @demands[..old @demands.size] == old @demands
  claim @demands.last() is some(demand)
    and demand.day == day
    and demand.need == need
    and demand.trip == (trip else -1)
    and demand.may_freeze == may_freeze
  claim every on: Day, to_freeze: Bool {
    added = @demands[old @demands.size].packages(on, to_freeze, @packaging)
    packages_listed(@lots, on, to_freeze, @packaging)
        == packages_listed(old @lots, on, to_freeze, @packaging) + added
      and @packages_needed(on, to_freeze) == (old self).packages_needed(on, to_freeze) + added
  }

  claim every storage: Storage, size: Int?, use_by: Int {
    stocked(@lots, storage, size, use_by) == stocked(old @lots, storage, size, use_by)
  }

  claim @has_the_ticks_of(old self)

  lacking = @find(day, need, trip else -1)
  spec drawn = @lots
  @demands = proof_only(
    @demands + [Demand { day, need, trip: trip else -1, found: need - lacking, may_freeze }]
  )
  if lacking == 0 { return }
  if trip is some(on) and way_to_buy(@packaging, day - on, may_freeze) is some((storage, keeps)) {
    var use_by = on + keeps
    if @made_up_on[on] is some(later) { use_by = min(use_by, later - 1) }
    lot = listed_for(Use { day, amount: lacking }, on, use_by, storage, @packaging, next)
    prove lot.is_kept_as(@packaging, @made_up_on)
    @lots.push(lot)
    prove every origin: Origin, kept: Storage, size: Int {
      packages_unpacked(@lots, origin, kept, size) == packages_unpacked(drawn, origin, kept, size)
    }
  } else {
    @shortages.push(Use { day, amount: lacking })
  }

  prove @lots[..old @lots.size] == drawn[..old @lots.size]
}

// Uses what's at home or ticked off, and returns how much is still lacking.
fn Supply.find(edit self, day: Day, need: Size, trip: Int) -> Size {
  proved require @is_ready_for(day, trip)
  spec at_home = (old @lots).sum(lot => lot.usable_on(day))
  spec ticked = (old @bags).sum(bag => bag.usable_on(day, trip))
  spec unfrozen = unfrozen_on(old @lots, day)
  spec before = (old @lots).sum(lot => lot.left)
  claim result == max(0, need - at_home - ticked) and result <= need
  claim need - result == min(need, on_hand(@lots, day, trip))
    and need - result == used_on(@lots, day)
  claim result == 0 or have_nothing_for(@bags, day, trip)
  claim @lots.size >= old @lots.size
  claim min(need, max(unfrozen, min(at_home, need - ticked)))
    <= before - @lots[..old @lots.size].sum(lot => lot.left)
    <= min(need, at_home)

  claim @is_ready_for(day + 1, trip) and @has_only_moved_since(old self)
  claim @lots.count(lot => lot.origin is :listed(_))
    == (old @lots).count(lot => lot.origin is :listed(_))

  prove every lot in @lots { lot.usable_on(day) == lot.on_hand(day, trip) }
  prove @lots.sum(lot => lot.usable_on(day)) == on_hand(@lots, day, trip)
  prove every lot in @lots { total_during(lot.uses, day, day + 1) == 0 }
  prove used_on(@lots, day) == 0
  (opened, rest) = open_bags(edit @bags, @lots, day, trip, need)
  lacking = draw_from(edit @lots, day, rest)
  spec drawn = @lots
  prove unfrozen <= at_home and before - drawn.sum(lot => lot.left) == min(rest, at_home)
  proof only_ticks_were_opened(opened, day, trip, @packaging)
  @lots += opened
  prove @lots[..old @lots.size] == drawn
  prove every lot in @lots { lot.is_kept_as(@packaging, @made_up_on) }
  prove every demand in @demands {
    demand.found == min(demand.need, on_hand(@lots, demand.day, demand.trip))
  }

  lacking
}

// The fewest whole packages that a trip could buy for this use.
fn listed_for(
  use: Use,
  trip: Day,
  use_by: Int,
  storage: Storage,
  packaging: Packaging,
  next: Span?,
) -> Lot {
  proved require use.amount > 0
    and trip <= use.day <= use_by
    and (storage != :frozen or trip < use.day)
  claim result.origin == :listed(trip) and result.storage == storage and result.use_by == use_by
  claim result.uses == [use] and result.is_packed_as(packaging)
  claim result.freezing is none or storage == :frozen
  claim result.amount / result.size == use.amount.ceil_div(result.size)
  claim result.amount % result.size == 0 and result.amount < use.amount + result.size

  own = Packaging { ..packaging, size: packaging.size_on(trip) }
  count = use.amount.ceil_div(own.size)
  span = if storage == :fresh { next.map(it => Span { ..it, count }) } else { none }
  var lot = Lot(:listed(trip), count * own.size, use_by, own, storage: storage, span: span)
  _ = lot.draw(use.day, use.amount)
  lot
}

// How to store a food that has to last this many days from its trip, and how long it then keeps.
fn way_to_buy(packaging: Packaging, days: Int, may_freeze: Bool) -> (Storage, Int)? {
  if days <= packaging.keeps_sealed { return (Storage.fresh, Int(packaging.keeps_sealed)) }
  keeps = try packaging.keeps_frozen
  if may_freeze and days <= keeps { (Storage.frozen, Int(keeps)) } else { none }
}

// Uses the lots in their turn, and returns how much is still lacking.
fn draw_from(edit lots: List<Lot>, day: Day, need: Size) -> Size {
  proved require every lot in lots { lot.is_settled_by(day) }
  claim result == max(0, need - (old lots).sum(lot => lot.usable_on(day)))
  claim lots.size == old lots.size
  claim lots.count(lot => lot.origin is :listed(_))
    == (old lots).count(lot => lot.origin is :listed(_))
  claim lots.sum(lot => lot.left) == (old lots).sum(lot => lot.left) - (need - result)
  claim every night: Day {
    used_on(lots, night) == used_on(old lots, night) + if night == day { need - result } else { 0 }
  }

  // The rest of the week's story is left as it was.
  claim every night: Day, trip: Int {
    if night <= day { on_hand(lots, night, trip) == on_hand(old lots, night, trip) }
  }

  claim every trip: Day, to_freeze: Bool, packaging: Packaging {
    packages_listed(lots, trip, to_freeze, packaging)
      == packages_listed(old lots, trip, to_freeze, packaging)
  }

  claim every storage: Storage, size: Int?, use_by: Int {
    stocked(lots, storage, size, use_by) == stocked(old lots, storage, size, use_by)
  }

  claim every origin: Origin, storage: Storage, size: Int {
    packages_unpacked(lots, origin, storage, size)
      == packages_unpacked(old lots, origin, storage, size)
  }

  claim every trip: Int {
    if (every lot in old lots { lot.is_ready_for(day, trip) }) {
      every lot in lots { lot.is_ready_for(day + 1, trip) }
    }
  }

  claim every packaging: Packaging, made_up_on: [Day?; 7] {
    if (every lot in old lots { lot.is_kept_as(packaging, made_up_on) }) {
      every lot in lots { lot.is_kept_as(packaging, made_up_on) }
    }
  }

  lots.sort_by(lot => lot.turn(day))
  var lacking = need
  spec sorted = lots
  for at in 0..lots.size {
    invariant lacking == max(0, need - sorted[..at].sum(lot => lot.usable_on(day)))

    lacking -= lots[at].draw(day, lacking)
  }

  lacking
}

spec fn unfrozen_on(lots: [Lot], day: Int) -> Int {
  lots.sum(lot => if lot.needs_thawing(day) { 0 } else { Int(lot.usable_on(day)) })
}

// How much of what's at home goes before this ticked package.
fn ahead_of(sample: Lot, lots: [Lot], day: Day) -> Int {
  claim 0 <= unfrozen_on(lots, day) <= result <= lots.sum(lot => lot.usable_on(day))

  lots.sum(lot => {
    is_ahead = not lot.needs_thawing(day) or lot.turn(day) <= sample.turn(day)
    if is_ahead { Int(lot.usable_on(day)) } else { 0 }
  })
}

// Opens as few of a trip's ticked packages as will do, each in its turn among the lots at home, and
// also returns how much of the need is left for those.
fn open_bags(
  edit bags: List<Bag>,
  lots: [Lot],
  day: Day,
  trip: Int,
  need: Size,
) -> (List<Lot>, Size) {
  proved require trip <= day and every bag in bags { bag.sample.is_settled_by(day) }
  spec beyond_bags = need - (old bags).sum(bag => bag.usable_on(day, trip))
  spec at_home = lots.sum(lot => lot.usable_on(day))
  claim max(beyond_bags, min(need, unfrozen_on(lots, day))) <= result.1 <= need
  claim result.1 <= at_home or result.1 == beyond_bags
  claim used_on(result.0, day) == need - result.1
  claim every lot in result.0 {
    lot.is_opened_for(day, trip) and (result.1 <= at_home or lot.left == 0)
  }

  claim every origin: Origin, storage: Storage, size: Int {
    packages_unpacked(result.0, origin, storage, size)
        + packages_bagged(bags, origin, storage, size)
      == packages_bagged(old bags, origin, storage, size)
  }

  // A night that lacks something has emptied every bag that it can use, and none is ever refilled.
  claim result.1 <= at_home or have_nothing_for(bags, day, trip)
  claim every night: Day, on: Int {
    if have_nothing_for(old bags, night, on) {
      have_nothing_for(bags, night, on)
        and (night >= day or on > trip or on_hand(result.0, night, on) == 0)
    }
  }

  claim every bag in bags { bag.sample.is_settled_by(day) }
  claim every packaging: Packaging, made_up_on: [Day?; 7] {
    if (every bag in old bags { bag.sample.is_kept_as(packaging, made_up_on) }) {
      (every bag in bags { bag.sample.is_kept_as(packaging, made_up_on) })
        and every lot in result.0 { lot.is_kept_as(packaging, made_up_on) }
    }
  }

  bags.sort_by(bag => bag.sample.turn(day))
  var opened = List<Lot>(), lacking = need
  spec sorted = bags
  for at in 0..bags.size {
    invariant need - sorted[..at].sum(bag => bag.usable_on(day, trip)) <= lacking <= need
    invariant lacking >= min(need, unfrozen_on(lots, day))
    invariant lacking <= at_home
      or lacking == need - sorted[..at].sum(bag => bag.usable_on(day, trip))
    invariant used_on(opened, day) == need - lacking
    invariant lacking <= at_home or have_nothing_for(bags[..at], day, trip)

    wanted = max(0, lacking - ahead_of(bags[at].sample, lots, day))
    lot = bags[at].open(day, trip, wanted) else continue
    lacking -= lot.uses[0].amount
    opened.push(lot)
  }

  (opened, lacking)
}

proof fn only_ticks_were_opened(lots: [Lot], day: Day, trip: Int, packaging: Packaging) {
  require every lot in lots { lot.is_opened_for(day, trip) }
  claim lots.count(lot => lot.origin is :listed(_)) == 0
  claim every on: Day, to_freeze: Bool { packages_listed(lots, on, to_freeze, packaging) == 0 }
  claim every storage: Storage, size: Int?, use_by: Int {
    stocked(lots, storage, size, use_by) == 0
  }

  claim every origin: Origin, storage: Storage, size: Int {
    packages_unpacked(lots, origin, storage, size) >= 0
  }

  claim every night: Day { night == day or used_on(lots, night) == 0 }
  claim every night: Day, on: Int { night > day or on_hand(lots, night, on) >= 0 }
  claim on_hand(lots, day, trip) == used_on(lots, day) + lots.sum(lot => lot.left)
}

// Takes in the packages that were ticked off on a trip, and that none of its dinners has opened.
pub fn Supply.keep_surplus(edit self, trip: Day) {
  proved require every demand in @demands { demand.trip <= trip }
  claim @packaging == old @packaging and @demands == old @demands and @has_the_ticks_of(old self)

  // Up to 99 of each tick's packages are followed.
  claim @bags.size == old @bags.size and every at, bag in old @bags {
    @bags[at].packages
      == if bag.sample.origin.trip() == trip { max(0, bag.packages - 99) } else { bag.packages }
  }

  claim every origin: Origin, storage: Storage, size: Int {
    if origin.trip() == trip {
      packages_unpacked(@lots, origin, storage, size)
        >= min(@packages_ticked(origin, storage, size), 99)
    }
  }

  claim every on: Day, to_freeze: Bool {
    packages_listed(@lots, on, to_freeze, @packaging)
      == packages_listed(old @lots, on, to_freeze, @packaging)
  }

  claim every storage: Storage, size: Int?, use_by: Int {
    stocked(@lots, storage, size, use_by) == stocked(old @lots, storage, size, use_by)
  }

  claim every day: Day {
    if day > trip and (old self).is_ready_for(day, trip) { @is_ready_for(day, day) }
  }

  for at in 0..@bags.size {
    invariant every origin: Origin, storage: Storage, size: Int {
      done = packages_bagged((old @bags)[..at], origin, storage, size)
      gained = packages_unpacked(@lots, origin, storage, size)
        - packages_unpacked(old @lots, origin, storage, size)
      gained >= if origin.trip() == trip { min(done, 99) } else { 0 }
    }

    edit bag = @bags[at]
    if bag.sample.origin.trip() != trip { continue }
    surplus = min(bag.packages, max_surplus)
    @lots += bag.singles(surplus)
    bag.packages -= surplus
  }
}

// Freezes what the cook chose to, after a day's dinner.
pub fn Supply.freeze(edit self, day: Day, chosen: [Span], thaws: [Thaw]) {
  proved require (every demand in @demands { demand.day <= day }) and every lot in @lots {
    every use in lot.uses { use.day <= day }
  }

  claim every trip: Int {
    if (old self).is_ready_for(day + 1, trip) { @is_ready_for(day + 1, trip) }
  }

  // Freezing changes no amount.
  claim @has_only_moved_since(old self)

  keeps = @packaging.keeps_frozen else return
  for edit lot in @lots {
    if lot.span is some(span) and span.is_among(chosen) {
      lot.freeze(
        day,
        min(day + keeps, counted_until(lot.origin, @made_up_on) else day + keeps),
        thaws,
      )
    }
  }

  for edit bag in @bags {
    if bag.sample.span is some(span) and span.is_among(chosen) {
      bag.sample.freeze(day, day + keeps, thaws)
    }
  }
}

// What a trip's list still asks for, either fresh or to freeze.
pub fn Supply.listed(self, trip: Int, to_freeze: Bool) -> List<Lot> {
  @lots.filter(lot => lot.origin is :listed(_) and lot.is_bought(trip, to_freeze))
}

pub fn Supply.left_to_buy(self, trip: Int, to_freeze: Bool = false) -> Int {
  claim result == packages_listed(@lots, trip, to_freeze, @packaging)

  @listed(trip, to_freeze).sum(lot => lot.packages())
}

pub spec fn Supply.buys_any(self, trip: Int, to_freeze: Bool) -> Bool {
  any lot in @lots { lot.is_bought(trip, to_freeze) and lot.packages() > 0 }
}

// In order, with a night repeated for each lot that it uses.
pub fn nights_using(lots: [Lot]) -> List<Day> {
  lots.flat_map(lot => lot.uses).map(use => use.day).sorted()
}

pub fn used_during(lots: [Lot], from: Int, until: Int) -> Int {
  lots.flat_map(lot => lot.uses).filter(use => from <= use.day < until).sum(use => use.amount)
}
