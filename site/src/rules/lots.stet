// One package of a food, from where it came from to what each dinner takes of it. Amounts are in
// hundredths of the food's unit, and days are counted from the week's first night.
import ./days { Day, KeepingTime, last_day }
import ./freezing { Freezing, Storage, Thaw }
import ./packaging { PackageSize, Packaging }
import ./spans { Span }

pub data Use { day: Day, amount: Size }

// What a trip buys is either ticked off, or still on its list. A tick can come before its trip.
pub type Origin =
  | open_at_home
  | sealed_at_home
  | ticked(trip: Int, bought_on: Int)
  | listed(trip: Int)

pub fn Origin.trip(self) -> Int? {
  match self {
    :ticked(trip, _) | :listed(trip) => trip
    else => none
  }
}

pub fn Origin.bought_on(self) -> Int? {
  match self {
    :ticked(_, day) | :listed(day) => day
    else => none
  }
}

// The last night that may count on an unticked package, if a later trip makes up for it.
pub fn counted_until(origin: Origin, made_up_on: [Day?; 7]) -> Int? {
  :listed(trip) = origin else return none
  (try try made_up_on.get(trip)) - 1
}

// One package of a food, or several that share a size and a date and are opened for one dinner.
pub type Lot {
  pub readonly origin: Origin,
  pub readonly size: Size,  // Of each of its packages, or what an open one at home had in it.
  pub readonly amount: Size,
  pub readonly left: Size,
  pub readonly uses: List<Use>,
  pub readonly use_by: Int,
  pub readonly keeps_opened: KeepingTime,
  pub readonly storage: Storage,  // How it came into the week.
  pub readonly freezing: Freezing?,
  pub readonly span: Span?,  // Which packages these are, if a plan can name them.
}
  claim @size > 0
  // Nothing is used twice, before it's bought or after it has spoiled.
  claim @amount == @left + @uses.sum(use => use.amount)
  claim every use in @uses { use.day <= @last_good_day() }
  claim if @origin.trip() is some(day) {
    every use in @uses { day <= use.day }
  }
  // A package's first use is the one that opened it.
  claim every use in @uses { @uses[0].day <= use.day }
  // Food is only frozen while it's good, and never once it has been thawed.
  claim if @freezing is some(frozen) {
    frozen.is_in_order()
      and frozen.on <= @last_fresh_day()
      and @storage != :thawed
      and (@storage == :frozen or 0 <= frozen.on < 7)
      and (@origin.bought_on() else frozen.on) <= frozen.on
  } else {
    @storage != :frozen
  }
  // What's bought to freeze is frozen on the day that it counts as bought.
  claim if @storage == :frozen and @freezing is some(frozen) {
    frozen.until == @use_by and frozen.on == (@origin.bought_on() else min(-1, @use_by))
  }
  // Frozen food is thawed before any dinner uses it.
  claim if @freezing is some(frozen) {
    every use in @uses {
      @is_fresh_on(use.day) or (frozen.can_thaw_for(use.day) and frozen.is_thawed_by(use.day))
    }
  }

pub fn Lot.new(
  origin: Origin,
  size: PackageSize,
  use_by: Int,
  keeps_opened: KeepingTime,
  packages: Size = 1,
  storage: Storage = :fresh,
  held_until: Int = 0,
  span: Span? = none,
  thaws: [Thaw] = [],
) -> Lot {
  proved require (origin.bought_on() else use_by) <= use_by

  // What's in the freezer already was put there before the week began.
  on = origin.bought_on() else min(-1, use_by)
  freezing = if storage == :frozen {
    Freezing { on, until: use_by, held_until }.with_ticks(span, thaws)
  } else {
    none
  }

  amount = packages * size
  Lot {
    origin,
    size,
    amount,
    left: amount,
    uses: [],
    use_by,
    keeps_opened,
    storage,
    freezing,
    span,
  }
}

// So many sealed packages like this one, which no dinner has used.
internal fn Lot.repeated(self, packages: Size, span: Span?) -> Lot {
  proved require @uses.is_empty()

  amount = packages * @size
  Lot { ..copy self, amount, left: amount, span }
}

pub fn Lot.unnumbered(self) -> Lot { Lot { ..copy self, span: none } }

pub fn Lot.is_bought(self, trip: Int, to_freeze: Bool) -> Bool {
  @origin.trip() == trip and (@storage == :frozen) == to_freeze
}

pub fn Lot.packages(self) -> Size { @amount / @size }

// Opening a package can shorten its life. The date on one that was already open allows for that.
pub spec fn Lot.last_fresh_day(self) -> Int {
  was_opened_this_week = @origin != :open_at_home and @uses.size > 0
  if was_opened_this_week { min(@use_by, @uses[0].day + @keeps_opened) } else { @use_by }
}

// Thawed food keeps as if it were opened on its dinner's day, and never beyond its frozen date.
pub spec fn Lot.last_good_day(self) -> Int {
  frozen = @freezing else return @last_fresh_day()
  if frozen.thawed_for is some(day) { min(frozen.until, day + @keeps_opened) } else { frozen.until }
}

pub fn Lot.good_until(self) -> Int {
  claim result == @last_good_day()

  if @freezing is some(frozen) {
    return min(frozen.until, (frozen.thawed_for else return frozen.until) + @keeps_opened)
  }

  if @origin == :open_at_home or @uses.is_empty() { return @use_by }
  min(@use_by, @uses[0].day + @keeps_opened)
}

// How it's kept once the week's dinners so far are over.
pub fn Lot.stored(self) -> Storage {
  frozen = @freezing else return @storage
  if frozen.thawed_for is none { :frozen } else { :thawed }
}

// Whether this night's dinner would have to thaw it.
internal fn Lot.needs_thawing(self, day: Int) -> Bool {
  @freezing is some(frozen) and not frozen.is_thawed_by(day)
}

pub fn Lot.is_open_before(self, day: Int) -> Bool {
  @origin == :open_at_home or @uses.any(use => use.day < day)
}

// It hasn't gone into the freezer by this night's dinner.
pub fn Lot.is_fresh_on(self, day: Int) -> Bool {
  @storage != :frozen and day <= (@freezing?.on else day)
}

pub spec fn Lot.is_good_on(self, day: Int) -> Bool {
  day <= @last_good_day()
    and if @freezing is some(frozen) { @is_fresh_on(day) or frozen.can_thaw_for(day) } else { true }
}

pub fn Lot.usable_on(self, day: Int) -> Size {
  spec is_home = if @origin.trip() is some(on) { on <= day } else { true }
  spec is_open_too_long =
    @origin != :open_at_home and @uses.size > 0 and day - @uses[0].day > @keeps_opened
  spec is_good = if @freezing is some(frozen) {
    (@is_fresh_on(day) or frozen.can_thaw_for(day))
      and day <= frozen.until
      and day - (frozen.thawed_for else day) <= @keeps_opened
  } else {
    day <= @use_by and not is_open_too_long
  }

  claim result == if is_home and is_good { @left } else { 0 }

  if @origin.trip() is some(trip) and day < trip { return 0 }
  if @freezing is some(frozen) and not @is_fresh_on(day) and not frozen.can_thaw_for(day) {
    return 0
  }

  if day <= @good_until() { @left } else { 0 }
}

// Uses as much of what's wanted as this lot can give, and returns how much that was.
internal fn Lot.draw(edit self, day: Day, wanted: Size) -> Size {
  proved require @is_settled_by(day)
  claim @size == old @size and @storage == old @storage
  claim @freezing?.on == (old @freezing)?.on and @freezing?.until == (old @freezing)?.until
  claim result == min(wanted, (old self).usable_on(day)) and @left == old @left - result
  claim @origin == old @origin and @amount == old @amount
  claim @use_by == old @use_by and @keeps_opened == old @keeps_opened
  claim @uses == if result > 0 { old @uses + [Use { day, amount: result }] } else { old @uses }
  claim every night: Day, trip: Int {
    if night <= day { @on_hand(night, trip) == (old self).on_hand(night, trip) }
  }

  claim every night: Day {
    total_during(@uses, night, night + 1)
      == total_during(old @uses, night, night + 1) + if night == day { result } else { 0 }
  }

  amount = min(wanted, @usable_on(day))
  if amount > 0 {
    @uses.push(Use { day, amount })
    @left -= amount
    if edit @freezing is some(frozen) and not frozen.is_thawed_by(day) {
      (frozen.thawed_for, frozen.is_ticked) = (day, false)
    }
  }

  amount
}

// Freezes what's left after this day's dinner, if it's at home and good, and has never been frozen.
internal fn Lot.freeze(edit self, day: Day, until: Int, thaws: [Thaw]) {
  proved require (every use in @uses { use.day <= day })
    and (day > @last_good_day() or day <= until)
  claim self == Lot { ..old self, freezing: @freezing }
  claim old @freezing is none or @freezing == old @freezing
  claim every night: Day, trip: Int {
    if night <= day { @on_hand(night, trip) == (old self).on_hand(night, trip) }
  }

  is_home = (@origin.bought_on() else day) <= day
  if @stored() == :fresh and @left > 0 and is_home and day <= @good_until() {
    @freezing = Freezing { on: day, until }.with_ticks(@span, thaws)
  }
}

// A lot spoils this week if some of it is left, and it won't be good on next week's first night.
pub fn will_spoil(lot: Lot) -> Bool {
  claim result == (lot.left != 0 and lot.last_good_day() < 7)

  lot.left > 0 and lot.good_until() <= last_day
}

// In order, with a night repeated for each lot that it uses.
pub fn nights_using(lots: [Lot]) -> List<Day> {
  lots.flat_map(lot => lot.uses).map(use => use.day).sorted()
}

pub fn used_during(lots: [Lot], from: Int, until: Int) -> Int {
  lots.flat_map(lot => lot.uses).filter(use => from <= use.day < until).sum(use => use.amount)
}

pub spec fn total_during(uses: [Use], from: Int, until: Int) -> Int {
  uses.sum(use => if from <= use.day < until { Int(use.amount) } else { 0 })
}

// Looking back, how much of this was at home and good as a night's cooking began. What's still
// on the list of that night's own trip only counts once an earlier dinner has opened it.
pub spec fn Lot.on_hand(self, day: Int, trip: Int) -> Int {
  was_opened = @uses.size > 0 and @uses[0].day < day
  was_home = match @origin {
    :ticked(on, _) => on <= trip
    :listed(on) => on < trip or was_opened
    else => true
  }

  if was_home and @is_good_on(day) { @amount - total_during(@uses, 0, day) } else { 0 }
}

// It's as it came into the week.
pub spec fn Lot.is_untouched(self) -> Bool {
  @uses.is_empty() and (@freezing is none or @storage == :frozen)
}

// No later night has used it, and it's not waiting to be frozen after this one's dinner.
pub spec fn Lot.is_settled_by(self, day: Int) -> Bool {
  (every use in @uses { use.day <= day }) and (@freezing is none or not @is_fresh_on(day))
}

// It's at home by this night, and no dinner from then on has used it yet.
pub spec fn Lot.is_ready_for(self, day: Int, trip: Int) -> Bool {
  (every use in @uses { use.day < day })
    and @is_settled_by(day)
    and if @origin.trip() is some(on) { on < trip or (on == trip and @uses.size > 0) } else { true }
}

// It was ticked off this trip's list, and only this night has used it.
pub spec fn Lot.is_opened_for(self, day: Int, trip: Int) -> Bool {
  @origin is :ticked(on, _)
    and on == trip
    and @uses.size == 1
    and @uses[0].day == day
    and @is_settled_by(day)
}

// It has whole packages, with this one's size and dates.
pub spec fn Lot.is_like(self, sample: Lot) -> Bool {
  @origin == sample.origin
    and @size == sample.size
    and @amount % @size == 0
    and @storage == sample.storage
    and @use_by == sample.use_by
    and @keeps_opened == sample.keeps_opened
    and @freezing?.on == sample.freezing?.on
    and @freezing?.until == sample.freezing?.until
}

// Bought food comes in whole packages. Anything that's still sealed is one package, which keeps as
// its food does once it's open.
pub spec fn Lot.is_packed_as(self, packaging: Packaging) -> Bool {
  @keeps_opened == packaging.keeps_opened
    and (@origin == :open_at_home or @uses.size > 0 or @amount == @size)
    and if @origin.trip() is some(trip) {
      0 <= trip < 7
        and @amount % @size == 0
        and (@origin is not :listed(_) or @size == packaging.sizes[trip])
    } else {
      true
    }
}

// A food's time runs from when it's bought, however late it's used. What's left unticked is only
// counted on until a trip makes up for it.
pub spec fn Lot.is_dated_by(self, packaging: Packaging, made_up_on: [Day?; 7]) -> Bool {
  keeps = packaging.keeps(@storage)
  is_frozen_in_time = if @storage != :frozen and @freezing is some(frozen) {
    packaging.keeps_frozen is some(days)
      and frozen.until
        == min(frozen.on + days, counted_until(@origin, made_up_on) else frozen.on + days)
  } else {
    true
  }

  is_frozen_in_time and match @origin {
    :ticked(trip, bought_on) => bought_on <= trip and @use_by == bought_on + keeps
    :listed(trip) => 0 <= trip < 7
      and if made_up_on[trip] is some(later) {
        @use_by == min(trip + keeps, later - 1)
      } else {
        @use_by == trip + keeps
      }
    else => true
  }
}

pub spec fn Lot.is_kept_as(self, packaging: Packaging, made_up_on: [Day?; 7]) -> Bool {
  @is_packed_as(packaging) and @is_dated_by(packaging, made_up_on)
}
