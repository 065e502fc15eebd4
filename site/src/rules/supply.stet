// Follows one food through the week, package by package, and buys more of it as it runs out.
// Amounts are in hundredths of the food's unit, and days are counted from the week's first night.
import ./days { Day, KeepingTime }

// Each sealed package is followed by itself, so there is a limit, as there is under At home.
const max_surplus = 99

pub data Packaging { size: Size, keeps_sealed: KeepingTime, keeps_opened: KeepingTime }
  where size > 0

pub data Use { day: Day, amount: Size }

pub type Origin = open_at_home | sealed_at_home | bought(day: Int)

// Some of a food that shares a date. It's one package at home, or all that's bought for one dinner.
pub type Lot {
  pub readonly origin: Origin,
  pub readonly amount: Size,
  pub readonly left: Size,
  pub readonly uses: List<Use>,
  pub readonly use_by: Int,
  pub readonly keeps_opened: KeepingTime,
}
  // Nothing is used twice, before it's bought or after it has spoiled.
  claim @amount == @left + @uses.sum(use => use.amount)
  claim every use in @uses { use.day <= @last_good_day() }
  claim if @origin is :bought(day) {
    every use in @uses { day <= use.day }
  }

pub fn Lot.new(origin: Origin, amount: Size, use_by: Int, packaging: Packaging) -> Lot {
  Lot { origin, amount, left: amount, uses: [], use_by, keeps_opened: packaging.keeps_opened }
}

// Opening a package can shorten its life. The date on one that was already open allows for that.
pub spec fn Lot.last_good_day(self) -> Int {
  was_opened_this_week = @origin != :open_at_home and @uses.size > 0
  if was_opened_this_week { min(@use_by, @uses[0].day + @keeps_opened) } else { @use_by }
}

pub fn Lot.good_until(self) -> Int {
  claim result == @last_good_day()

  if @origin == :open_at_home or @uses.is_empty() { return @use_by }
  min(@use_by, @uses[0].day + @keeps_opened)
}

pub fn Lot.is_open_before(self, day: Int) -> Bool {
  @origin == :open_at_home or @uses.any(use => use.day < day)
}

pub fn Lot.usable_on(self, day: Int) -> Size {
  spec is_home = if @origin is :bought(on) { on <= day } else { true }
  spec is_open_too_long =
    @origin != :open_at_home and @uses.size > 0 and day - @uses[0].day > @keeps_opened
  claim result == if is_home and day <= @use_by and not is_open_too_long { @left } else { 0 }

  if @origin is :bought(trip) and day < trip { return 0 }
  if day <= @good_until() { @left } else { 0 }
}

// Uses as much of what's wanted as this lot can give, and returns how much that was.
fn Lot.draw(edit self, day: Day, wanted: Size) -> Size {
  claim result == min(wanted, (old self).usable_on(day)) and @left == old @left - result
  claim @origin == old @origin and @amount == old @amount

  amount = min(wanted, @usable_on(day))
  if amount > 0 {
    @uses.push(Use { day, amount })
    @left -= amount
  }

  amount
}

pub type Supply {
  pub readonly packaging: Packaging,
  pub readonly lots: List<Lot>,
  pub readonly shortages: List<Use>,
}
  claim every lot in @lots { lot.is_packed_as(@packaging) }

// Bought food comes in whole packages, and its time runs from the trip, however late it's used.
// Anything that's still sealed is one package, which keeps as its food does once it's open.
pub spec fn Lot.is_packed_as(self, packaging: Packaging) -> Bool {
  @keeps_opened == packaging.keeps_opened
    and (@origin == :open_at_home or @uses.size > 0 or @amount == packaging.size)
    and if @origin is :bought(trip) {
      @use_by == trip + packaging.keeps_sealed and @amount % packaging.size == 0
    } else {
      true
    }
}

pub fn Supply.new(packaging: Packaging, take at_home: List<Lot>) -> Supply {
  proved require every lot in at_home { lot.is_packed_as(packaging) }

  Supply { packaging, lots: at_home, shortages: [] }
}

// Finds what one dinner needs. `trip` is the last shopping day up to that night, if there is one.
pub fn Supply.provide(edit self, day: Day, need: Size, trip: Day?) {
  spec missing = need - (old @lots).sum(lot => lot.usable_on(day))
  spec will_keep = trip is some(on) and on <= day <= on + old @packaging.keeps_sealed
  spec is_bought = missing > 0 and will_keep

  // Food is bought just when what's usable at home falls short, and the trip's will still be good.
  claim @lots.size == old @lots.size + if is_bought { 1 } else { 0 }

  // What's at home is subtracted first, and the rest is rounded up to the fewest whole packages.
  claim if is_bought {
    bought = @lots[old @lots.size]
    bought.origin is :bought(on)
      and trip == on
      and bought.amount % @packaging.size == 0
      and missing <= bought.amount < missing + @packaging.size
      and bought.left == bought.amount - missing
  }

  // What a dinner takes is gone, so no later dinner can count on it too.
  claim @lots[..old @lots.size].sum(lot => lot.left)
    == (old @lots).sum(lot => lot.left) - (need - max(0, missing))

  // Whatever can't be found or bought is reported.
  claim if missing > 0 and not is_bought {
    any shortage in @shortages { shortage.day == day and shortage.amount == missing }
  } else {
    @shortages == old @shortages
  }

  lacking = draw_from(edit @lots, day, need)
  if lacking == 0 { return }
  if trip is some(on) and on <= day <= on + @packaging.keeps_sealed {
    amount = lacking.ceil_div(@packaging.size) * @packaging.size
    var lot = Lot(:bought(on), amount, on + @packaging.keeps_sealed, @packaging)
    _ = lot.draw(day, lacking)
    @lots.push(lot)
  } else {
    @shortages.push(Use { day, amount: lacking })
  }
}

// Uses the lots that will spoil soonest, open ones first, and returns how much is still lacking.
fn draw_from(edit lots: List<Lot>, day: Day, need: Size) -> Size {
  claim result == max(0, need - (old lots).sum(lot => lot.usable_on(day)))
  claim lots.size == old lots.size
  claim lots.sum(lot => lot.left) == (old lots).sum(lot => lot.left) - (need - result)

  lots.sort_by(lot => (lot.good_until(), not lot.is_open_before(day)))
  var lacking = need
  spec sorted = lots
  for at in 0..lots.size {
    invariant lacking == max(0, need - sorted[..at].sum(lot => lot.usable_on(day)))

    lacking -= lots[at].draw(day, lacking)
  }

  lacking
}

// Takes in packages that were bought on a trip for a dinner that has since been dropped.
pub fn Supply.keep_surplus(edit self, trip: Day, packages_bought: Size) {
  surplus = (packages_bought - @packages_from(trip)).clamp(0, max_surplus)
  lot = Lot(:bought(trip), @packaging.size, trip + @packaging.keeps_sealed, @packaging)
  @lots += List.filled(surplus, lot)
}

fn Supply.packages_from(self, trip: Int) -> Int {
  @lots.filter(lot => lot.origin == :bought(trip)).sum(lot => lot.amount / @packaging.size)
}

// What one trip has to get of a food.
pub data Purchase {
  needed: Int,
  at_home: Int,    // The part that's there already, from before the week or from an earlier trip.
  short: Int = 0,  // The part that's needed too late for this trip's food to keep.
  packages: Int,
  surplus: Int = 0,  // How many of the packages are already bought, and no longer needed.
}

// The trip on day `trip` has to last until the day `next_trip`.
pub fn Supply.purchase(self, trip: Int, next_trip: Int) -> Purchase {
  bought = @lots.filter(lot => lot.origin == :bought(trip))
  others = @lots.filter(lot => lot.origin != :bought(trip))
  short = @shortages.filter(lack => trip <= lack.day < next_trip).sum(lack => lack.amount)
  Purchase {
    needed: used_during(@lots, trip, next_trip) + short,
    at_home: used_during(others, trip, next_trip),
    short,
    packages: @packages_from(trip),
    surplus: bought.count(lot => lot.uses.all(use => use.day >= next_trip)),
  }
}

pub fn used_during(lots: [Lot], from: Int, until: Int) -> Int {
  lots.flat_map(lot => lot.uses).filter(use => from <= use.day < until).sum(use => use.amount)
}
