// Follows one food through the week, package by package, and buys more of it as it runs out.
// Amounts are in hundredths of the food's unit, and days are counted from the week's first night.
import ./bags { Bag, have_nothing_for, packages_bagged }
import ./counted {
  has_the_lists_of, has_the_stock_of, on_hand, packages_listed, packages_unpacked, stocked, used_on,
}
import ./days { Day }
import ./freezing { Storage, Thaw }
import ./lots { Lot, Origin, Use, counted_until, total_during }
import ./packaging { Packaging }
import ./spans { Span }
import ./turns { draw_from, open_bags, unfrozen_on }

// Each sealed package is followed by itself, so there is a limit, as there is under At home.
pub const max_surplus = 99

// What one night needed, and how much of that was at home or ticked off. With no trip by then,
// `trip` is -1. `may_freeze` says whether the cook has asked to buy this food and freeze it.
pub data Demand { day: Day, need: Size, trip: Int, found: Size, may_freeze: Bool }

// Whether its trip buys the rest to freeze. It's none if that trip can't supply this night at all.
pub spec fn Demand.to_freeze(self, packaging: Packaging) -> Bool? {
  if @trip < 0 { return none }
  if @day - @trip <= packaging.keeps_sealed { return false }
  if @may_freeze and packaging.keeps_frozen is some(days) and @day - @trip <= days {
    true
  } else {
    none
  }
}

pub spec fn Demand.short(self, packaging: Packaging) -> Int {
  if @to_freeze(packaging) is none { @need - @found } else { 0 }
}

pub spec fn Demand.packages(self, trip: Day, to_freeze: Bool, packaging: Packaging) -> Int {
  claim @need != @found or result == 0

  is_asked = @trip == trip and @to_freeze(packaging) == to_freeze
  if is_asked { (@need - @found).ceil_div(packaging.sizes[trip]) } else { 0 }
}

pub type Supply {
  pub readonly packaging: Packaging,
  pub readonly lots: List<Lot>,
  pub readonly bags: List<Bag>,
  // For each trip, the later one that buys afresh whatever it left unticked, if there is one.
  pub readonly made_up_on: [Day?; 7],
  pub readonly shortages: List<Use>,
  pub readonly demands: ProofOnly<List<Demand>> = proof_only([]),
}
  claim every lot in @lots { lot.is_packed_as(@packaging) }
  claim every lot in @lots { lot.is_dated_by(@packaging, @made_up_on) }
  claim every bag in @bags { bag.sample.is_kept_as(@packaging, @made_up_on) }
  // A night is short of a food at most once, and never by nothing.
  claim every shortage in @shortages {
    0 < shortage.amount
      and shortage.amount == total_during(@shortages, shortage.day, shortage.day + 1)
  }
  // Each night counts all that it can of what's at home and good, and gets the rest or is short.
  claim every demand in @demands {
    demand.found == min(demand.need, on_hand(@lots, demand.day, demand.trip))
  }
  claim every demand in @demands {
    demand.found == demand.need or have_nothing_for(@bags, demand.day, demand.trip)
  }
  claim every demand in @demands {
    used_on(@lots, demand.day) == demand.need - demand.short(@packaging)
  }
  claim every demand in @demands {
    total_during(@shortages, demand.day, demand.day + 1) == demand.short(@packaging)
  }

// How many packages the dinners that rely on a trip still need from it.
pub spec fn Supply.packages_needed(self, trip: Day, to_freeze: Bool) -> Int {
  @demands.sum(demand => demand.packages(trip, to_freeze, @packaging))
}

pub spec fn Supply.packages_ticked(self, origin: Origin, storage: Storage, size: Int) -> Int {
  packages_unpacked(@lots, origin, storage, size) + packages_bagged(@bags, origin, storage, size)
}

// No ticked package has been lost, made up, or given another size or date.
spec fn Supply.has_the_ticks_of(self, before: Supply) -> Bool {
  every origin: Origin, storage: Storage, size: Int {
    @packages_ticked(origin, storage, size) == before.packages_ticked(origin, storage, size)
      and packages_unpacked(@lots, origin, storage, size)
        >= packages_unpacked(before.lots, origin, storage, size)
  }
}

// Packages may have been used, frozen or thawed, but they're the ones that there were.
pub spec fn Supply.has_only_moved_since(self, before: Supply) -> Bool {
  @packaging == before.packaging
    and @made_up_on == before.made_up_on
    and @shortages == before.shortages
    and @demands == before.demands
    and @has_the_ticks_of(before)
    and has_the_stock_of(@lots, before.lots)
    and has_the_lists_of(@lots, before.lots, @packaging)
}

// Nights are provided for in order, and a trip's surplus comes after the last of its nights.
pub spec fn Supply.is_ready_for(self, day: Int, trip: Int) -> Bool {
  trip <= day
    and (every demand in @demands { demand.day < day and demand.trip <= trip })
    and (every shortage in @shortages { shortage.day < day })
    and (every bag in @bags { bag.sample.is_settled_by(day) })
    and every lot in @lots { lot.is_ready_for(day, trip) }
}

pub fn Supply.new(
  packaging: Packaging,
  take at_home: List<Lot>,
  take bags: List<Bag> = [],
  made_up_on: [Day?; 7] = [none; 7],
) -> Supply {
  proved require every lot in at_home {
    lot.is_packed_as(packaging) and lot.is_untouched() and lot.origin.trip() is none
  }

  proved require every bag in bags { bag.sample.is_kept_as(packaging, made_up_on) }

  Supply { packaging, lots: at_home, bags, made_up_on, shortages: [] }
}

// Finds what one dinner needs. `trip` is the last shopping day up to that night, if there is one.
// `next` is where the numbers of the fresh packages that it lists begin.
pub fn Supply.provide(
  edit self,
  day: Day,
  need: Size,
  trip: Day?,
  may_freeze: Bool = false,
  next: Span? = none,
) {
  proved require @is_ready_for(day, trip else -1)
  proved require if trip is some(on) and @made_up_on[on] is some(later) { day < later }
  spec at_home = (old @lots).sum(lot => lot.usable_on(day))
  spec ticked = (old @bags).sum(bag => bag.usable_on(day, trip else -1))
  spec unfrozen = unfrozen_on(old @lots, day)
  spec missing = need - at_home - ticked
  spec will_keep = trip is some(on) and on <= day <= on + old @packaging.keeps_sealed
  spec will_freeze = may_freeze
    and trip is some(on)
    and (old @packaging).keeps_frozen is some(days)
    and day <= on + days
  spec is_bought = missing > 0 and (will_keep or will_freeze)

  // Food is listed just when what's usable falls short, and the trip's will still be good.
  claim @lots.count(lot => lot.origin is :listed(_))
    == (old @lots).count(lot => lot.origin is :listed(_)) + if is_bought { 1 } else { 0 }

  // What's usable is subtracted first, and the rest is rounded up to the fewest whole packages.
  claim if is_bought {
    bought = @lots[@lots.size - 1]
    trip is some(on)
      and bought.origin == :listed(on)
      and (bought.storage == :frozen) == not will_keep
      and bought.amount % @packaging.sizes[on] == 0
      and missing <= bought.amount < missing + @packaging.sizes[on]
      and bought.left == bought.amount - missing
  }

  // What a dinner takes is gone, so no later dinner can count on it too.
  // What's at home goes first, except that what's ticked off may go before the freezer's.
  spec before = (old @lots).sum(lot => lot.left)
  claim min(need, max(unfrozen, min(at_home, need - ticked)))
    <= before - @lots[..old @lots.size].sum(lot => lot.left)
    <= min(need, at_home)

  // Whatever can't be found or bought is reported.
  claim if missing > 0 and not is_bought {
    any shortage in @shortages { shortage.day == day and shortage.amount == missing }
  } else {
    @shortages == old @shortages
  }

  claim @packaging == old @packaging
    and @made_up_on == old @made_up_on
    and @is_ready_for(day + 1, trip else -1)
  claim @demands.size == old @demands.size + 1 and @demands[..old @demands.size] == old @demands
  claim @demands.last() is some(demand)
    and demand.day == day
    and demand.need == need
    and demand.trip == (trip else -1)
    and demand.may_freeze == may_freeze
  claim every on: Day, to_freeze: Bool {
    added = @demands[old @demands.size].packages(on, to_freeze, @packaging)
    packages_listed(@lots, on, to_freeze, @packaging)
        == packages_listed(old @lots, on, to_freeze, @packaging) + added
      and @packages_needed(on, to_freeze) == (old self).packages_needed(on, to_freeze) + added
  }

  claim has_the_stock_of(@lots, old @lots)
  claim @has_the_ticks_of(old self)

  lacking = @find(day, need, trip else -1)
  spec drawn = @lots
  @demands = proof_only(
    @demands + [Demand { day, need, trip: trip else -1, found: need - lacking, may_freeze }]
  )
  if lacking == 0 { return }
  if trip is some(on) and way_to_buy(@packaging, day - on, may_freeze) is some((storage, keeps)) {
    var use_by = on + keeps
    if @made_up_on[on] is some(later) { use_by = min(use_by, later - 1) }
    lot = listed_for(Use { day, amount: lacking }, on, use_by, storage, @packaging, next)
    prove lot.is_kept_as(@packaging, @made_up_on)
    @lots.push(lot)
    prove every origin: Origin, kept: Storage, size: Int {
      packages_unpacked(@lots, origin, kept, size) == packages_unpacked(drawn, origin, kept, size)
    }
  } else {
    @shortages.push(Use { day, amount: lacking })
  }

  prove @lots[..old @lots.size] == drawn[..old @lots.size]
}

// Uses what's at home or ticked off, and returns how much is still lacking.
fn Supply.find(edit self, day: Day, need: Size, trip: Int) -> Size {
  proved require @is_ready_for(day, trip)
  spec at_home = (old @lots).sum(lot => lot.usable_on(day))
  spec ticked = (old @bags).sum(bag => bag.usable_on(day, trip))
  spec unfrozen = unfrozen_on(old @lots, day)
  spec before = (old @lots).sum(lot => lot.left)
  claim result == max(0, need - at_home - ticked) and result <= need
  claim need - result == min(need, on_hand(@lots, day, trip))
    and need - result == used_on(@lots, day)
  claim result == 0 or have_nothing_for(@bags, day, trip)
  claim @lots.size >= old @lots.size
  claim min(need, max(unfrozen, min(at_home, need - ticked)))
    <= before - @lots[..old @lots.size].sum(lot => lot.left)
    <= min(need, at_home)

  claim @is_ready_for(day + 1, trip) and @has_only_moved_since(old self)
  claim @lots.count(lot => lot.origin is :listed(_))
    == (old @lots).count(lot => lot.origin is :listed(_))

  prove every lot in @lots { lot.usable_on(day) == lot.on_hand(day, trip) }
  prove @lots.sum(lot => lot.usable_on(day)) == on_hand(@lots, day, trip)
  prove every lot in @lots { total_during(lot.uses, day, day + 1) == 0 }
  prove used_on(@lots, day) == 0
  (opened, rest) = open_bags(edit @bags, @lots, day, trip, need)
  lacking = draw_from(edit @lots, day, rest)
  spec drawn = @lots
  prove unfrozen <= at_home and before - drawn.sum(lot => lot.left) == min(rest, at_home)
  proof only_ticks_were_opened(opened, day, trip, @packaging)
  @lots += opened
  prove @lots[..old @lots.size] == drawn
  prove every lot in @lots { lot.is_kept_as(@packaging, @made_up_on) }
  prove every demand in @demands {
    demand.found == min(demand.need, on_hand(@lots, demand.day, demand.trip))
  }

  lacking
}

// The fewest whole packages that a trip could buy for this use.
fn listed_for(
  use: Use,
  trip: Day,
  use_by: Int,
  storage: Storage,
  packaging: Packaging,
  next: Span?,
) -> Lot {
  proved require use.amount > 0
    and trip <= use.day <= use_by
    and (storage != :frozen or trip < use.day)
  claim result.origin == :listed(trip) and result.storage == storage and result.use_by == use_by
  claim result.uses == [use] and result.is_packed_as(packaging)
  claim result.freezing is none or storage == :frozen
  claim result.amount / result.size == use.amount.ceil_div(result.size)
  claim result.amount % result.size == 0 and result.amount < use.amount + result.size

  size = packaging.sizes[trip]
  count = use.amount.ceil_div(size)
  span = if storage == :fresh { next.map(it => Span { ..it, count }) } else { none }
  var lot = Lot(
    :listed(trip),
    size,
    use_by,
    packaging.keeps_opened,
    packages: count,
    storage: storage,
    span: span,
  )
  _ = lot.draw(use.day, use.amount)
  lot
}

// How to store a food that has to last this many days from its trip, and how long it then keeps.
fn way_to_buy(packaging: Packaging, days: Int, may_freeze: Bool) -> (Storage, Int)? {
  if days <= packaging.keeps_sealed { return (Storage.fresh, Int(packaging.keeps_sealed)) }
  keeps = try packaging.keeps_frozen
  if may_freeze and days <= keeps { (Storage.frozen, Int(keeps)) } else { none }
}

proof fn only_ticks_were_opened(lots: [Lot], day: Day, trip: Int, packaging: Packaging) {
  require every lot in lots { lot.is_opened_for(day, trip) }
  claim lots.count(lot => lot.origin is :listed(_)) == 0
  claim every on: Day, to_freeze: Bool { packages_listed(lots, on, to_freeze, packaging) == 0 }
  claim every storage: Storage, size: Int?, use_by: Int {
    stocked(lots, storage, size, use_by) == 0
  }

  claim every origin: Origin, storage: Storage, size: Int {
    packages_unpacked(lots, origin, storage, size) >= 0
  }

  claim every night: Day { night == day or used_on(lots, night) == 0 }
  claim every night: Day, on: Int { night > day or on_hand(lots, night, on) >= 0 }
  claim on_hand(lots, day, trip) == used_on(lots, day) + lots.sum(lot => lot.left)
}

// Takes in the packages that were ticked off on a trip, and that none of its dinners has opened.
pub fn Supply.keep_surplus(edit self, trip: Day) {
  proved require every demand in @demands { demand.trip <= trip }
  claim @packaging == old @packaging and @demands == old @demands and @has_the_ticks_of(old self)

  // Up to 99 of each tick's packages are followed.
  claim @bags.size == old @bags.size and every at, bag in old @bags {
    @bags[at].packages
      == if bag.sample.origin.trip() == trip { max(0, bag.packages - 99) } else { bag.packages }
  }

  claim every origin: Origin, storage: Storage, size: Int {
    if origin.trip() == trip {
      packages_unpacked(@lots, origin, storage, size)
        >= min(@packages_ticked(origin, storage, size), 99)
    }
  }

  claim has_the_lists_of(@lots, old @lots, @packaging)
  claim has_the_stock_of(@lots, old @lots)
  claim every day: Day {
    if day > trip and (old self).is_ready_for(day, trip) { @is_ready_for(day, day) }
  }

  for at in 0..@bags.size {
    invariant every origin: Origin, storage: Storage, size: Int {
      done = packages_bagged((old @bags)[..at], origin, storage, size)
      gained = packages_unpacked(@lots, origin, storage, size)
        - packages_unpacked(old @lots, origin, storage, size)
      gained >= if origin.trip() == trip { min(done, 99) } else { 0 }
    }

    edit bag = @bags[at]
    if bag.sample.origin.trip() != trip { continue }
    @lots += bag.unpack(min(bag.packages, max_surplus))
  }
}

// Freezes what the cook chose to, after a day's dinner.
pub fn Supply.freeze(edit self, day: Day, chosen: [Span], thaws: [Thaw]) {
  proved require (every demand in @demands { demand.day <= day }) and every lot in @lots {
    every use in lot.uses { use.day <= day }
  }

  claim every trip: Int {
    if (old self).is_ready_for(day + 1, trip) { @is_ready_for(day + 1, trip) }
  }

  // Freezing changes no amount.
  claim @has_only_moved_since(old self)

  keeps = @packaging.keeps_frozen else return
  for edit lot in @lots {
    if lot.span is some(span) and span.is_among(chosen) {
      lot.freeze(
        day,
        min(day + keeps, counted_until(lot.origin, @made_up_on) else day + keeps),
        thaws,
      )
    }
  }

  for edit bag in @bags {
    if bag.sample.span is some(span) and span.is_among(chosen) {
      bag.freeze(day, day + keeps, thaws)
    }
  }
}

// What a trip's list still asks for, either fresh or to freeze.
pub fn Supply.listed(self, trip: Int, to_freeze: Bool) -> List<Lot> {
  @lots.filter(lot => lot.origin is :listed(_) and lot.is_bought(trip, to_freeze))
}

pub fn Supply.left_to_buy(self, trip: Day, to_freeze: Bool = false) -> Int {
  claim result == packages_listed(@lots, trip, to_freeze, @packaging)

  @listed(trip, to_freeze).sum(lot => lot.packages())
}

pub spec fn Supply.buys_any(self, trip: Int, to_freeze: Bool) -> Bool {
  any lot in @lots { lot.is_bought(trip, to_freeze) and lot.packages() > 0 }
}
