// The order in which a dinner uses what's at home and what's been ticked off.
import ./bags { Bag, have_nothing_for, packages_bagged }
import ./counted {
  has_the_lists_of, has_the_stock_of, on_hand, packages_listed, packages_unpacked, stocked, used_on,
}
import ./days { Day }
import ./freezing { Storage }
import ./lots { Lot, Origin }
import ./packaging { Packaging }

// A package's place in the line for one dinner. The fields are compared from first to last, and
// the lesser goes first. So unfrozen food goes before the freezer's. In each, what will spoil
// soonest goes first, then what's open, and then what's thawed.
data Turn {
  needs_thawing: Bool,
  good_until: Int,
  is_sealed: Bool,
  is_unthawed: Bool = true,

  // These only tell the freezer's packages apart, even once they're out. Smaller ones go first,
  // and then those from an earlier list or line.
  size: Size = 0,
  trip: Int = -1,  // What was at home has no trip, and so comes before any.
  is_bought_to_freeze: Bool = false,
}

Turn is Ordered

fn turn_of(lot: Lot, day: Int) -> Turn {
  (needs_thawing, is_sealed) = (lot.needs_thawing(day), not lot.is_open_before(day))
  (stored, good_until) = (lot.stored(), lot.good_until())
  if stored == :fresh { return Turn { needs_thawing, good_until, is_sealed } }
  trip = lot.origin.trip()
  Turn {
    needs_thawing,
    good_until,
    is_sealed,
    is_unthawed: stored != :thawed,
    size: if needs_thawing or is_sealed { lot.left } else { 0 },
    trip: trip else -1,
    is_bought_to_freeze: trip is not none and lot.storage == :frozen,
  }
}

// Uses the lots in their turn, and returns how much is still lacking.
internal fn draw_from(edit lots: List<Lot>, day: Day, need: Size) -> Size {
  proved require every lot in lots { lot.is_settled_by(day) }
  claim result == max(0, need - (old lots).sum(lot => lot.usable_on(day)))
  claim lots.size == old lots.size
  claim lots.count(lot => lot.origin is :listed(_))
    == (old lots).count(lot => lot.origin is :listed(_))
  claim lots.sum(lot => lot.left) == (old lots).sum(lot => lot.left) - (need - result)
  claim every night: Day {
    used_on(lots, night) == used_on(old lots, night) + if night == day { need - result } else { 0 }
  }

  // The rest of the week's story is left as it was.
  claim every night: Day, trip: Int {
    if night <= day { on_hand(lots, night, trip) == on_hand(old lots, night, trip) }
  }

  claim every packaging: Packaging { has_the_lists_of(lots, old lots, packaging) }
  claim has_the_stock_of(lots, old lots)
  claim every origin: Origin, storage: Storage, size: Int {
    packages_unpacked(lots, origin, storage, size)
      == packages_unpacked(old lots, origin, storage, size)
  }

  claim every trip: Int {
    if (every lot in old lots { lot.is_ready_for(day, trip) }) {
      every lot in lots { lot.is_ready_for(day + 1, trip) }
    }
  }

  claim every packaging: Packaging, made_up_on: [Day?; 7] {
    if (every lot in old lots { lot.is_kept_as(packaging, made_up_on) }) {
      every lot in lots { lot.is_kept_as(packaging, made_up_on) }
    }
  }

  lots.sort_by(lot => turn_of(lot, day))
  var lacking = need
  spec sorted = lots
  for at in 0..lots.size {
    invariant lacking == max(0, need - sorted[..at].sum(lot => lot.usable_on(day)))

    lacking -= lots[at].draw(day, lacking)
  }

  lacking
}

pub spec fn unfrozen_on(lots: [Lot], day: Int) -> Int {
  lots.sum(lot => if lot.needs_thawing(day) { 0 } else { Int(lot.usable_on(day)) })
}

// How much of what's at home goes before this ticked package.
fn ahead_of(sample: Lot, lots: [Lot], day: Day) -> Int {
  claim 0 <= unfrozen_on(lots, day) <= result <= lots.sum(lot => lot.usable_on(day))

  lots.sum(lot => {
    is_ahead = not lot.needs_thawing(day) or turn_of(lot, day) <= turn_of(sample, day)
    if is_ahead { Int(lot.usable_on(day)) } else { 0 }
  })
}

// Opens as few of a trip's ticked packages as will do, each in its turn among the lots at home, and
// also returns how much of the need is left for those.
internal fn open_bags(
  edit bags: List<Bag>,
  lots: [Lot],
  day: Day,
  trip: Int,
  need: Size,
) -> (List<Lot>, Size) {
  proved require trip <= day and every bag in bags { bag.sample.is_settled_by(day) }
  spec beyond_bags = need - (old bags).sum(bag => bag.usable_on(day, trip))
  spec at_home = lots.sum(lot => lot.usable_on(day))
  claim max(beyond_bags, min(need, unfrozen_on(lots, day))) <= result.1 <= need
  claim result.1 <= at_home or result.1 == beyond_bags
  claim used_on(result.0, day) == need - result.1
  claim every lot in result.0 {
    lot.is_opened_for(day, trip) and (result.1 <= at_home or lot.left == 0)
  }

  claim every origin: Origin, storage: Storage, size: Int {
    packages_unpacked(result.0, origin, storage, size)
        + packages_bagged(bags, origin, storage, size)
      == packages_bagged(old bags, origin, storage, size)
  }

  // A night that lacks something has emptied every bag that it can use, and none is ever refilled.
  claim result.1 <= at_home or have_nothing_for(bags, day, trip)
  claim every night: Day, on: Int {
    if have_nothing_for(old bags, night, on) {
      have_nothing_for(bags, night, on)
        and (night >= day or on > trip or on_hand(result.0, night, on) == 0)
    }
  }

  claim every bag in bags { bag.sample.is_settled_by(day) }
  claim every packaging: Packaging, made_up_on: [Day?; 7] {
    if (every bag in old bags { bag.sample.is_kept_as(packaging, made_up_on) }) {
      (every bag in bags { bag.sample.is_kept_as(packaging, made_up_on) })
        and every lot in result.0 { lot.is_kept_as(packaging, made_up_on) }
    }
  }

  bags.sort_by(bag => turn_of(bag.sample, day))
  var opened = List<Lot>(), lacking = need
  spec sorted = bags
  for at in 0..bags.size {
    invariant need - sorted[..at].sum(bag => bag.usable_on(day, trip)) <= lacking <= need
    invariant lacking >= min(need, unfrozen_on(lots, day))
    invariant lacking <= at_home
      or lacking == need - sorted[..at].sum(bag => bag.usable_on(day, trip))
    invariant used_on(opened, day) == need - lacking
    invariant lacking <= at_home or have_nothing_for(bags[..at], day, trip)

    wanted = max(0, lacking - ahead_of(bags[at].sample, lots, day))
    lot = bags[at].open(day, trip, wanted) else continue
    lacking -= lot.uses[0].amount
    opened.push(lot)
  }

  (opened, lacking)
}
