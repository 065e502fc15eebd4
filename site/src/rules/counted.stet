// What a food's lots add up to, for the claims. None of this runs.
import ./days { Day }
import ./freezing { Storage }
import ./lots { Lot, Origin, total_during }
import ./packaging { Packaging }

pub spec fn on_hand(lots: [Lot], day: Int, trip: Int) -> Int {
  lots.sum(lot => lot.on_hand(day, trip))
}

pub spec fn used_on(lots: [Lot], day: Int) -> Int {
  lots.sum(lot => total_during(lot.uses, day, day + 1))
}

pub spec fn packages_listed(lots: [Lot], trip: Day, to_freeze: Bool, packaging: Packaging) -> Int {
  lots.sum(lot => if lot.origin is :listed(_) and lot.is_bought(trip, to_freeze) {
    Int(lot.amount / packaging.sizes[trip])
  } else {
    0
  })
}

pub spec fn has_the_lists_of(lots: [Lot], before: [Lot], packaging: Packaging) -> Bool {
  every trip: Day, to_freeze: Bool {
    packages_listed(lots, trip, to_freeze, packaging)
      == packages_listed(before, trip, to_freeze, packaging)
  }
}

// How much with this date was at home as the week began, sealed in this size or, with none, open.
pub spec fn stocked(lots: [Lot], storage: Storage, size: Int?, use_by: Int) -> Int {
  lots.sum(lot => {
    is_alike = if size is some(sealed) {
      lot.origin == :sealed_at_home and lot.size == sealed
    } else {
      lot.origin == :open_at_home
    }

    if is_alike and lot.storage == storage and lot.use_by == use_by { Int(lot.amount) } else { 0 }
  })
}

// What was at home as the week began is neither lost nor made up, and keeps its sizes and dates.
pub spec fn has_the_stock_of(lots: [Lot], before: [Lot]) -> Bool {
  every storage: Storage, size: Int?, use_by: Int {
    stocked(lots, storage, size, use_by) == stocked(before, storage, size, use_by)
  }
}

pub spec fn packages_unpacked(lots: [Lot], origin: Origin, storage: Storage, size: Int) -> Int {
  lots.sum(lot => {
    is_alike = origin is :ticked(_, _)
      and lot.origin == origin
      and lot.storage == storage
      and lot.size == size
    if is_alike { Int(lot.packages()) } else { 0 }
  })
}
