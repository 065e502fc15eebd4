// The sum behind a line of a shopping list. It only reads a supply that has been followed through
// the week, and changes nothing that's bought.
import ./counted { packages_listed }
import ./days { Day }
import ./lots { Use, nights_using, used_during }
import ./supply { Supply }

// What one trip has to get of a food, either fresh or to freeze.
pub data Purchase {
  needed: Int,
  at_home: Int,    // The part that's there already, from before the week or from an earlier trip.
  short: Int = 0,  // The part that's needed too late for this trip's food to keep.
  packages: Int,
  surplus: Int = 0,  // How many of the packages are ticked off, and wanted by no dinner this week.
  for_later: List<Use> = [],  // The night and size of each that a later trip's dinner opens.
  reopens: Bool = false,  // Whether fewer would do, if an open one kept between dinners.
}

// The trip on day `trip` has to last until the day `next_trip`.
pub fn purchase_of(supply: Supply, trip: Day, next_trip: Int, to_freeze: Bool = false) -> Purchase {
  claim result.packages >= packages_listed(supply.lots, trip, to_freeze, supply.packaging) >= 0
  claim if supply.buys_any(trip, to_freeze) { result.packages > 0 }

  bought = supply.lots.filter(lot => lot.is_bought(trip, to_freeze))
  is_idle = if to_freeze {
    bought.is_empty()
  } else {
    supply.lots.is_empty() and supply.shortages.is_empty()
  }

  if is_idle { return Purchase { needed: 0, at_home: 0, packages: 0 } }
  counted = nights_counted(supply, trip, next_trip, to_freeze)

  // A night opens ticked packages before listed ones, and finishes all but its last.
  opened = bought.filter(lot => lot.is_open_before(next_trip)).sorted_by(lot => {
    first = lot.uses[0]
    (first.day, first.amount < lot.amount, lot.origin is :listed(_), not lot.is_fresh_on(first.day))
  })

  short = supply.shortages.filter(lack => counted.has(lack.day)).sum(lack => lack.amount)
  used =
    supply.lots.flat_map(lot => lot.uses).filter(use => counted.has(use.day)).sum(use => use.amount)
  unused = opened.sum(lot => lot.amount) - used_during(opened, trip, next_trip)
  nights = nights_using(opened).filter(night => night < next_trip)
  for_later = bought.filter_map(lot => {
    day = (try lot.uses.first()).day
    if day >= next_trip { Use { day, amount: lot.amount } } else { none }
  })

  Purchase {
    needed: used + short,
    at_home: used - used_during(bought, trip, next_trip),
    short,
    packages: bought.sum(lot => lot.packages()),
    // A package that has gone off before a dinner that wanted it isn't one too many.
    surplus: bought.count(
      lot => lot.uses.is_empty() and nights.all(night => night <= lot.good_until())
    ),
    for_later: for_later.sorted_by(use => (use.day, use.amount)),
    reopens: opened.last() is some(last) and unused >= last.size,
  }
}

// The nights whose needs a line adds up. If a food has two lines, each has the nights that use its
// packages, and the fresh one has any others.
fn nights_counted(supply: Supply, trip: Int, next_trip: Int, to_freeze: Bool) -> List<Int> {
  nights = List.filled_by(next_trip - trip, at => trip + at)
  twins = supply.lots.filter(lot => lot.is_bought(trip, not to_freeze))
  if twins.is_empty() { return nights }
  own = supply.lots.filter(lot => lot.is_bought(trip, to_freeze))
  has_others = not to_freeze and not own.is_empty()
  nights.filter(night => {
    used_during(own, night, night + 1) > 0
      or (has_others and used_during(twins, night, night + 1) == 0)
  })
}
