// When a line of a shopping list is wanted, and why what's been ticked off it won't do.
import ./days { Day }
import ./groceries { Grocery }
import ./lots { nights_using, used_during }
import ./supply { Supply }

pub data Timing {
  wanted_on: List<Int>,         // The nights that what's left to buy has to last until, in order.
  ticked_too_early: List<Int>,  // The days of ticks that don't last until a dinner that wants them.
  taken_first_on: Day?,         // The night that takes what was ticked off for a later one.
  mistimed_for: Day?,           // The night that ticked food is frozen or thawed wrongly for.
}

// The trip on day `trip` has to last until the day `next_trip`.
pub fn timing_of(grocery: Grocery, trip: Int, next_trip: Int, to_freeze: Bool) -> Timing {
  Grocery { food, supply } = grocery
  Timing {
    wanted_on: wanted_on(supply, trip, to_freeze),
    ticked_too_early: ticked_too_early(supply, trip, next_trip, to_freeze, food.keeps(to_freeze)),
    taken_first_on: taken_first_on(supply, trip, to_freeze),
    mistimed_for: mistimed_for(supply, trip, to_freeze),
  }
}

// The nights that what a line asks for has to last until, as it's bought. Once some is frozen,
// later dinners only need it to have lasted until then.
fn wanted_on(supply: Supply, trip: Int, to_freeze: Bool) -> List<Int> {
  nights = supply.listed(trip, to_freeze).flat_map(lot => {
    lot.uses.map(use => if not to_freeze and lot.freezing is some(frozen) {
      min(Int(use.day), frozen.on)
    } else {
      Int(use.day)
    })
  })

  nights.sorted()
}

// The days on which packages were ticked off that don't last until one of this trip's dinners, and
// would have if they'd been bought on their trip.
fn ticked_too_early(
  supply: Supply,
  trip: Int,
  next_trip: Int,
  to_freeze: Bool,
  keeps: Int,
) -> List<Int> {
  nights = nights_using(supply.lots.filter(lot => lot.is_bought(trip, to_freeze)))
  var days = List<Int>()
  for lot in supply.lots {
    :ticked(on, bought_on) = lot.origin else continue
    if on > trip or lot.left == 0 or lot.good_until() < lot.use_by { continue }
    if not lot.is_bought(on, to_freeze) or (lot.freezing is not none) != to_freeze { continue }
    until = min(on + keeps, next_trip - 1)
    if nights.any(night => lot.use_by < night <= until) and not days.has(bought_on) {
      days.push(bought_on)
    }
  }

  days.sorted()
}

// With some of a food in the freezer, what's ticked off for one dinner may go to an earlier one,
// which uses unfrozen food first. This is that dinner's night, if a later one still wants more.
fn taken_first_on(supply: Supply, trip: Int, to_freeze: Bool) -> Day? {
  if supply.lots.all(lot => lot.freezing is none) { return none }
  ticked = supply.lots.filter(lot => lot.origin is :ticked(_, _) and lot.is_bought(trip, to_freeze))
  night = try nights_using(ticked).first()
  if night < try nights_using(supply.listed(trip, to_freeze)).first() { night } else { none }
}

// The first night that wants more, though some of what's ticked off is left, since the cook has
// frozen or thawed that so that it's no use then.
fn mistimed_for(supply: Supply, trip: Int, to_freeze: Bool) -> Day? {
  nights_using(supply.listed(trip, to_freeze)).first_where(night => {
    supply.lots.any(lot => {
      is_chosen = lot.freezing is some(frozen)
        and (frozen.is_ticked or night < frozen.held_until or not to_freeze)
      is_chosen
        and lot.origin is :ticked(_, _)
        and lot.is_bought(trip, to_freeze)
        and used_during([lot], 0, night + 1) < lot.amount
    })
  })
}
