// The packages that are worth watching this week, with how much is in each from night to night.
import ./cookbook { Food }
import ./days { Day, week_length }
import ./forecast { Forecast }
import ./freezing { Storage }
import ./groceries { Grocery }
import ./lots { Lot, Use, used_during, will_spoil }
import ./supply { Supply }

// What's in a package after one night's dinner, and where it spends that night.
pub data Level { used: Int, left: Int, is_open: Bool, storage: Storage = :fresh }

pub type Ending =
  | runs_short(Use)
  | spoils(left: Int, after: Int)
  | finished(day: Day)
  | keeps(left: Int)
  | made_up_for(day: Day)

// A night has no level if the package isn't at home, or is empty or spoiled. `lots` has all the
// packages with just this story.
pub data Lane {
  food: Food,
  amount: Int,
  levels: List<Level?>,
  ending: Ending,
  lots: List<Lot> = [],
}

pub fn Lane.count(self) -> Int { @lots.size }

table urgency(ending: Ending) -> Int {
  :runs_short(_)  => 0
  :spoils(_, _)   => 1
  :keeps(_)       => 2
  :finished(_)    => 3
  :made_up_for(_) => 4
}

pub fn lanes_of(forecast: Forecast) -> List<Lane> {
  forecast.groceries.flat_map(lanes_for)
    .sorted_by(lane => (urgency(lane.ending), lane.food.name[..]))
}

pub fn lanes_for(grocery: Grocery) -> List<Lane> {
  var lanes = List<Lane>()
  for shortage in grocery.supply.shortages {
    levels: List<Level?> = List.filled(week_length, none)
    lanes.push(Lane {
      food: grocery.food,
      amount: shortage.amount,
      levels,
      ending: :runs_short(shortage),
    })
  }

  var stories = Map<Lot, List<Lot>>()
  for lot in grocery.supply.lots.filter(is_worth_watching) {
    stories.get_or_insert(lot.unnumbered(), []).push(lot)
  }

  for lot, lots in stories {
    lanes.push(Lane {
      food: grocery.food,
      amount: lot.amount,
      levels: List.filled_by(week_length, day => level_on(lot, day)),
      ending: ending_of(lot, grocery.supply),
      lots,
    })
  }

  lanes
}

// This leaves out what one dinner opens and finishes, and what stays sealed and good, unless it's
// frozen or thawed this week.
fn is_worth_watching(lot: Lot) -> Bool {
  stays_open = lot.uses.first() is some(first) and first.amount < lot.amount
  is_bought_to_freeze = lot.storage == :frozen and lot.origin.trip() is not none
  lot.origin == :open_at_home
    or stays_open
    or will_spoil(lot)
    or lot.stored() != lot.storage
    or is_bought_to_freeze
}

// A bar begins with its trip, or with its tick if it spoils or is frozen before then.
fn first_shown(lot: Lot) -> Int {
  if lot.origin is :ticked(trip, bought_on) and (lot.freezing?.on else lot.good_until()) < trip {
    return bought_on
  }

  lot.origin.trip() else 0
}

fn level_on(lot: Lot, day: Int) -> Level? {
  if not first_shown(lot) <= day <= lot.good_until() { return none }
  before = lot.amount - used_during([lot], 0, day)
  if before == 0 { return none }
  used = used_during([lot], day, day + 1)
  Level {
    used,
    left: before - used,
    is_open: lot.is_open_before(day + 1),
    storage: storage_on(lot, day),
  }
}

fn storage_on(lot: Lot, day: Int) -> Storage {
  frozen = lot.freezing else return lot.storage
  if frozen.is_thawed_by(day + 1) { :thawed } else if frozen.on <= day { :frozen } else { :fresh }
}

fn ending_of(lot: Lot, supply: Supply) -> Ending {
  if lot.origin is :listed(trip) and supply.made_up_on[trip] is some(day) {
    if lot.left > 0 and lot.good_until() == day - 1 { return :made_up_for(day) }
  }

  if will_spoil(lot) { return :spoils(lot.left, lot.good_until()) }
  if lot.left == 0 and lot.uses.last() is some(last) {
    :finished(last.day)
  } else {
    :keeps(lot.left)
  }
}
