// Everything that a family has told the page. The rest is worked out from this, in forecast.stet.
import json { Json }
import time
import ./cookbook { Amount, Count, Food, Recipe, Scale }
import ./days { Date, Day, week_length }
import ./freezing { Storage }
import ./packaging { PackageSize }
import ./planned { is_next_school_day, may_freeze, need, size_on }
import ./spans { Purpose, Span }

pub data Person { key id: Int, name: Text }

pub table Pace    | minutes: Int? | label: Str {
  quarter_hour    | 15            | "15 min"
  half_hour       | 30            | "30 min"
  three_quarters  | 45            | "45 min"
  hour            | 60            | "1 hour"
  hour_and_a_half | 90            | "1½ hours"
  unhurried       | none          | "No rush"
}

pub fn Pace.allows(self, recipe: Recipe) -> Bool { recipe.minutes <= (@minutes else return true) }

pub const max_lunches = 20
pub type Lunches = Int where 0 <= it <= max_lunches

// `buys_to_freeze` has the foods to buy and freeze, if they wouldn't keep from their trip.
pub data Cooking {
  recipe: Int,
  scale: Scale = :single,
  freezes_rest: Bool = false,
  buys_to_freeze: List<Int> = [],
  lunches: Lunches = 0,
}

pub type Dinner = cook(Cooking) | leftovers(recipe: Int) | out

pub fn Dinner.dish(self) -> Int? {
  match self {
    :cook(cooking) => cooking.recipe
    :leftovers(recipe) => recipe
    :out => none
  }
}

pub const max_guests = 20
pub type Guests = Int where 0 <= it <= max_guests

// Some packages that were ticked off a shopping list together. If more are needed later, they get a
// tick of their own. `size` is as it is for a Stock. Earlier versions saved no date. A tick of
// packages to freeze notes how many its list had `fresh_beside` them, ticked or not.
pub data Tick {
  food: Int,
  packages: Size,
  size: Amount? = none,
  ticked_on: time.Date? = none,
  purpose: Purpose = :fresh,
  fresh_beside: Size = 0,
}

pub fn Tick.is_to_freeze(self) -> Bool { @purpose != :fresh }

// `makes_up_for` has the dates of earlier trips whose unticked food isn't counted on from this
// night's trip onward, even if a dinner before it was planned to open that food. `freezes` has the
// packages to freeze after its dinner, as far as they're left and good, and `thaws` has
// those that are ticked as thawed for it.
pub data Night {
  away: List<Int> = [],
  guests: Guests = 0,
  pace: Pace = :unhurried,
  is_shopping_day: Bool = false,
  ticks: List<Tick> = [],
  makes_up_for: List<time.Date> = [],
  dinner: Dinner? = none,
  freezes: List<Span> = [],
  thaws: List<Span> = [],
}

// What was bought, frozen or thawed belongs to a date, so a night that gets another forgets it.
pub fn Night.redated(self) -> Night {
  Night { ..copy self, ticks: [], makes_up_for: [], freezes: [], thaws: [] }
}

pub type Holding = opened(Amount) | sealed(packages: Count)

// Groceries that are at home as the week begins. Sealed packages that were saved without a `size`
// have their food's, which `save_food` writes here before it changes. If they were ticked as
// thawed, `thawed_until` is the last date that the tick allowed.
pub data Stock {
  key id: Int,
  food: Int,
  holding: Holding,
  use_by: Date,
  size: Amount? = none,
  storage: Storage = :fresh,
  thawed_until: Date? = none,
} where thawed_until is none or (storage == :thawed and use_by <= (thawed_until else use_by))

pub type Leftovers = Int where 1 <= it <= 999, "Enter from 1 to 999 portions."

// Cooked portions that are at home as the week begins.
pub data Stash { key id: Int, recipe: Int, portions: Leftovers, cooked_on: Date, is_frozen: Bool }

// The size that a food was sold in until it was changed.
pub data EarlierSize { food: Int, size: Amount, changed_on: time.Date }

// `earlier_sizes` has the oldest first.
pub data Plan {
  starts_on: Date,
  nights: List<Night> = List.filled(week_length, Night {}),
  people: List<Person> = [],
  foods: List<Food> = [],
  recipes: List<Recipe> = [],
  stock: List<Stock> = [],
  stash: List<Stash> = [],
  next_id: Int = 1,
  earlier_sizes: List<EarlierSize> = [],
} where nights.size == week_length

pub Plan is Json

pub fn Plan.new_id(edit self) -> Int {
  @next_id += 1
  @next_id - 1
}

// For a plan that takes another's place. A form in another tab may still hold one of that plan's
// ids, and would overwrite whatever was given it next.
pub fn Plan.retire_ids_of(edit self, replaced: Plan) { @next_id = max(@next_id, replaced.next_id) }

// Two foods with one id would each count the same groceries at home, and carry them over twice.
pub fn Plan.has_distinct_foods(self) -> Bool {
  claim result == every at, food in @foods {
    food.id < @next_id and every earlier in 0..at { @foods[earlier].id != food.id }
  }

  @foods.all(food => food.id < @next_id and @foods.count(other => other.id == food.id) == 1)
}

pub fn Plan.recipe(self, id: Int) -> Recipe? {
  claim if result is some(found) { found.id == id and @recipes.has(found) }
  claim (result is none) == every recipe in @recipes { recipe.id != id }

  @recipes.first_where(recipe => recipe.id == id)
}

pub fn Plan.recipe_of(self, dinner: Dinner) -> Recipe? { @recipe(try dinner.dish()) }
pub fn Plan.food(self, id: Int) -> Food? { @foods.first_where(food => food.id == id) }

// The first change to a food's size that came after a day.
fn Plan.resizing_after(self, food: Food, day: Int) -> EarlierSize? {
  @earlier_sizes.first_where(it => it.food == food.id and day < @day_of(it.changed_on))
}

// The size that a trip on this day buys.
pub fn Plan.size_on(self, food: Food, day: Int) -> Amount {
  claim result.units == size_on(self, food, day)

  @resizing_after(food, day)?.size else food.package_size
}

pub fn Plan.sizes_this_week(self, food: Food) -> [PackageSize; 7] {
  claim every day in 0..7 { result[day] == size_on(self, food, day) }

  var sizes: [PackageSize; 7] = [food.package_size.units; 7]

  // Most foods haven't changed since the week began, and every offer follows them all again.
  if @resizing_after(food, 0) is none { return sizes }
  for day in 0..week_length { sizes[day] = @size_on(food, day).units }
  sizes
}

pub fn Plan.date_of(self, day: Int) -> time.Date {
  claim time.epoch_day(result) == time.epoch_day(@starts_on) + day

  @starts_on.plus_days(day) else panic("no food keeps for thousands of years")
}

pub fn Plan.day_of(self, date: time.Date) -> Int {
  Int(date.day_number()) - @starts_on.day_number()
}

// School is from Monday to Friday, so this may be a day of next week.
pub fn Plan.next_school_day(self, day: Day) -> Int {
  claim is_next_school_day(self, day, result)

  match @date_of(day).weekday() {
    5 => day + 3
    6 => day + 2
    else => day + 1
  }
}

// A food that has been removed is on no list, so its ticks don't count. Nor does one that came from
// a reminder to thaw, since the list itself may have been on paper.
pub fn Plan.has_ticks(self, trip: Day) -> Bool {
  claim result == any tick in @nights[trip].ticks {
    tick.purpose is not :thawed_for(_) and any food in @foods { food.id == tick.food }
  }

  @nights[trip].ticks.any(
    tick => tick.purpose is not :thawed_for(_) and @food(tick.food) is not none
  )
}

// The first later trip that buys afresh what this one left unticked.
pub fn Plan.made_up_on(self, trip: Day) -> Day? {
  claim if result is some(day) {
    trip < day
      and @nights[day].is_shopping_day
      and @has_ticks(trip)
      and any date in @nights[day].makes_up_for { @day_of(date) == trip }
  }

  for day in trip + 1..week_length {
    makes_up = @nights[day].makes_up_for.any(date => @day_of(date) == trip)
    if makes_up and @nights[day].is_shopping_day and @has_ticks(trip) { return day }
  }

  none
}

// The day from which a tick's food keeps.
pub fn Plan.bought_on(self, trip: Day, tick: Tick) -> Int {
  min(Int(trip), @day_of(tick.ticked_on else return trip))
}

// The number of the package that follows a line's packages in a trip's first so many ticks.
pub fn Plan.next_on_line(self, trip: Day, ticks: Size, food: Int, purpose: Purpose) -> Span {
  earlier =
    @nights[trip].ticks[..ticks].filter(tick => tick.food == food and tick.purpose == purpose)
  Span {
    food,
    source: :trip(@date_of(trip), purpose),
    first: earlier.sum(tick => tick.packages),
    count: 0,
  }
}

pub fn Plan.span_of_tick(self, trip: Day, at: Size) -> Span {
  tick = @nights[trip].ticks[at]
  Span { ..@next_on_line(trip, at, tick.food, tick.purpose), count: tick.packages }
}

pub fn Plan.diners(self, day: Day) -> Size {
  @people.count(person => not @nights[day].away.has(person.id)) + @nights[day].guests
}

// Shopping is done before dinner, so a trip counts for its own night.
pub fn Plan.last_trip(self, day: Day) -> Day? {
  claim if result is some(trip) { trip <= day and @nights[trip].is_shopping_day }
  claim every later in (result else -1) + 1..=day { not @nights[later].is_shopping_day }

  for trip in reverse 0..=day {
    if @nights[trip].is_shopping_day { return trip }
  }

  none
}

// A dinner of this recipe, as it's written or else scaled up to feed everyone who's home.
pub fn Plan.cooking_for(self, day: Day, recipe: Recipe) -> Dinner {
  scale = recipe.scale_for(max(@diners(day), recipe.portions)) else Scale.quadruple
  :cook(Cooking { recipe: recipe.id, scale })
}

pub fn Plan.without_dinner(self, day: Day) -> Plan {
  var emptied = copy self
  emptied.nights[day].dinner = none
  emptied
}

pub fn Plan.swap_dinners(edit self, from: Day, to: Day) {
  moved = copy @nights[from].dinner
  @nights[from].dinner = copy @nights[to].dinner
  @nights[to].dinner = moved
}

pub fn Plan.set_home(edit self, day: Day, person: Int, is_home: Bool) {
  @nights[day].away.retain(id => id != person)
  if not is_home { @nights[day].away.push(person) }
}

pub fn Plan.set_scale(edit self, day: Day, scale: Scale) {
  if edit @nights[day].dinner is some(:cook(cooking)) { cooking.scale = scale }
}

pub fn Plan.set_freezing(edit self, day: Day, freezes_rest: Bool) {
  if edit @nights[day].dinner is some(:cook(cooking)) { cooking.freezes_rest = freezes_rest }
}

pub fn Plan.set_lunches(edit self, day: Day, lunches: Lunches) {
  // Nothing changes that a shopping list is worked out from.
  claim self == Plan { ..old self, nights: @nights }
  claim every at, night in old @nights {
    @nights[at] == Night { ..night, dinner: @nights[at].dinner }
  }

  claim every night: Day, food: Int {
    need(self, night, food) == need(old self, night, food)
      and may_freeze(self, night, food) == may_freeze(old self, night, food)
  }

  if edit @nights[day].dinner is some(:cook(cooking)) { cooking.lunches = lunches }
}

pub fn Plan.buys_to_freeze(self, day: Day, food: Int) -> Bool {
  @nights[day].dinner is some(:cook(cooking)) and cooking.buys_to_freeze.has(food)
}

// The first night that a tick's frozen packages may serve. While its list's fresh ones are still to
// be ticked, they're held for the dinner that asked for them. Otherwise an earlier dinner would
// take them, and ticking one line would make the other vanish.
pub fn Plan.held_until(self, trip: Day, tick: Tick, food: Food) -> Int {
  fresh = @nights[trip].ticks.filter(other => other.food == food.id and not other.is_to_freeze())
  if fresh.sum(other => other.packages) >= tick.fresh_beside { return 0 }
  too_late = trip + food.keeps_sealed + 1
  for day in too_late..week_length {
    if @buys_to_freeze(day, food.id) { return too_late }
  }

  0
}

pub fn Plan.set_buying_to_freeze(edit self, day: Day, food: Int, is_chosen: Bool) {
  if edit @nights[day].dinner is some(:cook(cooking)) {
    cooking.buys_to_freeze.retain(id => id != food)
    if is_chosen { cooking.buys_to_freeze.push(food) }
  }
}

// Drops what was chosen for packages that are gone.
pub fn Plan.forget_packages(edit self, is_gone: fn(Span) -> Bool) {
  for edit night in @nights {
    night.freezes.retain(span => not is_gone(span))
    night.thaws.retain(span => not is_gone(span))
  }
}
