// One trip's shopping list.
import icons { Icon }
import widgets/dialog
import widgets/toasts
import ../rules/cookbook { Aisle }
import ../rules/days { Day, week_length }
import ../rules/shopping { Line, Trip, count_by_size, tick_off, trips, untick }
import ../state
import ../wording

pub view TripCard(trip: Trip) {
  name = state.day_name(trip.day)

  <div id="trip-{trip.day}">
    <header>
      <div>
        <h3>"{name}'s trip"</h3>
        <small class="muted">
          "{trip.left_to_buy()} to buy, for dinners through {state.day_name(trip.until)}"
        </small>
      </div>
      <button
        class="ghost small screen-only"
        aria-label="Copy {name}'s list"
        disabled={trip.left_to_buy() == 0}
        on.click={await copy_list(trip)}
      >
        <Icon name={icons.clipboard}/>"Copy"
      </button>
    </header>
    for aisle in Aisle.all if trip.to_buy.any(line => line.food.aisle == aisle) {
      <h4>{aisle.label}</h4>
      for line in trip.to_buy if line.food.aisle == aisle key (line.food.id, line.to_freeze) {
        <Item day={trip.day} line={line}/>
      }
    }
    if not trip.at_home.is_empty() {
      <p class="at-home muted">
        "Already at home: {wording.list(trip.at_home.map(line => line.food.name))}."
      </p>
    }
  </div>
}

view Item(day: Day, line: Line) {
  <label class="item">
    <input
      type="checkbox"
      checked={line.is_ticked()}
      on.change={if checked { await tick(day, line) } else { take_back(day, line) }}
    />
    <span class="name">{name_of(line)}</span>
    <b>{to_buy(line)}</b>
    <small>{working(line)}</small>
  </label>

  // A line that asks for more has no checked box, so its ticks need another way to be taken back.
  if not line.ticks.is_empty() and not line.is_ticked() {
    <button
      class="link untick screen-only"
      aria-label="Untick {name_of(line)} on {state.day_name(day)}'s list"
      on.click={take_back(day, line)}
    >
      "Untick"
    </button>
  }
}

fn name_of(line: Line) -> Text {
  "{line.food.name}{if line.to_freeze { ", to freeze" } else { "" }}"
}

fn tick(day: Day, take line: Line) {
  (today, trip_date) = (state.today(), state.plan.date_of(day))
  if line.night_missed(state.plan.day_of(today)) is some(night) {
    until = state.day_name(state.plan.day_of(today) + line.keeps())
    agrees = await dialog.confirm(
      "Tick off {line.food.name} before {state.day_name(day)}'s trip?",
      detail: "It would keep only until {until}, and it's for {state.day_name(night)}.",
      accept: "Tick it off",
    )

    // Another tab may have changed the list while this one was asking.
    is_still_listed = state.plan.date_of(day) == trip_date
      and trips(state.plan, state.forecast).any(trip => trip.day == day and trip.to_buy.has(line))
    if not agrees or not is_still_listed { return }
  }

  state.change(plan => tick_off(edit plan, day, line, today))
}

fn take_back(day: Day, line: Line) {
  state.change(plan => untick(edit plan, day, line.food.id, to_freeze: line.to_freeze))
}

fn to_buy(line: Line) -> Text { wording.assorted_packages(line.shown(), line.food) }

// The sum behind a line, so that it can be checked in the aisle.
fn working(line: Line) -> Text {
  (purchase, timing) = (line.purchase, line.timing)
  var sentences = List<Text>()
  if purchase.needed > 0 or purchase.for_later.is_empty() { sentences.push(need(line)) }
  if purchase.reopens { sentences.push("An open one won't keep between dinners") }
  if not line.ticks.is_empty() and not line.is_ticked() {
    sentences.push("You already bought {wording.assorted_packages(line.bought(), line.food)}")
  }

  if timing.taken_first_on is some(day) {
    sentences.push("{state.day_name(day)}'s dinner uses that first")
  }

  if timing.mistimed_for is some(day) {
    sentences.push("It's frozen or thawed at the wrong time for {state.day_name(day)}")
  }

  for day in timing.ticked_too_early {
    until = state.day_name(day + line.keeps())
    sentences.push("What you ticked off on {state.day_name(day)} keeps only until {until}")
  }

  for day in 0..week_length {
    packages = purchase.for_later.filter(use => use.day == day).map(use => (1, Int(use.amount)))
    if packages.is_empty() { continue }
    sentences.push(
      "You bought {wording.assorted_packages(count_by_size(packages), line.food)} for {state.day_name(day)}"
    )
  }

  if purchase.surplus > 0 { sentences.push("You bought {purchase.surplus} extra") }
  sentences.join(". ")
}

fn need(line: Line) -> Text {
  (purchase, unit) = (line.purchase, line.food.unit)
  var text = "Need {wording.amount(purchase.needed, unit)}"
  if purchase.at_home > 0 {
    text += ", less {wording.amount(purchase.at_home, unit)} at home"
  }

  if purchase.short > 0 {
    text += ", but {wording.amount(purchase.short, unit)} wouldn't keep"
  }

  text
}

fn copy_list(trip: Trip) {
  lines =
    trip.to_buy.filter(line => not line.is_ticked()).map(line => "{name_of(line)}: {to_buy(line)}")
  if await Clipboard.write(lines.join("\n")) {
    toasts.show("The list is copied.", kind: :success)
  } else {
    toasts.show("This browser wouldn't copy the list.", kind: :error)
  }
}
