// What the planning comes to: a menu for the fridge door, and a list for each trip.
import icons { Icon }
import ../rules/days { Day, last_day, week_length }
import ../rules/portions { tally }
import ../rules/shopping { trips }
import ../rules/warnings { warnings_on }
import ../state
import ../wording
import ../week/freezer { FreezerNotes }
import ../week/lunches { LunchNote }
import ./trip { TripCard }

pub view Lists() {
  live planned = trips(state.plan, state.forecast)
  live short = state.forecast.groceries.filter(grocery => not grocery.supply.shortages.is_empty())

  <header class="screen-header">
    <hgroup>
      <h2>"Menu and shopping"</h2>
      <p>
        "Each list subtracts what will still be good at home, and then rounds up to whole packages."
      </p>
    </hgroup>
    <button class="screen-only" on.click={Window.print()}>
      <Icon name={icons.printer}/>"Print"
    </button>
  </header>
  if not @short.is_empty() {
    <p class="alert warning">
      "These lists leave out some {wording.list(@short.map(grocery => grocery.food.name))}, "
      "which no trip can get at the right time. The menu says when."
    </p>
  }
  <div class="papers">
    <section class="paper menu">
      <h3>"{wording.date(state.plan, 0)} to {wording.date(state.plan, last_day)}"</h3>
      <dl>
        for day in 0..week_length { <MenuEntry day={day}/> }
      </dl>
    </section>
    for outing in @planned { <section class="paper"><TripCard trip={outing}/></section> }
    if @planned.is_empty() {
      <p class="empty">
        "There's no shopping day yet. Press the cart on one of the week's nights."
      </p>
    }
  </div>
}

view MenuEntry(day: Day) {
  <dt>{state.day_name(day)}</dt>
  if state.plan.nights[day].dinner is some(dinner) {
    <dd class="course">{wording.dinner(state.plan, dinner)}</dd>
  } else {
    <dd class="course muted">"Nothing planned"</dd>
  }
  <dd class="chores"><LunchNote day={day}/></dd>
  for at, reminder in reminders(day) key at { <dd class="reminder muted">{reminder}</dd> }
  <dd class="chores"><FreezerNotes day={day}/></dd>

  warnings = warnings_on(state.plan, state.forecast, day, state.current_day)

  for at, note in wording.notes(state.plan, day, warnings) key at {
    <dd class="warning">{note.text}</dd>
  }
}

// What the cook has to do with the leftovers, for the plan to come true.
fn reminders(day: Day) -> List<Text> {
  ledger = state.forecast.ledger
  var notes = List<Text>()
  var to_freeze =
    state.forecast.batch_cooked_on(day).map(at => tally(ledger.portions_of(at)).frozen) else 0
  for flow in ledger.flows() {
    (count, is_thawed) = (wording.portions(flow.portions), flow.is_thawed())
    if flow.helping.day == day {
      if is_thawed {
        notes.push("Thaw {count} of {wording.dish_name(state.plan, flow.batch.dish)}.")
      }
    } else if flow.batch.source == :dinner and flow.batch.cooked_on == day {
      if is_thawed {
        to_freeze += flow.portions
      } else {
        notes.push("Keep {count} for {state.day_name(flow.helping.day)}.")
      }
    }
  }

  if to_freeze > 0 { notes.push("Freeze {wording.portions(to_freeze)}.") }
  notes
}
