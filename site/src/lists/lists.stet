// What the planning comes to: a menu for the fridge door, and a list for each trip.
import icons { Icon }
import ../rules/days { Day, last_day, week_length }
import ../rules/leftovers { leftover_steps }
import ../rules/shopping { trips }
import ../rules/warnings { warnings_on }
import ../state
import ../wording
import ../week/freezer { FreezerNotes }
import ../week/lunches { LunchNote }
import ./trip { TripCard }

pub view Lists() {
  live planned = trips(state.plan, state.forecast)
  live short = state.forecast.groceries.filter(grocery => not grocery.supply.shortages.is_empty())

  <header class="screen-header">
    <hgroup>
      <h2>"Menu and shopping"</h2>
      <p>
        "Each list subtracts what will still be good at home, and then rounds up to whole packages."
      </p>
    </hgroup>
    <button class="screen-only" on.click={Window.print()}>
      <Icon name={icons.printer}/>"Print"
    </button>
  </header>
  if not @short.is_empty() {
    <p class="alert warning">
      "These lists leave out some {wording.list(@short.map(grocery => grocery.food.name))}, "
      "which no trip can get at the right time. The menu says when."
    </p>
  }
  <div class="papers">
    <section class="paper menu">
      <h3>"{wording.date(state.plan, 0)} to {wording.date(state.plan, last_day)}"</h3>
      <dl>
        for day in 0..week_length { <MenuEntry day={day}/> }
      </dl>
    </section>
    for outing in @planned { <section class="paper"><TripCard trip={outing}/></section> }
    if @planned.is_empty() {
      <p class="empty">
        "There's no shopping day yet. Press the cart on one of the week's nights."
      </p>
    }
  </div>
}

view MenuEntry(day: Day) {
  <dt>{state.day_name(day)}</dt>
  if state.plan.nights[day].dinner is some(dinner) {
    <dd class="course">{wording.dinner(state.plan, dinner)}</dd>
  } else {
    <dd class="course muted">"Nothing planned"</dd>
  }
  <dd class="chores"><LunchNote day={day}/></dd>
  for at, step in leftover_steps(state.forecast, day) key at {
    <dd class="reminder muted">{wording.leftover_step(state.plan, step)}</dd>
  }
  <dd class="chores"><FreezerNotes day={day}/></dd>

  warnings = warnings_on(state.plan, state.forecast, day, state.current_day)

  for at, note in wording.notes(state.plan, day, warnings) key at {
    <dd class="warning">{note.text}</dd>
  }
}
