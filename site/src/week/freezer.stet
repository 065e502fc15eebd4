// What to put in the freezer on a night, and what to take out. The menu says the same.
import ../rules/days { Day }
import ../rules/thawing { thawings_on }
import ../rules/to_freeze { bought_to_freeze }
import ../state
import ../wording

pub view FreezerNotes(day: Day) {
  for load in bought_to_freeze(state.forecast, day) key load.food.id {
    <p class="chore">
      <span class="what">"Freeze {wording.groceries(load.lots, day, load.food)}"</span>
    </p>
  }
  for at, thawing in thawings_on(state.forecast, day) key at {
    <p class="chore thaw"><span class="what">{wording.thawing(state.plan, thawing)}</span></p>
  }
}
