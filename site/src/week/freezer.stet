// What to put in the freezer on a night, and what to take out. The menu says the same.
import ../rules/days { Day }
import ../rules/thawing { thawings_on }
import ../state
import ../wording

pub view FreezerNotes(day: Day) {
  for at, thawing in thawings_on(state.forecast, day) key at {
    <p class="chore thaw"><span class="what">{wording.thawing(state.plan, thawing)}</span></p>
  }
}
