// What to put in the freezer on a night, and what to take out. The menu says the same.
import ../rules/days { Day }
import ../rules/thawing { Thawing, thawings_on }
import ../rules/to_freeze { FreezerLoad, bought_to_freeze, call_off_freezing, rescued_on }
import ../state
import ../wording

pub view FreezerNotes(day: Day) {
  for load in bought_to_freeze(state.forecast, day) key (load.food.id, load.day) {
    <p class="chore"><span class="what">{wording.freezing(state.plan, load)}</span></p>
  }
  for load in rescued_on(state.plan, state.forecast, day) key load.food.id {
    <Rescued day={day} load={load}/>
  }
  for at, thawing in thawings_on(state.forecast, day) key at { <Reminder thawing={thawing}/> }
}

view Reminder(thawing: Thawing) {
  <label class="chore">
    <input
      type="checkbox"
      checked={thawing.is_ticked}
      disabled={not thawing.is_due(state.current_day)}
      on.change={set_ticked(thawing, checked)}
    />
    <span class="what">{wording.thawing(state.plan, thawing)}</span>
  </label>
}

fn set_ticked(take thawing: Thawing, is_ticked: Bool) {
  today = state.today()
  state.change(plan => if is_ticked {
    thawing.tick(edit plan, today)
  } else {
    thawing.untick(edit plan)
  })
}

view Rescued(day: Day, load: FreezerLoad) {
  <p class="chore" class.screen-only={load.lots.is_empty()}>
    if load.lots.is_empty() {
      <span class="what muted">"None of that {load.food.name} is left to freeze"</span>
    } else {
      <span class="what">{wording.freezing(state.plan, load)}</span>
    }
    <button
      class="link screen-only"
      aria-label="Don't freeze {load.food.name} on {state.day_name(day)}"
      on.click={state.change(plan => call_off_freezing(edit plan, day, load.food.id))}
    >
      "Don't freeze it"
    </button>
  </p>
}
