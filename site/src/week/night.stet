// One night's card, with its evening, its dinner and its warnings.
import icons { Icon }
import widgets/menus
import ../rules/days { Day, week_length }
import ../rules/remedies { remedies_for }
import ../rules/warnings { warnings_on }
import ../state
import ../wording { Note }
import ./carrying
import ./chooser { Chooser }
import ./dinner { DinnerTile }
import ./empty_night { EmptyNight }
import ./evening { GuestCount, ShoppingToggle, TimeToCook, WhoIsHome }
import ./freezer { FreezerNotes }
import ./lunches { LunchNote }

pub view NightCard(day: Day) {
  var is_choosing = false
  live warnings = warnings_on(state.plan, state.forecast, day, state.current_day)

  <li
    class="night"
    id="night-{day}"
    tabindex="-1"
    aria-current={if day == state.current_day { "date" } else { none }}
    class.has-warning={not @warnings.is_empty()}
    class.is-target={carrying.target == day}
    class.is-rushed={carrying.is_too_slow_for(day)}
  >
    <header>
      <h3>{state.day_name(day)} <small>{wording.date(state.plan, day)}</small></h3>
      if day == state.current_day { <span class="today screen-only">"Today"</span> }
      <ShoppingToggle day={day}/>
    </header>
    <div class="evening">
      <WhoIsHome day={day}/> <TimeToCook day={day}/> <GuestCount day={day}/>
    </div>
    if state.plan.nights[day].dinner is some(planned) {
      <DinnerTile day={day} dinner={planned}>
        <DinnerMenu day={day} on.choose={@is_choosing = true}/>
      </DinnerTile>
    } else {
      <EmptyNight day={day} on.choose={@is_choosing = true}/>
    }
    <LunchNote day={day}/>
    <FreezerNotes day={day}/>
    for at, note in wording.notes(state.plan, day, @warnings) key at {
      <WarningNote day={day} note={note}/>
    }
    if @is_choosing { <Chooser day={day} on.close={@is_choosing = false}/> }
  </li>
}

view DinnerMenu(day: Day, on.choose) {
  <menus.Menu class="ghost icon small" aria-label="Change {state.day_name(day)}'s dinner">
    view label() { <Icon name={icons.ellipsis}/> }
    <menus.MenuItem on.click={on.choose()}>"Choose another"</menus.MenuItem>
    <menus.MenuItem on.click={state.set_dinner(day, none)}>"Remove"</menus.MenuItem>
    <hr/>
    for other in 0..week_length if other != day {
      <menus.MenuItem on.click={state.change(plan => plan.swap_dinners(day, other))}>
        if state.plan.nights[other].dinner is none { "Move to " } else { "Swap with " }
        {state.day_name(other)}
      </menus.MenuItem>
    }
  </menus.Menu>
}

view WarningNote(day: Day, note: Note) {
  <div class="note">
    <p><Icon name={icons.triangle_alert}/>{note.text}</p>
    for at, remedy in remedies_for(state.plan, state.forecast, day, note.warning, state.current_day)
        key at {
      <button class="link" on.click={state.change(plan => remedy.apply(edit plan))}>
        {wording.remedy(state.plan, remedy)}
      </button>
    }
  </div>
}
