// One night's card, with its evening, its dinner and its warnings.
import icons { Icon }
import ../rules/days { Day }
import ../rules/warnings { Warning, remedy_for, warnings_on }
import ../state
import ../wording
import ./dinner { DinnerTile }
import ./evening { ShoppingToggle, TimeToCook, WhoIsHome }

pub view NightCard(day: Day) {
  live warnings = warnings_on(state.plan, state.forecast, day)

  <li class="night" id="night-{day}" tabindex="-1" class.has-warning={not @warnings.is_empty()}>
    <header>
      <h3>{state.day_name(day)} <small>{wording.date(state.plan, day)}</small></h3>
      <ShoppingToggle day={day}/>
    </header>
    <div class="evening"><WhoIsHome day={day}/> <TimeToCook day={day}/></div>
    if state.plan.nights[day].dinner is some(planned) {
      <DinnerTile day={day} dinner={planned}/>
    }
    for at, warning in @warnings key at { <WarningNote day={day} warning={warning}/> }
  </li>
}

view WarningNote(day: Day, warning: Warning) {
  <div class="note">
    <p><Icon name={icons.triangle_alert}/>{wording.warning(state.plan, day, warning)}</p>
    if remedy_for(state.plan, day, warning) is some(remedy) {
      <button class="link" on.click={state.change(plan => remedy.apply(edit plan))}>
        {wording.remedy(state.plan, remedy)}
      </button>
    }
  </div>
}
