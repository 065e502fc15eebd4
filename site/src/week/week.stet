// The main screen, which has the week's seven nights.
import icons { Icon }
import widgets/dialog
import widgets/toasts
import ../rules/days { last_date, last_day, week_length }
import ../rules/next_week { days_to_next_week, week_after }
import ../rules/portions { tally }
import ../state
import ../wording
import ./carrying { HeldDish }
import ./ledger { PortionTable }
import ./night { NightCard }
import ./packages { Packages }
import ./shelf { Shelf }
import ./traces { Traces }

pub view Week() {
  live is_over = state.current_day > last_day

  <header class="screen-header">
    <hgroup>
      <h2>"{wording.date(state.plan, 0)} to {wording.date(state.plan, last_day)}"</h2>
      if @is_over {
        <p>"This week is over. The next can begin with what it left."</p>
      } else if state.plan.people.is_empty() {
        <p>"Add the people who eat here under Family."</p>
      } else if state.is_first_visit {
        <p>
          "This is an example. Drop a dish on a night to try it, and then make it yours under Family."
        </p>
      } else {
        <p>"Drop a dish on a night, and see where its leftovers go."</p>
      }
    </hgroup>
    <Totals/>
    <button class="screen-only" class.primary={@is_over} on.click={await start_next_week()}>
      "Start next week" <Icon name={icons.arrow_right}/>
    </button>
  </header>
  <div class="board" on.touchmove={if carrying.held is not none { event.prevent_default() }}>
    <Shelf/>
    <ol class="nights" aria-label="Nights">
      for day in 0..week_length { <NightCard day={day}/> }
    </ol>
    <Traces/>
    <HeldDish/>
  </div>
  <Packages/>
  <PortionTable/>
}

fn start_next_week() {
  days = days_to_next_week(state.plan.day_of(state.today()))
  if days > state.plan.day_of(last_date) {
    toasts.show(
      "The calendar ends in {last_date.year}. You can move the week under Family.",
      kind: :error,
    )
    return
  }

  from = state.plan.starts_on
  title = "Start the week of {wording.date(state.plan, days)}?"
  detail = "This week's menu and lists are cleared. Food that's still good is kept under At home."
  if await dialog.confirm(title, detail: detail, accept: "Start it") {
    // Another tab may have moved on while this one was asking.
    state.change(plan => if plan.starts_on == from { plan = week_after(plan, days) })
  }
}

view Totals() {
  counts = tally(state.forecast.ledger.portions)

  <ul class="totals" aria-label="The week's portions">
    <li><b>"{counts.cooked}"</b> " cooked"</li>
    <li><b>"{counts.eaten}"</b> " eaten"</li>
    <li class.ice={counts.frozen > 0}><b>"{counts.frozen}"</b> " frozen"</li>
    <li class.waste={counts.wasted > 0}><b>"{counts.wasted}"</b> " wasted"</li>
  </ul>
}
