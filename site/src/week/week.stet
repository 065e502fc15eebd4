// The main screen, which has the week's seven nights.
import ../rules/days { last_day, week_length }
import ../rules/portions { tally }
import ../state
import ../wording
import ./carrying { HeldDish }
import ./ledger { PortionTable }
import ./night { NightCard }
import ./packages { Packages }
import ./shelf { Shelf }
import ./traces { Traces }

pub view Week() {
  <header class="screen-header">
    <hgroup>
      <h2>"{wording.date(state.plan, 0)} to {wording.date(state.plan, last_day)}"</h2>
      <p>"Drop a dish on a night, and see where its leftovers go."</p>
    </hgroup>
    <Totals/>
  </header>
  <div class="board" on.touchmove={if carrying.held is not none { event.prevent_default() }}>
    <Shelf/>
    <ol class="nights" aria-label="Nights">
      for day in 0..week_length { <NightCard day={day}/> }
    </ol>
    <Traces/>
    <HeldDish/>
  </div>
  <Packages/>
  <PortionTable/>
}

view Totals() {
  counts = tally(state.forecast.ledger.portions)

  <ul class="totals" aria-label="The week's portions">
    <li><b>"{counts.cooked}"</b> " cooked"</li>
    <li><b>"{counts.eaten}"</b> " eaten"</li>
    <li class.ice={counts.frozen > 0}><b>"{counts.frozen}"</b> " frozen"</li>
    <li class.waste={counts.wasted > 0}><b>"{counts.wasted}"</b> " wasted"</li>
  </ul>
}
