// The lines under the nights, which carry leftovers from where they're cooked to where they're
// eaten. The cards say the same in words, so screen readers and phones go without them.
import icons { Icon }
import ../rules/days { week_length }
import ../rules/portions { Flow, tally }
import ../state
import ../wording

// `from` and `to` are measured in nights from the left edge. Track 0 is the nearest to the cards.
data Trace { flow: Flow, from: F64, to: F64, track: Int }

// A line leaves near the right of one card, and arrives near the left of another.
const inset = 0.13

fn start_of(flow: Flow) -> F64 {
  if flow.batch.source == :dinner { F64(flow.batch.cooked_on + 1) - inset } else { 0.0 }
}

// Short lines are laid first, so that longer ones pass beneath them.
fn lay_out(flows: [Flow]) -> List<Trace> {
  var traces = List<Trace>()
  for flow in flows.sorted_by(
    flow => flow.helping.day - start_of(flow).to_int_clamped(0, week_length)
  ) {
    if not flow.helping.serving.is_left_over() { continue }
    (from, to) = (start_of(flow), F64(flow.helping.day) + inset)
    crossed = traces.filter(other => from < other.to and other.from < to)
    track = crossed.map(other => other.track + 1).max() else 0
    traces.push(Trace { flow, from, to, track })
  }

  traces
}

fn percent(nights: F64) -> F64 { 100.0 * nights / F64(week_length) }

pub view Traces() {
  live traces = lay_out(state.forecast.ledger.flows())

  <div
    class="traces"
    aria-hidden="true"
    style.--tracks={@traces.map(it => it.track + 1).max() else 0}
  >
    for day in 0..week_length { <Uneaten day={day}/> }
    for at, line in @traces key at { <Line line={line}/> }
  </div>
}

view Uneaten(day: Int) {
  <div class="uneaten">
    if state.forecast.batch_cooked_on(day) is some(batch) {
      counts = tally(state.forecast.ledger.portions_of(batch))
      if counts.frozen > 0 {
        <span class="tag ice"><Icon name={icons.snowflake}/>"{counts.frozen} frozen"</span>
      }
      if counts.wasted > 0 {
        <span class="tag waste"><Icon name={icons.trash_2}/>"{counts.wasted} wasted"</span>
      }
    }
  </div>
}

view Line(line: Trace) {
  batch = line.flow.batch
  recipe = state.plan.recipe(batch.dish) else return

  <div
    class="trace dish"
    class.from-home={batch.source != :dinner}
    style.--hue={recipe.picture.hue}
    style.--track={line.track}
    style.--portions={line.flow.portions}
    style.left="{percent(line.from)}%"
    style.width="{percent(line.to - line.from)}%"
  >
    <span class="tag">
      "{recipe.picture.emoji} {wording.portions(line.flow.portions)}"
      if batch.source != :dinner and line.flow.helping.day > 1 {
        " from {wording.origin(state.plan, batch)}"
      }
    </span>
  </div>
}
