// What the cook has to do with the leftovers, for the plan to come true.
import ./days { Day }
import ./forecast { Forecast }
import ./portions { tally }

pub type LeftoverStep =
  | thaw(portions: Size, dish: Int)
  | keep(portions: Size, for_day: Int)
  | freeze(portions: Size)

// A night thaws the frozen portions that it eats. Of its own pot, it keeps what later nights eat
// from the fridge, and freezes both what they eat thawed and what stays in the freezer.
pub fn leftover_steps(forecast: Forecast, day: Day) -> List<LeftoverStep> {
  ledger = forecast.ledger
  var steps = List<LeftoverStep>()
  var to_freeze =
    forecast.batch_cooked_on(day).map(at => tally(ledger.portions_of(at)).frozen) else 0
  for flow in ledger.flows() {
    if flow.helping.day == day {
      if flow.is_thawed() { steps.push(:thaw(flow.portions, flow.batch.dish)) }
    } else if flow.batch.is_pot_of(day) {
      if flow.is_thawed() {
        to_freeze += flow.portions
      } else {
        steps.push(:keep(flow.portions, flow.helping.day))
      }
    }
  }

  if to_freeze > 0 { steps.push(:freeze(to_freeze)) }
  steps
}
