// What may become of a plan's groceries later, for tests that follow them wherever they go.
import time
import ./next_week { week_after }
import ./plan { Plan }
import ./shopping { call_off_trip }

pub type Sequel = nothing | trips_called_off | next_week

// The dinners are dropped first, so that no package is used.
pub fn Sequel.play(self, edit plan: Plan, today: time.Date) {
  for edit night in plan.nights { night.dinner = none }
  match self {
    :nothing => {}
    :trips_called_off => for day in 0..7 { call_off_trip(edit plan, day, today) }
    :next_week => plan = week_after(plan, 7)
  }
}
