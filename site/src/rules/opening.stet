// Reading a plan, from the browser's storage or from a copy.
import json
import ./plan { Plan }

pub fn read_plan(text: Str) -> Plan? {
  // Starting next week relies on this.
  claim if result is some(plan) { plan.has_distinct_foods() }

  json.try_decode<Plan>(text)
}
