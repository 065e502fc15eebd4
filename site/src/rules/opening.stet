// Reading a plan, from the browser's storage or from a copy.
import json
import ./cookbook_edits { unsaved }
import ./plan { Plan }

pub fn read_plan(text: Str) -> Plan? {
  // Starting next week relies on this.
  claim if result is some(plan) { plan.has_distinct_foods() }

  var plan = try json.try_decode<Plan>(text)
  are_all_sound = are_sound(plan.foods.map(food => food.id), plan.next_id)
    and are_sound(plan.recipes.map(recipe => recipe.id), plan.next_id)
    and are_sound(plan.people.map(person => person.id), plan.next_id)
  if not are_all_sound { return none }

  // Earlier versions could give two things at home one id. Nothing that they saved refers to those,
  // so they can be mended.
  if not are_sound(plan.stock.map(it => it.id) + plan.stash.map(it => it.id), plan.next_id) {
    for at in 0..plan.stock.size { plan.stock[at].id = plan.new_id() }
    for at in 0..plan.stash.size { plan.stash[at].id = plan.new_id() }
  }

  plan
}

// None of these is shared, and none could be taken for a new thing's.
fn are_sound(ids: [Int], next_id: Int) -> Bool {
  unsaved < next_id
    and ids.all(id => unsaved < id < next_id and ids.count(other => other == id) == 1)
}
