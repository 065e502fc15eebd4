import ./cookbook { Food, Recipe }
import ./cookbook_edits { remove_food, remove_recipe, save_food, save_recipe }
import ./correcting { save_stock }
import ./household { remove_from_home, save_stash, set_people }
import ./kitchen { cook, cream, january, roast, small_plan }
import ./next_week { week_after }
import ./plan { Stash, Stock }
import ./weeks { Week }

type Kind = food | recipe | person | stock | stash

// These are the id of a new thing, those that are in use, and the next few.
const some_ids = [0, 1, 2, 10, 11, 20, 21, 100, 101, 102, 103]
type Pick = Int where 0 <= it < 11

fn save(edit plan: Plan, kind: Kind, id: Int) {
  match kind {
    :food => _ = save_food(edit plan, Food { ..small_plan().foods[0], id }, january(14))
    :recipe => save_recipe(edit plan, Recipe { ..small_plan().recipes[0], id })
    :person => {
      names = plan.people.map(person => person.name) + ["Number {plan.next_id}"]
      set_people(edit plan, names)
    }
    :stock =>
      save_stock(edit plan, Stock { id, food: cream, holding: :sealed(1), use_by: january(30) })
    :stash => save_stash(edit plan, Stash {
      id,
      recipe: roast,
      portions: 1,
      cooked_on: january(9),
      is_frozen: true,
    })
  }
}

// Groceries and leftovers share the table under At home, and so are one list here.
fn ids_of(plan: Plan) -> List<List<Int>> {
  [
    plan.foods.map(it => it.id),
    plan.recipes.map(it => it.id),
    plan.people.map(it => it.id),
    plan.stock.map(it => it.id) + plan.stash.map(it => it.id),
  ]
}

test "in any plan that's read, new things overwrite nothing, and each has its own id" {
  var damaged = small_plan()
  for kind in [Kind.stock, :stash] { save(edit damaged, kind, 0) }
  id = some_ids[each(0..some_ids.size)]
  match each(0..6) {
    0 => damaged.foods[1].id = id
    1 => damaged.recipes[1].id = id
    2 => damaged.people[1].id = id
    3 => damaged.stock[0].id = id
    4 => damaged.stash[0].id = id
    else => damaged.next_id = id
  }

  var plan = read_plan(json.encode(damaged)) else return
  for kind in Kind.all { save(edit plan, kind, 0) }
  expect ids_of(plan).map(ids => Set.of(ids).size) == [3, 4, 3, 4]
}

type Step = save(Kind, Pick) | remove(Pick) | next_week

test "a plan reads back as it was saved, after any run of edits" (steps: [Step; 12]) {
  var plan = small_plan()
  for step in steps {
    match step {
      :save(kind, pick) => save(edit plan, kind, some_ids[pick])
      :remove(pick) => {
        remove_food(edit plan, some_ids[pick])
        remove_recipe(edit plan, some_ids[pick])
        remove_from_home(edit plan, some_ids[pick])
      }
      :next_week => plan = week_after(plan, 7)
    }

    expect read_plan(json.encode(plan)) == plan
  }
}

test "things at home that an earlier version gave one id are all kept" {
  var plan = small_plan()
  save(edit plan, :stock, 0)
  plan.stock += copy plan.stock
  expect read_plan(json.encode(plan)).map(mended => ids_of(mended)[3]) == [101, 102]
}

test "a plan from before the freezer opens, with nothing frozen and no time for freezing" {
  night = `{"ticks":[{"food":1,"packages":2}],"dinner":{"cook":{"recipe":2}}}`
  food = `{"id":1,"name":"Beef","container":"pack","package_size":1.00,"unit":"pound","keeps_sealed":2,"keeps_opened":1,"aisle":"meat"}`
  stock = `{"id":3,"food":1,"holding":{"sealed":1},"use_by":"2027-01-12"}`
  text = `{"starts_on":"2027-01-11","next_id":9,`
    + `"nights":[`
    + List.filled(7, night).join(",")
    + `],"foods":[`
    + food
    + `],"stock":[`
    + stock
    + "]}"
  plan = read_plan(text) else panic("it should be read")
  expect plan.foods[0].keeps_frozen is none and plan.stock[0].storage == :fresh
  expect not plan.nights[0].ticks[0].is_to_freeze() and not plan.buys_to_freeze(0, 1)
}

test "a dinner that was saved before lunches packs none, and one with too many isn't read" {
  var plan = small_plan()
  plan.nights[0].dinner = cook(roast)
  text = json.encode(plan)
  expect text.contains(`,"lunches":0`)
  expect read_plan(text.replace(`,"lunches":0`, "")) == plan
  expect read_plan(text.replace(`"lunches":0`, `"lunches":21`)) is none
}

test "a week's freezing and thawing read back as they were saved" (week: Week) {
  plan = week.with_more_freezing().plan()
  expect read_plan(json.encode(plan)) == plan
}
