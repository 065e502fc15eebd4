// The plan, which is saved in the browser, and what follows from it.
import locale
import storage
import time
import unicode
import extra/undo
import ./rules/days { Day, week_length }
import ./rules/example { example_plan }
import ./rules/forecast { Forecast }
import ./rules/opening { read_plan }
import ./rules/plan { Dinner, Plan }
import ./wording

pub var example = example_plan(coming_monday())

// Undoing past another tab's change would erase it.
live saved =
  storage.slot("plan", @example, from_text: read_plan, on.outside_change: @history.clear())

var history = undo.History<Plan>.new(max_steps: 100)
var date = today()

pub live plan = @saved.value
pub live forecast = Forecast.of(@plan)
pub live recipes = @plan.recipes.sorted_by(recipe => unicode.name_key(recipe.name))
pub live foods = @plan.foods.sorted_by(food => unicode.name_key(food.name))
pub live is_first_visit = @saved.found is none
pub live is_unreadable = @saved.is_unreadable
pub live can_undo = @history.can_undo()
pub live can_redo = @history.can_redo()

// Today, counted from the week's first night.
pub live current_day = @plan.day_of(@date)

// Every zone's midnight falls on a quarter of an hour.
task follow_the_date {
  loop {
    await sleep(15m - Duration.from_ms(Clock.now().ms().floor_mod(15m.ms())))
    @date = today()
  }
}

// Timers stand still while a device sleeps.
task catch_up_with_the_date {
  loop {
    await Window.wait_for(["focus", "visibilitychange", "pointerdown", "keydown"])
    @date = today()
  }
}

pub fn today() -> time.Date { locale.local_date(Clock.now()) else time.date(Clock.now()) }

fn coming_monday() -> time.Date { (today().plus_days(week_length - 1) else today()).monday() }

// Makes and saves a change, as one step that can be undone.
pub fn change<R: Owned>(make_change: pure fn(edit Plan) -> R) -> R {
  (before, answer) = @saved.change(latest => {
    was = copy latest
    outcome = make_change(edit latest)
    latest.retire_ids_of(was)
    (was, outcome)
  })

  if before != @plan { @history.record(before) }
  answer
}

pub fn step_back() {
  var earlier = copy @plan
  if @history.undo(edit earlier) { go_to(earlier) }
}

pub fn step_forward() {
  var later = copy @plan
  if @history.redo(edit later) { go_to(later) }
}

fn go_to(take version: Plan) {
  version.retire_ids_of(@plan)
  @saved.set(version)
}

pub fn set_dinner(day: Day, dinner: Dinner?) { change(it => it.nights[day].dinner = copy dinner) }

pub fn day_name(day: Int) -> Text { wording.day_name(@plan, day) }
