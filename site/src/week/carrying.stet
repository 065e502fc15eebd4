// Dragging a dish from the shelf, or from one night to another.
import page
import extra/sortable/dragging
import ../rules/days { Day, week_length }
import ../rules/plan { Dinner }
import ../state
import ../wording

// `from` is the night that the dinner was lifted off, or none if it came from the shelf.
pub data DraggedDinner { dinner: Dinner, from: Day? = none }

live drag = dragging.drag<DraggedDinner>(
  on.lift: lift(value),
  on.follow: aim(),
  on.drop: put_down(),
  on.cancel: let_go(),
)

pub var held: DraggedDinner? = none
pub var target: Day? = none

// A mouse can drag by a button, but a finger has to rest there first, so that it can also scroll.
pub fn press(dragged: DraggedDinner, event: PointerEvent) {
  @drag.begin(dragged, event.handle, on_handle: not event.touch)
}

fn lift(dragged: DraggedDinner) {
  @held = dragged
  aim()
}

fn aim() {
  at = copy @drag.pointer
  @target = none
  for day in 0..week_length {
    card = page.rect("#night-{day}") else continue
    if card.x <= at.x <= card.x + card.width and card.y <= at.y <= card.y + card.height {
      @target = day
    }
  }
}

fn put_down() {
  aim()
  if @held is some(dragged) and @target is some(day) { place(dragged, day) }
  let_go()
}

fn let_go() { (@held, @target) = (none, none) }

task cancel_on_escape {
  run while @held is not none

  await Window.wait_for_key("Escape")
  @drag.stop()
  let_go()
}

pub fn place(dragged: DraggedDinner, day: Day) {
  if dragged.from is some(from) {
    state.change(plan => plan.swap_dinners(from, day))
  } else if dragged.dinner is :cook(cooking) {
    recipe = state.plan.recipe(cooking.recipe) else return
    state.set_dinner(day, state.plan.cooking_for(day, recipe))
  } else {
    state.set_dinner(day, copy dragged.dinner)
  }
}

// Whether the dish that's held takes longer than this evening allows.
pub fn is_too_slow_for(day: Day) -> Bool {
  some(:cook(cooking)) = @held?.dinner else return false
  not state.plan.nights[day].pace.allows(state.plan.recipe(cooking.recipe) else return false)
}

pub view HeldDish() {
  dragged = @held else return
  picture = state.plan.recipe_of(dragged.dinner)?.picture

  <div
    class="held dish"
    style.--hue={picture?.hue else 80}
    style.left="{@drag.pointer.x}px"
    style.top="{@drag.pointer.y}px"
  >
    "{picture?.emoji else "🥡"} {wording.dinner(state.plan, dragged.dinner)}"
  </div>
}
