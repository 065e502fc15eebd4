// A planned dinner: what it is, where its portions come from, and where they go.
import icons { Icon }
import ../rules/cookbook { Scale }
import ../rules/days { Day }
import ../rules/plan { Cooking, Dinner, max_lunches }
import ../rules/portions { Fate, Flow, Ledger, tally }
import ../state
import ../wording
import ./carrying { DraggedDinner }

// The children go in the tile's top corner.
pub view DinnerTile(day: Day, dinner: Dinner, children: view()) {
  live recipe = state.plan.recipe_of(dinner)
  live arrivals = state.forecast.ledger.flows().filter(flow => {
    flow.helping.day == day and flow.helping.serving.is_left_over()
  })

  <div class="dinner" class.dish={@recipe is not none} style.--hue={@recipe?.picture.hue}>
    <div class="corner screen-only">children()</div>
    <div class="title" on.pointerdown={carrying.press(DraggedDinner { dinner, from: day }, event)}>
      <span class="picture" aria-hidden="true">{@recipe?.picture.emoji else "🥡"}</span>
      <h4>{@recipe?.name else "Eating out"}</h4>
      match dinner {
        :cook(_) => if @recipe is some(recipe) { <small>"{recipe.minutes} min"</small> }
        :leftovers(_) => <small>"Leftovers"</small>
        :out => <small>"Nothing to cook"</small>
      }
    </div>
    for at, flow in @arrivals key at {
      <p class="arrival"><Icon name={icons.corner_down_right}/>{describe_arrival(flow)}</p>
    }
    if dinner is :cook(cooking) and state.forecast.batch_cooked_on(day) is some(batch) {
      <Pot day={day} cooking={cooking} batch={batch}/>
    }
  </div>
}

fn describe_arrival(flow: Flow) -> Text {
  is_thawed = flow.batch.source == :dinner and flow.is_thawed()
  dish = wording.dish_name(state.plan, flow.batch.dish)
  what = if flow.helping.serving == :ingredient { " of {dish}" } else { "" }
  from = wording.origin(state.plan, flow.batch)
  "{wording.portions(flow.portions)}{what} from {from}{if is_thawed { ", thawed" } else { "" }}"
}

type Outcome = tonight | lunch | later | frozen | wasted

fn Outcome.counted(self, count: Int) -> Text {
  if self == :lunch { wording.lunches(count) } else { "{count} {@name}" }
}

fn outcome_of(fate: Fate, ledger: Ledger) -> Outcome {
  match fate {
    :eaten(helping) => match ledger.helpings[helping].serving {
      :fresh => :tonight
      :lunch(_) => :lunch
      :reheated | :ingredient => :later
    }
    :frozen => :frozen
    :wasted => :wasted
  }
}

// There's a dot for each portion that's cooked.
view Pot(day: Day, cooking: Cooking, batch: Size) {
  ledger = state.forecast.ledger
  outcomes = ledger.portions_of(batch).map(portion => outcome_of(portion.fate, ledger))

  <div class="dots" aria-hidden="true">
    for at, outcome in outcomes key at { <i class="dot {outcome.name}"></i> }
  </div>
  <ul class="outcomes">
    for outcome in Outcome.all if outcomes.has(outcome) {
      <li>
        <i class="dot {outcome.name}"></i>{outcome.counted(outcomes.count(it => it == outcome))}
      </li>
    }
  </ul>
  <div class="controls">
    <select
      aria-label="How much to cook on {state.day_name(day)}"
      value={cooking.scale}
      on.change={state.change(plan => plan.set_scale(day, value))}
    >
      for scale in Scale.all { <option value={scale.name}>{scale.label}</option> }
    </select>
    <label class="lunches">
      "Lunches to pack"
      <select
        aria-label="Lunches to pack on {state.day_name(day)}"
        value={cooking.lunches}
        on.change={state.change(plan => plan.set_lunches(day, value))}
      >
        for count in 0..=max_lunches { <option value={count}>"{count}"</option> }
      </select>
    </label>
    if cooking.freezes_rest or outcomes.has(:wasted) {
      <label>
        <input
          type="checkbox"
          aria-label="Freeze the rest on {state.day_name(day)}"
          checked={cooking.freezes_rest}
          on.change={state.change(plan => plan.set_freezing(day, checked))}
        />
        "Freeze the rest"
      </label>
    }
    for food in state.foods
        if cooking.buys_to_freeze.has(food.id) and food.keeps_frozen is not none {
      <label>
        <input
          type="checkbox"
          aria-label="Buy {food.name} to freeze for {state.day_name(day)}"
          checked={true}
          on.change={state.change(plan => plan.set_buying_to_freeze(day, food.id, checked))}
        />
        "Buy {food.name} to freeze, if it won't keep"
      </label>
    }
  </div>
}
