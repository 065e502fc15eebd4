// The part of a recipe's form that lists its ingredients.
import text_search
import unicode
import widgets/combobox
import ../state
import ./form_parts { RemoveButton }
import ./typed_amount { TypedAmount }

// The amount is none until a valid one is typed.
pub data Entry { key food: Int, typed: TypedAmount? }

type Pick = known(id: Int, name: Text) | new(name: Text)

fn picks_for(search: Str, entries: [Entry]) -> List<Pick> {
  (foods, typed) = (state.foods, unicode.trim(search))
  var picks = List<Pick>()
  for food in foods {
    is_listed = entries.any(entry => entry.food == food.id)
    if not is_listed and text_search.contains(food.name, typed) {
      picks.push(:known(food.id, food.name))
    }
  }

  is_known = foods.any(food => unicode.name_key(food.name) == unicode.name_key(typed))
  if not typed.is_empty() and not is_known { picks.push(:new(typed)) }
  picks
}

pub view Ingredients(edit entries: List<Entry>, edit search: Text, on.add: Int, on.new_food: Text) {
  <div class="ingredients">
    <strong>"Ingredients for one batch"</strong>
    for at, entry in @entries {
      food = state.plan.food(entry.food) else continue
      <div class="entry">
        <span>{food.name}</span>
        <input
          required
          id="amount-{food.id}"
          aria-label="Amount of {food.name}"
          value={edit @entries[at].typed}
        />
        <span class="muted">{food.unit.many}</span>
        <RemoveButton name={food.name} on.click={@entries.retain(other => other.food != food.id)}/>
      </div>
    }
    <combobox.Combobox
      aria-label="Add an ingredient"
      placeholder="Add an ingredient"
      mode={:auto_highlight}
      text={@search}
      options={picks_for(@search, @entries)}
      on.input={@search = value}
      on.pick={match value {
        :known(id, _) => on.add(id)
        :new(name) => on.new_food(name)
      }}
    >
      view row(pick) {
        match pick {
          :known(_, name) => "{name}"
          :new(name) => "Add “{name}” as a new food"
        }
      }
    </combobox.Combobox>
  </div>
}
