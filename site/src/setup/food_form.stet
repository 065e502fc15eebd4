import unicode
import ../modal { FormModal }
import ../rules/cookbook { Aisle, Container, Food, Unit }
import ../rules/cookbook_edits { save_food, unsaved }
import ../rules/days { FrozenTime, KeepingTime }
import ../rules/to_freeze { is_frozen_this_week }
import ../state
import ./form_parts { FormFooter, name_problem }
import ./typed_amount { TypedAmount }

pub fn new_food(name: Str) -> Food {
  Food {
    id: unsaved,
    name,
    container: :pack,
    package_size: 1.00,
    unit: :item,
    keeps_sealed: 7,
    keeps_opened: 3,
    aisle: :produce,
  }
}

// `on.save` is given the food's id.
pub view FoodForm(food: Food, on.save: Int, on.cancel) {
  var draft = copy food
  var size: TypedAmount? = TypedAmount { amount: food.package_size }
  var sealed: KeepingTime? = food.keeps_sealed
  var opened: KeepingTime? = food.keeps_opened
  var frozen: FrozenTime? = food.keeps_frozen
  var problem: Text? = none

  fn save() {
    others = state.plan.foods.filter(other => other.id != food.id)
    @problem = name_problem(@draft.name, others.map(other => other.name))
    if @frozen is none and is_frozen_this_week(state.forecast, food.id) {
      @problem = "This week freezes {food.name}, so Keeps frozen can't be blank."
    }

    if @problem is not none { return }
    entered = Food {
      ..@draft,
      name: unicode.trim(@draft.name),
      package_size: @size?.amount else return,
      keeps_sealed: @sealed else return,
      keeps_opened: @opened else return,
      keeps_frozen: @frozen,
    }

    today = state.today()
    on.save(state.change(plan => save_food(edit plan, entered, today)))
  }

  <FormModal
    title={if food.id == unsaved { "New food" } else { "Edit food" }}
    on.close={on.cancel()}
  >
    <form on.submit={save()}>
      <div class="fields">
        <label>"Food" <input autofocus maxlength="60" value={edit @draft.name}/></label>
        <label>
          "Aisle"
          <select value={edit @draft.aisle}>
            for aisle in Aisle.all { <option value={aisle.name}>{aisle.label}</option> }
          </select>
        </label>
      </div>
      <div class="fields">
        <label>
          "Sold as"
          <select value={edit @draft.container}>
            for container in Container.all {
              <option value={container.name}>{container.name}</option>
            }
          </select>
        </label>
        <label>"Package size" <input required value={edit @size}/></label>
        <label>
          "Unit"
          <select value={edit @draft.unit}>
            for unit in Unit.all { <option value={unit.name}>"{unit.name}s"</option> }
          </select>
        </label>
      </div>
      if food.id != unsaved and @draft.unit != food.unit {
        <p class="alert warning">
          "Amounts in your recipes and at home aren't converted, so check them."
        </p>
      }
      <div class="fields">
        <label>
          "Days it keeps sealed" <input required inputmode="numeric" value={edit @sealed}/>
        </label>
        <label>
          "Days it keeps open" <input required inputmode="numeric" value={edit @opened}/>
        </label>
        <label>"Keeps frozen" <input inputmode="numeric" value={edit @frozen}/></label>
      </div>
      <p class="muted">
        "Frozen food keeps 1 to 365 days from freezing. Leave it blank if you wouldn't freeze this."
      </p>
      <FormFooter
        is_stale={food.id != unsaved and not state.plan.foods.has(food)}
        problem={@problem}
        on.cancel={on.cancel()}
      />
    </form>
  </FormModal>
}
