import unicode
import ../modal { FormModal }
import ../rules/cookbook { Base, Count, Ingredient, Minutes, Picture, Recipe }
import ../rules/cookbook_edits { save_recipe, unsaved }
import ../rules/days { KeepingTime }
import ../state
import ./food_form { FoodForm, new_food }
import ./form_parts { FormFooter, name_problem }
import ./ingredients { Entry, Ingredients }
import ./typed_amount { TypedAmount }

pub fn new_recipe() -> Recipe {
  Recipe {
    id: unsaved,
    name: "",
    picture: :curry,
    minutes: 30,
    portions: 4,
    keeps: 3,
    ingredients: [],
  }
}

pub view RecipeForm(recipe: Recipe, on.close) {
  var name = copy recipe.name
  var picture = recipe.picture
  var minutes: Minutes? = recipe.minutes
  var portions: Count? = recipe.portions
  var keeps: KeepingTime? = recipe.keeps
  var base_recipe: Int? = recipe.base?.recipe
  var base_portions: Count? = recipe.base?.portions else 2
  var entries = recipe.ingredients.map(line => Entry {
    food: line.food,
    typed: TypedAmount { amount: line.amount },
  })

  var search = ""
  var food_to_add: Text? = none
  var problem: Text? = none

  // This is none while a number is missing, and then the browser doesn't send the form.
  fn entered() -> Recipe? {
    var ingredients = List<Ingredient>(), base: Base? = none
    for entry in @entries {
      ingredients.push(Ingredient { food: entry.food, amount: (try entry.typed).amount })
    }

    if @base_recipe is some(id) { base = Base { recipe: id, portions: try @base_portions } }
    Recipe {
      id: recipe.id,
      name: unicode.trim(@name),
      picture: @picture,
      minutes: try @minutes,
      portions: try @portions,
      keeps: try @keeps,
      ingredients,
      base,
    }
  }

  fn find_problem() -> Text? {
    if not @search.is_blank() {
      return "Pick “{@search}” from the list of ingredients, or clear it."
    }

    name_problem(
      @name,
      state.recipes.filter(other => other.id != recipe.id).map(other => other.name),
    )
  }

  fn save() {
    @problem = find_problem()
    if @problem is none and entered() is some(complete) {
      state.change(plan => save_recipe(edit plan, complete))
      on.close()
    }
  }

  fn add_ingredient(food: Int) {
    @entries.push(Entry { food, typed: none })
    (@search, @food_to_add) = ("", none)
    Window.focus("amount-{food}")
  }

  <FormModal
    title={if recipe.id == unsaved { "New recipe" } else { "Edit recipe" }}
    on.close={on.close()}
  >
    <form id="recipe" on.submit={save()}>
      <div class="fields">
        <label>"Name" <input autofocus maxlength="60" value={edit @name}/></label>
        <label>
          "Picture"
          <select value={edit @picture}>
            for choice in Picture.all {
              <option value={choice.name}>"{choice.emoji} {choice.name}"</option>
            }
          </select>
        </label>
      </div>
      <div class="fields">
        <label>"Minutes" <input required inputmode="numeric" value={edit @minutes}/></label>
        <label>"Portions" <input required inputmode="numeric" value={edit @portions}/></label>
        <label>
          "Days leftovers keep" <input required inputmode="numeric" value={edit @keeps}/>
        </label>
      </div>
      <BaseFields own_id={recipe.id} recipe={edit @base_recipe} portions={edit @base_portions}/>
      <Ingredients
        entries={edit @entries}
        search={edit @search}
        on.add={add_ingredient(value)}
        on.new_food={@food_to_add = value}
      />
      <FormFooter
        is_stale={recipe.id != unsaved and not state.plan.recipes.has(recipe)}
        problem={@problem}
        on.cancel={on.close()}
      />
    </form>
  </FormModal>
  if @food_to_add is some(food) {
    <FoodForm
      key={food}
      food={new_food(food)}
      on.save={add_ingredient(value)}
      on.cancel={@food_to_add = none}
    />
  }
}

view BaseFields(own_id: Int, edit recipe: Int?, edit portions: Count?) {
  <div class="fields">
    <label>
      "Uses leftovers of"
      <select value={edit @recipe}>
        <option value="">"No other dish"</option>
        for other in state.recipes if other.id != own_id {
          <option value={other.id}>{other.name}</option>
        }
      </select>
    </label>
    if @recipe is not none {
      <label>
        "Portions it takes" <input required inputmode="numeric" value={edit @portions}/>
      </label>
    }
  </div>
}
