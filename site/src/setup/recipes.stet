// The screen that has a card for each recipe.
import widgets/dialog
import ../rules/cookbook { Recipe }
import ../rules/cookbook_edits { remove_recipe }
import ../state
import ../wording
import ./form_parts { AddButton, RemoveButton }
import ./recipe_form { RecipeForm, new_recipe }

pub view Recipes() {
  var editing: Recipe? = none

  <header class="screen-header">
    <hgroup>
      <h2>"Recipes"</h2><p>"Your favorites. List just the ingredients that you shop for."</p>
    </hgroup>
    <AddButton on.click={@editing = new_recipe()}>"New recipe"</AddButton>
  </header>
  if state.recipes.is_empty() {
    <p class="empty">"There are no recipes yet. Begin with one that everybody eats."</p>
  }
  <ul class="recipes" tabindex="-1">
    for recipe in state.recipes {
      <RecipeCard recipe={recipe} on.open={@editing = recipe}/>
    }
  </ul>
  if @editing is some(recipe) {
    <RecipeForm key={recipe.id} recipe={recipe} on.close={@editing = none}/>
  }
}

view RecipeCard(recipe: Recipe, on.open) {
  <li class="recipe dish" style.--hue={recipe.picture.hue}>
    <header>
      <span aria-hidden="true">{recipe.picture.emoji}</span>
      <h3>{recipe.name}</h3>
      <small>
        "{recipe.minutes} min · {wording.portions(recipe.portions)} · "
        "keeps {recipe.keeps.with_noun("day", "days")}"
      </small>
    </header>
    <ul class="needs">
      if recipe.base is some(base) {
        <li>
          <b>{wording.dinner(state.plan, :leftovers(base.recipe))}</b> <span>
            {wording.portions(base.portions)}
          </span>
        </li>
      }
      for at, line in recipe.ingredients key at {
        food = state.plan.food(line.food) else continue
        <li>"{food.name} " <span>{wording.amount(line.amount.units, food.unit)}</span></li>
      }
    </ul>
    <footer>
      <button class="small" aria-label="Edit {recipe.name}" on.click={on.open()}>"Edit"</button>
      <RemoveButton name={recipe.name} on.click={await remove(recipe)}/>
    </footer>
  </li>
}

fn remove(recipe: Recipe) {
  id = recipe.id
  users = state.recipes.filter(other => other.base?.recipe == id).map(other => other.name)
  var detail = "Its dinners this week and its leftovers at home will go too."
  if not users.is_empty() { detail += " It will be taken out of {wording.list(users)}." }
  if await dialog.confirm(
    "Remove {recipe.name}?",
    detail: detail,
    accept: "Remove",
    is_destructive: true,
  ) {
    state.change(plan => remove_recipe(edit plan, id))
  }
}
