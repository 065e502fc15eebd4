// The recipes and spare leftovers beside the week. Each can be dragged, or pressed for a menu.
import widgets/menus
import ../rules/cookbook { Recipe }
import ../rules/days { week_length }
import ../rules/plan { Cooking }
import ../state
import ../wording
import ./carrying { DraggedDinner }

pub view Shelf() {
  live spare = state.recipes.filter(recipe => most_to_spare(recipe) > 0)

  <aside class="shelf screen-only" aria-label="Dishes to put on a night">
    <div class="dishes">
      if not @spare.is_empty() { <h3>"Leftovers"</h3> }
      for recipe in @spare {
        <Dish
          recipe={recipe}
          dragged={DraggedDinner { dinner: :leftovers(recipe.id) }}
          detail="{most_to_spare(recipe)} spare"
        />
      }
      <h3>"Recipes"</h3>
      if state.recipes.is_empty() { <p class="muted">"Add your favorites under Recipes."</p> }
      for recipe in state.recipes {
        dragged = DraggedDinner { dinner: :cook(Cooking { recipe: recipe.id }) }
        <Dish recipe={recipe} dragged={dragged} detail="{recipe.minutes} min"/>
      }
    </div>
  </aside>
}

fn most_to_spare(recipe: Recipe) -> Size {
  List.filled_by(week_length, day => state.forecast.spare_portions(recipe.id, day)).max() else 0
}

view Dish(recipe: Recipe, dragged: DraggedDinner, detail: Str) {
  <menus.Menu
    class="plain item dish"
    aria-label="Plan {wording.dinner(state.plan, dragged.dinner)}"
    style.--hue={recipe.picture.hue}
    on.pointerdown={carrying.press(dragged, event)}
  >
    view label() {
      <span class="picture">{recipe.picture.emoji}</span>
      <span class="name">{recipe.name}</span>
      <small>{detail}</small>
    }
    for day in 0..week_length {
      <menus.MenuItem on.click={carrying.place(dragged, day)}>
        "On {state.day_name(day)}"
        if state.plan.nights[day].dinner is some(other) {
          <small>" instead of {wording.dinner(state.plan, other)}"</small>
        }
      </menus.MenuItem>
    }
  </menus.Menu>
}
