// The dialog that lists everything that a night could have.
import text_search
import ../modal { Modal }
import ../rules/cookbook { Recipe }
import ../rules/days { Day }
import ../rules/forecast { Forecast }
import ../rules/offers { offers_for }
import ../rules/plan { Dinner }
import ../state
import ../wording
import ./empty_night { OfferButton }

pub view Chooser(day: Day, on.close) {
  var search = ""
  live recipes = state.recipes.filter(recipe => text_search.contains(recipe.name, @search))

  // A dinner that's replaced gives up its portions, and cooks none.
  live forecast = Forecast.of(state.plan.without_dinner(day))
  live cooked =
    @recipes.filter(recipe => @forecast.ledger.batches.any(batch => batch.dish == recipe.id))
  live offered = offers_for(state.plan, state.forecast, day, state.current_day)

  fn choose(dinner: Dinner) {
    state.set_dinner(day, copy dinner)
    on.close()
  }

  <Modal title="Dinner on {state.day_name(day)}" on.close={on.close()}>
    <div class="search">
      <input
        type="search"
        aria-label="Find a recipe"
        placeholder="Find a recipe"
        value={edit @search}
      />
      <button on.click={choose(:out)}>"Eat out"</button>
    </div>
    if @search.is_blank() and not @offered.is_empty() {
      <h3>"Use it up"</h3>
      <div class="choices">
        for offer in @offered key offer.dinner {
          <OfferButton offer={offer} on.accept={choose(offer.dinner)}/>
        }
      </div>
    }
    if not @cooked.is_empty() {
      <h3>"Reheat"</h3>
      <div class="choices">
        for recipe in @cooked {
          spare = @forecast.spare_portions(recipe.id, day)
          <Reheat day={day} recipe={recipe} spare={spare} on.choose={choose(value)}/>
        }
      </div>
    }
    <h3>"Cook"</h3>
    if @recipes.is_empty() {
      <p class="muted">"There's no such recipe yet. Add it under Recipes."</p>
    }
    <div class="choices">
      for recipe in @recipes {
        <Cook day={day} recipe={recipe} on.choose={choose(value)}/>
      }
    </div>
  </Modal>
}

view Reheat(day: Day, recipe: Recipe, spare: Size, on.choose: Dinner) {
  <Choice recipe={recipe} class="reheat" on.click={on.choose(:leftovers(recipe.id))}>
    <small class.warning={spare < state.plan.diners(day)}>
      "{wording.portions(spare)} to spare that night"
    </small>
  </Choice>
}

view Cook(day: Day, recipe: Recipe, on.choose: Dinner) {
  is_slow = not state.plan.nights[day].pace.allows(recipe)

  <Choice recipe={recipe} class="cook" on.click={on.choose(state.plan.cooking_for(day, recipe))}>
    <small class.warning={is_slow}>
      "{recipe.minutes} min, "
      if is_slow { "too slow" } else { {wording.portions(recipe.portions)} }
    </small>
  </Choice>
}

view Choice(recipe: Recipe, children: view(), ...button) {
  <button class="plain choice dish" style.--hue={recipe.picture.hue} ...>
    <span aria-hidden="true">{recipe.picture.emoji}</span>
    <strong>{recipe.name}</strong>
    children()
  </button>
}
