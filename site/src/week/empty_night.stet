// A night with no dinner, which offers some that would finish what's open.
import icons { Icon }
import unicode
import ../rules/days { Day }
import ../rules/offers { Offer, offers_for }
import ../state
import ../wording

const offers_shown = 2

pub view EmptyNight(day: Day, on.choose) {
  live found = offers_for(state.plan, state.forecast, day, state.current_day)

  <button
    class="plain choose"
    aria-label="Choose dinner for {state.day_name(day)}"
    on.click={on.choose()}
  >
    <Icon name={icons.plus}/>
    if state.plan.diners(day) == 0 { "Nobody's home" } else { "Choose dinner" }
  </button>
  if not @found.is_empty() { <p class="lead screen-only">"Use it up"</p> }
  for at, offer in @found if at < offers_shown key offer.dinner {
    <OfferButton offer={offer} on.accept={state.set_dinner(day, offer.dinner)}/>
  }
}

pub view OfferButton(offer: Offer, on.accept) {
  <button
    class="plain offer dish screen-only"
    style.--hue={offer.recipe.picture.hue}
    on.click={on.accept()}
  >
    <strong>"{offer.recipe.picture.emoji} {wording.dinner(state.plan, offer.dinner)}"</strong>
    <span>{describe(offer)}</span>
  </button>
}

fn describe(offer: Offer) -> Text {
  var sentences = List<Text>(), finished = List<Text>(), begun = List<Text>()
  var thawed = List<Text>()
  for saving in offer.savings {
    match saving {
      :portions(dish, count) => sentences.push("Saves {wording.portions(count)} of {dish}.")
      :finishes(food, _) => finished.push(unicode.lower(food))
      :uses_some(food) => begun.push(unicode.lower(food))
      :from_freezer => sentences.push("From the freezer.")
      :thaws(food) => thawed.push(unicode.lower(food))
    }
  }

  if not thawed.is_empty() { sentences.push("Thaws the {wording.list(thawed)}.") }
  if not finished.is_empty() { sentences.push("Finishes the {wording.list(finished)}.") }
  if not begun.is_empty() { sentences.push("Uses some of the {wording.list(begun)}.") }
  sentences.push(
    if offer.extra_packages > 0 {
      "Adds {offer.extra_packages.with_noun("item", "items")} to buy."
    } else {
      "Nothing to buy."
    }
  )
  sentences.join(" ")
}
