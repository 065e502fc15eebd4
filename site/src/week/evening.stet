// The controls for what an evening is like, apart from its dinner.
import icons { Icon }
import unicode
import widgets/toasts
import ../rules/days { Day }
import ../rules/plan { Pace, max_guests }
import ../rules/shopping { call_off_trip }
import ../state

pub view WhoIsHome(day: Day) {
  <div class="people">
    for person in state.plan.people {
      is_home = not state.plan.nights[day].away.has(person.id)
      <button
        class="plain person"
        aria-label="{person.name} is home on {state.day_name(day)}"
        aria-pressed={is_home}
        data-tip="{person.name} is {if is_home { "home" } else { "away" }}"
        on.click={state.change(plan => plan.set_home(day, person.id, not is_home))}
      >
        {initial(person.name)}
      </button>
    }
  </div>
}

fn initial(name: Str) -> Text {
  for letter in name.chars { return unicode.upper("{letter}") }
  "?"
}

pub view GuestCount(day: Day) {
  guests = state.plan.nights[day].guests

  <select
    class="person guests"
    class.has-guests={guests > 0}
    aria-label="Guests on {state.day_name(day)}"
    data-tip="Guests"
    value={guests}
    on.change={state.change(plan => plan.nights[day].guests = value)}
  >
    for count in 0..=max_guests { <option value={count}>"+{count}"</option> }
  </select>
}

pub view TimeToCook(day: Day) {
  <div class="pace">
    <Icon name={icons.clock}/>
    <select
      aria-label="Time to cook on {state.day_name(day)}"
      data-tip="Time to cook"
      value={state.plan.nights[day].pace}
      on.change={state.change(plan => plan.nights[day].pace = value)}
    >
      for pace in Pace.all { <option value={pace.name}>{pace.label}</option> }
    </select>
  </div>
}

pub view ShoppingToggle(day: Day) {
  shops = state.plan.nights[day].is_shopping_day

  <button
    class="plain cart"
    aria-label="Shop on {state.day_name(day)}"
    aria-pressed={shops}
    data-tip={if shops { "A shopping day" } else { "Make this a shopping day" }}
    on.click={
      if shops {
        call_off(day)
      } else {
        state.change(plan => plan.nights[day].is_shopping_day = true)
      }
    }
  >
    <Icon name={icons.shopping_cart}/>
  </button>
}

fn call_off(day: Day) {
  (today, had_ticks) = (state.today(), not state.plan.nights[day].ticks.is_empty())
  state.change(plan => call_off_trip(edit plan, day, today))
  if had_ticks { toasts.show("What you ticked off is now under At home.") }
}
