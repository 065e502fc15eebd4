// A lane for each open package, under the nights, which thins as the dinners use it.
import icons { Icon }
import ../rules/days { week_length }
import ../rules/lanes { Lane, Level, lanes_of }
import ../rules/to_freeze { choose_to_freeze, rescue_for }
import ../state
import ../wording

pub view Packages() {
  live watched = lanes_of(state.forecast)

  <section class="screen-only" aria-label="Open packages">
    <div class="lane-heading">
      <h2>"Open packages"</h2>
      for day in 0..week_length {
        <span aria-hidden="true">{state.day_name(day).first_bytes(3)}</span>
      }
    </div>
    if @watched.is_empty() {
      <p class="muted">"Nothing is left open, spoils or runs short this week."</p>
    }
    <ul>
      for at, lane in @watched key at { <Row lane={lane}/> }
    </ul>
  </section>
}

view Row(lane: Lane) {
  is_trouble = lane.ending is :spoils(_, _) | :runs_short(_)

  <li class="lane" class.is-trouble={is_trouble}>
    <div class="label">
      <strong>
        {lane.food.name} if lane.count() > 1 { " × {lane.count()}" }
      </strong>
      <small class={if is_trouble { "waste" } else { "muted" }}>
        {describe_ending(lane)}
      </small>
      if describe_freezing(lane) is some(text) { <span class="cold ice">{text}</span> }
      if rescue_for(lane, state.current_day) is some(rescue) {
        <button
          class="link"
          aria-label={wording.freezing(state.plan, rescue, is_offer: true)}
          on.click={state.change(plan => choose_to_freeze(edit plan, rescue))}
        >
          "Freeze it on {state.day_name(rescue.day)}"
        </button>
      }
    </div>
    for day, level in lane.levels key day {
      <div class="cell">
        if level is some(known) {
          <Bar lane={lane} level={known} day={day}/>
        } else if lane.ending is :spoils(_, after) and day == max(0, after + 1) {
          <span class="flag">"Spoiled"</span>
        } else if lane.ending is :runs_short(shortage) and shortage.day == day {
          <span class="flag">"Short"</span>
        }
      </div>
    }
  </li>
}

view Bar(lane: Lane, level: Level, day: Int) {
  is_first = day == 0 or lane.levels[day - 1] is none
  unit = lane.food.unit
  earlier = if day > 0 { lane.levels[day - 1]?.storage } else { none }

  // The bar steps down in the middle of the night, from what there was to what's left.
  <i
    class="{(earlier else level.storage).name}"
    class.sealed={not level.is_open}
    style.height="{100 * (level.left + level.used) / lane.amount}%"
  ></i>
  <i
    class="{level.storage.name}"
    class.sealed={not level.is_open}
    style.height="{100 * level.left / lane.amount}%"
  ></i>
  if level.storage != :fresh and level.storage != earlier {
    label = if level.storage == :frozen { "Frozen" } else { "Thawed" }
    <span class="turn ice" role="img" aria-label={label} data-tip={label}>
      <Icon name={if level.storage == :frozen { icons.snowflake } else { icons.droplet }}/>
    </span>
  }
  if is_first {
    <span class="start">
      {wording.amount(lane.amount, unit)} if not level.is_open {
        <span class="wide-only">", sealed"</span>
      }
    </span>
  }
  if level.used > 0 {
    dinner = state.plan.nights[day].dinner else return
    <span
      class="use"
      role="img"
      tabindex="0"
      aria-label="{state.day_name(day)} uses {wording.amount(level.used, unit)}"
      data-tip="{wording.dinner(state.plan, dinner)} leaves {wording.amount(level.left, unit)}"
    >
      <span class="wide-only">"{state.plan.recipe_of(dinner)?.picture.emoji else ""} "</span>
      "−{wording.amount(level.used, unit)}"
    </span>
  }
}

fn describe_freezing(lane: Lane) -> Text? {
  frozen = lane.lots.first()?.freezing else {
    return if lane.levels[0]?.storage == :thawed { "Thawed" } else { none }
  }

  start = if frozen.on < 0 { "In the freezer" } else { "Frozen on {state.day_name(frozen.on)}" }
  "{start}, thawed for {state.day_name(frozen.thawed_for else return start)}"
}

fn describe_ending(lane: Lane) -> Text {
  unit = lane.food.unit
  match lane.ending {
    :runs_short(use) => "{wording.amount(use.amount, unit)} short on {state.day_name(use.day)}"
    :spoils(left, after) =>
      "{wording.amount(left * lane.count(), unit)} will spoil after {state.day_name(after)}"
    :keeps(left) => "{wording.amount(left * lane.count(), unit)} left for next week"
    :made_up_for(day) => "Not ticked off, so not counted on from {state.day_name(day)}"
    :finished(day) => "Finished on {state.day_name(day)}"
  }
}
