// The screen for who's in the family, when its week starts, and keeping a copy of its plan.
import browser
import json
import uploads
import widgets/combobox
import widgets/dialog
import widgets/toasts
import ../rules/days { Date }
import ../rules/household { set_people }
import ../rules/next_week { move_week, upset_by_moving }
import ../rules/opening { read_plan }
import ../rules/plan { Plan }
import ../state
import ../wording
import ./set_aside { SetAsideDownloads }

pub view Family() {
  <header class="screen-header">
    <hgroup>
      <h2>"Family"</h2><p>"Your plan is saved in this browser, and is sent nowhere."</p>
    </hgroup>
  </header>
  <div class="settings">
    <People/>
    <WeekStart key={state.plan.starts_on}/>
    <Backup/>
    <StartOver/>
    if set_aside.has_any { <SetAside/> }
  </div>
}

view People() {
  live chosen =
    state.plan.people.map(person => combobox.Option { value: person.name, label: person.name })

  <section>
    <h3>"Who eats here"</h3>
    <p>"Type a name and press Enter. On the week, press someone's initial when they're out."</p>
    <combobox.MultiSelect
      aria-label="People"
      allows_custom={true}
      options={[]}
      chosen={@chosen}
      on.change={state.change(plan => set_people(edit plan, value.map(option => option.value)))}
    />
  </section>
}

view WeekStart() {
  var first_night: Date? = state.plan.starts_on

  fn save() {
    date = @first_night else return
    if not await agrees_to_move(date) { return }
    state.change(plan => move_week(edit plan, date))
    toasts.show("The week now starts on {state.day_name(0)}.")
  }

  <section>
    <h3>"When the week starts"</h3>
    <p>"It works best to start on your main shopping day. Monday's dinner stays on Monday."</p>
    <form on.submit={await save()}>
      <div class="row">
        <input required type="date" aria-label="First night" value={edit @first_night}/>
        <button>"Move the week"</button>
      </div>
    </form>
  </section>
}

fn agrees_to_move(first_night: Date) -> Bool {
  upset = upset_by_moving(state.plan, first_night, state.plan.day_of(state.today()))
  (cleared, remedy) = if upset.clears_freezing {
    ("ticks, freezing and thawing of nights", "check its place and its date")
  } else {
    ("ticks of trips", "add it")
  }

  clears_any = upset.clears_ticks or upset.clears_freezing
  advice = "If you still have any of that food, {remedy} under At home."
  if upset.past_dinners.is_empty() {
    if not clears_any { return true }
    return await dialog.confirm(
      "Clear the {cleared} that get a new date?",
      detail: advice,
      accept: "Clear them",
    )
  }

  nights = wording.list(upset.past_dinners.map(day => state.day_name(day)))
  are = if upset.past_dinners.size == 1 { "is" } else { "are" }
  var detail = "What was eaten then will count as uneaten, so correct At home afterwards."
  if clears_any {
    detail += " The {cleared} that get a new date will be cleared too. {advice}"
  }

  await dialog.confirm(
    "{nights} {are} past, and will be planned again. Move the week?",
    detail: detail,
    accept: "Move it",
  )
}

view Backup() {
  <section>
    <h3>"Keep a copy"</h3>
    <p>"A copy can be opened here later, or on another device."</p>
    <div class="row">
      <button on.click={Files.download(File([json.encode(state.plan)], "dinners.json"))}>
        "Download a copy"
      </button>
      <uploads.FileButton
        accept=".json"
        multiple={false}
        on.files={for file in value { restore(file) }}
      >
        "Open a copy"
      </uploads.FileButton>
    </div>
  </section>
}

action restore(file: File) {
  queue if running

  if read_plan(await Files.read_text(file) else "") is some(restored) {
    await replace_plan("Replace your plan with this copy?", :other(restored))
  } else {
    toasts.show("That file isn't a copy of a plan.", kind: :error)
  }
}

view SetAside() {
  <section>
    <h3>"Set aside"</h3>
    <p>"A saved plan that couldn't be read is kept just as it was."</p>
    <SetAsideDownloads/>
  </section>
}

view StartOver() {
  <section>
    <h3>"Start over"</h3>
    <p>"Clear the people, the week and what's at home, with or without the recipes and foods."</p>
    <div class="row">
      <button on.click={await replace_plan("Keep only the recipes and foods?", :cookbook)}>
        "Keep only the recipes"
      </button>
      <button on.click={await replace_plan("Replace your plan with an empty one?", :empty)}>
        "Clear everything"
      </button>
      <button
        on.click={await replace_plan("Replace your plan with the example?", :other(state.example))}
      >
        "Load the example"
      </button>
    </div>
  </section>
}

type Replacement = empty | cookbook | other(Plan)

fn Replacement.of(self, take plan: Plan) -> Plan {
  empty = Plan { starts_on: plan.starts_on, next_id: plan.next_id }
  match self {
    :empty => empty
    :cookbook => Plan {
      ..empty,
      foods: plan.foods,
      earlier_sizes: plan.earlier_sizes,
      recipes: plan.recipes,
    }
    :other(other) => other
  }
}

fn replace_plan(question: Str, take replacement: Replacement) {
  detail = "You can undo this until you close or reload the page."
  if await dialog.confirm(question, detail: detail, accept: "Replace", is_destructive: true) {
    state.change(plan => plan = replacement.of(plan))
    toasts.show("Your plan is replaced.")
  }
}
