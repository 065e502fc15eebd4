// What the forms and tables of the setup screens have in common.
import icons { Icon }
import unicode

pub fn name_problem(name: Str, taken: [Text]) -> Text? {
  if unicode.trim(name).is_empty() { return "Enter a name." }
  twin = try taken.first_where(other => unicode.name_key(other) == unicode.name_key(name))
  "You already have {twin}. Choose another name."
}

// A form is stale if the plan no longer has the version that it was opened on.
pub view FormFooter(is_stale: Bool, problem: Text? = none, on.cancel) {
  if is_stale {
    <p class="alert warning" role="alert">
      "Another tab has changed this since you opened it. Saving will replace that change."
    </p>
  }
  if problem is some(message) { <p class="alert danger" role="alert">{message}</p> }
  <footer>
    <button type="button" on.click={on.cancel()}>"Cancel"</button>
    <button class="primary">"Save"</button>
  </footer>
}

pub view AddButton(children: view(), ...button) {
  <button class="primary" ...><Icon name={icons.plus}/>children()</button>
}

pub view EditLink(name: Str, ...button) {
  <button class="link" aria-label="Edit {name}" ...>{name}</button>
}

pub view RemoveButton(name: Str, ...button) {
  <button type="button" class="ghost icon small" aria-label="Remove {name}" ...>
    <Icon name={icons.trash_2}/>
  </button>
}
