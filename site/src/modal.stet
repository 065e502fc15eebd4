import icons { Icon }
import widgets/dialog

// A dialog with a title. With `holds_form`, a stray click outside doesn't throw away what's typed.
pub view Modal(title: Str, holds_form: Bool = false, on.close, children: view()) {
  if holds_form {
    <dialog.AlertDialog class="modal" aria-label={title} on.close={on.close()}>
      <Contents title={title} on.close={on.close()}>children()</Contents>
    </dialog.AlertDialog>
  } else {
    <dialog.Dialog class="modal roomy" aria-label={title} on.close={on.close()}>
      <Contents title={title} on.close={on.close()}>children()</Contents>
    </dialog.Dialog>
  }
}

view Contents(title: Str, on.close, children: view()) {
  <div class="contents">
    <header>
      <h2>{title}</h2>
      <button type="button" class="ghost icon" aria-label="Close" on.click={on.close()}>
        <Icon name={icons.x}/>
      </button>
    </header>
    children()
  </div>
}
