import icons { Icon }
import router
import widgets/dialog

// A dialog with a title.
pub view Modal(title: Str, on.close, children: view()) {
  <dialog.Dialog class="modal roomy" aria-label={title} on.close={on.close()}>
    <Contents title={title} on.close={on.close()}>children()</Contents>
  </dialog.Dialog>
}

const discard_question = "Discard what you've entered?"

// The same for a form, where a stray click, key or reload mustn't throw away what's typed.
pub view FormModal(title: Str, on.close, children: view()) {
  var is_touched = false

  task ask_before_leaving {
    run while @is_touched

    await router.ask_before_leaving(discard_question)
  }

  action close() {
    skip if running

    may_close = not @is_touched
      or await dialog.confirm(
        discard_question,
        accept: "Discard",
        decline: "Keep editing",
        is_destructive: true,
      )
    if may_close { await on.close() }
  }

  <dialog.AlertDialog
    class="modal"
    aria-label={title}
    on.input={@is_touched = true}
    on.close={close()}
  >
    <Contents title={title} on.close={close()}>children()</Contents>
  </dialog.AlertDialog>
}

view Contents(title: Str, on.close, children: view()) {
  <div class="contents">
    <header>
      <h2>{title}</h2>
      <button type="button" class="ghost icon" aria-label="Close" on.click={on.close()}>
        <Icon name={icons.x}/>
      </button>
    </header>
    children()
  </div>
}
