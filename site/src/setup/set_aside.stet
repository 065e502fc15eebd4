// Saved plans that couldn't be read, which a cook can download to mend or to copy her recipes from.
import browser
import storage
import ../state

// Their exact texts, with the newest first.
var texts = List<Text>()

pub live has_any = not @texts.is_empty()

// How many there were when the notice was last hidden.
live seen = storage.slot("set_aside_seen", 0)

task find_them {
  restart on state.is_unreadable

  loop {
    // The next save moves one to "plan.unread", or else to "plan.unread.2" and so on.
    var keys = Storage.keys(:local).filter(key => key.starts_with("plan.unread"))
    keys.sort_by(key => key.size)
    if state.is_unreadable { keys.push("plan") }
    @texts = keys.reversed().filter_map(key => Storage.get(:local, key))
    await Window.wait_for(["storage"])
  }
}

fn download(text: Text) { Files.download(File([text], "dinners-unreadable.json")) }

pub view SetAsideNotice() {
  newest = @texts.first() else return

  if state.is_unreadable or @texts.size > @seen.value {
    <div class="alert warning screen-only" role="alert">
      <p>
        if state.is_unreadable {
          "Your saved plan couldn't be read, so this is the example."
        } else {
          "A plan that couldn't be read is set aside under Family."
        }
      </p>
      <button class="small" on.click={download(newest)}>"Download it"</button>
      if not state.is_unreadable {
        <button class="ghost small" on.click={@seen.set(@texts.size)}>"Hide this notice"</button>
      }
    </div>
  }
}

pub view SetAsideDownloads() {
  <div class="row set-aside">
    for age, text in @texts key age {
      <button on.click={download(text)}>
        if age == 0 { "Download the unreadable plan" } else { "Download an earlier one ({age})" }
      </button>
    }
  </div>
}
