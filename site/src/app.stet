// Dinners and Leftovers plans a week of dinners, and follows the food from night to night.
import icons { Icon }
import widgets/dialog
import widgets/shortcuts
import widgets/tabs
import widgets/toasts
import widgets/tooltips
import ./lists/lists { Lists }
import ./setup/at_home { AtHome }
import ./setup/family { Family }
import ./setup/foods { Foods }
import ./setup/recipes { Recipes }
import ./setup/set_aside { SetAsideNotice }
import ./state
import ./week/week { Week }

type Step = back | forward

table Screen | label: Str {
  week       | "Week"
  shopping   | "Shopping"
  recipes    | "Recipes"
  foods      | "Foods"
  at_home    | "At home"
  family     | "Family"
}

view Page(edit screen: Screen = :week) at "/" {
  var listener = shortcuts.Listener()
  live commands = [
    shortcuts.Command { id: Step.back, label: "Undo", keys: "mod+z" },
    shortcuts.Command { id: Step.forward, label: "Redo", keys: "mod+shift+z" },
  ]

  <div
    class="page"
    on.keydown={match @listener.press(event, @commands) else return {
      :back => state.step_back()
      :forward => state.step_forward()
    }}
  >
    <header class="masthead">
      <h1><span aria-hidden="true">"🍲 "</span> "Dinners " <em>"and"</em> " Leftovers"</h1>
      <tabs.Tabs
        id="screens"
        class="screens screen-only"
        aria-label="Screens"
        items={Screen.all}
        selected={@screen}
        on.select={@screen = value}
      >
        view label(item) { {item.label} }
      </tabs.Tabs>
      <UndoButtons/>
    </header>
    <main>
      <SetAsideNotice/>
      <tabs.Panel id="screens" class="panel">
        match @screen {
          :week => <Week/>
          :shopping => <Lists/>
          :recipes => <Recipes/>
          :foods => <Foods/>
          :at_home => <AtHome/>
          :family => <Family/>
        }
      </tabs.Panel>
    </main>
    <dialog.ConfirmDialog/>
    <toasts.ToastList/>
    <tooltips.Tooltips/>
  </div>
}

view UndoButtons() {
  <div class="history screen-only">
    <button
      class="ghost icon"
      aria-label="Undo"
      data-tip="Undo"
      disabled={not state.can_undo}
      on.click={state.step_back()}
    >
      <Icon name={icons.undo_2}/>
    </button>
    <button
      class="ghost icon"
      aria-label="Redo"
      data-tip="Redo"
      disabled={not state.can_redo}
      on.click={state.step_forward()}
    >
      <Icon name={icons.redo_2}/>
    </button>
  </div>
}
