import icons { Icon }
import widgets/shortcuts { Command }
import widgets/tabs
import widgets/toasts
import widgets/tooltips
import ./state/editor
import ./state/rehearsal
import ./state/workspace
import ./views/arrange { Arrange }
import ./views/rehearse { Rehearse }
import ./views/share { Share }

table Part | label: Str {
  arrange  | "Arrange"
  rehearse | "Rehearse"
  share    | "Share"
}

type Action = undo | redo

const commands = [
  Command { id: Action.undo, label: "Undo", keys: "mod+z" },
  Command { id: Action.redo, label: "Redo", keys: "mod+shift+z" },
]

view Page() {
  var listener = shortcuts.Listener()
  var part = Part.arrange

  fn open(next: Part) {
    editor.cancel_drag()
    rehearsal.pause()
    if next != @part { workspace.drop_finding() }
    @part = next
  }

  <div class="app" on.keydown={if @listener.press(event, commands) is some(id) { run(id) }}>
    <header class="masthead" id="top">
      <Title/>
      <tabs.Tabs
        id="parts"
        class="parts"
        aria-label="Steps"
        items={Part.all}
        selected={@part}
        on.select={open(value)}
      >
        view label(tab) {
          <span class="ordinal" aria-hidden="true">"{Int(tab) + 1}"</span>{tab.label}
        }
      </tabs.Tabs>
      <UndoButtons/>
    </header>
    <main>
      <UnreadableNotice key={@part}/>
      <tabs.Panel id="parts">
        match @part {
          :arrange => <Arrange/>
          :rehearse => <Rehearse/>
          :share => <Share/>
        }
      </tabs.Panel>
    </main>
    <toasts.ToastList/>
    <tooltips.Tooltips/>
  </div>
}

fn run(id: Action) {
  match id {
    :undo => workspace.step_back()
    :redo => workspace.step_forward()
  }
}

view Title() {
  <div class="title">
    <span class="logo"><Icon name={icons.hand}/></span>
    <hgroup>
      <h1>"Sightline"</h1>
      <p>"Meeting layouts that keep your interpreter in view"</p>
    </hgroup>
  </div>
}

// The change that ends this may be the pull of a slider. So it keeps its room for as long as she
// stays on the tab, and nothing moves under her pointer.
view UnreadableNotice() {
  var has_room = workspace.is_unreadable

  task take_room {
    run while workspace.is_unreadable

    @has_room = true
  }

  if @has_room {
    <p class="alert warning unreadable" class.over={not workspace.is_unreadable} role="alert">
      <Icon name={icons.triangle_alert}/>
      "Your saved profile couldn't be read, and your next change replaces it. These needs and layouts may not be yours."
    </p>
  }
}

view UndoButtons() {
  <div class="undo">
    <button
      type="button"
      class="ghost"
      disabled={not workspace.history.can_undo()}
      on.click={run(:undo)}
    >
      <Icon name={icons.undo_2}/>"Undo"
    </button>
    <button
      type="button"
      class="ghost"
      disabled={not workspace.history.can_redo()}
      on.click={run(:redo)}
    >
      <Icon name={icons.redo_2}/>"Redo"
    </button>
  </div>
}
