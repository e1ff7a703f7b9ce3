import icons { Icon }
import widgets/shortcuts { Command }
import widgets/tabs
import widgets/toasts
import widgets/tooltips
import ./state/editor
import ./state/rehearsal
import ./state/workspace
import ./views/arrange { Arrange }
import ./views/rehearse { Rehearse }
import ./views/share { Share }

table Part | label: Str {
  arrange  | "Arrange"
  rehearse | "Rehearse"
  share    | "Share"
}

type Action = undo | redo

const commands = [
  Command { id: Action.undo, label: "Undo", keys: "mod+z" },
  Command { id: Action.redo, label: "Redo", keys: "mod+shift+z" },
]

view Page() {
  var listener = shortcuts.Listener()
  var part = Part.arrange

  fn open(next: Part) {
    editor.cancel_drag()
    rehearsal.pause()
    @part = next
  }

  <div class="app" on.keydown={if @listener.press(event, commands) is some(id) { run(id) }}>
    <header class="masthead" id="top">
      <Title/>
      <tabs.Tabs
        id="parts"
        class="parts"
        aria-label="Steps"
        items={Part.all}
        selected={@part}
        on.select={open(value)}
      >
        view label(tab) {
          <span class="ordinal" aria-hidden="true">"{Int(tab) + 1}"</span>{tab.label}
        }
      </tabs.Tabs>
      <UndoButtons/>
    </header>
    <main>
      <tabs.Panel id="parts">
        match @part {
          :arrange => <Arrange/>
          :rehearse => <Rehearse/>
          :share => <Share/>
        }
      </tabs.Panel>
    </main>
    <toasts.ToastList/>
    <tooltips.Tooltips/>
  </div>
}

fn run(id: Action) {
  match id {
    :undo => workspace.step_back()
    :redo => workspace.step_forward()
  }
}

view Title() {
  <div class="title">
    <span class="logo"><Icon name={icons.hand}/></span>
    <hgroup>
      <h1>"Sightline"</h1>
      <p>"Meeting layouts that keep your interpreter in view"</p>
    </hgroup>
  </div>
}

view UndoButtons() {
  <div class="undo">
    <button
      type="button"
      class="ghost"
      disabled={not workspace.history.can_undo()}
      on.click={run(:undo)}
    >
      <Icon name={icons.undo_2}/>"Undo"
    </button>
    <button
      type="button"
      class="ghost"
      disabled={not workspace.history.can_redo()}
      on.click={run(:redo)}
    >
      <Icon name={icons.redo_2}/>"Redo"
    </button>
  </div>
}
