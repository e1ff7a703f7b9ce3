import icons { Icon }
import ./rules/layout
import ./rules/meeting
import ./state/workspace
import ./views/devices { DevicePicker }
import ./views/impossible { Impossible }
import ./views/needs_panel { NeedsPanel }
import ./views/stage { Stage }

view Page() {
  <div class="app">
    <header class="masthead">
      <div class="title">
        <span class="logo"><Icon name={icons.hand}/></span>
        <hgroup>
          <h1>"Sightline"</h1>
          <p>"Meeting layouts that keep your interpreter in view"</p>
        </hgroup>
      </div>
    </header>
    <main class="workbench">
      <div class="bench">
        <div class="toolbar"><DevicePicker/></div>
        if layout.lay_out(workspace.plan, workspace.wanted, meeting.after([:join(10), :share]))
            is some(shown) {
          <Stage
            shown={shown}
            screen={workspace.screen}
            wanted={workspace.wanted}
            speech="Priya: Captions appear here, right beside the interpreter."
          />
        } else {
          <Impossible/>
        }
      </div>
      <aside aria-label="Your needs"><NeedsPanel/></aside>
    </main>
  </div>
}
