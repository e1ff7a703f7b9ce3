import ./rules/layout
import ./rules/meeting
import ./state/workspace
import ./views/devices { DevicePicker }
import ./views/stage { Stage }

view Page() {
  <main class="flow">
    <h1>"Sightline"</h1>
    <DevicePicker/>
    if layout.lay_out(workspace.plan, workspace.wanted, meeting.after([:join(10), :share]))
        is some(shown) {
      <Stage
        shown={shown}
        screen={workspace.plan.screen()}
        wanted={workspace.wanted}
        speech="Priya: Captions appear here, right beside the interpreter."
      />
    }
  </main>
}
