// The guide's verdict on the screen that she's arranging, and the search for a layout that works.
import ../guide/guide
import ../state/editor
import ../state/workspace
import ./steady { Steady }

pub view Verdict() {
  live verdict = editor.judged.verdict

  <div class="row screen-verdict">
    <Steady longest={guide.Verdict.limited.label}>
      <span class="badge {tone(@verdict)}" role="status">{@verdict.label}</span>
    </Steady>
    if @verdict != :impossible {
      <button
        type="button"
        class="primary small"
        on.click={
          editor.cancel_drag()
          workspace.find_layout()
        }
      >
        "Find a layout"
      </button>
    }
  </div>
}

pub view Finding() {
  // The key has a screen reader say the message again when another press finds the same.
  <div class="finding" role="status">
    if workspace.latest_finding is some(latest) { <p key={workspace.searches}>{latest.message}</p> }
  </div>
}

table tone(verdict: guide.Verdict) -> Literal {
  :works      => "success"
  :limited    => "warning"
  :impossible => "danger"
}
