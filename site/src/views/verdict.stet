// The guide's verdict on the screen that she's arranging.
import ../guide/guide
import ../state/editor
import ./steady { Steady }

pub view Verdict() {
  live verdict = editor.judged.verdict

  <div class="row screen-verdict">
    <Steady longest={guide.Verdict.limited.label}>
      <span class="badge {tone(@verdict)}" role="status">{@verdict.label}</span>
    </Steady>
  </div>
}

table tone(verdict: guide.Verdict) -> Literal {
  :works      => "success"
  :limited    => "warning"
  :impossible => "danger"
}
