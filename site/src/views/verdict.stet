// The guide's verdict on the screen that she's arranging, and the search for a layout that works.
import ../rules/conflict { Remedy }
import ../rules/judgment
import ../state/editor
import ../state/workspace
import ./steady { Steady }

pub view Verdict() {
  live verdict = editor.judged.verdict

  <div class="row screen-verdict">
    <Steady longest={judgment.Verdict.limited.label}>
      <span class="badge {tone(@verdict)}" role="status">{@verdict.label}</span>
    </Steady>
    if @verdict != :impossible {
      <button
        id="find-layout"
        type="button"
        class="primary small"
        on.click={
          editor.cancel_drag()
          workspace.find_layout()
        }
      >
        "Find a layout"
      </button>
    }
  </div>
}

pub view Finding() {
  // The key has a screen reader say the message again when another press finds the same.
  <div class="finding" role="status">
    if workspace.latest_finding is some(latest) {
      <p key={workspace.searches}>{latest.message}</p>
      if latest.offers is some(offers) { <Offers offers={offers}/> }
    }
  </div>
}

view Offers(offers: List<Remedy>) {
  // The offers go once one is taken, so the focus needs somewhere else to be.
  fn accept(offer: Remedy) {
    editor.cancel_drag()
    Window.focus("find-layout")
    workspace.take_offer(offer)
  }

  if offers.is_empty() {
    <p class="hint">
      "No single change would do enough to give all three blocks their own places."
    </p>
  } else {
    <p class="hint">
      "Any one of these changes would give all three blocks their own places, and would apply to all your screens:"
    </p>
    <div class="row offers">
      for offer in offers {
        <button type="button" class="small" on.click={accept(offer)}>{offer.label()}</button>
      }
    </div>
  }
}

table tone(verdict: judgment.Verdict) -> Literal {
  :works      => "success"
  :limited    => "warning"
  :impossible => "danger"
}
