// The frame in which the stage scrolls at actual size, and the switch that turns that on.
import browser
import ../state/workspace

// The blocks take the arrow keys, so the keyboard needs somewhere else to scroll from.
pub view Frame(children: view()) {
  <div
    id="frame"
    class.actual-size={workspace.is_actual_size}
    role="group"
    aria-label="Preview"
    tabindex={if workspace.is_actual_size { some(0) } else { none }}
  >
    children()
  </div>
}

pub view ActualSizeSwitch() {
  <label>
    <input
      type="checkbox"
      role="switch"
      checked={workspace.is_actual_size}
      on.change={workspace.set_actual_size(checked)}
    />
    "Actual size"
  </label>
}

// Only the frame scrolls. `scroll_into_view` would move the page under her pointer too.
pub fn center_interpreter() {
  frame = document.element("div#frame")
  tile = document.element("div.signer.active").get_bounding_client_rect()
  outer = frame.get_bounding_client_rect()
  frame.scroll_by(
    tile.x + tile.width / 2.0 - (outer.x + outer.width / 2.0),
    tile.y + tile.height / 2.0 - (outer.y + outer.height / 2.0),
  )
}
