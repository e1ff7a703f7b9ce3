// The outlines over the stage by which blocks are moved and resized.
import browser
import ../rules/blocks { Block }
import ../rules/geometry { Rect }
import ../rules/grips { Grip }
import ../rules/layout { Layout }
import ../state/editor { Pointer }
import ../state/workspace
import ./stage { Placed }

pub view Handles(shown: Layout) {
  // A grip notes itself here, and the press then bubbles up to the layer, which knows the scale.
  var pressed: (Block, Grip)? = none

  <div
    class="handles"
    on.pointerdown={
      if @pressed.take() is some((block, grip)) and event.button == 0 {
        editor.grab(block, grip, locate(event))
      }
    }
    on.pointermove={editor.follow(locate(event))}
    on.pointerup={editor.drop(event.id)}
    on.pointercancel={editor.cancel_drag()}
    on.keydown.escape={editor.cancel_drag()}
  >
    if shown.place_of(editor.selected) != editor.wish {
      <Placed rect={editor.wish} class="wish"></Placed>
    }
    for block in editor.movable {
      rect = shown.place_of(block) else continue
      <Handle block={block} rect={rect} on.press={@pressed = (block, value)}/>
    }
  </div>
}

fn locate(event: PointerEvent) -> Pointer {
  scale = F64(workspace.screen.width) / event.width
  limit = 10_000
  Pointer {
    id: event.id,
    x: (event.x * scale).round().to_int_clamped(-limit, limit),
    y: (event.y * scale).round().to_int_clamped(-limit, limit),
  }
}

view Handle(block: Block, rect: Rect, on.press: Grip) {
  <Placed
    rect={rect}
    class="handle block-{block.name}"
    class.selected={block == editor.selected}
    role="application"
    aria-label="{block.label} block"
    tabindex="0"
    aria-describedby="how-to-arrange"
    on.pointerdown={if block != editor.selected { take_focus(event) }}
    on.focus={editor.select(block)}
    on.keydown={nudge(event)}
    // Tabbing to the fields would select each block on the way.
    on.keydown.enter={Window.focus("block-fields")}
  >
    // Not even a label is put over an interpreter or the captions.
    if not block.is_anchor() { <span class="tag">{block.label}</span> }
    for grip in Grip.all {
      <span class="grip" data-grip={grip.name} on.pointerdown={on.press(grip)}></span>
    }
  </Placed>
}

// Selecting a block replaces the fields, which only keep a number once the focus has left them. A
// finger's drag doesn't move it. Scrolling now would take the block out from under her.
fn take_focus(event: PointerEvent) {
  handle = browser.event_of(event.handle)?.current_target?.as<Element>() else return
  handle.focus(focus_visible: false, prevent_scroll: true)
}

fn nudge(event: KeyEvent) {
  if event.alt or event.ctrl or event.meta { return }

  (across, down) = match event.key {
    "ArrowLeft" => (-1, 0)
    "ArrowRight" => (1, 0)
    "ArrowUp" => (0, -1)
    "ArrowDown" => (0, 1)
    else => return
  }

  event.prevent_default()
  editor.nudge(if event.shift { :bottom_right } else { :body }, across, down)
}
