// What she's looking at and holding while she arranges.
import ../rules/arrangement { Arrangement }
import ../rules/blocks { Block }
import ../rules/geometry { Rect }
import ../rules/grips { Grip }
import ../rules/judgment
import ../rules/layout
import ../rules/profile { Device }
import ../rules/situation { Situation }
import ./workspace

const sample_guests = 10

// A mouse or a finger, at a place in the meeting's own pixels.
pub data Pointer { id: Int, x: Int, y: Int }

data Drag { block: Block, grip: Grip, origin: Pointer, from: Rect, to: Rect, device: Device }

pub var showing = Situation.presentation
var chosen = Block.interpreter
var last_drag: Drag? = none

// A drag lapses if another screen comes up under it, as it can with Undo.
live drag = if @last_drag?.device == workspace.device { @last_drag } else { none }

pub live is_dragging = @drag is not none

// A drag is only previewed here, and changes her profile when it's dropped.
pub live plan = if @drag is some(held) and held.to != held.from {
  redrawn(held.block, held.to)
} else {
  workspace.plan
}

pub live preview = layout.lay_out(@plan, workspace.wanted, @showing.sample(sample_guests))
pub live judged = judgment.of(@plan, workspace.wanted)

// In a handover the other blocks make way by her priorities, so she only places the anchors.
pub live movable =
  Block.all.filter(block => @showing.has(block) and (block.is_anchor() or not @showing.is_handover))

pub live selected = if @movable.has(@chosen) { @chosen } else { Block.interpreter }
live least = workspace.wanted.least(@selected)

// Where she asked for the selected block, which may not be where it's shown.
pub live wish = @plan.drawn(@selected, @showing.is_sharing).kept_on(workspace.screen, @least)

pub fn show(next: Situation) {
  cancel_drag()
  @showing = next
}

pub fn select(block: Block) { @chosen = block }

pub fn place(rect: Rect) {
  workspace.set_plan(redrawn(@selected, rect.kept_on(workspace.screen, @least)))
}

// Pulls the selected block by some steps of the grid.
pub fn nudge(grip: Grip, across: Int, down: Int) {
  place(grip.pull(@wish, across * grips.grid, down * grips.grid, @least, workspace.screen))
}

pub fn grab(block: Block, grip: Grip, origin: Pointer) {
  from = @preview?.place_of(block) else return
  @last_drag = Drag { block, grip, origin, from, to: from, device: workspace.device }
}

pub fn follow(pointer: Pointer) {
  held = @drag else return
  if pointer.id != held.origin.id { return }

  (dx, dy) = (pointer.x - held.origin.x, pointer.y - held.origin.y)
  smallest = workspace.wanted.least(held.block)
  @last_drag = Drag { ..held, to: held.grip.pull(held.from, dx, dy, smallest, workspace.screen) }
}

pub fn drop(pointer_id: Int) {
  if @drag?.origin.id == pointer_id { workspace.set_plan(@plan) }
  if @last_drag?.origin.id == pointer_id { cancel_drag() }
}

pub fn cancel_drag() { @last_drag = none }

fn redrawn(block: Block, rect: Rect) -> Arrangement {
  var changed = workspace.plan
  changed.draw(block, @showing.is_sharing, rect)
  changed
}
