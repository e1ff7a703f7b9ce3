import random
import ../generated
import ./starters { Starter }

// Along one axis, a block has moved if it has both left some pixel and taken another.
fn has_shifted(start: Int, end: Int, drawn_start: Int, drawn_end: Int) -> Bool {
  (start > drawn_start or end < drawn_end) and (start < drawn_start or end > drawn_end)
}

test "whatever she draws, a note says just whether its block moved, and any new size" (seed: u16) {
  var dice = random.new(seed)
  screen = Extent { width: 1280, height: 720 }
  wanted = Needs { signer_height: 120 + dice.below(300), lines: 1 + dice.below(4) }
  var plan = Starter.all[dice.below(3)].arrange(screen, Needs {})
  generated.draw_at_random(edit plan, dice.below(4), edit dice)
  for when in Situation.all {
    shown = layout.lay_out(plan, wanted, when.sample(0)) else panic("these needs fit")
    notes = on_blocks(shown, when, plan, wanted)
    for block in Block.all {
      rect = shown.place_of(block) else continue
      drawn = plan.drawn(block, when.is_sharing)
      note = notes.filter(it => it.starts_with("{block.label}: ")).join("")
      expect note.is_empty() == (rect == drawn)
      expect note.contains("moved")
        == (has_shifted(rect.x, rect.right(), drawn.x, drawn.right())
          or has_shifted(rect.y, rect.bottom(), drawn.y, drawn.bottom()))
      expect note.contains(" {rect.width} × {rect.height} ") == (rect.extent() != drawn.extent())
      expect note.contains("your minimum")
        == (rect.width > drawn.width or rect.height > drawn.height)
    }
  }
}
