import random
import ./blocks { Block }
import ./layout
import ./meeting

test "on a roomy screen, no starter needs any adjusting" {
  (width, height) = each((1280, 720), (1920, 1080))
  plan =
    each(Starter.left, Starter.middle, Starter.right).arrange(Extent { width, height }, Needs {})
  now = meeting.after([each(meeting.Event.share, meeting.Event.stop_sharing)])
  shown = layout.lay_out(plan, Needs {}, now) else panic("it's possible")
  for block in Block.all {
    if block == :partner or (block == :slides and not now.is_sharing) { continue }
    expect shown.place_of(block) == plan.drawn(block, now.is_sharing)
  }
}

test "right is the mirror image of left" {
  laptop = Extent { width: 1280, height: 720 }
  expect Starter.left.arrange(laptop, Needs {}).anchors.interpreter == Rect(0, 300, 450, 420)
  expect Starter.right.arrange(laptop, Needs {}).anchors.interpreter == Rect(830, 300, 450, 420)
}

test "a starter stays on the screen, however much she needs" (
  starter: Starter,
  width: arrangement.ScreenSide,
  height: arrangement.ScreenSide,
  block: Block,
  is_sharing: Bool,
) {
  most = Needs { signer_height: 520, side_room: 45, text_size: 56, lines: 5, slides_width: 1280 }
  screen = Extent { width, height }
  for wanted in [Needs {}, most] {
    expect starter.arrange(screen, wanted).drawn(block, is_sharing).is_on(screen)
  }
}

test "an interpreter who outgrows a starter moves no further than a handover needs" {
  plan = Starter.middle.arrange(Extent { width: 1280, height: 720 }, Needs {})
  expect plan.anchors.interpreter == Rect(500, 0, 440, 610)

  // Each interpreter is now 513 px wide, so the second just misses fitting on the left.
  shown = layout.lay_out(plan, Needs { signer_height: 410 }, meeting.Meeting())
    else panic("it's possible")
  expect shown.signer.rect == Rect(513, 0, 513, 610) and shown.captions == plan.anchors.captions
}

// The interpreter as they're shown, after starting afresh with "Middle".
fn in_middle(screen: Extent, wanted: Needs) -> Rect? {
  layout.lay_out(Starter.middle.arrange(screen, wanted), wanted, meeting.Meeting())?.signer.rect
}

fn is_central(rect: Rect, screen: Extent) -> Bool {
  (rect.x + rect.right() - screen.width).abs() * 3 <= screen.width
}

test "no minimum for the slides takes Middle's interpreter out of the middle third" (seed: u16) {
  var dice = random.new(seed)
  screen = Extent { width: 700 + dice.below(1500), height: 600 + dice.below(600) }
  wanted = Needs { signer_height: 120 + dice.below(300), slides_width: 240 }
  at_first = in_middle(screen, wanted) else return
  for slides_width in 240..=1280 by 20 {
    rect = in_middle(screen, Needs { ..wanted, slides_width }) else panic("it was possible")
    expect is_central(rect, screen) or rect == at_first
  }
}

test "on the laptop, Middle makes room for slides of up to 700 px, and none for wider ones" {
  laptop = Extent { width: 1280, height: 720 }
  for slides_width in 500..=1280 by 20 {
    wanted = Needs { slides_width }
    plan = Starter.middle.arrange(laptop, wanted)
    if slides_width <= 700 {
      expect plan.slides.width == slides_width and plan.slides.extent().holds(wanted.least(:slides))
    } else {
      expect plan == Starter.middle.arrange(laptop, Needs {})
    }
  }
}
