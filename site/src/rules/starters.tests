import ./blocks { Block }
import ./layout
import ./meeting

test "on a roomy screen, no starter needs any adjusting" {
  (width, height) = each((1280, 720), (1920, 1080))
  plan =
    each(Starter.left, Starter.middle, Starter.right).arrange(Extent { width, height }, Needs {})
  now = meeting.after([each(meeting.Event.share, meeting.Event.stop_sharing)])
  shown = layout.lay_out(plan, Needs {}, now) else panic("it's possible")
  for block in Block.all {
    if block == :partner or (block == :slides and not now.is_sharing) { continue }
    expect shown.place_of(block) == plan.drawn(block, now.is_sharing)
  }
}

test "right is the mirror image of left" {
  laptop = Extent { width: 1280, height: 720 }
  expect Starter.left.arrange(laptop, Needs {}).anchors.interpreter == Rect(0, 300, 450, 420)
  expect Starter.right.arrange(laptop, Needs {}).anchors.interpreter == Rect(830, 300, 450, 420)
}

test "a starter stays on the screen, however much she needs" (
  starter: Starter,
  width: arrangement.ScreenSide,
  height: arrangement.ScreenSide,
  block: Block,
  is_sharing: Bool,
) {
  most = Needs { signer_height: 520, side_room: 45, text_size: 56, lines: 5, slides_width: 1280 }
  screen = Extent { width, height }
  for wanted in [Needs {}, most] {
    expect starter.arrange(screen, wanted).drawn(block, is_sharing).is_on(screen)
  }
}

test "an interpreter who outgrows a starter moves no further than a handover needs" {
  plan = Starter.middle.arrange(Extent { width: 1280, height: 720 }, Needs {})
  expect plan.anchors.interpreter == Rect(500, 0, 440, 610)

  // Each interpreter is now 513 px wide, so the second just misses fitting on the left.
  shown = layout.lay_out(plan, Needs { signer_height: 410 }, meeting.Meeting())
    else panic("it's possible")
  expect shown.signer.rect == Rect(513, 0, 513, 610) and shown.captions == plan.anchors.captions
}
