// What's on the screen at one moment of a meeting. The page's promises are claimed on `lay_out`.
// promises.stet says just what each one means, and corollaries.stet proves two more.
import ./anchors { Anchors }
import ./arrangement { Arrangement }
import ./blocks { Block }
import ./content { Content }
import ./geometry { Extent, Rect }
import ./margin
import ./meeting { Interpreter, Meeting }
import ./needs { Needs }
import ./promises
import ./seating { Seating }

pub data Layout {
  signer: Signer,
  partner: Signer?,
  captions: Rect,
  content: Content,
  seating: Seating,
}

// `rect` is the whole block. What `picture` leaves of it is the quiet margin.
pub data Signer { interpreter: Interpreter, rect: Rect, picture: Rect }

// Places the anchors, then the content in what they leave, and then the people in the content.
// Returns none if her minimums are impossible on this screen.
pub fn lay_out(plan: Arrangement, wanted: Needs, now: Meeting) -> Layout? {
  spec screen = plan.screen()
  spec least = wanted.minimums()

  // The brief's first promise: the interpreters and the captions are never covered or shrunk below
  // her minimums, and a layout is only reported as impossible if it is.
  claim if result is some(shown) { promises.is_uncovered(shown) }
  claim if result is some(shown) { promises.is_large_enough(shown, screen, wanted) }
  claim if result is none {
    every other: Anchors { not other.is_sound(screen, least) }
  }

  // Its second: both interpreters stay visible during a handover.
  claim if result is some(shown) { promises.shows_interpreters(shown, now) }

  // Its third: everyone present is either shown or in the overflow count.
  claim if result is some(shown) { promises.accounts_for_everyone(shown.seating, now) }
  claim if result is some(shown) { promises.shows_all_who_fit(shown, wanted, now) }

  // The anchors' places don't depend on the meeting, so nothing that happens there moves them. If
  // they work as she drew them, that's where they are.
  claim promises.has_anchors(result, anchors.place(plan.anchors, screen, least))
  claim if plan.anchors.is_sound(screen, least) { promises.has_anchors(result, plan.anchors) }

  // The margin and the content follow her wishes as far as there's room.
  claim if result is some(shown) { promises.has_margins(shown, wanted) }
  claim if result is some(shown) { promises.content_fits(shown.content, screen, wanted) }
  claim if result is some(shown) {
    anchored = promises.anchors_of(shown)
    promises.follows_priorities(shown.content, plan, wanted, now.is_sharing, anchored)
  }

  claim never panics
  claim terminates

  fixed = try anchors.place(plan.anchors, plan.screen(), wanted.minimums())
  var taken: List<Rect> = [fixed.interpreter, fixed.captions]
  var partner: Signer? = none
  if now.handover != :solo {
    partner = Signer(now.signer.partner(), fixed.partner, wanted)
    taken.push(fixed.partner)
  }

  placed = content.place(plan, wanted, now.is_sharing, taken)
  Layout {
    signer: Signer(now.signer, fixed.interpreter, wanted),
    partner,
    captions: fixed.captions,
    content: placed,
    seating: seating.seat(now.present, placed.speaker, placed.gallery, wanted.least(:gallery)),
  }
}

fn Signer.new(interpreter: Interpreter, rect: Rect, wanted: Needs) -> Signer {
  Signer { interpreter, rect, picture: margin.picture_in(rect, wanted) }
}

pub fn Layout.place_of(self, block: Block) -> Rect? {
  match block {
    :interpreter => @signer.rect
    :captions => @captions
    :partner => @partner?.rect
    else => @content.place_of(block)
  }
}

// What's seen of a block, which for an interpreter leaves out the quiet margin.
pub fn Layout.picture_of(self, block: Block) -> Rect? {
  match block {
    :interpreter => @signer.picture
    :partner => @partner?.picture
    else => @place_of(block)
  }
}

// For a preview, in which the interpreter's picture and the captions are as small as she allows.
pub fn Layout.at_minimums(self, wanted: Needs) -> Layout {
  claim shrinks_in_place(@signer.picture, result.signer.picture, wanted.least(:interpreter))
  claim shrinks_in_place(@captions, result.captions, wanted.least(:captions))
  claim result == Layout {
    ..self,
    signer: Signer { ..@signer, picture: result.signer.picture },
    captions: result.captions,
  }

  var shown = self
  shown.signer.picture = wanted.least(:interpreter).centered_in(@signer.picture)
  shown.captions = wanted.least(:captions).centered_in(@captions)
  shown
}

// A tile that stays within its old place stays uncovered.
spec fn shrinks_in_place(before: Rect, after: Rect, least: Extent) -> Bool {
  after.extent() == least and (after.is_inside(before) or not before.extent().holds(least))
}
