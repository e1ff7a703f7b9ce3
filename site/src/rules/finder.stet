// Finds a layout that works for her, or comes as near to that as any can.
import ./anchors
import ./arrangement { Arrangement }
import ./conflict { Remedy }
import ./geometry { Rect }
import ./grants { Grants, Spot }
import ./growth { Draft, Shape }
import ./layout
import ./needs { Needs, Setting }
import ./puzzle { Puzzle }
import ./situation { Situation }

// `has_moved` is about the interpreter and the captions.
pub data Found { plan: Arrangement, grants: Grants, has_moved: Bool }

// Returns none if her minimums are impossible on this screen.
pub fn find(plan: Arrangement, wanted: Needs) -> Found? {
  shown = try anchors.place(plan.anchors, plan.screen(), wanted.minimums())
  asked = Puzzle { plan, wanted, grants: puzzle.grant_by_priority(plan, wanted) }
  staying = around(shown.interpreter, shown.captions, asked)
  draft = staying else moved(shown.interpreter, asked)
  Found { plan: with_talking(draft).drawing(), grants: asked.grants, has_moved: staying is none }
}

// Each slider that could alone give all three blocks their own places, at the highest value that
// does.
pub fn offers(plan: Arrangement, wanted: Needs) -> List<Remedy> {
  Setting.all.filter_map(
    setting => conflict.remedy(
      setting,
      wanted,
      trial => Puzzle { plan, wanted: trial, grants: grants.all_own }.fits(),
    )
  )
}

// Returns none if the other blocks can't have what they've been granted with these two in place.
fn around(interpreter: Rect, captions: Rect, asked: Puzzle) -> Draft? {
  pinned = asked.tied(:interpreter, :pinned(interpreter)).tied(:captions, :pinned(captions))
  fullest(pinned, grants.by_priority(asked.wanted, true))
}

fn moved(from: Rect, asked: Puzzle) -> Draft {
  loose = with_most_contact(asked.tied(:interpreter, :in_quarter_of(from)))
  spots = [Spot.interpreter] + grants.by_priority(asked.wanted, true) + [Spot.captions]
  var draft = fullest(loose, spots) else panic("a layout can be mirrored into any quarter")

  // Another press would draw the rest afresh around these two, and has to change nothing. So that's
  // done here, and done again if it leaves those two any room to grow.
  loop {
    settled = around(draft.place(:interpreter), draft.place(:captions), asked)
      else panic("the draft is one way to fit the rest")
    draft = Draft { ..settled, puzzle: Puzzle { ..copy loose, grants: settled.puzzle.grants } }
    if not draft.fill([:interpreter, :captions]) { return settled }
  }
}

// The captions touch the interpreter along a whole side's length, or else at all, if they can.
fn with_most_contact(asked: Puzzle) -> Puzzle {
  (signer, text) = (asked.wanted.least(:interpreter), asked.wanted.least(:captions))
  side = u16(min(min(signer.width, signer.height), min(text.width, text.height)))
  contact = [side, 1].first_where(contact => Puzzle { ..copy asked, contact }.fits()) else 0
  Puzzle { ..asked, contact }
}

// Grows `spots` and then the second interpreter, with each shape of gallery, and keeps whichever
// leaves the least empty. The speaker and gallery without slides only hold on to their minimums.
fn fullest(asked: Puzzle, spots: [Spot]) -> Draft? {
  if not asked.fits() { return none }

  first = try growth.start(asked.granting(grants.by_priority(asked.wanted, false)))
  drafts = Shape.all.map(shape => {
    var draft = copy first
    draft.grow(spots, shape)
    while draft.fill([:partner]) and draft.fill(spots) {}

    draft
  })

  drafts.max_by(draft => with_talking(draft).area_used())
}

// Hands out the room that the speaker and gallery have when no slides are shared.
fn with_talking(sharing: Draft) -> Draft {
  var asked = sharing.puzzle
  for spot in Spot.all {
    if spot.is_sharing and asked.grants.has(spot) {
      asked = asked.tied(spot, :pinned(sharing.place(spot)))
    }
  }

  var drafts = talking_drafts(asked)

  // The slides' room may take in the second interpreter's place. These two can use that as well,
  // so long as a handover still finds a gap for each that could have had a place of its own.
  if asked.grants.slides == :shared {
    owners = grants.by_priority(asked.wanted, false).filter(spot => asked.grants.of(spot) == :own)
    for spot in owners { asked.grants = asked.grants.giving(spot, :shared) }

    drafts.extend(talking_drafts(asked).filter(draft => shows_in_handover(draft, owners)))
  }

  drafts.max_by(draft => draft.area_used()) else panic("there's one for each shape")
}

fn talking_drafts(asked: Puzzle) -> List<Draft> {
  first = growth.start(asked) else panic("their minimums were held for them")
  Shape.all.map(shape => {
    var draft = copy first
    draft.grow(grants.by_priority(asked.wanted, false), shape)
    draft
  })
}

fn shows_in_handover(draft: Draft, spots: [Spot]) -> Bool {
  shown = layout.lay_out(draft.drawing(), draft.puzzle.wanted, Situation.handover.sample(0))
  spots.all(spot => shown?.place_of(spot.block) is not none)
}
