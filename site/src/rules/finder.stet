// Finds a layout that works for her, or comes as near to that as any can.
import ./anchors { Anchors }
import ./arrangement { Arrangement }
import ./conflict { Remedy }
import ./geometry { Extent, Rect }
import ./grants { Grants, Spot, SpotGrants }
import ./growth { Draft, Shape }
import ./layout
import ./needs { Needs }
import ./puzzle { Puzzle }
import ./situation { Situation }

// `has_moved` is about the interpreter and the captions.
pub data Found { plan: Arrangement, grants: Grants, has_moved: Bool }

// Returns none if her minimums are impossible on this screen.
pub fn find(plan: Arrangement, wanted: Needs) -> Found? {
  spec screen = plan.screen()
  spec before = anchors.place(plan.anchors, screen, wanted.minimums())
  claim (result is none) == (before is none)
  claim if result is some(found) { found.plan.screen() == screen }
  claim if result is some(found) { found.grants.are_met(found.plan, wanted) }
  claim if result is some(found) { found.grants.deny_only_the_impossible(screen, wanted) }
  claim if result is some(found) and found.grants == grants.all_own {
    grants.has_own_places(found.plan, wanted)
  }

  // The interpreter and captions stay just as they were shown, unless no layout could keep them.
  claim if result is some(found) and before is some(was) {
    if found.has_moved {
      every rival: Arrangement {
        not (keeps(rival, screen, was) and found.grants.are_met(rival, wanted))
      }
    } else {
      keeps(found.plan, screen, was)
    }
  }

  shown = try anchors.place(plan.anchors, plan.screen(), wanted.minimums())
  granted = puzzle.grant_by_priority(plan, wanted)
  asked = Puzzle(plan, wanted, granted)
  staying = around(shown.interpreter, shown.captions, asked)
  draft = staying else moved(shown.interpreter, asked)
  Found { plan: with_talking(draft).drawing(), grants: granted, has_moved: staying is none }
}

// Each slider that could alone give all three blocks their own places, at the highest value that
// does.
pub fn offers(plan: Arrangement, wanted: Needs) -> List<Remedy> {
  needs.minimum_settings.filter_map(
    setting => conflict.remedy(setting, wanted, trial => Puzzle(plan, trial, grants.all_own).fits())
  )
}

// Returns none if the other blocks can't have what they've been granted with these two in place.
fn around(interpreter: Rect, captions: Rect, asked: Puzzle) -> Draft? {
  proved require interpreter.is_on(asked.plan.screen())
    and interpreter.extent().holds(asked.wanted.least(:interpreter))
  proved require captions.is_on(asked.plan.screen())
    and captions.extent().holds(asked.wanted.least(:captions))

  pinned = asked.tied(:interpreter, :pinned(interpreter)).tied(:captions, :pinned(captions))
  fullest(pinned, grants.by_priority(asked.wanted, true))
}

fn moved(from: Rect, asked: Puzzle) -> Draft {
  proved require asked == Puzzle(asked.plan, asked.wanted, asked.grants.sharing)
  claim answers(result, asked)

  loose = with_most_contact(asked.tied(:interpreter, :in_quarter_of(from)))
  spots = [Spot.interpreter] + grants.by_priority(asked.wanted, true) + [Spot.captions]
  var draft = fullest(loose, spots) else panic("a layout can be mirrored into any quarter")

  // Another press would draw the rest afresh around these two, and has to change nothing. So that's
  // done here, and done again if it leaves those two any room to grow.
  loop {
    invariant answers(draft, asked)

    settled = around(draft.place(:interpreter), draft.place(:captions), asked)
      else panic("the draft is one way to fit the rest")
    draft = settled.unpinned(loose)
    draft.shrink(:partner)
    if not draft.fill([:interpreter, :captions]) { return settled }
  }
}

// The captions touch the interpreter along a whole side's length, or else at all, if they can.
fn with_most_contact(asked: Puzzle) -> Puzzle {
  (signer, text) = (asked.wanted.least(:interpreter), asked.wanted.least(:captions))
  side = u16(min(min(signer.width, signer.height), min(text.width, text.height)))
  contact = [side, 1].first_where(contact => asked.with_contact(contact).fits()) else 0
  asked.with_contact(contact)
}

// Grows `spots` and then the second interpreter, with each shape of gallery, and keeps whichever
// leaves the least empty. The speaker and gallery without slides only hold on to their minimums.
fn fullest(asked: Puzzle, spots: [Spot]) -> Draft? {
  claim (result is none) == not asked.fits()
  claim if result is some(draft) {
    answers(draft, asked) and draft.puzzle.tethers == asked.tethers
  }

  if not asked.fits() { return none }

  first = growth.start(granting_talking(asked)) else panic("nothing is granted that doesn't fit")
  drafts = Shape.all.map(shape => {
    var draft = copy first
    draft.grow(spots, shape)
    while draft.fill([:partner]) and draft.fill(spots) {}

    draft
  })

  drafts.max_by(draft => with_talking(draft).area_used())
}

// Without slides, the speaker and gallery go by her priorities again.
fn granting_talking(asked: Puzzle) -> Puzzle {
  claim result == asked.with_grants(result.grants) and result.grants.sharing == asked.grants.sharing
  claim result.grants.keeps_own_places()

  // If both have their own places with slides, those would do without, so a search is spared. The
  // proof relies on this, since `grant` doesn't claim the best for an interpreter who has to move.
  sharing = asked.grants.sharing
  if sharing.speaker == :own and sharing.gallery == :own {
    return asked.with_grants(SpotGrants { sharing, talking_speaker: :own, talking_gallery: :own })
  }

  var whole = asked
  for spot in grants.by_priority(asked.wanted, false) { whole.grant(spot) }

  whole
}

// Hands out the room that the speaker and gallery have when no slides are shared.
fn with_talking(sharing: Draft) -> Draft {
  claim answers(result, sharing.puzzle)
  claim result.place(:interpreter) == sharing.place(:interpreter)
    and result.place(:captions) == sharing.place(:captions)

  asked = with_sharing_pinned(sharing)
  var drafts = talking_drafts(asked)
  if asked.grants.sharing.slides == :with_partner { drafts.extend(drafts_with_partner(asked)) }

  drafts.max_by(draft => draft.area_used()) else panic("there's one for each shape")
}

// The draft's puzzle, with every place that's used with slides pinned where the draft has it.
fn with_sharing_pinned(draft: Draft) -> Puzzle {
  claim answers(draft, result) and result.grants == draft.puzzle.grants
  claim result.tethers[Int(Spot.interpreter)] == :pinned(draft.place(:interpreter))
    and result.tethers[Int(Spot.captions)] == :pinned(draft.place(:captions))

  var asked = draft.puzzle
  for spot in Spot.all {
    if spot.is_sharing and asked.grants.has(spot) {
      asked = asked.tied(spot, :pinned(draft.place(spot)))
    }
  }

  asked
}

// Grows the speaker and gallery without slides, once for each shape of gallery.
fn talking_drafts(asked: Puzzle) -> List<Draft> {
  proved require asked.grants.keeps_own_places()
  claim every draft in result { draft.puzzle == asked }

  first = growth.start(asked) else panic("their minimums were held for them")
  Shape.all.map(shape => {
    var draft = copy first
    draft.grow(grants.by_priority(asked.wanted, false), shape)
    draft
  })
}

// Where the slides use the second interpreter's place, the speaker and gallery can use it as well,
// so long as a handover still finds a gap for each that could have had a place of its own.
fn drafts_with_partner(asked: Puzzle) -> List<Draft> {
  proved require asked.grants.sharing.slides == :with_partner
  claim every draft in result {
    answers(draft, asked) and draft.puzzle.tethers == asked.tethers
  }

  owners = grants.by_priority(asked.wanted, false).filter(spot => asked.grants.of(spot) == :own)
  var looser = asked.grants
  for spot in owners {
    invariant looser.sharing == asked.grants.sharing

    looser = looser.giving(spot, :with_partner)
  }

  talking_drafts(asked.with_grants(looser)).filter(draft => shows_in_handover(draft, owners))
}

fn shows_in_handover(draft: Draft, spots: [Spot]) -> Bool {
  shown = layout.lay_out(draft.drawing(), draft.puzzle.wanted, Situation.handover.sample(0))
  spots.all(spot => shown?.place_of(spot.block) is not none)
}

// The rest of this file is only for the claims.

spec fn keeps(plan: Arrangement, screen: Extent, was: Anchors) -> Bool {
  plan.screen() == screen
    and plan.anchors.interpreter == was.interpreter
    and plan.anchors.captions == was.captions
}

// The draft is for the same screen and needs, and grants the same with slides.
spec fn answers(draft: Draft, asked: Puzzle) -> Bool {
  draft.puzzle.plan == asked.plan
    and draft.puzzle.wanted == asked.wanted
    and draft.puzzle.grants.sharing == asked.grants.sharing
}
