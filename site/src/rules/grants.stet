// What a layout that's being found owes to each block.
import ./arrangement { Arrangement }
import ./blocks { Block }
import ./geometry { Extent }
import ./layout { Layout }
import ./meeting { Meeting }
import ./needs { Needs }

// The places that an arrangement has, and whether each is used with slides and without them.
pub table Spot    | block: Block | is_sharing: Bool | is_talking: Bool {
  interpreter     | :interpreter | true             | true
  captions        | :captions    | true             | true
  partner         | :partner     | true             | true
  slides          | :slides      | true             | false
  speaker         | :speaker     | true             | false
  gallery         | :gallery     | true             | false
  talking_speaker | :speaker     | false            | true
  talking_gallery | :gallery     | false            | true
}

pub table spot_of(block: Block, is_sharing: Bool) -> Spot {
  :interpreter | _     => :interpreter
  :captions    | _     => :captions
  :partner     | _     => :partner
  :slides      | _     => :slides
  :speaker     | true  => :speaker
  :speaker     | false => :talking_speaker
  :gallery     | true  => :gallery
  :gallery     | false => :talking_gallery
}

// The spots of the blocks that aren't anchors, in her order.
pub fn by_priority(wanted: Needs, is_sharing: Bool) -> List<Spot> {
  claim every spot in result { spot.is_sharing == is_sharing }

  blocks = wanted.priorities.filter(block => is_sharing or block != :slides)
  blocks.map(block => spot_of(block, is_sharing))
}

// A place that's `with_partner` may overlap the second interpreter's, and no other.
pub type Grant = own | with_partner | left_out

// What each block gets while slides are shared. These are settled first, and she's told of them.
pub data Grants { slides: Grant, speaker: Grant, gallery: Grant }

pub const all_own = Grants { slides: :own, speaker: :own, gallery: :own }
pub const all_left_out = Grants { slides: :left_out, speaker: :left_out, gallery: :left_out }

pub fn Grants.of(self, block: Block) -> Grant {
  match block {
    :interpreter | :captions | :partner => :own
    :slides => @slides
    :speaker => @speaker
    :gallery => @gallery
  }
}

// What a puzzle has to give to every spot, which takes in the two that are used without slides.
pub data SpotGrants { sharing: Grants, talking_speaker: Grant, talking_gallery: Grant }

// For a puzzle that's only about the layout with slides.
pub fn Grants.alone(self) -> SpotGrants {
  SpotGrants { sharing: self, talking_speaker: :left_out, talking_gallery: :left_out }
}

pub fn SpotGrants.of(self, spot: Spot) -> Grant {
  match spot {
    :interpreter | :captions | :partner => :own
    :slides => @sharing.slides
    :speaker => @sharing.speaker
    :gallery => @sharing.gallery
    :talking_speaker => @talking_speaker
    :talking_gallery => @talking_gallery
  }
}

pub fn SpotGrants.giving(self, spot: Spot, grant: Grant) -> SpotGrants {
  var changed = self
  match spot {
    :interpreter | :captions | :partner => {}
    :slides => changed.sharing.slides = grant
    :speaker => changed.sharing.speaker = grant
    :gallery => changed.sharing.gallery = grant
    :talking_speaker => changed.talking_speaker = grant
    :talking_gallery => changed.talking_gallery = grant
  }

  changed
}

pub fn SpotGrants.has(self, spot: Spot) -> Bool { @of(spot) != :left_out }

pub fn SpotGrants.keeps_apart(self, one: Spot, other: Spot) -> Bool {
  if one == other or not @has(one) or not @has(other) { return false }
  if one == :partner { return @of(other) == :own }
  if other == :partner { return @of(one) == :own }

  (one.is_sharing and other.is_sharing) or (one.is_talking and other.is_talking)
}

// The rest of this file is only for the claims and their proofs.

// With slides shared or without them, `plan` has room for both interpreters and the captions, and
// gives each other block what it's been granted.
pub spec fn SpotGrants.are_met(self, plan: Arrangement, wanted: Needs, is_sharing: Bool) -> Bool {
  plan.anchors.is_sound(plan.screen(), wanted.minimums()) and every block: Block {
    if @places(block, is_sharing) {
      rect = plan.drawn(block, is_sharing)
      rect.is_on(plan.screen())
        and rect.extent().holds(wanted.least(block))
        and rect.is_apart_from(plan.anchors.interpreter)
        and rect.is_apart_from(plan.anchors.captions)
        and (rect.is_apart_from(plan.anchors.partner)
          or @of(spot_of(block, is_sharing)) == :with_partner)
        and every other: Block {
          if other != block and @places(other, is_sharing) {
            rect.is_apart_from(plan.drawn(other, is_sharing))
          }
        }
    }
  }
}

pub spec fn Grants.are_met(self, plan: Arrangement, wanted: Needs) -> Bool {
  @alone().are_met(plan, wanted, true)
}

spec fn SpotGrants.places(self, block: Block, is_sharing: Bool) -> Bool {
  not block.is_anchor() and (is_sharing or block != :slides) and @has(spot_of(block, is_sharing))
}

// No layout at all of this screen meets them with slides shared.
pub spec fn SpotGrants.are_impossible(self, screen: Extent, wanted: Needs) -> Bool {
  every rival: Arrangement {
    not (rival.screen() == screen and @are_met(rival, wanted, true))
  }
}

pub spec fn Grants.deny_only_the_impossible(self, screen: Extent, wanted: Needs) -> Bool {
  every rank in 0..wanted.priorities.size { @is_best_for(rank, screen, wanted) }
}

// A block is denied its own place, or one with the second interpreter, only if no layout at all
// could give it that along with what the blocks before it were granted.
pub spec fn Grants.is_best_for(self, rank: Size, screen: Extent, wanted: Needs) -> Bool {
  require rank < wanted.priorities.size

  (block, before) = (wanted.priorities[rank], @only(wanted.priorities[..rank]).alone())
  (grant, spot) = (@of(block), spot_of(block, true))
  (grant == :own or before.giving(spot, :own).are_impossible(screen, wanted))
    and (grant != :left_out or before.giving(spot, :with_partner).are_impossible(screen, wanted))
}

pub spec fn Grants.only(self, blocks: [Block]) -> Grants {
  Grants {
    slides: if blocks.has(:slides) { @slides } else { :left_out },
    speaker: if blocks.has(:speaker) { @speaker } else { :left_out },
    gallery: if blocks.has(:gallery) { @gallery } else { :left_out },
  }
}

// If all three blocks have their own places with slides, the speaker and gallery do without them.
pub spec fn SpotGrants.keeps_own_places(self) -> Bool {
  @sharing != all_own or (@talking_speaker, @talking_gallery) == (:own, :own)
}

// Every block has a place of its own, with slides and without them.
pub spec fn has_own_places(plan: Arrangement, wanted: Needs) -> Bool {
  own = SpotGrants { sharing: all_own, talking_speaker: :own, talking_gallery: :own }
  own.are_met(plan, wanted, true) and own.are_met(plan, wanted, false)
}

// Then each block is just where it was drawn, whatever happens in a meeting.
pub proof fn own_places_are_kept(plan: Arrangement, wanted: Needs, now: Meeting) {
  require has_own_places(plan, wanted)
  claim if layout.lay_out(plan, wanted, now) returns laid_out {
    laid_out is some(shown) and every block: Block { is_as_drawn(block, shown, plan, now) }
  }

  if layout.lay_out(plan, wanted, now) returns some(shown) {
    prove is_as_drawn(:interpreter, shown, plan, now) and is_as_drawn(:captions, shown, plan, now)
    prove is_as_drawn(:partner, shown, plan, now)
    prove is_as_drawn(wanted.priorities[0], shown, plan, now)
    prove is_as_drawn(wanted.priorities[1], shown, plan, now)
    prove is_as_drawn(wanted.priorities[2], shown, plan, now)
  }
}

pub spec fn is_as_drawn(block: Block, shown: Layout, plan: Arrangement, now: Meeting) -> Bool {
  if (block == :slides and not now.is_sharing) or (block == :partner and now.handover == :solo) {
    shown.place_of(block) is none
  } else {
    shown.place_of(block) == plan.drawn(block, now.is_sharing)
  }
}
