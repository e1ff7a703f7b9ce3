// What a layout that's being found owes to each block.
import ./blocks { Block }
import ./needs { Needs }

// The places that an arrangement has, and whether each is used with slides and without them.
pub table Spot    | block: Block | is_sharing: Bool | is_talking: Bool {
  interpreter     | :interpreter | true             | true
  captions        | :captions    | true             | true
  partner         | :partner     | true             | true
  slides          | :slides      | true             | false
  speaker         | :speaker     | true             | false
  gallery         | :gallery     | true             | false
  talking_speaker | :speaker     | false            | true
  talking_gallery | :gallery     | false            | true
}

pub table spot_of(block: Block, is_sharing: Bool) -> Spot {
  :interpreter | _     => :interpreter
  :captions    | _     => :captions
  :partner     | _     => :partner
  :slides      | _     => :slides
  :speaker     | true  => :speaker
  :speaker     | false => :talking_speaker
  :gallery     | true  => :gallery
  :gallery     | false => :talking_gallery
}

// The spots of the blocks that aren't anchors, in her order.
pub fn by_priority(wanted: Needs, is_sharing: Bool) -> List<Spot> {
  blocks = wanted.priorities.filter(block => is_sharing or block != :slides)
  blocks.map(block => spot_of(block, is_sharing))
}

// A shared place may overlap the second interpreter's, and no other.
pub type Grant = own | shared | left_out

pub data Grants {
  slides: Grant = :left_out,
  speaker: Grant = :left_out,
  gallery: Grant = :left_out,
  talking_speaker: Grant = :left_out,
  talking_gallery: Grant = :left_out,
}

pub fn Grants.of(self, spot: Spot) -> Grant {
  match spot {
    :interpreter | :captions | :partner => :own
    :slides => @slides
    :speaker => @speaker
    :gallery => @gallery
    :talking_speaker => @talking_speaker
    :talking_gallery => @talking_gallery
  }
}

pub fn Grants.giving(self, spot: Spot, grant: Grant) -> Grants {
  match spot {
    :interpreter | :captions | :partner => self
    :slides => Grants { ..self, slides: grant }
    :speaker => Grants { ..self, speaker: grant }
    :gallery => Grants { ..self, gallery: grant }
    :talking_speaker => Grants { ..self, talking_speaker: grant }
    :talking_gallery => Grants { ..self, talking_gallery: grant }
  }
}

pub fn Grants.has(self, spot: Spot) -> Bool { @of(spot) != :left_out }

pub fn Grants.keeps_apart(self, one: Spot, other: Spot) -> Bool {
  if one == other or not @has(one) or not @has(other) { return false }
  if one == :partner { return @of(other) == :own }
  if other == :partner { return @of(one) == :own }

  (one.is_sharing and other.is_sharing) or (one.is_talking and other.is_talking)
}

pub const all_own = Grants { slides: :own, speaker: :own, gallery: :own }
