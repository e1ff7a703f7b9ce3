// The ways in which a possible layout can still let her down. The guide and the rehearsal both
// judge by these. It's no shortfall that other people are in the overflow count.
import ./geometry { Extent, Rect }
import ./layout { Layout }
import ./needs { Needs }
import ./seating

pub table Shortfall | label: Str {
  no_slides         | "The slides aren't shown"
  small_speaker     | "The speaker is too small"
  no_speaker        | "The speaker isn't shown"
}

// For the rehearsal, which judges the tiles that are on the screen.
pub fn as_drawn(shown: Layout, is_sharing: Bool, wanted: Needs) -> List<Shortfall> {
  find(is_sharing, shown.shared.slides, shown.seating.speaker(), wanted)
}

// For the guide, which can't know the crowd.
pub fn with_full_gallery(shown: Layout, is_sharing: Bool, wanted: Needs) -> List<Shortfall> {
  blocks = shown.shared
  speaker = seating.smallest_speaker(blocks.speaker, blocks.gallery, wanted.least(:gallery))
  find(is_sharing, blocks.slides, speaker, wanted)
}

// `speaker` is the size of their tile, whether that's their own block or a place in the gallery.
fn find(is_sharing: Bool, slides: Rect?, speaker: Extent?, wanted: Needs) -> List<Shortfall> {
  var found = List<Shortfall>()
  if is_sharing and slides is none { found.push(:no_slides) }
  match speaker {
    some(tile) => if not tile.holds(wanted.least(:speaker)) { found.push(:small_speaker) }
    none => found.push(:no_speaker)
  }

  found
}
