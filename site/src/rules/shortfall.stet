// The ways in which a possible layout can still let her down. The guide and the rehearsal both
// judge by these. It's no shortfall that other people are in the overflow count.
import ./geometry { Extent, Rect }
import ./needs { Needs }

pub table Shortfall | label: Str {
  no_slides         | "The slides aren't shown"
  small_speaker     | "The speaker is too small"
  no_speaker        | "The speaker isn't shown"
}

// `speaker` is the size of their tile, whether that's their own block or a place in the gallery.
pub fn find(is_sharing: Bool, slides: Rect?, speaker: Extent?, wanted: Needs) -> List<Shortfall> {
  var found = List<Shortfall>()
  if is_sharing and slides is none { found.push(:no_slides) }
  match speaker {
    some(tile) => if not tile.holds(wanted.least(:speaker)) { found.push(:small_speaker) }
    none => found.push(:no_speaker)
  }

  found
}
