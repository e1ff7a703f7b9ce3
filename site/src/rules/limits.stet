// A limit is a way in which a possible layout can still let her down. The guide, Arrange and the
// rehearsal all judge by these. It's no limit that other people are in the overflow count.
import ./arrangement { Arrangement }
import ./geometry { Extent, Rect }
import ./layout { Layout }
import ./meeting { Meeting }
import ./needs { Needs }
import ./seating
import ./situation { Situation }

pub table Limit | label: Str {
  no_slides     | "The slides aren't shown"
  small_speaker | "The speaker is too small"
  no_speaker    | "The speaker isn't shown"
}

// For the rehearsal, which judges the tiles that are on the screen.
pub fn as_drawn(shown: Layout, is_sharing: Bool, wanted: Needs) -> List<Limit> {
  find(is_sharing, shown.content.slides, shown.seating.speaker(), wanted)
}

// For the guide and Arrange, which can't know the crowd.
pub fn with_full_gallery(shown: Layout, is_sharing: Bool, wanted: Needs) -> List<Limit> {
  find(is_sharing, shown.content.slides, speaker_with_full_gallery(shown, wanted), wanted)
}

pub fn speaker_with_full_gallery(shown: Layout, wanted: Needs) -> Extent? {
  seating.smallest_speaker(shown.content.speaker, shown.content.gallery, wanted.least(:gallery))
}

// `speaker` is the size of their tile, whether that's their own block or a place in the gallery.
fn find(is_sharing: Bool, slides: Rect?, speaker: Extent?, wanted: Needs) -> List<Limit> {
  var found = List<Limit>()
  if is_sharing and slides is none { found.push(:no_slides) }
  match speaker {
    some(tile) => if not tile.holds(wanted.least(:speaker)) { found.push(:small_speaker) }
    none => found.push(:no_speaker)
  }

  found
}

// Arrange and the guide lay out different crowds, and still find the same limits.
pub proof fn crowd_makes_no_difference(
  plan: Arrangement,
  wanted: Needs,
  when: Situation,
  one: Meeting,
  other: Meeting,
) {
  require when.describes(one) and when.describes(other)
  claim if layout.lay_out(plan, wanted, one) returns some(first)
      and layout.lay_out(plan, wanted, other) returns some(second) {
    with_full_gallery(first, when.is_sharing, wanted)
      == with_full_gallery(second, when.is_sharing, wanted)
  }
}
