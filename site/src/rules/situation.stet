// The four situations that an arrangement has to cope with. Only these move its blocks, since joins
// and speakers just change who's in them.
import ./arrangement { Arrangement }
import ./blocks { Block }
import ./geometry { Rect }
import ./layout { Layout }
import ./margin
import ./meeting { Meeting }
import ./needs { Needs }

pub table Situation | label: Str             | is_sharing: Bool | is_handover: Bool {
  discussion        | "Discussion"           | false            | false
  presentation      | "Presentation"         | true             | false
  handover          | "Handover"             | false            | true
  busiest           | "Handover with slides" | true             | true
}

pub fn Situation.has(self, block: Block) -> Bool {
  match block {
    :slides => @is_sharing
    :partner => @is_handover
    else => true
  }
}

pub spec fn Situation.describes(self, now: Meeting) -> Bool {
  now.is_sharing == @is_sharing and (now.handover != :solo) == @is_handover
}

// A meeting in this situation, with `guests` besides the host.
pub fn Situation.sample(self, guests: u8) -> Meeting {
  claim @describes(result)

  var sample = meeting.after([:join(guests)])
  if @is_sharing { sample.apply(:share) }
  if @is_handover { sample.apply(:advance_handover) }

  sample
}

// A sentence for each block that isn't shown as she drew it, unless a shortfall says the same.
pub fn Situation.adjustments(self, plan: Arrangement, wanted: Needs, shown: Layout) -> List<Text> {
  Block.all.filter(block => @has(block)).filter_map(block => {
    (drawn, least) = (plan.drawn(block, @is_sharing), wanted.least(block))
    rect = shown.place_of(block) else return no_room(block, shown)
    if rect == drawn { return none }

    purpose = if block == :interpreter {
      "leave room for captions and a handover"
    } else {
      "make room"
    }

    resized = if drawn.extent().holds(least) {
      "trimmed to {rect.extent().label()} to {purpose}"
    } else {
      "set to {rect.extent().label()} to meet your minimum"
    }

    how = if rect.extent() == drawn.extent() {
      "moved to {purpose}"
    } else if has_moved(rect, drawn) {
      "moved, and {resized}"
    } else {
      resized
    }

    "{block.label}: {how}."
  })
}

// Across or down, it neither lies within what she drew nor covers it.
fn has_moved(rect: Rect, drawn: Rect) -> Bool {
  not (nests(rect.x, rect.right(), drawn.x, drawn.right())
    and nests(rect.y, rect.bottom(), drawn.y, drawn.bottom()))
}

fn nests(start: Int, end: Int, other_start: Int, other_end: Int) -> Bool {
  (start >= other_start and end <= other_end) or (start <= other_start and end >= other_end)
}

// A sentence for each interpreter whose block has no room for all of the margin that she'd like.
pub fn narrowed_margins(shown: Layout, wanted: Needs) -> List<Text> {
  [Block.interpreter, Block.partner].filter_map(block => {
    if not margin.is_narrowed(try shown.place_of(block), try shown.picture_of(block), wanted) {
      return none
    }

    "{block.label}: margin narrowed to keep your minimum."
  })
}

// Slides or a speaker that aren't shown at all are a shortfall.
fn no_room(block: Block, shown: Layout) -> Text? {
  match block {
    :speaker if shown.shared.gallery is not none =>
      "Speaker: no room, so they come first in the gallery."
    :gallery => "Gallery: no room, so they're in the overflow count."
    else => none
  }
}
