// The four situations that an arrangement has to cope with. Only these move its blocks, since joins
// and speakers just change who's in them.
import ./blocks { Block }
import ./meeting { Meeting }

pub table Situation | label: Str             | is_sharing: Bool | is_handover: Bool {
  discussion        | "Discussion"           | false            | false
  presentation      | "Presentation"         | true             | false
  handover          | "Handover"             | false            | true
  busiest           | "Handover with slides" | true             | true
}

pub fn Situation.has(self, block: Block) -> Bool {
  match block {
    :slides => @is_sharing
    :partner => @is_handover
    else => true
  }
}

pub spec fn Situation.describes(self, now: Meeting) -> Bool {
  now.is_sharing == @is_sharing and (now.handover != :solo) == @is_handover
}

// A meeting in this situation, with `guests` besides the host.
pub fn Situation.sample(self, guests: u8) -> Meeting {
  claim @describes(result)

  var sample = meeting.after([:join(guests)])
  if @is_sharing { sample.apply(:share) }
  if @is_handover { sample.apply(:advance_handover) }

  sample
}
