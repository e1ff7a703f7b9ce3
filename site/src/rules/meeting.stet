// Who is in a meeting and what's going on in it. Nothing here knows about the screen.

// People are numbered in the order that they join.
pub type Person = Size

pub table Interpreter | label: Str {
  maya                | "Maya"
  theo                | "Theo"
}

pub fn Interpreter.partner(self) -> Interpreter {
  if self == :maya { :theo } else { :maya }
}

// In a handover the partner arrives and watches, takes over, and is then watched in turn.
pub type Handover = solo | arriving | leaving

pub type Event =
  | join(count: u8)
  | leave(Person)
  | speak(Person)
  | share
  | stop_sharing
  | advance_handover

pub type Meeting {
  // The speaker is first.
  pub readonly present: List<Person>,
  pub readonly is_sharing: Bool = false,
  pub readonly signer: Interpreter = :maya,
  pub readonly handover: Handover = :solo,
  next_person: Person,
}
  claim @present.size >= 1
  claim every person in @present { person < @next_person }
  // Nobody is here twice.
  claim every later in 0..@present.size {
    every earlier in 0..later { @present[earlier] != @present[later] }
  }

// A meeting opens with just its host.
pub fn Meeting.new() -> Meeting { Meeting { present: [0], next_person: 1 } }

pub fn Meeting.speaker(self) -> Person { @present[0] }

// An event that makes no sense now, such as a word from someone who has left, changes nothing.
pub fn Meeting.apply(edit self, event: Event) {
  spec before = old @present
  claim match event {
    :join(count) => @present.size == before.size + count and @present[..before.size] == before
    :leave(person) if before.size > 1 => @present == before.filter(other => other != person)
    :speak(person) if before.has(person) => @speaker() == person and @present.size == before.size
    else => @present == before
  }

  // Nobody is lost, since they'd then be neither shown nor counted.
  claim every person in before { @present.has(person) or event == :leave(person) }

  claim @is_sharing == (event == :share or (old @is_sharing and event != :stop_sharing))
  claim @handover == match (event, old @handover) {
    (:advance_handover, :solo) => :arriving
    (:advance_handover, :arriving) => :leaving
    (:advance_handover, :leaving) => :solo
    else => old @handover
  }

  // The signing only changes hands while both interpreters are there, before and after.
  claim if @signer != old @signer { old @handover != :solo and @handover != :solo }

  // It's the one who arrived who stays, so a handover can't end before they've taken over.
  claim (@signer != old @signer) == (old @handover == :arriving and @handover != :arriving)

  match event {
    :join(count) => for _ in 0..count { @admit() }
    :leave(person) => if @present.size > 1 and @present.find(person) is some(at) {
      _ = @present.remove(at)
    }
    // The old speaker takes the new one's place, so that nobody else's picture moves.
    :speak(person) => if @present.find(person) is some(at) { @present.swap(0, at) }
    :share => @is_sharing = true
    :stop_sharing => @is_sharing = false
    :advance_handover => @advance_handover()
  }
}

fn Meeting.admit(edit self) {
  @present.push(@next_person)
  @next_person += 1
}

fn Meeting.advance_handover(edit self) {
  match @handover {
    :solo => @handover = :arriving
    :arriving => (@handover, @signer) = (:leaving, @signer.partner())
    :leaving => @handover = :solo
  }
}

// The meeting as it stands after these events.
pub fn after(events: [Event]) -> Meeting {
  var meeting = Meeting()
  for event in events { meeting.apply(event) }

  meeting
}
