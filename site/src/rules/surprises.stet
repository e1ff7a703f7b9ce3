// Things that she can spring on a rehearsal, which aren't in its script.
import ./meeting { Meeting }
import ./script { Cue }

pub type Surprise = one_joins | ten_join | one_leaves | new_speaker | sharing | handover

pub fn Surprise.label(self, now: Meeting) -> Text {
  match self {
    :one_joins => "Add a person"
    :ten_join => "Add ten people"
    :one_leaves => "Remove a person"
    :new_speaker => "Change speaker"
    :sharing => if now.is_sharing { "Stop sharing" } else { "Share slides" }
    :handover => match now.handover {
      :solo => "Start handover"
      :arriving => "Switch signer"
      :leaving => "End handover"
    }
  }
}

// Returns none if it can't happen now.
pub fn Surprise.cue(self, now: Meeting) -> Cue? {
  // The last person is the likeliest to be out of sight, and so makes the hardest test.
  last_guest = now.present[1..].last()
  match self {
    :one_joins => Cue(:join(1), "Hello! Glad you could make it.")
    :ten_join => Cue(:join(10), "Who forwarded the invitation?")
    :one_leaves => Cue(:leave(try last_guest), "See you later. Where were we?")
    :new_speaker => Cue(:speak(try last_guest), "Sorry, may I add something?")
    :sharing if now.is_sharing => Cue(:stop_sharing, "That's enough slides for now.")
    :sharing => Cue(:share, "Let me show you what I mean.")
    :handover => Cue(:advance_handover, "Let's give our interpreters a moment.")
  }
}
