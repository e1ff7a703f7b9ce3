// The scripted meetings that an arrangement is rehearsed against.
import ./cast
import ./meeting { Event, Meeting }

pub table Script | label: Str {
  check_in       | "Team check-in"
  all_hands      | "Crowded all-hands"
}

// Something happens, and then whoever is speaking says a line.
pub data Cue { event: Event, line: Text }

pub fn Cue.new(event: Event, line: Str) -> Cue { Cue { event, line } }

const check_in: List<Cue> = [
  Cue(:join(2), "Morning, all. Can everyone see our interpreter?"),
  Cue(:speak(1), "Yes. Let's take turns, one voice at a time."),
  Cue(:join(3), "Come on in. We've only just started."),
  Cue(:speak(2), "I have the sign-up numbers, and they're good."),
  Cue(:share, "Here's the chart. I'll pause so you can read it."),
  Cue(:join(5), "Welcome, design team. You're just in time."),
  Cue(:speak(9), "Thanks. Here's what we have planned for summer."),
  Cue(:advance_handover, "Our interpreters are switching, so I'll slow down."),
  Cue(:advance_handover, "Ready? The pilot starts in June."),
  Cue(:advance_handover, "If that goes well, we launch in August."),
  Cue(:stop_sharing, "That's my last slide. Any questions?"),
  Cue(:speak(4), "Just one. Who's bringing cake to the launch?"),
  Cue(:leave(1), "Marcus has gone, so it's him. See you next week!"),
]

const all_hands: List<Cue> = [
  Cue(:join(8), "Welcome to the all-hands. More are on their way."),
  Cue(:join(21), "There they are. What a crowd!"),
  Cue(:advance_handover, "We have two interpreters today, taking turns."),
  Cue(:share, "Sorry, I've shared my slides in mid-handover."),
  Cue(:advance_handover, "Still with me? Sign-ups have doubled."),
  Cue(:speak(27), "May I jump in from the back row?"),
  Cue(:advance_handover, "Support will need more people before August."),
  Cue(:join(18), "And here comes the whole sales floor."),
  Cue(:leave(27), "We've lost Owen, so I'll take it from here."),
  Cue(:stop_sharing, "Let's see all of your faces again."),
  Cue(:speak(0), "Thank you, everyone. The notes will follow."),
]

// The meeting as it stands after one cue.
pub data Scene {
  event: Event = :join(0),
  now: Meeting = Meeting(),
  line: Text = "",
  slide: Int = 1,
}

pub fn Script.scenes(self) -> List<Scene> {
  var scenes = List<Scene>(), scene = Scene {}
  cues = if self == :check_in { check_in } else { all_hands }
  for cue in cues {
    scene.play(cue)
    scenes.push(scene)
  }

  scenes
}

pub fn Scene.followed_by(self, cues: [Cue]) -> Scene {
  var scene = self
  for cue in cues { scene.play(cue) }

  scene
}

fn Scene.play(edit self, cue: Cue) {
  @now.apply(cue.event)
  (@event, @line) = (cue.event, cue.line)

  // Each new speaker moves on a slide.
  if @now.is_sharing and cue.event is :speak(_) { @slide += 1 }
}

const words_a_second = 3.5

// What has been said after this many seconds, or with none, the whole line.
pub fn Scene.speech(self, seconds: F64?) -> Text {
  words = @line.words().list()
  said = if seconds is some(time) {
    (time * words_a_second).to_int_clamped(0, words.size)
  } else {
    words.size
  }

  "{cast.name(@now.speaker())}: {words[..said].join(" ")}"
}

pub fn Scene.title(self) -> Text {
  match @event {
    :join(1) => "{cast.name(@now.present[@now.present.size - 1])} joins"
    :join(count) => "{count} people join"
    :leave(person) => "{cast.name(person)} leaves"
    :speak(person) => "{cast.name(person)} speaks"
    :share => "{cast.name(@now.speaker())} shares slides"
    :stop_sharing => "Sharing stops"
    :advance_handover => match @now.handover {
      :arriving => "{@now.signer.partner().label} arrives for a handover"
      :leaving => "{@now.signer.label} takes over signing"
      :solo => "{@now.signer.partner().label} goes off camera"
    }
  }
}
