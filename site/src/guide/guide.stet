// What the setup guide says. It's in her voice, and doesn't assume any one meeting app.
import ../rules/conflict
import ../rules/geometry { Extent }
import ../rules/judgment { Judgment, Outcome, Verdict }
import ../rules/limits { Limit }
import ../rules/needs { Needs }
import ../rules/profile { Device, Profile }
import ../rules/situation { Situation }
import ./diagram { Diagram }

pub data Guide { title: Text, note: Text, sections: List<Section>, setups: List<Setup> }

pub data Section { key heading: Text, points: List<Text> }

// How one of her screens is set up.
pub data Setup {
  key heading: Text,
  screen: Extent,
  verdict: Verdict,
  advice: Text,
  diagrams: List<Diagram>,
}

pub fn write(hers: Profile) -> Guide {
  // Each screen that she includes is in the guide, with its own verdict.
  spec included = Device.all.filter(device => not hers.left_out.has(device))
  claim result.setups == included.map(device => setup(device, hers))

  name = if hers.name.is_blank() { "me" } else { hers.name.trim() }
  devices = Device.all.filter(device => not hers.left_out.has(device))
  Guide {
    title: "Setting up a meeting for {name}",
    note: hers.note.trim(),
    sections: [what_she_needs(hers.needs), before_the_meeting(hers.needs), during_the_meeting()],
    setups: devices.map(device => setup(device, hers)),
  }
}

fn what_she_needs(wanted: Needs) -> Section {
  order = wanted.priorities.map(block => {
    size = wanted.least(block).label()
    match block {
      :slides => "slides (at least {size} px)"
      :speaker => "the speaker (at least {size} px)"
      else => "other faces (at least {size} px)"
    }
  })

  lines = wanted.lines.with_noun("line", "lines")
  var points: List<Text> = [
    "The interpreter, never covered, at {wanted.least(:interpreter).label()} px or more.",
    "Captions, never covered, with {lines} of {wanted.line_length} characters at {wanted.text_size} px or more.",
    "After those, {order.join(", then ")}.",
  ]
  if wanted.quiet_margin > 0 {
    points.push(
      "For comfort, a plain dark {wanted.quiet_margin} px margin round each interpreter, with nothing in it. "
        + "Narrow it sooner than go below my minimum. The sizes here are of the picture inside it."
    )
  }

  Section { heading: "What I need", points }
}

fn before_the_meeting(wanted: Needs) -> Section {
  room = "{wanted.side_room} cm beside each shoulder and {wanted.head_room} cm above the head"
  Section {
    heading: "Before the meeting",
    points: [
      "Allow me to pin both interpreters, and turn on captions.",
      "Ask the interpreters to frame themselves from the waist up, with {room}.",
      "Send any slides to me and the interpreters.",
    ],
  }
}

fn during_the_meeting() -> Section {
  Section {
    heading: "During the meeting",
    points: [
      "Don't change everyone's view when someone joins, speaks or shares. My interpreter and captions have to stay where they are.",
      "In a handover, keep both interpreters on camera until the new one is signing.",
      "Speak one at a time, and pause on each slide. I can't read it and watch the interpreter at once.",
    ],
  }
}

fn setup(device: Device, hers: Profile) -> Setup {
  claim never panics
  claim terminates
  claim result.verdict == judgment.of(hers.plan(device), hers.needs).verdict
  claim result.diagrams.size == if result.verdict == :impossible { 0 } else { Situation.all.size }

  (plan, wanted) = (hers.plan(device), hers.needs)
  (screen, judged) = (plan.screen(), judgment.of(plan, wanted))
  var diagrams = List<Diagram>()
  for outcome in judged.outcomes {
    diagrams.push(diagram.of(outcome.shown, outcome.when, screen, wanted))
  }

  Setup {
    heading: "{device.label}, {screen.label()}",
    screen,
    verdict: judged.verdict,
    advice: advise(judged, screen, wanted),
    diagrams,
  }
}

fn advise(judged: Judgment, screen: Extent, wanted: Needs) -> Text {
  match judged.verdict {
    :works => "The interpreter and captions keep the same places throughout."
    :limited => describe_limits(judged.outcomes)
    :impossible => conflict.reason(screen, wanted)
  }
}

fn describe_limits(outcomes: [Outcome]) -> Text {
  var advice = "I can always see the interpreter and captions."
  for limit in Limit.all {
    times =
      outcomes.filter_map(it => if it.limits.has(limit) { "in {it.when.label}" } else { none })
    if not times.is_empty() { advice.add(" {limit.label} {listed(times)}.") }
  }

  advice
}

// "a", "a and b" or "a, b and c".
fn listed(items: [Text]) -> Text {
  last = items.size - 1
  if last < 1 { items.join("") } else { "{items[..last].join(", ")} and {items[last]}" }
}
