// What the setup guide says. It's in her voice, and doesn't assume any one meeting app.
import ../rules/anchors { Anchors }
import ../rules/arrangement { Arrangement }
import ../rules/conflict
import ../rules/geometry { Extent }
import ../rules/grants
import ../rules/layout { Layout }
import ../rules/limits { Limit }
import ../rules/meeting { Meeting }
import ../rules/needs { Needs }
import ../rules/profile { Device, Profile }
import ../rules/situation { Situation }
import ./diagram { Diagram }

pub data Guide { title: Text, note: Text, sections: List<Section>, setups: List<Setup> }

pub data Section { key heading: Text, points: List<Text> }

pub table Verdict | label: Str {
  works           | "Works for me"
  limited         | "Works, with limits"
  impossible      | "Doesn't work for me"
}

// How one of her screens is set up.
pub data Setup {
  key heading: Text,
  screen: Extent,
  verdict: Verdict,
  // The situations that have a limit.
  limited: List<Situation> = [],
  advice: Text,
  diagrams: List<Diagram>,
}

pub fn write(hers: Profile) -> Guide {
  // Each screen that she includes is in the guide, with its own verdict.
  spec included = Device.all.filter(device => not hers.left_out.has(device))
  claim result.setups == included.map(device => setup(device, hers))

  name = if hers.name.is_blank() { "me" } else { hers.name.trim() }
  devices = Device.all.filter(device => not hers.left_out.has(device))
  Guide {
    title: "Setting up a meeting for {name}",
    note: hers.note.trim(),
    sections: [what_she_needs(hers.needs), before_the_meeting(hers.needs), during_the_meeting()],
    setups: devices.map(device => setup(device, hers)),
  }
}

fn what_she_needs(wanted: Needs) -> Section {
  order = wanted.priorities.map(block => {
    size = wanted.least(block).label()
    match block {
      :slides => "slides (at least {size} px)"
      :speaker => "the speaker (at least {size} px)"
      else => "other faces (at least {size} px)"
    }
  })

  lines = wanted.lines.with_noun("line", "lines")
  var points: List<Text> = [
    "The interpreter, never covered, at {wanted.least(:interpreter).label()} px or more.",
    "Captions, never covered, with {lines} of {wanted.line_length} characters at {wanted.text_size} px or more.",
    "After those, {order.join(", then ")}.",
  ]
  if wanted.quiet_margin > 0 {
    points.push(
      "For comfort, a plain dark {wanted.quiet_margin} px margin round each interpreter, with nothing in it. "
        + "Narrow it sooner than go below my minimum. The sizes here are of the picture inside it."
    )
  }

  Section { heading: "What I need", points }
}

fn before_the_meeting(wanted: Needs) -> Section {
  room = "{wanted.side_room} cm beside each shoulder and {wanted.head_room} cm above the head"
  Section {
    heading: "Before the meeting",
    points: [
      "Allow me to pin both interpreters, and turn on captions.",
      "Ask the interpreters to frame themselves from the waist up, with {room}.",
      "Send any slides to me and the interpreters.",
    ],
  }
}

fn during_the_meeting() -> Section {
  Section {
    heading: "During the meeting",
    points: [
      "Don't change everyone's view when someone joins, speaks or shares. My interpreter and captions have to stay where they are.",
      "In a handover, keep both interpreters on camera until the new one is signing.",
      "Speak one at a time, and pause on each slide. I can't read it and watch the interpreter at once.",
    ],
  }
}

pub fn setup(device: Device, hers: Profile) -> Setup {
  claim never panics
  claim terminates

  // If a screen works for her, so does every meeting on it, however large its crowd.
  claim if result.verdict == :works {
    every now: Meeting {
      if layout.lay_out(hers.plan(device), hers.needs, now) returns shown {
        suits_her(shown, hers.needs, now)
      }
    }
  }

  // It always does if every block has a place of its own.
  claim if grants.has_own_places(hers.plan(device), hers.needs) { result.verdict == :works }

  // Any other screen has a situation in which no meeting with a full gallery does.
  claim result.verdict == :works
    or any when: Situation { lets_her_down(hers.plan(device), hers.needs, when) }

  // A screen doesn't work just when there's no way to fit two interpreters and the captions.
  claim (result.verdict != :impossible) == any some_way: Anchors {
    some_way.is_sound(hers.plan(device).screen(), hers.needs.minimums())
  }

  // So a host is never told that she can see the interpreter where some meeting can't be laid out.
  claim every now: Meeting {
    if layout.lay_out(hers.plan(device), hers.needs, now) returns shown {
      (shown is none) == (result.verdict == :impossible)
    }
  }

  // A situation is called limited just if it lets her down, and then so is the screen.
  claim every when in result.limited { lets_her_down(hers.plan(device), hers.needs, when) }
  claim every when: Situation {
    result.verdict == :impossible
      or result.limited.has(when)
      or always_suits_her(hers.plan(device), hers.needs, when)
  }

  // A possible screen is judged by one meeting in each situation, with the gallery full.
  claim if result.verdict == :works {
    every when in Situation.all {
      sample_falls_short(hers.plan(device), hers.needs, when, false)
    }
  }

  claim if result.verdict == :limited {
    any when: Situation {
      sample_falls_short(hers.plan(device), hers.needs, when, true)
    }
  }

  claim (result.verdict == :limited) == not result.limited.is_empty()
  claim result.diagrams.size == if result.verdict == :impossible { 0 } else { Situation.all.size }

  (plan, wanted) = (hers.plan(device), hers.needs)
  screen = plan.screen()
  var found = Setup {
    heading: "{device.label}, {screen.label()}",
    screen,
    verdict: :works,
    advice: "The interpreter and captions keep the same places throughout.",
    diagrams: [],
  }

  // Where the anchors are placed is the way to fit them that the claim asks for.
  spec placed = anchors.place(plan.anchors, screen, wanted.minimums())
  prove if placed is some(way) { way.is_sound(screen, wanted.minimums()) }

  var found_limits = List<(Limit, Situation)>()
  for done, when in Situation.all {
    // Once one situation has been laid out, the screen is known to be possible.
    invariant done == 0 or placed is not none
    invariant if grants.has_own_places(plan, wanted) { found_limits.is_empty() }
    invariant every limit in found_limits { lets_her_down(plan, wanted, limit.1) }
    invariant if found_limits.is_empty() {
      every earlier in Situation.all[..done] { sample_falls_short(plan, wanted, earlier, false) }
    } else {
      sample_falls_short(plan, wanted, found_limits[0].1, true)
    }

    invariant every earlier in Situation.all[..done] {
      found_limits.any(limit => limit.1 == earlier) or always_suits_her(plan, wanted, earlier)
    }

    shown = layout.lay_out(plan, wanted, when.sample(0))
      else return Setup { ..found, verdict: :impossible, advice: conflict.reason(screen, wanted) }
    found.diagrams.push(diagram.of(shown, when, screen, wanted))
    kinds = limits.with_full_gallery(shown, when.is_sharing, wanted)
    prove sample_falls_short(plan, wanted, when, not kinds.is_empty())
    prove if grants.has_own_places(plan, wanted) { kinds.is_empty() } by {
      grants.own_places_are_kept(plan, wanted, when.sample(0))
      prove grants.is_as_drawn(:slides, shown, plan, when.sample(0))
      prove grants.is_as_drawn(:speaker, shown, plan, when.sample(0))
    }

    prove if kinds.is_empty() {
      always_suits_her(plan, wanted, when)
    } else {
      lets_her_down(plan, wanted, when)
    }

    found_limits.extend(kinds.map(kind => (kind, when)))
  }

  if found_limits.is_empty() { return found }

  limited = Situation.all.filter(when => found_limits.any(limit => limit.1 == when))
  Setup { ..found, verdict: :limited, limited, advice: describe_limits(found_limits) }
}

pub proof fn margin_changes_no_verdict(device: Device, hers: Profile, other: Profile) {
  require other.plan(device) == hers.plan(device)
  require other.needs == Needs { ..hers.needs, quiet_margin: other.needs.quiet_margin }
  claim if setup(device, hers) returns first and setup(device, other) returns second {
    first.verdict == second.verdict
  }

  spec plan = hers.plan(device)
  prove hers.needs.minimums() == other.needs.minimums()
  prove every when: Situation {
    every answer: Bool {
      not (sample_falls_short(plan, hers.needs, when, answer)
        and sample_falls_short(plan, other.needs, when, not answer))
    }
  } by {
    layout.margin_moves_nothing(plan, hers.needs, other.needs, when.sample(0))
  }
}

fn describe_limits(found_limits: [(Limit, Situation)]) -> Text {
  var advice = "I can always see the interpreter and captions."
  for kind in Limit.all {
    times =
      Situation.all.filter(when => found_limits.has((kind, when))).map(when => "in {when.label}")
    if not times.is_empty() { advice.add(" {kind.label} {listed(times)}.") }
  }

  advice
}

// "a", "a and b" or "a, b and c".
fn listed(items: [Text]) -> Text {
  last = items.size - 1
  if last < 1 { items.join("") } else { "{items[..last].join(", ")} and {items[last]}" }
}

// The situation's sample is laid out, and `answer` is whether it has a limit.
spec fn sample_falls_short(
  plan: Arrangement,
  wanted: Needs,
  when: Situation,
  answer: Bool,
) -> Bool {
  layout.lay_out(plan, wanted, when.sample(0)) returns _
    and layout.lay_out(plan, wanted, when.sample(0)) is some(shown)
    and answer != limits.with_full_gallery(shown, when.is_sharing, wanted).is_empty()
}

spec fn always_suits_her(plan: Arrangement, wanted: Needs, when: Situation) -> Bool {
  every now: Meeting {
    if when.describes(now) and layout.lay_out(plan, wanted, now) returns shown {
      suits_her(shown, wanted, now)
    }
  }
}

// The gallery is full once someone is in the overflow count.
spec fn lets_her_down(plan: Arrangement, wanted: Needs, when: Situation) -> Bool {
  every now: Meeting {
    if when.describes(now) and layout.lay_out(plan, wanted, now) returns some(shown) {
      shown.seating.overflow.is_empty() or not suits_her(shown, wanted, now)
    }
  }
}

// Any shared slides are shown, and whoever is speaking has a tile of at least her minimum.
spec fn suits_her(laid_out: Layout?, wanted: Needs, now: Meeting) -> Bool {
  shown = laid_out else return false
  face = shown.seating.faces.first() else return false
  least = wanted.least(:speaker)
  (not now.is_sharing or shown.shared.slides is not none)
    and face.person == now.speaker()
    and face.rect.width >= least.width
    and face.rect.height >= least.height
}
