// Judges how well one drawing works for her. Arrange and the guide both give this verdict.
import ./anchors { Anchors }
import ./arrangement { Arrangement }
import ./corollaries
import ./grants
import ./layout { Layout }
import ./limits { Limit }
import ./meeting { Meeting }
import ./needs { Needs }
import ./situation { Situation }

pub table Verdict | label: Str {
  works           | "Works for me"
  limited         | "Works, with limits"
  impossible      | "Doesn't work for me"
}

// How one situation is laid out, and the limits that it has with the gallery full.
pub data Outcome { when: Situation, shown: Layout, limits: List<Limit> }

// There's an outcome for each situation, or none at all if the screen is impossible.
pub data Judgment { verdict: Verdict, outcomes: List<Outcome> }

pub fn Judgment.has_limit(self, when: Situation) -> Bool {
  @outcomes.any(outcome => outcome.when == when and not outcome.limits.is_empty())
}

pub fn of(plan: Arrangement, wanted: Needs) -> Judgment {
  claim never panics
  claim terminates

  // A screen doesn't work just when there's no way to fit two interpreters and the captions.
  claim (result.verdict != :impossible)
    == any some_way: Anchors { some_way.is_sound(plan.screen(), wanted.minimums()) }

  // On any other screen, every meeting can be laid out. It suits her, however large its crowd,
  // unless it's in a situation that's said to have a limit.
  claim every now: Meeting {
    if layout.lay_out(plan, wanted, now) returns shown {
      if result.verdict == :impossible {
        shown is none
      } else {
        shown is not none and (suits_her(shown, wanted, now) or is_warned_of(now, result))
      }
    }
  }

  // A situation is only said to have a limit if it lets her down, and then so is the screen.
  claim every when: Situation {
    not result.has_limit(when) or lets_her_down(plan, wanted, when)
  }

  claim (result.verdict == :limited) == any when: Situation { result.has_limit(when) }

  // A screen always works if every block has a place of its own.
  claim if grants.has_own_places(plan, wanted) { result.verdict == :works }

  // A possible screen is judged by one meeting in each situation.
  claim result.outcomes.size == if result.verdict == :impossible { 0 } else { Situation.all.size }
  claim every at, outcome in result.outcomes {
    is_outcome(outcome, Situation.all[at], plan, wanted)
  }

  var outcomes = List<Outcome>()
  for when in Situation.all {
    outcome = try_out(plan, wanted, when)
      else return Judgment { verdict: :impossible, outcomes: [] }
    outcomes.push(outcome)
  }

  is_limited = outcomes.any(outcome => not outcome.limits.is_empty())
  Judgment { verdict: if is_limited { :limited } else { :works }, outcomes }
}

// The crowd makes no difference to the limits, so a meeting of one stands for them all.
fn try_out(plan: Arrangement, wanted: Needs, when: Situation) -> Outcome? {
  claim (result is not none)
    == any some_way: Anchors { some_way.is_sound(plan.screen(), wanted.minimums()) }

  claim if result is some(outcome) {
    is_outcome(outcome, when, plan, wanted)
      and if outcome.limits.is_empty() {
        always_suits_her(plan, wanted, when)
      } else {
        lets_her_down(plan, wanted, when) and not grants.has_own_places(plan, wanted)
      }
  }

  // Where the anchors are placed is the way to fit them that the first claim asks for.
  spec placed = anchors.place(plan.anchors, plan.screen(), wanted.minimums())
  prove if placed is some(way) { way.is_sound(plan.screen(), wanted.minimums()) }

  shown = try layout.lay_out(plan, wanted, when.sample(0))
  found = limits.with_full_gallery(shown, when.is_sharing, wanted)
  prove if grants.has_own_places(plan, wanted) { found.is_empty() } by {
    grants.own_places_are_kept(plan, wanted, when.sample(0))
    prove grants.is_as_drawn(:slides, shown, plan, when.sample(0))
    prove grants.is_as_drawn(:speaker, shown, plan, when.sample(0))
  }

  Outcome { when, shown, limits: found }
}

pub proof fn margin_changes_no_verdict(plan: Arrangement, wanted: Needs, other: Needs) {
  require other == Needs { ..wanted, quiet_margin: other.quiet_margin }
  claim if of(plan, wanted) returns first and of(plan, other) returns second {
    first.verdict == second.verdict
  }

  prove wanted.minimums() == other.minimums()

  if of(plan, wanted) returns first and of(plan, other) returns second {
    prove first.outcomes.size == second.outcomes.size
    prove every at, outcome in first.outcomes { outcome.limits == second.outcomes[at].limits } by {
      corollaries.margin_moves_nothing(plan, wanted, other, Situation.all[at].sample(0))
    }
  }
}

// Any shared slides are shown, and whoever is speaking has a tile of at least her minimum.
spec fn suits_her(laid_out: Layout?, wanted: Needs, now: Meeting) -> Bool {
  shown = laid_out else return false
  face = shown.seating.faces.first() else return false
  least = wanted.least(:speaker)
  (not now.is_sharing or shown.content.slides is not none)
    and face.person == now.speaker()
    and face.rect.width >= least.width
    and face.rect.height >= least.height
}

spec fn always_suits_her(plan: Arrangement, wanted: Needs, when: Situation) -> Bool {
  every now: Meeting {
    if when.describes(now) and layout.lay_out(plan, wanted, now) returns shown {
      suits_her(shown, wanted, now)
    }
  }
}

// The gallery is full once someone is in the overflow count.
spec fn lets_her_down(plan: Arrangement, wanted: Needs, when: Situation) -> Bool {
  every now: Meeting {
    if when.describes(now) and layout.lay_out(plan, wanted, now) returns some(shown) {
      shown.seating.overflow.is_empty() or not suits_her(shown, wanted, now)
    }
  }
}

spec fn is_warned_of(now: Meeting, judged: Judgment) -> Bool {
  any when: Situation { when.describes(now) and judged.has_limit(when) }
}

// `outcome` has the layout of the situation's sample, and that layout's limits.
spec fn is_outcome(outcome: Outcome, when: Situation, plan: Arrangement, wanted: Needs) -> Bool {
  layout.lay_out(plan, wanted, when.sample(0)) returns _
    and layout.lay_out(plan, wanted, when.sample(0)) == outcome.shown
    and outcome.when == when
    and outcome.limits == limits.with_full_gallery(outcome.shown, when.is_sharing, wanted)
}
