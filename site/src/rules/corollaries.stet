// Two more rules that every layout keeps, which are proved from `lay_out`. None of this is run.
import ./anchors { Anchors }
import ./arrangement { Arrangement }
import ./blocks { Block }
import ./geometry { Rect }
import ./layout { Layout, lay_out }
import ./meeting { Meeting }
import ./needs { Needs }
import ./promises { misses }
import ./space

// The margin makes no layout impossible, moves and resizes no block, and changes nobody's seat.
pub proof fn margin_moves_nothing(plan: Arrangement, wanted: Needs, other: Needs, now: Meeting) {
  require other == Needs { ..wanted, quiet_margin: other.quiet_margin }
  claim if lay_out(plan, wanted, now) returns first and lay_out(plan, other, now) returns second {
    (first is none) == (second is none)
      and first?.seating == second?.seating
      and every block: Block { first?.place_of(block) == second?.place_of(block) }
  }
}

// A block that's smaller than she drew it can't grow on any side without running into another. The
// captions also stay off the second interpreter's place between handovers.
pub proof fn no_block_could_grow(
  plan: Arrangement,
  wanted: Needs,
  now: Meeting,
  block: Block,
  larger: Rect,
) {
  require block != :interpreter
  require space.is_no_larger(larger, plan.drawn(block, now.is_sharing), wanted.least(block))
  claim if lay_out(plan, wanted, now) returns some(shown)
      and has_room_for(larger, block, shown, plan, wanted) {
    shown.place_of(block) == larger
  }

  // The larger place would have been open to it when it chose, and is less disturbing.
  if lay_out(plan, wanted, now) returns some(shown)
      and has_room_for(larger, block, shown, plan, wanted)
      and shown.place_of(block) is some(rect)
      and anchors.place(plan.anchors, plan.screen(), wanted.minimums()) is some(fixed) {
    prove block == :captions or misses(shown.place_of(:captions), larger)
    prove block == :partner or misses(shown.place_of(:partner), larger)
    prove misses(shown.place_of(:interpreter), larger)
    if block == :captions {
      prove Anchors { ..fixed, captions: larger }.is_sound(plan.screen(), wanted.minimums())
    } else if block == :partner {
      prove Anchors { ..fixed, partner: larger }.is_sound(plan.screen(), wanted.minimums())
    } else if wanted.priorities.find(block) is some(rank) {
      spec (anchored, ahead) = (promises.anchors_of(shown), wanted.priorities[..rank])
      prove promises.is_left_free(larger, anchored, shown.content, ahead)
      prove promises.is_shown_at(larger, plan.screen(), wanted.least(block))
      prove promises.is_as_good(
        rect,
        larger,
        plan.drawn(block, now.is_sharing),
        wanted.least(block),
      )
    }

    spec wish = plan.drawn(block, now.is_sharing)
    prove rect.extent().holds(wanted.least(block))
    prove space.disturbance(wish, rect) <= space.disturbance(wish, larger)
  }
}

// `larger` takes in the block's place, and is on no other's.
spec fn has_room_for(
  larger: Rect,
  block: Block,
  shown: Layout,
  plan: Arrangement,
  wanted: Needs,
) -> Bool {
  partner = anchors.place(plan.anchors, plan.screen(), wanted.minimums())?.partner
  shown.place_of(block) is some(rect)
    and rect.is_inside(larger)
    and larger.is_on(plan.screen())
    and (every other: Block { other == block or misses(shown.place_of(other), larger) })
    and (block != :captions or misses(partner, larger))
}
