import random
import ../generated
import ../helpers { share_an_edge }
import ./blocks { Block }
import ./layout { Layout }
import ./needs { Setting }
import ./profile { Profile }
import ./seating
import ./space
import ./starters { Starter }

data Trial { before: Arrangement, wanted: Needs, found: Found }

// A press for needs, a screen and a drawing made at random, unless those are impossible.
fn press_at_random(seed: Int) -> Trial? {
  var dice = random.new(seed), wanted = Needs {}
  for setting in needs.minimum_settings {
    if dice.below(2) == 0 { generated.set_at_random(edit wanted, setting, edit dice) }
  }

  generated.shuffle_priorities(edit wanted, edit dice)
  screen = Extent { width: 600 + dice.below(1200), height: 400 + dice.below(900) }
  var before = Starter.all[dice.below(3)].arrange(screen, Needs {})
  generated.draw_at_random(edit before, dice.below(4), edit dice)
  Trial { before, wanted, found: try find(before, wanted) }
}

fn shown_in(when: Situation, plan: Arrangement, wanted: Needs) -> Layout {
  layout.lay_out(plan, wanted, when.sample(0)) else panic("it's possible")
}

fn is_in_quarter(rect: Rect, from: Rect, screen: Extent) -> Bool {
  (rect.x + rect.right() - screen.width) * (from.x + from.right() - screen.width) >= 0
    and (rect.y + rect.bottom() - screen.height) * (from.y + from.bottom() - screen.height) >= 0
}

fn a_pixel_larger(rect: Rect) -> List<Rect> {
  (wider, taller) =
    (Rect { ..rect, width: rect.width + 1 }, Rect { ..rect, height: rect.height + 1 })
  [wider, taller, Rect { ..wider, x: rect.x - 1 }, Rect { ..taller, y: rect.y - 1 }]
}

test "whatever she needs and has drawn, a press keeps every rule" (seed: u16) {
  set_time_limit(120s)
  check_press(seed)
}

fn check_press(seed: Int) {
  trial = press_at_random(seed) else return
  check_grants(trial)
  check_anchors(trial)
  check_no_growth(trial, true)
  check_no_growth(trial, false)
  check_offers(trial)

  // Pressing again changes nothing.
  expect find(trial.found.plan, trial.wanted) == Found { ..trial.found, has_moved: false }
}

// A block is where it was drawn in a presentation, and overlaps just what it may.
fn check_grants(trial: Trial) {
  (plan, wanted) = (trial.found.plan, trial.wanted)
  shown = shown_in(:presentation, plan, wanted)
  expect plan.screen() == trial.before.screen()
  expect plan.anchors.is_sound(plan.screen(), wanted.minimums())
  for block in wanted.priorities {
    (drawn, grant) = (plan.drawn(block, true), trial.found.grants.of(block))
    if grant == :left_out {
      expect shown.place_of(block) is none and drawn == trial.before.drawn(block, true)
    } else {
      expect shown.place_of(block) == drawn
      expect drawn.is_apart_from(plan.anchors.partner) == (grant == :own)
    }
  }
}

// The interpreter and captions stay as they were shown, or else touch, in the same quarter.
fn check_anchors(trial: Trial) {
  Trial { before, wanted, found } = trial
  (was, now) = (shown_in(:discussion, before, wanted), found.plan.anchors)
  expect found.has_moved == (now.interpreter != was.signer.rect or now.captions != was.captions)
  if not found.has_moved { return }

  expect is_in_quarter(now.interpreter, was.signer.rect, before.screen())
  expect share_an_edge(now.interpreter, now.captions)
    == Puzzle(before, wanted, found.grants).with_contact(1).fits()
}

// Going by what a press would grant, an offer is enough and the notch above it isn't. A slider with
// no offer isn't enough even at its lowest.
fn check_offers(trial: Trial) {
  if trial.found.grants == grants.all_own { return }

  offered = offers(trial.found.plan, trial.wanted)
  for setting in Setting.all {
    var lowered = copy trial.wanted, too_high = setting.least
    if offered.first_where(offer => offer.setting == setting) is some(offer) {
      lowered.set(setting, offer.value)
      expect find(trial.found.plan, lowered)?.grants == grants.all_own
      too_high = min(offer.value + setting.step, trial.wanted.get(setting))
    }

    lowered.set(setting, too_high)
    expect puzzle.grant_by_priority(trial.before, lowered) != grants.all_own
  }
}

// No block could grow on any side.
fn check_no_growth(trial: Trial, is_sharing: Bool) {
  Trial { before, wanted, found } = trial
  (plan, home) = (found.plan, shown_in(:discussion, before, wanted).signer.rect)
  shown = shown_in(if is_sharing { :presentation } else { :discussion }, plan, wanted)
  blocks = Block.all.filter(block => block == :partner or shown.place_of(block) is not none)
  for block in blocks {
    if block.is_anchor() and not (is_sharing and (found.has_moved or block == :partner)) {
      continue
    }

    // An anchor also leaves room for a speaker or gallery that only has it without slides.
    var others = blocks.map(other => plan.drawn(other, is_sharing))
    if block.is_anchor() and (found.grants.speaker, found.grants.gallery) != (:own, :own) {
      others.extend([plan.talking.speaker, plan.talking.gallery])
    }

    // What it overlaps already, it may overlap further.
    rect = plan.drawn(block, is_sharing)
    others.retain(other => other.is_apart_from(rect))
    for larger in a_pixel_larger(rect) {
      expect not space.is_free(larger, plan.screen(), others)
        or (block == :interpreter and not is_in_quarter(larger, home, plan.screen()))
        or (block == :partner and costs_a_place_in_handover(larger, plan, wanted))
    }
  }
}

// The speaker or the gallery has a place in Handover, and wouldn't with this second interpreter.
fn costs_a_place_in_handover(partner: Rect, plan: Arrangement, wanted: Needs) -> Bool {
  grown = Arrangement { ..plan, anchors: Anchors { ..plan.anchors, partner } }
  (before, after) = (shown_in(:handover, plan, wanted), shown_in(:handover, grown, wanted))
  [Block.speaker, Block.gallery].any(
    block => before.place_of(block) is not none and after.place_of(block) is none
  )
}

test "a press draws the same blocks and makes the same offers, whatever her margin" (seed: u16) {
  set_time_limit(120s)
  Trial { before, wanted, found } = press_at_random(seed) else return
  calmer = Needs { ..wanted, quiet_margin: 2 + 2 * (seed % 20) }
  expect find(before, calmer) == found
  expect offers(found.plan, calmer) == offers(found.plan, wanted)
}

test "a press keeps every rule where they pull against each other" {
  // The captions can't touch, the quarter stops the interpreter's growth, and the speaker takes the
  // gallery's room when there are no slides.
  check_press(each(971, 237, 580))
}

test "the second interpreter leaves the room that's held for the speaker or gallery in Handover" {
  check_press(each(406, 710, 944, 1555, 1611, 1758))
}

fn on_laptop(wanted: Needs) -> Found { find(Profile {}.laptop, wanted) else panic("it's possible") }

test "the interpreter and captions stay whenever they can, even if only a pinwheel fits" {
  found = on_laptop(Needs { signer_height: 340, text_size: 41 })
  expect found.grants == grants.all_own and not found.has_moved

  // Above the captions there are 610 px, for slides 460 high and a speaker 150 high.
  expect not on_laptop(Needs { slides_width: 817 }).has_moved
  expect on_laptop(Needs { slides_width: 818 }).has_moved
}

test "the interpreter, slides and gallery all gain, and the second interpreter comes last" {
  wanted = Needs { slides_width: 900 }
  plan = on_laptop(wanted).plan
  expect plan.anchors.interpreter.extent().holds(Extent { width: 330, height: 297 })
  expect plan.slides.extent().holds(Extent { width: 940, height: 529 })
  expect seating.capacity(plan.sharing.gallery, wanted.least(:gallery)) >= 2
  expect plan.anchors.partner.height == 270
}

test "without slides, the speaker and gallery use their room, and outlast a handover" {
  wanted = each(Needs {}, Needs { slides_width: 900 }, Needs { signer_height: 420 })
  plan = on_laptop(wanted).plan
  area = plan.talking.speaker.extent().area() + plan.talking.gallery.extent().area()
  expect area > plan.slides.extent().area() + plan.sharing.gallery.extent().area()
  shown = shown_in(:handover, plan, wanted).content
  expect shown.speaker is not none and shown.gallery is not none
}
