// What a rehearsal measured at each step.
import fields
import ./arrangement { Arrangement }
import ./captions
import ./layout { Layout }
import ./limits { Limit }
import ./needs { Needs }
import ./script { Scene }

pub data Reading {
  step: Int,
  title: Text,
  interpreters: Text,
  caption_size: Int,
  slide_width: Int?,
  speaker_width: Int?,
  shown: Int,
  overflow: Int,
  limits: List<Limit>,
}

pub Reading is fields.Fields

// This is empty if the layout is impossible.
pub fn readings(scenes: [Scene], plan: Arrangement, wanted: Needs) -> List<Reading> {
  var found = List<Reading>()
  for step, scene in scenes {
    shown = layout.lay_out(plan, wanted, scene.now) else return []
    found.push(measure(step, scene, shown, wanted))
  }

  found
}

fn measure(step: Int, scene: Scene, shown: Layout, wanted: Needs) -> Reading {
  var interpreters = shown.signer.picture.extent().label()
  if shown.partner is some(partner) { interpreters.add(" and {partner.picture.extent().label()}") }

  Reading {
    step,
    title: scene.title(),
    interpreters,
    caption_size: captions.text_size(shown.captions.extent(), wanted),
    // A slide keeps its shape, so it may not fill its block.
    slide_width: shown.content.slides.map(rect => min(rect.width, rect.height * 16 / 9)),
    speaker_width: shown.seating.speaker()?.width,
    shown: shown.seating.faces.size,
    overflow: shown.seating.overflow.size,
    limits: limits.as_drawn(shown, scene.now.is_sharing, wanted),
  }
}

// The page keeps room for this much.
pub const longest_summary = "The slides have no room in 00 steps. "
  + "The speaker is too small in 00 steps, and isn't shown in 00 steps. "
  + "The overflow count reaches 00."

// What her arrangement costs, in a few sentences.
pub fn summary(all: [Reading]) -> Text {
  hidden = all.map(reading => reading.overflow).max() else 0
  slides = match steps_with(:no_slides, all) {
    none => "Shared slides always have room."
    some(lost) => "The slides have no room in {lost}."
  }

  speaker = match (steps_with(:small_speaker, all), steps_with(:no_speaker, all)) {
    (none, none) => "The speaker always meets your minimum."
    (some(small), none) => "The speaker is too small in {small}."
    (none, some(lost)) => "The speaker isn't shown in {lost}."
    (some(small), some(lost)) => "The speaker is too small in {small}, and isn't shown in {lost}."
  }

  people = if hidden == 0 {
    "Everyone is always shown."
  } else {
    "The overflow count reaches {hidden}."
  }

  "{slides} {speaker} {people}"
}

// "2 steps", or none if it never happens.
fn steps_with(kind: Limit, all: [Reading]) -> Text? {
  count = all.count(reading => reading.limits.has(kind))
  if count == 0 { none } else { count.with_noun("step", "steps") }
}
