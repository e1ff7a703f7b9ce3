// What a rehearsal measured at each step.
import fields
import ./arrangement { Arrangement }
import ./captions
import ./layout { Layout }
import ./needs { Needs }
import ./script { Scene }

pub data Reading {
  step: Int,
  title: Text,
  interpreters: Text,
  caption_size: Int,
  is_sharing: Bool,
  slide_width: Int?,
  shown: Int,
  overflow: Int,
}

pub Reading is fields.Fields

pub fn Reading.has_lost_slides(self) -> Bool { @is_sharing and @slide_width is none }

// This is empty if the layout is impossible.
pub fn readings(scenes: [Scene], plan: Arrangement, wanted: Needs) -> List<Reading> {
  var found = List<Reading>()
  for step, scene in scenes {
    shown = layout.lay_out(plan, wanted, scene.now) else return []
    found.push(measure(step, scene, shown, wanted))
  }

  found
}

fn measure(step: Int, scene: Scene, shown: Layout, wanted: Needs) -> Reading {
  var interpreters = shown.signer.rect.extent().label()
  if shown.partner is some(partner) { interpreters.add(" and {partner.rect.extent().label()}") }

  Reading {
    step,
    title: scene.title(),
    interpreters,
    caption_size: captions.text_size(shown.captions.extent(), wanted),
    is_sharing: scene.now.is_sharing,
    // A slide keeps its shape, so it may not fill its block.
    slide_width: shown.shared.slides.map(rect => min(rect.width, rect.height * 16 / 9)),
    shown: shown.seating.faces.size,
    overflow: shown.seating.overflow.size,
  }
}

// What her arrangement costs, in a sentence or two.
pub fn summary(all: [Reading]) -> Text {
  lost = all.count(reading => reading.has_lost_slides())
  hidden = all.map(reading => reading.overflow).max() else 0
  slides = if lost == 0 {
    "Shared slides always have room."
  } else {
    "The slides have no room in {lost.with_noun("step", "steps")}."
  }

  people = if hidden == 0 {
    "Everyone is always shown."
  } else {
    "The overflow count reaches {hidden}."
  }

  "{slides} {people}"
}
