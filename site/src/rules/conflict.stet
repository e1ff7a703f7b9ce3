// Why her minimums are impossible on a screen, and what would make them possible.
import ./anchors { Anchors }
import ./geometry { Extent }
import ./needs { Needs, Setting }

pub fn is_possible(screen: Extent, wanted: Needs) -> Bool {
  claim result == any some_way: Anchors { some_way.is_sound(screen, wanted.minimums()) }

  anchors.pack(screen, wanted.minimums()) is not none
}

// The simplest reason that nothing fits.
pub fn reason(screen: Extent, wanted: Needs) -> Text {
  (signer, text) = (wanted.least(:interpreter), wanted.least(:captions))
  room = "the screen is only {screen.label()} px"
  if not screen.holds(signer) {
    return "The interpreter needs {signer.label()} px, and {room}."
  }

  if not screen.holds(text) { return "The captions need {text.label()} px, and {room}." }

  if signer.width + text.width > screen.width and signer.height + text.height > screen.height {
    return "The interpreter ({signer.label()} px) and the captions ({text.label()} px) would cover "
      + "each other, since {room}."
  }

  "A handover needs two interpreters of {signer.label()} px as well as captions of "
    + "{text.label()} px, and {room}."
}

pub data Remedy { key setting: Setting, value: Int }

pub fn Remedy.label(self) -> Text { "{@setting.label}: {@setting.show(@value)}" }

// For each setting that could mend it alone, the smallest change that does.
pub fn remedies(screen: Extent, wanted: Needs) -> List<Remedy> {
  needs.minimum_settings.filter_map(
    setting => remedy(setting, wanted, trial => is_possible(screen, trial))
  )
}

// The highest value below hers that's enough, if there is one.
pub fn remedy(setting: Setting, wanted: Needs, is_enough: fn(Needs) -> Bool) -> Remedy? {
  var trial = copy wanted
  while trial.get(setting) > setting.least {
    value = max(trial.get(setting) - setting.step, setting.least)
    trial.set(setting, value)
    if is_enough(trial) { return Remedy { setting, value } }
  }

  none
}
