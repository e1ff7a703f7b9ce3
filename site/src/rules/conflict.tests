fn reason_on(width: Int, height: Int) -> Text { reason(Extent { width, height }, Needs {}) }

test "the reason names the first thing that doesn't fit" {
  expect reason_on(900, 269).starts_with("The interpreter needs 300 × 270 px")
  expect reason_on(519, 900).starts_with("The captions need 520 × 88 px")
  expect reason_on(819, 357).contains("would cover each other")
  expect reason_on(820, 357).starts_with("A handover needs")
  expect reason_on(599, 358).starts_with("A handover needs")
}

test "a remedy gives up as little as it can" {
  // Two interpreters side by side can each be 280 px wide.
  expect remedies(Extent { width: 560, height: 400 }, Needs {})
    == [Remedy { setting: :signer_height, value: 220 }, Remedy { setting: :side_room, value: 24 }]
}

test "there's no remedy if two things have to change" {
  expect remedies(Extent { width: 390, height: 780 }, Needs { signer_height: 500 }).is_empty()
}

type Side = Int where 300 <= it <= 700

test "a setting has a remedy just if it alone can mend the screen, and no smaller change would" (
  width: Side,
  height: Side,
) {
  screen = Extent { width, height }
  if is_possible(screen, Needs {}) { return }

  offered = remedies(screen, Needs {})
  for setting in Setting.all {
    var best: Int? = none
    for notch in 0..(Needs {}.get(setting) - setting.least) / setting.step {
      var trial = Needs {}
      trial.set(setting, setting.least + notch * setting.step)
      if is_possible(screen, trial) { best = trial.get(setting) }
    }

    expect offered.first_where(remedy => remedy.setting == setting)?.value == best
  }
}
