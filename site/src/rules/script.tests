test "every cue changes the meeting, and every script has a handover with slides" (script: Script) {
  scenes = script.scenes()
  for at in 1..scenes.size { expect scenes[at].now != scenes[at - 1].now }
  expect scenes.any(scene => scene.now.is_sharing and scene.now.handover != :solo)
}

test "a handover's titles name the right interpreters" {
  expect Script.check_in.scenes()[7..10].map(scene => scene.title())
    == ["Theo arrives for a handover", "Theo takes over signing", "Maya goes off camera"]
}

test "a line is captioned a word at a time, under its speaker's name" {
  scene = Script.check_in.scenes()[1]
  expect scene.speech(1.0) == "Marcus: Yes. Let's take"
  expect scene.speech(none) == "Marcus: Yes. Let's take turns, one voice at a time."
}
