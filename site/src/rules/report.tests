import ./profile { Profile }
import ./script { Script }

test "a slide in a block that's too low for its width is measured by the height" {
  // The tablet's slides have 820 × 430, and 430 × 16 / 9 is 764.
  expect readings(Script.check_in.scenes(), Profile {}.tablet, Needs {})[4].slide_width == 764
}

test "the summary counts a small speaker and a hidden one separately" {
  scenes = Script.check_in.scenes()
  small = readings(scenes, Profile {}.laptop, Needs {})
  hidden = readings(scenes, Profile {}.laptop, Needs { face_width: 200 })
  expect summary(small + [hidden[7]])
    .contains("The speaker is too small in 2 steps, and isn't shown in 1 step.")
}
