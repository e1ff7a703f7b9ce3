import ./profile { Profile }
import ./script { Script }

test "a slide in a block that's too low for its width is measured by the height" {
  // The tablet's slides have 820 × 430, and 430 × 16 / 9 is 764.
  expect readings(Script.check_in.scenes(), Profile {}.tablet, Needs {})[4].slide_width == 764
}
