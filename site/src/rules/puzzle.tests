import ./profile { Profile }

const laptop = Profile {}.laptop

test "a block gets its own place, or else shares one, or else is left out" {
  expect grant_by_priority(laptop, Needs {}) == grants.all_own
  expect grant_by_priority(laptop, Needs { signer_height: 420 })
    == Grants { ..grants.all_own, slides: :with_partner }
  expect grant_by_priority(Profile {}.phone, Needs { line_length: 23 })
    == Grants { ..grants.all_own, slides: :left_out }
}

test "of two blocks that can't both fit, the one that she put first does" {
  wanted = Needs { slides_width: 900, speaker_width: 400 }
  expect grant_by_priority(laptop, wanted) == Grants { ..grants.all_own, speaker: :left_out }
  expect grant_by_priority(laptop, Needs { ..wanted, priorities: [:speaker, :slides, :gallery] })
    == Grants { ..grants.all_own, slides: :left_out }
}

test "a middle stays in its half, and one on the center line may go to either" {
  expect same_half(0, 99, 31, 100) == (0, 65) and same_half(2, 99, 31, 100) == (35, 100)
  expect same_half(0, 99, 30, 100) == (0, 65) and same_half(20, 80, 30, 100) == (0, 100)
}
