import ../rules/grants { Grants }
import ../rules/profile { Profile }

test "each block that shares a place or is left out is named, in her order" {
  found = Found {
    plan: Profile {}.laptop,
    grants: Grants { slides: :own, speaker: :left_out, gallery: :with_partner },
    has_moved: true,
  }

  expect of(found, Needs { priorities: [:gallery, :slides, :speaker] }, false).message
    == "The interpreter and captions moved. "
      + "The gallery shares the second interpreter's place, and gives way in a handover. "
      + "The speaker is left out."
}
