const wanted = Needs { text_size: 20, lines: 2, line_length: 20 }

test "text is at her size in the smallest block, and grows only if both sides do" {
  expect text_size(Extent { width: 260, height: 72 }, wanted) == 20
  expect text_size(Extent { width: 900, height: 72 }, wanted) == 20
  expect text_size(Extent { width: 380, height: 98 }, wanted) == 30
}

test "the oldest row rolls off, unless the block is tall enough to keep it" {
  speech = "Good morning to you all and thank you so much for coming"
  expect rows(speech, wanted.least(:captions), wanted)
    == ["all and thank you so", "much for coming"]
  expect rows(speech, Extent { width: 260, height: 98 }, wanted).size == 3
  expect rows("", wanted.least(:captions), wanted).is_empty()
}
