const wanted = Needs { text_size: 20, lines: 2, line_length: 20 }

test "text is at her size in the smallest block, and grows only if both sides do" {
  expect text_size(Extent { width: 260, height: 72 }, wanted) == 20
  expect text_size(Extent { width: 900, height: 72 }, wanted) == 20
  expect text_size(Extent { width: 380, height: 98 }, wanted) == 30
}

test "the oldest row rolls off, unless the block is tall enough to keep it" {
  speech = "Good morning to you all and thank you so much for coming"
  expect rows(speech, wanted.least(:captions), wanted)
    == ["all and thank you so", "much for coming"]
  expect rows(speech, Extent { width: 260, height: 98 }, wanted).size == 3
  expect rows("", wanted.least(:captions), wanted).is_empty()
}

type WordLength = Int where 1 <= it <= 20
type TextSize = Int where 14 <= it <= 56
type Lines = Int where 1 <= it <= 5
type LineLength = Int where 20 <= it <= 64

test "rows end with the latest words, fill her lines and fit their block" (
  lengths: List<WordLength>,
  size: TextSize,
  lines: Lines,
  line_length: LineLength,
  spare: (u8, u8),
) {
  hers = Needs { text_size: size, lines, line_length }
  least = hers.least(:captions)
  block = Extent { width: least.width + spare.0, height: least.height + spare.1 }

  // Each word is one letter repeated, and some letters take two bytes.
  speech = List.filled_by(lengths.size, at => ["a", "é", "c"][at % 3].repeat(lengths[at])).join(" ")
  shown = rows(speech, block, hers)
  said = shown.join(" ")
  expect said == speech or (speech.ends_with(" {said}") and shown.size >= hers.lines)
  for at, row in shown {
    expect row.char_count() * text_size(block, hers) * 6 <= (block.width - 20) * 10

    // A row only ends early if the next word would make it longer than she asked.
    if shown.get(at + 1) is some(next) {
      expect "{row} {next.cut(' ').0}".char_count() > hers.line_length
    }
  }
}
