// How captions are set in their block.
import ./geometry { Extent }
import ./needs { Needs, caption_padding }

// The text grows with its block, for as long as her lines still fit.
pub fn text_size(block: Extent, wanted: Needs) -> Int {
  claim if block.holds(wanted.least(:captions)) { result >= wanted.text_size }

  by_width = (block.width - 2 * caption_padding) * 10 / wanted.line_length / needs.character_tenths
  by_height = (block.height - 2 * caption_padding) * 10 / wanted.lines / needs.line_tenths
  min(by_width, by_height)
}

// The rows that show once `speech` has been said. Older ones roll off the top, as live captions do.
pub fn rows(speech: Str, block: Extent, wanted: Needs) -> List<Text> {
  // No row is below the bottom of the block.
  claim if block.holds(wanted.least(:captions)) {
    result.size * text_size(block, wanted) * needs.line_tenths
      <= (block.height - 2 * caption_padding) * 10
  }

  (columns, row_count) = room_for_text(block, wanted)
  wrapped = wrap(speech, columns)
  wrapped[max(wrapped.size - row_count, 0)..]
}

// How many characters fit across the block, and how many rows down.
fn room_for_text(block: Extent, wanted: Needs) -> (Int, Int) {
  // However the text grows, she keeps her lines and their length.
  claim if block.holds(wanted.least(:captions)) {
    result.0 >= wanted.line_length and result.1 >= wanted.lines
  }

  size = text_size(block, wanted)
  columns = (block.width - 2 * caption_padding) * 10 / (size * needs.character_tenths)
  row_count = (block.height - 2 * caption_padding) * 10 / (size * needs.line_tenths)
  (columns, row_count)
}

fn wrap(speech: Str, columns: Int) -> List<Text> {
  var wrapped = List<Text>(), row = ""
  for word in speech.words() {
    if not row.is_empty() and row.char_count() + 1 + word.char_count() > columns {
      wrapped.push(replace(edit row, ""))
    }

    row.add(if row.is_empty() { word } else { " {word}" })
  }

  if not row.is_empty() { wrapped.push(row) }
  wrapped
}
