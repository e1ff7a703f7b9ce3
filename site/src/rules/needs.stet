// What one person needs from any meeting, and the smallest blocks that give it to her.
import json { Json }
import ./anchors { Minimums }
import ./blocks { Block }
import ./geometry { Extent }

// A signer is measured from the waist to the crown, and across the shoulders. These are rough
// figures for an adult, which turn centimeters of signing space into pixels.
pub const body_height_cm = 80
pub const shoulders_cm = 44

pub const caption_padding = 10

// A generous width for a character of a caption, and a line's height, in tenths of the text's size.
pub const character_tenths = 6
pub const line_tenths = 13

pub table Setting | label: Str                    | unit: Str | least: Int | most: Int | step: Int {
  signer_height   | "Signer's height"             | "px"      | 120        | 520       | 10
  side_room       | "Room beside each shoulder"   | "cm"      | 10         | 45        | 1
  head_room       | "Room above the head"         | "cm"      | 0          | 30        | 1
  quiet_margin    | "Quiet margin"                | "px"      | 0          | 40        | 2
  text_size       | "Text size"                   | "px"      | 14         | 56        | 1
  lines           | "Lines"                       | ""        | 1          | 5         | 1
  line_length     | "Characters in a line"        | ""        | 20         | 64        | 1
  slides_width    | "Slides: minimum width"       | "px"      | 240        | 1280      | 20
  speaker_width   | "Speaker: minimum width"      | "px"      | 120        | 640       | 10
  face_width      | "Gallery: minimum face width" | "px"      | 80         | 320       | 10
}

// The margin is only a comfort. No block's minimum depends on it, so giving it up mends nothing.
pub const minimum_settings: List<Setting> = Setting.all.filter(setting => setting != :quiet_margin)

pub fn Setting.allows(self, value: Int) -> Bool { @least <= value <= @most }

pub fn Setting.show(self, value: Int) -> Text { "{value} {@unit}".trim() }

// The blocks that aren't anchors, with the one that chooses its place first at the front.
pub type Priorities = List<Block>
  where it.size == 3 and it.has(:slides) and it.has(:speaker) and it.has(:gallery)

pub data Needs {
  signer_height: Int = 240,
  side_room: Int = 28,
  head_room: Int = 10,
  quiet_margin: Int = 0,
  text_size: Int = 26,
  lines: Int = 2,
  line_length: Int = 32,
  slides_width: Int = 480,
  speaker_width: Int = 200,
  face_width: Int = 120,
  priorities: Priorities = [:slides, :speaker, :gallery],
}
  where Setting.signer_height.allows(signer_height)
    and Setting.side_room.allows(side_room)
    and Setting.head_room.allows(head_room)
    and Setting.quiet_margin.allows(quiet_margin)
    and Setting.text_size.allows(text_size)
    and Setting.lines.allows(lines)
    and Setting.line_length.allows(line_length)
    and Setting.slides_width.allows(slides_width)
    and Setting.speaker_width.allows(speaker_width)
    and Setting.face_width.allows(face_width)

pub Needs is Json

pub fn Needs.get(self, setting: Setting) -> Int {
  match setting {
    :signer_height => @signer_height
    :side_room => @side_room
    :head_room => @head_room
    :quiet_margin => @quiet_margin
    :text_size => @text_size
    :lines => @lines
    :line_length => @line_length
    :slides_width => @slides_width
    :speaker_width => @speaker_width
    :face_width => @face_width
  }
}

pub fn Needs.set(edit self, setting: Setting, value: Int) {
  require setting.allows(value)
  claim every other: Setting {
    @get(other) == if other == setting { value } else { old @get(other) }
  }

  match setting {
    :signer_height => @signer_height = value
    :side_room => @side_room = value
    :head_room => @head_room = value
    :quiet_margin => @quiet_margin = value
    :text_size => @text_size = value
    :lines => @lines = value
    :line_length => @line_length = value
    :slides_width => @slides_width = value
    :speaker_width => @speaker_width = value
    :face_width => @face_width = value
  }
}

pub fn Needs.signing_width_cm(self) -> Int { shoulders_cm + 2 * @side_room }
pub fn Needs.signing_height_cm(self) -> Int { body_height_cm + @head_room }

// The smallest that a block may be. For the gallery, that's one face.
pub fn Needs.least(self, block: Block) -> Extent {
  // Every claim about a minimum rests on this. Too little would crop hands or words, and too much
  // would call a screen impossible that isn't.
  claim match block {
    :interpreter | :partner => rounds_up(result.width, (44 + 2 * @side_room) * @signer_height, 80)
      and rounds_up(result.height, (80 + @head_room) * @signer_height, 80)
    :captions => rounds_up(result.width - 20, @line_length * @text_size * 6, 10)
      and rounds_up(result.height - 20, @lines * @text_size * 13, 10)
    :slides => result.width == @slides_width and rounds_up(result.height, @slides_width * 9, 16)
    :speaker => result.width == @speaker_width and rounds_up(result.height, @speaker_width * 3, 4)
    :gallery => result.width == @face_width and rounds_up(result.height, @face_width * 3, 4)
  }

  match block {
    :interpreter | :partner => @least_interpreter()
    :captions => Extent {
      width: (@line_length * @text_size * character_tenths).ceil_div(10) + 2 * caption_padding,
      height: (@lines * @text_size * line_tenths).ceil_div(10) + 2 * caption_padding,
    }
    :slides => Extent { width: @slides_width, height: (@slides_width * 9).ceil_div(16) }
    :speaker => Extent { width: @speaker_width, height: (@speaker_width * 3).ceil_div(4) }
    :gallery => Extent { width: @face_width, height: (@face_width * 3).ceil_div(4) }
  }
}

// `pixels` is the fraction, rounded up to a whole number.
spec fn rounds_up(pixels: Int, numerator: Int, denominator: Int) -> Bool {
  (pixels - 1) * denominator < numerator <= pixels * denominator
}

fn Needs.least_interpreter(self) -> Extent {
  // With the signer at full height, rounding takes nothing from the room for their hands.
  claim result.width * body_height_cm >= (shoulders_cm + 2 * @side_room) * @signer_height
  claim result.height * body_height_cm >= (body_height_cm + @head_room) * @signer_height

  Extent {
    width: (@signing_width_cm() * @signer_height).ceil_div(body_height_cm),
    height: (@signing_height_cm() * @signer_height).ceil_div(body_height_cm),
  }
}

pub fn Needs.minimums(self) -> Minimums {
  claim result.interpreter == @least(:interpreter) and result.captions == @least(:captions)

  Minimums { interpreter: @least(:interpreter), captions: @least(:captions) }
}
