// A labeled plan of one situation on one screen.
import ../rules/blocks { Block }
import ../rules/geometry { Extent, Rect }
import ../rules/layout { Layout }
import ../rules/needs { Needs }
import ../rules/seating
import ../rules/situation { Situation }

pub data Area { key block: Block, rect: Rect, font_size: Int }

// `description` says in words what the areas show.
pub data Diagram { key title: Text, areas: List<Area>, description: Text, remark: Text }

pub fn of(shown: Layout, when: Situation, screen: Extent, wanted: Needs) -> Diagram {
  proved require every block: Block {
    if shown.picture_of(block) is some(rect) { is_visible(rect, screen) }
  }

  areas = Block.all.filter_map(block => {
    rect = try shown.picture_of(block)
    some(Area { block, rect, font_size: font_size(block, rect, screen) })
  })

  places = areas.map(
    area => "{area.block.label}: {position(area.rect, screen)}, {area.rect.extent().label()}."
  )

  Diagram {
    title: when.label,
    areas,
    description: places.join(" "),
    remark: remark(shown, when, wanted),
  }
}

// The label has two lines, the block's name and its size, and shrinks to fit.
fn font_size(block: Block, rect: Rect, screen: Extent) -> Int {
  characters = max(block.label.size, rect.extent().label().char_count())
  min(
    max(screen.width, screen.height) / 28,
    min(rect.width * 3 / (2 * characters), rect.height / 3),
  )
}

fn position(rect: Rect, screen: Extent) -> Text {
  proved require is_visible(rect, screen)
  claim never panics

  row = ["top", "middle", "bottom"][rect.center_y() * 3 / screen.height]
  column = ["left", "center", "right"][rect.center_x() * 3 / screen.width]
  if row == "middle" and column == "center" { "center" } else { "{row} {column}" }
}

fn remark(shown: Layout, when: Situation, wanted: Needs) -> Text {
  var faces = if shown.content.speaker is none { 0 } else { 1 }
  if shown.content.gallery is some(area) { faces += seating.capacity(area, wanted.least(:gallery)) }

  people = if faces == 0 {
    "No room for faces."
  } else {
    "Room for {faces.with_noun("face", "faces")}."
  }

  if when.is_sharing and shown.content.slides is none {
    "No room for slides. {people}"
  } else {
    people
  }
}

spec fn is_visible(rect: Rect, screen: Extent) -> Bool {
  rect.is_on(screen) and rect.width > 0 and rect.height > 0
}
