// The guide as a web page that stands alone, and as plain text.
import markup
import ../rules/geometry { Extent }
import ./diagram { Area, Diagram }
import ./guide { Guide, Section, Setup }

// The markup here follows views/sheet.stet, so that the two can share their styles.
const block_styles: Str = embed "../../styles/blocks.css"
const sheet_styles: Str = embed "../../styles/sheet.css"

// Nothing of hers is in this part. All that is goes through Html, which escapes it.
const preamble: Text = """
  <!doctype html>
  <html lang="en">
  <meta charset="utf-8">
  <meta name="viewport" content="width=device-width, initial-scale=1">
  <style>{block_styles}{sheet_styles}body \{ max-width: 60rem; margin: 1.5rem auto; }</style>
  """

pub fn web_page(written: Guide) -> Text { "{preamble}\n{guide_html(written).text()}\n" }

fn guide_html(written: Guide) -> Html {
  note: Html = if written.note.is_empty() { "" } else { "<p class='note'>{written.note}</p>" }
  """
    <title>{written.title}</title>
    <main class="guide">
    <h2>{written.title}</h2>{note}
    <div class="advice">{written.sections.map(section_html)}</div>
    {written.setups.map(setup_html)}
    </main>
    """
}

fn section_html(section: Section) -> Html {
  "<section><h3>{section.heading}</h3><ul>{section.points.map(point_html)}</ul></section>"
}

fn point_html(point: Text) -> Html { "<li>{point}</li>" }

fn setup_html(setup: Setup) -> Html {
  shape: Literal = if setup.screen.is_tall() { "diagrams tall" } else { "diagrams" }
  figures = setup.diagrams.map(drawing => figure_html(drawing, setup.screen))
  """
    <section class="setup">
    <h3>{setup.heading}
    <span class="verdict verdict-{setup.verdict.name}">{setup.verdict.label}</span></h3>
    <p>{setup.advice}</p>
    <div class="{shape}">{figures}</div>
    </section>
    """
}

fn figure_html(drawing: Diagram, screen: Extent) -> Html {
  """
    <figure>
    <svg viewBox="0 0 {screen.width} {screen.height}" role="img" aria-label="{drawing.description}">
    {drawing.areas.map(area_html)}
    </svg>
    <figcaption><b>{drawing.title}.</b> {drawing.remark}</figcaption>
    </figure>
    """
}

fn area_html(area: Area) -> Html {
  rect = area.rect
  (x, y) = (rect.center_x(), rect.center_y())
  """
    <g class="block-{area.block.name}" font-size="{area.font_size}">
    <rect x="{rect.x}" y="{rect.y}" width="{rect.width}" height="{rect.height}" rx="12"></rect>
    <text x="{x}" y="{y}" dy="-0.2em" font-weight="700">{area.block.label}</text>
    <text x="{x}" y="{y}" dy="0.95em">{rect.extent().label()}</text>
    </g>
    """
}

// For a calendar invitation or a chat message, where the diagrams have to be words.
pub fn plain_text(written: Guide) -> Text {
  var paragraphs: List<Text> = [written.title]
  if not written.note.is_empty() { paragraphs.push(written.note) }
  for section in written.sections { paragraphs.push(bulleted(section.heading, section.points)) }
  for setup in written.setups {
    points = setup.diagrams.map(it => "{it.title}. {it.description} {it.remark}")
    paragraphs.push(bulleted("{setup.heading}: {setup.verdict.label}\n{setup.advice}", points))
  }

  paragraphs.join("\n\n")
}

fn bulleted(heading: Str, points: [Text]) -> Text {
  heading + points.map(point => "\n- {point}").join("")
}
