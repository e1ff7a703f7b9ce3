// The figures that a rehearsal gives: for this moment, and for every step.
import icons { Icon }
import extra/data_table { column }
import ../rules/captions
import ../rules/layout { Layout }
import ../rules/limits
import ../rules/report { Reading }
import ../state/rehearsal
import ../state/workspace
import ./steady { Steady }
import ./warnings { Warnings }

const room_for_partner = "There's room for a second interpreter."

pub view RightNow(shown: Layout) {
  live wanted = workspace.wanted

  <section class="panel promises">
    <h2>"Right now"</h2>
    <ul>
      <Promise title="{shown.signer.interpreter.label} is signing at {shown.signer.picture.extent().label()}">
        "Uncovered. Your minimum is {@wanted.least(:interpreter).label()}."
      </Promise>
      <Promise title="Captions are {captions.text_size(shown.captions.extent(), @wanted)} px">
        "Uncovered. Your minimum is {@wanted.text_size} px."
      </Promise>
      if shown.partner is some(partner) {
        <Promise title="Both interpreters are in view">
          <Steady longest={room_for_partner}>
            "{partner.interpreter.label} has {partner.picture.extent().label()}."
          </Steady>
        </Promise>
      } else {
        <Promise title="Ready for a handover">{room_for_partner}</Promise>
      }
      <Promise title="{rehearsal.scene.now.present.size.with_noun("person is", "people are")} here">
        <Steady longest="00 shown, and 00 in the overflow count.">
          "{shown.seating.faces.size} shown, and {shown.seating.overflow.size} in the overflow count."
        </Steady>
      </Promise>
    </ul>
    <Warnings
      kinds={limits.as_drawn(shown, rehearsal.scene.now.is_sharing, @wanted)}
      speaker={shown.seating.speaker()}
    >
      <p class="hint">"No warnings at the moment."</p>
    </Warnings>
  </section>
}

view Promise(title: Str, children: view()) {
  <li><Icon name={icons.circle_check}/><b>{title}</b><span class="hint">children()</span></li>
}

pub view StepByStep() {
  live readings = report.readings(rehearsal.scenes, workspace.plan, workspace.wanted)
  live columns = [
    column("title", "Step", sortable: false),
    column("interpreters", "Interpreters", sortable: false),
    column("caption_size", "Captions", sortable: false, numeric: true),
    column("slide_width", "Slide width", numeric: true),
    column("speaker_width", "Speaker width", numeric: true),
    column("shown", "Shown", numeric: true),
    column("overflow", "Overflow", numeric: true),
  ]
  live table = data_table.table(@readings, reading => "{reading.step}", @columns)

  <section class="report">
    <h2>"The whole meeting"</h2>
    <p><Steady longest={report.longest_summary}>{report.summary(@readings)}</Steady></p>
    <data_table.Table table={@table} label="Steps of the rehearsal">
      view cell(reading, field) { <Cell reading={reading} field={field}/> }
    </data_table.Table>
  </section>
}

view Cell(reading: Reading, field: Str) {
  fn jump() {
    rehearsal.go_to(reading.step)
    Window.scroll_to("top")
  }

  match field {
    "title" => <button
      type="button"
      class="link"
      class.current={reading.step == rehearsal.step}
      on.click={jump()}
    >
      {reading.title}
    </button>
    "interpreters" => "{reading.interpreters}"
    "caption_size" => "{reading.caption_size} px"
    "slide_width" => <Steady longest="No room">
      if reading.slide_width is some(width) {
        "{width} px"
      } else if reading.limits.has(:no_slides) {
        <span class="badge danger">"No room"</span>
      } else {
        "–"
      }
    </Steady>
    "speaker_width" => <Steady longest="Too small 000 px">
      if reading.speaker_width is some(width) {
        if reading.limits.has(:small_speaker) {
          <span class="badge warning">"Too small"</span>" "
        }
        "{width} px"
      } else {
        <span class="badge danger">"Not shown"</span>
      }
    </Steady>
    "shown" => "{reading.shown}"
    else => "{reading.overflow}"
  }
}
