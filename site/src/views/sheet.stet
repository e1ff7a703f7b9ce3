// The setup guide, as it's previewed and printed.
import ../guide/diagram { Area, Diagram }
import ../guide/guide { Guide, Setup }
import ../rules/geometry { Extent }

pub view Sheet(written: Guide) {
  <article class="guide">
    <h2>{written.title}</h2>
    if not written.note.is_empty() { <p class="note">{written.note}</p> }
    <div class="advice">
      for section in written.sections {
        <section>
          <h3>{section.heading}</h3>
          <ul>
            for point in section.points { <li>{point}</li> }
          </ul>
        </section>
      }
    </div>
    for setup in written.setups { <SetupSection setup={setup}/> }
  </article>
}

view SetupSection(setup: Setup) {
  <section class="setup">
    <h3>
      "{setup.heading} "
      <span class="verdict verdict-{setup.verdict.name}">{setup.verdict.label}</span>
    </h3>
    <p>{setup.advice}</p>
    <div class="diagrams" class.tall={setup.screen.is_tall()}>
      for drawing in setup.diagrams { <Figure drawing={drawing} screen={setup.screen}/> }
    </div>
  </section>
}

view Figure(drawing: Diagram, screen: Extent) {
  <figure>
    <svg viewBox="0 0 {screen.width} {screen.height}" role="img" aria-label={drawing.description}>
      for area in drawing.areas { <LabeledArea area={area}/> }
    </svg>
    <figcaption><b>"{drawing.title}. "</b>{drawing.remark}</figcaption>
  </figure>
}

view LabeledArea(area: Area) {
  live rect = area.rect

  <g class="block-{area.block.name}" font-size={area.font_size}>
    <rect x={@rect.x} y={@rect.y} width={@rect.width} height={@rect.height} rx="12"/>
    <text x={@rect.center_x()} y={@rect.center_y()} dy="-0.2em" font-weight="700">
      {area.block.label}
    </text>
    <text x={@rect.center_x()} y={@rect.center_y()} dy="0.95em">{@rect.extent().label()}</text>
  </g>
}
