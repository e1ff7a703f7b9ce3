// The controls for her minimums and her priorities.
import icons { Icon }
import extra/sortable { Sortable }
import ../rules/blocks { Block }
import ../rules/needs { Setting }
import ../state/workspace
import ./steady { Steady }

pub view NeedsPanel() {
  <section class="panel">
    <ProtectedHeading block={:interpreter}/>
    <Slider setting={:signer_height}/>
    <Slider setting={:side_room}/>
    <Slider setting={:head_room}/>
    <Slider setting={:quiet_margin}/>
  </section>
  <section class="panel">
    <ProtectedHeading block={:captions}/>
    <Slider setting={:text_size}/>
    <Slider setting={:lines}/>
    <Slider setting={:line_length}/>
  </section>
  <PrioritiesPanel/>
}

view ProtectedHeading(block: Block) {
  <header>
    <h2>{block.label}</h2>
    <span class="minimum">
      <Icon name={icons.lock}/>"At least {workspace.wanted.least(block).label()}"
    </span>
  </header>
}

pub view PrioritiesPanel() {
  fn reorder(move: sortable.Move<Block>) {
    var order: List<Block> = workspace.wanted.priorities
    move.apply(edit order, block => block)
    workspace.set_priorities(order)
  }

  <section class="panel">
    <h2>"What matters next"</h2>
    <p class="hint">"When space runs short, the top one gets first pick. Drag to reorder."</p>
    <Sortable
      class="priorities"
      items={workspace.wanted.priorities}
      id={block => block}
      name={block => block.label}
      label="Priorities"
      by_handle_only
      on.move={reorder(value)}
    >
      view row(block) {
        <Slider setting={width_setting(block)} class="block-{block.name}"/>
      }
    </Sortable>
  </section>
}

table width_setting(block: Block) -> Setting {
  :slides  => :slides_width
  :speaker => :speaker_width
  else     => :face_width
}

view Slider(setting: Setting, ...label) {
  live amount = workspace.wanted.get(setting)

  <label class="slider" ...>
    <span>{setting.label}</span>
    <b aria-hidden="true">
      <Steady longest={setting.show(setting.most)}>{setting.show(@amount)}</Steady>
    </b>
    <input
      type="range"
      aria-label={setting.label}
      aria-valuetext={setting.show(@amount)}
      min={setting.least}
      max={setting.most}
      step={setting.step}
      value={@amount}
      on.input={workspace.slide_need(setting, value)}
      on.change={workspace.end_stream()}
    />
  </label>
}
