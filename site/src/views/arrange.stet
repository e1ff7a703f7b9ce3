// The screen on which she arranges the blocks.
import icons { Icon }
import ../rules/layout { Layout }
import ../rules/limits
import ../rules/notes
import ../rules/situation { Situation }
import ../rules/starters { Starter }
import ../state/editor
import ../state/workspace
import ./actual_size { ActualSizeSwitch, Frame }
import ./devices { DevicePicker }
import ./fields { BlockFields, ScreenFields }
import ./handles { Handles }
import ./impossible { Impossible }
import ./needs_panel { NeedsPanel }
import ./stage { Stage }
import ./verdict { Finding, Verdict }
import ./warnings { Warnings }

const sample_speech = "Priya: Captions appear here, and nothing may cover them."

pub view Arrange() {
  // The bench keeps its height during a drag. If the page were scrolled, a warning that came or
  // went would otherwise move the stage under her pointer.
  var held_height = 0.0

  <div class="workbench">
    <div
      class="bench arranging"
      style.height={if editor.is_dragging { some("{@held_height}px") } else { none }}
      on.pointerdown={if editor.is_dragging { @held_height = event.height }}
    >
      <div class="toolbar"><DevicePicker/><SituationPicker/></div>
      if editor.preview is some(shown) { <Canvas shown={shown}/> } else { <Verdict/><Impossible/> }
      <div class="toolbar">
        if editor.preview is not none { <Starters/> }
        <ScreenFields/>
      </div>
    </div>
    <aside aria-label="Your needs"><NeedsPanel/></aside>
  </div>
}

view Canvas(shown: Layout) {
  // With this on at actual size, she can judge by eye whether her minimums are large enough.
  var is_at_minimums = false
  live drawn = if @is_at_minimums { shown.at_minimums(workspace.wanted) } else { shown }
  live limits_here = limits.with_full_gallery(shown, editor.showing.is_sharing, workspace.wanted)

  <Frame>
    <Stage
      shown={@drawn}
      screen={workspace.screen}
      wanted={workspace.wanted}
      speech={sample_speech}
    >
      <Handles shown={shown}/>
    </Stage>
  </Frame>
  <div class="panel">
    <section class="judgment" aria-label="Verdict">
      <Verdict/>
      <Warnings
        kinds={@limits_here}
        speaker={limits.speaker_with_full_gallery(shown, workspace.wanted)}
        is_gallery_full
        aria-live="polite"
      ></Warnings>
      <Finding/>
    </section>
    <section class="toolbar" aria-label="Selected block">
      <BlockFields/><Notes shown={shown} has_limits={not @limits_here.is_empty()}/>
    </section>
    <div class="toolbar">
      <HowTo/>
      <div class="row switches">
        <label>
          <input type="checkbox" role="switch" checked={edit @is_at_minimums}/>"Show minimums"
        </label>
        <ActualSizeSwitch/>
      </div>
    </div>
  </div>
}

view SituationPicker() {
  <div class="segmented situations" role="group" aria-label="Situation">
    for choice in Situation.all {
      has_limit = editor.judged.has_limit(choice)
      <button
        type="button"
        aria-pressed={choice == editor.showing}
        aria-describedby={if has_limit { some("has-limit") } else { none }}
        on.click={editor.show(choice)}
      >
        {choice.label}
        if has_limit {
          <span class="limit-mark"><Icon name={icons.triangle_alert}/></span>
        }
      </button>
    }
  </div>
  <span id="has-limit" hidden>"Has a limit"</span>
}

view HowTo() {
  <p class="hint" id="how-to-arrange">
    if editor.showing.is_handover {
      "Drag the second interpreter to where they should appear. The slides and people make way by your priorities."
    } else {
      "Drag a block to move it, or its corners to resize it. The arrow keys move it too, and with Shift they resize it."
    }
    " Enter goes to a block's numbers."
  </p>
}

view Starters() {
  <div class="row starters" role="group" aria-labelledby="starters">
    <span id="starters" class="hint">"Start afresh with the interpreter at the"</span>
    for starter in Starter.all {
      <button type="button" class="small" on.click={workspace.start_from(starter)}>
        {starter.label}
      </button>
    }
  </div>
}

view Notes(shown: Layout, has_limits: Bool) {
  live on_blocks = notes.on_blocks(shown, editor.showing, editor.plan, workspace.wanted)
  live on_margins = notes.on_margins(shown, workspace.wanted)

  <ul class="notes" aria-live="polite">
    if @on_blocks.is_empty() and not has_limits {
      <li class="fine"><Icon name={icons.circle_check}/>"Everything fits as you drew it."</li>
    }
    for note in @on_blocks + @on_margins { <li><Icon name={icons.info}/>{note}</li> }
  </ul>
}
