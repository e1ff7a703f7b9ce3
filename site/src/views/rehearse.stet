// The screen on which a scripted meeting tests her arrangement.
import ../rules/layout { Layout }
import ../rules/script { Script }
import ../rules/surprises { Surprise }
import ../state/rehearsal
import ../state/workspace
import ./actual_size { ActualSizeSwitch, Frame }
import ./devices { DevicePicker }
import ./impossible { Impossible }
import ./needs_panel { PrioritiesPanel }
import ./player { Player }
import ./readings { RightNow, StepByStep }
import ./stage { Stage }

pub view Rehearse() {
  <div class="workbench">
    <div class="bench rehearsing" class.playing={rehearsal.is_playing}>
      <div class="toolbar"><DevicePicker/><ScriptPicker/></div>
      if rehearsal.shown is some(shown) {
        <Picture shown={shown}/>
        <Player/>
      } else {
        <Impossible/>
      }
    </div>
    <aside aria-label="Rehearsal tools">
      if rehearsal.shown is some(shown) {
        // The buttons are first, so that they stay put as warnings come and go.
        <Surprises/>
        <RightNow shown={shown}/>
      }
      <PrioritiesPanel/>
    </aside>
    if rehearsal.shown is not none { <StepByStep/> }
  </div>
}

view Picture(shown: Layout) {
  task find_interpreter {
    run while workspace.is_actual_size
    restart on workspace.device, rehearsal.chosen

    await next_draw()
    actual_size.center_interpreter()
  }

  // The switch is above the stage, whose height it changes.
  <div class="row scale">
    <ActualSizeSwitch/>
    if not workspace.is_actual_size { <p class="hint">"The picture is drawn to scale."</p> }
  </div>
  <Frame>
    // The key keeps tiles from sliding to a new screen or scale.
    <Stage
      key={(workspace.device, workspace.is_actual_size)}
      shown={shown}
      screen={workspace.screen}
      wanted={workspace.wanted}
      speech={rehearsal.speech}
      slide={rehearsal.scene.slide}
      clock={rehearsal.clock}
    ></Stage>
  </Frame>
}

view ScriptPicker() {
  <div class="segmented" role="group" aria-label="Meeting">
    for choice in Script.all {
      <button
        type="button"
        aria-pressed={choice == rehearsal.chosen}
        on.click={rehearsal.choose(choice)}
      >
        {choice.label}
      </button>
    }
  </div>
}

view Surprises() {
  live now = rehearsal.scene.now

  <section class="panel">
    <header>
      <h2>"Go off script"</h2><span class="hint">"Lasts until the step changes"</span>
    </header>
    <div class="surprises">
      for surprise in Surprise.all {
        <button
          type="button"
          class="small"
          disabled={surprise.cue(@now) is none}
          on.click={rehearsal.spring(surprise)}
        >
          {surprise.label(@now)}
        </button>
      }
    </div>
  </section>
}
