// The controls that play a rehearsal. It only runs while they're showing.
import icons { Icon }
import ../state/rehearsal

pub view Player() {
  task run_frames {
    run while rehearsal.is_playing

    var last_frame = await Window.next_frame()
    loop {
      now = await Window.next_frame()

      // A hidden tab gets no frames, and shouldn't skip ahead when it's shown again.
      rehearsal.advance(min(now - last_frame, 250.0) / 1000.0)
      last_frame = now
    }
  }

  <section class="panel player" aria-label="Playback">
    <PlayButton/>
    <p role="status">
      <small>
        "Step {rehearsal.step + 1} of {rehearsal.scenes.size} "
        if rehearsal.is_off_script { "(off script) " }
      </small>
      <b>{rehearsal.scene.title()}</b>
    </p>
    <button
      type="button"
      class="icon"
      aria-label="Previous step"
      disabled={rehearsal.step == 0}
      on.click={rehearsal.go_to(rehearsal.step - 1)}
    >
      <Icon name={icons.chevron_left}/>
    </button>
    <button
      type="button"
      class="icon"
      aria-label="Next step"
      disabled={rehearsal.is_last_step}
      on.click={rehearsal.go_to(rehearsal.step + 1)}
    >
      <Icon name={icons.chevron_right}/>
    </button>
    <Timeline/>
  </section>
}

view PlayButton() {
  <button
    type="button"
    class="primary"
    on.click={if rehearsal.is_playing { rehearsal.pause() } else { rehearsal.play() }}
  >
    if rehearsal.is_playing {
      <Icon name={icons.pause}/>"Pause"
    } else if rehearsal.has_ended {
      <Icon name={icons.rotate_ccw}/>"Replay"
    } else {
      <Icon name={icons.play}/>"Play"
    }
  </button>
}

view Timeline() {
  <div class="timeline">
    for at, scene in rehearsal.scenes key at {
      <button
        type="button"
        class="plain"
        aria-label="Step {at + 1}"
        aria-current={if at == rehearsal.step { "step" } else { "false" }}
        data-tip={scene.title()}
        style.--played={
          if at < rehearsal.step {
            1.0
          } else if at == rehearsal.step {
            rehearsal.progress
          } else {
            0.0
          }
        }
        on.click={rehearsal.go_to(at)}
      >
        match scene.event {
          :join(_) => <Icon name={icons.user_plus}/>
          :leave(_) => <Icon name={icons.user_minus}/>
          :speak(_) => <Icon name={icons.message_circle}/>
          :share => <Icon name={icons.screen_share}/>
          :stop_sharing => <Icon name={icons.screen_share_off}/>
          :advance_handover => <Icon name={icons.hand}/>
        }
      </button>
    }
  </div>
}
