// Where a rehearsal has got to.
import ../rules/layout
import ../rules/script { Cue, Script }
import ../rules/surprises { Surprise }
import ./workspace

const scene_seconds = 5.0

pub var chosen = Script.check_in
pub var step = 0
pub var is_playing = false
var seconds_in = 0.0
var improvised: List<Cue> = []

// How long it has played in all, which keeps the signer's hands from jumping between scenes.
pub var clock = 0.0

pub live scenes = @chosen.scenes()
pub live scene = @scenes[@step].followed_by(@improvised)
pub live shown = layout.lay_out(workspace.plan, workspace.wanted, @scene.now)
pub live speech = @scene.speech(if @is_playing { @seconds_in } else { none })
pub live progress = min(@seconds_in / scene_seconds, 1.0)
pub live is_off_script = not @improvised.is_empty()
pub live is_last_step = @step == @scenes.size - 1
pub live has_ended = @is_last_step and @seconds_in >= scene_seconds

pub fn choose(next: Script) {
  if next == @chosen { return }

  go_to(0)
  @chosen = next
}

pub fn go_to(next: Int) { (@step, @seconds_in, @improvised) = (next, 0.0, []) }

// This pauses, since the next step would sweep the surprise away.
pub fn spring(surprise: Surprise) {
  cue = surprise.cue(@scene.now) else return
  pause()
  @improvised.push(cue)
  @seconds_in = 0.0
}

pub fn play() {
  if @has_ended { go_to(0) }
  @is_playing = true
}

pub fn pause() { @is_playing = false }

pub fn advance(seconds: F64) {
  @clock += seconds
  @seconds_in += seconds
  if @has_ended { pause() } else if @seconds_in >= scene_seconds { go_to(@step + 1) }
}
