// Her profile, which is saved at every change, and how she's looking at it.
import storage
import extra/undo
import ../guide/finding { Finding }
import ../rules/arrangement { Arrangement, ScreenSide }
import ../rules/conflict { Remedy }
import ../rules/finder
import ../rules/judgment
import ../rules/needs { Needs, Priorities, Setting }
import ../rules/profile { Device, Profile }
import ../rules/starters { Starter }

// A control that sends a stream of changes. Those that come in a row are undone together.
type Stream = slider(Setting) | name | note

pub var device = Device.laptop
pub var is_actual_size = false
pub var history = undo.History<Profile>.new()
var last_stream: Stream? = none

// What her latest search for a layout found, for as long as that describes what she sees.
pub var latest_finding: Finding? = none
pub var searches = 0

// Only `:unsent` outlasts a crash. Until she changes something, a profile that an earlier release
// kept in the usual area stands in.
live earlier = storage.slot("sightline", Profile {})

live saved =
  storage.slot("sightline", @earlier.value, area: :unsent, on.outside_change: forget_history())

// The earlier release's save only counts while there's no later one.
pub live is_unreadable = @saved.is_unreadable or (@saved.found is none and @earlier.is_unreadable)

pub live current = @saved.value
pub live plan = @current.plan(@device)
pub live screen = @plan.screen()
pub live wanted = @current.needs

pub fn choose_device(chosen: Device) {
  if chosen != @device { drop_finding() }
  @device = chosen
}

pub fn set_actual_size(is_on: Bool) { @is_actual_size = is_on }

pub fn set_need(setting: Setting, value: Int) { change(it => it.needs.set(setting, value)) }

pub fn slide_need(setting: Setting, value: Int) {
  change(it => it.needs.set(setting, value), stream: :slider(setting))
}

pub fn type_name(text: Str) { change(it => it.name = text, stream: :name) }

pub fn type_note(text: Str) { change(it => it.note = text, stream: :note) }

pub fn end_stream() { @last_stream = none }

pub fn set_priorities(order: Priorities) { change(it => it.needs.priorities = order) }

pub fn include(chosen: Device, is_included: Bool) {
  change(it => {
    it.left_out.retain(other => other != chosen)
    if not is_included { it.left_out.push(chosen) }
  })
}

pub fn start_from(starter: Starter) { set_plan(starter.arrange(@screen, @wanted)) }

pub fn resize(width: ScreenSide, height: ScreenSide) { set_plan(@plan.resized(width, height)) }

pub fn set_plan(changed: Arrangement) { change(it => it.plan(@device) = changed) }

pub fn find_layout() {
  if works() { report(finding.already_works) } else { redraw_for(@wanted) }
}

pub fn take_offer(offer: Remedy) {
  var lowered = copy @wanted
  lowered.set(offer.setting, offer.value)
  redraw_for(lowered)
}

// The needs and the drawing change together, as one step of Undo.
fn redraw_for(chosen: Needs) {
  found = finder.find(@plan, chosen) else return
  change(it => {
    it.needs = chosen
    it.plan(@device) = found.plan
  })

  report(finding.of(found, chosen, not works()))
}

fn works() -> Bool { judgment.of(@plan, @wanted).verdict == :works }

fn report(latest: Finding) {
  @latest_finding = latest
  @searches += 1
}

pub fn drop_finding() { @latest_finding = none }

pub fn step_back() {
  var step = copy @current
  if @history.undo(edit step) { restore(step) }
}

pub fn step_forward() {
  var step = copy @current
  if @history.redo(edit step) { restore(step) }
}

// If the step was on another screen, that one comes up, so that she sees what has changed.
fn restore(step: Profile) {
  @device = Device.all.first_where(other => step.plan(other) != @current.plan(other)) else @device
  end_stream()
  drop_finding()
  @saved.set(step)
}

fn change(make_change: fn(edit Profile), stream: Stream? = none) {
  var changed = copy @current
  make_change(edit changed)
  if changed == @current { return }

  if stream is none or stream != @last_stream { @history.record(@current) }
  @last_stream = stream
  drop_finding()
  @saved.set(changed)
}

// Otherwise Undo would erase what another tab has done.
fn forget_history() {
  end_stream()
  drop_finding()
  @history.clear()
}
