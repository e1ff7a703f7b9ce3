// Her profile, and which of her screens she's working on.
import ../rules/arrangement { Arrangement, ScreenSide }
import ../rules/needs { Priorities, Setting }
import ../rules/profile { Device, Profile }
import ../rules/starters { Starter }

pub var device = Device.laptop
pub var current = Profile {}

pub live plan = @current.plan(@device)
pub live screen = @plan.screen()
pub live wanted = @current.needs

pub fn choose_device(chosen: Device) { @device = chosen }

pub fn set_need(setting: Setting, value: Int) { change(it => it.needs.set(setting, value)) }

pub fn set_priorities(order: Priorities) { change(it => it.needs.priorities = order) }

pub fn start_from(starter: Starter) { set_plan(starter.arrange(@screen, @wanted)) }

pub fn resize(width: ScreenSide, height: ScreenSide) { set_plan(@plan.resized(width, height)) }

pub fn set_plan(changed: Arrangement) { change(it => it.plan(@device) = changed) }

fn change(make_change: fn(edit Profile)) {
  var changed = @current
  make_change(edit changed)
  @current = changed
}
