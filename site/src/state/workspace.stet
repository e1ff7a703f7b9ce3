// Her profile, and which of her screens she's working on.
import ../rules/needs { Priorities, Setting }
import ../rules/profile { Device, Profile }

pub var device = Device.laptop
pub var current = Profile {}

pub live plan = @current.plan(@device)
pub live screen = @plan.screen()
pub live wanted = @current.needs

pub fn choose_device(chosen: Device) { @device = chosen }

pub fn set_need(setting: Setting, value: Int) { change(it => it.needs.set(setting, value)) }

pub fn set_priorities(order: Priorities) { change(it => it.needs.priorities = order) }

fn change(make_change: fn(edit Profile)) {
  var changed = @current
  make_change(edit changed)
  @current = changed
}
