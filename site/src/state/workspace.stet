// Her profile, and which of her screens she's working on.
import ../rules/profile { Device, Profile }

pub var device = Device.laptop
pub var current = Profile {}

pub live plan = @current.plan(@device)
pub live wanted = @current.needs

pub fn choose_device(chosen: Device) { @device = chosen }
