// Everything that she has chosen, which is what gets saved.
import json { Json }
import ./arrangement { Arrangement }
import ./geometry { Extent }
import ./needs { Needs }
import ./starters

pub table Device | label: Str | width: Int | height: Int {
  laptop         | "Laptop"   | 1280       | 720
  monitor        | "Monitor"  | 1920       | 1080
  tablet         | "Tablet"   | 820        | 1100
  phone          | "Phone"    | 390        | 780
}

pub Device is Json

pub data Profile {
  needs: Needs = Needs {},
  laptop: Arrangement = first_plan(:laptop),
  monitor: Arrangement = first_plan(:monitor),
  tablet: Arrangement = first_plan(:tablet),
  phone: Arrangement = first_plan(:phone),
  // These three are for the guide.
  name: Text = "",
  note: Text = "",
  left_out: List<Device> = [],
}

pub Profile is Json

fn first_plan(device: Device) -> Arrangement {
  starters.at_left(Extent { width: device.width, height: device.height }, Needs {})
}

pub fn Profile.plan(self, device: Device) -> edit Arrangement {
  match device {
    :laptop => @laptop
    :monitor => @monitor
    :tablet => @tablet
    :phone => @phone
  }
}
