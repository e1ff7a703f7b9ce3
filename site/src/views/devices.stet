// Choosing which screen to work on.
import icons { Icon }
import ../rules/profile { Device }
import ../state/workspace

pub view DevicePicker() {
  <div class="segmented" role="group" aria-label="Screen">
    for device in Device.all {
      <button
        type="button"
        aria-pressed={device == workspace.device}
        on.click={workspace.choose_device(device)}
      >
        match device {
          :laptop => <Icon name={icons.laptop}/>
          :monitor => <Icon name={icons.monitor}/>
          :tablet => <Icon name={icons.tablet}/>
          :phone => <Icon name={icons.smartphone}/>
        }
        {device.label}
      </button>
    }
  </div>
}
