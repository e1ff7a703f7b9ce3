// The screen on which she finishes the guide and takes it away.
import browser
import icons { Icon }
import widgets/toasts
import ../guide/exports
import ../guide/guide { Guide }
import ../rules/profile { Device }
import ../state/workspace
import ./sheet { Sheet }

pub view Share() {
  live written = guide.write(workspace.current)

  <div class="workbench sharing">
    <aside aria-label="Guide options"><Details/><Exports written={@written}/></aside>
    <Sheet written={@written}/>
  </div>
}

view Details() {
  <section class="panel">
    <h2>"Make it yours"</h2>
    <label>
      "Your name"
      <input
        autocomplete="name"
        value={workspace.current.name}
        on.input={workspace.type_name(value)}
        on.change={workspace.end_stream()}
      />
    </label>
    <label>
      "A note for hosts"
      <textarea
        placeholder="I use ASL. Please talk to me, and not to the interpreter."
        value={workspace.current.note}
        on.input={workspace.type_note(value)}
        on.change={workspace.end_stream()}
      ></textarea>
    </label>
    <fieldset class="included">
      <legend>"Screens to include"</legend>
      for device in Device.all {
        <label>
          <input
            type="checkbox"
            checked={not workspace.current.left_out.has(device)}
            on.change={workspace.include(device, checked)}
          />
          {device.label}
        </label>
      }
    </fieldset>
  </section>
}

view Exports(written: Guide) {
  fn download() {
    Files.download(File([exports.web_page(written)], "meeting-setup-guide.html"))
  }

  action copy_text() {
    skip if running

    if await Clipboard.write(exports.plain_text(written)) {
      toasts.show("Copied. Paste it into the invitation.", kind: :success)
    } else {
      toasts.show("This browser wouldn't copy it. Download the guide instead.", kind: :error)
    }
  }

  <section class="panel">
    <h2>"Send it to your hosts"</h2>
    if written.setups.is_empty() {
      <p class="hint">"With no screens included, the guide has no diagrams."</p>
    }
    <button type="button" class="primary" on.click={download()}>
      <Icon name={icons.download}/>"Download the guide"
    </button>
    <button type="button" on.click={copy_text()}>
      <Icon name={icons.clipboard}/>"Copy as text"
    </button>
    <button type="button" on.click={Window.print()}>
      <Icon name={icons.printer}/>"Print or save as PDF"
    </button>
  </section>
}
