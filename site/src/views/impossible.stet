// What's shown in place of the stage when her minimums can't be met.
import icons { Icon }
import ../rules/conflict
import ../state/workspace

pub view Impossible() {
  live remedies = conflict.remedies(workspace.screen, workspace.wanted)

  <section class="impossible">
    <ToScale/>
    <div class="stack">
      <div role="alert">
        <h2><Icon name={icons.triangle_alert}/>"No layout fits this screen"</h2>
        <p>{conflict.reason(workspace.screen, workspace.wanted)}</p>
      </div>
      if @remedies.is_empty() {
        <p class="hint">"No single change would make it fit. Try a larger screen."</p>
      } else {
        <p class="hint">
          "You can keep your minimums and use a larger screen. Or any one of these changes would fit, and would apply to all your screens:"
        </p>
      }
      for remedy in @remedies {
        <button type="button" on.click={workspace.set_need(remedy.setting, remedy.value)}>
          {remedy.label()}
        </button>
      }
    </div>
  </section>
}

// Her minimums laid over the screen, to show by how much they miss.
view ToScale() {
  live screen = workspace.screen
  live signer = workspace.wanted.least(:interpreter)
  live text = workspace.wanted.least(:captions)
  live partner = if @screen.is_tall() {
    @signer.at(0, @signer.height)
  } else {
    @signer.at(@signer.width, 0)
  }

  live captions = @text.at(0, @partner.bottom())
  live width = max(@screen.width, max(@partner.right(), @captions.right()))
  live height = max(@screen.height, @captions.bottom())

  <svg
    viewBox="-10 -10 {@width + 20} {@height + 20}"
    aria-hidden="true"
    text-anchor="middle"
    dominant-baseline="central"
    font-size={@signer.width / 8}
  >
    <rect class="screen" width={@screen.width} height={@screen.height} rx="12"/>
    for at, rect in [@signer.at(0, 0), @partner, @captions] key at {
      <rect
        class="needed"
        class.spills={not rect.is_on(@screen)}
        x={rect.x}
        y={rect.y}
        width={rect.width}
        height={rect.height}
        rx="12"
      />
      <text x={rect.x + rect.width / 2} y={rect.y + rect.height / 2}>
        if at < 2 { "Interpreter" } else { "Captions" }
      </text>
    }
  </svg>
}
