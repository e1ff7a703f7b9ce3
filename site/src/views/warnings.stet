// The warnings that Arrange and Rehearse both give.
import icons { Icon }
import ../rules/geometry { Extent }
import ../rules/limits { Limit }
import ../state/workspace

// `speaker` is the size of the tile that was judged. The children show while there's no warning.
pub view Warnings(
  kinds: List<Limit>,
  speaker: Extent?,
  children: view(),
  is_gallery_full: Bool = false,
  ...div,
) {
  <div class="warnings" ...>
    if kinds.is_empty() { children() }
    for kind in kinds {
      least = workspace.wanted.least(if kind == :no_slides { :slides } else { :speaker })
      <p class="limit">
        <Icon name={icons.triangle_alert}/><b>{kind.label}</b>
        <span class="hint">
          if kind == :small_speaker and speaker is some(tile) {
            crowd = if is_gallery_full { " with the gallery full" } else { "" }
            "They're {tile.width} px wide and {tile.height} high{crowd}. "
          } else {
            "There's no room. "
          }
          "Your minimum is {least.label()}."
        </span>
      </p>
    }
  </div>
}
