// The meeting's window, drawn to scale or at actual size.
import icons { Icon }
import ../rules/captions
import ../rules/cast
import ../rules/geometry { Extent, Rect }
import ../rules/layout { Layout, Signer }
import ../rules/needs { Needs }
import ../rules/poses
import ../rules/seating { Face, Seating }
import ./figures { Portrait, SignerFigure, SigningOutline }
import ./slides { Slide }

pub view Stage(
  shown: Layout,
  screen: Extent,
  wanted: Needs,
  speech: Str,
  children: view(),
  slide: Int = 1,
  clock: F64 = 0.0,
) {
  <div class="window" style.--width={screen.width} style.--height={screen.height}>
    <div class="stage" role="group" aria-label="Meeting screen">
      if shown.content.slides is some(rect) {
        <Placed rect={rect} class="tile slides"><Slide number={slide}/></Placed>
      }
      for at, face in shown.seating.faces { <PersonTile face={face} is_speaker={at == 0}/> }
      if shown.seating.counter is some(rect) {
        <Lettered rect={rect} text_size={30} class="tile counter">
          <text x="50%" y="50%">"+{shown.seating.overflow.size}"</text>
        </Lettered>
      }

      // These come last, so that a tile that's sliding to a new place passes under them.
      if shown.partner is some(partner) {
        <InterpreterTile signer={partner} is_active={false} wanted={wanted}/>
      }
      <InterpreterTile signer={shown.signer} is_active wanted={wanted} clock={clock}/>
      <CaptionsTile rect={shown.captions} speech={speech} wanted={wanted}/>
      children()
    </div>
    <HeadCount seated={shown.seating}/>
  </div>
}

// A box at a place on the stage, which is given in the meeting's own pixels.
pub view Placed(rect: Rect, children: view(), ...div) {
  <div
    class="placed"
    style.--x={rect.x}
    style.--y={rect.y}
    style.--w={rect.width}
    style.--h={rect.height}
    ...
  >
    children()
  </div>
}

// The name comes before the figure, so that it can't hide a hand.
view InterpreterTile(signer: Signer, is_active: Bool, wanted: Needs, clock: F64 = 0.0) {
  live arms = if is_active { poses.signing(clock, wanted) } else { (poses.resting, poses.resting) }

  if signer.picture != signer.rect { <Placed rect={signer.rect} class="quiet-margin"></Placed> }
  <Placed
    rect={signer.picture}
    class={if is_active { "tile signer active" } else { "tile signer partner" }}
  >
    <SigningOutline wanted={wanted}/>
    <span class="name">
      "{signer.interpreter.label} · {if is_active { "signing" } else { "watching" }}"
    </span>
    <SignerFigure interpreter={signer.interpreter} arms={@arms} wanted={wanted}/>
  </Placed>
}

view CaptionsTile(rect: Rect, speech: Str, wanted: Needs) {
  live size = captions.text_size(rect.extent(), wanted)
  live row_height = F64(@size * needs.line_tenths) / 10.0

  <Lettered rect={rect} text_size={@size} class="tile captions">
    for at, row in captions.rows(speech, rect.extent(), wanted) key at {
      <text x="16" y={F64(needs.caption_padding) + (F64(at) + 0.5) * @row_height}>{row}</text>
    }
  </Lettered>
}

// A tile whose text is always to scale. Outside an SVG, a browser's minimum font size would enlarge
// the text and not the tile, which would cut it off.
view Lettered(rect: Rect, text_size: Int, children: view(), ...div) {
  <Placed rect={rect} ...>
    <svg viewBox="0 0 {rect.width} {rect.height}" font-size={text_size}>children()</svg>
  </Placed>
}

view PersonTile(face: Face, is_speaker: Bool) {
  <Placed
    rect={face.rect}
    class="tile person"
    class.speaking={is_speaker}
    style.background-color={figures.wall_color(face.person)}
  >
    <Portrait person={face.person} is_talking={is_speaker}/>
    <span class="name">{cast.name(face.person)}</span>
  </Placed>
}

// This is outside the stage, so the count shows even when there's no room for a gallery.
view HeadCount(seated: Seating) {
  <p class="head-count">
    <Icon name={icons.users}/>
    <span>"{seated.faces.size} shown"</span>
    if not seated.overflow.is_empty() {
      <strong>"+{seated.overflow.size} more"</strong>
      <span class="who">{seated.overflow.map(cast.name).join(", ")}</span>
    }
  </p>
}
