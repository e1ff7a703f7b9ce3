import ../generated
import ./arrangement { People }
import ./needs { Setting }
import ./profile { Device, Profile }
import ./situation { Situation }

// The second interpreter is drawn where the speaker sits while slides are shared.
const plan = Arrangement {
  width: 1200,
  height: 700,
  anchors: Anchors {
    interpreter: Rect(0, 300, 400, 400),
    captions: Rect(400, 600, 800, 100),
    partner: Rect(0, 0, 400, 300),
  },
  slides: Rect(400, 100, 800, 500),
  talking: People { speaker: Rect(400, 300, 800, 300), gallery: Rect(0, 0, 1200, 300) },
  sharing: People { speaker: Rect(0, 0, 300, 300), gallery: Rect(400, 0, 800, 100) },
}

fn layout_after(events: [meeting.Event], wanted: Needs = Needs {}) -> Layout {
  lay_out(plan, wanted, meeting.after(events)) else panic("this plan is possible")
}

test "blocks are where she drew them, and slides only while they're shared" {
  expect layout_after([]).content
    == Content { speaker: plan.talking.speaker, gallery: plan.talking.gallery }
  expect layout_after([:share]).content
    == Content { slides: plan.slides, speaker: plan.sharing.speaker, gallery: plan.sharing.gallery }
}

test "the gallery makes way for a handover" {
  layout = layout_after([:advance_handover])
  block = Rect(0, 0, 400, 300)
  expect layout.partner == Signer { interpreter: :theo, rect: block, picture: block }
  expect layout.content.gallery == Rect(400, 0, 800, 300)
}

test "with slides first, a speaker who's displaced joins the gallery" {
  layout = layout_after([:join(3), :speak(2), :share, :advance_handover])
  expect layout.content == Content { slides: plan.slides, gallery: plan.sharing.gallery }
  expect layout.seating.faces.map(face => face.person) == [2, 1, 0, 3]
}

test "with the speaker first, it's the slides that give way" {
  layout = layout_after([:share, :advance_handover], wanted: Needs {
    priorities: [:speaker, :slides, :gallery],
  })

  expect layout.content.speaker == Rect(400, 0, 300, 300)

  // Below the speaker a slide is 533 px wide, and beside it only 500.
  expect layout.content.slides == Rect(400, 300, 800, 300)
}

test "a screen with room for only one interpreter is impossible before any handover" {
  expect lay_out(plan, Needs { signer_height: 500 }, Meeting()) is none
}

test "however she draws and whatever happens, every tile is on the screen and off the others" (
  strokes: List<(Block, Bool, u8, u8, u8, u8)>,
  sliders: List<(Setting, u8)>,
  events: List<meeting.Event>,
) {
  var drawn = copy plan, wanted = Needs {}
  for (block, is_sharing, x, y, width, height) in strokes {
    drawn.draw(block, is_sharing, Rect(Int(x) * 5, Int(y) * 3, Int(width) * 5, Int(height) * 3))
  }

  // Each slider goes at most a third of the way up, which always fits this screen.
  for (setting, amount) in sliders {
    wanted.set(setting, generated.scaled(setting, amount, steps: 3 * 255))
  }

  now = meeting.after(events)
  layout = lay_out(drawn, wanted, now) else panic("this is possible")
  others = [
    layout.signer.rect,
    layout.captions,
    layout.partner?.rect,
    layout.content.slides,
    layout.seating.counter,
  ]
  tiles = others.filter_map(tile => tile) + layout.seating.faces.map(face => face.rect)
  for at, tile in tiles {
    expect tile.is_on(drawn.screen()) and tiles[..at].all(other => other.is_apart_from(tile))
  }
}

test "on a fresh page, just these blocks make way" {
  hers = Profile {}
  var displaced = List<(Device, Situation, Block, Rect?)>()
  for device in [Device.laptop, Device.monitor, Device.tablet] {
    for when in Situation.all {
      shown = lay_out(hers.plan(device), hers.needs, when.sample(0)) else panic("it's possible")
      for block in Block.all.filter(block => when.has(block)) {
        place = shown.place_of(block)
        if place != hers.plan(device).drawn(block, when.is_sharing) {
          displaced.push((device, when, block, place))
        }
      }
    }
  }

  expect displaced == [
    (:laptop, :handover, :gallery, Rect(450, 0, 830, 300)),
    (:laptop, :busiest, :speaker, none),
    (:monitor, :handover, :gallery, Rect(680, 0, 1240, 450)),
    (:monitor, :busiest, :speaker, Rect(680, 0, 680, 170)),
    (:monitor, :busiest, :gallery, Rect(1360, 0, 560, 170)),
    (:tablet, :handover, :speaker, Rect(480, 120, 340, 420)),
    (:tablet, :handover, :gallery, Rect(0, 0, 480, 540)),
    (:tablet, :busiest, :speaker, none),
  ]
}
