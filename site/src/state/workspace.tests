import test_tabs { BrowserTab, css, open_blank_tab, open_tab }
import ../helpers { place_of }
import ../rules/geometry { Rect }

with test_tabs

test "her needs and arrangements outlast a reload" {
  tab = open_tab("/")
  tab.click("Right")
  tab.type("Room above the head", "20")
  tab.reload()
  expect tab.value("Room above the head") == "20"
  expect place_of(tab, ".signer.active") == Rect(830, 300, 450, 420)
}

test "Undo goes back to the screen that changed, and a click that changed nothing isn't a step" {
  tab = open_tab("/")
  tab.click("Right")
  tab.click("Right")
  tab.click("Monitor")
  tab.press("ctrl+z")
  expect place_of(tab, ".signer.active") == Rect(0, 300, 450, 420) and tab.is_disabled("Undo")
  tab.click("Redo")
  expect place_of(tab, ".signer.active") == Rect(830, 300, 450, 420) and tab.is_disabled("Redo")
}

test "one pull of a slider is one step" {
  tab = open_tab("/")
  width = tab.bounding_box("Text size").width
  for end in [width - 1.0, 1.0] {
    tab.point_at("Text size", width / 2.0, 12.0)
    tab.pointer_down()
    tab.point_at("Text size", end, 12.0)
    tab.pointer_up()
  }

  expect tab.value("Text size") == "14"
  tab.click("Undo")
  expect tab.value("Text size") == "56"
  tab.click("Undo")
  expect tab.value("Text size") == "26"
}

test "two tabs keep each other's changes, and Undo can't erase the other's" {
  (first, second) = (open_tab("/"), open_tab("/"))
  first.type("Text size", "30")
  second.type("Lines", "3")
  expect first.value("Lines") == "3" and second.value("Text size") == "30"
  expect first.is_disabled("Undo")
}

const unreadable = `{"needs": {"line_length": 0}}`

fn has_notice(tab: BrowserTab) -> Bool {
  tab.is_visible(
    "Your saved profile couldn't be read, and your next change replaces it. These needs and layouts may not be yours."
  )
}

test "she's told of a save that can't be read, on every tab, until she replaces it" {
  tab = open_tab("/")
  expect not has_notice(tab)
  area = each(test_tabs.TabStorageArea.unsent, test_tabs.TabStorageArea.local)
  tab.store(area, "sightline", unreadable)
  for _ in 0..2 {
    tab.reload()
    for part in ["Rehearse", "Share", "Arrange"] {
      tab.click(part)
      expect has_notice(tab)
    }

    expect tab.value("Characters in a line") == "32" and tab.stored(area, "sightline") == unreadable
  }

  tab.type("Lines", "3")
  expect not has_notice(tab)
  tab.reload()
  expect tab.value("Lines") == "3" and not has_notice(tab)
}

test "she's told just when her newest save can't be read, and only a change touches it" {
  readable = `{"needs": {"text_size": 30}}`
  broken: List<Text?> = [unreadable, "", `{"needs": {"text_si`, `{"left_out": ["watch"]}`]
  saves: List<Text?> = [none, readable]
  (latest, older) = ((saves + broken)[each(0..6)], (saves + broken)[each(0..3)])
  tab = open_tab("/")
  tab.store(:unsent, "sightline", latest)
  tab.store(:local, "sightline", older)
  tab.reload()
  is_lost = broken.has(if latest is none { older } else { latest })
  expect has_notice(tab) == is_lost

  // None of these changes her profile.
  for button in ["Monitor", "Handover", "Show minimums", "Rehearse", "Add a person", "Share"] {
    tab.click(button)
  }

  tab.press("ctrl+z")
  expect has_notice(tab) == is_lost
  expect tab.stored(:unsent, "sightline") == latest and tab.stored(:local, "sightline") == older
  tab.type("Your name", "Ada")
  expect not has_notice(tab)
  tab.click("Undo")
  tab.reload()
  expect not has_notice(tab)
}

test "the notice follows what another tab saves" {
  (first, second) = (open_tab("/"), open_tab("/"))
  first.type("Lines", "3")
  first.store(:unsent, "sightline", unreadable)
  expect has_notice(first) and has_notice(second) and first.value("Lines") == "3"
  second.type("Lines", "4")
  expect not has_notice(first) and first.value("Lines") == "4"
}

test "the notice isn't printed, and moves no slider as it goes" {
  tab = open_tab("/")
  tab.resize(1280, 720)
  tab.store(:unsent, "sightline", unreadable)
  tab.set_printing(true)
  expect not has_notice(tab)
  tab.set_printing(false)
  before = tab.bounding_box("Signer's height")
  expect has_notice(tab)
  tab.type("Signer's height", "250")
  expect not has_notice(tab) and tab.bounding_box("Signer's height") == before

  // Its room goes when she next changes tabs.
  for part in ["Share", "Arrange"] { tab.click(part) }
  expect tab.bounding_box("Signer's height").y < before.y
}

test "a profile from an earlier release is kept, through her next change and its undoing" {
  tab = open_blank_tab()
  tab.store(:local, "sightline", `{"needs": {"text_size": 30}}`)
  tab.visit("/")
  expect tab.value("Text size") == "30"
  tab.type("Lines", "3")
  tab.click("Undo")
  expect tab.value("Text size") == "30" and tab.value("Lines") == "2"
  tab.click("Redo")
  tab.reload()
  expect tab.value("Text size") == "30" and tab.value("Lines") == "3"
}

test "if there's no room to save a change, she's told, and can go on working" {
  tab = open_tab("/")
  tab.set_storage_full(true)
  tab.type("Lines", "3")
  expect tab.value("Lines") == "3"
  expect tab.is_visible("Your changes couldn't be saved on this device.")
}
