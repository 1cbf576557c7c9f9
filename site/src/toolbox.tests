import test_tabs { css, open_tab }
import ./helpers { FakeSpeaker, attributes, draw, draw_face, draw_speech, listen }
import ./helpers { open_blank_page, parts }
import ./speaker { Speaker }

with test_tabs

test "the mouth can be corrected, and that outlasts more drawing and erasing" {
  tab = open_blank_page()
  draw_face(tab)
  expect tab.is_visible("mouth?") and tab.is_visible("I spy a mouth and eyes.")
  tab.click("Mouth")
  draw(tab, [(295, 325)])
  expect parts(tab) == "eye eye mouth other" and tab.is_visible("mouth ✓")
  expect tab.attribute(css(".tag"), "transform") == "translate(300 352)"
  expect attributes(tab, ".highlights path", "d")[2] == "M300 260L300 260L280 320L320 320"

  draw(tab, [(180, 480), (420, 480)])
  expect parts(tab) == "eye eye mouth other other"
  tab.click("Eraser")
  draw(tab, [(220, 200)])
  expect parts(tab) == "eye mouth other other"
}

test "a tap that misses changes nothing, and the label stays in hand until it's put down" {
  tab = open_blank_page()
  draw_face(tab)
  tab.click("Mouth")
  draw(tab, [(50, 50)])
  expect parts(tab) == "eye eye other mouth" and tab.is_visible("Tap the line that's my mouth.")
  tab.click("Mouth")
  draw(tab, [(300, 100), (300, 140)])
  expect tab.count(css(".stroke")) == 5
}

test "the keyboard can correct a part" {
  tab = open_blank_page()
  draw_face(tab)
  tab.click("Brow")
  tab.press_in("Line 3, other", "enter")
  expect parts(tab) == "eye eye brow mouth" and tab.is_visible("I spy a mouth, eyes and brows.")
}

test "after erasing everything, the crayon is back in hand" {
  tab = open_blank_page()
  draw(tab, [(100, 100)])
  tab.click("Eraser")
  draw(tab, [(100, 100)])
  expect tab.is_disabled("Eraser") and tab.is_visible("I need a mouth to talk with.")
  draw_face(tab)
  expect parts(tab) == "eye eye other mouth"
}

test "the eraser rubs out the brow that's tapped, even if it's picked up during a question"
    with Speaker = FakeSpeaker {} {
  tab = open_tab("/")
  draw_speech(tab, [(100, 100), (250, 100)])
  at_rest = attributes(tab, ".stroke", "d")
  listen(1300ms)
  expect tab.attribute(css(".puppet"), "data-expression") == "question"
  tab.click("Eraser")
  listen(400ms)
  paper = tab.bounding_box(css("#face"))
  brow = tab.bounding_box(css(".stroke[data-motion=left_brow]"))
  tab.point_at(
    css("#face"),
    (brow.x + brow.width / 2.0 - paper.x) * 600.0 / paper.width,
    (brow.y + brow.height / 2.0 - paper.y) * 600.0 / paper.height,
  )
  tab.pointer_down()
  tab.pointer_up()
  listen(3s)
  expect attributes(tab, ".stroke", "d") == at_rest[..8] + at_rest[9..]
}

// A tap is measured against the strokes as they were drawn, so that's how they have to be shown.
test "whenever a tap would pick a stroke, every stroke is where it was drawn"
    with Speaker = FakeSpeaker {} {
  set_time_limit(120s)
  picker = each("Eraser", "Mouth", "Eye", "Brow", "Other")
  starter = each("Say it!", "Question", "Robot", "Another line")
  tab = open_tab("/")
  at_rest = attributes(tab, ".stroke", "d")
  for button in each([picker, starter], [starter, picker]) {
    tab.click(button)
    listen(200ms)
    is_picking = tab.count(css(".picking")) == 1

    // Whichever was pressed last has to work.
    expect if button == picker { is_picking } else { tab.is_visible("Shush!") }
    if is_picking {
      expect attributes(tab, ".stroke", "d") == at_rest
      expect tab.attribute(css(".puppet"), "data-expression") == "resting"
    }
  }
}
