import test_tabs { BrowserTab, css, open_tab, wait }
import ./helpers/drawings { monologue, scribbles }
import ./helpers/fake_speaker { FakeSpeaker, listen }
import ./helpers/questions { attributes, has_stopped, parts, saved_play }
import ./helpers/steps { copy_link, draw, draw_face, draw_speech, open_blank_page, open_play }
import ./helpers/steps { open_touch_screen }
import ./samples
import ./speaker { Speaker }

with test_tabs

test "the mouth can be corrected, and that outlasts more drawing and erasing" {
  tab = open_blank_page()
  draw_face(tab)
  expect tab.is_visible("mouth?") and tab.is_visible("I spy a mouth and eyes.")
  tab.click("Mouth")
  draw(tab, [(295, 325)])
  expect parts(tab) == "eye eye mouth other" and tab.is_visible("mouth ✓")
  expect tab.attribute(css(".tag"), "transform") == "translate(300 352)"
  expect attributes(tab, ".highlights path", "d")[2] == "M300 260L300 260L280 320L320 320"

  draw(tab, [(180, 480), (420, 480)])
  expect parts(tab) == "eye eye mouth other other"
  tab.click("Eraser")
  draw(tab, [(220, 200)])
  expect parts(tab) == "eye mouth other other"
}

test "a tap that misses changes nothing, and the label stays in hand until it's put down" {
  tab = open_blank_page()
  draw_face(tab)
  tab.click("Mouth")
  draw(tab, [(50, 50)])
  expect parts(tab) == "eye eye other mouth" and tab.is_visible("Tap the line that's my mouth.")
  tab.click("Mouth")
  draw(tab, [(300, 100), (300, 140)])
  expect tab.count(css(".stroke")) == 5
}

test "the keyboard can correct a part" {
  tab = open_blank_page()
  draw_face(tab)
  tab.click("Brow")
  tab.press_in("Line 3, other", "enter")
  expect parts(tab) == "eye eye brow mouth" and tab.is_visible("I spy a mouth, eyes and brows.")
}

test "after erasing everything, the crayon is back in hand" {
  tab = open_blank_page()
  draw(tab, [(100, 100)])
  tab.click("Eraser")
  draw(tab, [(100, 100)])
  expect tab.is_disabled("Eraser") and tab.is_visible("I need a mouth to talk with.")
  draw_face(tab)
  expect parts(tab) == "eye eye other mouth"
}

test "the eraser rubs out the brow that's tapped, even if it's picked up during a question"
    with Speaker = FakeSpeaker {} {
  tab = open_tab("/")
  draw_speech(tab, [(100, 100), (250, 100)])
  at_rest = attributes(tab, ".stroke", "d")
  listen(1300ms)
  expect tab.attribute(css(".puppet"), "data-expression") == "question"
  tab.click("Eraser")
  listen(400ms)
  paper = tab.bounding_box(css("#face"))
  brow = tab.bounding_box(css(".stroke[data-motion=left_brow]"))
  tab.point_at(
    css("#face"),
    (brow.x + brow.width / 2.0 - paper.x) * 600.0 / paper.width,
    (brow.y + brow.height / 2.0 - paper.y) * 600.0 / paper.height,
  )
  tab.pointer_down()
  tab.pointer_up()
  listen(3s)
  expect attributes(tab, ".stroke", "d") == at_rest[..8] + at_rest[9..]
}

// A tap is measured against the strokes as they were drawn, so that's how they have to be shown.
test "whenever a tap would pick a stroke, every stroke is where it was drawn"
    with Speaker = FakeSpeaker {} {
  set_time_limit(120s)
  picker = each("Eraser", "Snip", "Mouth", "Eye", "Brow", "Other")
  starter = each("Say it!", "Question", "Robot", "Another line")
  tab = open_tab("/")
  at_rest = attributes(tab, ".stroke", "d")
  for button in each([picker, starter], [starter, picker]) {
    tab.click(button)
    listen(200ms)
    is_picking = tab.count(css(".picking")) == 1

    // Whichever was pressed last has to work.
    expect if button == picker { is_picking } else { tab.is_visible("Shush!") }
    if is_picking {
      expect attributes(tab, ".stroke", "d") == at_rest
      expect tab.attribute(css(".puppet"), "data-expression") == "resting"
    }
  }
}

const stroke_s: List<(Int, Int)> = [(100, 300), (500, 300)]
const whole_s: Str = "M100 300L100 300L500 300"
const halves: List<Text> = ["M100 300L100 300L280 300", "M320 300L320 300L500 300"]

fn paths(tab: BrowserTab) -> List<Text> { attributes(tab, "#face .stroke", "d") }
fn colors(tab: BrowserTab) -> List<Text> { attributes(tab, "#face .stroke", "stroke") }
fn holds_snip(tab: BrowserTab) -> Bool { tab.attribute("Snip", "aria-pressed") == "true" }

test "a snip leaves two strokes, which are rubbed out alone, undone, saved and sent" {
  set_time_limit(120s)
  tab = open_blank_page()
  tab.click("blue crayon")
  draw(tab, stroke_s)
  tab.click("Snip")
  draw(tab, [(300, 310)])
  expect paths(tab) == halves and colors(tab) == ["#2878d8", "#2878d8"]
  expect holds_snip(tab) and tab.is_visible("Tap a line to snip a gap in it.")
  tab.click("Eraser")
  draw(tab, [(200, 300)])
  expect paths(tab) == halves[1..]
  tab.click("Undo")
  expect paths(tab) == halves
  tab.click("Undo")
  expect paths(tab) == [whole_s]
  tab.click("Redo")
  tab.reload()
  for shown in [tab, open_tab(copy_link(tab), browser: "friend")] {
    expect paths(shown) == halves and colors(shown) == ["#2878d8", "#2878d8"]
  }
}

test "a snip near an end shortens a stroke, a miss is no step, and a tiny stroke goes" {
  tab = open_blank_page()
  draw(tab, stroke_s)
  tab.click("Snip")
  for tap in [(125, 300), (300, 400)] {
    draw(tab, [tap])
    expect paths(tab) == ["M145 300L145 300L500 300"] and holds_snip(tab)
  }

  tab.click("Undo")
  expect paths(tab) == [whole_s]
  tab.click("Redo")
  tab.click("Snip")
  draw(tab, [(100, 100), (130, 100)])
  expect paths(tab).size == 2
  tab.click("Snip")
  draw(tab, [(115, 100)])
  expect paths(tab) == ["M145 300L145 300L500 300"]
}

test "a quick stroke is cut between its points, and round its corner" {
  tab = open_blank_page()
  draw(tab, [(100, 100), (300, 100), (300, 300)])
  tab.click("Snip")
  draw(tab, [(290, 95)])
  expect paths(tab) == ["M100 100L100 100L270 100", "M300 110L300 110L300 300"]
}

test "both pieces stay under the strokes that were drawn later" {
  tab = open_blank_page()
  tab.click("red crayon")
  draw(tab, stroke_s)
  tab.click("green crayon")
  for x in [200, 400] { draw(tab, [(x, 200), (x, 400)]) }
  tab.click("Snip")
  draw(tab, [(300, 300)])
  expect paths(tab) == halves + ["M200 200L200 200L200 400", "M400 200L400 200L400 400"]
  expect colors(tab) == ["#e5383b", "#e5383b", "#2a9d54", "#2a9d54"]
}

test "a rub snips the stroke that it follows, where the pen came down" {
  tab = open_blank_page()
  draw(tab, stroke_s)
  draw(tab, [(300, 100), (300, 500)])
  tab.click("Snip")
  draw(tab, [(300, 310), (380, 310), (460, 310)])
  expect paths(tab) == halves + ["M300 100L300 100L300 500"]
}

test "the keyboard snips halfway along" {
  tab = open_blank_page()
  draw(tab, stroke_s)
  tab.press_in("Snip", "enter")
  for _ in 0..12 {
    if not tab.is_focused(css(".target")) { tab.press("shift+tab") }
  }

  tab.press(each("enter", "space"))
  expect paths(tab) == halves and holds_snip(tab)
}

fn hold(tab: BrowserTab, target: Str, key: Str, repeats: Int) {
  tab.focus(target)
  tab.key_down(key)
  for _ in 0..repeats {
    wait(33ms)
    tab.key_repeat(key)
  }

  tab.key_up(key)
}

test "a key that's held on the head for 5 seconds snips or erases it once" {
  set_time_limit(120s)
  (button, pieces) = each(("Snip", 2), ("Eraser", 0))
  key = each("enter", "space")
  tab = open_tab("/")
  whole = paths(tab)
  tab.click(button)
  hold(tab, "Line 1, other", key, 150)
  expect paths(tab).size == 11 + pieces and paths(tab)[pieces..] == whole[1..]
  tab.click("Undo")
  expect paths(tab) == whole and tab.is_disabled("Undo")
}

// The window is short, so that a key that's left to the browser would scroll it.
test "with any tool, on any stroke, a held key leaves the page as one press does" {
  set_time_limit(120s)
  button = each("Snip", "Eraser", "Mouth", "Eye", "Brow", "Other")
  target = css(".target:nth-last-child({each(1, 7)})")
  key = each("enter", "space")
  (pressed, held) = (open_tab("/"), open_tab("/", browser: "other"))
  for (tab, repeats) in [(pressed, 0), (held, 3)] {
    tab.resize(390, 664)
    tab.click(button)
    hold(tab, target, key, repeats)
    wait(500ms)
  }

  expect saved_play(held) == saved_play(pressed) and held.screen() == pressed.screen()
  expect held.bounding_box(css("#face")) == pressed.bounding_box(css("#face"))
  held.click("Undo")
  expect saved_play(held)?.cast[0].face == samples.faces[0] and held.is_disabled("Undo")
}

test "three separate presses act three times" {
  (button, left) = each(("Snip", 15), ("Eraser", 9))
  key = each("enter", "space")
  tab = open_tab("/")
  tab.click(button)
  tab.focus("Line 1, other")
  for _ in 0..3 { tab.press(key) }
  expect paths(tab).size == left
}

test "on a phone, Snip is in view with the paper, and works by touch" {
  tab = open_touch_screen(390, 664)
  tab.tap("Blank page")
  draw(tab, stroke_s)
  tab.tap("Snip")
  expect not tab.overflows_horizontally(css("html"))
  for box in [tab.bounding_box("Snip"), tab.bounding_box(css("#face"))] {
    expect box.x >= 0.0 and box.y >= 0.0 and box.x + box.width <= 390.0
    expect box.y + box.height <= tab.bounding_box(css(".controls")).y
  }

  tab.finger_down(css("#face"), 300.0, 310.0)
  tab.finger_up()
  expect paths(tab) == halves
}

test "Snip stops a show, changes only the chosen face, and is put down for it to talk"
    with Speaker = FakeSpeaker {} {
  set_time_limit(120s)
  tab = open_tab("/")
  for button in ["Add a friend", "Choose the first face", "Play it all"] { tab.click(button) }
  listen(300ms)
  expect tab.is_visible("Shush!")
  tab.click("Snip")
  expect has_stopped(tab)
  (before, friend) = (paths(tab), saved_play(tab)?.cast[1])
  draw(tab, [(300, 55)])
  expect paths(tab)[..3] == before[..3] and paths(tab)[5..] == before[4..]
  expect saved_play(tab)?.cast[1] == friend
  expect tab.attribute(css("#face .stroke[data-motion=lips]"), "d") == before[11]
  tab.click("Say it!")
  listen(300ms)
  expect not holds_snip(tab) and tab.count(css("#face .inside")) == 1
  expect tab.attribute(css("#face .stroke:last-child"), "data-motion") == "lips"
  tab.click("Blank page")
  expect tab.is_visible("Replace the face that you made?")
}

test "one Undo brings back a snipped mouth whole, with its correction" {
  tab = open_blank_page()
  draw_face(tab)
  tab.click("Mouth")
  draw(tab, [(300, 420)])
  before = saved_play(tab)
  tab.click("Snip")
  draw(tab, [(250, 420)])
  expect parts(tab) == "eye eye other other mouth" and tab.is_visible("mouth ✓")
  tab.click("Undo")
  expect saved_play(tab) == before
}

test "after snipping everything away, the crayon is back in hand" {
  tab = open_blank_page()
  draw(tab, [(100, 100)])
  tab.click("Snip")
  draw(tab, [(100, 100)])
  expect tab.is_disabled("Snip")
  draw_face(tab)
  expect parts(tab) == "eye eye other mouth"
}

test "at 200 strokes, Snip says that the paper is full, and doesn't cut one in two" {
  set_time_limit(120s)
  var play = monologue()
  play.set_face(0, scribbles(List.filled(200, 2)))
  tab = open_play(play)
  tab.click("Snip")
  draw(tab, [(200, 100)])
  expect tab.is_visible("The paper is full! Rub something out.") and tab.is_disabled("Undo")
  draw(tab, [(100, 100)])
  expect tab.attribute(css(".stroke:first-child"), "d") == "M120 100L120 100L300 100"
}
