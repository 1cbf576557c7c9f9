import test_tabs { css, open_tab, wait }
import ./geometry { Bounds }
import ./helpers/drawings { argument, plain_smile, solo }
import ./helpers/fake_speaker { FakeSpeaker, listen }
import ./helpers/questions { advice_shown, attributes, drawn_bounds, has_stopped, is_talking }
import ./helpers/questions { parts, saved_play, words }
import ./helpers/steps { begin_line, draw, draw_face, draw_lines, draw_speech, open_blank_page }
import ./helpers/steps { open_play }
import ./shapes { zigzag }
import ./speaker { Speaker }

with test_tabs

test "strokes appear where they're drawn, in the chosen crayon" {
  tab = open_blank_page()
  expect tab.is_visible("Draw any face you like!")
  draw(tab, [(100, 120), (300, 140)])
  tab.click("red crayon")
  draw(tab, [(50, 60)])
  expect attributes(tab, ".stroke", "d") == ["M100 120L100 120L300 140", "M50 60L50 60"]
  expect attributes(tab, ".stroke", "stroke") == ["#2f2a3d", "#e5383b"]
  expect not tab.is_visible("Draw any face you like!")
}

test "the page guesses the parts, and a blank page has none" {
  tab = open_blank_page()
  draw_face(tab)
  expect parts(tab) == "eye eye other mouth"
  tab.click("Blank page")
  tab.click("Replace it")
  expect parts(tab) == "" and tab.is_disabled("Blank page")
}

test "the advice says what to tap with each tool" {
  tab = open_tab("/")
  for (tool, expected) in [
    ("Eraser", "Tap a line to rub it out."),
    ("Eye", "Tap a line that's an eye."),
    ("Brow", "Tap a line that's a brow."),
    ("Other", "Tap a line that isn't a mouth, eye or brow."),
  ] {
    tab.click(tool)
    expect advice_shown(tab) == expected
  }
}

test "the advice names a mouth by itself, and brows with no eyes" {
  tab = open_blank_page()
  draw_lines(tab, [plain_smile])
  expect advice_shown(tab) == "I spy a mouth."
  draw(tab, [(195, 195), (255, 195)])
  tab.click("Brow")
  draw(tab, [(225, 195)])
  expect advice_shown(tab) == "I spy a mouth and brows."
}

test "a stroke that runs off the paper stops at its edge" {
  tab = open_blank_page()
  draw(tab, [(500, 300), (700, 300)])
  expect attributes(tab, ".stroke", "d") == ["M500 300L500 300L600 300"]
}

test "a second finger doesn't disturb the first" {
  tab = open_blank_page()
  tab.finger_down(css("#face"), 100.0, 100.0)
  tab.finger_down(css("#face"), 400.0, 400.0, finger: 2)
  tab.finger_move(css("#face"), 500.0, 500.0, finger: 2)
  tab.finger_up(finger: 2)
  tab.finger_up()
  expect attributes(tab, ".stroke", "d") == ["M100 100L100 100"]
}

test "an interrupted touch and a right click leave no mark, and drawing goes on" {
  tab = open_blank_page()
  tab.finger_down(css("#face"), 100.0, 100.0)
  tab.finger_move(css("#face"), 200.0, 100.0)
  tab.cancel_touch()
  tab.right_click(css("#face"))
  draw(tab, [(50, 60)])
  expect attributes(tab, ".stroke", "d") == ["M50 60L50 60"]
}

// The line that's under the pen.
const wet_ink: Str = "#face > .ink"

test "the pen stops a talking face, and its stroke stays where it was drawn"
    with Speaker = FakeSpeaker {} {
  set_time_limit(120s)
  tab = open_tab("/")
  tab.click("Question")
  draw_speech(tab, [(100, 100), (250, 100)])
  listen(1300ms)
  expect tab.count(css("#reply .heard")) == 1 and is_talking(tab)
  begin_line(tab, "#face", [(150, 150)])
  expect has_stopped(tab)
  tab.point_at(css("#face"), 250.0, 150.0)
  expect tab.attribute(css(wet_ink), "d") == "M150 150L150 150L250 150"
  drawn = tab.bounding_box(css(wet_ink))
  tab.pointer_up()
  expect attributes(tab, ".stroke", "d")[12] == "M150 150L150 150L250 150"
  expect tab.bounding_box(css(".stroke:last-child")) == drawn
}

// The line is one syllable, which lasts from 150 to 448 ms, and its reply begins at 1148.
test "the face is at rest for as long as a finger draws on it, whatever else is pressed"
    with Speaker = FakeSpeaker {} {
  set_time_limit(120s)
  (tone, time) = each(("Contrary", 300ms), ("Question", 1300ms), ("Complaint", 1300ms))
  tab = open_play(solo(speech: zigzag([(100, 50), (250, 50)])))
  at_rest = attributes(tab, ".stroke", "d")
  tab.click(tone)
  listen(time)
  expect is_talking(tab)

  // It lands in the open mouth, which goes from under it.
  tab.finger_down(css("#face"), 300.0, 410.0)
  for button in ["Say it!", "Robot", "Question", "Another line"] {
    expect has_stopped(tab) and attributes(tab, ".stroke", "d") == at_rest
    tab.press_in(button, "enter")
    listen(200ms)
  }

  tab.finger_move(css("#face"), 380.0, 410.0)
  drawn = tab.bounding_box(css(wet_ink))
  tab.finger_up()
  expect has_stopped(tab) and tab.bounding_box(css(".stroke:last-child")) == drawn
  tab.click("Say it!")
  listen(200ms)
  expect is_talking(tab)
}

test "the paper doesn't move as the pen stops the show, on any screen"
    with Speaker = FakeSpeaker {} {
  set_time_limit(120s)
  tab = open_tab("/")
  for (width, height) in [(360, 640), (768, 1024), (844, 390), (1280, 800)] {
    tab.resize(width, height)
    tab.click("Question")
    listen(300ms)
    tab.point_at(css("#face"), 300.0, 300.0)
    before = tab.bounding_box(css("#face"))
    tab.pointer_down()
    expect has_stopped(tab) and tab.bounding_box(css("#face")) == before
    tab.pointer_up()
  }
}

test "the face can talk again after a stroke that's interrupted" with Speaker = FakeSpeaker {} {
  set_time_limit(120s)
  tab = open_tab("/")
  draw(tab, [(30, 30)])
  tab.finger_down(css("#face"), 60.0, 30.0)
  if each(true, false) {
    tab.cancel_touch()
  } else {
    tab.press_in("Blank page", "enter")
    tab.finger_up()
    tab.click("Keep mine")
  }

  tab.click("Say it!")
  listen(200ms)
  expect is_talking(tab) and tab.count(css(".still")) == 0
}

// The button is let go in the other tab, so this one doesn't hear of it.
test "a stroke ends where it was when the tab was changed" with Speaker = FakeSpeaker {} {
  set_time_limit(120s)
  tab = open_tab("/")
  before = attributes(tab, ".stroke", "d")
  begin_line(tab, "#face", [(40, 40), (140, 40)])
  tab.hide()
  wait(1s)
  tab.show()
  tab.point_at(css("#face"), 400.0, 300.0)
  expect attributes(tab, ".stroke", "d") == before + ["M40 40L40 40L140 40"]
  expect tab.attribute(css(wet_ink), "d") == ""
  tab.press_in("Say it!", "enter")
  listen(300ms)
  expect is_talking(tab)
  tab.press_in("Undo", "enter")
  expect tab.count(css(".stroke")) == 12 and tab.is_disabled("Undo")
}

test "two fingers can draw on the two papers at once, and the line is said only if it ends last"
    with Speaker = FakeSpeaker {} {
  set_time_limit(120s)
  (first_up, last_up) = each((1, 2), (2, 1))
  tab = open_tab("/")
  tab.finger_down(css("#face"), 40.0, 40.0)
  tab.finger_down(css("#speech"), 100.0, 165.0, finger: 2)
  tab.finger_move(css("#face"), 140.0, 40.0)
  tab.finger_move(css("#speech"), 200.0, 165.0, finger: 2)
  drawn = drawn_bounds(tab, wet_ink)
  expect drawn == Bounds { left: 40.0, top: 40.0, right: 140.0, bottom: 40.0 }
  expect words(tab, "#said") == "ah ."
  tab.finger_up(finger: first_up)
  tab.finger_up(finger: last_up)
  listen(200ms)
  expect if last_up == 2 { is_talking(tab) } else { has_stopped(tab) }
  expect tab.count(css(".stroke")) == 13 and drawn_bounds(tab, ".stroke:last-child") == drawn
  expect words(tab, "#said") == "ah ." and words(tab, "#reply") == "ah ?"
}

test "a stroke or a line is dropped if another face or line is chosen while the pen is down" {
  set_time_limit(120s)
  (paper, button) = each(("#face", "Choose the friend"), ("#speech", "Line 2, said by the friend"))
  tab = open_play(argument())
  begin_line(tab, paper, [(40, 40), (140, 40)])
  tab.press_in(button, "enter")
  tab.pointer_up()
  expect saved_play(tab) == argument() and tab.is_disabled("Undo")
}
