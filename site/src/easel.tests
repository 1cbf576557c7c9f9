import test_tabs { BoundingBox, BrowserTab, css, open_tab }
import ./helpers { FakeSpeaker, attributes, begin_line, draw, draw_face, draw_speech, listen }
import ./helpers { open_blank_page, parts }
import ./speaker { Speaker }

with test_tabs

test "strokes appear where they're drawn, in the chosen crayon" {
  tab = open_blank_page()
  expect tab.is_visible("Draw any face you like!")
  draw(tab, [(100, 120), (300, 140)])
  tab.click("red crayon")
  draw(tab, [(50, 60)])
  expect attributes(tab, ".stroke", "d") == ["M100 120L100 120L300 140", "M50 60L50 60"]
  expect attributes(tab, ".stroke", "stroke") == ["#2f2a3d", "#e5383b"]
  expect not tab.is_visible("Draw any face you like!")
}

test "the page guesses the parts, and a blank page has none" {
  tab = open_blank_page()
  draw_face(tab)
  expect parts(tab) == "eye eye other mouth"
  tab.click("Blank page")
  tab.click("Replace it")
  expect parts(tab) == "" and tab.is_disabled("Blank page")
}

test "a stroke that runs off the paper stops at its edge" {
  tab = open_blank_page()
  draw(tab, [(500, 300), (700, 300)])
  expect attributes(tab, ".stroke", "d") == ["M500 300L500 300L600 300"]
}

test "a second finger doesn't disturb the first" {
  tab = open_blank_page()
  tab.finger_down(css("#face"), 100.0, 100.0)
  tab.finger_down(css("#face"), 400.0, 400.0, finger: 2)
  tab.finger_move(css("#face"), 500.0, 500.0, finger: 2)
  tab.finger_up(finger: 2)
  tab.finger_up()
  expect attributes(tab, ".stroke", "d") == ["M100 100L100 100"]
}

test "an interrupted touch and a right click leave no mark, and drawing goes on" {
  tab = open_blank_page()
  tab.finger_down(css("#face"), 100.0, 100.0)
  tab.finger_move(css("#face"), 200.0, 100.0)
  tab.cancel_touch()
  tab.right_click(css("#face"))
  draw(tab, [(50, 60)])
  expect attributes(tab, ".stroke", "d") == ["M50 60L50 60"]
}

fn is_at_rest(tab: BrowserTab) -> Bool {
  Speaker.position() == -1
    and tab.count(css(".inside")) == 0
    and tab.attribute(css(".puppet"), "data-expression") == "resting"
}

// The line that's under the pen.
const wet_ink: Str = "#face > .ink"

test "the pen stops a talking face, and its stroke stays where it was drawn"
    with Speaker = FakeSpeaker {} {
  set_time_limit(120s)
  tab = open_tab("/")
  tab.click("Question")
  draw_speech(tab, [(100, 100), (250, 100)])
  listen(1300ms)
  expect tab.count(css("#reply .heard")) == 1 and not is_at_rest(tab)
  begin_line(tab, "#face", [(150, 150)])
  expect is_at_rest(tab)
  tab.point_at(css("#face"), 250.0, 150.0)
  expect tab.attribute(css(wet_ink), "d") == "M150 150L150 150L250 150"
  drawn = tab.bounding_box(css(wet_ink))
  tab.pointer_up()
  expect attributes(tab, ".stroke", "d")[12] == "M150 150L150 150L250 150"
  expect tab.bounding_box(css(".stroke:last-child")) == drawn
}
