import test_tabs { BoundingBox, BrowserTab, css, open_tab, wait }
import ./helpers/drawings { line_a, spikes }
import ./helpers/fake_speaker { FakeSpeaker, listen }
import ./helpers/questions { attributes, words }
import ./helpers/steps { begin_line, draw_speech, open_blank_page }
import ./shapes { curls }
import ./speaker { Speaker }

with test_tabs

test "a line is read as it's drawn, and answered once it's finished" {
  tab = open_blank_page()
  draw_speech(tab, [(100, 100), (200, 150)])
  begin_line(tab, "#speech", spikes)
  expect words(tab, "#said") == "ah kah dah ." and words(tab, "#reply") == "ah ?"
  expect tab.texts(css(".corner")) == ["k", "d"]
  expect attributes(tab, ".corner", "transform") == ["translate(132 125)", "translate(164 249)"]
  tab.pointer_up()
  expect words(tab, "#reply") == "ah kah dah !"
}

test "loops change the vowel in the line, the words and the reply" {
  tab = open_blank_page()
  draw_speech(tab, curls(50.0, 250.0, 250.0, 110.0, 2).map(dot => (Int(dot.x), Int(dot.y))))
  expect words(tab, "#said") == "ah oh ee ." and words(tab, "#reply") == "ah oh ee ?"
  expect attributes(tab, "#speech .piece", "data-vowel") == ["ah", "oh", "ee"]
  expect attributes(tab, "#melody .piece", "data-vowel") == ["ah", "oh", "ee"]
}

test "the tone can be chosen, and the reply's picture rises or sinks with it" {
  tab = open_blank_page()
  draw_speech(tab, [(100, 100), (200, 150)])
  expect words(tab, "#reply") == "ah ?"
  expect attributes(tab, "#melody .piece", "d") == ["M40 83Q370 95.5 700 18"]
  tab.click("Complaint")
  expect words(tab, "#reply") == "ah !"
  expect attributes(tab, "#melody .piece", "d") == ["M40 50Q370 48 700 118"]
  tab.click("Contrary")
  expect words(tab, "#reply") == "ah ?"
}

test "a tap or an interrupted line leaves the last line alone" {
  tab = open_blank_page()
  draw_speech(tab, spikes)
  draw_speech(tab, [(500, 100)])
  tab.finger_down(css("#speech"), 400.0, 100.0)
  tab.finger_move(css("#speech"), 500.0, 100.0)
  expect words(tab, "#said") == "ah ."
  tab.cancel_touch()
  expect words(tab, "#said") == "ah kah dah ."
}

test "a line that goes on too long runs out of breath" {
  tab = open_blank_page()
  begin_line(tab, "#speech", List.filled_by(12, i => (50 + i % 2 * 700, 40 + 20 * i)))
  expect tab.is_visible("Phew! I'm out of breath.")
  tab.pointer_up()
  expect tab.count(css(".corner")) == 7 and not tab.is_visible("Phew! I'm out of breath.")
}

// The finger or the mouse is held by its place on the screen, as a hand is, and not by its place on
// the paper.
fn move_on_screen(tab: BrowserTab, start: BoundingBox, x: Int, y: Int) {
  now = tab.bounding_box(css("#speech"))
  tab.point_at(
    css("#speech"),
    (F64(x) * start.width + 800.0 * (start.x - now.x)) / now.width,
    (F64(y) * start.width + 800.0 * (start.y - now.y)) / now.width,
  )
}

test "a level line on a phone stays level, when it replaces a long one at the foot of the page" {
  set_time_limit(120s)
  tab = open_tab("/")
  draw_speech(tab, spiky(14))
  tab.resize(390, 700)
  tab.scroll_by(css("h1"), 0.0, 2000.0)
  start = tab.bounding_box(css("#speech"))
  begin_line(tab, "#speech", [(100, 200)])
  for x in [130, 140, 400, 590] { move_on_screen(tab, start, x, 200) }
  tab.pointer_up()
  expect words(tab, "#said") == "ah ah ah ."
}

fn spiky(slopes: Int) -> List<(Int, Int)> {
  List.filled_by(slopes + 1, i => (40 + 720 * i / slopes, 60 + i % 2 * 200))
}

test "the bubble stays put under the pen, on any screen, whatever its words were and become" {
  set_time_limit(120s)
  (width, height) = each((360, 640), (768, 1024), (844, 390), (1280, 800))
  tab = open_tab("/")
  tab.resize(width, height)
  for slopes in [30, 14, 1] {
    tab.scroll_by(css("#said"), 0.0, 2000.0)
    corners = spiky(slopes).map(((x, y)) => (x, 170 + y / 2))
    begin_line(tab, "#speech", corners[..1])
    start = tab.bounding_box(css("#speech"))
    for (x, y) in corners {
      tab.point_at(css("#speech"), F64(x), F64(y))
      expect tab.bounding_box(css("#speech")) == start
    }

    tab.pointer_up()
  }
}

test "a line ends in silence when the tab is changed, and is then the one that's said"
    with Speaker = FakeSpeaker {} {
  set_time_limit(120s)
  tab = open_tab("/")
  begin_line(tab, "#speech", line_a)
  tab.hide()
  wait(1s)
  tab.show()
  tab.point_at(css("#speech"), 600.0, 50.0)
  expect Speaker.play.calls.is_empty() and words(tab, "#said") == "ah tah ."
  tab.press_in("Say it!", "enter")
  listen(300ms)
  expect words(tab, ".subtitle") == "ah tah" and Speaker.play.calls.size == 1
}
