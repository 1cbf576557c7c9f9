import test_tabs { BrowserTab, css, open_tab, wait }
import ./helpers/drawings { plain_smile, round_head }
import ./helpers/fake_speaker { FakeSpeaker, Playhead, listen }
import ./helpers/questions { attributes, drawn_bounds }
import ./helpers/steps { draw, draw_face, draw_lines, draw_speech, open_blank_page }
import ./speaker { Speaker }

with test_tabs, Speaker = FakeSpeaker {}

fn expression_of(tab: BrowserTab) -> Text? { tab.attribute(css(".puppet"), "data-expression") }

// The syllable that's lit and the shape of the mouth, such as "koo pucker", or "" in a silence.
fn heard_and_seen(tab: BrowserTab) -> Text {
  var both = tab.texts(css(".word.heard"))
  if tab.count(css(".inside")) > 0 {
    both.push(tab.attribute(css(".inside"), "data-shape") else "?")
  }

  both.join(" ")
}

test "each syllable is shown with its one mouth shape, in the line and in the reply" {
  set_time_limit(120s)
  tab = open_tab("/")
  tab.click("Say it!")
  var seen: List<Text> = []
  while tab.is_visible("Shush!") {
    now = heard_and_seen(tab)
    if seen.last() != now { seen.push(now) }
    listen(140ms)
  }

  line = "ah gape, bah gape, kah gape, ah gape, oh round, moh round, koh round, ee grin, oo pucker"
  expect seen.join(", ") == ", {line}, , {line}, "
}

test "it's the corrected mouth that opens, and it goes back as it was drawn" {
  tab = open_blank_page()
  draw_face(tab)
  draw(tab, [(250, 100), (350, 100)])
  tab.click("Mouth")
  draw(tab, [(300, 100)])
  at_rest = attributes(tab, ".stroke", "d")
  draw_speech(tab, [(100, 100), (250, 100)])
  listen(300ms)
  mouth = attributes(tab, ".stroke", "d")[4]
  expect mouth.starts_with("M257.5 100")
    and mouth.contains("L300 80.2L")
    and mouth.contains("L300 142.2L")
  expect tab.attribute(css(".throat"), "d") == mouth
  expect tab.count(css("g:has(.stroke) ~ .inside")) == 1
  tab.click("Shush!")
  expect attributes(tab, ".stroke", "d") == at_rest
}

test "a mouth that's chosen in the middle of a syllable takes it over" {
  tab = open_tab("/")
  tab.click("Mouth")
  tab.press_in("Line 11, other", "enter")
  tab.click("Undo")
  tab.click("Say it!")
  listen(300ms)
  expect tab.attribute(css(".throat"), "d") == attributes(tab, ".stroke", "d")[11]
  tab.click("Redo")
  expect heard_and_seen(tab) == "ah gape"
  expect tab.attribute(css(".throat"), "d") == attributes(tab, ".stroke", "d")[10]
}

test "once the line is over, the face pulls the reply's expression" {
  (button, mood) = each(("Question", "question"), ("Complaint", "complaint"))
  tab = open_tab("/")
  tab.click(button)
  draw_speech(tab, [(100, 100), (250, 100)])
  listen(300ms)
  expect expression_of(tab) == "talking" and tab.count(css(".bead")) == 1
  listen(300ms)
  expect expression_of(tab) == mood and tab.count(css(".bead")) == 0
  listen(3s)
  expect expression_of(tab) == "resting"
}

// The line is one syllable, which lasts from 150 to 448 ms.
test "halfway through a syllable, the bead is halfway along it"
    with Speaker, Playhead = FakeSpeaker { is_paused: true } {
  tab = open_tab("/")
  draw_speech(tab, [(100, 100), (250, 100)])
  Playhead.skip_to(299)
  listen(1s)
  expect tab.attribute(css(".bead"), "cx") == "175" and tab.attribute(css(".bead"), "cy") == "100"
}

test "a face that's left alone blinks for 130 ms, after every 4 seconds" {
  tab = open_tab("/")
  var shut = List<Bool>()

  // It looks 20 ms before and after 4000, 4130, 8130 and 8260 ms.
  for gap in [3980ms, 40ms, 90ms, 40ms, 3960ms, 40ms, 90ms, 40ms] {
    wait(gap)
    shut.push(tab.count(css(".blinking")) == 1)
  }

  expect shut == [false, true, true, false, false, true, true, false]
}

// How far the face is below its place on the paper.
fn drop_of(tab: BrowserTab) -> Text? { tab.attribute(css(".puppet"), "style") }

test "the face is raised for a high line and lowered for a low one, but not for their replies" {
  set_time_limit(120s)
  (y, drop) = each((33, -12), (297, 7))
  tab = open_tab("/")
  draw_speech(tab, [(100, y), (200, y)])
  listen(250ms)
  expect tab.count(css("#said .heard")) == 1 and drop_of(tab) == "translate: 0px {drop}px;"
  listen(1s)
  expect tab.count(css("#reply .heard")) == 1 and drop_of(tab) == "translate: 0px;"
}

// test/face-looks.py checks what color the browser makes of this.
test "a head is tinted in its crayon, or warmly if that's black" {
  (crayon, tint) = each(("black", ".tint.warm"), ("red", ".tint[fill='#e5383b']:not(.warm)"))
  tab = open_blank_page()
  tab.click("{crayon} crayon")
  draw_lines(tab, [round_head, plain_smile])
  expect tab.count(css(".tint")) == 1
  expect tab.attribute(css(tint), "d") == attributes(tab, ".stroke", "d")[0]
}

// The line is one syllable, which lasts from 150 to 413 ms.
test "the chin drops to make room for an open mouth, and goes back" {
  set_time_limit(120s)
  tab = open_blank_page()
  draw_lines(tab, [round_head, plain_smile])
  expect drawn_bounds(tab, ".stroke:first-child").bottom == 500.0
  draw_speech(tab, [(100, 165), (220, 165)])
  listen(280ms)
  expect heard_and_seen(tab) == "ah gape"
  expect drawn_bounds(tab, ".stroke:first-child").bottom.is_near(535.0, 2.0)
  tab.click("Shush!")
  expect drawn_bounds(tab, ".stroke:first-child").bottom == 500.0
}
