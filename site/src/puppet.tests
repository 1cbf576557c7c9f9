import test_tabs { BrowserTab, css, open_tab }
import ./helpers/fake_speaker { FakeSpeaker, Playhead, listen }
import ./helpers/questions { attributes }
import ./helpers/steps { draw, draw_face, draw_speech, open_blank_page }
import ./speaker { Speaker }

with test_tabs, Speaker = FakeSpeaker {}

fn expression_of(tab: BrowserTab) -> Text? { tab.attribute(css(".puppet"), "data-expression") }

// The syllable that's lit and the shape of the mouth, such as "koo pucker", or "" in a silence.
fn heard_and_seen(tab: BrowserTab) -> Text {
  var both = tab.texts(css(".word.heard"))
  if tab.count(css(".inside")) > 0 {
    both.push(tab.attribute(css(".inside"), "data-shape") else "?")
  }

  both.join(" ")
}

test "each syllable is shown with its one mouth shape, in the line and in the reply" {
  set_time_limit(120s)
  tab = open_tab("/")
  tab.click("Say it!")
  var seen: List<Text> = []
  while tab.is_visible("Shush!") {
    now = heard_and_seen(tab)
    if seen.last() != now { seen.push(now) }
    listen(140ms)
  }

  line = "ah gape, bah gape, kah gape, ah gape, oh round, moh round, koh round, ee grin, oo pucker"
  expect seen.join(", ") == ", {line}, , {line}, "
}

test "it's the corrected mouth that opens, and it goes back as it was drawn" {
  tab = open_blank_page()
  draw_face(tab)
  draw(tab, [(250, 100), (350, 100)])
  tab.click("Mouth")
  draw(tab, [(300, 100)])
  at_rest = attributes(tab, ".stroke", "d")
  draw_speech(tab, [(100, 100), (250, 100)])
  listen(300ms)
  mouth = attributes(tab, ".stroke", "d")[4]
  expect mouth.starts_with("M257.5 100")
    and mouth.contains("L300 80.2L")
    and mouth.contains("L300 142.2L")
  expect tab.attribute(css(".throat"), "d") == mouth
  expect tab.count(css("g:has(.stroke) ~ .inside")) == 1
  tab.click("Shush!")
  expect attributes(tab, ".stroke", "d") == at_rest
}

test "a mouth that's chosen in the middle of a syllable takes it over" {
  tab = open_tab("/")
  tab.click("Mouth")
  tab.press_in("Line 11, other", "enter")
  tab.click("Undo")
  tab.click("Say it!")
  listen(300ms)
  expect tab.attribute(css(".throat"), "d") == attributes(tab, ".stroke", "d")[11]
  tab.click("Redo")
  expect heard_and_seen(tab) == "ah gape"
  expect tab.attribute(css(".throat"), "d") == attributes(tab, ".stroke", "d")[10]
}

test "once the line is over, the face pulls the reply's expression" {
  (button, mood) = each(("Question", "question"), ("Complaint", "complaint"))
  tab = open_tab("/")
  tab.click(button)
  draw_speech(tab, [(100, 100), (250, 100)])
  listen(300ms)
  expect expression_of(tab) == "talking" and tab.count(css(".bead")) == 1
  listen(300ms)
  expect expression_of(tab) == mood and tab.count(css(".bead")) == 0
  listen(3s)
  expect expression_of(tab) == "resting"
}

// The line is one syllable, which lasts from 150 to 448 ms.
test "halfway through a syllable, the bead is halfway along it"
    with Speaker, Playhead = FakeSpeaker { is_paused: true } {
  tab = open_tab("/")
  draw_speech(tab, [(100, 100), (250, 100)])
  Playhead.skip_to(299)
  listen(1s)
  expect tab.attribute(css(".bead"), "cx") == "175" and tab.attribute(css(".bead"), "cy") == "100"
}
