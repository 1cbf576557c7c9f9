import test_tabs { BoundingBox, BrowserTab, css, open_tab }
import ./helpers/drawings { argument, monologue }
import ./helpers/fake_speaker { FakeSpeaker, listen }
import ./helpers/questions { holds, words }
import ./helpers/steps { choose_line, draw_speech, open_play, open_touch_screen, save_elsewhere }
import ./shapes { zigzag }
import ./speaker { Speaker }

with test_tabs, Speaker = FakeSpeaker {}

test "the subtitle has each syllable as it's heard, six at a time" {
  set_time_limit(120s)
  tab = open_tab("/")
  tab.click("Say it!")
  var seen = List<Text>()
  while tab.is_visible("Shush!") {
    expect tab.texts(css(".lit")) == tab.texts(css(".word.heard"))
    now = tab.texts(css(".subtitle > *")).join(" ")
    if seen.last() != now { seen.push(now) }
    listen(140ms)
  }

  start = "ah bah kah ah oh moh …"
  expect seen == [start, "koh ee oo .", start, "koh ee oo ?"] and tab.count(css(".subtitle")) == 0
}

fn expect_in_view(tab: BrowserTab, width: Int, height: Int) {
  window = BoundingBox { x: 0.0, y: 0.0, width: F64(width), height: F64(height) }
  covers = tab.bounding_boxes(css(".controls, .toast"))
  for box in tab.bounding_boxes(css("#face, #other-face, .subtitle")) {
    expect holds(window, box) and not covers.any(cover => cover.overlaps(box))
  }

  subtitle = tab.bounding_box(css(".subtitle"))
  expect tab.bounding_boxes(css(".subtitle span")).all(word => holds(subtitle, word))
  expect holds(window, tab.bounding_box("Shush!")) and not tab.overflows_horizontally(css("html"))
}

const screens: List<(Int, Int)> = [(390, 664), (820, 1100), (1280, 800)]

test "the face and the words are in view for a line that's just been drawn, and for its reply" {
  set_time_limit(120s)
  (width, height) = each(screens)
  tab = open_tab("/")
  tab.resize(width, height)
  tab.scroll_by(css("h1"), 0.0, 2000.0)
  draw_speech(tab, [(40, 60), (110, 270), (180, 60), (250, 270), (320, 60)])
  for (time, bubble) in [(300ms, "#said"), (2100ms, "#reply")] {
    listen(time)
    expect tab.texts(css(".lit")) == ["ah"] and tab.count(css("{bubble} .heard")) == 1
    expect_in_view(tab, width, height)
  }
}

// A tap scrolls to its button first, and fails if that's covered.
test "on a phone that's held sideways, the faces and their words are in view" {
  set_time_limit(120s)
  (width, height) = each((568, 320), (667, 331), (667, 375), (700, 400), (844, 340), (932, 380))
  tab = open_touch_screen(width, height)
  for change in ["Add a friend", "Remove friend"] {
    for button in ["Say it!", "Play it all"] {
      tab.tap(button)
      listen(300ms)
      expect tab.texts(css(".lit")) == ["ah"]
      expect_in_view(tab, width, height)
      tab.tap("Shush!")
    }

    tab.tap(change)
  }

  for button in ["Undo", "Choose the first face", "Another face", "pink crayon", "Snip", "Eraser"] {
    tab.tap(button)
  }

  for button in ["Other", "Another line", "Complaint", "Robot", "Add a line", "Remove line"] {
    tab.tap(button)
  }
}

// It has some 180 syllables.
fn chatter() -> List<(Int, Int)> {
  List.filled_by(190, i => (40 + (10 * i % 1400 - 700).abs(), 100 + i % 2 * 25))
}

test "both faces and the words are in view, whichever button starts them and however long they are" {
  set_time_limit(120s)
  (width, height) = each(screens)
  var play = argument()
  play.set_speech(each(0, 1), zigzag(chatter()))
  tab = open_play(play)
  tab.resize(width, height)
  tab.click("Copy link")
  for button in ["Play it all", "Question", "Robot", "Another line"] {
    tab.press_in(button, "enter")
    listen(300ms)
    expect_in_view(tab, width, height)
  }
}

// The sizes include both sides of each place where the layout changes.
test "in any window of at least 568 by 320 or 320 by 568, a show is in view, even under a notice" {
  set_time_limit(120s)
  width = each(320, 440, 568, 640, 704, 705, 780, 865, 1400)
  var play = each(monologue(), argument())
  play.set_speech(0, zigzag(List.filled_by(12, i => (100 + i % 2 * 50, 20 + 27 * i))))
  tab = open_touch_screen(width, 800)
  save_elsewhere(tab, play)
  tab.reload()
  tab.tap("Copy link")
  for height in [320, 370, 440, 500, 560, 561, 568, 700] {
    if width < 568 and height < 568 { continue }
    tab.resize(width, height)
    tab.press_in("Play it all", "enter")
    listen(300ms)
    expect tab.count(css(".lit")) == 1 and tab.count(css(".toast")) == 1
    expect_in_view(tab, width, height)
  }
}

test "no paper moves as the show goes from a long line to a short one, or is stopped" {
  set_time_limit(120s)
  (width, height) = each(screens)
  var play = argument()
  play.set_speech(0, zigzag(chatter()))
  tab = open_play(play)
  tab.resize(width, height)
  choose_line(tab, 3)
  tab.press_in("Play it all", "enter")
  listen(300ms)
  tab.scroll_by(css("#said"), 0.0, 5000.0)
  before = tab.bounding_boxes(css(".paper, .line-card"))
  tab.press_in("Shush!", "enter")
  expect words(tab, "#said") == "ah ."
  expect tab.bounding_boxes(css(".paper, .line-card")) == before
}
