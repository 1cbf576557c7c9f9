import test_tabs { BrowserTab, css, open_tab }
import ./helpers/drawings { argument }
import ./helpers/fake_speaker { FakeSpeaker, listen }
import ./helpers/questions { attributes, holds }
import ./helpers/steps { draw, open_play }
import ./samples
import ./shapes { zigzag }
import ./speaker { Speaker }

with test_tabs, Speaker = FakeSpeaker {}

const line_picture: Str = ".bubble:not(.answer) .portrait"
const reply_picture: Str = ".answer .portrait"

// Which ready-made face each bubble shows, going by its strokes' colors, and what that's called.
fn pictures(tab: BrowserTab) -> List<Text> {
  [line_picture, reply_picture].map(picture => {
    colors = attributes(tab, "{picture} path", "stroke")
    look = samples.faces.find_where(it => it.strokes.map(s => "{s.crayon.color}") == colors)
    name = tab.attribute(css(picture), "aria-label") else panic("it has no name")
    "{look else panic("it isn't a ready-made face")} {name}"
  })
}

const first_then_friend: List<Text> = ["0 Said by the first face", "1 Said by the friend"]

test "with two faces, each bubble has the one that says its words, all through a show" {
  set_time_limit(120s)
  tab = open_tab("/")
  tab.set_frame_rate(4)
  expect tab.count(css(".bubble .portrait")) == 0
  for button in ["Add a friend", "Add a line", "Play it all"] { tab.click(button) }
  var seen = List<(Bool, List<Text>)>()
  while tab.is_visible("Shush!") {
    now = (tab.count(css(".on-stage:first-child")) == 1, pictures(tab))
    if seen.last() != now { seen.push(now) }
    listen(1s)
  }

  expect seen == [(true, first_then_friend), (false, first_then_friend.reversed())]
  expect pictures(tab) == first_then_friend.reversed()
  for button in ["Swap speaker", "Choose the first face"] {
    tab.click(button)
    expect pictures(tab) == first_then_friend
  }

  tab.click("Remove friend")
  expect tab.count(css(".bubble .portrait")) == 0
}

test "a picture follows what's drawn on its face" {
  tab = open_play(argument())
  draw(tab, [(30, 30), (90, 30)])
  expect tab.attribute(css("{line_picture} path:nth-child(13)"), "d") == "M30 30L30 30L90 30L90 30"
  expect attributes(tab, "{reply_picture} path", "stroke")[0] == "#f266a5"
}

test "a picture is inside its bubble, and clear of the line and the words, however long they are" {
  set_time_limit(120s)
  var play = argument()
  play.set_speech(0, zigzag(List.filled_by(each(2, 150), i => (5 * i, 300 + i % 2 * 30))))
  tab = open_play(play)
  for (width, height) in [(360, 640), (390, 664), (820, 1100), (844, 390), (1280, 800)] {
    tab.resize(width, height)
    expect not tab.overflows_horizontally(css("html"))
    for bubble in [".bubble:not(.answer)", ".answer"] {
      picture = tab.bounding_box(css("{bubble} .portrait"))
      covered = tab.bounding_boxes(css("#speech, #melody, .word, .mark"))
      expect picture.width >= 30.0 and not covered.any(box => box.overlaps(picture))
      expect holds(tab.bounding_box(css(bubble)), picture)
    }
  }
}
