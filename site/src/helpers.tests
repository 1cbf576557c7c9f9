// Steps and questions that the page tests share.
import json
import math { tau }
import test_tabs { BoundingBox, BrowserTab, css, open_tab, wait }
import ./doodle { Doodle }
import ./face { Face }
import ./geometry { Dot, Line, Point, bounds_of, evenly_spaced }
import ./play { Actor, Play }
import ./samples
import ./shapes { zigzag }
import ./speaker { Speaker }

pub fn open_blank_page() -> BrowserTab {
  tab = open_tab("/")
  tab.click("Blank page")
  tab
}

// The text arrives as if another tab had saved it, since a test can store it only in an open page.
pub fn open_saved(text: Str) -> BrowserTab {
  tab = open_tab("/")
  tab.store(:unsent, "doodle", text)
  wait(100ms)
  tab
}

pub fn saved_play(tab: BrowserTab) -> Play? {
  json.try_decode<Play>(try tab.stored(:unsent, "doodle"))
}

pub fn only_doodle(play: Play) -> Doodle {
  ([actor], [line]) = (play.cast, play.lines) else panic("there's a friend or a second line")
  Doodle { face: actor.face, speech: line.speech, voice: actor.voice, mood: line.mood }
}

// Presses on the paper and drags through the corners, without letting go.
pub fn begin_line(tab: BrowserTab, paper: Str, corners: [(Int, Int)]) {
  for i, (x, y) in corners {
    tab.point_at(css(paper), F64(x), F64(y))
    if i == 0 { tab.pointer_down() }
  }
}

pub fn draw(tab: BrowserTab, corners: [(Int, Int)]) {
  begin_line(tab, "#face", corners)
  tab.pointer_up()
}

// Two eyes, a nose and a mouth, in that order.
pub fn draw_face(tab: BrowserTab) {
  draw(tab, [(220, 200)])
  draw(tab, [(380, 200)])
  draw(tab, [(300, 260), (280, 320), (320, 320)])
  draw(tab, [(200, 420), (400, 420)])
}

// Part of an oval, clockwise from one share of a turn to another. 0 is the top.
pub fn arc(center: (Int, Int), radii: (Int, Int), from: F64, to: F64, steps: Size = 24) -> Line {
  List.filled_by(steps + 1, i => {
    angle = tau * (from + (to - from) * F64(i) / F64(steps))
    Point {
      x: F64(center.0) + F64(radii.0) * angle.sin(),
      y: F64(center.1) - F64(radii.1) * angle.cos(),
    }.nearest_dot()
  })
}

pub const round_head: Line = arc((300, 300), (200, 200), 0.0, 1.0, steps: 48)
pub const plain_smile: Line = arc((300, 380), (100, 45), 0.75, 0.25)

pub const eyes_and_brows: List<Line> = [
  arc((225, 240), (25, 25), 0.0, 1.0, steps: 12),
  arc((375, 240), (25, 25), 0.0, 1.0, steps: 12),
  arc((225, 240), (5, 5), 0.0, 1.0, steps: 6),
  arc((375, 240), (5, 5), 0.0, 1.0, steps: 6),
  zigzag([(195, 195), (255, 195)]),
  zigzag([(345, 195), (405, 195)]),
]

pub fn draw_lines(tab: BrowserTab, lines: [Line]) {
  for line in lines { draw(tab, line.map(dot => (Int(dot.x), Int(dot.y)))) }
}

// An upright stretch between one edge of an outline and the next.
data Slit { middle: Point, height: F64, is_filled: Bool }

// SVG fills a place unless the edges above it run left as often as right.
fn slits_of(outline: [Point]) -> List<Slit> {
  bounds = bounds_of(outline)
  var slits = List<Slit>()
  for column in 0..24 {
    x = bounds.left + bounds.width() * (F64(column) + 0.51) / 24.0
    var edges = List<(F64, Int)>(), winding = 0
    for i, from in outline {
      to = outline[(i + 1) % outline.size]
      if (from.x < x) == (to.x < x) { continue }
      y = from.y + (to.y - from.y) * (x - from.x) / (to.x - from.x)
      edges.push((y, if from.x < x { 1 } else { -1 }))
    }

    edges.sort_by(edge => edge.0)
    for i in 1..edges.size {
      (top, bottom) = (edges[i - 1].0, edges[i].0)
      winding += edges[i - 1].1
      middle = Point { x, y: (top + bottom) / 2.0 }
      slits.push(Slit { middle, height: bottom - top, is_filled: winding != 0 })
    }
  }

  slits
}

// Whether anything between a level mouth's lips is left unfilled.
pub fn shows_skin(outline: [Point]) -> Bool {
  slits_of(outline).any(slit => not slit.is_filled and slit.height > 1.0)
}

// How wide a circle of the mouth's inside can be seen, clear of the lips' ink, which is 8 wide.
pub fn widest_view(outline: [Point]) -> F64 {
  ink = evenly_spaced(outline, 2.0)
  tallest = slits_of(outline).filter(slit => slit.is_filled).sorted_by(slit => -slit.height)
  tallest[..min(tallest.size, 24)]
      .filter_map(slit => ink.map(point => 2.0 * point.distance_to(slit.middle) - 8.0).min())
      .max()
    else 0.0
}

// A face whose strokes have these numbers of points. Each runs to and fro in a row of its own.
pub fn scribbles(sizes: [Int]) -> Face {
  var face = Face()
  for row, size in sizes {
    face.add(List.filled_by(size, i => Dot { x: 100 + i % 2 * 200, y: 100 + 2 * row }), :black)
  }

  face
}

// An attribute of each match, all of which are siblings.
pub fn attributes(tab: BrowserTab, selector: Str, name: Str) -> List<Text> {
  List.filled_by(tab.count(css(selector)), i => {
    tab.attribute(css("{selector}:nth-child({i + 1})"), name) else panic("there's no {name}")
  })
}

pub fn holds(outer: BoundingBox, inner: BoundingBox) -> Bool {
  outer.x <= inner.x
    and outer.y <= inner.y
    and inner.x + inner.width <= outer.x + outer.width
    and inner.y + inner.height <= outer.y + outer.height
}

// What the page takes each stroke for.
pub fn parts(tab: BrowserTab) -> Text { attributes(tab, "#face .stroke", "data-part").join(" ") }

pub fn draw_speech(tab: BrowserTab, corners: [(Int, Int)]) {
  begin_line(tab, "#speech", corners)
  tab.pointer_up()
}

// Three slopes of 130, which go up, down and up, and are read as "ah kah dah".
pub const spikes: List<(Int, Int)> = [(100, 250), (132, 124), (164, 250), (196, 124)]

// These say "ah tah", "ah bah" and "ah".
pub const line_a: List<(Int, Int)> = [(100, 220), (160, 100), (220, 220)]
pub const line_b: List<(Int, Int)> = [(100, 100), (160, 220), (220, 100)]
pub const line_c: List<(Int, Int)> = [(100, 165), (200, 165)]

// One face says A and B with Contrary, and then C with Complaint.
pub fn monologue() -> Play {
  var play = Play(Doodle { face: samples.faces[0], speech: zigzag(line_a) })
  play.add_line(0, 1, zigzag(line_b))
  play.add_line(1, 2, zigzag(line_c))
  play.set_mood(2, :complaint)
  play
}

// The same lines, with B given to a cat that has the Giant's voice.
pub fn argument() -> Play {
  var play = monologue()
  play.add_friend(Actor { id: 1, face: samples.faces[1], voice: :giant })
  play.give_line(1, 1)
  play
}

pub fn open_play(play: Play) -> BrowserTab {
  tab = open_saved(json.encode(play))
  tab.reload()
  tab
}

// Lines are counted from 1, as they are on the page.
pub fn choose_line(tab: BrowserTab, number: Int) {
  tab.click(css(".line-card:nth-child({number})"))
}

pub fn chosen_line(tab: BrowserTab) -> Int? {
  attributes(tab, ".line-card", "aria-pressed").find("true").map(position => position + 1)
}

// Chooses each line in turn, to read its words and its tone.
pub fn read_script(tab: BrowserTab) -> List<Text> {
  List.filled_by(tab.count(css(".line-card")), position => {
    choose_line(tab, position + 1)
    "{words(tab, "#said")} {chosen_tone(tab)}"
  })
}

// With a swing of 90, it ends by climbing 34 out of a dip, and with -90 by falling 34 from a crest.
pub fn sine_wave(swing: F64) -> List<(Int, Int)> {
  List.filled_by(64, i => {
    x = 40 + 10 * i
    (x, (165.0 + swing * (tau * F64(x) / 280.0).sin()).round().to_int() else panic("no height"))
  })
}

pub fn words(tab: BrowserTab, bubble: Str) -> Text { tab.texts(css("{bubble} > span")).join(" ") }

pub fn chosen_tone(tab: BrowserTab) -> Text {
  tab.texts(css("[aria-label='Its tone'] [aria-pressed=true]")).join(" ")
}

pub fn chosen_voice(tab: BrowserTab) -> Text {
  tab.texts(css("[aria-label=Voice] [aria-pressed=true]")).join(" ")
}

// Who says each line, as 0 for the first face and 1 for the friend.
pub fn speakers(tab: BrowserTab) -> Text { attributes(tab, ".line-card", "data-seat").join(" ") }

// Case 1 of the ticket, which gives the same lines, speakers and voices as `argument`.
pub fn write_argument(tab: BrowserTab) {
  draw_speech(tab, line_a)
  for button in ["Add a friend", "Giant", "Add a line"] { tab.click(button) }
  draw_speech(tab, line_b)
  tab.click("Add a line")
  draw_speech(tab, line_c)
  tab.click("Complaint")
}

// Presses Copy link, and gives the address for another tab to open.
pub fn copy_link(tab: BrowserTab) -> Text {
  tab.click("Copy link")
  expect tab.is_visible("Link copied. Send it to a friend!")
  copied = tab.copied() else panic("nothing was copied")
  "/#{copied.cut('#').1 else panic("the link has no doodle")}"
}

// A speaker that runs on the test's clock, and is heard `delay` late.
pub shared type FakeSpeaker { pub delay: Duration = 0s, pub started_at: Moment? = none }

pub FakeSpeaker is Speaker {
  fn play(edit self, _samples: [i16]) -> Speaker.play {
    @started_at = Clock.now()
    :playing
  }

  // It's -1 when nothing is playing, which lets a test ask.
  fn position(self) -> Int {
    start = @started_at else return -1
    max((Clock.now() - start - @delay).ms(), 0)
  }

  fn stop(edit self) { @started_at = none }
}

// A fake's clock stands still during a wait, so the page needs one more frame to catch up with it.
pub fn listen(time: Duration) {
  wait(time)
  wait(20ms)
}
