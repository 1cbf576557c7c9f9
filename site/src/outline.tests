// A head in pieces is as good as a whole one.
import test_tabs { BrowserTab, css, open_tab }
import ./face { Face }
import ./geometry { evenly_spaced }
import ./helpers/drawings { arc, eyes_and_brows, face_of, plain_smile, round_head }
import ./helpers/fake_speaker { FakeSpeaker, listen }
import ./helpers/questions { parts }
import ./helpers/steps { copy_link, draw, draw_lines, open_blank_page }
import ./picking { stroke_under }
import ./rig { limbs_of }
import ./samples
import ./shapes { curls, zigzag }
import ./speaker { Speaker }
import ./stroke { Crayon }

// README.md gives this limit.
expect most_snipped == 145.0 and most_pieces == 4

const features: List<Line> =
  eyes_and_brows + [zigzag([(300, 280), (280, 335), (320, 335)]), plain_smile]

// Each has its head first. Some have hair or an ear next, which begins where the head ends.
const closed_heads: List<Face> = samples.faces + [
  face_of([round_head] + features),
  face_of([round_head.reversed(), plain_smile] + eyes_and_brows),
  face_of(
    [round_head, zigzag([(300, 100), (290, 30)]), zigzag([(310, 40), (320, 100)])] + features
  ),
  face_of([round_head, curls(300.0, 440.0, 105.0, 80.0, 3)] + features),
  face_of(
    [arc((300, 300), (200, 200), 0.25, 1.25), arc((530, 300), (30, 40), 0.75, 1.75)] + features
  ),
  face_of([arc((300, 300), (280, 170), 0.75, 1.75)] + features),
  face_of([arc((300, 300), (170, 270), 0.5, 1.5)] + features),
  face_of([round_head, zigzag([(230, 250)]), zigzag([(370, 250)])]),
]

// These stop short and overshoot.
const rough_heads: List<Face> = [
  face_of([arc((300, 300), (200, 210), 0.03, 0.97)] + features),
  face_of([arc((300, 300), (200, 210), 0.45, 1.53)] + features),
]

// A place along a line, in thousandths of its length.
type Place = Int where 0 <= it <= 1000
type Snips = List<Place> where 1 <= it.size <= 3

// Gives the number of pieces that the head is left in.
fn snip_head(edit face: Face, places: [Place]) -> Int {
  rest = face.strokes.size - 1
  head = evenly_spaced(points_of(face.strokes[0].line), 1.0)
  for place in places {
    tap = head[(head.size - 1) * place / 1000].nearest_dot()
    if stroke_under([tap], face.strokes[..face.strokes.size - rest]) is some(i) {
      face.snip(i, tap)
    }
  }

  face.strokes.size - rest
}

// A limb has all that decides what a stroke is taken for, how it's filled and how it moves.
fn expect_like_whole(cut: Face, pieces: Int, whole: Face) {
  (limbs, expected) = (limbs_of(cut), limbs_of(whole))
  expect limbs[pieces..].map(it => it.motion) == expected[1..].map(it => it.motion)
  expect limbs[pieces..] == expected[1..]
  expect limbs[..pieces].all(it => it.part == :other and it.motion == :with_chin)
}

test "up to three snips of the head change no other stroke" (places: Snips) {
  for whole in closed_heads + rough_heads {
    var cut = copy whole
    pieces = snip_head(edit cut, places)
    expect_like_whole(cut, pieces, whole)
  }
}

// A snip of one of its tips leaves just a lower head, with no sign that it was ever higher.
test "nor do three snips of a head that's open at the top, away from its tips" (places: Snips) {
  whole = face_of([arc((300, 300), (200, 210), 0.13, 0.87)] + features)
  var cut = copy whole
  pieces = snip_head(edit cut, places.map(place => Place(150 + place * 7 / 10)))
  expect_like_whole(cut, pieces, whole)
}

test "a head in two halves is as good as a whole one, however they're drawn" (
  start: Place,
  reversed: (Bool, Bool),
  crayon: Crayon,
) {
  for whole in closed_heads {
    head = points_of(whole.strokes[0].line)
    ring = evenly_spaced(head, length_of(head) / 100.5).map(it => it.nearest_dot())
    from = ring.size * start / 1000
    turned = ring[from..] + ring[..from]
    one: Line = turned[..51]
    other: Line = turned[50..] + [turned[0]]
    var cut = face_of([if reversed.0 { one.reversed() } else { one }])
    cut.add(if reversed.1 { other.reversed() } else { other }, crayon)
    for stroke in whole.strokes[1..] { cut.add(stroke.line, stroke.crayon) }
    expect_like_whole(cut, 2, whole)
  }
}

test "a head stays the head when a piece is labeled, but a snipped mouth doesn't become one" {
  var face = face_of([round_head] + features)
  _ = snip_head(edit face, [400, 600])
  face.correct(1, :mouth)
  expect face.parts().map(it => it.name).join(" ")
    == "other mouth other eye eye eye eye brow brow other other"

  var headless = face_of([arc((300, 430), (150, 140), 0.0, 1.0)] + eyes_and_brows)
  headless.correct(0, :mouth)
  _ = snip_head(edit headless, [300])
  expect headless.parts().map(it => it.name).join(" ") == "other mouth eye eye eye eye brow brow"
}

// Pupils are filled in solid, and eyeballs in white.
fn expect_first_face(tab: BrowserTab, head_pieces: Int) {
  expect parts(tab) == "other ".repeat(head_pieces + 3) + "eye eye eye eye brow brow other mouth"
  expect tab.count(css(".tint[data-motion=eyeball]")) == 2
  expect tab.count(css(".tint[data-motion=pupil]")) == 2
}

test "a snipped head keeps its eyes, brows and mouth, after a reload and in a link too"
    with test_tabs {
  set_time_limit(120s)
  tab = open_tab("/")
  tab.click("Snip")
  draw(tab, [(359, 503)])
  expect_first_face(tab, 2)
  tab.click("Undo")
  draw(tab, [(275, 507)])
  draw(tab, [(485, 341)])
  expect_first_face(tab, 3)
  tab.reload()
  expect_first_face(tab, 3)
  expect_first_face(open_tab(copy_link(tab), browser: "friend"), 3)
}

test "the monster still talks with its head in three pieces"
    with test_tabs, Speaker = FakeSpeaker {} {
  set_time_limit(120s)
  tab = open_tab("/")
  for button in ["Another face", "Another face", "Snip"] { tab.click(button) }
  draw(tab, [(367, 508)])
  draw(tab, [(458, 455)])
  expect parts(tab) == "other other other other other eye eye brow mouth"
  tab.click("Say it!")
  listen(300ms)
  expect tab.count(css(".inside")) == 1
}

test "a drawn head can be snipped or drawn in halves, and a correction still beats the guess"
    with test_tabs {
  set_time_limit(120s)
  sides = [arc((300, 300), (200, 200), 0.0, 0.5), arc((300, 300), (200, 200), 1.0, 0.5)]
  is_halved = each(false, true)
  tab = open_blank_page()
  draw_lines(tab, if is_halved { sides[..] } else { [round_head] })
  draw_lines(tab, eyes_and_brows + [plain_smile])
  if not is_halved {
    expect parts(tab) == "other eye eye eye eye brow brow mouth"
    tab.click("Snip")
    draw(tab, [(300, 500)])
  }

  expect parts(tab) == "other other eye eye eye eye brow brow mouth"
  tab.click("Mouth")
  draw(tab, [(225, 195)])
  tab.click("Snip")
  draw(tab, [(500, 300)])
  expect parts(tab) == "other other other eye eye eye eye mouth brow other"
}
