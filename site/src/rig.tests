import ./geometry { Line, evenly_spaced, length_of }
import ./helpers/drawings { arc, eyes_and_brows, face_of, plain_smile, round_head }
import ./picking { stroke_under }
import ./samples
import ./shapes { curls, zigzag }
import ./syllable { Sound, Syllable, Tune }

test "each stroke of a face moves in its own way" {
  var face = samples.faces[0]
  face.add(zigzag([(205, 385), (398, 378)]), :red)
  motions = limbs_of(face).map(limb => limb.motion.name)
  expect motions[3..].join(" ")
    == "with_chin eyeball eyeball pupil pupil left_brow right_brow with_chin lips with_lips"
}

test "the lips stay close for a consonant, and are wide open for its vowel" {
  tune = Tune { first: 0, middle: 0, last: 0 }
  syllable = Syllable { sound: Sound { consonant: :m, vowel: :ah }, tune, length: 300 }
  cue = Cue { start: 1000, syllable }
  expect [1000, 1070, 1120, 1250, 1299].map(time => openness_at(cue, time))
    == [0.2, 0.2, 1.0, 1.0, 0.3]
}

test "the mouth turns down only for a complaint, and not for the line before it" {
  tune = Tune { first: 0, middle: 0, last: 0 }
  said = [Syllable { sound: Sound { vowel: :ee }, tune, length: 300 }]
  expect opening_at(Score(said, :complaint), 200)?.is_grumpy == false
  expect opening_at(Score(said, :complaint), 1200)?.is_grumpy == true
  expect opening_at(Score(said, :question), 1200)?.is_grumpy == false
}

const features: List<Line> =
  eyes_and_brows + [zigzag([(300, 280), (280, 335), (320, 335)]), plain_smile]

// Each has its head first. Some have hair or an ear next, which begins where the head ends.
const closed_heads: List<Face> = samples.faces + [
  face_of([round_head] + features),
  face_of([round_head.reversed(), plain_smile] + eyes_and_brows),
  face_of(
    [round_head, zigzag([(300, 100), (290, 30)]), zigzag([(310, 40), (320, 100)])] + features
  ),
  face_of([round_head, curls(300.0, 440.0, 105.0, 80.0, 3)] + features),
  face_of(
    [arc((300, 300), (200, 200), 0.25, 1.25), arc((530, 300), (30, 40), 0.75, 1.75)] + features
  ),
  face_of([arc((300, 300), (280, 170), 0.75, 1.75)] + features),
  face_of([arc((300, 300), (170, 270), 0.5, 1.5)] + features),
  face_of([round_head, zigzag([(230, 250)]), zigzag([(370, 250)])]),
]

// These stop short and overshoot.
const rough_heads: List<Face> = [
  face_of([arc((300, 300), (200, 210), 0.03, 0.97)] + features),
  face_of([arc((300, 300), (200, 210), 0.45, 1.53)] + features),
]

// A place along a line, in thousandths of its length.
type Place = Int where 0 <= it <= 1000
type Snips = List<Place> where 1 <= it.size <= 3

// Gives the number of pieces that the head is left in.
fn snip_head(edit face: Face, places: [Place]) -> Int {
  rest = face.strokes.size - 1
  head = evenly_spaced(points_of(face.strokes[0].line), 1.0)
  for place in places {
    tap = head[(head.size - 1) * place / 1000].nearest_dot()
    if stroke_under([tap], face.strokes[..face.strokes.size - rest]) is some(i) {
      face.snip(i, tap)
    }
  }

  face.strokes.size - rest
}

// A limb has all that decides what a stroke is taken for, how it's filled and how it moves.
fn expect_like_whole(cut: Face, pieces: Int, whole: Face) {
  (limbs, expected) = (limbs_of(cut), limbs_of(whole))
  expect limbs[pieces..].map(it => it.motion) == expected[1..].map(it => it.motion)
  expect limbs[pieces..] == expected[1..]
  expect limbs[..pieces].all(it => it.part == :other and it.motion == :with_chin)
}

test "up to three snips of the head change no other stroke" (places: Snips) {
  for whole in closed_heads + rough_heads {
    var cut = copy whole
    pieces = snip_head(edit cut, places)
    expect_like_whole(cut, pieces, whole)
  }
}

// A snip of one of its tips leaves just a lower head, with no sign that it was ever higher.
test "nor do three snips of a head that's open at the top, away from its tips" (places: Snips) {
  whole = face_of([arc((300, 300), (200, 210), 0.13, 0.87)] + features)
  var cut = copy whole
  pieces = snip_head(edit cut, places.map(place => Place(150 + place * 7 / 10)))
  expect_like_whole(cut, pieces, whole)
}

test "a head in two halves is as good as a whole one, however they're drawn" (
  start: Place,
  reversed: (Bool, Bool),
  crayon: Crayon,
) {
  for whole in closed_heads {
    head = points_of(whole.strokes[0].line)
    ring = evenly_spaced(head, length_of(head) / 100.5).map(it => it.nearest_dot())
    from = ring.size * start / 1000
    turned = ring[from..] + ring[..from]
    one: Line = turned[..51]
    other: Line = turned[50..] + [turned[0]]
    var cut = face_of([if reversed.0 { one.reversed() } else { one }])
    cut.add(if reversed.1 { other.reversed() } else { other }, crayon)
    for stroke in whole.strokes[1..] { cut.add(stroke.line, stroke.crayon) }
    expect_like_whole(cut, 2, whole)
  }
}

test "a head stays the head when a piece is labeled, but a snipped mouth doesn't become one" {
  var face = face_of([round_head] + features)
  _ = snip_head(edit face, [400, 600])
  face.correct(1, :mouth)
  expect face.parts().map(it => it.name).join(" ")
    == "other mouth other eye eye eye eye brow brow other other"

  var headless = face_of([arc((300, 430), (150, 140), 0.0, 1.0)] + eyes_and_brows)
  headless.correct(0, :mouth)
  _ = snip_head(edit headless, [300])
  expect headless.parts().map(it => it.name).join(" ") == "other mouth eye eye eye eye brow brow"
}
