import random
import ./geometry { Dot, Line }
import ./shapes { bow, oval, zigzag }

// A stroke, and what a person would take it for.
data Drawn { part: Part, line: Line }

fn mouth(line: Line) -> Drawn { Drawn { part: :mouth, line } }
fn eye(line: Line) -> Drawn { Drawn { part: :eye, line } }
fn brow(line: Line) -> Drawn { Drawn { part: :brow, line } }
fn other(line: Line) -> Drawn { Drawn { part: :other, line } }

const head: List<Drawn> = [other(oval(300.0, 300.0, 400.0, 440.0))]
const smile: List<Drawn> = [mouth(bow((210.0, 390.0), (390.0, 390.0), 50.0))]
const dots: List<Drawn> = [eye(zigzag([(230, 250)])), eye(zigzag([(372, 256)]))]

const rings: List<Drawn> = [
  eye(oval(230.0, 250.0, 70.0, 70.0)), eye(oval(370.0, 250.0, 80.0, 76.0)),
]

const nose: List<Drawn> = [other(zigzag([(300, 280), (275, 345), (320, 345)]))]

const brows: List<Drawn> = [
  brow(bow((190.0, 195.0), (265.0, 190.0), -15.0)),
  brow(bow((335.0, 190.0), (410.0, 195.0), -15.0)),
]

const trimmings: List<Drawn> = [
  other(oval(80.0, 260.0, 60.0, 60.0)),
  other(oval(520.0, 260.0, 60.0, 60.0)),
  other(oval(165.0, 345.0, 50.0, 50.0)),
  other(oval(435.0, 345.0, 50.0, 50.0)),
  other(zigzag([(180, 120), (220, 30), (270, 90), (320, 20), (360, 90), (420, 50)])),
  other(bow((280.0, 480.0), (320.0, 480.0), 8.0)),
]

// The order in which the strokes were drawn makes no difference, and nor does the face's size.
fn expect_recognized(face: [Drawn]) {
  var shuffled = face.map(it => it), dice = random.new(1)
  for percent in [100, 120, 70, 50] {
    dice.shuffle(edit shuffled)
    strokes = shuffled.map(it => Stroke { line: scaled(it.line, percent) })
    expect guess_parts(strokes).parts == shuffled.map(it => it.part)
  }
}

fn scaled(line: Line, percent: Int) -> Line {
  line.map(dot => Dot { x: dot.x * percent / 100, y: dot.y * percent / 100 })
}

test "a smiley, with or without a head" {
  expect_recognized(head + dots + smile)
  expect_recognized(dots + smile)
  expect_recognized(rings + dots + brows + nose + smile)
}

test "ears, cheeks, hair, a nose and a chin are left alone" {
  expect_recognized(head + rings + dots + brows + nose + smile + trimmings)
  expect_recognized(head + dots + smile + trimmings)
}

test "a small round mouth beats a wider nose" {
  expect_recognized(head + dots + nose + [mouth(oval(300.0, 420.0, 30.0, 36.0))])
}

test "teeth and a tongue aren't the mouth" {
  teeth: List<Drawn> = [
    other(zigzag([(270, 375), (270, 400)])),
    other(zigzag([(330, 375), (330, 400)])),
  ]
  grin: List<Drawn> = [
    mouth(oval(300.0, 410.0, 200.0, 80.0)), other(oval(300.0, 435.0, 60.0, 24.0)),
  ]
  expect_recognized(head + rings + grin + teeth)
}

test "a head can be two halves, with other strokes drawn between them" {
  top = other(bow((100.0, 300.0), (500.0, 300.0), -220.0))
  bottom = other(bow((104.0, 310.0), (494.0, 290.0), 220.0))
  expect_recognized([top, bottom] + rings + dots + brows + nose + smile)
  expect_recognized([top, bottom])
}

test "the guess says which strokes are the head, whether that's one, two or none" {
  halves = [
    other(bow((100.0, 300.0), (500.0, 300.0), -220.0)),
    other(bow((104.0, 310.0), (494.0, 290.0), 220.0)),
  ]

  (outline, positions) = each<(List<Drawn>, List<Int>)>((head, [2]), (halves, [2, 3]), ([], []))
  expect guess_parts((dots + outline + smile).map(it => Stroke { line: it.line })).head == positions
}

test "a big toothy grin in two strokes isn't taken for a head" {
  lips = [bow((170.0, 400.0), (430.0, 400.0), -50.0), bow((430.0, 400.0), (170.0, 400.0), 90.0)]
  teeth = [250, 300, 350].map(x => zigzag([(x, 365), (x, 400)]))
  parts = guess_parts((rings.map(it => it.line) + lips + teeth).map(line => Stroke { line })).parts
  expect parts[..2] == [:eye, :eye] and parts[2..4].has(:mouth)
}

test "sleepy eyes are told from their brows" {
  left = eye(bow((195.0, 250.0), (265.0, 250.0), 15.0))
  right = eye(bow((335.0, 250.0), (405.0, 250.0), 15.0))
  expect_recognized(head + brows + smile + [left, right])
}

test "a wink and a cyclops" {
  expect_recognized(head + smile + [rings[0], eye(bow((335.0, 255.0), (405.0, 255.0), -12.0))])
  expect_recognized(
    head + smile + [eye(oval(300.0, 230.0, 120.0, 120.0)), eye(zigzag([(305, 235)]))]
  )
}

test "a face that's half drawn has no mouth yet" {
  expect_recognized([])
  expect_recognized(head)
  expect_recognized(head + [rings[0]])
  expect_recognized(head + rings + brows)
  expect_recognized(rings)
}

test "a smile by itself can talk" { expect_recognized(smile) }

test "any scribble gets at most one mouth" (strokes: List<Stroke>) {
  expect guess_parts(strokes).parts.count(part => part == :mouth) <= 1
}
