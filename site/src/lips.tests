import ./geometry { Bounds, Dot, Line, area_of, points_of }
import ./helpers/drawings { arc, plain_smile }
import ./helpers/mouths { shows_skin, widest_view }
import ./shapes { bow, oval, zigzag }
import ./syllable { Vowel }

fn outline(line: Line, shape: MouthShape) -> List<Point> {
  (upper, lower) = Lips(points_of(line)).opened(Opening { shape, openness: 1.0 })
  upper + lower
}

test "a straight mouth gapes to the size that its form gives" {
  bounds = bounds_of(outline(zigzag([(250, 400), (350, 400)]), :gape))
  expect bounds.left.is_near(257.5, 0.1) and bounds.right.is_near(342.5, 0.1)
  expect bounds.top.is_near(380.2, 0.1) and bounds.bottom.is_near(442.2, 0.1)
}

test "a grumpy grin has its corners below its middle, even if it was drawn as a smile" {
  lips = Lips(points_of(bow((200.0, 400.0), (400.0, 400.0), 40.0)))
  is_grumpy = each(false, true)
  (upper, _) = lips.opened(Opening { shape: :grin, openness: 1.0, is_grumpy })
  expect (upper[0].y > upper[upper.size / 2].y) == is_grumpy
}

test "a ring opens outward, whichever way round it was drawn" {
  ring = oval(300.0, 400.0, 100.0, 40.0)
  bounds = bounds_of(outline(each(ring, ring.reversed()), :gape))
  expect bounds.height().is_near(0.55 * 40.0 + 62.0, 2.0)
}

test "every kind of mouth opens, and looks different for each shape" {
  line = each(
    bow((200.0, 400.0), (400.0, 400.0), 50.0),
    oval(300.0, 400.0, 40.0, 40.0),
    zigzag([(300, 400)]),
    zigzag([(300, 350), (300, 450)]),
  )

  var seen = List<Bounds>()
  for shape in MouthShape.all {
    expect area_of(outline(line, shape)) > 400.0
    bounds = bounds_of(outline(line, shape))
    expect seen.all(it => (it.width() - bounds.width()).hypot(it.height() - bounds.height()) > 12.0)
    seen.push(bounds)
  }
}

test "any scribble can be drawn open" (line: Line, shape: MouthShape) {
  expect outline(line, shape).all(point => point.x.is_finite() and point.y.is_finite())
}

// The outline is turned so that the mouth lies level. The smallest plain mouth's grin shows 12 of
// its inside, and any other has to show half that.
fn expect_inside_shown(line: Line, shape: MouthShape, is_grumpy: Bool) {
  lips = Lips(points_of(line))
  for openness in [0.2, 1.0] {
    (upper, lower) = lips.opened(Opening { shape, openness, is_grumpy })
    level = (upper + lower).map(it => Point { x: lips.axis.along(it), y: lips.axis.across(it) })
    expect not shows_skin(level)
    if openness == 1.0 { expect widest_view(level) >= 6.0 }
  }
}

test "however a mouth is drawn, it shows its inside and no skin" (
  line: Line,
  shape: MouthShape,
  is_grumpy: Bool,
) {
  for shrink in [1, 3, 8] {
    expect_inside_shown(
      line.map(it => Dot { x: it.x / shrink, y: it.y / shrink }),
      shape,
      is_grumpy,
    )
  }
}

test "so do the mouths that children draw, and some scribbles that once didn't" {
  line: Line = each(
    plain_smile + plain_smile.reversed() + plain_smile,
    arc((300, 400), (60, 30), 0.0, 2.0, steps: 48),
    arc((260, 400), (40, 25), 0.25, 1.25) + arc((340, 400), (40, 25), 0.75, -0.25),
    shapes.curls(200.0, 400.0, 420.0, 50.0, 4),
    zigzag([(260, 450), (330, 340)]),
    zigzag([(9, 18), (10, 17), (12, 18), (13, 4), (15, 26), (19, 22)]),
    zigzag([(0, 20), (20, 40), (0, 40), (0, 0), (0, 20)]),
    zigzag([(1, 25), (6, 4), (9, 40), (9, 9), (14, 26), (16, 18), (18, 34)]),
    zigzag([(10, 6), (13, 39), (16, 14), (25, 5), (30, 37), (31, 6), (38, 6)]),
    zigzag([(190, 395), (210, 365)]) + plain_smile + zigzag([(390, 365), (410, 395)]),
    zigzag(List.filled_by(50, i => (200 + 4 * i, 380 + i % 2 * 60))),
    zigzag(List.filled_by(20, i => (200 + i % 2 * 200, 380 + 3 * i))),
  )

  expect_inside_shown(line, each(MouthShape.all), each(false, true))
}

test "a plain smile's lips are both just its own line" {
  smile =
    points_of(each(plain_smile, plain_smile.reversed(), bow((205.0, 385.0), (398.0, 340.0), 42.0)))
  lips = Lips(smile)
  expect lips.upper == evenly_spaced(smile, 2.0) and lips.lower == lips.upper.reversed()
  expect lips.axis == Point { x: 1.0, y: 0.0 } and lips.center == bounds_of(lips.upper).center()
  expect lips.relief == 1.0
}

// Every point of the lips is worked out and drawn again on every frame.
test "a mouth that's colored in is quick enough to draw" {
  colored_in = zigzag(List.filled_by(2000, i => (200 + 25 * (i % 16 - 8).abs(), 385 + i / 29)))
  expect outline(colored_in, :gape).size < 4100
}

test "no scribble's lips have many more points than the longest stroke has dots, there and back" (
  pattern: Line,
  shape: MouthShape,
) {
  line: Line = List.filled_by(each(pattern.size, 2000), i => pattern[i % pattern.size])
  points = outline(line, shape)
  expect points.size < 4100 and points.all(point => point.x.is_finite() and point.y.is_finite())
  expect bounds_of(points).span() > 20.0
}

// Its width and its height, for a straight mouth that was drawn 100 wide.
fn size_for(vowel: Vowel) -> (F64, F64) {
  bounds = bounds_of(outline(zigzag([(250, 400), (350, 400)]), vowel.shape))
  (bounds.width(), bounds.height())
}

test "each vowel looks as it does on a real mouth" {
  (ah, oh, ee, oo, eh) = (size_for(:ah), size_for(:oh), size_for(:ee), size_for(:oo), size_for(:eh))

  // The lips draw in from ee to oo, and the jaw drops from ee to ah.
  expect ee.0 > eh.0 > ah.0 > oh.0 > oo.0
  expect ee.1 < oo.1 < eh.1 < oh.1 < ah.1

  // These two are round.
  expect oh.0.is_near(oh.1, 5.0) and oo.0.is_near(oo.1, 5.0)
}

test "a tooth rises with the upper lip, and a tongue drops with the lower" {
  lips = Lips(points_of(zigzag([(250, 400), (350, 400)])))
  opening = Opening { shape: :gape, openness: 1.0 }
  expect lips.carry([Point { x: 300.0, y: 390.0 }], opening)[0].y.is_near(374.7, 0.1)
  expect lips.carry([Point { x: 300.0, y: 410.0 }], opening)[0].y.is_near(447.7, 0.1)
}

test "the lips of any scribble are seen to move" (line: Line, shape: MouthShape) {
  lips = Lips(points_of(line))
  (shut, open) =
    (lips.opened(Opening { shape, openness: 0.0 }), lips.opened(Opening { shape, openness: 1.0 }))
  expect furthest_move(shut.0, open.0) + furthest_move(shut.1, open.1) >= 6.0
}

fn furthest_move(from: [Point], to: [Point]) -> F64 {
  List.filled_by(from.size, i => from[i].distance_to(to[i])).max() else panic("a lip is missing")
}
