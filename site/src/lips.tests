import ./geometry { Dot, Line, points_of }
import ./helpers/drawings { arc, plain_smile }
import ./helpers/mouths { open_outline, shows_skin, widest_view }
import ./opening { Opening, opened }
import ./shapes { bow, oval, zigzag }
import ./syllable { MouthShape }

test "a ring opens outward, whichever way round it was drawn" {
  ring = oval(300.0, 400.0, 100.0, 40.0)
  bounds = bounds_of(open_outline(each(ring, ring.reversed()), :gape))
  expect bounds.height().is_near(0.55 * 40.0 + 62.0, 2.0)
}

test "any scribble can be drawn open" (line: Line, shape: MouthShape) {
  expect open_outline(line, shape).all(point => point.x.is_finite() and point.y.is_finite())
}

// The outline is turned so that the mouth lies level. The smallest plain mouth's grin shows 12 of
// its inside, and any other has to show half that.
fn expect_inside_shown(line: Line, shape: MouthShape, is_grumpy: Bool) {
  lips = Lips(points_of(line))
  for openness in [0.2, 1.0] {
    (upper, lower) = opened(lips, Opening { shape, openness, is_grumpy })
    level = (upper + lower).map(it => Point { x: lips.axis.along(it), y: lips.axis.across(it) })
    expect not shows_skin(level)
    if openness == 1.0 { expect widest_view(level) >= 6.0 }
  }
}

test "however a mouth is drawn, it shows its inside and no skin" (
  line: Line,
  shape: MouthShape,
  is_grumpy: Bool,
) {
  for shrink in [1, 3, 8] {
    expect_inside_shown(
      line.map(it => Dot { x: it.x / shrink, y: it.y / shrink }),
      shape,
      is_grumpy,
    )
  }
}

test "so do the mouths that children draw, and some scribbles that once didn't" {
  line: Line = each(
    plain_smile + plain_smile.reversed() + plain_smile,
    arc((300, 400), (60, 30), 0.0, 2.0, steps: 48),
    arc((260, 400), (40, 25), 0.25, 1.25) + arc((340, 400), (40, 25), 0.75, -0.25),
    shapes.curls(200.0, 400.0, 420.0, 50.0, 4),
    zigzag([(260, 450), (330, 340)]),
    zigzag([(9, 18), (10, 17), (12, 18), (13, 4), (15, 26), (19, 22)]),
    zigzag([(0, 20), (20, 40), (0, 40), (0, 0), (0, 20)]),
    zigzag([(1, 25), (6, 4), (9, 40), (9, 9), (14, 26), (16, 18), (18, 34)]),
    zigzag([(10, 6), (13, 39), (16, 14), (25, 5), (30, 37), (31, 6), (38, 6)]),
    zigzag([(190, 395), (210, 365)]) + plain_smile + zigzag([(390, 365), (410, 395)]),
    zigzag(List.filled_by(50, i => (200 + 4 * i, 380 + i % 2 * 60))),
    zigzag(List.filled_by(20, i => (200 + i % 2 * 200, 380 + 3 * i))),
  )

  expect_inside_shown(line, each(MouthShape.all), each(false, true))
}

test "a plain smile's lips are both just its own line" {
  smile =
    points_of(each(plain_smile, plain_smile.reversed(), bow((205.0, 385.0), (398.0, 340.0), 42.0)))
  lips = Lips(smile)
  expect lips.upper == evenly_spaced(smile, 2.0) and lips.lower == lips.upper.reversed()
  expect lips.axis == Point { x: 1.0, y: 0.0 } and lips.center == bounds_of(lips.upper).center()
  expect lips.relief == 1.0
}

// Every point of the lips is worked out and drawn again on every frame.
test "a mouth that's colored in is quick enough to draw" {
  colored_in = zigzag(List.filled_by(2000, i => (200 + 25 * (i % 16 - 8).abs(), 385 + i / 29)))
  expect open_outline(colored_in, :gape).size < 4100
}

test "no scribble's lips have many more points than the longest stroke has dots, there and back" (
  pattern: Line,
  shape: MouthShape,
) {
  line: Line = List.filled_by(each(pattern.size, 2000), i => pattern[i % pattern.size])
  points = open_outline(line, shape)
  expect points.size < 4100 and points.all(point => point.x.is_finite() and point.y.is_finite())
  expect bounds_of(points).span() > 20.0
}
