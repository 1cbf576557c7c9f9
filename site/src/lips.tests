import ./geometry { Bounds, Line, area_of, points_of }
import ./shapes { bow, oval, zigzag }

fn outline(line: Line, shape: MouthShape) -> List<Point> {
  (upper, lower) = Lips(points_of(line)).opened(Opening { shape, openness: 1.0 })
  upper + lower
}

test "a straight mouth gapes to the size that its form gives" {
  bounds = bounds_of(outline(zigzag([(250, 400), (350, 400)]), :gape))
  expect bounds.left.is_near(257.5, 0.1) and bounds.right.is_near(342.5, 0.1)
  expect bounds.top.is_near(380.2, 0.1) and bounds.bottom.is_near(442.2, 0.1)
}

test "a grumpy grin has its corners below its middle, even if it was drawn as a smile" {
  lips = Lips(points_of(bow((200.0, 400.0), (400.0, 400.0), 40.0)))
  is_grumpy = each(false, true)
  (upper, _) = lips.opened(Opening { shape: :grin, openness: 1.0, is_grumpy })
  expect (upper[0].y > upper[upper.size / 2].y) == is_grumpy
}

test "a ring opens outward, whichever way round it was drawn" {
  ring = oval(300.0, 400.0, 100.0, 40.0)
  bounds = bounds_of(outline(each(ring, ring.reversed()), :gape))
  expect bounds.height().is_near(0.55 * 40.0 + 62.0, 2.0)
}

test "every kind of mouth opens, and looks different for each shape" {
  line = each(
    bow((200.0, 400.0), (400.0, 400.0), 50.0),
    oval(300.0, 400.0, 40.0, 40.0),
    zigzag([(300, 400)]),
    zigzag([(300, 350), (300, 450)]),
  )

  var seen = List<Bounds>()
  for shape in MouthShape.all {
    expect area_of(outline(line, shape)) > 400.0
    bounds = bounds_of(outline(line, shape))
    expect seen.all(it => (it.width() - bounds.width()).hypot(it.height() - bounds.height()) > 12.0)
    seen.push(bounds)
  }
}

test "any scribble can be drawn open" (line: Line, shape: MouthShape) {
  expect outline(line, shape).all(point => point.x.is_finite() and point.y.is_finite())
}
