import ./geometry { Bounds, Line, area_of, bounds_of, points_of }
import ./helpers/mouths { open_outline }
import ./shapes { bow, oval, zigzag }
import ./syllable { Vowel }

test "a straight mouth gapes to the size that its form gives" {
  bounds = bounds_of(open_outline(zigzag([(250, 400), (350, 400)]), :gape))
  expect bounds.left.is_near(257.5, 0.1) and bounds.right.is_near(342.5, 0.1)
  expect bounds.top.is_near(380.2, 0.1) and bounds.bottom.is_near(442.2, 0.1)
}

test "a grumpy grin has its corners below its middle, even if it was drawn as a smile" {
  lips = Lips(points_of(bow((200.0, 400.0), (400.0, 400.0), 40.0)))
  is_grumpy = each(false, true)
  (upper, _) = opened(lips, Opening { shape: :grin, openness: 1.0, is_grumpy })
  expect (upper[0].y > upper[upper.size / 2].y) == is_grumpy
}

test "every kind of mouth opens, and looks different for each shape" {
  line = each(
    bow((200.0, 400.0), (400.0, 400.0), 50.0),
    oval(300.0, 400.0, 40.0, 40.0),
    zigzag([(300, 400)]),
    zigzag([(300, 350), (300, 450)]),
  )

  var seen = List<Bounds>()
  for shape in MouthShape.all {
    expect area_of(open_outline(line, shape)) > 400.0
    bounds = bounds_of(open_outline(line, shape))
    expect seen.all(it => (it.width() - bounds.width()).hypot(it.height() - bounds.height()) > 12.0)
    seen.push(bounds)
  }
}

// Its width and its height, for a straight mouth that was drawn 100 wide.
fn size_for(vowel: Vowel) -> (F64, F64) {
  bounds = bounds_of(open_outline(zigzag([(250, 400), (350, 400)]), vowel.shape))
  (bounds.width(), bounds.height())
}

test "each vowel looks as it does on a real mouth" {
  (ah, oh, ee, oo, eh) = (size_for(:ah), size_for(:oh), size_for(:ee), size_for(:oo), size_for(:eh))

  // The lips draw in from ee to oo, and the jaw drops from ee to ah.
  expect ee.0 > eh.0 > ah.0 > oh.0 > oo.0
  expect ee.1 < oo.1 < eh.1 < oh.1 < ah.1

  // These two are round.
  expect oh.0.is_near(oh.1, 5.0) and oo.0.is_near(oo.1, 5.0)
}

test "a tooth rises with the upper lip, and a tongue drops with the lower" {
  lips = Lips(points_of(zigzag([(250, 400), (350, 400)])))
  opening = Opening { shape: :gape, openness: 1.0 }
  expect carry(lips, [Point { x: 300.0, y: 390.0 }], opening)[0].y.is_near(374.7, 0.1)
  expect carry(lips, [Point { x: 300.0, y: 410.0 }], opening)[0].y.is_near(447.7, 0.1)
}

test "the lips of any scribble are seen to move" (line: Line, shape: MouthShape) {
  lips = Lips(points_of(line))
  (shut, open) =
    (opened(lips, Opening { shape, openness: 0.0 }), opened(lips, Opening { shape, openness: 1.0 }))
  expect furthest_move(shut.0, open.0) + furthest_move(shut.1, open.1) >= 6.0
}

fn furthest_move(from: [Point], to: [Point]) -> F64 {
  List.filled_by(from.size, i => from[i].distance_to(to[i])).max() else panic("a lip is missing")
}
