// Works out which stroke a child means when they tap one, or rub along it.
import ./geometry { Dot, Point, evenly_spaced, points_of }
import ./stroke { Stroke }

// About the width of a fingertip on a phone.
const reach = 36.0

// A long rub is judged by about this many of its dots.
const samples = 12

pub fn stroke_under(gesture: [Dot], strokes: [Stroke]) -> Int? {
  touches = gesture.chunks(1 + gesture.size / samples).map(dots => dots[0].point())
  var nearest: Int? = none, least = F64.infinity()
  for i, stroke in strokes {
    points = evenly_spaced(points_of(stroke.line), 4.0)
    gaps = touches.map(touch => gap_between(touch, points))

    // A tie goes to the later stroke, which is the one on top.
    if gaps.any(gap => gap <= reach) and gaps.sum() <= least {
      nearest = i
      least = gaps.sum()
    }
  }

  nearest
}

fn gap_between(touch: Point, points: [Point]) -> F64 {
  points.map(point => point.distance_to(touch)).min() else F64.infinity()
}
