// Lines to build ready-made drawings from.
import math { tau }
import ./geometry { Dot, Line, Point }

// Straight from each corner to the next.
pub fn zigzag(corners: [(Int, Int)]) -> Line { corners.map(((x, y)) => Dot { x, y }) }

// An oval with a little wobble, as a hand would draw it.
pub fn oval(x: F64, y: F64, width: F64, height: F64) -> Line {
  traced(20 + ((width + height) / 12.0).to_int_clamped(0, 100), share => {
    angle = tau * (share - 0.3)
    radius = 0.5 + 0.008 * (3.0 * angle + x).sin()
    Point { x: x + width * radius * angle.cos(), y: y + height * radius * angle.sin() }
  })
}

// A curve whose middle hangs `sag` below its ends, so a smile has a positive sag.
pub fn bow(left: (F64, F64), right: (F64, F64), sag: F64) -> Line {
  traced(20, share => Point {
    x: left.0 + (right.0 - left.0) * share,
    y: left.1 + (right.1 - left.1) * share + 4.0 * sag * share * (1.0 - share),
  })
}

// A smooth wave that goes up first.
pub fn wave(left: F64, right: F64, y: F64, swing: F64, count: F64) -> Line {
  traced(60, share => Point {
    x: left + (right - left) * share,
    y: y - swing * (tau * count * share).sin(),
  })
}

// A row of loops that stand on `y`, like joined-up writing.
pub fn curls(left: F64, right: F64, y: F64, height: F64, count: Int) -> Line {
  traced(36 * count, share => {
    angle = tau * F64(count) * share
    Point {
      x: left + (right - left) * (share + 0.42 * angle.sin() / F64(count)),
      y: y - height * (1.0 - angle.cos()) / 2.0,
    }
  })
}

// Follows `place` from 0 to 1.
fn traced(steps: Size, place: fn(F64) -> Point) -> Line {
  List.filled_by(steps + 1, i => place(F64(i) / F64(steps)).nearest_dot())
}
