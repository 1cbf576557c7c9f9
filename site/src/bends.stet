// Finds the loops and the sharp corners in a line whose points are `step` apart.
import ./geometry { Point, area_of, degrees_turned, segments_cross }

pub const step = 3.0

// A crossing that closes less than this area is just an untidy corner.
const smallest_loop = 130.0

// These are counted in steps.
const near = 3
const far = 7

const gentlest_corner = 52.0

// Positions are indexes of the line's points.
pub data Loop { from: Int, to: Int }

// `tip` is the direction in which the corner points.
pub data Corner { at: Int, degrees: F64, tip: Point }

pub fn find_loops(points: [Point]) -> List<Loop> {
  var loops = List<Loop>()
  for to in 1..points.size {
    // Loops may overlap on the paper, as a spring's do, but no part of the line is in two.
    earliest = loops.last()?.to else 0
    from = crossing_before(points, earliest, to) else continue
    if area_of(points[from..to]) >= smallest_loop { loops.push(Loop { from, to }) }
  }

  loops
}

// The latest segment that's crossed by the one that ends at `to`.
fn crossing_before(points: [Point], earliest: Int, to: Int) -> Int? {
  var from = to - 3
  while from >= earliest {
    if segments_cross(points[from], points[from + 1], points[to - 1], points[to]) { return from }

    // From far away, the line needs many steps to come near, and those can be skipped.
    steps_away = points[from].distance_to(points[to]) / step
    from -= (steps_away - 2.0).to_int_clamped(low: 1)
  }

  none
}

pub fn find_corners(points: [Point], loops: [Loop]) -> List<Corner> {
  turns = List.filled_by(points.size, at => sharpness(points, at))
  var corners = List<Corner>()
  for at in far..points.size - far {
    if turns[at] >= gentlest_corner and is_peak(turns, at) { corners.push(corner_at(points, at)) }
  }

  corners.filter(corner => not loops.any(curl => is_tip_of(curl, corner, corners)))
}

// A corner looks sharp both from near and from far. A wave's crest does so only from far, and a
// shaky hand only from near.
fn sharpness(points: [Point], at: Int) -> F64 {
  if at < far or at + far >= points.size { return 0.0 }
  min(turn_within(points, at, near), turn_within(points, at, far))
}

fn turn_within(points: [Point], at: Int, steps: Int) -> F64 {
  degrees_turned(points[at - steps], points[at], points[at + steps])
}

// In a tie, the first point wins, so that one corner is never counted twice.
fn is_peak(turns: [F64], at: Int) -> Bool {
  turns[at - far..at].all(turn => turn < turns[at])
    and turns[at..at + far + 1].all(turn => turn <= turns[at])
}

fn corner_at(points: [Point], at: Int) -> Corner {
  tip = points[at] * 2.0 - points[at - far] - points[at + far]
  Corner { at, degrees: turn_within(points, at, far), tip }
}

// A narrow loop has one tight end, which is part of being a loop. A star has real corners.
fn is_tip_of(curl: Loop, corner: Corner, corners: [Corner]) -> Bool {
  curl.holds(corner) and corners.count(other => curl.holds(other)) == 1
}

fn Loop.holds(self, corner: Corner) -> Bool { @from <= corner.at <= @to }
