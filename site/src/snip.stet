// Cuts a gap in a line. Distances are measured along it.
import ./geometry { Dot, Line, Point, length_of, points_of }

pub const half_gap = 20.0
pub const shortest_piece = 10.0

// What's left on each side of a gap at the place that's nearest to `tap`, or with none, halfway.
pub fn pieces_of(line: Line, tap: Dot?) -> List<Line> {
  claim result.size <= 2
  claim every piece in result { length_of(points_of(piece)) >= 10.0 }

  // No ink is added: each piece follows the line from one of its ends, and stops somewhere on it.
  claim every piece in result {
    is_start_of(piece, line) or is_start_of(piece.reversed(), line.reversed())
  }

  points = points_of(line)
  length = length_of(points)
  center = if tap is some(dot) { distance_to_nearest(points, dot.point()) } else { length / 2.0 }
  before = start_of(line, center - half_gap)
  after = start_of(line.reversed(), length - center - half_gap).map(it => Line(it.reversed()))
  [before, after].filter_map(it => it).filter(it => length_of(points_of(it)) >= shortest_piece)
}

// How far along the points is the place that's nearest to `tap`. It may be between two of them.
fn distance_to_nearest(points: [Point], tap: Point) -> F64 {
  var nearest = 0.0, least = F64.infinity(), walked = 0.0
  for i in 1..points.size {
    (from, to) = (points[i - 1], points[i])
    length = from.distance_to(to)
    if length == 0.0 { continue }
    ahead = ((tap - from).along(to - from) / length).clamp(0.0, length)
    gap = tap.distance_to(from + (to - from) * (ahead / length))
    if gap < least {
      nearest = walked + ahead
      least = gap
    }

    walked += length
  }

  nearest
}

// The first `length` of a line, or none if that's nothing.
fn start_of(line: Line, length: F64) -> Line? {
  claim if result is some(piece) { is_start_of(piece, line) }

  if length <= 0.0 { return none }
  var ahead = length
  for i in 1..line.size {
    step = line[i - 1].point().distance_to(line[i].point())
    if ahead <= step {
      share = (F64(whole) * ahead / step).round().to_int_clamped(0, whole)
      return line[..i] + [dot_between(line[i - 1], line[i], share)]
    }

    ahead -= step
  }

  panic("a piece is shorter than its line")
}

// A share of the way from one dot to the next is a whole number, so that its rounding can be
// proved.
const whole = 10_000
type Share = Int where 0 <= it <= whole

fn dot_between(from: Dot, to: Dot, share: Share) -> Dot {
  claim lies_on(result, from, to)

  Dot {
    x: (from.x * (whole - share) + to.x * share + whole / 2) / whole,
    y: (from.y * (whole - share) + to.y * share + whole / 2) / whole,
  }
}

// It has the line's own dots, but for its last, which is on the way to the line's next.
pub spec fn is_start_of(piece: [Dot], line: [Dot]) -> Bool {
  last = piece.size - 1
  1 <= last < line.size
    and piece[..last] == line[..last]
    and lies_on(piece[last], line[last - 1], line[last])
}

// Some place between `from` and `to` is within half a unit of `dot`, both across and down.
spec fn lies_on(dot: Dot, from: Dot, to: Dot) -> Bool {
  any share in 0..=10_000 {
    (10_000 * (dot.x - from.x) - share * (to.x - from.x)).abs() <= 5000
      and (10_000 * (dot.y - from.y) - share * (to.y - from.y)).abs() <= 5000
  }
}
