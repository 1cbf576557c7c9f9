// Lines as they're drawn, and ways to measure them. The y axis points down the paper.

pub const widest_paper = 800

// A drawing is kept in whole numbers, so that nothing in it can be infinite or far off the paper.
pub type Coordinate = Int where 0 <= it <= widest_paper
pub data Dot { x: Coordinate, y: Coordinate }

pub const most_dots = 2000
pub type Line = List<Dot> where 1 <= it.size <= most_dots

pub data Point { x: F64, y: F64 }
pub Point is vector

pub fn Dot.point(self) -> Point { Point { x: F64(@x), y: F64(@y) } }
pub fn points_of(dots: [Dot]) -> List<Point> { dots.map(dot => dot.point()) }

pub fn Point.nearest_dot(self) -> Dot {
  Dot {
    x: @x.round().to_int_clamped(0, widest_paper),
    y: @y.round().to_int_clamped(0, widest_paper),
  }
}

pub fn Point.distance_to(self, other: Point) -> F64 {
  gap = other - self
  gap.along(gap).sqrt()
}

// These two are the dot product and the cross product.
pub fn Point.along(self, other: Point) -> F64 { @x * other.x + @y * other.y }
pub fn Point.across(self, other: Point) -> F64 { @x * other.y - @y * other.x }

pub fn length_of(points: [Point]) -> F64 {
  claim identical(result, path_length(points))

  var length = 0.0
  for i in 1..points.size { length += points[i - 1].distance_to(points[i]) }
  length
}

// What claims mean by a distance, in a straight line and along a drawn one.
pub spec fn straight_length(from: Point, to: Point) -> F64 {
  (across, down) = (to.x - from.x, to.y - from.y)
  (across * across + down * down).sqrt()
}

pub spec fn path_length(points: [Point]) -> F64 {
  last = points.size - 1
  if last < 1 { return 0.0 }
  path_length(points[..last]) + straight_length(points[last - 1], points[last])
}

// The area inside the points, with the last joined to the first.
pub fn area_of(points: [Point]) -> F64 {
  var doubled = 0.0
  for i, point in points { doubled += point.across(points[(i + 1) % points.size]) }
  doubled.abs() / 2.0
}

// The same line with a point at every `step` along it, so that the pen's speed doesn't matter.
pub fn evenly_spaced(points: [Point], step: F64) -> List<Point> {
  var spaced: List<Point> = [points.first() else return []]
  var ahead = step
  for i in 1..points.size {
    (from, to) = (points[i - 1], points[i])
    length = from.distance_to(to)
    while ahead <= length {
      spaced.push(from + (to - from) * (ahead / length))
      ahead += step
    }

    ahead -= length
  }

  spaced
}

// Whether the segment from a to b crosses the one from c to d. Ending on the other counts, since
// lines of whole dots may run together for a while as they cross.
pub fn segments_cross(a: Point, b: Point, c: Point, d: Point) -> Bool {
  if lies_between(a, d, b) or lies_between(c, b, d) { return true }
  turns_right(a, b, c) != turns_right(a, b, d) and turns_right(c, d, a) != turns_right(c, d, b)
}

// It allows for rounding.
fn lies_between(a: Point, b: Point, c: Point) -> Bool {
  (b - a).across(c - a).abs() < 0.000_001 and (b - a).along(c - b) >= 0.0
}

fn turns_right(a: Point, b: Point, c: Point) -> Bool { (b - a).across(c - a) > 0.0 }

// How far someone walking from a through b to c turns, from 0 to 180 degrees.
pub fn degrees_turned(a: Point, b: Point, c: Point) -> F64 {
  (b - a).across(c - b).atan2((b - a).along(c - b)).abs().to_degrees()
}

pub data Bounds { left: F64, top: F64, right: F64, bottom: F64 }

pub fn bounds_of(points: [Point]) -> Bounds {
  (xs, ys) = (points.map(point => point.x), points.map(point => point.y))
  Bounds {
    left: xs.min() else 0.0,
    top: ys.min() else 0.0,
    right: xs.max() else 0.0,
    bottom: ys.max() else 0.0,
  }
}

pub fn Bounds.width(self) -> F64 { @right - @left }
pub fn Bounds.height(self) -> F64 { @bottom - @top }
pub fn Bounds.span(self) -> F64 { max(@width(), @height()) }

pub fn Bounds.center(self) -> Point {
  Point { x: (@left + @right) / 2.0, y: (@top + @bottom) / 2.0 }
}

pub fn Bounds.has(self, point: Point) -> Bool {
  @left <= point.x <= @right and @top <= point.y <= @bottom
}

// Whether the line goes round something. A child's circle may stop short or overshoot.
pub fn is_ring(points: [Point]) -> Bool {
  if points.size < 4 { return false }
  bounds = bounds_of(points)
  gap = points[0].distance_to(points[points.size - 1])
  gap < 0.2 * length_of(points) and area_of(points) > 0.25 * bounds.width() * bounds.height()
}
