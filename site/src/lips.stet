// Finds two lips in any stroke, for opening.stet to move. They run along the stroke where they can,
// and otherwise go around it.
import ./geometry { Point, bounds_of, evenly_spaced, is_ring, length_of, most_dots }

// Even a dot opens as if it were this wide, and no mouth drops further than one that's `widest`.
pub const narrowest = 90.0
pub const widest = 190.0

// A mouth opens downward, as a jaw does, even if it's a tall O or a slant. One that's this many
// times as high as it's wide has no width to speak of, so it opens sideways.
const upright_ratio = 2.5

// A mouth of this middling width may slope at 1 in 1. It's a rule of thumb with room to spare: at
// 60 the ink starts to hide the inside, and the higher it is, the more of the child's curve is
// lost.
const width_for_full_slope = 140.0

// The lips are drawn afresh on every frame, so in a long scribble their points are further apart
// than this. Two lips that are filled in have about as many between them as the longest stroke.
const spacing = 2.0
const most_in_a_lip = most_dots / 2

// A mouth's edges are found in this many strips, from corner to corner.
const strips = 16

// `axis` has a length of 1, and points from one corner toward the other. `relief` is 1, or less for
// a mouth that has to be flattened to open.
pub type Lips {
  pub readonly upper: List<Point>,
  pub readonly lower: List<Point>,
  pub readonly center: Point,
  pub readonly axis: Point,
  pub readonly half_width: F64,
  pub readonly relief: F64,
}

// The upper lip, and the lower one going back the other way.
data Pair { upper: List<Point>, lower: List<Point>, relief: F64 = 1.0 }

pub fn Lips.new(drawn: [Point]) -> Lips {
  line = with_some_length(drawn)
  points = evenly_spaced(line, max(spacing, length_of(line) / F64(most_dots)))
  bounds = bounds_of(points)
  is_upright = bounds.height() > upright_ratio * bounds.width()
  axis = if is_upright { Point { x: 0.0, y: 1.0 } } else { Point { x: 1.0, y: 0.0 } }
  half_width = (if is_upright { bounds.height() } else { bounds.width() }) / 2.0
  pair = along_stroke(points, axis) else around_stroke(points, axis)
  Pair { upper, lower, relief } = take pair
  Lips { upper, lower, center: bounds.center(), axis, half_width, relief }
}

// A dot has no corners to open between, so it becomes a short dash.
fn with_some_length(points: [Point]) -> List<Point> {
  bounds = bounds_of(points)
  if bounds.span() >= 16.0 { return points }
  reach = Point { x: 12.0, y: 0.0 }
  [bounds.center() - reach, bounds.center() + reach]
}

// A ring is cut at its corners, and any other line is doubled. That won't do where a lip turns
// back, since the inside would be filled once each way, which leaves it empty. Nor will it for
// steep lips.
fn along_stroke(points: [Point], axis: Point) -> Pair? {
  (upper, lower) = if is_ring(points) {
    cut_at_corners(points + filled_in([points[points.size - 1], points[0]]), axis)
  } else {
    (points, points.reversed())
  }

  if not (runs_one_way(upper, axis) and runs_one_way(lower, axis)) { return none }
  if Slope.of(upper + lower, axis).is_too_steep() { return none }
  Pair { upper, lower }
}

fn runs_one_way(lip: [Point], axis: Point) -> Bool {
  places = lip.map(point => point.along(axis))
  sorted = places.sorted()
  places == sorted or places.reversed() == sorted
}

// The upper lip and then the lower, which between them go once round the ring.
fn cut_at_corners(ring: [Point], axis: Point) -> (List<Point>, List<Point>) {
  by_place = List.filled_by(ring.size, i => i).sorted_by(i => ring[i].along(axis))
  (a, b) = (by_place[0], by_place[ring.size - 1])
  one: List<Point> = ring[min(a, b)..max(a, b) + 1]
  other = ring[max(a, b)..] + ring[..min(a, b) + 1]
  if area_over(one, axis) < area_over(other, axis) { (one, other) } else { (other, one) }
}

// Unlike the depth of its points, this isn't swayed by a tail at one corner.
fn area_over(lip: [Point], axis: Point) -> F64 {
  var area = 0.0
  for i in 1..lip.size {
    area += axis.across(lip[i - 1] + lip[i]) / 2.0 * (lip[i] - lip[i - 1]).along(axis).abs()
  }

  area
}

// The top edge and the bottom one, through the furthest points of each strip. These never turn
// back, so they suit any stroke, but they may have to be flattened.
fn around_stroke(points: [Point], axis: Point) -> Pair {
  by_place = points.sorted_by(point => point.along(axis))
  (first, last) = (by_place[0], by_place[by_place.size - 1])
  var in_strips = List.filled(strips, List<Point>())
  for point in by_place {
    share = (point - first).along(axis) / (last - first).along(axis)
    in_strips[(F64(strips) * share).floor().to_int_clamped(0, strips - 1)].push(point)
  }

  tops = in_strips.filter_map(strip => strip.min_by(point => axis.across(point)))
  bottoms = in_strips.filter_map(strip => strip.max_by(point => axis.across(point)))
  upper = filled_in([first] + tops + [last])
  lower = filled_in([last] + bottoms.reversed() + [first])
  relief = Slope.of(upper + lower, axis).flattening()
  Pair { upper, lower, relief }
}

// A lip bends only at its points, so a straight stretch needs some too.
fn filled_in(corners: [Point]) -> List<Point> {
  step = max(spacing, length_of(corners) / F64(most_in_a_lip))
  evenly_spaced(corners, step) + [corners[corners.size - 1]]
}

// Steep lips slide along each other, and their ink hides the inside. So their middle half has to be
// gentle, and the more so in a small mouth, which opens less.
data Slope { average: F64, steepest: F64 }

fn Slope.of(outline: [Point], axis: Point) -> Slope {
  places = outline.map(point => point.along(axis))
  (left, right) = (places.min() else 0.0, places.max() else 0.0)
  var climb = 0.0
  for i in 1..outline.size {
    if (places[i - 1] + places[i] - left - right).abs() <= (right - left) / 2.0 {
      climb += axis.across(outline[i] - outline[i - 1]).abs()
    }
  }

  Slope {
    average: climb / max(right - left, narrowest),
    steepest: (right - left).clamp(narrowest, widest) / width_for_full_slope,
  }
}

fn Slope.is_too_steep(self) -> Bool { @average > @steepest }

// What to multiply the lips' depth by, so that they're gentle enough.
fn Slope.flattening(self) -> F64 {
  if @is_too_steep() { @steepest / @average } else { 1.0 }
}
