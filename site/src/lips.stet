// Opens any stroke as a mouth. A ring is cut at its corners into two lips, and a plain line is
// doubled. A stroke that turns back on itself opens between its top and bottom edges. All keep some
// of the curve that the child gave them.
import ./geometry { Point, bounds_of, evenly_spaced, is_ring, length_of, most_dots }
import ./syllable { MouthShape }

// `width` and `gap` are shares of the drawn mouth's width. `curve` is how much of the drawn curve
// is kept, and `taper` runs from 0.5 for round corners to 1 for pointed ones.
pub data Form { width: F64, gap: F64, curve: F64, taper: F64 }

pub table form_of(shape: MouthShape) -> Form {
  :gape   => Form { width: 0.85, gap: 0.62, curve: 0.55, taper: 0.5 }
  :round  => Form { width: 0.52, gap: 0.54, curve: 0.15, taper: 0.5 }
  :grin   => Form { width: 1.15, gap: 0.22, curve: 0.9, taper: 0.8 }
  :pucker => Form { width: 0.28, gap: 0.27, curve: 0.08, taper: 0.5 }
  :ajar   => Form { width: 0.95, gap: 0.38, curve: 0.6, taper: 0.75 }
}

// Even a dot opens as if it were this wide, and no mouth drops further than one that's `widest`.
const narrowest = 90.0
const widest = 190.0

// The lower lip does most of the moving, as a jaw does.
const lower_share = 0.68

// A mouth's edges are found in this many strips, from corner to corner.
const strips = 16

// `axis` has a length of 1, and points from one corner toward the other. `relief` is 1, or less for
// a mouth that has to be flattened to open.
pub type Lips {
  upper: List<Point>,
  lower: List<Point>,
  center: Point,
  axis: Point,
  half_width: F64,
  relief: F64,
}

pub fn Lips.new(drawn: [Point]) -> Lips {
  // The lips are drawn afresh on every frame, so a long scribble gets its points further apart.
  line = with_some_length(drawn)
  points = evenly_spaced(line, max(2.0, length_of(line) / F64(most_dots)))
  bounds = bounds_of(points)
  is_upright = bounds.height() > 2.5 * bounds.width()
  axis = if is_upright { Point { x: 0.0, y: 1.0 } } else { Point { x: 1.0, y: 0.0 } }
  half_width = (if is_upright { bounds.height() } else { bounds.width() }) / 2.0
  (upper, lower) = lips_of(points, axis)
  relief = relief_of(upper + lower, axis)
  Lips { upper, lower, center: bounds.center(), axis, half_width, relief }
}

// Where a lip turned back, the inside would be filled once each way, which leaves it empty. Where
// it zigzagged steeply, the inside would be all ink.
fn lips_of(points: [Point], axis: Point) -> (List<Point>, List<Point>) {
  (upper, lower) = if is_ring(points) {
    cut_at_corners(points + filled_in([points[points.size - 1], points[0]]), axis)
  } else {
    (points, points.reversed())
  }

  is_plain = runs_one_way(upper, axis) and runs_one_way(lower, axis)
  if is_plain and relief_of(upper + lower, axis) == 1.0 { return (upper, lower) }
  edges_of(points, axis)
}

fn runs_one_way(lip: [Point], axis: Point) -> Bool {
  places = lip.map(point => point.along(axis))
  sorted = places.sorted()
  places == sorted or places.reversed() == sorted
}

// The top edge and then the bottom one, through the furthest points of each strip.
fn edges_of(points: [Point], axis: Point) -> (List<Point>, List<Point>) {
  by_place = points.sorted_by(point => point.along(axis))
  (first, last) = (by_place[0], by_place[by_place.size - 1])
  var in_strips = List.filled(strips, List<Point>())
  for point in by_place {
    share = (point - first).along(axis) / (last - first).along(axis)
    in_strips[(F64(strips) * share).floor().to_int_clamped(0, strips - 1)].push(point)
  }

  tops = in_strips.filter_map(strip => strip.min_by(point => axis.across(point)))
  bottoms = in_strips.filter_map(strip => strip.max_by(point => axis.across(point)))
  (filled_in([first] + tops + [last]), filled_in([last] + bottoms.reversed() + [first]))
}

// A lip bends only at its points, so a straight stretch needs some too.
fn filled_in(corners: [Point]) -> List<Point> {
  evenly_spaced(corners, max(2.0, length_of(corners) / 1000.0)) + [corners[corners.size - 1]]
}

// Steep lips slide along each other, and their ink hides the inside. So their middle half has to be
// gentle, and the more so in a small mouth, which opens less.
fn relief_of(outline: [Point], axis: Point) -> F64 {
  places = outline.map(point => point.along(axis))
  (left, right) = (places.min() else 0.0, places.max() else 0.0)
  var climb = 0.0
  for i in 1..outline.size {
    if (places[i - 1] + places[i] - left - right).abs() <= (right - left) / 2.0 {
      climb += axis.across(outline[i] - outline[i - 1]).abs()
    }
  }

  slope = climb / max(right - left, narrowest)
  steepest = (right - left).clamp(narrowest, widest) / 140.0
  if slope > steepest { steepest / slope } else { 1.0 }
}

// A dot has no corners to open between, so it becomes a short dash.
fn with_some_length(points: [Point]) -> List<Point> {
  bounds = bounds_of(points)
  if bounds.span() >= 16.0 { return points }
  reach = Point { x: 12.0, y: 0.0 }
  [bounds.center() - reach, bounds.center() + reach]
}

// The upper lip and then the lower, which between them go once round the ring.
fn cut_at_corners(ring: [Point], axis: Point) -> (List<Point>, List<Point>) {
  by_place = List.filled_by(ring.size, i => i).sorted_by(i => ring[i].along(axis))
  (a, b) = (by_place[0], by_place[ring.size - 1])
  one: List<Point> = ring[min(a, b)..max(a, b) + 1]
  other = ring[max(a, b)..] + ring[..min(a, b) + 1]
  if area_over(one, axis) < area_over(other, axis) { (one, other) } else { (other, one) }
}

// Unlike the depth of its points, this isn't swayed by a tail at one corner.
fn area_over(lip: [Point], axis: Point) -> F64 {
  var area = 0.0
  for i in 1..lip.size {
    area += axis.across(lip[i - 1] + lip[i]) / 2.0 * (lip[i] - lip[i - 1]).along(axis).abs()
  }

  area
}

fn depth_of(points: [Point], axis: Point) -> F64 {
  points.sum(point => axis.across(point)) / F64(points.size)
}

// `openness` runs from 0, when the lips are formed but together, to 1. A grumpy mouth turns its
// corners down.
pub data Opening { shape: MouthShape, openness: F64, is_grumpy: Bool = false }

// The upper lip, and the lower one going back the other way.
pub fn Lips.opened(self, opening: Opening) -> (List<Point>, List<Point>) {
  (@moved(@upper, opening, lower_share - 1.0), @moved(@lower, opening, lower_share))
}

// Moves a stroke that's attached to the mouth, such as a tooth or a second lip, with the nearer
// lip.
pub fn Lips.carry(self, points: [Point], opening: Opening) -> List<Point> {
  is_low = depth_of(points, @axis) > @axis.across(@center)
  @moved(points, opening, if is_low { lower_share } else { lower_share - 1.0 })
}

fn Lips.moved(self, points: [Point], opening: Opening, share: F64) -> List<Point> {
  form = form_of(opening.shape)
  down = Point { x: -@axis.y, y: @axis.x }
  reach = form.width * max(@half_width, narrowest / 2.0)
  droop = if opening.is_grumpy { 0.6 * min(reach, widest / 2.0) } else { 0.0 }
  points.map(point => {
    place = (point - @center).along(@axis) / @half_width
    bulge = max(1.0 - place * place, 0.0).pow(form.taper)
    depth = @relief * form.curve * (point - @center).along(down) + share * @gap(opening) * bulge
    @center + @axis * (place * reach) + down * (depth + droop * (min(place * place, 1.0) - 0.3))
  })
}

// Stretches whatever is below the mouth, so that the chin drops to make room.
pub fn Lips.push_chin(self, points: [Point], opening: Opening) -> List<Point> {
  drop = 0.3 * @gap(opening) * @axis.x
  points.map(point => {
    below = ((point.y - @center.y) / 100.0).clamp(0.0, 1.0)
    aside = (point.x - @center.x) / 170.0
    Point { x: point.x, y: point.y + drop * below / (1.0 + aside * aside) }
  })
}

fn Lips.gap(self, opening: Opening) -> F64 {
  form_of(opening.shape).gap * opening.openness * (2.0 * @half_width).clamp(narrowest, widest)
}
