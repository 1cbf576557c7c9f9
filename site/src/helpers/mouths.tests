// Measures what can be seen inside an open mouth.
import ../geometry { Line, Point, bounds_of, evenly_spaced, points_of }
import ../lips { Lips }
import ../opening { Opening, opened }
import ../syllable { MouthShape }

// Once round a line that's wide open as a mouth.
pub fn open_outline(line: Line, shape: MouthShape) -> List<Point> {
  (upper, lower) = opened(Lips(points_of(line)), Opening { shape, openness: 1.0 })
  upper + lower
}

// An upright stretch between one edge of an outline and the next.
data Slit { middle: Point, height: F64, is_filled: Bool }

// SVG fills a place unless the edges above it run left as often as right.
fn slits_of(outline: [Point]) -> List<Slit> {
  bounds = bounds_of(outline)
  var slits = List<Slit>()
  for column in 0..24 {
    x = bounds.left + bounds.width() * (F64(column) + 0.51) / 24.0
    var edges = List<(F64, Int)>(), winding = 0
    for i, from in outline {
      to = outline[(i + 1) % outline.size]
      if (from.x < x) == (to.x < x) { continue }
      y = from.y + (to.y - from.y) * (x - from.x) / (to.x - from.x)
      edges.push((y, if from.x < x { 1 } else { -1 }))
    }

    edges.sort_by(edge => edge.0)
    for i in 1..edges.size {
      (top, bottom) = (edges[i - 1].0, edges[i].0)
      winding += edges[i - 1].1
      middle = Point { x, y: (top + bottom) / 2.0 }
      slits.push(Slit { middle, height: bottom - top, is_filled: winding != 0 })
    }
  }

  slits
}

// Whether anything between a level mouth's lips is left unfilled.
pub fn shows_skin(outline: [Point]) -> Bool {
  slits_of(outline).any(slit => not slit.is_filled and slit.height > 1.0)
}

// How wide a circle of the mouth's inside can be seen, clear of the lips' ink, which is 8 wide.
pub fn widest_view(outline: [Point]) -> F64 {
  ink = evenly_spaced(outline, 2.0)
  tallest = slits_of(outline).filter(slit => slit.is_filled).sorted_by(slit => -slit.height)
  tallest[..min(tallest.size, 24)]
      .filter_map(slit => ink.map(point => 2.0 * point.distance_to(slit.middle) - 8.0).min())
      .max()
    else 0.0
}
