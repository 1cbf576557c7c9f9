// A line while it's being drawn.
import ./geometry { Line, Point, most_dots }

// Smaller moves are mostly the hand's tremble.
const least_move = 4.0

// `ink` is how much further the line may go.
pub type Pen { pub readonly pointer: Int, pub readonly line: Line, ink: F64 }

pub fn Pen.new(pointer: Int, at: Point, ink: F64) -> Pen {
  Pen { pointer, line: [at.nearest_dot()], ink }
}

pub fn Pen.move_to(edit self, at: Point) {
  from = @line[@line.size - 1].point()
  distance = from.distance_to(at)
  if distance < least_move or @ink <= 0.0 or @line.size == most_dots { return }
  @line.push((from + (at - from) * min(@ink / distance, 1.0)).nearest_dot())
  @ink -= distance
}

test "a pen ignores a tremble, and stops where its ink runs out" {
  var pen = Pen(1, Point { x: 10.0, y: 0.0 }, 100.0)
  for x in [12.0, 60.0, 300.0, 400.0] { pen.move_to(Point { x, y: 0.0 }) }
  expect pen.line.map(dot => dot.x) == [10, 60, 110]
}

test "a scribble stops growing at the longest line" {
  var pen = Pen(1, Point { x: 0.0, y: 0.0 }, F64.infinity())
  for i in 0..3000 { pen.move_to(Point { x: F64(i % 2 * 50), y: 90.0 }) }
  expect pen.line.size == 2000
}
