// A line while it's being drawn.
import ./geometry { Line, Point, most_dots }

// Smaller moves are mostly the hand's tremble.
const least_move = 4.0

pub type Pen { pub readonly pointer: Int, pub readonly line: Line }

pub fn Pen.new(pointer: Int, at: Point) -> Pen { Pen { pointer, line: [at.nearest_dot()] } }

pub fn Pen.move_to(edit self, at: Point) {
  has_moved = @line[@line.size - 1].point().distance_to(at) >= least_move
  if has_moved and not @is_dry() { @line.push(at.nearest_dot()) }
}

pub fn Pen.is_dry(self) -> Bool { @line.size == most_dots }

test "a pen ignores a tremble, and runs dry at the longest line" {
  var pen = Pen(1, Point { x: 10.0, y: 10.0 })
  pen.move_to(Point { x: 12.0, y: 11.0 })
  expect pen.line.size == 1
  for i in 0..3000 { pen.move_to(Point { x: F64(i % 2 * 50), y: 90.0 }) }
  expect pen.line.size == 2000 and pen.is_dry()
}
