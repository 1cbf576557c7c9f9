// Small pictures of the faces, to show whose words are whose.
import ./cast { name_of }
import ./face { face_size }
import ./geometry { Line, points_of }
import ./paper { path_of }
import ./play { Seat }
import ./studio

pub view Portrait(seat: Seat, ...svg) {
  face = studio.faces.get(seat) else return

  <svg class="portrait" viewBox="0 0 {face_size} {face_size}" ...>
    for i, stroke in face.strokes key i {
      <path class="ink" stroke={stroke.crayon.color} d={sketch_of(stroke.line)}/>
    }
  </svg>
}

// A bubble's words, with the face that says them if there are two. It's beside the words, since a
// line can be drawn anywhere on the paper.
pub view SaidBy(seat: Seat, children: view()) {
  <div class="said-by" data-seat={seat}>
    if studio.has_friend {
      <Portrait seat={seat} role="img" aria-label="Said by {name_of(seat)}"/>
    }
    <div class="quote">children()</div>
  </div>
}

// Many small copies of a full paper would be slow to draw, and a few dots of each stroke will do.
fn sketch_of(line: Line) -> Text {
  dots = line.chunks(1 + line.size / 24).map(chunk => chunk[0])
  path_of(points_of(dots + [line[line.size - 1]]))
}
