// Packs a doodle into text for a link, so that sharing one needs no server.
import bytes { Bytes }
import codec
import ./doodle { Doodle }
import ./face { Face }
import ./geometry { Coordinate, Dot, Line }
import ./phonetics { Voice }
import ./stroke { Crayon, Part }

// `moves` has an x and then a y for each further dot. Those are small, so most take one byte.
data PackedLine { start: Dot, moves: List<i16> }
data PackedStroke { line: PackedLine, crayon: Crayon, correction: Part? }
data PackedDoodle is Bytes { strokes: List<PackedStroke>, speech: PackedLine, voice: Voice }

pub fn encode(doodle: Doodle) -> Text {
  strokes = doodle.face.strokes.map(it => {
    PackedStroke { line: pack(it.line), crayon: it.crayon, correction: it.correction }
  })

  packed = PackedDoodle { strokes, speech: pack(doodle.speech), voice: doodle.voice }
  codec.base64_url(bytes.encode(packed))
}

pub fn decode(text: Str) -> Doodle? {
  packed = try bytes.try_decode<PackedDoodle>(try codec.from_base64(text))
  var face = Face()
  for i, stroke in packed.strokes {
    if face.is_full() { return none }
    face.add(try unpack(stroke.line), stroke.crayon)
    if stroke.correction is some(part) { face.correct(i, part) }
  }

  Doodle { face, speech: try unpack(packed.speech), voice: packed.voice }
}

fn pack(line: Line) -> PackedLine {
  var moves = List<i16>()
  for i in 1..line.size {
    moves.extend([i16(line[i].x - line[i - 1].x), i16(line[i].y - line[i - 1].y)])
  }

  PackedLine { start: line[0], moves }
}

fn unpack(packed: PackedLine) -> Line? {
  var dots: List<Dot> = [packed.start]
  for move in packed.moves.chunks(2) {
    [right, down] = move else return none
    from = dots[dots.size - 1]
    dots.push(Dot { x: try Coordinate.of(from.x + right), y: try Coordinate.of(from.y + down) })
  }

  Line.of(dots)
}
