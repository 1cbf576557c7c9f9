// Packs a doodle into text for a link, so that sharing one needs no server.
import bytes { Bytes }
import codec
import ./doodle { Doodle }
import ./face { Face, most_strokes }
import ./geometry { Coordinate, Dot, Line }
import ./phonetics { Voice }
import ./reply { Mood }
import ./stroke { Crayon, Part }

// `moves` has an x and then a y for each further dot. Those are small, so most take one byte.
data PackedLine { start: Dot, moves: List<i16> }
data PackedStroke { line: PackedLine, crayon: Crayon, correction: Part? }

data PackedDoodle is Bytes {
  strokes: List<PackedStroke>,
  speech: PackedLine,
  voice: Voice,
  mood: Mood? = none,
}

pub fn encode(doodle: Doodle) -> Text { codec.base64_url(bytes.encode(pack_doodle(doodle))) }

pub fn decode(text: Str) -> Doodle? {
  // Anyone can make up a link.
  claim never panics

  unpack_doodle(try bytes.try_decode<PackedDoodle>(try codec.from_base64(text)))
}

// A friend gets the very doodle that was sent, with its corrections and its tone.
pub proof fn comes_back_whole(doodle: Doodle) { claim decode(encode(doodle)) == doodle }

fn pack_doodle(doodle: Doodle) -> PackedDoodle {
  claim holds_doodle(result, doodle)

  strokes = doodle.face.strokes.map(it => {
    PackedStroke { line: pack(it.line), crayon: it.crayon, correction: it.correction }
  })

  PackedDoodle { strokes, speech: pack(doodle.speech), voice: doodle.voice, mood: doodle.mood }
}

fn unpack_doodle(packed: PackedDoodle) -> Doodle? {
  claim every doodle: Doodle {
    if holds_doodle(packed, doodle) { result == doodle }
  }

  var face = Face()
  for i, stroke in packed.strokes {
    invariant every doodle: Doodle {
      if holds_doodle(packed, doodle) {
        every done in 0..i { face.strokes[done] == doodle.face.strokes[done] }
      }
    }

    if face.strokes.size == most_strokes { return none }
    face.add(try unpack(stroke.line), stroke.crayon)
    if stroke.correction is some(part) { face.correct(i, part) }
  }

  Doodle { face, speech: try unpack(packed.speech), voice: packed.voice, mood: packed.mood }
}

spec fn holds_doodle(packed: PackedDoodle, doodle: Doodle) -> Bool {
  packed.voice == doodle.voice
    and packed.mood == doodle.mood
    and holds_line(packed.speech, doodle.speech)
    and packed.strokes.size == doodle.face.strokes.size
    and every i, stroke in doodle.face.strokes {
      holds_line(packed.strokes[i].line, stroke.line)
        and packed.strokes[i].crayon == stroke.crayon
        and packed.strokes[i].correction == stroke.correction
    }
}

spec fn holds_line(packed: PackedLine, line: [Dot]) -> Bool {
  line.size > 0
    and packed.start == line[0]
    and packed.moves.size == 2 * (line.size - 1)
    and every i in 1..line.size {
      packed.moves[2 * i - 2] == line[i].x - line[i - 1].x
        and packed.moves[2 * i - 1] == line[i].y - line[i - 1].y
    }
}

fn pack(line: Line) -> PackedLine {
  claim holds_line(result, line)

  var moves = List<i16>()
  for i in 1..line.size {
    moves.extend([i16(line[i].x - line[i - 1].x), i16(line[i].y - line[i - 1].y)])
  }

  PackedLine { start: line[0], moves }
}

fn unpack(packed: PackedLine) -> Line? {
  claim every line: Line {
    if holds_line(packed, line) { result == line }
  }

  var dots: List<Dot> = [packed.start]
  if packed.moves.size % 2 != 0 { return none }
  for done in 0..packed.moves.size / 2 {
    invariant dots.size == done + 1
    invariant every line: Line {
      if holds_line(packed, line) {
        done < line.size and every i in 0..=done { dots[i] == line[i] }
      }
    }

    (right, down) = (packed.moves[2 * done], packed.moves[2 * done + 1])
    from = dots[dots.size - 1]
    dots.push(Dot { x: try Coordinate.of(from.x + right), y: try Coordinate.of(from.y + down) })
  }

  Line.of(dots)
}
