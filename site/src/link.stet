// Packs a play into text for a link, so that sharing one needs no server.
import bytes { Bytes }
import codec
import ./face { Face, most_strokes }
import ./geometry { Coordinate, Dot, Line }
import ./phonetics { Voice }
import ./play { Actor, Play, Seat, Turn }
import ./reply { Mood }
import ./stroke { Crayon, Part }

// `moves` has an x and then a y for each further dot. Those are small, so most take one byte.
data PackedLine { start: Dot, moves: List<i16> }
data PackedStroke { line: PackedLine, crayon: Crayon, correction: Part? }

data PackedActor { strokes: List<PackedStroke>, voice: Voice }
data PackedTurn { speech: PackedLine, mood: Mood?, speaker: Seat }

// Ids are left out, since they mean nothing in another browser.
data PackedPlay is Bytes { cast: List<PackedActor>, lines: List<PackedTurn> }

// What links held before there were plays.
data PackedDoodle is Bytes {
  strokes: List<PackedStroke>,
  speech: PackedLine,
  voice: Voice,
  mood: Mood? = none,
}

pub fn encode(play: Play) -> Text { codec.base64_url(bytes.encode(pack_play(play))) }

pub fn decode(text: Str) -> Play? {
  // Anyone can make up a link.
  claim never panics

  sent = try codec.from_base64(text)
  unpack_play(bytes.try_decode<PackedPlay>(sent) else try decode_doodle(sent))
}

// A friend gets the very play that was sent, with its corrections, its speakers and its tones.
pub proof fn comes_back_whole(play: Play) {
  claim decode(encode(play)) is some(opened) and opened.is_like(play)
}

fn decode_doodle(sent: [u8]) -> PackedPlay? {
  doodle = try bytes.try_decode<PackedDoodle>(sent)
  PackedPlay {
    cast: [PackedActor { strokes: doodle.strokes, voice: doodle.voice }],
    lines: [PackedTurn { speech: doodle.speech, mood: doodle.mood, speaker: 0 }],
  }
}

fn pack_play(play: Play) -> PackedPlay {
  claim holds_play(result, play)

  PackedPlay {
    cast: play.cast.map(it => PackedActor { strokes: pack_face(it.face), voice: it.voice }),
    lines: play.lines.map(it => {
      PackedTurn { speech: pack(it.speech), mood: it.mood, speaker: it.speaker }
    }),
  }
}

fn unpack_play(packed: PackedPlay) -> Play? {
  claim every play: Play {
    if holds_play(packed, play) { result is some(opened) and opened.is_like(play) }
  }

  var cast = List<Actor>(), lines = List<Turn>()
  for it in packed.cast {
    cast.push(Actor { id: 0, face: try unpack_face(it.strokes), voice: it.voice })
  }

  for it in packed.lines {
    lines.push(Turn { id: 0, speech: try unpack(it.speech), mood: it.mood, speaker: it.speaker })
  }

  Play.numbered(cast, lines, 0)
}

spec fn holds_play(packed: PackedPlay, play: Play) -> Bool {
  packed.cast.size == play.cast.size
    and packed.lines.size == play.lines.size
    and (every i, actor in play.cast {
      holds_face(packed.cast[i].strokes, actor.face) and packed.cast[i].voice == actor.voice
    })
    and every i, line in play.lines {
      holds_line(packed.lines[i].speech, line.speech)
        and packed.lines[i].mood == line.mood
        and packed.lines[i].speaker == line.speaker
    }
}

fn pack_face(face: Face) -> List<PackedStroke> {
  claim holds_face(result, face)

  face.strokes.map(it => {
    PackedStroke { line: pack(it.line), crayon: it.crayon, correction: it.correction }
  })
}

fn unpack_face(packed: [PackedStroke]) -> Face? {
  claim every sent: Face {
    if holds_face(packed, sent) { result == sent }
  }

  var face = Face()
  for i, stroke in packed {
    invariant every sent: Face {
      if holds_face(packed, sent) {
        every done in 0..i { face.strokes[done] == sent.strokes[done] }
      }
    }

    if face.strokes.size == most_strokes { return none }
    face.add(try unpack(stroke.line), stroke.crayon)
    if stroke.correction is some(part) { face.correct(i, part) }
  }

  face
}

spec fn holds_face(packed: [PackedStroke], face: Face) -> Bool {
  packed.size == face.strokes.size and every i, stroke in face.strokes {
    holds_line(packed[i].line, stroke.line)
      and packed[i].crayon == stroke.crayon
      and packed[i].correction == stroke.correction
  }
}

spec fn holds_line(packed: PackedLine, line: [Dot]) -> Bool {
  line.size > 0
    and packed.start == line[0]
    and packed.moves.size == 2 * (line.size - 1)
    and every i in 1..line.size {
      packed.moves[2 * i - 2] == line[i].x - line[i - 1].x
        and packed.moves[2 * i - 1] == line[i].y - line[i - 1].y
    }
}

fn pack(line: Line) -> PackedLine {
  claim holds_line(result, line)

  var moves = List<i16>()
  for i in 1..line.size {
    moves.extend([i16(line[i].x - line[i - 1].x), i16(line[i].y - line[i - 1].y)])
  }

  PackedLine { start: line[0], moves }
}

fn unpack(packed: PackedLine) -> Line? {
  claim every line: Line {
    if holds_line(packed, line) { result == line }
  }

  var dots: List<Dot> = [packed.start]
  if packed.moves.size % 2 != 0 { return none }
  for done in 0..packed.moves.size / 2 {
    invariant dots.size == done + 1
    invariant every line: Line {
      if holds_line(packed, line) {
        done < line.size and every i in 0..=done { dots[i] == line[i] }
      }
    }

    (right, down) = (packed.moves[2 * done], packed.moves[2 * done + 1])
    from = dots[dots.size - 1]
    dots.push(Dot { x: try Coordinate.of(from.x + right), y: try Coordinate.of(from.y + down) })
  }

  Line.of(dots)
}
