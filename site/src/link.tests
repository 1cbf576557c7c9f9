import ./doodle { Doodle }
import ./samples
import ./shapes { zigzag }

const sample = Play(Doodle { face: samples.faces[0], speech: samples.lines[0], voice: :mouse })

test "any doodle comes back as it was, corrections and all" (doodle: Doodle) {
  expect decode(encode(Play(doodle))) == Play(doodle)
}

test "any play comes back as it was, apart from its ids" (play: Play) {
  expect decode(encode(play)) == play.renumbered(0)
}

test "a link is short enough to send, and one that's cut off is refused" {
  text = encode(sample)
  expect text.size < 4000 and decode(text) == sample
  for size in 0..text.size by 7 { expect decode(text.first_bytes(size)) is none }
}

test "a line that leaves the paper, or has half a move, is refused" {
  start = Dot { x: 5, y: 5 }
  expect unpack(PackedLine { start, moves: [-6, 0] }) is none
  expect unpack(PackedLine { start, moves: [1, 1, 1] }) is none
}

// Links that have been sent can't be changed, so this one mustn't be either.
pub const sent_earlier: Text =
  "g9tW5bFitoI0B_Rh7QLg_EoBgout-LIZIAMApwP8AVU-2f6CNAf0Ye0CLAH2_4KLrfiyABgywPn1wCsd"
    + "gjQH9GHtAsgA9v-Ci634shhkGDLAsmbAKMCCNAf0YewCZPaCi634shjIGDLAbIDAXzaCNAf0YewCAPaC"
    + "i634shksARgywIhFwKHtgjQH9GHsApz2gout-LIZkAEYMuDANneCNAf0Ye0COP_2_4KLrfiyGfQBGDLg"
    + "wJGYgjQH9GHtAtT-9v-Ci634shlYAhgy4MAzIcBJ_w"

test "a link that was sent earlier still opens, with every crayon and correction" {
  sent = decode(sent_earlier) else panic("it was refused")
  strokes = sent.cast[0].face.strokes
  expect strokes.map(it => it.correction?.name else "-").join(" ") == "mouth eye brow other - - -"
  expect strokes.map(it => it.crayon.name).join(" ") == "black red orange green blue purple pink"
  expect strokes[6].line == zigzag([(600, 50), (300, 40)])
  expect sent.lines[0].speech == zigzag([(800, 0), (0, 330)]) and sent.cast[0].voice == :giant
  expect sent.lines[0].mood is none and sent.cast.size == 1 and sent.lines.size == 1
}

fn pack_doodle(doodle: Doodle) -> PackedDoodle {
  Doodle { face, speech, voice, mood } = doodle
  PackedDoodle { strokes: pack_face(face), speech: pack(speech), voice, mood }
}

// Writes a link as the page did before there were plays.
pub fn encode_as_doodle(doodle: Doodle) -> Text {
  codec.base64_url(bytes.encode(pack_doodle(doodle)))
}

test "any link from before there were plays opens as one face with one line" (doodle: Doodle) {
  expect decode(encode_as_doodle(doodle)) == Play(doodle)
}

data EarlierDoodle is Bytes { strokes: List<PackedStroke>, speech: PackedLine, voice: Voice }

// Writes a link as the page did before links had a tone.
pub fn encode_as_earlier(doodle: Doodle) -> Text {
  PackedDoodle { strokes, speech, voice, .. } = pack_doodle(doodle)
  codec.base64_url(bytes.encode(EarlierDoodle { strokes, speech, voice }))
}

fn only_doodle(play: Play) -> Doodle {
  ([actor], [line]) = (play.cast, play.lines) else panic("there's a friend or a second line")
  Doodle { face: actor.face, speech: line.speech, voice: actor.voice, mood: line.mood }
}

expect decode(sent_earlier).map(play => encode_as_earlier(only_doodle(play))) == sent_earlier

test "any link from before tones were sent opens whole, with Contrary" (doodle: Doodle) {
  expect decode(encode_as_earlier(doodle)) == Play(Doodle { ..doodle, mood: none })
}

test "a link may have 200 strokes and a line of 2,000 dots, and no more" {
  (stroke_count, dot_count, is_allowed) = each((200, 2000, true), (201, 1, false), (1, 2001, false))
  start = Dot { x: 5, y: 5 }
  stroke = PackedStroke { line: PackedLine { start, moves: [] }, crayon: :red, correction: none }
  speech = PackedLine { start, moves: List.filled(2 * (dot_count - 1), i16(0)) }
  packed = PackedDoodle { strokes: List.filled(stroke_count, stroke), speech, voice: :kid }
  expect (decode(codec.base64_url(bytes.encode(packed))) is not none) == is_allowed
}

test "a link may have one or two faces, and one to six lines that they say" {
  (faces, lines, speaker) = (each(0..=3), each(0, 1, 6, 7), each(Seat(0), Seat(1)))
  speech = PackedLine { start: Dot { x: 5, y: 5 }, moves: [] }
  packed = PackedPlay {
    cast: List.filled(faces, PackedActor { strokes: [], voice: :kid }),
    lines: List.filled(lines, PackedTurn { speech, mood: none, speaker }),
  }

  is_allowed = (faces == 2 or (faces == 1 and speaker == 0)) and (lines == 1 or lines == 6)
  expect (unpack_play(packed) is not none) == is_allowed
}
