// Sample strokes, faces, lines and plays.
import math { tau }
import ../face { Face }
import ../geometry { Dot, Line, Point }
import ../phonetics { Voice }
import ../play { Actor, Play, Turn }
import ../reply { Mood }
import ../samples
import ../shapes { zigzag }
import ../speech { read_line, syllables_of }
import ../syllable { Syllable }

// Part of an oval, clockwise from one share of a turn to another. 0 is the top.
pub fn arc(center: (Int, Int), radii: (Int, Int), from: F64, to: F64, steps: Size = 24) -> Line {
  List.filled_by(steps + 1, i => {
    angle = tau * (from + (to - from) * F64(i) / F64(steps))
    Point {
      x: F64(center.0) + F64(radii.0) * angle.sin(),
      y: F64(center.1) - F64(radii.1) * angle.cos(),
    }.nearest_dot()
  })
}

pub const round_head: Line = arc((300, 300), (200, 200), 0.0, 1.0, steps: 48)
pub const plain_smile: Line = arc((300, 380), (100, 45), 0.75, 0.25)

pub const eyes_and_brows: List<Line> = [
  arc((225, 240), (25, 25), 0.0, 1.0, steps: 12),
  arc((375, 240), (25, 25), 0.0, 1.0, steps: 12),
  arc((225, 240), (5, 5), 0.0, 1.0, steps: 6),
  arc((375, 240), (5, 5), 0.0, 1.0, steps: 6),
  zigzag([(195, 195), (255, 195)]),
  zigzag([(345, 195), (405, 195)]),
]

// A face of these lines, all in black.
pub fn face_of(lines: [Line]) -> Face {
  var face = Face()
  for line in lines { face.add(line, :black) }
  face
}

// A face whose strokes have these numbers of points. Each runs to and fro in a row of its own.
pub fn scribbles(sizes: [Int]) -> Face {
  var face = Face()
  for row, size in sizes {
    face.add(List.filled_by(size, i => Dot { x: 100 + i % 2 * 200, y: 100 + 2 * row }), :black)
  }

  face
}

// Three slopes of 130, which go up, down and up, and are read as "ah kah dah".
pub const spikes: List<(Int, Int)> = [(100, 250), (132, 124), (164, 250), (196, 124)]

// These say "ah tah", "ah bah" and "ah".
pub const line_a: List<(Int, Int)> = [(100, 220), (160, 100), (220, 220)]
pub const line_b: List<(Int, Int)> = [(100, 100), (160, 220), (220, 100)]
pub const line_c: List<(Int, Int)> = [(100, 165), (200, 165)]

// With a swing of 90, it ends by climbing 34 out of a dip, and with -90 by falling 34 from a crest.
pub fn sine_wave(swing: F64) -> List<(Int, Int)> {
  List.filled_by(64, i => {
    x = 40 + 10 * i
    (x, (165.0 + swing * (tau * F64(x) / 280.0).sin()).round().to_int() else panic("no height"))
  })
}

pub fn syllables_in(line: Line) -> List<Syllable> { syllables_of(read_line(line)) }

// One face with one line. What isn't given is as it is on a first visit, and so are the ids.
pub fn solo(
  face: Face = samples.faces[0],
  speech: Line = samples.lines[0],
  voice: Voice = :kid,
  mood: Mood? = none,
) -> Play {
  Play.numbered([Actor { id: 0, face, voice }], [Turn { id: 0, speech, mood }], 0)
    else panic("one face and one line make a play")
}

// One face says A and B with Contrary, and then C with Complaint.
pub fn monologue() -> Play {
  var play = solo(speech: zigzag(line_a))
  play.add_line(0, 1, zigzag(line_b))
  play.add_line(1, 2, zigzag(line_c))
  play.set_mood(2, :complaint)
  play
}

// The same lines, with B given to a cat that has the Giant's voice.
pub fn argument() -> Play {
  var play = monologue()
  play.add_friend(Actor { id: 1, face: samples.faces[1], voice: :giant })
  play.give_line(1, 1)
  play
}
