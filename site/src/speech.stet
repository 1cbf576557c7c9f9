// Reads a drawn line as syllables. Height sets the pitch, each loop changes the vowel, and each
// sharp corner adds a consonant.
import ./bends { Corner, Loop, find_corners, find_loops, step }
import ./geometry { Dot, Point, evenly_spaced, points_of }
import ./syllable { Consonant, Pitch, Sound, Syllable, Tune, Vowel, longest, shortest }

pub const paper_width = 800.0
pub const paper_height = 330.0

// A line is read for this far, and then the doodle is out of breath.
pub const one_breath = 5000.0

// Except in a loop's syllable, the note is never further than this above or below the line.
// It's about a semitone.
const furthest_stray = 18.0

// These are counted in steps along the line.
const usual_syllable = 48
const shortest_lead_in = 7
const longest_whole_loop = 400

// One syllable, and the part of the line that it came from.
pub data Passage { syllable: Syllable, points: List<Point> }

// A syllable begins at each mark, and isn't split before `whole_until`.
data Mark { at: Int, whole_until: Int, consonant: Consonant? = none, is_loop: Bool = false }

pub fn read_line(dots: [Dot]) -> List<Passage> {
  // A browser refuses a sound with no samples, so even a dot has to say something.
  claim result.is_empty() == dots.is_empty()

  var points = evenly_spaced(points_of(dots), step)
  points.truncate((one_breath / step).to_int_clamped(0, 10_000))
  if points.is_empty() { return [] }

  marks = split_long_stretches(mark_bends(points), points.size - 1)
  var passages = List<Passage>(), vowel = Vowel.ah
  for i, mark in marks {
    if mark.is_loop { vowel = vowel.next() }
    end = marks.get(i + 1)?.at else points.size - 1
    passage = passage_of(points[mark.at..end + 1], Sound { consonant: mark.consonant, vowel })
    is_whole = mark.whole_until > mark.at
    passages.append(if is_whole { [passage] } else { split_until_in_tune(passage) })
  }

  passages
}

pub fn syllables_of(passages: [Passage]) -> List<Syllable> { passages.map(it => it.syllable) }

fn mark_bends(points: [Point]) -> List<Mark> {
  loops = find_loops(points)
  var marks = loops.map(curl => mark_loop(curl))
  for corner in find_corners(points, loops) {
    marks.push(Mark { at: corner.at, whole_until: corner.at, consonant: consonant_of(corner) })
  }

  if marks.all(mark => mark.at >= shortest_lead_in) { marks.push(Mark { at: 0, whole_until: 0 }) }
  marks.sorted_by(mark => mark.at)
}

// A loop is one syllable, unless it's far too long for one.
fn mark_loop(curl: Loop) -> Mark {
  whole_until = if curl.to - curl.from > longest_whole_loop { curl.from } else { curl.to }
  Mark { at: curl.from, whole_until, is_loop: true }
}

// Even a line with no bends babbles, since a long stretch is shared evenly among several syllables.
fn split_long_stretches(marks: [Mark], last_point: Int) -> List<Mark> {
  var split = List<Mark>()
  for i, mark in marks {
    split.push(mark)
    stretch = (marks.get(i + 1)?.at else last_point) - mark.whole_until
    count = (stretch + usual_syllable / 3) / usual_syllable
    for nth in 1..count {
      at = mark.whole_until + stretch * nth / count
      split.push(Mark { at, whole_until: at })
    }
  }

  split
}

// Three notes can't follow a whole wave, so a passage that they stray from becomes two syllables.
fn split_until_in_tune(passage: Passage) -> List<Passage> {
  claim not result.is_empty()

  if passage.points.size < 3 or passage.is_in_tune() { return [passage] }
  (half, sound) = (passage.points.size / 2, passage.syllable.sound)
  split_until_in_tune(passage_of(passage.points[..half + 1], sound))
    + split_until_in_tune(passage_of(passage.points[half..], Sound { vowel: sound.vowel }))
}

fn Passage.is_in_tune(self) -> Bool {
  for i, point in @points {
    pitch = @syllable.tune.pitch_at(F64(i) / F64(@points.size - 1))
    height_sung = paper_height * (1.0 - pitch / 100.0)

    // A link's line may go below the bubble, where there's no lower note to sing.
    if (height_sung - min(point.y, paper_height)).abs() > furthest_stray { return false }
  }

  true
}

fn passage_of(points: [Point], sound: Sound) -> Passage {
  tune = Tune {
    first: pitch_of(points[0]),
    middle: pitch_of(points[points.size / 2]),
    last: pitch_of(points[points.size - 1]),
  }

  length = (120 + 7 * points.size / 2).clamp(shortest, longest)
  Passage { syllable: Syllable { sound, tune, length }, points }
}

fn pitch_of(point: Point) -> Pitch {
  (100.0 * (1.0 - point.y / paper_height)).round().to_int_clamped(0, 100)
}

type Pointing = up | down | sideways

fn consonant_of(corner: Corner) -> Consonant {
  consonant_for(pointing_of(corner.tip), corner.degrees.to_int_clamped(0, 180))
}

fn pointing_of(tip: Point) -> Pointing {
  if tip.x.abs() > tip.y.abs() { :sideways } else if tip.y < 0.0 { :up } else { :down }
}

// Peaks tick, valleys thump and sideways corners hiss. The further the line turns, the harder the
// sound.
table consonant_for(pointing: Pointing, degrees: Int) -> Consonant {
  :up       | 0..=104   => :p
  :up       | 105..=134 => :t
  :up       | _         => :k
  :down     | 0..=104   => :m
  :down     | 105..=134 => :b
  :down     | _         => :d
  :sideways | 0..=104   => :sh
  :sideways | 105..=134 => :s
  :sideways | _         => :z
}
