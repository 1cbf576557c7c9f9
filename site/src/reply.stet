// How the dummy answers back: with the same syllables, to a tune of its own.
import ./geometry { Dot, Line, length_of, path_length, points_of, straight_length }
import ./syllable { Length, Pitch, Syllable, Tune, longest, shortest }

pub table Mood | mark: Str {
  question     | "?"
  complaint    | "!"
}

// In the bubble's units. A smaller climb is just the hand slipping as it lets go, and one that
// takes more of the line is as good as level.
const least_climb = 12
const longest_climb = 100.0

// In hundredths of a voice's range. A slope of 60 in the bubble is 18 of those, or 17 once its
// corners have been rounded off.
const least_slope = 17

// A syllable that's turned over stays between these, which leaves the ending room to stand out.
const lowest_turn = 9
const highest_turn = 91

// A line that ends on the way up already sounds like a question, so it gets a complaint.
pub fn contrary_mood(line: Line, said: [Syllable]) -> Mood {
  claim if not echoes(said, :question) and not echoes(said, :complaint) {
    (result == :complaint) == ends_going_up(line)
  }

  // A link can hold a line whose end is never heard, being below the bubble or past one breath.
  // What is heard of it mustn't be parroted either.
  if echoes(said, :question) { return :complaint }
  if echoes(said, :complaint) { return :question }
  if ends_going_up(line) { :complaint } else { :question }
}

fn ends_going_up(line: Line) -> Bool {
  spec end_y = line[line.size - 1].y

  // The last place that's 12 above or below the end has to be below it, and within 100 of it.
  claim every at in 0..line.size - 1 {
    if (line[at].y - end_y).abs() >= 12
        and every i in at + 1..line.size { (line[i].y - end_y).abs() < 12 } {
      result == (line[at].y > end_y and climb_length(line, at) <= 100.0)
    }
  }

  // A line whose last move is a plain climb, of 1 in 8 or steeper, is never missed.
  claim if line.size > 1 {
    (before, last) = (line[line.size - 2], line[line.size - 1])
    if before.y - last.y >= 12 and (before.x - last.x).abs() <= 8 * (before.y - last.y) { result }
  }

  // A slip is never a climb, and nor is a climb that the line has since fallen from.
  claim if result {
    any low in 0..line.size {
      line[low].y - end_y >= 12 and every i in low..line.size { end_y - line[i].y < 12 }
    }
  }

  end = line[line.size - 1]
  at = line.find_last_where(dot => (dot.y - end.y).abs() >= least_climb) else return false
  (from, to) = (line[at], line[at + 1])
  if from.y < end.y { return false }

  // A quick hand leaves its dots far apart, so the climb is measured from a place between two.
  share = F64(end.y + least_climb - to.y) / F64(from.y - to.y)
  lead_in = share * from.point().distance_to(to.point())

  // If the last move makes the whole climb, the lead-in is all that there is to measure.
  prove if at == line.size - 2 { length_of(points_of(line[at + 1..])) == 0.0 }
  prove if at == line.size - 2 { identical(share, 12.0 / F64(from.y - to.y)) }
  prove if at == line.size - 2 and (from.x - to.x).abs() <= 8 * (from.y - to.y) {
    lead_in <= 99.0
  } by {
    steep_climb_is_short(from, to)
  }

  lead_in + length_of(points_of(line[at + 1..])) <= longest_climb
}

// How far it is along the line to its end, from the place after dot `at` that's 12 below that end.
spec fn climb_length(line: Line, at: Int) -> F64 {
  require 0 <= at < line.size - 1

  (from, to, end) = (line[at], line[at + 1], line[line.size - 1])
  share_left = F64(end.y + 12 - to.y) / F64(from.y - to.y)
  share_left * straight_length(from.point(), to.point())
    + path_length(line[at + 1..].map(dot => dot.point()))
}

// At 1 in 8, a climb of 12 takes just under 97 of the line. The steps leave room for rounding.
proof fn steep_climb_is_short(from: Dot, to: Dot) {
  require from.y - to.y >= 12 and (from.x - to.x).abs() <= 8 * (from.y - to.y)
  claim 12.0 / F64(from.y - to.y) * straight_length(from.point(), to.point()) <= 99.0

  rise = F64(from.y - to.y)
  (across, down) = (F64(to.x) - F64(from.x), F64(to.y) - F64(from.y))
  prove 12.0 <= rise <= 800.0
  prove across.abs() <= 8.01 * rise
  prove down.abs() <= 1.01 * rise
  prove across * across <= 64.5 * (rise * rise)
  prove down * down <= 1.1 * (rise * rise)
  prove across * across + down * down <= 66.0 * (rise * rise)
  length = (across * across + down * down).sqrt()
  prove 0.0 <= length <= 1200.0
  prove length * length <= 66.5 * (rise * rise)
  prove if length > 8.2 * rise { length * length >= 8.19 * (rise * length) }
  prove if length > 8.2 * rise { rise * length >= 8.19 * (rise * rise) }
  prove length <= 8.2 * rise
}

fn echoes(said: [Syllable], mood: Mood) -> Bool {
  claim result == (said.size > 0 and reply_to(said, mood).last()?.tune == said.last()?.tune)

  ending = said.last() else return false
  punchline(ending, mood).tune == ending.tune
}

pub fn reply_to(said: [Syllable], mood: Mood) -> List<Syllable> {
  // The reply keeps the number and the order of the syllables.
  claim result.size == said.size
  claim every i in 0..said.size { result[i].sound == said[i].sound }

  // A question ends by rising above all that came before, and a complaint by sinking below it.
  claim if result.last() is some(ending) {
    match mood {
      :question => ending.tune.first < ending.tune.last
        and every i in 0..result.size - 1 { result[i].tune.highest() < ending.tune.last }
      :complaint => ending.tune.first > ending.tune.last
        and every i in 0..result.size - 1 { result[i].tune.lowest() > ending.tune.last }
    }
  }

  // Before that, a syllable that plainly rises or falls goes the other way, at least half as far.
  claim every i in 0..said.size - 1 {
    asked = said[i].tune.last - said[i].tune.first
    answered = result[i].tune.last - result[i].tune.first
    (asked < 17 or 2 * answered <= -asked) and (asked > -17 or 2 * answered >= -asked)
  }

  List.filled_by(said.size, i => {
    if i == said.size - 1 { punchline(said[i], mood) } else { mimic(said[i], mood) }
  })
}

// Left to choose its mood, the dummy never merely parrots what was said.
pub proof fn is_never_an_echo(line: Line, said: [Syllable]) {
  require said.size > 0
  claim reply_to(said, contrary_mood(line, said))[said.size - 1].tune != said[said.size - 1].tune
}

// The tune goes down where it went up. A question hurries along with a lift on each level syllable,
// and a complaint drags and droops.
fn mimic(said: Syllable, mood: Mood) -> Syllable {
  note = 15 + (100 - said.tune.middle) * 70 / 100
  (lift, percent) = match mood {
    :question => (6, 85)
    :complaint => (-12, 120)
  }

  slope = said.tune.last - said.tune.first
  tune = if slope.abs() >= least_slope { turn_over(slope, note) } else { glide(note, lift) }
  Syllable { ..said, tune, length: stretch(said.length, percent) }
}

// It goes all the way back if there's room, since the robot's whole tones would swallow a half.
fn turn_over(slope: Int, note: Pitch) -> Tune {
  reach = min(slope.abs() / 2 + 1, (highest_turn - lowest_turn) / 2)
  middle = note.clamp(lowest_turn + reach, highest_turn - reach)
  glide(middle, if slope > 0 { -reach } else { reach })
}

fn punchline(said: Syllable, mood: Mood) -> Syllable {
  match mood {
    :question => Syllable { ..said, tune: Tune { first: 35, middle: 45, last: 100 }, length: 560 }
    :complaint => Syllable { ..said, tune: Tune { first: 68, middle: 52, last: 0 }, length: 860 }
  }
}

fn glide(note: Pitch, rise: Int) -> Tune {
  Tune { first: note - rise, middle: note, last: note + rise }
}

fn stretch(length: Length, percent: Int) -> Length {
  (length * percent / 100).clamp(shortest, longest)
}
