// How the dummy answers back: with the same syllables, to a tune of its own.
import ./geometry { Line, length_of, points_of }
import ./syllable { Length, Pitch, Syllable, Tune, longest, shortest }

pub table Mood | mark: Str {
  question     | "?"
  complaint    | "!"
}

// In the bubble's units. A smaller climb is just the hand slipping as it lets go, and one that
// takes more of the line is as good as level.
const least_climb = 12
const longest_climb = 100.0

// A line that ends on the way up already sounds like a question, so it gets a complaint.
pub fn contrary_mood(line: Line, said: [Syllable]) -> Mood {
  claim if not echoes(said, :question) and not echoes(said, :complaint) {
    (result == :complaint) == ends_going_up(line)
  }

  // A link can hold a line whose end is never heard, being below the bubble or past one breath.
  // What is heard of it mustn't be parroted either.
  if echoes(said, :question) { return :complaint }
  if echoes(said, :complaint) { return :question }
  if ends_going_up(line) { :complaint } else { :question }
}

fn ends_going_up(line: Line) -> Bool {
  // A slip is never a climb, and nor is a climb that the line has since fallen from.
  spec end_y = line[line.size - 1].y
  claim if result {
    any low in 0..line.size {
      line[low].y - end_y >= 12 and every i in low..line.size { end_y - line[i].y < 12 }
    }
  }

  end = line[line.size - 1]
  at = line.find_last_where(dot => (dot.y - end.y).abs() >= least_climb) else return false
  (from, to) = (line[at], line[at + 1])
  if from.y < end.y { return false }

  // A quick hand leaves its dots far apart, so the climb is measured from a place between two.
  share = F64(end.y + least_climb - to.y) / F64(from.y - to.y)
  lead_in = share * from.point().distance_to(to.point())
  lead_in + length_of(points_of(line[at + 1..])) <= longest_climb
}

fn echoes(said: [Syllable], mood: Mood) -> Bool {
  claim result == (said.size > 0 and reply_to(said, mood).last()?.tune == said.last()?.tune)

  ending = said.last() else return false
  punchline(ending, mood).tune == ending.tune
}

pub fn reply_to(said: [Syllable], mood: Mood) -> List<Syllable> {
  // The reply keeps the number and the order of the syllables.
  claim result.size == said.size
  claim every i in 0..said.size { result[i].sound == said[i].sound }

  // A question ends by rising above all that came before, and a complaint by sinking below it.
  claim if result.last() is some(ending) {
    match mood {
      :question => ending.tune.first < ending.tune.last
        and every i in 0..result.size - 1 { result[i].tune.highest() < ending.tune.last }
      :complaint => ending.tune.first > ending.tune.last
        and every i in 0..result.size - 1 { result[i].tune.lowest() > ending.tune.last }
    }
  }

  List.filled_by(said.size, i => {
    if i == said.size - 1 { punchline(said[i], mood) } else { mimic(said[i], mood) }
  })
}

// Left to choose its mood, the dummy never merely parrots what was said.
pub proof fn is_never_an_echo(line: Line, said: [Syllable]) {
  require said.size > 0
  claim reply_to(said, contrary_mood(line, said))[said.size - 1].tune != said[said.size - 1].tune
}

// The tune goes down where it went up. A question hurries along with a lift on each syllable, and a
// complaint drags and droops.
fn mimic(said: Syllable, mood: Mood) -> Syllable {
  note = 15 + (100 - said.tune.middle) * 70 / 100
  match mood {
    :question => Syllable { ..said, tune: glide(note, 6), length: stretch(said.length, 85) }
    :complaint => Syllable { ..said, tune: glide(note, -12), length: stretch(said.length, 120) }
  }
}

fn punchline(said: Syllable, mood: Mood) -> Syllable {
  match mood {
    :question => Syllable { ..said, tune: Tune { first: 35, middle: 45, last: 100 }, length: 560 }
    :complaint => Syllable { ..said, tune: Tune { first: 68, middle: 52, last: 0 }, length: 860 }
  }
}

fn glide(note: Pitch, rise: Int) -> Tune {
  Tune { first: note - rise, middle: note, last: note + rise }
}

fn stretch(length: Length, percent: Int) -> Length {
  (length * percent / 100).clamp(shortest, longest)
}
