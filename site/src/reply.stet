// How the dummy answers back: with the same syllables, to a tune of its own.
import ./syllable { Length, Pitch, Syllable, Tune, longest, shortest }

pub table Mood | mark: Str {
  question     | "?"
  complaint    | "!"
}

// A line that ends on the way up already sounds like a question, so it gets a complaint.
pub fn contrary_mood(said: [Syllable]) -> Mood {
  ending = said.last() else return :question
  if ending.tune.last > ending.tune.first { :complaint } else { :question }
}

pub fn reply_to(said: [Syllable], mood: Mood) -> List<Syllable> {
  // The reply keeps the number and the order of the syllables.
  claim result.size == said.size
  claim every i in 0..said.size { result[i].sound == said[i].sound }

  // A question ends by rising above all that came before, and a complaint by sinking below it.
  claim if result.last() is some(ending) {
    match mood {
      :question => ending.tune.first < ending.tune.last
        and every i in 0..result.size - 1 { result[i].tune.highest() < ending.tune.last }
      :complaint => ending.tune.first > ending.tune.last
        and every i in 0..result.size - 1 { result[i].tune.lowest() > ending.tune.last }
    }
  }

  List.filled_by(said.size, i => {
    if i == said.size - 1 { punchline(said[i], mood) } else { mimic(said[i], mood) }
  })
}

// Left to choose its mood, the dummy never merely parrots what was said.
pub proof fn is_never_an_echo(said: [Syllable]) {
  require said.size > 0
  claim reply_to(said, contrary_mood(said))[said.size - 1].tune != said[said.size - 1].tune
}

// The tune goes down where it went up. A question hurries along with a lift on each syllable, and a
// complaint drags and droops.
fn mimic(said: Syllable, mood: Mood) -> Syllable {
  note = 15 + (100 - said.tune.middle) * 70 / 100
  match mood {
    :question => Syllable { ..said, tune: glide(note, 6), length: stretch(said.length, 85) }
    :complaint => Syllable { ..said, tune: glide(note, -12), length: stretch(said.length, 120) }
  }
}

fn punchline(said: Syllable, mood: Mood) -> Syllable {
  match mood {
    :question => Syllable { ..said, tune: Tune { first: 35, middle: 45, last: 100 }, length: 560 }
    :complaint => Syllable { ..said, tune: Tune { first: 68, middle: 52, last: 0 }, length: 860 }
  }
}

fn glide(note: Pitch, rise: Int) -> Tune {
  Tune { first: note - rise, middle: note, last: note + rise }
}

fn stretch(length: Length, percent: Int) -> Length {
  (length * percent / 100).clamp(shortest, longest)
}
