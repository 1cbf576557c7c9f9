import ./syllable { Length, Sound, Tune, Vowel }

fn level(vowel: Vowel, length: Length) -> Syllable {
  Syllable { sound: Sound { vowel }, tune: Tune { first: 50, middle: 50, last: 50 }, length }
}

fn ah_oo() -> Score { Score([level(:ah, 400), level(:oo, 200)], :question) }

test "the line is said without a break, and the reply comes after a pause" {
  times = ah_oo().cues.map(cue => (cue.start, cue.end()))
  expect times == [(150, 550), (550, 750), (1450, 1790), (1790, 2350)]
  expect ah_oo().length() == 2950
}

test "the mouth changes shape on the millisecond that the syllable changes" {
  score = ah_oo()
  expect score.shape_at(149) is none and score.shape_at(150) == :gape
  expect score.shape_at(549) == :gape and score.shape_at(550) == :pucker
  expect score.shape_at(749) == :pucker and score.shape_at(750) is none
}

test "the reply's expression begins when the line ends" {
  expect not ah_oo().is_replying(749) and ah_oo().is_replying(750)
}

test "saying nothing takes no time" { expect Score([], :complaint).length() == 0 }
