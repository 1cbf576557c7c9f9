import ./geometry { Line }
import ./helpers { sine_wave }
import ./shapes { zigzag }
import ./speech { read_line }
import ./syllable { Sound, Vowel }

fn sung(vowel: Vowel, first: Pitch, last: Pitch) -> Syllable {
  tune = Tune { first, middle: (first + last) / 2, last }
  Syllable { sound: Sound { consonant: :b, vowel }, tune, length: 300 }
}

test "the reply is spelled like what was said" (said: List<Syllable>, mood: Mood) {
  expect reply_to(said, mood).map(it => it.sound.spelling()) == said.map(it => it.sound.spelling())
}

test "the reply goes down where the line went up" {
  reply = reply_to([sung(:ah, 0, 0), sung(:oh, 100, 100), sung(:ee, 50, 50)], each(Mood.all))
  expect reply[0].tune.middle == 85 and reply[1].tune.middle == 15
}

test "a question hurries and a complaint drags" {
  said = [sung(:ah, 50, 50), sung(:oh, 50, 50)]
  expect reply_to(said, :question)[0].length == 255
  expect reply_to(said, :complaint)[0].length == 360
}

test "only the ending decides the contrary mood" {
  expect contrary_mood([sung(:ah, 90, 10), sung(:ah, 10, 20)]) == :complaint
  expect contrary_mood([sung(:ah, 10, 90), sung(:ah, 90, 80)]) == :question
  expect contrary_mood([sung(:ah, 50, 50)]) == :question
}

fn syllables_of(line: Line) -> List<Syllable> { read_line(line).map(piece => piece.syllable) }
fn answer_to(line: Line) -> Mood { contrary_mood(syllables_of(line)) }

test "a wave that climbs out of its last dip gets a complaint, and upside down a question" {
  (swing, mood) = each((90.0, Mood.complaint), (-90.0, Mood.question))
  expect answer_to(zigzag(sine_wave(swing))) == mood
}

test "a slip as the hand lets go doesn't change the mood" {
  expect answer_to(zigzag([(100, 280), (500, 80), (510, 86)])) == :complaint
  expect answer_to(zigzag([(100, 80), (500, 280), (510, 274)])) == :question
}

test "a line that ends level, or as level as a hand draws, gets a question" {
  expect answer_to(zigzag([(100, 280), (300, 100), (600, 100)])) == :question
  expect answer_to(zigzag([(100, 170), (700, 150)])) == :question
}

test "a line that climbs leftward gets a complaint" {
  expect answer_to(zigzag([(700, 280), (100, 80)])) == :complaint
}
