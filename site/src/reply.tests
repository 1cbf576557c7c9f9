import math { tau }
import random
import ./geometry { Dot, Line, Point }
import ./helpers/drawings { sine_wave, syllables_in }
import ./phonetics { Voice }
import ./shapes { curls, wave, zigzag }
import ./syllable { Sound, Vowel }

fn sung(vowel: Vowel, first: Pitch, last: Pitch) -> Syllable {
  tune = Tune { first, middle: (first + last) / 2, last }
  Syllable { sound: Sound { consonant: :b, vowel }, tune, length: 300 }
}

test "the reply is spelled like what was said" (said: List<Syllable>, mood: Mood) {
  expect reply_to(said, mood).map(it => it.sound.spelling()) == said.map(it => it.sound.spelling())
}

test "the reply goes down where the line went up" {
  reply = reply_to([sung(:ah, 0, 0), sung(:oh, 100, 100), sung(:ee, 50, 50)], each(Mood.all))
  expect reply[0].tune.middle == 85 and reply[1].tune.middle == 15
}

test "a question hurries and a complaint drags" {
  said = [sung(:ah, 50, 50), sung(:oh, 50, 50)]
  expect reply_to(said, :question)[0].length == 255
  expect reply_to(said, :complaint)[0].length == 360
}

fn answer_to(line: Line) -> Mood { contrary_mood(line, syllables_in(line)) }

test "a syllable that's nearly level keeps a question's lift and a complaint's droop" {
  said = [sung(:ah, 42, 58), sung(:oh, 50, 50)]
  expect reply_to(said, :question)[0].tune == Tune { first: 44, middle: 50, last: 56 }
  expect reply_to(said, :complaint)[0].tune == Tune { first: 62, middle: 50, last: 38 }
}

// How far a voice goes up in a tune, in the bubble's units. Its 330 are an octave and a half.
fn rise_heard(tune: Tune, voice: Voice) -> F64 {
  220.0 * (voice.hertz(F64(tune.last)) / voice.hertz(F64(tune.first))).log2()
}

test "each slope of a zigzag, from 60 up, is answered the other way by half as much or more" {
  (mood, run) = (each(Mood.all), each(25, 47, 70))
  for height in [60, 61, 62, 63, 66, 75, 90, 120, 210] {
    for top in 0..=330 - height by 17 {
      said = syllables_in(zigzag(List.filled_by(6, i => (40 + run * i, top + i % 2 * height))))
      expect said.size == 5
      for i, syllable in reply_to(said, mood)[..4] {
        way = if i % 2 == 0 { 1.0 } else { -1.0 }
        expect Voice.all.all(voice => way * rise_heard(syllable.tune, voice) >= F64(height) / 2.0)
      }
    }
  }
}

test "only the ending decides the contrary mood" {
  expect answer_to(zigzag([(100, 33), (200, 297), (300, 264)])) == :complaint
  expect answer_to(zigzag([(100, 297), (200, 33), (300, 66)])) == :question
  expect answer_to(zigzag([(100, 165), (300, 165)])) == :question
}

test "a wave that climbs out of its last dip gets a complaint, and upside down a question" {
  (swing, mood) = each((90.0, Mood.complaint), (-90.0, Mood.question))
  expect answer_to(zigzag(sine_wave(swing))) == mood
}

test "a slip as the hand lets go doesn't change the mood" {
  expect answer_to(zigzag([(100, 280), (500, 80), (510, 86)])) == :complaint
  expect answer_to(zigzag([(100, 80), (500, 280), (510, 274)])) == :question
}

test "a line that ends level, or as level as a hand draws, gets a question" {
  expect answer_to(zigzag([(100, 280), (300, 100), (600, 100)])) == :question
  expect answer_to(zigzag([(100, 170), (700, 150)])) == :question
}

test "a line that climbs leftward gets a complaint" {
  expect answer_to(zigzag([(700, 280), (100, 80)])) == :complaint
}

test "a climb counts only within 100 of the end, however many dots the line has" {
  (level, mood) = each((84, Mood.complaint), (92, Mood.question))
  ramble = List.filled_by(each(0, 1900), i => Dot { x: 100 + i % 2, y: 250 })
  line: Line =
    ramble + zigzag([(100, 250)]) + List.filled_by(level + 1, i => Dot { x: 100 + i, y: 100 })
  expect answer_to(line) == mood
}

// The rule as README.md words it, followed backward a tenth of a unit at a time.
fn walked_mood(line: Line, height: F64, reach: F64) -> Mood {
  end = line[line.size - 1]
  var walked = 0.0
  for i in reverse 1..line.size {
    (across, down) = (F64(line[i - 1].x - line[i].x), F64(line[i - 1].y - line[i].y))
    length = (across * across + down * down).sqrt()
    steps = (10.0 * length).ceil().to_int() else panic("the line has no length")
    for step in 1..=steps {
      walked += length / F64(steps)
      below_end = F64(line[i].y - end.y) + down * F64(step) / F64(steps)
      if walked > reach or below_end <= -height { return :question }
      if below_end >= height { return :complaint }
    }
  }

  :question
}

// Within 3 of the rule's 12 or its 100, either answer will do.
fn fair_answers(line: Line) -> Set<Mood> {
  var moods = Set<Mood>()
  for height in 9..=15 {
    for reach in [97.0, 103.0] { moods.add(walked_mood(line, F64(height), reach)) }
  }

  moods
}

test "a wave or a row of loops gets the rule's mood, wherever it stops" {
  drawn = each(
    wave(40.0, 760.0, 165.0, 90.0, 2.5),
    wave(40.0, 760.0, 165.0, -30.0, 4.0),
    wave(40.0, 760.0, 165.0, 20.0, 1.0),
    curls(50.0, 650.0, 250.0, 110.0, 3),
  )

  whole = each(drawn, drawn.reversed())
  for stop in 1..=whole.size {
    line: Line = whole[..stop]
    expect fair_answers(line).has(answer_to(line))
  }
}

// Its moves range from a tremble to a long sweep, and from steep to nearly level.
fn scribble(edit dice: random.Rng) -> Line {
  var line: Line = [Dot { x: dice.below(801), y: dice.below(331) }]
  for _ in 0..dice.below(30) {
    from = line[line.size - 1]
    (wide, tall) = ([4, 30, 300][dice.below(3)], [4, 20, 150][dice.below(3)])
    line.push(Dot {
      x: (from.x + dice.between(-wide, wide)).clamp(0, 800),
      y: (from.y + dice.between(-tall, tall)).clamp(0, 330),
    })
  }

  line
}

test "any scribble gets the rule's mood" (seed: Int) {
  var dice = random.new(seed)
  for _ in 0..10 {
    line = scribble(edit dice)
    expect fair_answers(line).has(answer_to(line))
  }
}

// A small loop, entered from the right, and then straight up to the top of the bubble. That's one
// syllable, and can be the very tune that a question ends on.
fn loop_and_soar() -> Line {
  ring = List.filled_by(25, i => {
    angle = tau * (0.75 - F64(i) / 32.0)
    Point { x: 300.0 + 22.0 * angle.cos(), y: 236.0 + 22.0 * angle.sin() }.nearest_dot()
  })

  ring + zigzag([(322, 0)])
}

test "avoiding an echo doesn't overrule a line that soars and then levels off or falls" {
  (start, end) = (each(400..403), each((0, 0), (20, 20), (50, 0), (110, 0)))
  line: Line = zigzag([(start, 214)]) + loop_and_soar() + zigzag([(322 + end.0, end.1)])
  expect fair_answers(line).has(answer_to(line))
}

test "a line that runs out of breath on a question's tune isn't echoed, though it falls unheard" {
  ramble = zigzag([(532, 330), (0, 330), (800, 320), (0, 310), (800, 300), (0, 290), (600, 280)])
  line: Line = ramble + zigzag([(500, 214)]) + loop_and_soar() + zigzag([(500, 100)])
  said = syllables_in(line)
  expect not ends_going_up(line) and reply_to(said, :question).last()?.tune == said.last()?.tune
  expect answer_to(line) == :complaint
}
