import math { tau }
import random
import ./shapes { curls, wave, zigzag }

fn spelled(dots: [Dot]) -> Text {
  syllables_of(read_line(dots)).map(it => it.sound.spelling()).join(" ")
}

fn consonants(dots: [Dot]) -> List<Consonant> {
  syllables_of(read_line(dots)).filter_map(it => it.sound.consonant)
}

fn vowel_changes(dots: [Dot]) -> Int {
  var changes = 0, vowel = Vowel.ah
  for passage in read_line(dots) {
    if passage.syllable.sound.vowel != vowel { changes += 1 }
    vowel = passage.syllable.sound.vowel
  }

  changes
}

// The line as a slow, unsteady hand would draw it.
fn shaken(dots: [Dot], seed: Int) -> List<Dot> {
  var dice = random.new(seed)
  evenly_spaced(points_of(dots), 5.0).map(point => {
    (point + Point { x: 3.0 * dice.float() - 1.5, y: 3.0 * dice.float() - 1.5 }).nearest_dot()
  })
}

test "height sets the pitch" {
  climb = syllables_of(read_line(zigzag([(100, 330), (100, 0)]))).map(it => it.tune)
  expect climb
    == [Tune { first: 0, middle: 25, last: 50 }, Tune { first: 50, middle: 75, last: 100 }]
}

test "a line that's 4 higher is a higher note, all the way up the bubble" {
  notes = List.filled_by(331, y => read_line(zigzag([(100, y), (150, y)]))[0].syllable.tune.middle)
  for y in 4..=330 { expect notes[y - 4] > notes[y] }
}

test "a wave that's as long as a syllable isn't sung on one note" {
  tunes = syllables_of(read_line(wave(50.0, 650.0, 165.0, 25.0, 6.0))).map(it => it.tune)
  expect tunes.count(tune => tune.highest() >= 56) == 6
  expect tunes.count(tune => tune.lowest() <= 44) == 6
}

type Swing = Int where 0 <= it <= 160
type WaveCount = Int where 1 <= it <= 16
type Slope = Int where -40 <= it <= 40

// The height of the note that's sung, this far through a syllable.
fn height_sung(tune: Tune, share: F64) -> F64 {
  pitch = F64(tune.first) * (2.0 * share - 1.0) * (share - 1.0)
    + F64(tune.middle) * 4.0 * share * (1.0 - share)
    + F64(tune.last) * share * (2.0 * share - 1.0)
  330.0 - 3.3 * pitch
}

// A voice spans 18 semitones, from the bottom of the bubble to the top.
test "all along any wave, the note is within a semitone of the line's height" (
  swing: Swing,
  count: WaveCount,
  slope: Slope,
) {
  line = wave(50.0, 750.0, 165.0, F64(swing), F64(count)).map(dot => {
    Dot { x: dot.x, y: (dot.y + slope * (dot.x - 400) / 100).clamp(0, 330) }
  })

  for passage in read_line(line) {
    for i, point in passage.points {
      share = F64(i) / F64(max(passage.points.size - 1, 1))
      expect height_sung(passage.syllable.tune, share).is_near(point.y, 330.0 / 18.0)
    }
  }
}

test "a smooth wave is all one vowel, with no consonants" {
  expect spelled(wave(50.0, 750.0, 165.0, 70.0, 3.0)) == "ah ah ah ah ah ah ah ah"
}

test "each loop moves on to the next vowel, and they go round" {
  expect spelled(curls(50.0, 650.0, 250.0, 110.0, 6)) == "ah oh ee oo eh ah oh"
}

test "a loop that fills the bubble changes the vowel too" {
  expect vowel_changes(loop_of(600, 280)) == 1
  expect spelled(loop_of(600, 280)) == "ah ah oh oh oh oh oh oh oh oh oh oh oh"
}

test "a loop whose two strands run together where they cross changes the vowel" {
  expect vowel_changes(loop_of(37, 31)) == 1
}

type LoopWidth = Int where 30 <= it <= 760
type LoopHeight = Int where 30 <= it <= 330

test "any loop that fits the bubble changes the vowel once, drawn either way round" (
  width: LoopWidth,
  height: LoopHeight,
) {
  line = loop_of(width, height)
  expect vowel_changes(line) == 1 and vowel_changes(line.reversed()) == 1
}

// One oval loop in the middle of the bubble, whose ends cross at the bottom.
fn loop_of(width: Int, height: Int) -> List<Dot> {
  List.filled_by(121, i => {
    angle = (F64(i) - 10.0) * tau / 100.0
    Point {
      x: 400.0 + F64(width) / 2.0 * angle.sin() + F64(width) / 25.0 * (angle - tau / 2.0),
      y: 165.0 + F64(height) / 2.0 * angle.cos(),
    }.nearest_dot()
  })
}

test "a vowel lasts until the next loop" {
  expect spelled(curls(50.0, 150.0, 250.0, 110.0, 1) + zigzag([(550, 250)])) == "ah oh oh oh"
}

test "a corner's consonant depends on where it points and how sharp it is" {
  expect spelled(zigzag([(100, 200), (200, 100), (300, 200)])) == "ah pah"
  expect spelled(zigzag([(140, 200), (200, 100), (260, 200)])) == "ah tah"
  expect spelled(zigzag([(180, 200), (200, 100), (220, 200)])) == "ah kah"
  expect spelled(zigzag([(100, 100), (200, 200), (300, 100)])) == "ah mah"
  expect spelled(zigzag([(140, 100), (200, 200), (260, 100)])) == "ah bah"
  expect spelled(zigzag([(180, 100), (200, 200), (220, 100)])) == "ah dah"
  expect spelled(zigzag([(100, 100), (200, 200), (100, 300)])) == "ah shah"
  expect spelled(zigzag([(100, 140), (200, 200), (100, 260)])) == "ah sah"
  expect spelled(zigzag([(100, 180), (200, 200), (100, 220)])) == "ah zah"
}

test "a turn of 60 degrees is a corner, and one of 40 isn't" {
  start = each(100, 101, 102)
  expect consonants(zigzag([(start, 200), (200, 200), (250, 113)])).size == 1
  expect consonants(zigzag([(start, 200), (200, 200), (277, 136)])).size == 0
}

test "a star has corners as well as a loop" {
  star = zigzag([(100, 260), (160, 80), (220, 260), (65, 150), (255, 150), (110, 255)])
  expect consonants(star).size == 4 and vowel_changes(star) == 1
}

test "a shaky hand adds nothing and loses nothing" {
  seed = each(0..20)
  waves = shaken(wave(50.0, 750.0, 165.0, 60.0, 3.0), seed)
  expect consonants(waves) == [] and vowel_changes(waves) == 0
  loops = shaken(curls(50.0, 650.0, 250.0, 130.0, 4), seed)
  expect consonants(loops) == [] and vowel_changes(loops) == 4
  spikes = shaken(zigzag([(50, 250), (120, 80), (190, 250), (260, 80), (330, 250)]), seed)
  expect consonants(spikes).size == 3 and vowel_changes(spikes) == 0
}

test "any line says something, and its passages join up" (dots: List<Dot>) {
  passages = read_line(dots)
  expect passages.is_empty() == dots.is_empty()
  for i in 1..passages.size {
    expect passages[i - 1].points.last() == passages[i].points.first()
  }
}

test "an endless scribble is read for one breath" {
  scribble = List.filled_by(2000, i => Dot { x: i % 2 * 800, y: i % 300 })
  expect read_line(scribble).sum(passage => passage.points.size - 1) == 1665
}
