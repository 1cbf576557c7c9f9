import ./syllable { Consonant, Pitch, Tune, Vowel }

fn held(sound: Sound, pitch: Pitch, voice: Voice = :kid) -> List<F64> {
  tune = Tune { first: pitch, middle: pitch, last: pitch }
  heard(Syllable { sound, tune, length: 200 }, voice)
}

fn heard(syllable: Syllable, voice: Voice) -> List<F64> {
  sing(syllable, voice).map(sample => F64(sample) / 32767.0)
}

fn between(wave: [F64], from_ms: Int, to_ms: Int) -> [F64] { wave[24 * from_ms..24 * to_ms] }
fn loudness(wave: [F64]) -> F64 { (wave.sum(it => it * it) / F64(wave.size)).sqrt() }

// Finds the shortest delay at which the wave repeats, counting a longer one only if it's far
// better.
fn note_of(wave: [F64]) -> F64 {
  var period = 0, least = F64.infinity()
  for delay in 20..400 {
    var difference = 0.02 * F64(delay)
    for i in 0..400 { difference += (wave[i] - wave[i + delay]).powi(2) }
    if difference < least {
      period = delay
      least = difference
    }
  }

  24_000.0 / F64(period)
}

// The frequency in this range that has the most energy, to the nearest 25 Hz.
fn strongest(wave: [F64], low: Int, high: Int) -> Int {
  candidates = List.filled_by((high - low) / 25, i => low + 25 * i)
  candidates.max_by(hertz => energy_at(wave, F64(hertz))) else panic("the range is empty")
}

fn energy_at(wave: [F64], hertz: F64) -> F64 {
  var sine = 0.0, cosine = 0.0
  for i, sample in wave {
    angle = tau * hertz * F64(i) / 24_000.0
    sine += sample * angle.sin()
    cosine += sample * angle.cos()
  }

  sine.hypot(cosine)
}

test "the note that's heard is the pitch that was drawn" {
  (voice, pitch, hertz) = each(
    (Voice.kid, 0, 165.0),
    (Voice.kid, 50, 277.0),
    (Voice.kid, 100, 467.0),
    (Voice.giant, 0, 68.0),
    (Voice.mouse, 0, 310.0),
    (Voice.robot, 70, 220.0),
  )

  wave = held(Sound { vowel: :oo }, pitch, voice: voice)
  expect note_of(between(wave, 60, 160)).is_near(hertz, 0.02 * hertz)
}

test "a rising tune is heard to rise" {
  tune = Tune { first: 0, middle: 50, last: 100 }
  wave = heard(Syllable { sound: Sound { vowel: :oo }, tune, length: 900 }, :kid)
  expect note_of(between(wave, 20, 60)) < 180.0 and note_of(between(wave, 820, 860)) > 410.0
}

test "each vowel is strongest where a speaker's is" {
  (vowel, low, high, expected) = each(
    (Vowel.ah, 200, 3000, 670),
    (Vowel.oh, 200, 3000, 420),
    (Vowel.oo, 200, 3000, 270),
    (Vowel.eh, 1200, 2000, 1600),
    (Vowel.ee, 1200, 2300, 2000),
  )

  wave = held(Sound { vowel }, 0, voice: :giant)
  expect (strongest(between(wave, 60, 105), low, high) - expected).abs() < 70
}

test "a vowel sounds the same after any consonant, as its mouth shape looks the same" {
  vowel = each(Vowel.all)
  alone = held(Sound { vowel }, 50)
  for consonant in Consonant.all {
    after = held(Sound { consonant, vowel }, 50)
    difference = List.filled_by(alone.size, i => after[i] - alone[i])
    expect loudness(between(difference, 155, 175)) < 0.01
  }
}

test "s hisses above sh, and t clicks above k" {
  (consonant, low, high) = each(
    (Consonant.s, 5500, 8500),
    (Consonant.sh, 2500, 4000),
    (Consonant.t, 3600, 5600),
    (Consonant.k, 1600, 2700),
  )

  wave = held(Sound { consonant, vowel: :ah }, 50)
  expect low < strongest(between(wave, 30, 58), 200, 10_000) < high
}

test "p begins with the voice off, and b and m with a hum" {
  [p, b, m] = [Consonant.p, :b, :m].map(consonant => {
    loudness(between(held(Sound { consonant, vowel: :ah }, 50), 15, 33))
  }) else panic("there are three")

  expect p == 0.0 and 0.03 < b < 0.07 and 0.1 < m < 0.16
}

test "every syllable is audible, doesn't clip, and doesn't click" {
  (voice, vowel, pitch) = (each(Voice.all), each(Vowel.all), each(0, 100))
  for consonant in Consonant.all {
    wave = held(Sound { consonant, vowel }, pitch, voice: voice)
    expect 0.15 < loudness(between(wave, 130, 170)) < 0.25
    expect wave.all(it => it.abs() < 0.9) and wave[0] == 0.0 and wave[wave.size - 1] == 0.0
  }
}
