// Makes the sound of one syllable as a throat does. A buzz at the tune's pitch passes through
// resonances that shape it into a vowel, and a consonant adds a hiss or a hum in front.
import math { pi, tau }
import ./phonetics { Formants, Onset, Voice, formants_of, onset_of }
import ./syllable { Sound, Syllable }

pub const samples_per_ms = 24
pub const sample_rate = 1000.0 * F64(samples_per_ms)
pub const full_scale = 32767

// These are in milliseconds. Without the fade, each syllable would click.
const fade = 14.0
const slide_into_vowel = 45.0

// Levels are root mean squares, where full scale is 1.
const vowel_level = 0.2
const hiss_level = 0.07

pub fn sing(syllable: Syllable, voice: Voice) -> List<i16> {
  claim result.size == syllable.length * samples_per_ms

  var wave = buzz(syllable, voice)
  shape_into_vowel(edit wave, syllable.sound, voice)
  level(edit wave, vowel_level)
  if syllable.sound.consonant is some(consonant) { add_onset(edit wave, onset_of(consonant)) }

  List.filled_by(syllable.length * samples_per_ms, i => {
    volume = ramp(ms_at(i) / fade) * ramp(ms_at(wave.size - 1 - i) / (2.0 * fade))
    i16(((wave[i] * volume).tanh() * F64(full_scale)).to_int_clamped(-full_scale, full_scale))
  })
}

fn ms_at(sample: Int) -> F64 { F64(sample) / F64(samples_per_ms) }
fn ramp(share: F64) -> F64 { share.clamp(0.0, 1.0) }

fn buzz(syllable: Syllable, voice: Voice) -> List<F64> {
  var wave = List<F64>(), phase = 0.0
  for ms in 0..syllable.length {
    pitch = syllable.tune.pitch_at(F64(ms) / F64(syllable.length)) + vibrato(F64(ms))
    step = voice.hertz(pitch) / sample_rate
    for _ in 0..samples_per_ms {
      wave.push(sawtooth(phase, step))
      phase += step
      if phase >= 1.0 { phase -= 1.0 }
    }
  }

  wave
}

// Only a note that's held starts to wobble, which makes the end of a complaint whine.
fn vibrato(ms: F64) -> F64 { 3.5 * ramp((ms - 200.0) / 400.0) * (tau * ms / 160.0).sin() }

// The jump is rounded off over a sample on each side, or high notes would alias into a rasp.
fn sawtooth(phase: F64, step: F64) -> F64 {
  after_jump = max(1.0 - phase / step, 0.0)
  before_jump = max(1.0 - (1.0 - phase) / step, 0.0)
  2.0 * phase - 1.0 + after_jump * after_jump - before_jump * before_jump
}

fn shape_into_vowel(edit wave: [F64], sound: Sound, voice: Voice) {
  var first = Resonator {}, second = Resonator {}, third = Resonator {}

  // These two are the same for every vowel, and keep the voice from sounding muffled.
  var fourth = Resonator {}, fifth = Resonator {}
  fourth.tune(3600.0 * voice.throat, 300.0)
  fifth.tune(4400.0 * voice.throat, 400.0)
  for i in 0..wave.size {
    if i % samples_per_ms == 0 {
      formants = formants_at(sound, ms_at(i)) * voice.throat
      first.tune(formants.first, 110.0 * voice.throat)
      second.tune(formants.second, 120.0 * voice.throat)
      third.tune(formants.third, 170.0 * voice.throat)
    }

    wave[i] = fifth.pass(fourth.pass(third.pass(second.pass(first.pass(wave[i])))))
  }
}

fn formants_at(sound: Sound, ms: F64) -> Formants {
  vowel = formants_of(sound.vowel)
  onset = onset_of(sound.consonant else return vowel)
  blocked = Formants { first: 230.0, second: onset.locus, third: 2500.0 }
  blocked + (vowel - blocked) * ramp((ms - onset.hold) / slide_into_vowel)
}

// A gliding note swells whenever an overtone meets a resonance, so this holds the loudness steady
// by measuring it around each sample.
fn level(edit wave: [F64], wanted: F64) {
  reach = 20 * samples_per_ms
  var energy_before: List<F64> = [0.0]
  for i, sample in wave { energy_before.push(energy_before[i] + sample * sample) }
  for i in 0..wave.size {
    (from, to) = (max(i - reach, 0), min(i + reach, wave.size))
    wave[i] *= wanted / ((energy_before[to] - energy_before[from]) / F64(to - from)).sqrt()
  }
}

fn add_onset(edit wave: [F64], onset: Onset) {
  for i in 0..wave.size {
    wave[i] *= max(onset.hum, ramp((ms_at(i) - onset.hold) / fade))
  }

  if onset.hiss == 0.0 { return }

  // The hiss starts sharply, and dies away as the vowel comes in.
  for i, sample in noise_around(onset.hiss_hertz, onset.hold + fade) {
    since_start = ms_at(i) - (onset.hold - onset.hiss)
    wave[i] += sample * ramp(since_start / 2.0) * ramp(1.0 - (ms_at(i) - onset.hold) / fade)
  }
}

// The noise is the same every time, so a syllable always sounds like itself.
fn noise_around(hertz: F64, ms: F64) -> List<F64> {
  var wave = List<F64>(), band = Resonator {}, seed = 1
  band.tune(hertz, 0.35 * hertz)
  while ms_at(wave.size) < ms {
    seed = seed * 48_271 % 2_147_483_647
    wave.push(band.pass(F64(seed) / 2_147_483_647.0 - 0.5))
  }

  level(edit wave, hiss_level)
  wave
}

// A two-pole filter that rings at one frequency, as in Klatt's speech synthesizer.
type Resonator { pull: F64 = 0.0, damping: F64 = 0.0, last: F64 = 0.0, before_last: F64 = 0.0 }

fn Resonator.tune(edit self, hertz: F64, bandwidth: F64) {
  radius = (-pi * bandwidth / sample_rate).exp()
  @pull = 2.0 * radius * (tau * hertz / sample_rate).cos()
  @damping = radius * radius
}

fn Resonator.pass(edit self, input: F64) -> F64 {
  output = (1.0 - @pull + @damping) * input + @pull * @last - @damping * @before_last
  @before_last = @last
  @last = output
  output
}
