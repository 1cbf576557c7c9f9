// What each voice, vowel and consonant sounds like. Frequencies are in hertz.
import ./syllable { Consonant, Vowel }

// `throat` scales the resonances, so it's higher for a smaller creature.
pub table Voice | title: Str | lowest_note: F64 | throat: F64 {
  kid           | "Kid"      | 165.0            | 1.18
  mouse         | "Mouse"    | 310.0            | 1.5
  giant         | "Giant"    | 68.0             | 0.88
  robot         | "Robot"    | 110.0            | 1.0
}

// Every voice spans an octave and a half. The robot can only jump between whole tones.
pub fn Voice.hertz(self, pitch: F64) -> F64 {
  tones = 9.0 * pitch / 100.0
  @lowest_note * ((if self == :robot { tones.round() } else { tones }) / 6.0).exp2()
}

// The three lowest resonances of the throat and mouth, by which an ear tells vowels apart.
pub data Formants { first: F64, second: F64, third: F64 }
pub Formants is vector

pub table formants_of(vowel: Vowel) -> Formants {
  :ah => Formants { first: 760.0, second: 1180.0, third: 2500.0 }
  :oh => Formants { first: 480.0, second: 820.0, third: 2500.0 }
  :ee => Formants { first: 290.0, second: 2280.0, third: 3000.0 }
  :oo => Formants { first: 310.0, second: 760.0, third: 2300.0 }
  :eh => Formants { first: 560.0, second: 1820.0, third: 2500.0 }
}

// A consonant blocks the mouth for `hold` milliseconds before the vowel. Meanwhile the voice may
// hum, and for the last `hiss` of them air escapes, as noise around `hiss_hertz`. The vowel's
// second formant then slides in from `locus`, which says where the block was.
pub data Onset { hold: F64, hum: F64 = 0.0, hiss: F64 = 0.0, hiss_hertz: F64 = 1000.0, locus: F64 }

pub table onset_of(consonant: Consonant) -> Onset {
  :p  => Onset { hold: 60.0, hiss: 25.0, hiss_hertz: 900.0, locus: 800.0 }
  :t  => Onset { hold: 60.0, hiss: 32.0, hiss_hertz: 4600.0, locus: 1800.0 }
  :k  => Onset { hold: 65.0, hiss: 38.0, hiss_hertz: 2100.0, locus: 2200.0 }
  :b  => Onset { hold: 45.0, hum: 0.25, hiss: 5.0, hiss_hertz: 900.0, locus: 750.0 }
  :d  => Onset { hold: 45.0, hum: 0.25, hiss: 8.0, hiss_hertz: 4000.0, locus: 1800.0 }
  :m  => Onset { hold: 75.0, hum: 0.65, locus: 950.0 }
  :s  => Onset { hold: 85.0, hiss: 85.0, hiss_hertz: 7000.0, locus: 1600.0 }
  :sh => Onset { hold: 85.0, hiss: 85.0, hiss_hertz: 3200.0, locus: 1950.0 }
  :z  => Onset { hold: 75.0, hum: 0.4, hiss: 75.0, hiss_hertz: 6200.0, locus: 1600.0 }
}
