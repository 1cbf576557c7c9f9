// All the sound of one line and its reply, as samples.
import ./phonetics { Voice }
import ./score { Cue, Score }
import ./synth { samples_per_ms, sing }

pub fn record(score: Score, voice: Voice, reply_voice: Voice) -> List<i16> {
  // Each syllable is heard from the start of its cue to the end, with nothing else over it.
  spec half = score.cues.size / 2
  claim every i, cue in score.cues {
    is_heard(cue, if i < half { voice } else { reply_voice }, result)
  }

  // Nothing is ever heard outside a cue, when the mouth is shut.
  claim every i, sample in result { sample == 0 or is_cued(score, i) }

  var samples = List<i16>()
  for done, cue in score.cues {
    // Sound is only ever added at the end, so the syllables that are done stay as they were.
    invariant every earlier in 0..done {
      is_heard(score.cues[earlier], if earlier < half { voice } else { reply_voice }, samples)
    }

    singer = if done < score.reply_start() { voice } else { reply_voice }
    add_at(edit samples, cue.start * samples_per_ms, sing(cue.syllable, singer))
  }

  samples
}

// Adds silence up to `start`, and then the sound.
fn add_at(edit samples: List<i16>, start: Int, sound: [i16]) {
  require start >= samples.size
  claim samples.size == start + sound.size
  claim samples[..old samples.size] == old samples and samples[start..] == sound
  claim every i in old samples.size..start { samples[i] == 0 }

  samples.grow_by(start - samples.size, 0)
  samples.extend(sound)
}

pub spec fn is_heard(cue: Cue, voice: Voice, samples: [i16]) -> Bool {
  from = cue.start * samples_per_ms
  to = (cue.start + cue.syllable.length) * samples_per_ms
  0 <= from and to <= samples.size and samples[from..to] == sing(cue.syllable, voice)
}

spec fn is_cued(score: Score, sample: Int) -> Bool {
  any cue in score.cues {
    cue.start <= sample / samples_per_ms < cue.start + cue.syllable.length
  }
}
