import ./helpers/drawings { syllables_in }
import ./reply { Mood }
import ./samples

test "in every millisecond, there's sound if and only if the mouth has a shape" {
  score = Score(syllables_in(samples.lines[0]), each(Mood.all))
  sound = record(score, :kid, :kid)
  for time, chunk in sound.chunks(24).list() {
    is_silent = chunk.all(sample => sample == 0)
    if score.index_at(time) is some(index) {
      cue = score.cues[index]

      // These three consonants begin by holding the breath.
      is_held = cue.syllable.sound.consonant is some(:p | :t | :k) and time - cue.start < 36
      expect is_held or not is_silent
    } else {
      expect is_silent
    }
  }

  expect sound.size == 24 * (score.length() - 600)
}
