// Syllables, spelled out to read along with.
import ./syllable { Syllable }

pub view Words(syllables: [Syllable], heard: Int?, mark: Str, ...p) {
  <p class="words" class.many={syllables.size > 12} ...>
    for i, syllable in syllables key i {
      <span class="word" class.heard={heard == i} data-vowel={syllable.sound.vowel.name}>
        {syllable.sound.spelling()}
      </span>
    }
    if not syllables.is_empty() { <span class="mark">{mark}</span> }
  </p>
}
