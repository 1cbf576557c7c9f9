// Syllables, spelled out to read along with.
import ./performance
import ./syllable { Syllable }

// There's room for any line of the play, and a line that's being redrawn keeps its room until the
// pen lifts. If the page got shorter, it could scroll, and move a paper under the pen.
pub view Words(syllables: [Syllable], heard: Int?, mark: Str, is_drawing: Bool = false, ...p) {
  <div class="layers">
    if is_drawing or performance.scenes.size > 1 {
      for i, scene in performance.scenes key i {
        <div class="unseen"><Spelling syllables={scene.score.reply()} heard={none} mark="."/></div>
      }
    }
    <Spelling syllables={syllables} heard={heard} mark={mark} .../>
  </div>
}

view Spelling(syllables: [Syllable], heard: Int?, mark: Str, ...p) {
  <p class="words" class.many={syllables.size > 12} ...>
    for i, syllable in syllables key i {
      <span class="word" class.heard={heard == i} data-vowel={syllable.sound.vowel.name}>
        {syllable.sound.spelling()}
      </span>
    }
    if not syllables.is_empty() { <span class="mark">{mark}</span> }
  </p>
}
