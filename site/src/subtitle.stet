// The words that are being heard, shown by the faces, since the bubbles may be out of view.
import ./performance

// So many fit on a phone.
const words_at_once = 6

pub view Subtitle() {
  time = performance.time else return
  (score, is_replying) = (performance.score, performance.is_replying)
  cues = if is_replying { score.reply_cues() } else { score.line_cues() }
  latest = cues.find_last_where(cue => cue.start <= time) else 0
  from = latest - latest % words_at_once
  to = min(from + words_at_once, cues.size)

  <p class="subtitle" data-seat={performance.scene.talker_at(time)} aria-hidden="true">
    for i, cue in cues[from..to] key i {
      <span class.lit={cue.covers(time)} data-vowel={cue.syllable.sound.vowel.name}>
        {cue.syllable.sound.spelling()}
      </span>
    }
    <b>
      if to < cues.size { "…" } else if is_replying { {score.mood.mark} } else { "." }
    </b>
  </p>
}
