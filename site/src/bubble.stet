// The speech bubble, where the line is drawn.
import icons { Icon }
import ./geometry { length_of, points_of }
import ./hand
import ./paper { Paper, path_of }
import ./performance
import ./portrait { SaidBy }
import ./speech { Passage, one_breath, paper_height, paper_width, read_line, syllables_of }
import ./studio
import ./words { Words }

live draft = hand.draft_on(:bubble)

// The line is read as it's drawn, so that a child sees what each loop and corner does.
live passages = if hand.is_speech(@draft) { read_line(@draft) } else { performance.scene.passages }

// Rounding the dots can shorten a line a little.
live is_out_of_breath = length_of(points_of(@draft)) > 0.99 * one_breath

pub view Bubble() {
  <div class="bar">
    <h2><span class="step">"2"</span>"Draw what it says"</h2>
    <button on.click={if studio.next_sample_line() { performance.say_line() }}>
      <Icon name={icons.dices}/><span class="caption">"Another line"</span>
    </button>
  </div>
  <div class="mount bubble">
    <Paper
      id="speech"
      role="group"
      aria-label="Paper for the speech"
      sheet={:bubble}
      on.begin={performance.stop()}
      on.finish={performance.say_line()}
    >
      <Guides/>
      <g>
        for i, passage in @passages key i {
          <path
            class="ink piece"
            class.heard={performance.said_index == i}
            data-vowel={passage.syllable.sound.vowel.name}
            d={path_of(passage.points)}
          />
        }
      </g>
      <g>
        for i, passage in @passages key i { <CornerBadge passage={passage}/> }
      </g>
      if performance.said_index is some(i) { <Bead index={i}/> }
      if @is_out_of_breath {
        <text class="prompt" x="400" y="36">"Phew! I'm out of breath."</text>
      }
    </Paper>
    <SaidBy seat={performance.scene.speaker}>
      <Words
        id="said"
        syllables={syllables_of(@passages)}
        heard={performance.said_index}
        mark="."
        is_drawing={hand.is_in_bubble}
      />
    </SaidBy>
  </div>
}

view Guides() {
  <g class="guides">
    for row in 1..=5 {
      <line x2={paper_width} y1={paper_height * F64(row) / 6.0} y2={paper_height * F64(row) / 6.0}/>
    }
    <text x="22" y="34">"↑ high"</text>
    <text x="22" y="312">"↓ low"</text>
    <text x="778" y="312" text-anchor="end">"loops go oh, ee, oo · spikes go t, k, b"</text>
  </g>
}

view CornerBadge(passage: Passage) {
  consonant = passage.syllable.sound.consonant else return
  corner = passage.points[0].nearest_dot()

  <g class="corner" transform="translate({corner.x} {corner.y})">
    <circle r="14"/>
    <text y="6">{consonant.name}</text>
  </g>
}

// Rides along the line at the point that's being said.
view Bead(index: Int) {
  cue = performance.score.cues[index]
  points = performance.scene.passages[index].points
  time = performance.time else return
  place = points[points.size * (time - cue.start) / cue.syllable.length]

  <circle class="bead" cx={place.x} cy={place.y} r="15"/>
}
