// The speech bubble, where the line is drawn.
import icons { Icon }
import ./geometry { Dot, length_of, points_of }
import ./paper { Paper, path_of }
import ./speech { Piece, one_breath, paper_height, paper_width, read_line }
import ./studio
import ./words { Words }

var draft: List<Dot> = []

// The line is read as it's drawn, so that a child sees what each loop and corner does.
live pieces = if @draft.size > 1 { read_line(@draft) } else { studio.pieces }

// Rounding the dots can shorten a line a little.
live is_out_of_breath = length_of(points_of(@draft)) > 0.99 * one_breath

pub view Bubble() {
  <div class="bar">
    <h2><span class="step">"2"</span>"Draw what it says"</h2>
    <button on.click={studio.next_sample_line()}>
      <Icon name={icons.dices}/><span class="caption">"Another line"</span>
    </button>
  </div>
  <div class="mount bubble">
    // A stray tap isn't a line, and mustn't wipe out the last one.
    <Paper
      id="speech"
      role="group"
      aria-label="Paper for the speech"
      width={paper_width}
      height={paper_height}
      ink={one_breath}
      draft={edit @draft}
      on.finish={if value.size > 1 { studio.set_speech(value) }}
    >
      <Guides/>
      <g>
        for i, piece in @pieces key i {
          <path
            class="ink piece"
            data-vowel={piece.syllable.sound.vowel.name}
            d={path_of(piece.points)}
          />
        }
      </g>
      <g>
        for i, piece in @pieces key i { <CornerBadge piece={piece}/> }
      </g>
      if @pieces.is_empty() {
        <text class="prompt" x="400" y="150">"Draw one wiggly line, with loops and spikes!"</text>
      }
      if @is_out_of_breath {
        <text class="prompt" x="400" y="36">"Phew! I'm out of breath."</text>
      }
    </Paper>
    <Words id="said" syllables={@pieces.map(piece => piece.syllable)} mark="."/>
  </div>
}

view Guides() {
  <g class="guides">
    for row in 1..=5 {
      <line x2={paper_width} y1={paper_height * F64(row) / 6.0} y2={paper_height * F64(row) / 6.0}/>
    }
    <text x="22" y="34">"↑ high"</text>
    <text x="22" y="312">"↓ low"</text>
    <text x="778" y="312" text-anchor="end">"loops go oh, ee, oo · spikes go t, k, b"</text>
  </g>
}

view CornerBadge(piece: Piece) {
  consonant = piece.syllable.sound.consonant else return

  <g class="corner" transform="translate({piece.points[0].x} {piece.points[0].y})">
    <circle r="14"/>
    <text y="6">{consonant.name}</text>
  </g>
}
