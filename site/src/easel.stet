// The side of the page where the faces are drawn.
import icons { Icon }
import ./cast { FriendButton, OtherFace }
import ./face { face_size, most_strokes }
import ./geometry { bounds_of, points_of }
import ./hand
import ./paper { Paper, path_of }
import ./performance
import ./puppet { Puppet }
import ./replacing
import ./stroke { Stroke }
import ./studio
import ./subtitle { Subtitle }
import ./toolbox

const full_advice: Str = "The paper is full! Rub something out."

live advice: Text = match hand.tool {
  :eraser => "Tap a line to rub it out."
  :snip if studio.face.strokes.size == most_strokes => full_advice
  :snip => "Tap a line to snip a gap in it."
  :label(:mouth) => "Tap the line that's my mouth."
  :label(:eye) => "Tap a line that's an eye."
  :label(:brow) => "Tap a line that's a brow."
  :label(:other) => "Tap a line that isn't a mouth, eye or brow."
  :crayon if studio.is_full => full_advice
  :crayon => sighting()
}

fn sighting() -> Text {
  (has_eyes, has_brows) = (studio.parts.has(:eye), studio.parts.has(:brow))
  if not studio.parts.has(:mouth) { return "I need a mouth to talk with." }
  if has_eyes and has_brows { return "I spy a mouth, eyes and brows." }
  if has_eyes { return "I spy a mouth and eyes." }
  if has_brows { "I spy a mouth and brows." } else { "I spy a mouth." }
}

pub view Easel() {
  <section class="act easel">
    <div class="bar">
      <h2><span class="step">"1"</span>"Draw a face"</h2>
      <button on.click={replacing.another_face()}>
        <Icon name={icons.dices}/><span class="caption">"Another face"</span>
      </button>
      <button disabled={studio.face.strokes.is_empty()} on.click={replacing.blank_page()}>
        <Icon name={icons.file}/>"Blank page"
      </button>
    </div>
    <div id="stage" class="stage">
      <div class="cast" class.reversed={studio.seat == 1}>
        <ChosenFace/>
        if studio.has_friend { <OtherFace seat={studio.other_seat}/> }
      </div>
      <div class="wings">
        <div class="prompter">
          <p class="advice" class.urgent={hand.tool != :crayon} role="status">{@advice}</p>
          <Subtitle/>
        </div>
        <FriendButton/>
      </div>
    </div>
    <toolbox.Crayons/>
    <toolbox.Labels/>
  </section>
}

// There's one paper, whichever face is on it, so that it's never taken from under the pen.
view ChosenFace() {
  // This gets the focus when a picked stroke goes, and a Space that's still held mustn't scroll.
  <div
    class="mount"
    class.picking={hand.tool != :crayon}
    data-seat={studio.seat}
    on.keydown.space={if event.repeat { event.prevent_default() }}
  >
    <Paper
      id="face"
      role="group"
      aria-label={if studio.seat == 1 { "Paper for the friend" } else { "Paper for the face" }}
      sheet={:face}
      on.begin={performance.hold_still()}
    >
      if studio.face.strokes.is_empty() and not hand.is_on_face {
        <text class="prompt" x="300" y="305">"Draw any face you like!"</text>
      }
      <Puppet key={studio.actor.id} face={studio.face} seat={studio.seat}/>
      if performance.time is none and studio.mouth is some(mouth) {
        <MouthTag mouth={studio.face.strokes[mouth]}/>
      }
      if hand.tool == :crayon {
        <path class="ink" stroke={hand.crayon.color} d={path_of(points_of(hand.draft_on(:face)))}/>
      } else {
        <KeyboardTargets/>
      }
    </Paper>
  </div>
}

view MouthTag(mouth: Stroke) {
  bounds = bounds_of(points_of(mouth.line))
  x = bounds.center().x.clamp(60.0, face_size - 60.0)
  y = min(bounds.bottom + 32.0, face_size - 60.0)

  <g class="tag" data-part="mouth" transform="translate({x} {y})">
    <rect x="-52" y="-14" width="104" height="28" rx="14"/>
    <text y="6">
      if mouth.correction == :mouth { "mouth ✓" } else { "mouth?" }
    </text>
  </g>
}

// Lets Tab and Enter pick a stroke too.
view KeyboardTargets() {
  // Another stroke can move up into the focused place, so a held key would eat the whole face.
  fn pick(index: Int, event: KeyEvent) {
    if not event.repeat { hand.use_on(index) }
  }

  for i, stroke in studio.face.strokes key i {
    <path
      class="ink target"
      role="button"
      tabindex="0"
      aria-label="Line {i + 1}, {studio.parts[i].name}"
      d={path_of(points_of(stroke.line))}
      on.keydown.enter={pick(i, event)}
      on.keydown.space.prevent={pick(i, event)}
    />
  }
}
