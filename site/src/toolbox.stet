// What's in the child's hand: a crayon, the eraser, Snip, or a label to put on a stroke.
import icons { Icon }
import ./geometry { Dot, Line }
import ./performance
import ./picking { stroke_under }
import ./stroke { Crayon, Part }
import ./studio

pub type Tool = crayon | eraser | snip | label(Part)

pub var crayon = Crayon.black
var chosen = Tool.crayon

// Whether the paper had room for a stroke as the pen came down.
var had_room = true

// The face that was chosen then, which is the only one that the pen may change.
var touched_face = 0

// There's nothing to erase, snip or label on a blank page.
pub live tool = if studio.face.strokes.is_empty() { Tool.crayon } else { @chosen }

// A talking face's strokes aren't where they were drawn, so a tap would pick the wrong one. Picking
// up a tool therefore stops a performance, and starting a performance puts the tool down.
fn pick_up(choice: Tool) {
  performance.stop()
  @chosen = choice
}

pub fn put_down() { @chosen = :crayon }

fn draw_with(color: Crayon) {
  @crayon = color
  put_down()
}

pub fn touch_paper() {
  performance.hold_still()
  @touched_face = studio.actor.id
  if @tool == :crayon {
    // An eraser that emptied the page mustn't come back once there's a stroke again.
    put_down()

    // The other tools don't catch up yet, since they pick from the face that was shown.
    studio.catch_up()
  }

  @had_room = not studio.is_full
}

pub fn use_along(line: Line) {
  if studio.actor.id != @touched_face { return }
  if @tool == :crayon {
    studio.add_stroke(line, @crayon, @had_room)
  } else if stroke_under(line, studio.face.strokes) is some(index) {
    use_on(index, tap: line[0])
  }
}

// A label is used once, so that the next stroke isn't taken for another correction. `tap` is where
// the pen came down, and the keyboard has none.
pub fn use_on(index: Int, tap: Dot? = none) {
  match @tool {
    :crayon => {}
    :eraser => studio.erase(index)
    :snip => studio.snip(index, tap)
    :label(part) => {
      studio.correct(index, part)
      put_down()
    }
  }
}

pub view Crayons() {
  <div class="bar crayons" role="group" aria-label="Crayons">
    for color in Crayon.all {
      is_held = @tool == :crayon and @crayon == color
      <button
        class="crayon"
        aria-label="{color.name} crayon"
        aria-pressed={is_held}
        style.background-color={color.color}
        on.click={draw_with(color)}
      >
        if is_held { <Icon name={icons.pencil}/> }
      </button>
    }
    <ToolButton choice={:snip}>
      <Icon name={icons.scissors}/><span class="caption">"Snip"</span>
    </ToolButton>
    <ToolButton choice={:eraser}>
      <Icon name={icons.eraser}/><span class="caption">"Eraser"</span>
    </ToolButton>
  </div>
}

pub view Labels() {
  <div class="bar labels" role="group" aria-label="Correct the guess">
    <strong>"Wrong guess?"</strong>
    for part in Part.all {
      <ToolButton choice={:label(part)}>
        if part != :other { <span class="swatch" data-part={part.name}></span> }
        {label_of(part)}
      </ToolButton>
    }
  </div>
}

table label_of(part: Part) -> Str {
  :mouth => "Mouth"
  :eye   => "Eye"
  :brow  => "Brow"
  :other => "Other"
}

// Pressing it again puts the tool down.
view ToolButton(choice: Tool, children: view()) {
  <button
    aria-pressed={@tool == choice}
    disabled={studio.face.strokes.is_empty()}
    on.click={if @tool == choice { put_down() } else { pick_up(choice) }}
  >
    children()
  </button>
}
