// The buttons that put a crayon, the eraser, Snip or a label in the child's hand.
import icons { Icon }
import ./hand { Tool }
import ./performance
import ./stroke { Crayon, Part }
import ./studio

// A talking face's strokes aren't where they were drawn, so a tap would pick the wrong one. Picking
// up a tool therefore stops a performance, and starting a performance puts the tool down.
fn pick_up(choice: Tool) {
  performance.stop()
  hand.pick_up(choice)
}

pub view Crayons() {
  <div class="bar crayons" role="group" aria-label="Crayons">
    for color in Crayon.all {
      is_held = hand.tool == :crayon and hand.crayon == color
      <button
        class="crayon"
        aria-label="{color.name} crayon"
        aria-pressed={is_held}
        style.background-color={color.color}
        on.click={hand.draw_with(color)}
      >
        if is_held { <Icon name={icons.pencil}/> }
      </button>
    }
    <ToolButton choice={:snip}>
      <Icon name={icons.scissors}/><span class="caption">"Snip"</span>
    </ToolButton>
    <ToolButton choice={:eraser}>
      <Icon name={icons.eraser}/><span class="caption">"Eraser"</span>
    </ToolButton>
  </div>
}

pub view Labels() {
  <div class="bar labels" role="group" aria-label="Correct the guess">
    <strong>"Wrong guess?"</strong>
    for part in Part.all {
      <ToolButton choice={:label(part)}>
        if part != :other { <span class="swatch" data-part={part.name}></span> }
        {label_of(part)}
      </ToolButton>
    }
  </div>
}

table label_of(part: Part) -> Str {
  :mouth => "Mouth"
  :eye   => "Eye"
  :brow  => "Brow"
  :other => "Other"
}

// Pressing it again puts the tool down.
view ToolButton(choice: Tool, children: view()) {
  <button
    aria-pressed={hand.tool == choice}
    disabled={studio.face.strokes.is_empty()}
    on.click={if hand.tool == choice { hand.put_tool_down() } else { pick_up(choice) }}
  >
    children()
  </button>
}
