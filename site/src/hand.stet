// What's in the child's hand, and the strokes that are under way, from the pen's press to what's
// kept when it lifts. A performance looks here before it starts, and nothing here looks back.
import ./face { face_size }
import ./geometry { Dot, Line, Point, length_of, points_of }
import ./pen { Pen }
import ./picking { stroke_under }
import ./speech { one_breath, paper_height, paper_width }
import ./stroke { Crayon, Part }
import ./studio

pub type Tool = crayon | eraser | snip | label(Part)

pub var crayon = Crayon.black
var held = Tool.crayon

// There's nothing to erase, snip or label on a blank page.
pub live tool = if studio.face.strokes.is_empty() { Tool.crayon } else { @held }

pub fn pick_up(choice: Tool) { @held = choice }
pub fn put_tool_down() { @held = :crayon }

pub fn draw_with(color: Crayon) {
  @crayon = color
  put_tool_down()
}

// The two papers. `ink` is how far one stroke can go.
pub table Sheet | width: F64  | height: F64  | ink: F64 {
  face          | face_size   | face_size    | F64.infinity()
  bubble        | paper_width | paper_height | one_breath
}

// A stroke that's under way. `chosen_id` is the face or the line that was chosen as the pen came
// down, which is the only one that it may change. `had_room` is whether its paper had room then.
data Touch { pen: Pen, chosen_id: Int, had_room: Bool }

// There's one for each paper, since two fingers can draw on both at once.
var on_face: Touch? = none
var in_bubble: Touch? = none

pub live is_on_face = @on_face is not none
pub live is_in_bubble = @in_bubble is not none

fn touch_on(sheet: Sheet) -> Touch? {
  if sheet == :face { @on_face } else { @in_bubble }
}

fn set_touch(sheet: Sheet, take touch: Touch?) {
  if sheet == :face { @on_face = touch } else { @in_bubble = touch }
}

fn chosen_id_on(sheet: Sheet) -> Int {
  if sheet == :face { studio.actor.id } else { studio.turn.id }
}

pub fn pointer_on(sheet: Sheet) -> Int? { touch_on(sheet)?.pen.pointer }
pub fn draft_on(sheet: Sheet) -> List<Dot> { touch_on(sheet)?.pen.line else [] }

pub fn press(sheet: Sheet, pointer: Int, at: Point) {
  chosen_id = chosen_id_on(sheet)
  if sheet == :face and @tool == :crayon {
    // An eraser that emptied the page mustn't come back once there's a stroke again.
    put_tool_down()

    // The other tools don't catch up yet, since they pick from the face that was shown.
    studio.catch_up()
  }

  had_room = sheet == :bubble or not studio.is_full
  set_touch(sheet, Touch { pen: Pen(pointer, at, sheet.ink), chosen_id, had_room })
}

pub fn drag(sheet: Sheet, to: Point) {
  var touch = touch_on(sheet) else return
  touch.pen.move_to(to)
  set_touch(sheet, touch)
}

pub fn cancel(sheet: Sheet) { set_touch(sheet, none) }

// Ends the stroke, and keeps what it made. Returns false if it's dropped, because its face or its
// line is no longer the chosen one.
pub fn lift(sheet: Sheet) -> Bool {
  touch = touch_on(sheet) else return false
  set_touch(sheet, none)
  if chosen_id_on(sheet) != touch.chosen_id { return false }
  match sheet {
    :face => {
      use_along(touch.pen.line, touch.had_room)
      true
    }
    :bubble => not is_speech(touch.pen.line) or studio.set_speech(touch.pen.line)
  }
}

// A stray tap in the bubble isn't a line, and mustn't wipe out the last one.
pub fn is_speech(dots: [Dot]) -> Bool { length_of(points_of(dots)) >= 20.0 }

fn use_along(drawn: Line, had_room: Bool) {
  if @tool == :crayon {
    studio.add_stroke(drawn, @crayon, had_room)
  } else if stroke_under(drawn, studio.face.strokes) is some(index) {
    use_on(index, tap: drawn[0])
  }
}

// A label is used once, so that the next stroke isn't taken for another correction. `tap` is where
// the pen came down, and the keyboard has none.
pub fn use_on(index: Int, tap: Dot? = none) {
  match @tool {
    :crayon => {}
    :eraser => studio.erase(index)
    :snip => studio.snip(index, tap)
    :label(part) => {
      studio.correct(index, part)
      put_tool_down()
    }
  }
}
