// The drawing that's on the page.
import ./face { Face }
import ./geometry { Line }
import ./speech { read_line }
import ./stroke { Crayon, Part }

pub var face = Face()
pub live parts = @face.parts()
pub live mouth = @face.mouth()

var speech: Line? = none
pub live pieces = if @speech is some(line) { read_line(line) } else { [] }
pub live said = @pieces.map(piece => piece.syllable)

pub fn add_stroke(line: Line, crayon: Crayon) {
  if not @face.is_full() { @face.add(line, crayon) }
}

pub fn clear_face() { @face = Face() }
pub fn erase(index: Int) { @face.erase(index) }
pub fn correct(index: Int, part: Part) { @face.correct(index, part) }
pub fn set_speech(line: Line) { @speech = line }
