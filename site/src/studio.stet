// The drawing that's on the page.
import ./face { Face }
import ./geometry { Line }
import ./samples
import ./speech { read_line }
import ./stroke { Crayon, Part }

pub var face = samples.faces[0]
pub live parts = @face.parts()
pub live mouth = @face.mouth()

var speech = samples.lines[0]
pub live pieces = read_line(@speech)
pub live said = @pieces.map(piece => piece.syllable)

pub fn add_stroke(line: Line, crayon: Crayon) {
  if not @face.is_full() { @face.add(line, crayon) }
}

pub fn clear_face() { @face = Face() }
pub fn erase(index: Int) { @face.erase(index) }
pub fn correct(index: Int, part: Part) { @face.correct(index, part) }
pub fn set_speech(line: Line) { @speech = line }

pub fn next_sample_face() {
  @face = sample_after(samples.faces, samples.faces.find(@face))
}

pub fn next_sample_line() {
  @speech = sample_after(samples.lines, samples.lines.find(@speech))
}

fn sample_after<T: Copy>(all: [T], shown: Int?) -> T { all[((shown else -1) + 1) % all.size] }
