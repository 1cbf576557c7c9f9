// The doodle that's on the page. Each change to it is saved in the browser, and can be undone.
import storage
import extra/undo
import ./doodle { Doodle }
import ./face { Face }
import ./geometry { Line }
import ./phonetics { Voice }
import ./reply { Mood }
import ./samples
import ./speech { read_line }
import ./stroke { Crayon, Part }

const first_doodle = Doodle { face: samples.faces[0], speech: samples.lines[0] }

pub var history = undo.History<Doodle>.new(max_steps: 100)

// Only the area `:unsent` outlasts a browser that's killed. Undoing past another tab's change would
// throw that tab's work away.
live saved =
  storage.slot("doodle", first_doodle, area: :unsent, on.outside_change: @history.clear())

// Earlier versions of the page saved the doodle here, and it's shown until it's first changed.
live saved_earlier = storage.slot("doodle", first_doodle)

pub live doodle = @saved.found else @saved_earlier.value
pub live face = @doodle.face
pub live parts = @face.parts()
pub live mouth = @face.mouth()
pub live pieces = read_line(@doodle.speech)
pub live said = @pieces.map(piece => piece.syllable)

// A tab that was frozen, or kept for the Back button, may not have heard what another has saved.
pub fn catch_up() {
  @saved.read_again()
  @saved_earlier.read_again()
}

fn change(make_change: fn(edit Doodle)) {
  catch_up()
  var changed = copy @doodle
  make_change(edit changed)
  if changed == @doodle { return }
  before = @doodle
  @history.record(before)
  @saved.set(changed)
}

// A stroke's position or a yes is about the face that was seen, and means nothing for a newer one.
fn change_if_face_is(seen: Face, make_change: fn(edit Doodle)) {
  change(it => if it.face == seen { make_change(edit it) })
}

fn change_picked_stroke(make_change: fn(edit Face)) {
  shown = @face
  change_if_face_is(shown, it => make_change(edit it.face))
}

pub fn step_back() {
  catch_up()
  var shown = copy @doodle
  if @history.undo(edit shown) { @saved.set(shown) }
}

pub fn step_forward() {
  catch_up()
  var shown = copy @doodle
  if @history.redo(edit shown) { @saved.set(shown) }
}

pub fn add_stroke(line: Line, crayon: Crayon, had_room: Bool) {
  change(it => if it.face.takes_stroke(had_room) { it.face.add(line, crayon) })
}

pub fn erase(index: Int) { change_picked_stroke(it => it.erase(index)) }
pub fn correct(index: Int, part: Part) { change_picked_stroke(it => it.correct(index, part)) }
pub fn set_speech(line: Line) { change(it => it.speech = line) }
pub fn set_voice(voice: Voice) { change(it => it.voice = voice) }
pub fn set_mood(mood: Mood?) { change(it => it.mood = mood) }

pub fn replace_face(seen: Face, replacement: Face) {
  change_if_face_is(seen, it => it.face = replacement)
}

pub fn replace_doodle(seen: Face, sent: Doodle) { change_if_face_is(seen, it => it = sent) }

pub fn next_sample_line() {
  change(it => it.speech = samples.after(it.speech, samples.lines))
}
