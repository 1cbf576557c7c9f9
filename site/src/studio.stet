// The play that's on the page. Each change to it is saved in the browser, and can be undone.
// A line here is one of the play's, which is a `Turn`. What a pen draws is `drawn` or `speech`.
import storage
import extra/undo
import ./doodle { Doodle }
import ./face { Face }
import ./geometry { Dot, Line }
import ./phonetics { Voice }
import ./play { Actor, Play, Seat, Way }
import ./reply { Mood }
import ./samples
import ./stroke { Crayon, Part }

const first_doodle = Doodle { face: samples.faces[0], speech: samples.lines[0] }
const first_play = Play(first_doodle)

pub var history = undo.History<Play>.new(max_steps: 100)

// Only the area `:unsent` outlasts a browser that's killed. Undoing past another tab's change would
// throw that tab's work away.
live saved = storage.slot("doodle", first_play, area: :unsent, on.outside_change: @history.clear())

// Earlier versions of the page saved a doodle here, and it's shown until it's first changed.
live saved_earlier = storage.slot("doodle", first_play)

pub live play = @saved.found else @saved_earlier.value

// The chosen line is followed wherever it's moved. If it goes, the one in its place is chosen.
var chosen_line: Int? = none
var last_position = 0

pub live position =
  @play.lines.find_where(it => it.id == @chosen_line) else min(@last_position, @play.lines.size - 1)

pub live turn = @play.lines[@position]

task follow_chosen_line {
  restart on @turn.id, @position

  choose_line(@turn.id)
}

pub fn choose_line(id: Int) {
  @last_position = @play.position_of(id) else return
  @chosen_line = id
}

var chosen_face: Int? = none
pub live has_friend = @play.cast.size == 2
pub live seat: Seat = if @has_friend and @play.cast[1].id == @chosen_face { 1 } else { 0 }
pub live other_seat = @play.partner_of(@seat)
pub live actor = @play.cast[@seat]

pub fn choose_face(id: Int) { @chosen_face = id }

pub live faces = @play.faces()
pub live mouthless = seats_without_mouths(@faces)
pub live is_full = @play.is_full(@seat)
pub live face = @actor.face
pub live parts = @face.parts()
pub live mouth = @face.mouth()

fn seats_without_mouths(all: [Face]) -> List<Seat> {
  List.filled_by(all.size, at => Seat(at)).filter(at => all[at].mouth() is none)
}

// A tab that was frozen, or kept for the Back button, may not have heard what another has saved.
pub fn catch_up() {
  @saved.read_again()
  @saved_earlier.read_again()
}

fn change(make_change: fn(edit Play)) {
  catch_up()
  var changed = copy @play
  make_change(edit changed)
  if changed == @play { return }
  before = @play
  @history.record(before)
  @saved.set(changed)
}

// A stroke's position or a yes is about the face that was seen, and means nothing for a newer one.
fn change_if_face_is(seen: Actor, make_change: fn(edit Face)) {
  change(it => {
    if it.face_of(seen.id) != seen.face { return }
    var changed = copy seen.face
    make_change(edit changed)
    it.set_face(seen.id, changed)
  })
}

fn change_picked_stroke(make_change: fn(edit Face)) {
  shown = @actor
  change_if_face_is(shown, make_change)
}

// It's for the line that was shown as chosen before this tab caught up. Returns false if that has
// gone.
fn change_line(make_change: fn(edit Play, Int)) -> Bool {
  id = @turn.id
  change(it => make_change(edit it, id))
  @play.position_of(id) is not none
}

// A sleeping tab may still hold the id of something that has gone, so counting up wouldn't do.
fn new_id() -> Int { @play.highest_id() + 1 + Random.below(1_000_000_000) }

pub fn step_back() {
  catch_up()
  var shown = copy @play
  if @history.undo(edit shown) { @saved.set(shown) }
}

pub fn step_forward() {
  catch_up()
  var shown = copy @play
  if @history.redo(edit shown) { @saved.set(shown) }
}

pub fn add_stroke(drawn: Line, crayon: Crayon, had_room: Bool) {
  id = @actor.id
  change(it => it.add_stroke(id, drawn, crayon, had_room))
}

pub fn erase(index: Int) { change_picked_stroke(it => it.erase(index)) }
pub fn snip(index: Int, tap: Dot?) { change_picked_stroke(it => it.snip(index, tap)) }
pub fn correct(index: Int, part: Part) { change_picked_stroke(it => it.correct(index, part)) }
pub fn set_speech(speech: Line) -> Bool { change_line((it, id) => it.set_speech(id, speech)) }
pub fn set_mood(mood: Mood?) -> Bool { change_line((it, id) => it.set_mood(id, mood)) }

// Returns false if the face that was shown as chosen has gone.
pub fn set_voice(voice: Voice) -> Bool {
  id = @actor.id
  change(it => it.set_voice(id, voice))
  @play.seat_of(id) is not none
}

pub fn replace_face(seen: Actor, replacement: Face) {
  change_if_face_is(seen, it => it = replacement)
}

pub fn replace_play(seen: Play, sent: Play) {
  opened = sent.renumbered(new_id())
  change(it => if it.faces() == seen.faces() { it = opened })
  choose_line(opened.lines[0].id)
}

pub fn next_sample_line() -> Bool {
  change_line((it, id) => {
    at = it.position_of(id) else return
    it.set_speech(id, samples.after(it.lines[at].speech, samples.lines))
  })
}

pub fn add_line() {
  (after, speech) = (@turn.id, samples.after(@turn.speech, samples.lines))
  catch_up()
  added = new_id()
  change(it => it.add_line(after, added, speech))
  choose_line(added)
}

pub fn remove_line() { _ = change_line((it, id) => it.remove_line(id)) }
pub fn move_line(way: Way) { _ = change_line((it, id) => it.move_line(id, way)) }

pub fn give_line() {
  to = @play.cast[@play.partner_of(@turn.speaker)].id
  _ = change_line((it, id) => it.give_line(id, to))
}

pub fn add_friend() {
  catch_up()
  added = new_id()
  change(it => it.add_friend(samples.friend_for(it.cast[0], added)))
  choose_face(added)
}

pub fn remove_friend(seen: Actor) {
  change(it => if it.seat_of(seen.id) == 1 and it.cast[1].face == seen.face { it.remove_friend() })
}
