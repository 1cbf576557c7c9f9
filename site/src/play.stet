// Everything that a child has made, which is what's saved and what Undo steps through. A change
// names its face or its line by an id, so it can't land on another that has since taken that one's
// place.
import json { Json }
import ./doodle { Doodle }
import ./face { Face, most_strokes }
import ./geometry { Line }
import ./phonetics { Voice }
import ./reply { Mood }
import ./stroke { Crayon }

pub const most_lines = 6

// It's for both faces together, and only stops new strokes. A play that was saved or sent can have
// more.
const dots_when_full = 100_000

pub data Actor { id: Int, face: Face, voice: Voice }

// A position in the cast. The first face is at 0, and its friend is at 1.
pub type Seat = Int where 0 <= it <= 1

// One line of the play. With no `mood`, the reply takes whichever is contrary to it.
pub data Turn { id: Int, speech: Line, mood: Mood? = none, speaker: Seat = 0 }

pub type Play { pub readonly cast: List<Actor>, pub readonly lines: List<Turn> }
  claim 1 <= @cast.size <= 2 and 1 <= @lines.size <= most_lines
  // Every line has a face to say it.
  claim every line in @lines { line.speaker < @cast.size }
  // An id names only one face, or only one line.
  claim @cast.size == 1 or @cast[0].id != @cast[1].id
  // allow(slow-guard): there are at most six lines.
  claim every i in 0..@lines.size {
    every j in 0..i { @lines[i].id != @lines[j].id }
  }

pub Play is Json {
  is_saved = true
  version = 2
  fn upgrade(take old: Doodle) -> Play { Play(old) }
}

pub fn Play.new(doodle: Doodle) -> Play {
  claim result.cast == [Actor { id: 0, face: doodle.face, voice: doodle.voice }]
  claim result.lines == [Turn { id: 0, speech: doodle.speech, mood: doodle.mood, speaker: 0 }]

  Play {
    cast: [Actor { id: 0, face: doodle.face, voice: doodle.voice }],
    lines: [Turn { id: 0, speech: doodle.speech, mood: doodle.mood }],
  }
}

// What's saved comes back the same, with its corrections, its speakers and its tones.
pub proof fn is_saved_whole(play: Play) { claim json.try_decode<Play>(json.encode(play)) == play }

// A play whose ids count up from `first_id`, or none if it has too many or too few of anything.
pub fn Play.numbered(cast: [Actor], lines: [Turn], first_id: Int) -> Play? {
  claim (result is not none)
    == (1 <= cast.size <= 2
      and 1 <= lines.size <= 6
      and every line in lines { line.speaker < cast.size })

  claim if result is some(play) {
    play.cast.size == cast.size
      and play.lines.size == lines.size
      and (every i, actor in cast { play.cast[i] == Actor { ..actor, id: play.cast[i].id } })
      and (every i, line in lines { play.lines[i] == Turn { ..line, id: play.lines[i].id } })
  }

  if not (1 <= cast.size <= 2 and 1 <= lines.size <= most_lines) { return none }
  if lines.any(line => line.speaker >= cast.size) { return none }
  Play {
    cast: List.filled_by(cast.size, i => Actor { ..cast[i], id: first_id + i }),
    lines: List.filled_by(lines.size, i => Turn { ..lines[i], id: first_id + i }),
  }
}

pub fn Play.renumbered(self, first_id: Int) -> Play {
  claim result.is_like(self)

  Play.numbered(@cast, @lines, first_id) else panic("a play has the right number of everything")
}

// Whether they're the same apart from their ids.
pub fn Play.is_like(self, other: Play) -> Bool {
  claim result
    == (@cast.size == other.cast.size
      and @lines.size == other.lines.size
      and (every i, actor in @cast {
        actor.face == other.cast[i].face and actor.voice == other.cast[i].voice
      })
      and every i, line in @lines {
        line.speech == other.lines[i].speech
          and line.mood == other.lines[i].mood
          and line.speaker == other.lines[i].speaker
      })

  @cast.map(it => Actor { ..it, id: 0 }) == other.cast.map(it => Actor { ..it, id: 0 })
    and @lines.map(it => Turn { ..it, id: 0 }) == other.lines.map(it => Turn { ..it, id: 0 })
}

pub fn Play.highest_id(self) -> Int {
  claim every actor in @cast { actor.id <= result }
  claim every line in @lines { line.id <= result }

  var highest = 0
  for actor in @cast { highest = max(highest, actor.id) }
  for line in @lines { highest = max(highest, line.id) }
  highest
}

pub fn Play.faces(self) -> List<Face> { @cast.map(actor => actor.face) }

pub fn Play.seat_of(self, id: Int) -> Seat? {
  claim if result is some(seat) { 0 <= seat < @cast.size }
  claim every i, actor in @cast { (result == i) == (actor.id == id) }

  Seat(try @cast.find_where(actor => actor.id == id))
}

pub fn Play.position_of(self, id: Int) -> Int? {
  claim if result is some(at) { 0 <= at < @lines.size }
  claim every i, line in @lines { (result == i) == (line.id == id) }

  @lines.find_where(line => line.id == id)
}

pub fn Play.face_of(self, id: Int) -> Face? { @cast[try @seat_of(id)].face }

pub fn Play.set_face(edit self, id: Int, face: Face) {
  claim @lines == old @lines and @cast.size == old @cast.size
  claim every i, before in old @cast {
    @cast[i] == if before.id == id { Actor { ..before, face } } else { before }
  }

  if @seat_of(id) is some(seat) { @cast[seat].face = face }
}

pub fn Play.is_full(self, seat: Seat) -> Bool {
  require seat < @cast.size
  spec dots = @cast.sum(actor => actor.face.strokes.sum(stroke => stroke.line.size))
  claim result == (@cast[seat].face.strokes.size >= 200 or dots >= 100_000)

  // While there's room, even the longest stroke leaves faces that are small enough to save and
  // show.
  claim every line: Line { result or dots + line.size < 102_000 }

  @cast[seat].face.strokes.size == most_strokes
    or @cast.sum(actor => actor.face.dot_count()) >= dots_when_full
}

// A stroke that was begun while there was room is kept, even if another tab has since used that up.
pub fn Play.add_stroke(edit self, id: Int, drawn: Line, crayon: Crayon, had_room: Bool) {
  claim @lines == old @lines and @cast.size == old @cast.size
  claim every i, before in old @cast { before.id == id or @cast[i] == before }

  seat = @seat_of(id) else return
  if @cast[seat].face.strokes.size < most_strokes and (had_room or not @is_full(seat)) {
    @cast[seat].face.add(drawn, crayon)
  }
}

pub fn Play.set_voice(edit self, id: Int, voice: Voice) {
  claim @lines == old @lines and @cast.size == old @cast.size
  claim every i, before in old @cast {
    @cast[i] == if before.id == id { Actor { ..before, voice } } else { before }
  }

  if @seat_of(id) is some(seat) { @cast[seat].voice = voice }
}

pub fn Play.set_speech(edit self, id: Int, speech: Line) {
  claim @cast == old @cast and @lines.size == old @lines.size
  claim every i, before in old @lines {
    @lines[i] == if before.id == id { Turn { ..before, speech } } else { before }
  }

  if @position_of(id) is some(at) { @lines[at].speech = speech }
}

pub fn Play.set_mood(edit self, id: Int, mood: Mood?) {
  claim @cast == old @cast and @lines.size == old @lines.size
  claim every i, before in old @lines {
    @lines[i] == if before.id == id { Turn { ..before, mood } } else { before }
  }

  if @position_of(id) is some(at) { @lines[at].mood = mood }
}

// Who's spoken to by the face at `seat`. A lone face talks to itself.
pub fn Play.partner_of(self, seat: Seat) -> Seat {
  claim result < @cast.size
  claim if @cast.size == 2 { result != seat }

  if @cast.size == 2 { 1 - seat } else { 0 }
}

pub fn Play.add_line(edit self, after: Int, id: Int, speech: Line) {
  require every line in @lines { line.id != id }
  claim @cast == old @cast
  claim if old @lines.size == 6 or old @position_of(after) is none { @lines == old @lines }
  claim every i, before in old @lines {
    if before.id == after and old @lines.size < 6 {
      added = Turn { id, speech, mood: none, speaker: @partner_of(before.speaker) }
      @lines == (old @lines)[..i + 1] + [added] + (old @lines)[i + 1..]
    }
  }

  at = @position_of(after) else return
  if @lines.size == most_lines { return }
  @lines.insert(at + 1, Turn { id, speech, speaker: @partner_of(@lines[at].speaker) })
}

pub fn Play.remove_line(edit self, id: Int) {
  claim @cast == old @cast
  claim if old @lines.size == 1 or old @position_of(id) is none { @lines == old @lines }
  claim every i, before in old @lines {
    if before.id == id and old @lines.size > 1 {
      @lines == (old @lines)[..i] + (old @lines)[i + 1..]
    }
  }

  at = @position_of(id) else return
  if @lines.size > 1 { _ = @lines.remove(at) }
}

pub type Way = earlier | later

pub fn Play.move_line(edit self, id: Int, way: Way) {
  claim @cast == old @cast and @lines.size == old @lines.size
  claim if old @position_of(id) is none { @lines == old @lines }

  // It changes places with its neighbor, if it has one on that side.
  claim every i, moved in old @lines {
    beside = if way == :earlier { i - 1 } else { i + 1 }
    if moved.id == id and 0 <= beside < @lines.size {
      @lines[beside] == moved
        and @lines[i] == (old @lines)[beside]
        and every j, other in old @lines { j == i or j == beside or @lines[j] == other }
    } else {
      moved.id != id or @lines == old @lines
    }
  }

  from = @position_of(id) else return
  to = if way == :earlier { from - 1 } else { from + 1 }
  if 0 <= to < @lines.size { @lines.swap(from, to) }
}

pub fn Play.add_friend(edit self, friend: Actor) {
  require every actor in @cast { actor.id != friend.id }
  claim @lines == old @lines
  claim @cast == if old @cast.size == 1 { old @cast + [friend] } else { old @cast }

  if @cast.size == 1 { @cast.push(friend) }
}

pub fn Play.remove_friend(edit self) {
  claim @cast == (old @cast)[..1] and @lines.size == old @lines.size
  claim every i, before in old @lines { @lines[i] == Turn { ..before, speaker: 0 } }

  @lines = @lines.map(line => Turn { ..line, speaker: 0 })
  @cast.truncate(1)
}

// `to` is the id of the face that's to say it.
pub fn Play.give_line(edit self, id: Int, to: Int) {
  claim @cast == old @cast and @lines.size == old @lines.size
  claim every i, before in old @lines {
    if before.id == id and @cast.any(actor => actor.id == to) {
      @lines[i] == Turn { ..before, speaker: @lines[i].speaker }
        and @cast[@lines[i].speaker].id == to
    } else {
      @lines[i] == before
    }
  }

  at = @position_of(id) else return
  @lines[at].speaker = @seat_of(to) else return
}
