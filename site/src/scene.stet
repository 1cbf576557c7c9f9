// One line of the play and its reply: who says each, in what voice, and whose mouth moves.
import ./opening { Opening }
import ./phonetics { Voice }
import ./play { Play, Seat }
import ./reply { contrary_mood }
import ./rig { opening_at }
import ./score { Score }
import ./soundtrack { is_heard, record }
import ./speech { Passage, read_line, syllables_of }

pub type Scene {
  pub readonly passages: List<Passage>,
  pub readonly score: Score,
  pub readonly speaker: Seat,
  pub readonly answerer: Seat,
  voice: Voice,
  reply_voice: Voice,
}

pub fn Scene.new(play: Play, position: Int) -> Scene {
  require 0 <= position < play.lines.size

  // The line's face says it, and the other answers. A lone face answers itself.
  claim result.speaker == play.lines[position].speaker
  claim result.answerer == if play.cast.size == 1 { 0 } else { 1 - result.speaker }

  turn = play.lines[position]
  passages = read_line(turn.speech)
  said = syllables_of(passages)
  answerer = play.partner_of(turn.speaker)
  Scene {
    passages,
    score: Score(said, turn.mood else contrary_mood(turn.speech, said)),
    speaker: turn.speaker,
    answerer,
    voice: play.cast[turn.speaker].voice,
    reply_voice: play.cast[answerer].voice,
  }
}

pub fn Scene.soundtrack(self) -> List<i16> { record(@score, @voice, @reply_voice) }

// Whose turn it is.
pub fn Scene.talker_at(self, time: Int) -> Seat {
  if @score.is_replying(time) { @answerer } else { @speaker }
}

pub fn Scene.opening_of(self, seat: Seat, time: Int) -> Opening? {
  if seat == @talker_at(time) { opening_at(@score, time) } else { none }
}

// Two mouths are never open at once.
pub proof fn has_one_talker(scene: Scene, time: Int) {
  claim scene.opening_of(0, time) is none or scene.opening_of(1, time) is none
}

// Each syllable is heard in one face's voice, and has its shape on that face's mouth and no other.
pub proof fn matches_voice_to_mouth(play: Play, position: Int, index: Int, time: Int) {
  require 0 <= position < play.lines.size

  spec scene = Scene(play, position)

  require 0 <= index < scene.score.cues.size and scene.score.cues[index].covers(time)

  spec cue = scene.score.cues[index]
  spec is_reply = index >= scene.score.cues.size / 2
  spec speaker = play.lines[position].speaker
  spec talker = if is_reply and play.cast.size == 2 { 1 - speaker } else { speaker }
  claim if scene.soundtrack() returns samples { is_heard(cue, play.cast[talker].voice, samples) }
  claim if scene.opening_of(talker, time) returns shown {
    shown?.shape == cue.syllable.sound.vowel.shape
  }

  claim scene.opening_of(1 - talker, time) is none
}
