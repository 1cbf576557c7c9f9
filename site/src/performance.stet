// Plays the score, and keeps the page at the moment that's being heard.
import ./easel
import ./phonetics { Voice }
import ./reply { Mood }
import ./scene { Scene }
import ./speaker { Speaker }
import ./studio
import ./toolbox

// How far into the score the performance is, if there is one.
pub var time: Int? = none
pub var has_sound = true

// Whether the pen has touched the face since it last performed.
pub var is_held_still = false

pub live scenes = List.filled_by(studio.play.lines.size, at => Scene(studio.play, at))
pub live scene = @scenes[studio.position]
pub live score = @scene.score
pub live said = @scene.pieces.map(piece => piece.syllable)
pub live is_ready = studio.mouthless.is_empty()

// Which syllable is being heard, of the line or of the reply.
live cue_index = @score.index_at(@time else 0)
pub live said_index = if @score.is_replying(@time else 0) { none } else { @cue_index }

pub live reply_index = if @said_index is none { @cue_index.map(i => i - @said.size) } else { none }

pub fn choose_mood(mood: Mood?) {
  if studio.set_mood(mood) { perform() }
}

pub fn choose_line(id: Int) {
  stop()
  studio.choose_line(id)
}

pub fn choose_face(id: Int) {
  stop()
  studio.choose_face(id)
}

pub fn choose_voice(choice: Voice) {
  if studio.set_voice(choice) { perform() }
}

pub action perform() {
  restart if running

  // What's played is a whole soundtrack, untouched. That it's this score's is left to the tests.
  claim before Speaker.play(samples) {
    last Scene.soundtrack returned recorded and samples == recorded
  }

  fall_silent()
  if not @is_ready or easel.is_pen_down { return }
  @is_held_still = false
  toolbox.put_down()
  (playing, lines) = (@scene, studio.play.lines)
  @time = 0
  @has_sound = await Speaker.play(playing.soundtrack()) is :playing

  // The lips follow the speaker's own clock, so they can't drift from it. With no sound, they mime.
  // A change to any line or to the voice, or the loss of the mouth, ends the performance.
  start = await Window.next_frame()
  while @is_ready and @scene == playing and (@time else 0) < playing.score.length() {
    if studio.play.lines != lines { break }
    frame = await Window.next_frame()
    @time = if @has_sound { Speaker.position() } else { (frame - start).to_int_clamped(low: 0) }
  }

  fall_silent()
}

pub fn stop() {
  perform.stop()
  fall_silent()
}

// A stroke joins the face as the pen lifts, so it would jump if the face were anywhere but at rest.
pub fn hold_still() {
  stop()
  @is_held_still = true
}

fn fall_silent() {
  Speaker.stop()
  @time = none
}

// A hidden tab draws no frames, so the voice would go on without the lips.
task stop_when_hidden {
  loop {
    await Window.wait_for(["visibilitychange"])
    if not Window.is_visible() and perform.running { stop() }
  }
}
