// Plays one line or all of them, and keeps the page at the moment that's being heard.
import ./hand
import ./phonetics { Voice }
import ./play { Turn }
import ./reply { Mood }
import ./scene { Scene }
import ./speaker { Speaker }
import ./studio

// The position of the line that's being performed, if there is one, and how far into its score.
pub var on_stage: Int? = none
pub var time: Int? = none
pub var has_sound = true

// Whether the pen has touched the face since it last performed.
pub var is_held_still = false

pub live scenes = List.filled_by(studio.play.lines.size, at => Scene(studio.play, at))

// What the bubbles show.
pub live scene = match @on_stage {
  some(at) if at < @scenes.size => @scenes[at]
  else => @scenes[studio.position]
}

pub live score = @scene.score
pub live is_ready = studio.mouthless.is_empty()

// A performance ends if any of this changes. The strokes may, so long as there's still a mouth.
type Program = (List<Turn>, List<(Int, Voice)>)
live program: Program = (studio.play.lines, studio.play.cast.map(it => (it.id, it.voice)))

// Which syllable is being heard, of the line or of the reply.
live cue_index = @score.index_at(@time else 0)
pub live is_replying = @score.is_replying(@time else 0)
pub live said_index = if @is_replying { none } else { @cue_index }

pub live reply_index = if @is_replying and @cue_index is some(i) {
  i - @score.reply_start()
} else {
  none
}

pub fn choose_mood(mood: Mood?) {
  if studio.set_mood(mood) { say_line() }
}

pub fn choose_line(id: Int) {
  stop()
  studio.choose_line(id)
}

pub fn choose_face(id: Int) {
  stop()
  studio.choose_face(id)
}

pub fn choose_voice(choice: Voice) {
  if studio.set_voice(choice) { say_line() }
}

pub fn say_line() { perform(studio.position, studio.position) }
pub fn play_all() { perform(0, @scenes.size - 1) }

pub action perform(first: Int, final: Int) {
  restart if running

  // What's played is a whole soundtrack, untouched. That it's this line's is left to the tests.
  claim before Speaker.play(samples) {
    last Scene.soundtrack returned recorded and samples == recorded
  }

  // Nothing starts to play in a hidden tab.
  claim before Speaker.play(_) { Window.is_visible returned true }

  fall_silent()

  // A show needs every mouth, no pen on the face, and a tab that's showing.
  if not @is_ready or hand.is_on_face or not Window.is_visible() { return }
  @is_held_still = false
  hand.put_tool_down()

  // The faces and their words come into view, unless that would move the bubble under the pen.
  if not hand.is_in_bubble { Window.scroll_into_view("stage") }
  (playing, begun_with) = (@scenes, @program)

  // Six long lines would take seconds to record, so each is left for the silence before it.
  var samples = playing[first].soundtrack()
  for at in first..=final {
    invariant last Scene.soundtrack returned recorded and samples == recorded

    @on_stage = at
    @time = 0

    // A speaker can take seconds to give up, so once the faces have begun to mime, they go on.
    if at == first or @has_sound { @has_sound = await Speaker.play(samples) is :playing }
    start = await Window.next_frame()
    if not await keep_time(begun_with, start, playing[at].score.last_sound()) { break }
    if at < final {
      // Nothing is drawn during a recording, so the mouth has to be seen to shut first.
      _ = await Window.next_frame()
      samples = playing[at + 1].soundtrack()
    }

    if not await keep_time(begun_with, start, playing[at].score.length()) { break }
  }

  fall_silent()
}

// The lips follow the speaker's own clock, so they can't drift from it. With no sound, they mime.
// Returns false if the performance has to stop short of `end`.
fn keep_time(begun_with: Program, start: F64, end: Int) -> Bool {
  while @is_ready and @program == begun_with {
    if (@time else 0) >= end { return true }
    frame = await Window.next_frame()
    @time = if @has_sound { Speaker.position() } else { (frame - start).to_int_clamped(low: 0) }
  }

  false
}

pub fn stop() {
  perform.stop()
  fall_silent()
}

// A stroke joins the face as the pen lifts, so it would jump if the face were anywhere but at rest.
pub fn hold_still() {
  stop()
  @is_held_still = true
}

fn fall_silent() {
  Speaker.stop()
  @on_stage = none
  @time = none
}

// A hidden tab draws no frames, so the voice would go on without the lips.
task stop_when_hidden {
  loop {
    await Window.wait_for(["visibilitychange"])
    if not Window.is_visible() and perform.running { stop() }
  }
}
