// Compares what the speaker is given with what the page draws, at chosen moments.
import test_tabs { BrowserTab, css, wait }
import ./face { Face }
import ./geometry { Dot, Line, points_of }
import ./helpers/drawings { arc, argument, eyes_and_brows, face_of, plain_smile, round_head, solo }
import ./helpers/drawings { syllables_in }
import ./helpers/fake_speaker { FakeSpeaker, Playhead }
import ./helpers/mouths { shows_skin, widest_view }
import ./helpers/questions { attributes, drawn_bounds, drawn_points, words }
import ./helpers/steps { open_play }
import ./phonetics { Voice }
import ./reply { Mood }
import ./scene { Scene }
import ./score { Score }
import ./shapes { curls, zigzag }
import ./soundtrack { record }
import ./speaker { Speaker }
import ./syllable { Vowel }

with test_tabs
with Speaker, Playhead = FakeSpeaker { is_paused: true }

// It ends by climbing from a corner.
const every_vowel: Line = curls(50.0, 450.0, 250.0, 110.0, 4) + zigzag([(480, 250), (490, 150)])

// Its face is just a straight mouth, 100 wide.
fn open_every_vowel(voice: Voice) -> BrowserTab {
  var face = Face()
  face.add(zigzag([(250, 400), (350, 400)]), :red)
  open_play(solo(face, every_vowel, voice))
}

fn score_in(mood: Mood) -> Score { Score(syllables_in(every_vowel), mood) }

// The width and the height of that mouth when it's wide open.
table size_for(vowel: Vowel) -> (F64, F64) {
  :ah => (85.0, 62.0)
  :oh => (52.0, 54.0)
  :ee => (115.0, 22.0)
  :oo => (28.0, 27.0)
  :eh => (95.0, 38.0)
}

test "the speaker is given the line and the reply that are shown, in the voice that's shown" {
  set_time_limit(120s)
  (voice, button, mood) = each(
    (Voice.kid, "Say it!", Mood.complaint),
    (Voice.mouse, "Question", Mood.question),
    (Voice.giant, "Complaint", Mood.complaint),
    (Voice.robot, "Question", Mood.question),
  )

  tab = open_every_vowel(voice)
  tab.click(button)
  expect words(tab, "#said") == "ah oh ee oo eh meh ."
  expect words(tab, "#reply") == "ah oh ee oo eh meh {mood.mark}"
  expect tab.attribute(voice.title, "aria-pressed") == "true"
  expect Speaker.play.calls.size == 1
  expect Speaker.play.calls[0].args.samples == record(score_in(mood), voice, voice)
}

test "each syllable's shape is drawn from its first millisecond to its last" {
  set_time_limit(120s)
  (button, mood) = each(("Question", Mood.question), ("Complaint", Mood.complaint))
  tab = open_every_vowel(:kid)
  tab.click(button)
  for i, cue in score_in(mood).cues {
    (width, height) = size_for(cue.syllable.sound.vowel)
    word = css("{if i < 6 { "#said" } else { "#reply" }} .heard:nth-child({i % 6 + 1})")
    for time in [cue.start, cue.start + 120, cue.end() - 1] {
      Playhead.skip_to(time)
      wait(40ms)
      expect tab.count(css(".word.heard")) == 1 and tab.count(word) == 1
      mouth = drawn_bounds(tab, ".stroke")
      expect mouth == drawn_bounds(tab, ".throat") and mouth.width().is_near(width, 0.2)
      expect mouth.height() > 0.19 * height

      // A complaint also turns the corners down, which changes the height.
      if time == cue.start + 120 and (i < 6 or mood == :question) {
        expect mouth.height().is_near(height, 0.2)
      }
    }
  }
}

test "a smile that's gone over twice, or is a thin crescent, shows its inside for every vowel" {
  set_time_limit(120s)
  back = plain_smile.reversed()
  shaky =
    List.filled_by(back.size, i => Dot { x: back[i].x + i % 3 - 1, y: back[i].y + i * 5 % 7 - 3 })
  smile: Line = each(
    plain_smile,
    plain_smile + back,
    plain_smile + shaky,
    arc((300, 380), (100, 60), 0.75, 0.25) + arc((300, 380), (100, 42), 0.25, 0.75),
  )

  tab = open_play(solo(face_of([round_head] + eyes_and_brows + [smile]), every_vowel))
  expect drawn_points(tab, ".stroke[data-part=mouth]")[1..] == points_of(smile)
  tab.click("Say it!")
  for cue in score_in(:complaint).cues {
    Playhead.skip_to(cue.start + 120)
    wait(40ms)
    throat = drawn_points(tab, ".throat")
    expect throat == drawn_points(tab, ".stroke[data-part=mouth]")
    expect not shows_skin(throat) and widest_view(throat) > 20.0
  }
}

test "the mouth is as it was drawn in the millisecond before and after each half" {
  tab = open_every_vowel(:kid)
  at_rest = attributes(tab, ".stroke", "d")
  tab.click("Say it!")
  cues = score_in(:complaint).cues
  for time in [cues[0].start - 1, cues[5].end(), cues[6].start - 1, cues[11].end()] {
    Playhead.skip_to(time)
    wait(40ms)
    expect attributes(tab, ".stroke", "d") == at_rest and tab.count(css(".throat, .heard")) == 0
    expect tab.is_visible("Shush!")
  }
}

test "with six whole breaths, the right lips are in time at both ends of every line and reply" {
  set_time_limit(120s)
  breath = zigzag(List.filled_by(9, i => (50 + i % 2 * 700, 40 + 20 * i)))
  var play = argument()
  for id in 0..3 {
    play.set_speech(id, breath)
    play.add_line(2, 3 + id, breath)
  }

  tab = open_play(play)
  tab.click("Play it all")
  for position, line in play.lines {
    expect Speaker.play.calls.size == position + 1
    score = Scene(play, position).score
    half = score.cues.size / 2
    for i in [0, half - 1, half, 2 * half - 1] {
      Playhead.skip_to(score.cues[i].end() - 1)
      wait(40ms)
      seat = if i < half { line.speaker } else { 1 - line.speaker }
      expect tab.count(css(".inside")) == 1
      expect tab.count(css(".cast > [data-seat='{seat}'] .inside")) == 1
      expect tab.count(css(".word.heard:nth-child({i % half + 1})")) == 1
    }

    Playhead.skip_to(score.length())
    wait(100ms)
  }

  expect tab.is_visible("Say it!")
}
