import test_tabs { BrowserTab, becomes_true, css, open_tab, wait }
import ./helpers/drawings { solo, spikes, syllables_in }
import ./helpers/fake_speaker { FakeSpeaker, listen }
import ./helpers/questions { chosen_tone, has_stopped, is_talking }
import ./helpers/steps { begin_line, draw_speech, open_play, save_elsewhere }
import ./reply { contrary_mood }
import ./samples
import ./score { Score }
import ./shapes { zigzag }
import ./soundtrack { record }

with test_tabs

// Each of the three syllables lasts about 275 ms, from 150 ms on. The complaint's begin at about
// 1675, 2005 and 2335 ms, and the last ends at about 3195.
fn open_and_say_spikes() -> BrowserTab {
  tab = open_tab("/")
  draw_speech(tab, spikes)
  tab
}

fn lit(tab: BrowserTab) -> Text {
  "{tab.texts(css("#said .heard")).join(" ")}/{tab.texts(css("#reply .heard")).join(" ")}"
}

fn is_mouth_open(tab: BrowserTab) -> Bool { tab.count(css(".inside")) == 1 }

test "a line is said as soon as it's drawn, and then answered" with Speaker = FakeSpeaker {} {
  set_time_limit(120s)
  tab = open_and_say_spikes()
  var seen: List<Text> = []
  for _ in 0..20 {
    now = lit(tab)
    if seen.last() != now { seen.push(now) }
    listen(180ms)
  }

  expect seen == ["/", "ah/", "kah/", "dah/", "/", "/ah", "/kah", "/dah", "/"]
  expect Speaker.play.calls.size == 1 and tab.is_visible("Say it!")
  expect (Speaker.play.calls[0].args.samples.size / 24 - 3195).abs() < 15
}

test "the page waits for a speaker that's late" with Speaker = FakeSpeaker { delay: 500ms } {
  tab = open_and_say_spikes()
  listen(600ms)
  expect lit(tab) == "/"
  listen(200ms)
  expect lit(tab) == "ah/"
}

test "an interruption stops the sound and the show together" with Speaker = FakeSpeaker {} {
  set_time_limit(120s)
  tab = open_and_say_spikes()
  listen(300ms)
  expect lit(tab) == "ah/" and is_mouth_open(tab)
  match each("shush", "new line", "undo", "no mouth", "hidden") {
    "shush" => tab.click("Shush!")
    "new line" => begin_line(tab, "#speech", spikes)
    "undo" => tab.click("Undo")
    "no mouth" => tab.click("Blank page")
    else => tab.hide()
  }

  wait(40ms)
  expect has_stopped(tab)
}

test "a change of line stops it, even if the other line says the same"
    with Speaker = FakeSpeaker {} {
  tab = open_tab("/")
  draw_speech(tab, [(100, 100), (250, 100)])
  draw_speech(tab, [(400, 100), (550, 100)])
  listen(200ms)
  expect lit(tab) == "ah/"
  tab.click("Undo")
  wait(40ms)
  expect has_stopped(tab)
}

test "a tap in the bubble has the last line said again" with Speaker = FakeSpeaker {} {
  tab = open_and_say_spikes()
  draw_speech(tab, [(500, 100)])
  listen(300ms)
  expect lit(tab) == "ah/" and Speaker.play.calls.size == 2
  expect Speaker.play.calls[0].args.samples == Speaker.play.calls[1].args.samples
}

test "a new voice starts the line over, and sounds different" with Speaker = FakeSpeaker {} {
  tab = open_and_say_spikes()
  listen(800ms)
  tab.click("Giant")
  listen(300ms)
  expect lit(tab) == "ah/"
  expect Speaker.play.calls[0].args.samples != Speaker.play.calls[1].args.samples
}

test "undoing a change of voice stops that voice" with Speaker = FakeSpeaker {} {
  tab = open_tab("/")
  tab.click("Giant")
  listen(300ms)
  expect lit(tab) == "ah/"
  tab.click("Undo")
  wait(40ms)
  expect has_stopped(tab)
}

// Contrary questions this line, so undoing Question changes the choice and not the sound.
test "a tone that's chosen twice plays twice and is one step, and undoing it stops the show"
    with Speaker = FakeSpeaker {} {
  set_time_limit(120s)
  tone = each("Complaint", "Question")
  tab = open_play(solo(speech: zigzag([(100, 100), (250, 100)])))
  tab.click(tone)
  tab.click(tone)
  listen(200ms)
  expect lit(tab) == "ah/" and Speaker.play.calls.size == 2
  tab.click("Undo")
  wait(40ms)
  expect has_stopped(tab) and chosen_tone(tab) == "Contrary" and tab.is_disabled("Undo")

  tab.click("Contrary")
  listen(200ms)
  expect lit(tab) == "ah/"
  tab.click("Redo")
  wait(40ms)
  expect has_stopped(tab) and chosen_tone(tab) == tone
}

test "whatever changes in mid-performance, what's still playing is what's shown"
    with Speaker = FakeSpeaker {} {
  set_time_limit(120s)
  tab = open_play(solo(speech: zigzag(spikes)))
  tab.click("Say it!")
  listen(300ms)
  (face, speech) = (samples.faces[each(0, 1)], zigzag(spikes[..each(4, 3)]))
  (voice, mood) = (each(Voice.kid, Voice.robot), each(none, some(Mood.question)))
  save_elsewhere(tab, solo(face, speech, voice, mood))
  listen(100ms)
  syllables = syllables_in(speech)
  shown = record(Score(syllables, mood else contrary_mood(speech, syllables)), voice, voice)
  is_unchanged = Speaker.play.calls[0].args.samples == shown
  expect if is_unchanged { is_talking(tab) } else { has_stopped(tab) }
}

test "nothing is heard without a mouth to say it" with Speaker = FakeSpeaker {} {
  tab = open_tab("/")
  tab.click("Blank page")
  draw_speech(tab, spikes)
  tab.click("Mouse")
  expect Speaker.play.calls.is_empty() and tab.is_disabled("Draw a mouth first")
}

test "with no sound, the face mimes and says so" with Speaker = FakeSpeaker {} {
  Speaker.play.answer_next(each(:no_sound, :timed_out))
  tab = open_and_say_spikes()
  expect becomes_true(4s, () => lit(tab) == "kah/" and is_mouth_open(tab))
  expect tab.is_visible("This browser won't make a sound, so I'm miming.")
  tab.click("Kid")
  wait(100ms)
  expect not tab.is_visible("This browser won't make a sound, so I'm miming.")
}
