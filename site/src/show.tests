// Watches whole plays from the audience.
import test_tabs { BrowserTab, css, open_tab, wait }
import ./helpers/drawings { argument, line_a, line_b, line_c, monologue, scribbles, syllables_in }
import ./helpers/fake_speaker { FakeSpeaker, listen }
import ./helpers/questions { chosen_line, has_stopped, saved_play, words }
import ./helpers/steps { begin_line, choose_line, open_play, save_elsewhere, write_argument }
import ./phonetics { Voice }
import ./play { Seat }
import ./reply { Mood }
import ./samples
import ./score { Score }
import ./shapes { zigzag }
import ./soundtrack { record }
import ./speaker { Speaker }

with test_tabs, Speaker = FakeSpeaker {}

// What one face is doing, such as "talking gape" or "resting".
fn pose_of(tab: BrowserTab, seat: Seat) -> Text {
  face = ".cast > [data-seat='{seat}']"
  expression = tab.attribute(css("{face} .puppet"), "data-expression") else panic("it has no look")
  if tab.count(css("{face} .inside")) == 0 { return expression }
  "{expression} {tab.attribute(css("{face} .inside"), "data-shape") else panic("it has no shape")}"
}

// Each syllable that's lit, with the mark of its bubble and the poses of both faces.
fn watch(tab: BrowserTab) -> List<Text> {
  var seen = List<Text>(), before = ""
  while tab.is_visible("Shush!") {
    lit = tab.texts(css(".word.heard, .words:has(.heard) .mark")).join("")
    now = "{lit} {pose_of(tab, 0)} / {pose_of(tab, 1)}"
    if lit.is_empty() { expect tab.count(css(".inside")) == 0 }
    if now != before and not lit.is_empty() { seen.push(now) }
    before = now
    listen(120ms)
  }

  seen
}

fn sound_of(line: [(Int, Int)], mood: Mood, voice: Voice, reply_voice: Voice) -> List<i16> {
  record(Score(syllables_in(zigzag(line)), mood), voice, reply_voice)
}

fn sounds_played() -> List<List<i16>> { Speaker.play.calls.map(call => call.args.samples) }

test "every line is said by its face and answered by the other, in order" {
  set_time_limit(120s)
  tab = open_tab("/")
  write_argument(tab)
  earlier = Speaker.play.calls.size
  tab.click("Play it all")
  expect watch(tab) == [
    "ah. talking gape / resting",
    "tah. talking gape / resting",
    "ah? resting / question gape",
    "tah? resting / question gape",
    "ah. resting / talking gape",
    "bah. resting / talking gape",
    "ah! complaint gape / resting",
    "bah! complaint gape / resting",
    "ah. talking gape / resting",
    "ah! resting / complaint gape",
  ]

  expect sounds_played()[earlier..] == [
    sound_of(line_a, :question, :kid, :giant),
    sound_of(line_b, :complaint, :giant, :kid),
    sound_of(line_c, :complaint, :kid, :giant),
  ]
}

test "Say it, a tone and a voice play only the chosen line and its reply" {
  set_time_limit(120s)
  var play = argument()
  play.move_line(2, :earlier)
  play.move_line(2, :earlier)
  play.give_line(0, 1)
  tab = open_play(play)
  choose_line(tab, each(3, 2))
  is_b = chosen_line(tab) == 3
  tab.click(each("Say it!", "Contrary", "Kid"))
  listen(10s)
  (line, mood) = if is_b { (line_b, Mood.complaint) } else { (line_a, Mood.question) }

  expect sounds_played() == [sound_of(line, mood, :giant, :kid)] and tab.is_visible("Say it!")
}

test "each reply is followed by 0.5 to 1.5 seconds of silence, with sound or in mime" {
  set_time_limit(120s)
  if each(false, true) { Speaker.play.answer_next(:no_sound) }
  tab = open_play(monologue())
  choose_line(tab, 2)
  tab.click("Play it all")
  var silences = List<Duration>(), reply_seen_at: Moment? = none
  while tab.is_visible("Shush!") {
    if tab.count(css("#reply .heard")) > 0 { reply_seen_at = Clock.now() }
    if tab.count(css("#said .heard")) > 0 and reply_seen_at.take() is some(seen_at) {
      silences.push(Clock.now() - seen_at)
    }

    listen(60ms)
  }

  // Looking every 80 ms can add up to 160.
  expect silences.size == 2 and silences.all(silence => 660ms <= silence <= 1500ms)
  expect words(tab, "#said") == "ah bah ." and chosen_line(tab) == 2
}

// It has B chosen, and is in the middle of the reply to A.
fn open_mid_show() -> BrowserTab {
  tab = open_play(argument())
  choose_line(tab, 2)
  tab.click("Play it all")
  listen(1600ms)
  expect words(tab, "#said") == "ah tah ." and words(tab, "#reply") == "ah tah ?"
  expect pose_of(tab, 1) == "question gape"
  tab
}

fn expect_the_end(tab: BrowserTab) {
  wait(40ms)
  expect has_stopped(tab)
  listen(5s)
  expect Speaker.play.calls.size == 1
}

test "whatever stops a line stops the whole show, and the bubble goes back to the chosen line" {
  set_time_limit(120s)
  tab = open_mid_show()
  match each("#face", "#speech", ".other-face", "hide", "Shush!", "Eraser", "Snip", "Later") {
    "hide" => tab.hide()
    paper if paper[0] is '#' | '.' => begin_line(tab, paper, [(100, 100)])
    button => tab.click(button)
  }

  expect_the_end(tab)
  expect pose_of(tab, 0) == "resting" and pose_of(tab, 1) == "resting"
  expect words(tab, "#said") == "ah bah ." and words(tab, "#reply") == "ah bah !"
}

test "a change in another tab stops the show, even to a line that's still to come" {
  set_time_limit(120s)
  var newer = argument()
  match each("tone", "speaker", "fewer", "voice", "mouth", "friend") {
    "tone" => newer.set_mood(2, :question)
    "speaker" => newer.give_line(2, 1)
    "fewer" => newer.remove_line(2)
    "voice" => newer.set_voice(0, :robot)
    "mouth" => newer.set_face(0, scribbles([]))
    else => newer.remove_friend()
  }

  tab = open_mid_show()
  save_elsewhere(tab, newer)
  expect_the_end(tab)
}

test "a show that's stopped in the silence between two lines doesn't go on" {
  tab = open_mid_show()
  listen(1s)
  expect tab.count(css(".inside")) == 0 and words(tab, "#said") == "ah tah ."
  tab.click(each("Shush!", "Remove line"))
  expect_the_end(tab)
}

test "a tone that's pressed during the show is for the chosen line" {
  tab = open_mid_show()
  tab.click("Question")
  var expected = argument()
  expected.set_mood(1, :question)
  expect saved_play(tab) == expected and words(tab, "#reply") == "ah bah ?"
}

test "a show needs both mouths, and goes on through another face that has one" {
  tab = open_mid_show()
  tab.click("Another face")
  listen(100ms)
  expect tab.is_visible("Shush!") and saved_play(tab)?.cast[0].face == samples.faces[1]
  tab.click("Blank page")
  expect_the_end(tab)
  expect tab.is_disabled("Play it all")
}
