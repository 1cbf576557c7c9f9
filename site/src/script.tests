import test_tabs { BrowserTab, css, open_blank_tab, open_tab, wait }
import ./helpers/drawings { line_b, monologue, spikes }
import ./helpers/fake_speaker { FakeSpeaker, listen }
import ./helpers/questions { chosen_line, chosen_tone, has_stopped, is_talking, saved_play }
import ./helpers/questions { speakers, words }
import ./helpers/steps { begin_line, choose_line, copy_link, draw_speech, open_play, read_script }
import ./helpers/steps { save_elsewhere }
import ./play { Play }
import ./samples
import ./speaker { Speaker }

with test_tabs, Speaker = FakeSpeaker {}

const a: Text = "ah tah . Contrary"
const b: Text = "ah bah . Contrary"
const c: Text = "ah . Complaint"

test "one line can't be removed or moved, and six can't be added to" {
  tab = open_tab("/")
  expect ["Remove line", "Earlier", "Later"].all(button => tab.is_disabled(button))
  for _ in 0..5 { tab.click("Add a line") }
  expect tab.count(css(".line-card")) == 6 and tab.is_disabled("Add a line")
  expect tab.is_enabled("Remove line") and tab.is_enabled("Earlier") and tab.is_disabled("Later")
}

test "a new line is ready-made, has Contrary, follows the chosen one, and is chosen" {
  tab = open_play(monologue())
  choose_line(tab, 3)
  tab.click("Earlier")
  tab.click("Add a line")
  expect chosen_line(tab) == 3 and chosen_tone(tab) == "Contrary"
  expect saved_play(tab)?.lines[2].speech == samples.lines[0] and Speaker.play.calls.is_empty()
  expect read_script(tab) == [a, c, "ah bah kah ah oh moh koh ee oo . Contrary", b]
}

test "a line that's moved stays chosen, and each move is a step of Undo" {
  tab = open_play(monologue())
  tab.click("Later")
  tab.click("Later")
  expect chosen_line(tab) == 3 and words(tab, "#said") == "ah tah ."
  tab.click("Undo")
  expect chosen_line(tab) == 2 and read_script(tab) == [b, a, c]
  tab.click("Undo")
  expect read_script(tab) == [a, b, c] and tab.is_disabled("Undo")
}

test "after a removal the next line is chosen, or else the last" {
  (removed, chosen, left) = each((1, 1, [b, c]), (2, 2, [a, c]), (3, 2, [a, b]))
  tab = open_play(monologue())
  choose_line(tab, removed)
  tab.click("Remove line")
  expect chosen_line(tab) == chosen and read_script(tab) == left
}

test "the bubble, Another line and the tones change only the chosen line" {
  set_time_limit(120s)
  tab = open_play(monologue())
  choose_line(tab, 2)
  tab.click("Another line")
  expect read_script(tab) == [a, "ah bah kah ah oh moh koh ee oo . Contrary", c]
  choose_line(tab, 2)
  draw_speech(tab, spikes)
  tab.click("Question")
  expect read_script(tab) == [a, "ah kah dah . Question", c]
}

test "the lines are followed, sent and saved, and a reload or a link chooses the first" {
  tab = open_play(monologue())
  other = open_tab("/")
  tab.click("Later")
  wait(100ms)
  expect chosen_line(other) == 2 and read_script(other) == [b, a, c]
  friend = open_tab(copy_link(tab), browser: "friend")
  expect chosen_line(friend) == 1 and read_script(friend) == [b, a, c]
  tab.reload()
  expect chosen_line(tab) == 1 and read_script(tab) == [b, a, c] and tab.is_disabled("Undo")
}

test "choosing a line, or any change to the lines, stops a performance" {
  set_time_limit(120s)
  tab = open_play(monologue())
  choose_line(tab, 2)
  tab.click("Say it!")
  listen(300ms)
  expect is_talking(tab)
  tab.click(
    each(
      css(".line-card:nth-child(1)"),
      css(".line-card:nth-child(2)"),
      "Add a line",
      "Earlier",
      "Later",
      "Remove line",
    )
  )

  wait(40ms)
  expect has_stopped(tab)
}

// It has B chosen, and hasn't heard that this is now the play.
fn open_asleep(newer: Play) -> BrowserTab {
  tab = open_play(monologue())
  choose_line(tab, 2)
  save_elsewhere(tab, newer, is_heard: false)
  tab
}

test "a tab that slept while its line was removed or replaced changes no other" {
  set_time_limit(120s)
  var newer = monologue()
  newer.remove_line(1)
  if each(false, true) { newer.add_line(0, 9, samples.lines[1]) }
  tab = open_asleep(newer)
  match each("draw", "Question", "Another line", "Add a line", "Earlier", "Later", "Remove line") {
    "draw" => draw_speech(tab, spikes)
    button => tab.click(button)
  }

  expect saved_play(tab) == newer and Speaker.play.calls.is_empty()
  expect tab.count(css(".line-card")) == newer.lines.size
}

test "a tab that slept while its line was moved changes that line" {
  var newer = monologue()
  newer.move_line(1, :later)
  tab = open_asleep(newer)
  tab.click("Question")
  expect chosen_line(tab) == 3 and read_script(tab) == [a, c, "ah bah . Question"]
}

test "a line that's removed from under the pen takes the drawing with it" {
  var newer = monologue()
  newer.remove_line(0)
  tab = open_play(monologue())
  begin_line(tab, "#speech", line_b)
  save_elsewhere(tab, newer)
  wait(100ms)
  tab.point_at(css("#speech"), 400.0, 300.0)
  tab.pointer_up()
  expect saved_play(tab) == newer
}

test "all of a play's buttons work by touch on a phone, and by keyboard" {
  set_time_limit(120s)
  is_touch = each(true, false)
  tab = open_blank_tab()
  if is_touch { tab.add_touch_screen() }
  tab.visit("/")
  tab.resize(390, 664)
  for (button, said_by) in [
    ("Add a friend", "0"),
    ("Choose the first face", "0"),
    ("Add a line", "0 1"),
    ("Earlier", "1 0"),
    ("Later", "0 1"),
    ("Line 1, said by the first face", "0 1"),
    ("Swap speaker", "1 1"),
    ("Remove line", "1"),
    ("Remove friend", "0"),
    ("Play it all", "0"),
  ] {
    if is_touch { tab.tap(button) } else { tab.press_in(button, "space") }
    expect speakers(tab) == said_by
    if button == "Choose the first face" { expect tab.is_visible("Choose the friend") }
  }

  expect tab.is_visible("Shush!")
}
