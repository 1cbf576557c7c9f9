import test_tabs { BrowserTab, css, open_tab, wait }
import ./helpers/drawings { argument, monologue, scribbles }
import ./helpers/fake_speaker { FakeSpeaker, listen }
import ./helpers/questions { chosen_line, chosen_voice, has_stopped, is_talking, parts, saved_play }
import ./helpers/questions { speakers }
import ./helpers/steps { address_of, begin_line, choose_line, copy_link, draw, follow_link }
import ./helpers/steps { open_play, read_script, save_elsewhere, write_argument }
import ./play { Actor, Play }
import ./samples
import ./speaker { Speaker }

with test_tabs, Speaker = FakeSpeaker {}

const abc: List<Text> = ["ah tah . Contrary", "ah bah . Contrary", "ah . Complaint"]

fn has_saved(tab: BrowserTab, play: Play) -> Bool {
  saved_play(tab) is some(saved) and saved.is_like(play)
}

fn label(tab: BrowserTab, button: Str, stroke: Int) {
  tab.click(button)
  tab.press_in(css(".target:nth-of-type({stroke + 1})"), "enter")
}

test "a new friend is chosen, and new lines take turns between the faces" {
  set_time_limit(120s)
  tab = open_tab("/")
  write_argument(tab)
  expect has_saved(tab, argument()) and speakers(tab) == "0 1 0" and read_script(tab) == abc
  expect chosen_voice(tab) == "Giant" and tab.count(css("#face .stroke")) == 13
  expect tab.attribute(css(".line-card:nth-child(2) .portrait path:first-child"), "stroke")
    == "#f266a5"
  tab.click("Choose the first face")
  expect chosen_voice(tab) == "Kid" and tab.count(css("#face .stroke")) == 12
}

test "lines can be moved and given away, and Undo steps over the choosing" {
  tab = open_play(argument())
  choose_line(tab, 3)
  tab.click("Earlier")
  tab.click("Earlier")
  tab.click("Choose the friend")
  choose_line(tab, 2)
  tab.click("Swap speaker")
  expect speakers(tab) == "0 1 1" and read_script(tab) == [abc[2], abc[0], abc[1]]
  for _ in 0..3 { tab.click("Undo") }
  expect saved_play(tab) == argument() and tab.is_disabled("Undo")
}

fn change_face(tab: BrowserTab, how: Str) {
  match how {
    "draw" => draw(tab, [(30, 30)])
    "Eraser" | "Snip" | "Mouth" => label(tab, how, 0)
    button => tab.click(button)
  }
}

const face_changes: List<Text> = [
  "draw", "Eraser", "Snip", "Mouth", "Robot", "Another face", "Blank page",
]

test "whatever is done to the chosen face leaves the other, and the lines, as they were" {
  set_time_limit(120s)
  (seat, before) = (each(0, 1), argument())
  tab = open_play(before)
  if seat == 1 { tab.click("Choose the friend") }
  for how in face_changes {
    change_face(tab, how)
    after = saved_play(tab) else panic("nothing was saved")
    expect after.cast[seat] != before.cast[seat] and after.cast[1 - seat] == before.cast[1 - seat]
    expect after.lines == before.lines
    tab.click("Undo")
    tab.click("black crayon")
  }
}

test "a drag on the other face chooses it, and leaves no mark on either" {
  tab = open_play(argument())
  begin_line(tab, ".other-face", [(40, 40), (90, 90)])
  tab.pointer_up()
  expect chosen_voice(tab) == "Giant" and tab.is_disabled("Undo")
}

// The first face talks through its nose, and the cat through an eye.
fn open_corrected() -> BrowserTab {
  tab = open_play(argument())
  label(tab, "Mouth", 10)
  tab.click("Choose the friend")
  label(tab, "Mouth", 3)
  tab
}

fn expect_corrected(tab: BrowserTab) {
  expect chosen_voice(tab) == "Kid" and parts(tab).ends_with("brow brow mouth other")
  tab.click("Choose the friend")
  expect chosen_voice(tab) == "Giant" and parts(tab).starts_with("other other other mouth")
  expect speakers(tab) == "0 1 0" and read_script(tab) == abc
}

test "both faces' corrections and voices are sent and saved, with the first face chosen" {
  set_time_limit(120s)
  tab = open_corrected()
  expect_corrected(open_tab(copy_link(tab), browser: "friend"))
  tab.reload()
  expect_corrected(tab)
}

test "a friend of the child's own goes only after a yes, and leaves its lines, until Undo" {
  set_time_limit(120s)
  tab = open_corrected()
  before = saved_play(tab)
  tab.click("Remove friend")
  tab.click("Keep mine")
  expect saved_play(tab) == before
  tab.click("Remove friend")
  tab.click("Remove it")
  expect speakers(tab) == "0 0 0" and read_script(tab) == abc and tab.is_disabled("Swap speaker")
  expect tab.count(css(".puppet")) == 1 and parts(tab).ends_with("brow brow mouth other")
  tab.click("Undo")
  expect saved_play(tab) == before and speakers(tab) == "0 1 0"
}

test "a ready-made friend goes without a question, whatever the first face is" {
  tab = open_play(argument())
  label(tab, "Mouth", 10)
  tab.click("Remove friend")
  expect tab.count(css(".puppet")) == 1 and not tab.is_visible("Keep mine")
}

test "a yes is only for the friend that was asked about" {
  tab = open_corrected()
  tab.click("Remove friend")
  var newer = argument()
  newer.set_face(1, scribbles([2]))
  save_elsewhere(tab, newer, is_heard: each(true, false))
  tab.click("Remove it")
  expect saved_play(tab) == newer
}

test "if either face has no mouth, nothing plays, and the page says which" {
  tab = open_play(argument())
  tab.click("Choose the friend")
  tab.click("Blank page")
  expect saved_play(tab)?.cast[0] == argument().cast[0] and not tab.is_visible("Keep mine")
  expect tab.is_disabled("The friend needs a mouth") and not tab.is_visible("I need a mouth!")
  for button in ["Choose the first face", "Question", "Robot"] { tab.click(button) }
  expect tab.is_disabled("The friend needs a mouth") and tab.is_visible("I need a mouth!")
  tab.click("Blank page")
  expect tab.is_disabled("Both faces need a mouth")
  tab.click("Choose the friend")
  tab.click("Another face")
  expect tab.is_disabled("The first face needs a mouth") and Speaker.play.calls.is_empty()
}

test "100,000 points between them fill both papers, and only stop drawing" {
  set_time_limit(120s)
  full = "The paper is full! Rub something out."
  var play = argument()
  play.set_face(0, scribbles(List.filled(30, 2000)))
  play.set_face(1, scribbles(List.filled(20, 2000)))
  tab = open_play(play)
  for button in ["Choose the friend", "Choose the first face"] {
    draw(tab, [(300, 500)])
    expect tab.is_visible(full) and tab.is_disabled("Undo")
    tab.click(button)
  }

  label(tab, "Eraser", 0)
  tab.click("black crayon")
  tab.click("Choose the friend")
  draw(tab, [(300, 500)])
  expect tab.count(css("#face .stroke")) == 21 and not tab.is_visible(full)
}

test "a full paper can still have a friend" {
  set_time_limit(120s)
  var play = monologue()
  play.set_face(0, scribbles(List.filled(50, 2000)))
  tab = open_play(play)
  tab.click("Add a friend")
  tab.click("Another face")
  expect saved_play(tab)?.cast[1].face == samples.faces[1]
}

test "a tab that slept while its friend was removed or replaced changes no other face" {
  set_time_limit(120s)
  var newer = argument()
  newer.remove_friend()
  if each(false, true) { newer.add_friend(Actor { ..argument().cast[1], id: 9 }) }
  tab = open_play(argument())
  tab.click("Choose the friend")
  save_elsewhere(tab, newer, is_heard: false)
  change_face(tab, each(face_changes + ["Remove friend", "Swap speaker"]))
  expect saved_play(tab) == newer and Speaker.play.calls.is_empty()
  tab.click("Say it!")
  expect tab.is_visible("Shush!")
}

test "a play from a link shares no face or line with the one that a sleeping tab shows" {
  set_time_limit(120s)
  tab = open_tab(address_of(argument()))
  opened = saved_play(tab) else panic("it wasn't opened")
  sleeper = open_tab("/", browser: "sleeper")
  save_elsewhere(sleeper, opened, is_heard: false)
  sleeper.click(each("Robot", "Question", "Another face"))
  expect saved_play(sleeper) == opened
}

test "a link asks before it replaces a friend or a second line, even ready-made ones" {
  set_time_limit(120s)
  tab = open_tab("/")
  tab.click(each("Add a friend", "Add a line"))
  before = saved_play(tab)
  for (answer, is_kept) in [("Keep mine", true), ("Open it", false)] {
    follow_link(tab, address_of(argument()))
    tab.click(answer)
    expect (saved_play(tab) == before) == is_kept
  }

  expect has_saved(tab, argument()) and chosen_line(tab) == 1 and chosen_voice(tab) == "Kid"
}

test "choosing a face, or a change to who's in the play, stops a performance" {
  (play, button) = each(
    (monologue(), "Add a friend"),
    (argument(), "Remove friend"),
    (argument(), "Choose the friend"),
    (argument(), "Swap speaker"),
  )

  tab = open_play(play)
  tab.click("Say it!")
  listen(300ms)
  expect is_talking(tab)
  tab.press_in(button, "enter")
  wait(40ms)
  expect has_stopped(tab)
}
