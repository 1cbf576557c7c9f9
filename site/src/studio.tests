import test_tabs { BrowserTab, css, open_tab, wait }
import ./helpers/drawings { face_of, scribbles, solo, spikes }
import ./helpers/questions { chosen_tone, parts, saved_play, words }
import ./helpers/steps { begin_line, copy_link, draw, draw_face, draw_speech, open_blank_page }
import ./helpers/steps { open_play, open_saved, save_elsewhere }
import ./shapes { zigzag }

with test_tabs

test "the drawing, the correction, the line and the voice outlast a reload" {
  tab = open_blank_page()
  draw_face(tab)
  tab.click("Mouth")
  draw(tab, [(300, 320)])
  draw_speech(tab, spikes)
  tab.click("Robot")
  tab.reload()
  expect parts(tab) == "eye eye mouth other" and words(tab, "#said") == "ah kah dah ."
  expect tab.attribute("Robot", "aria-pressed") == "true"
}

test "the chosen tone outlasts a reload and reaches a friend, and Contrary stays Contrary" {
  set_time_limit(120s)
  tab = open_tab("/")
  draw_speech(tab, [(100, 100), (250, 100)])
  expect words(tab, "#reply") == "ah ?"
  tab.click("Complaint")
  tab.reload()
  expect chosen_tone(tab) == "Complaint" and words(tab, "#reply") == "ah !"
  friend = open_tab(copy_link(tab), browser: "friend")
  expect chosen_tone(friend) == "Complaint" and words(friend, "#reply") == "ah !"

  tab.click("Contrary")
  tab.reload()
  draw_speech(tab, [(100, 280), (500, 80)])
  expect chosen_tone(tab) == "Contrary" and words(tab, "#reply").ends_with("!")
}

// Everything beside the face's paper, with which of its buttons are on.
fn speech_side(tab: BrowserTab) -> List<Text> {
  tab.texts(css(".easel + .act")) + tab.texts(css(".easel + .act [aria-pressed=true]"))
}

// It finds the buttons on the page, so it also covers a choice that's added later. The page is
// blank so that nothing is performed.
test "whatever is chosen for the speech is followed, sent, undone, redone and saved" {
  set_time_limit(120s)
  tab = open_blank_page()
  other = open_tab("/")
  before = speech_side(tab)
  tab.click(each(tab.texts(css(".easel + .act button:enabled:not([aria-pressed=true])"))))
  wait(100ms)
  after = speech_side(tab)
  expect after != before and speech_side(other) == after
  expect speech_side(open_tab(copy_link(tab), browser: "friend")) == after
  tab.click("Undo")
  expect speech_side(tab) == before
  tab.click("Redo")
  tab.reload()
  expect speech_side(tab) == after
}

test "undoing a later stroke keeps the correction, which is a step of its own" {
  tab = open_blank_page()
  draw_face(tab)
  tab.click("Mouth")
  draw(tab, [(300, 320)])
  draw(tab, [(180, 480), (420, 480)])
  tab.click("Undo")
  expect parts(tab) == "eye eye mouth other"
  tab.press("ctrl+z")
  expect parts(tab) == "eye eye other mouth"
  tab.press("ctrl+shift+z")
  tab.click("Redo")
  expect parts(tab) == "eye eye mouth other other" and tab.is_disabled("Redo")
}

test "a page that was blanked by mistake comes back" {
  tab = open_blank_page()
  tab.click("Undo")
  expect tab.count(css(".stroke")) == 12 and tab.is_disabled("Undo")
}

test "undo goes back 100 steps, and not past a reload" {
  set_time_limit(120s)
  tab = open_tab("/")
  for _ in 0..101 { tab.click("Another face") }
  for _ in 0..99 { tab.click("Undo") }
  expect tab.is_enabled("Undo")
  tab.click("Undo")
  expect tab.is_disabled("Undo") and tab.count(css(".stroke")) == 13
  tab.click("Redo")
  tab.reload()
  expect tab.is_disabled("Undo") and tab.count(css(".stroke")) == 7
}

test "two tabs show one doodle, and neither can undo the other's work" {
  (first, second) = (open_blank_page(), open_tab("/"))
  second.click("Another face")
  wait(100ms)
  expect first.count(css(".stroke")) == 12 and first.is_disabled("Undo")
}

test "a tab that missed another's correction doesn't save over it" {
  set_time_limit(120s)
  tab = open_tab("/")
  tab.click("Another face")
  tab.click("Another face")
  tab.click("Undo")
  var corrected = samples.faces[0]
  corrected.correct(10, :mouth)
  save_elsewhere(tab, solo(corrected), is_heard: false)
  match each("draw", "Undo", "Redo", "Eraser", "Snip", "Mouth") {
    "draw" => draw(tab, [(30, 30)])
    "Undo" => tab.click("Undo")
    "Redo" => tab.click("Redo")
    tool => {
      tab.click(tool)
      tab.press_in(each("Line 11, other", "Line 13, mouth"), "enter")
    }
  }

  tab.reload()
  expect parts(tab).starts_with("other other other other eye eye eye eye brow brow mouth other")
}

test "a tap in a tab that missed a change doesn't erase, snip or label the newer face" {
  tab = open_tab("/")
  tab.click(each("Eraser", "Snip", "Mouth"))
  newer = solo(scribbles([2, 2]))
  save_elsewhere(tab, newer, is_heard: false)
  draw(tab, [(200, 100)])
  expect saved_play(tab) == newer
}

test "drawing goes on when what's saved is damaged, or nothing can be saved" {
  tab = open_saved(`{"face":{"strokes":[{"line":[]}]},"speech":[]}`)
  tab.set_storage_full(true)
  draw(tab, [(30, 30)])
  draw(tab, [(60, 30)])
  expect tab.count(css(".stroke")) == 14
  expect tab.is_visible("Your changes couldn't be saved on this device.")
}

test "a correction that couldn't be saved stays on the page, and is saved once there's room" {
  tab = open_tab("/")
  draw(tab, [(30, 30)])
  tab.set_storage_full(true)
  tab.click("Mouth")
  tab.press_in("Line 1, other", "enter")
  draw(tab, [(60, 30)])
  tab.click("Undo")
  tab.set_storage_full(false)
  tab.click("Redo")
  tab.reload()
  expect parts(tab).starts_with("mouth") and tab.count(css(".stroke")) == 14
}

test "a full paper says so, and takes no more until something is rubbed out" {
  tab = open_play(solo(face_of(List.filled_by(200, i => zigzag([(100 + 2 * i, 100)])))))
  draw(tab, [(300, 400)])
  expect tab.count(css(".stroke")) == 200 and tab.is_visible(full_advice)
  tab.click("Eraser")
  draw(tab, [(100, 100)])
  expect tab.count(css(".stroke")) == 199
}

const full_advice: Str = "The paper is full! Rub something out."

test "the stroke that passes 100,000 points is kept whole, and is the last until it's rubbed out" {
  set_time_limit(120s)
  tab = open_play(solo(scribbles(List.filled(49, 2000) + [1999])))
  expect not tab.is_visible(full_advice)
  draw(tab, [(100, 400), (200, 400), (300, 450)])
  expect tab.attribute(css(".stroke:nth-child(51)"), "d") == "M100 400L100 400L200 400L300 450"
  draw(tab, [(100, 500)])
  expect tab.count(css(".stroke")) == 51 and tab.is_visible(full_advice)
  tab.click("Eraser")
  draw(tab, [(200, 400)])
  tab.click("Eraser")
  expect tab.count(css(".stroke")) == 50 and not tab.is_visible(full_advice)
  draw(tab, [(100, 500)])
  expect tab.count(css(".stroke")) == 51 and tab.is_visible(full_advice)
}

test "it's the saved face that has to have room, as the pen comes down" {
  set_time_limit(120s)
  (at_press, at_lift, strokes) = each(
    (List.filled(50, 2000), List.filled(50, 2000), 50),
    (List.filled(49, 2000), List.filled(50, 2000), 51),
    (List.filled(199, 1), List.filled(200, 1), 200),
    (List.filled(200, 1), List.filled(199, 1), 200),
  )

  tab = open_tab("/")
  save_elsewhere(tab, solo(scribbles(at_press)), is_heard: false)
  begin_line(tab, "#face", [(100, 550), (200, 550)])
  save_elsewhere(tab, solo(scribbles(at_lift)), is_heard: false)
  tab.pointer_up()
  expect tab.count(css(".stroke")) == strokes and tab.is_visible(full_advice)
}
