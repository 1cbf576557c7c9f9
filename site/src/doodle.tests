// Opens the page on what older versions saved. link.tests and sharing.tests have their links.
import json
import test_tabs { css, open_blank_tab, open_tab, wait }
import ./helpers/drawings { argument, face_of }
import ./helpers/questions { chosen_tone, chosen_voice, parts, saved_text, words }
import ./helpers/steps { address_of, draw, follow_link, open_saved, save_text_elsewhere }
import ./play { Play }
import ./samples
import ./shapes { zigzag }

with test_tabs

// The first ready-made face, talking through its nose.
fn corrected_doodle() -> Doodle {
  var face = samples.faces[0]
  face.correct(10, :mouth)
  Doodle { face, speech: samples.lines[0] }
}

test "a doodle that an earlier version saved is still there, and can be changed" {
  tab = open_blank_tab()
  tab.store(:local, "doodle", json.encode(corrected_doodle()))
  tab.visit("/")
  expect parts(tab).ends_with("brow brow mouth other")
  tab.click("Eye")
  tab.press_in("Line 12, other", "enter")
  tab.reload()
  expect parts(tab).ends_with("brow brow mouth eye")
}

test "a save from before tones were kept opens with Contrary" {
  tab = open_saved(
    `{"face":{"strokes":[{"line":[{"x":1,"y":2}],"crayon":"red","correction":"mouth"}]},`
      + `"speech":[{"x":100,"y":280},{"x":200,"y":180}],"voice":"giant"}`
  )

  expect parts(tab) == "mouth" and tab.attribute("Giant", "aria-pressed") == "true"
  expect chosen_tone(tab) == "Contrary" and words(tab, "#reply") == "ah !"
}

test "a tab that slept asks about a face that an earlier version has saved meanwhile" {
  earlier = Doodle { face: face_of([zigzag([(30, 30)])]), speech: samples.lines[0] }
  tab = open_tab("/")
  tab.store(:local, "doodle", json.encode(earlier), is_heard: false)
  tab.click("Blank page")
  tab.click("Keep mine")
  expect tab.count(css(".stroke")) == 1
}

test "a doodle from a tab of the version before plays is followed, and rewritten only by a change" {
  set_time_limit(120s)
  doodle = Doodle { ..corrected_doodle(), voice: :robot, mood: :complaint }
  tab = open_tab("/")
  save_text_elsewhere(tab, json.encode(doodle), is_heard: each(true, false))
  wait(100ms)
  tab.click("Eraser")
  draw(tab, [(30, 30)])
  tab.click("Blank page")
  tab.click("Keep mine")
  follow_link(tab, address_of(argument()))
  tab.click("Keep mine")
  expect parts(tab).ends_with("brow brow mouth other") and saved_text(tab) == json.encode(doodle)
  expect chosen_voice(tab) == "Robot" and chosen_tone(tab) == "Complaint"

  tab.click("Another line")
  expect saved_text(tab) == json.encode(Play(Doodle { ..doodle, speech: samples.lines[1] }))
}
