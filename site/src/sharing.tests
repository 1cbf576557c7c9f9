import json
import test_tabs { css, open_tab, wait }
import ./doodle { Doodle }
import ./helpers/drawings { argument, scribbles, spikes }
import ./helpers/questions { chosen_tone, chosen_voice, parts, words }
import ./helpers/steps { copy_link, draw, draw_face, draw_speech, open_blank_page, open_play }
import ./helpers/steps { read_script }
import ./play { Play }
import ./samples
import ./shapes { zigzag }

with test_tabs

// The address of a face that talks through its nose.
fn share_a_doodle() -> Text {
  tab = open_blank_page()
  draw_face(tab)
  tab.click("Mouth")
  draw(tab, [(300, 320)])
  draw_speech(tab, spikes)
  address = copy_link(tab)
  tab.close()
  address
}

test "a friend gets the face, its correction and its line" {
  friend = open_tab(share_a_doodle(), browser: "friend")
  expect parts(friend) == "eye eye mouth other" and words(friend, "#said") == "ah kah dah ."
  expect friend.address() == "/"
}

test "a friend who has a drawing of their own is asked first" {
  set_time_limit(120s)
  (answer, strokes) = each(("Keep mine", 13), ("Open it", 4))
  address = share_a_doodle()
  friend = open_tab("/", browser: "friend")
  draw(friend, [(30, 30)])
  friend.visit(address)
  wait(1s)
  friend.click(answer)
  friend.reload()
  expect friend.count(css(".stroke")) == strokes and not friend.is_visible("Open it")
}

test "a line or a correction is a drawing of your own, even one that this tab hasn't heard of" {
  var mine = Doodle { face: samples.faces[0], speech: samples.lines[0] }
  if each(true, false) { mine.speech = zigzag(spikes) } else { mine.face.correct(0, :mouth) }
  tab = open_tab("/")

  // This moves the test to Chromium. The simulated browser dismisses a question that's asked as the
  // fragment changes, and a real one doesn't.
  tab.point_at(css("#face"), 30.0, 30.0)
  tab.store(:unsent, "doodle", json.encode(mine), is_heard: false)
  tab.visit(
    "/#doodle={link.encode_as_doodle(Doodle { face: samples.faces[1], speech: samples.lines[1] })}"
  )
  wait(1s)
  tab.click("Keep mine")
  expect tab.stored(:unsent, "doodle") == json.encode(mine)
}

test "a link from before tones were sent opens with Contrary, whatever was chosen" {
  tab = open_tab("/")
  tab.click("Complaint")
  tab.click("Shush!")
  tab.visit("/#doodle={link.sent_earlier}")
  wait(1s)
  expect tab.count(css(".stroke")) == 7 and chosen_tone(tab) == "Contrary"
}

test "an older link that overfills the paper opens, and can be corrected, erased, sent and said" {
  set_time_limit(120s)
  var doodle = Doodle { face: scribbles(List.filled(60, 2000)), speech: zigzag(spikes) }
  tab = open_tab("/#doodle={link.encode_as_earlier(doodle)}")
  expect tab.count(css(".stroke")) == 60 and tab.is_visible("The paper is full! Rub something out.")
  tab.click("Mouth")
  tab.press_in(css(".target:nth-last-child(2)"), "enter")
  tab.reload()
  expect tab.count(css(".stroke")) == 60 and tab.is_visible("mouth ✓")
  tab.click("Eraser")
  tab.press_in(css(".target:last-child"), "enter")
  doodle.face.correct(58, :mouth)
  doodle.face.erase(59)
  expect copy_link(tab) == "/#doodle={link.encode(Play(doodle))}"
  tab.click("Say it!")
  expect tab.is_visible("Shush!")
}

test "a broken link says so, and leaves the page as it was" {
  tab = open_tab("/#doodle=abcd")
  expect tab.is_visible("That link is broken. Was some of it cut off?")
  expect tab.count(css(".stroke")) == 12
}

// The last version made this, with Robot, Complaint, and the upper of two strokes as the mouth.
const sent_before_plays: Text =
  "hHpG21blsWK2wFHZgjQH9GFCZACCi634shhkGKWiA_wBVT7Z_oI0B_RhQsgAgout-LIYyBiWwPn1wCjAgjQH9GFCyACC"
    + "i634shjIGaQB4MArHcDL_g"

test "a link from before there were plays asks first, and gives one face with one line" {
  tab = open_play(argument())

  // This moves the test to Chromium, for the reason that's given above.
  tab.point_at(css("#face"), 30.0, 30.0)
  tab.visit("/#doodle={sent_before_plays}")
  wait(1s)
  tab.click("Open it")
  expect tab.count(css(".puppet")) == 1 and read_script(tab) == ["ah . Complaint"]
  expect parts(tab) == "mouth other" and chosen_voice(tab) == "Robot"
}
