import test_tabs { css, open_tab, wait }
import ./doodle { Doodle }
import ./helpers/drawings { argument, scribbles, solo, spikes }
import ./helpers/questions { chosen_tone, chosen_voice, parts, saved_play, words }
import ./helpers/steps { address_of, copy_link, draw, draw_face, draw_speech, follow_link }
import ./helpers/steps { open_blank_page, open_play, read_script, save_elsewhere }
import ./play { Play }
import ./samples
import ./shapes { zigzag }

with test_tabs

// The address of a face that talks through its nose.
fn share_a_doodle() -> Text {
  tab = open_blank_page()
  draw_face(tab)
  tab.click("Mouth")
  draw(tab, [(300, 320)])
  draw_speech(tab, spikes)
  address = copy_link(tab)
  tab.close()
  address
}

test "a friend gets the face, its correction and its line" {
  friend = open_tab(share_a_doodle(), browser: "friend")
  expect parts(friend) == "eye eye mouth other" and words(friend, "#said") == "ah kah dah ."
  expect friend.address() == "/"
}

test "a friend who has a drawing of their own is asked first" {
  set_time_limit(120s)
  (answer, strokes) = each(("Keep mine", 13), ("Open it", 4))
  address = share_a_doodle()
  friend = open_tab("/", browser: "friend")
  draw(friend, [(30, 30)])
  follow_link(friend, address)
  friend.click(answer)
  friend.reload()
  expect friend.count(css(".stroke")) == strokes and not friend.is_visible("Open it")
}

test "a line or a correction is a drawing of your own, even one that this tab hasn't heard of" {
  var labeled = samples.faces[0]
  labeled.correct(0, :mouth)
  mine = each(solo(speech: zigzag(spikes)), solo(labeled))
  tab = open_tab("/")
  save_elsewhere(tab, mine, is_heard: false)
  follow_link(tab, address_of(solo(samples.faces[1], samples.lines[1])))
  tab.click("Keep mine")
  expect saved_play(tab) == mine
}

test "a link from before tones were sent opens with Contrary, whatever was chosen" {
  tab = open_tab("/")
  tab.click("Complaint")
  tab.click("Shush!")
  follow_link(tab, "/#doodle={link.sent_earlier}")
  expect tab.count(css(".stroke")) == 7 and chosen_tone(tab) == "Contrary"
}

test "an older link that overfills the paper opens, and can be corrected, erased, sent and said" {
  set_time_limit(120s)
  var doodle = Doodle { face: scribbles(List.filled(60, 2000)), speech: zigzag(spikes) }
  tab = open_tab("/#doodle={link.encode_as_earlier(doodle)}")
  expect tab.count(css(".stroke")) == 60 and tab.is_visible("The paper is full! Rub something out.")
  tab.click("Mouth")
  tab.press_in(css(".target:nth-last-child(2)"), "enter")
  tab.reload()
  expect tab.count(css(".stroke")) == 60 and tab.is_visible("mouth ✓")
  tab.click("Eraser")
  tab.press_in(css(".target:last-child"), "enter")
  doodle.face.correct(58, :mouth)
  doodle.face.erase(59)
  expect copy_link(tab) == address_of(Play(doodle))
  tab.click("Say it!")
  expect tab.is_visible("Shush!")
}

test "a link to the play that's already here asks nothing, and changes nothing" {
  tab = open_tab("/")
  draw(tab, [(30, 30)])
  (address, before) = (copy_link(tab), saved_play(tab))
  tab.close()
  again = open_tab(address)
  wait(1s)
  expect again.count(css("dialog")) == 0 and again.count(css(".stroke")) == 13
  expect again.is_disabled("Undo") and again.address() == "/" and saved_play(again) == before
}

test "a broken link says so, and leaves the page as it was" {
  tab = open_tab("/#doodle=abcd")
  expect tab.is_visible("That link is broken. Was some of it cut off?")
  expect tab.count(css(".stroke")) == 12
}

// It has Robot, Complaint, and the upper of two strokes as the mouth.
const sent_before_plays: Text =
  "hHpG21blsWK2wFHZgjQH9GFCZACCi634shhkGKWiA_wBVT7Z_oI0B_RhQsgAgout-LIYyBiWwPn1wCjAgjQH9GFCyACC"
    + "i634shjIGaQB4MArHcDL_g"

test "a link from before there were plays asks first, and gives one face with one line" {
  tab = open_play(argument())
  follow_link(tab, "/#doodle={sent_before_plays}")
  tab.click("Open it")
  expect tab.count(css(".puppet")) == 1 and read_script(tab) == ["ah . Complaint"]
  expect parts(tab) == "mouth other" and chosen_voice(tab) == "Robot"
}
