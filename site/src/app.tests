import test_tabs { css, open_tab }
import ./helpers/fake_speaker { FakeSpeaker, listen }
import ./helpers/questions { is_talking, parts, words }

with test_tabs

test "the page opens with a face and a line, and offers others" {
  tab = open_tab("/")
  expect parts(tab) == "other other other other eye eye eye eye brow brow other mouth"
  first_line = words(tab, "#said")
  tab.click("Another face")
  tab.click("Another face")
  expect parts(tab) == "other other other eye eye brow mouth" and words(tab, "#said") == first_line
  tab.click("Another line")
  expect words(tab, "#said") != first_line
}

test "the example in README.md works as it's shown" with Speaker = FakeSpeaker {} {
  tab = open_tab("/")
  tab.click("Say it!")
  listen(200ms)
  expect is_talking(tab) and tab.texts(css(".word.heard")) == ["ah"]
  expect words(tab, "#said") == "ah bah kah ah oh moh koh ee oo ."
  expect words(tab, "#reply") == "ah bah kah ah oh moh koh ee oo ?"
}

test "the face and the button are in view on a phone, a tablet and a laptop" {
  tab = open_tab("/")
  for (width, height) in [
    (360, 700), (390, 664), (768, 1024), (1024, 768), (1366, 650), (1920, 1080),
  ] {
    tab.resize(width, height)
    (face, button) = (tab.bounding_box(css("#face")), tab.bounding_box("Say it!"))
    expect not tab.overflows_horizontally(css("html")) and not face.overlaps(button)
    expect max(face.y + face.height, button.y + button.height) <= F64(height)
  }
}

test "pressing things at random breaks nothing" {
  set_time_limit(120s)
  tab = open_tab("/")
  tab.run_random_steps(40)
  expect tab.count(css("#said .word")) == tab.count(css("#reply .word"))
}
