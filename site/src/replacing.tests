import test_tabs { BrowserTab, css, open_tab, wait }
import ./face { Face }
import ./helpers/drawings { solo }
import ./helpers/fake_speaker { FakeSpeaker }
import ./helpers/questions { parts, saved_play }
import ./helpers/steps { address_of, draw, follow_link, open_blank_page, open_play, save_elsewhere }
import ./samples
import ./shapes { zigzag }
import ./speaker { Speaker }

with test_tabs

// A head, and a mouth that's labeled as one.
fn open_and_draw() -> BrowserTab {
  tab = open_blank_page()
  draw(tab, [(100, 100), (500, 100), (500, 500), (100, 500), (100, 100)])
  draw(tab, [(200, 400), (400, 400)])
  tab.click("Mouth")
  draw(tab, [(300, 400)])
  tab
}

fn shows_the_drawing(tab: BrowserTab) -> Bool {
  parts(tab) == "other mouth" and tab.texts(css(".tag")) == ["mouth ✓"]
}

test "a drawing outlasts Keep mine, Escape and a reload" {
  tab = open_and_draw()
  tab.click("Another face")
  expect shows_the_drawing(tab)
  tab.click("Keep mine")
  tab.click("Blank page")
  tab.press("escape")
  tab.reload()
  expect shows_the_drawing(tab)
}

test "Keep mine and Escape add no step to Undo, and take none from Redo" {
  tab = open_play(solo(own_face(:drawn)))
  tab.click("Eye")
  tab.press_in(css(".target"), "enter")
  tab.click("Undo")
  tab.click(each("Another face", "Blank page"))
  if each(true, false) { tab.click("Keep mine") } else { tab.press("escape") }
  expect tab.is_disabled("Undo") and tab.is_enabled("Redo") and not tab.is_visible("Keep mine")
}

test "Replace it does what the button says, as one step" {
  (button, strokes) = each(("Blank page", 0), ("Another face", 12))
  tab = open_and_draw()
  tab.click(button)
  tab.click("Replace it")
  expect tab.count(css(".stroke")) == strokes
  tab.click("Undo")
  expect shows_the_drawing(tab)
}

test "a ready-made face or a blank page goes without a question, until it's labeled" {
  tab = open_tab("/")
  for (button, strokes) in [
    ("Another face", 13), ("Another face", 7), ("Blank page", 0), ("Another face", 12),
  ] {
    tab.click(button)
    expect tab.count(css(".stroke")) == strokes and not tab.is_visible("Replace it")
  }

  tab.click("Mouth")
  tab.press_in("Line 11, other", "enter")
  tab.click("Another face")
  expect tab.is_visible("Replace it")
}

// The least that it takes to make a face the child's own.
type Touch = drawn | added | erased | corrected

fn own_face(touch: Touch) -> Face {
  var face = if touch == :drawn { Face() } else { samples.faces[2] }
  match touch {
    :drawn | :added => face.add(zigzag([(30, 30)]), :black)
    :erased => face.erase(0)
    :corrected => face.correct(6, :mouth)
  }

  face
}

// It finds the buttons on the page, so it also covers one that's added later.
test "with no yes, no button changes a child's own face, whichever tab drew it"
    with Speaker = FakeSpeaker {} {
  set_time_limit(120s)
  (face, is_heard) = (own_face(each(Touch.all)), each(true, false))
  tab = open_tab("/")
  save_elsewhere(tab, solo(face), is_heard)
  wait(100ms)
  for label in tab.texts(css("button:enabled")) {
    if label.is_empty() { continue }
    tab.click(label)
    if tab.is_visible(css("dialog")) { tab.press("escape") }
    if tab.is_visible("Shush!") { tab.click("Shush!") }
    if tab.is_visible("Choose the first face") { tab.click("Choose the first face") }
    expect saved_play(tab)?.cast[0].face == face
  }
}

table Replacer | yes: Str {
  another_face | "Replace it"
  blank_page   | "Replace it"
  link         | "Open it"
}

fn start_to_replace(tab: BrowserTab, replacer: Replacer) {
  match replacer {
    :another_face => tab.click("Another face")
    :blank_page => tab.click("Blank page")
    :link => follow_link(tab, address_of(solo(samples.faces[1])))
  }
}

test "a yes is only for the face that was asked about" {
  set_time_limit(120s)
  (replacer, is_heard) = (each(Replacer.all), each(true, false))
  tab = open_play(solo(own_face(:drawn)))
  start_to_replace(tab, replacer)
  save_elsewhere(tab, solo(own_face(:added)), is_heard)
  wait(100ms)
  tab.click(replacer.yes)
  expect saved_play(tab) == solo(own_face(:added)) and tab.is_disabled("Undo")
}

test "a yes still counts after another tab's new line, which it keeps" {
  tab = open_play(solo(own_face(:drawn)))
  tab.click("Blank page")
  save_elsewhere(tab, solo(own_face(:drawn), samples.lines[1]), is_heard: each(true, false))
  wait(100ms)
  tab.click("Replace it")
  expect saved_play(tab) == solo(Face(), samples.lines[1])
}

test "a tab that slept asks about the face that's saved, and not the one that it shows" {
  tab = open_tab("/")
  save_elsewhere(tab, solo(own_face(:drawn)), is_heard: false)
  tab.click("Blank page")
  tab.click("Keep mine")
  expect saved_play(tab) == solo(own_face(:drawn)) and tab.count(css(".stroke")) == 1

  save_elsewhere(tab, solo(samples.faces[1]), is_heard: false)
  tab.click("Another face")
  expect saved_play(tab) == solo(samples.faces[2]) and not tab.is_visible("Keep mine")
}

test "a face that couldn't be saved is asked about too" {
  tab = open_tab("/")
  tab.set_storage_full(true)
  tab.click("Eye")
  tab.press_in("Line 1, other", "enter")
  tab.click("Blank page")
  tab.click("Keep mine")
  expect parts(tab).starts_with("eye")
}

test "a press of Enter that's repeated keeps the face" {
  tab = open_play(solo(own_face(:drawn)))
  tab.press_in("Another face", "enter")
  expect tab.is_focused("Keep mine")
}
