import test_tabs { css, open_tab }
import ./helpers/drawings { sine_wave }
import ./helpers/fake_speaker { FakeSpeaker, listen }
import ./helpers/questions { attributes, words }
import ./helpers/steps { draw_speech }
import ./speaker { Speaker }

with test_tabs, Speaker = FakeSpeaker {}

test "the mark, the picture, the face and the sound are all contrary to how a wave ends" {
  set_time_limit(120s)
  (swing, tone, mark, last_note) =
    each((90.0, "Complaint", "!", " 700 118"), (-90.0, "Question", "?", " 700 18"))

  tab = open_tab("/")
  draw_speech(tab, sine_wave(swing))
  expect words(tab, "#reply") == "ah ah ah ah ah ah ah {mark}"
  expect tab.texts(css(".big-mark")) == [mark]
  expect attributes(tab, "#melody .piece", "d")[6].ends_with(last_note)
  listen(2500ms)
  expect tab.attribute(css(".puppet"), "data-expression") == tone.lower_ascii()
  tab.click(tone)
  expect Speaker.play.calls[0].args.samples == Speaker.play.calls[1].args.samples
}

test "a chosen tone overrules the wave, and keeps its syllables" {
  set_time_limit(120s)
  (swing, tone, mark) = each((90.0, "Question", "?"), (-90.0, "Complaint", "!"))
  tab = open_tab("/")
  tab.click(tone)
  draw_speech(tab, sine_wave(swing))
  expect words(tab, "#said") == "ah ah ah ah ah ah ah ."
  expect words(tab, "#reply") == "ah ah ah ah ah ah ah {mark}"
}

// The line's slopes are each 63 or 64 of the picture's 100, whose y points down.
test "the reply to a zigzag is a zigzag the other way, until its last syllable" {
  tab = open_tab("/")
  draw_speech(tab, [(40, 60), (110, 270), (180, 60), (250, 270), (320, 60)])
  expect words(tab, "#said") == "ah dah kah dah ." and words(tab, "#reply") == "ah dah kah dah !"
  rises = attributes(tab, "#melody .piece", "d").map(path => {
    [_, from, .., to] = path.replace("Q", " ").words().list() else panic("it isn't a curve")
    (from.to_int() else panic("no start")) - (to.to_int() else panic("no end"))
  })

  expect rises == [66, -64, 64, -68]
}
