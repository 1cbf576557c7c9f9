import test_tabs { css }
import ./helpers { attributes, draw, draw_face, open_blank_page, parts }

with test_tabs

test "strokes appear where they're drawn, in the chosen crayon" {
  tab = open_blank_page()
  expect tab.is_visible("Draw any face you like!")
  draw(tab, [(100, 120), (300, 140)])
  tab.click("red crayon")
  draw(tab, [(50, 60)])
  expect attributes(tab, ".stroke", "d") == ["M100 120L100 120L300 140", "M50 60L50 60"]
  expect attributes(tab, ".stroke", "stroke") == ["#2f2a3d", "#e5383b"]
  expect not tab.is_visible("Draw any face you like!")
}

test "the page guesses the parts, and a blank page has none" {
  tab = open_blank_page()
  draw_face(tab)
  expect parts(tab) == "eye eye other mouth"
  tab.click("Blank page")
  tab.click("Replace it")
  expect parts(tab) == "" and tab.is_disabled("Blank page")
}

test "a stroke that runs off the paper stops at its edge" {
  tab = open_blank_page()
  draw(tab, [(500, 300), (700, 300)])
  expect attributes(tab, ".stroke", "d") == ["M500 300L500 300L600 300"]
}

test "a second finger doesn't disturb the first" {
  tab = open_blank_page()
  tab.finger_down(css("#face"), 100.0, 100.0)
  tab.finger_down(css("#face"), 400.0, 400.0, finger: 2)
  tab.finger_move(css("#face"), 500.0, 500.0, finger: 2)
  tab.finger_up(finger: 2)
  tab.finger_up()
  expect attributes(tab, ".stroke", "d") == ["M100 100L100 100"]
}

test "an interrupted touch and a right click leave no mark, and drawing goes on" {
  tab = open_blank_page()
  tab.finger_down(css("#face"), 100.0, 100.0)
  tab.finger_move(css("#face"), 200.0, 100.0)
  tab.cancel_touch()
  tab.right_click(css("#face"))
  draw(tab, [(50, 60)])
  expect attributes(tab, ".stroke", "d") == ["M50 60L50 60"]
}
