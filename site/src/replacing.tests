import test_tabs { BrowserTab, css }
import ./helpers { draw, open_blank_page, parts }

with test_tabs

// A head, and a mouth that's labeled as one.
fn open_and_draw() -> BrowserTab {
  tab = open_blank_page()
  draw(tab, [(100, 100), (500, 100), (500, 500), (100, 500), (100, 100)])
  draw(tab, [(200, 400), (400, 400)])
  tab.click("Mouth")
  draw(tab, [(300, 400)])
  tab
}

fn shows_the_drawing(tab: BrowserTab) -> Bool {
  parts(tab) == "other mouth" and tab.texts(css(".tag")) == ["mouth ✓"]
}

test "a drawing outlasts Keep mine, Escape and a reload" {
  tab = open_and_draw()
  tab.click("Another face")
  expect shows_the_drawing(tab)
  tab.click("Keep mine")
  tab.click("Blank page")
  tab.press("escape")
  tab.reload()
  expect shows_the_drawing(tab)
}
