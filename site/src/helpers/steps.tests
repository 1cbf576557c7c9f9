// What a child, or another tab, does to a page.
import json
import test_tabs { BrowserTab, css, open_blank_tab, open_tab, wait }
import ../geometry { Line }
import ../link
import ../play { Play }
import ./drawings { line_a, line_b, line_c }
import ./questions { chosen_tone, words }

pub fn open_blank_page() -> BrowserTab {
  tab = open_tab("/")
  tab.click("Blank page")
  tab
}

pub fn open_touch_screen(width: Int, height: Int) -> BrowserTab {
  tab = open_blank_tab()
  tab.add_touch_screen()
  tab.visit("/")
  tab.resize(width, height)
  tab
}

// A test can store the text only in an open page, so that's then reloaded.
pub fn open_saved(text: Str) -> BrowserTab {
  tab = open_tab("/")
  save_text_elsewhere(tab, text)
  wait(100ms)
  tab.reload()
  tab
}

pub fn open_play(play: Play) -> BrowserTab { open_saved(json.encode(play)) }

// Saves as another tab would. A tab that's frozen, or kept for the Back button, doesn't hear of it.
pub fn save_elsewhere(tab: BrowserTab, play: Play, is_heard: Bool = true) {
  save_text_elsewhere(tab, json.encode(play), is_heard)
}

pub fn save_text_elsewhere(tab: BrowserTab, text: Str, is_heard: Bool = true) {
  tab.store(:unsent, "doodle", text, is_heard: is_heard)
}

// Presses on the paper and drags through the corners, without letting go.
pub fn begin_line(tab: BrowserTab, paper: Str, corners: [(Int, Int)]) {
  for i, (x, y) in corners {
    tab.point_at(css(paper), F64(x), F64(y))
    if i == 0 { tab.pointer_down() }
  }
}

pub fn draw(tab: BrowserTab, corners: [(Int, Int)]) {
  begin_line(tab, "#face", corners)
  tab.pointer_up()
}

// Two eyes, a nose and a mouth, in that order.
pub fn draw_face(tab: BrowserTab) {
  draw(tab, [(220, 200)])
  draw(tab, [(380, 200)])
  draw(tab, [(300, 260), (280, 320), (320, 320)])
  draw(tab, [(200, 420), (400, 420)])
}

pub fn draw_lines(tab: BrowserTab, lines: [Line]) {
  for line in lines { draw(tab, line.map(dot => (Int(dot.x), Int(dot.y)))) }
}

pub fn draw_speech(tab: BrowserTab, corners: [(Int, Int)]) {
  begin_line(tab, "#speech", corners)
  tab.pointer_up()
}

// Lines are counted from 1, as they are on the page.
pub fn choose_line(tab: BrowserTab, number: Int) {
  tab.click(css(".line-card:nth-child({number})"))
}

// Chooses each line in turn, to read its words and its tone.
pub fn read_script(tab: BrowserTab) -> List<Text> {
  List.filled_by(tab.count(css(".line-card")), position => {
    choose_line(tab, position + 1)
    "{words(tab, "#said")} {chosen_tone(tab)}"
  })
}

// Makes the lines, speakers and voices of `argument` by hand, on a first visit.
pub fn write_argument(tab: BrowserTab) {
  draw_speech(tab, line_a)
  for button in ["Add a friend", "Giant", "Add a line"] { tab.click(button) }
  draw_speech(tab, line_b)
  tab.click("Add a line")
  draw_speech(tab, line_c)
  tab.click("Complaint")
}

// Presses Copy link, and gives the address for another tab to open.
pub fn copy_link(tab: BrowserTab) -> Text {
  tab.click("Copy link")
  expect tab.is_visible("Link copied. Send it to a friend!")
  copied = tab.copied() else panic("nothing was copied")
  "/#{copied.cut('#').1 else panic("the link has no doodle")}"
}

pub fn address_of(play: Play) -> Text { "/#doodle={link.encode(play)}" }

// Goes to a link in a page that's already open.
pub fn follow_link(tab: BrowserTab, address: Str) {
  // This moves the test to Chromium. The simulated browser dismisses a question that's asked as the
  // fragment changes, and a real one doesn't.
  tab.point_at(css("#face"), 30.0, 30.0)
  tab.visit(address)
  wait(1s)
}
