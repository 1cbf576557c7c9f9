// Reads back what a page shows, and what it has saved.
import json
import test_tabs { BoundingBox, BrowserTab, css }
import ../geometry { Bounds, Point, bounds_of }
import ../play { Play }
import ../speaker { Speaker }

// An attribute of each match, all of which are siblings.
pub fn attributes(tab: BrowserTab, selector: Str, name: Str) -> List<Text> {
  List.filled_by(tab.count(css(selector)), i => {
    tab.attribute(css("{selector}:nth-child({i + 1})"), name) else panic("there's no {name}")
  })
}

pub fn drawn_points(tab: BrowserTab, selector: Str) -> List<Point> {
  path = tab.attribute(css(selector), "d") else panic("it isn't a path")
  path[1..].split('L').list().map(pair => point_in(pair) else panic("{pair} isn't a point"))
}

pub fn drawn_bounds(tab: BrowserTab, selector: Str) -> Bounds {
  bounds_of(drawn_points(tab, selector))
}

fn point_in(pair: Str) -> Point? {
  (x, some(y)) = pair.cut(' ') else return none
  Point { x: try x.to_float(), y: try y.to_float() }
}

pub fn holds(outer: BoundingBox, inner: BoundingBox) -> Bool {
  outer.x <= inner.x
    and outer.y <= inner.y
    and inner.x + inner.width <= outer.x + outer.width
    and inner.y + inner.height <= outer.y + outer.height
}

// What the page takes each stroke for.
pub fn parts(tab: BrowserTab) -> Text { attributes(tab, "#face .stroke", "data-part").join(" ") }

pub fn advice_shown(tab: BrowserTab) -> Text { tab.texts(css(".advice")).join(" ") }

pub fn words(tab: BrowserTab, bubble: Str) -> Text { tab.texts(css("{bubble} > span")).join(" ") }

pub fn chosen_line(tab: BrowserTab) -> Int? {
  attributes(tab, ".line-card", "aria-pressed").find("true").map(position => position + 1)
}

pub fn chosen_tone(tab: BrowserTab) -> Text {
  tab.texts(css("[aria-label='Its tone'] [aria-pressed=true]")).join(" ")
}

pub fn chosen_voice(tab: BrowserTab) -> Text {
  tab.texts(css("[aria-label=Voice] [aria-pressed=true]")).join(" ")
}

// Who says each line, as 0 for the first face and 1 for the friend.
pub fn speakers(tab: BrowserTab) -> Text { attributes(tab, ".line-card", "data-seat").join(" ") }

pub fn saved_text(tab: BrowserTab) -> Text? { tab.stored(:unsent, "doodle") }
pub fn saved_play(tab: BrowserTab) -> Play? { json.try_decode<Play>(try saved_text(tab)) }

// No sign of a show is left, to hear or to see. This needs the fake speaker.
pub fn has_stopped(tab: BrowserTab) -> Bool {
  Speaker.position() == -1
    and tab.count(css(".inside, .heard, .on-stage, .subtitle")) == 0
    and tab.count(css(".puppet[data-expression=resting]")) == tab.count(css(".puppet"))
}

// A syllable is being heard and seen, which says more than `not has_stopped` does.
pub fn is_talking(tab: BrowserTab) -> Bool {
  Speaker.position() >= 0 and tab.count(css(".inside")) == 1
}
