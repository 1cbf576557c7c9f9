// Guesses which strokes are the mouth, the eyes and the brows. It finds the head, then the
// likeliest eyes in that, and then looks above and below those. These are rules of thumb, which
// face.stet overrules wherever the child has.
import ./geometry { Bounds, Point, bounds_of, is_ring, length_of, points_of }
import ./outline { Outline, outlines_of }
import ./stroke { Part, Stroke }

// All that the guess knows about a stroke.
data Figure { index: Int, bounds: Bounds, is_ring: Bool, correction: Part? }

// `figure` is the whole head's, and `strokes` has the positions of the one or more that it's made
// of.
data Head { figure: Figure, strokes: List<Int> }

// What each stroke is, and the positions of the head's strokes, if there's a head.
pub data Guess { parts: List<Part>, head: List<Int> }

pub fn guess_parts(strokes: [Stroke]) -> Guess {
  claim result.parts.size == strokes.size

  // There's one guess at the mouth, and it isn't wasted on a stroke that's known to be something
  // else.
  claim every i in 0..result.parts.size {
    every j in 0..i { result.parts[i] != :mouth or result.parts[j] != :mouth }
  }

  claim every i, stroke in strokes {
    if stroke.correction is some(:eye | :brow | :other) { result.parts[i] != :mouth }
  }

  figures = List.filled_by(strokes.size, i => {
    figure_of(i, points_of(strokes[i].line), strokes[i].correction)
  })

  head = find_head(strokes, figures)
  frame = head?.figure.bounds else bounds_of(strokes.flat_map(stroke => points_of(stroke.line)))
  var features = figures.filter(it => (head?.holds(it) else true) or it.correction is not none)

  var parts = List.filled(strokes.size, Part.other)
  eyes = find_eyes(features.filter(it => it.may_be(:eye)), frame)
  for eye in eyes {
    for figure in eye { parts[figure.index] = :eye }
  }

  features.retain(it => parts[it.index] == :other)
  for eye in eyes {
    if find_brow(features, eye[0].bounds, frame) is some(brow) { parts[brow] = :brow }
  }

  prove every figure in features {
    0 <= figure.index < strokes.size and figure.correction == strokes[figure.index].correction
  }

  prove every part in parts { part != :mouth }
  if find_mouth(features, eyes, frame) is some(mouth) { parts[mouth] = :mouth }
  Guess { parts, head: head?.strokes else [] }
}

fn figure_of(index: Int, points: [Point], correction: Part?) -> Figure {
  claim result.index == index and result.correction == correction

  Figure { index, bounds: bounds_of(points), is_ring: is_ring(points), correction }
}

fn Figure.may_be(self, part: Part) -> Bool { (@correction else part) == part }

// Whether it's in the oval that fills `outer`, which leaves out ears and most hair.
fn Figure.is_inside(self, outer: Bounds) -> Bool {
  @bounds.span() < 0.9 * outer.span()
    and @place_in(outer).distance_to(Point { x: 0.5, y: 0.5 }) < 0.46
}

// Where its center is, from 0 to 1 across and down the frame.
fn Figure.place_in(self, frame: Bounds) -> Point {
  offset = @bounds.center() - frame.center()
  Point {
    x: 0.5 + offset.x / max(frame.width(), 100.0),
    y: 0.5 + offset.y / max(frame.height(), 100.0),
  }
}

fn Figure.roundness(self) -> F64 { likeness(@bounds.width(), @bounds.height()) }

// This is 1 for equal sizes, and falls toward 0. A crayon's own width counts, so a dot has a size.
fn likeness(a: F64, b: F64) -> F64 { (min(a, b) + 10.0) / (max(a, b) + 10.0) }

// The head is the best of the outlines that several strokes make, and of the strokes by themselves.
fn find_head(strokes: [Stroke], figures: [Figure]) -> Head? {
  joined = outlines_of(strokes)
    .map(outline => Head.of_outline(outline, strokes))
    .filter(it => it.score(figures) > 0 and not it.is_lips(figures))

  // A piece is no rival to the head that it's part of.
  singles = figures.filter(it => not joined.any(head => head.strokes.has(it.index)))
  heads = singles.map(figure => Head { figure, strokes: [figure.index] }) + joined
  head = try heads.max_by(it => it.score(figures))
  if head.score(figures) > 0 { head } else { none }
}

// It goes by its longest piece's correction, since that's the one that a snipped mouth keeps.
fn Head.of_outline(outline: Outline, strokes: [Stroke]) -> Head {
  index = outline.pieces.max_by(i => length_of(points_of(strokes[i].line)))
    else panic("an outline has pieces")
  Head {
    figure: figure_of(index, outline.points, strokes[index].correction),
    strokes: outline.pieces,
  }
}

// A big grin with no head round it is two strokes that meet too, but it's flat and under the eyes.
fn Head.is_lips(self, figures: [Figure]) -> Bool {
  bounds = @figure.bounds
  bounds.width() > 1.5 * bounds.height()
    and @strokes.all(i => figures[i].bounds.width() > 0.8 * bounds.width())
    and figures.count(it => it.bounds.bottom < bounds.top) >= 2
}

fn Head.holds(self, other: Figure) -> Bool {
  other.is_inside(@figure.bounds) and not @strokes.has(other.index)
}

// A head goes round the other strokes, or is a ring that's too big to be anything else.
fn Head.score(self, figures: [Figure]) -> Int {
  span = @figure.bounds.span()
  if not @figure.may_be(:other) or span < 120.0 or @figure.roundness() < 0.5 { return 0 }
  held = figures.count(other => @holds(other))
  if not @figure.is_ring {
    return if held >= 3 { held } else { 0 }
  }

  others = figures.size - @strokes.size
  if held >= min(3, others) or span >= 280.0 { 2 * held + 1 } else { 0 }
}

// Each eye is a list of strokes, such as a ring and its pupil, with the largest first.
fn find_eyes(features: [Figure], frame: Bounds) -> List<List<Figure>> {
  high = features.filter(it => it.place_in(frame).y < 0.62 or it.correction == :eye)
  if best_pair(high, frame) is some((left, right)) {
    widest = 1.3 * left.bounds.center().distance_to(right.bounds.center())
    return [whole_eye(left, high, widest), whole_eye(right, high, widest)]
  }

  round = high.filter(it => it.roundness() > 0.55 and it.place_in(frame).y < 0.48)
  only = round.max_by(it => it.bounds.span()) else return []
  [whole_eye(only, high, only.bounds.span())]
}

fn best_pair(figures: [Figure], frame: Bounds) -> (Figure, Figure)? {
  var best: (Figure, Figure)? = none, best_score = 0.0
  for left in figures {
    for right in figures {
      score = pair_score(left, right, frame)
      if score > best_score {
        best = (left, right)
        best_score = score
      }
    }
  }

  best
}

// Eyes are side by side, level, alike, and either side of the middle.
fn pair_score(left: Figure, right: Figure, frame: Bounds) -> F64 {
  gap = right.bounds.center() - left.bounds.center()
  room = 10.0 + 0.35 * (left.bounds.width() + right.bounds.width())
  if gap.x < room or gap.y.abs() > 0.6 * gap.x { return 0.0 }

  middle = (left.place_in(frame) + right.place_in(frame)) / 2.0
  misplacement =
    2.0 * gap.y.abs() / gap.x + 4.0 * (middle.x - 0.5).abs() + 5.0 * (middle.y - 0.38).abs()
  eye_score(left)
    + eye_score(right)
    + likeness(left.bounds.span(), right.bounds.span())
    - misplacement
}

fn eye_score(figure: Figure) -> F64 {
  if figure.correction == :eye { 10.0 } else { 0.5 + 0.7 * figure.roundness() }
}

fn whole_eye(eye: Figure, figures: [Figure], widest: F64) -> List<Figure> {
  figures
    .filter(it => it.index == eye.index or it.bounds.span() <= widest)
    .filter(it => eye.bounds.has(it.bounds.center()) or it.bounds.has(eye.bounds.center()))
    .sorted_by(it => -it.bounds.span())
}

// A brow is the nearest flat stroke over an eye.
fn find_brow(features: [Figure], eye: Bounds, frame: Bounds) -> Int? {
  reach = max(0.22 * frame.height(), 60.0)
  brows = features.filter(it => {
    it.may_be(:brow)
      and it.bounds.width() > it.bounds.height()
      and it.bounds.left - 15.0 < eye.center().x < it.bounds.right + 15.0
      and eye.top - reach < it.bounds.center().y < eye.top
  })

  brows.max_by(it => it.bounds.center().y)?.index
}

fn find_mouth(features: [Figure], eyes: [List<Figure>], frame: Bounds) -> Int? {
  claim if result is some(index) {
    any figure in features { figure.index == index and figure.may_be(:mouth) }
  }

  low = features.filter(it => {
    it.may_be(:mouth)
      and it.place_in(frame).y >= 0.5
      and eyes.all(eye => it.bounds.center().y > eye[0].bounds.center().y)
  })

  low.max_by(it => mouth_score(it, frame))?.index
}

// A mouth is wide, low and central. Past a point, being lower suggests a chin.
fn mouth_score(figure: Figure, frame: Bounds) -> F64 {
  place = figure.place_in(frame)
  width = min(figure.bounds.width() / max(frame.width(), 100.0), 0.5)
  3.0 * width - 3.0 * (place.y - 0.8).abs() - 4.0 * (place.x - 0.5).abs()
}
