import random
import ./shapes { zigzag }

fn snipped(corners: [(Int, Int)], x: Int, y: Int) -> List<Line> {
  pieces_of(zigzag(corners), Dot { x, y })
}

const straight: List<(Int, Int)> = [(100, 300), (500, 300)]

test "the gap takes 20 on each side of the nearest place, or with no tap, of the middle" {
  halves = [zigzag([(100, 300), (280, 300)]), zigzag([(320, 300), (500, 300)])]
  expect snipped(straight, 300, 310) == halves and pieces_of(zigzag(straight), none) == halves
}

test "the gap and the middle are measured along the line, and round its corners" {
  expect snipped([(100, 100), (300, 100), (300, 300)], 290, 95)
    == [zigzag([(100, 100), (270, 100)]), zigzag([(300, 110), (300, 300)])]

  expect pieces_of(zigzag([(100, 100), (110, 100), (200, 100), (200, 400)]), none)
    == [zigzag([(100, 100), (110, 100), (200, 100), (200, 180)]), zigzag([(200, 220), (200, 400)])]
}

test "a line that comes back past the gap keeps its ink there" {
  expect snipped([(100, 300), (300, 300), (300, 306), (100, 306)], 200, 298)
    == [zigzag([(100, 300), (180, 300)]), zigzag([(220, 300), (300, 300), (300, 306), (100, 306)])]
}

test "a piece of 10 stays, and a shorter one goes" {
  expect snipped(straight, 130, 300)[0] == zigzag([(100, 300), (110, 300)])
  expect snipped(straight, 470, 300)[1] == zigzag([(490, 300), (500, 300)])
  expect snipped(straight, 129, 300) == [zigzag([(149, 300), (500, 300)])]
  expect snipped(straight, 471, 300) == [zigzag([(100, 300), (451, 300)])]
}

test "a tap beyond an end takes 20 from that end" {
  expect snipped(straight, 80, 300) == [zigzag([(120, 300), (500, 300)])]
  expect snipped(straight, 520, 300) == [zigzag([(100, 300), (480, 300)])]
}

test "a tiny line, a dot and a dot that's repeated go altogether" {
  corners = each<List<(Int, Int)>>([(100, 100), (130, 100)], [(115, 100)], [(115, 100), (115, 100)])
  expect snipped(corners, 115, 100).is_empty() and pieces_of(zigzag(corners), none).is_empty()
}

test "the longest line can be cut anywhere, even between its first or last two dots" {
  longest = List.filled_by(2000, i => (100 + i % 2 * 400, if 0 < i < 1999 { 300 } else { 100 }))
  expect snipped(longest, 200, 150).map(piece => piece.size) == [2, 2000]
  expect snipped(longest, 400, 150).map(piece => piece.size) == [2000, 2]
}

// A slow model, which walks the line in tiny steps. `along` is how far it has come.
data Footprint { x: F64, y: F64, along: F64 }

fn walk(line: [Dot]) -> List<Footprint> {
  var prints: List<Footprint> = [Footprint { x: F64(line[0].x), y: F64(line[0].y), along: 0.0 }]
  for i in 1..line.size {
    from = prints[prints.size - 1]
    (across, down) = (F64(line[i].x) - from.x, F64(line[i].y) - from.y)
    for step in 1..=500 {
      share = F64(step) / 500.0
      prints.push(Footprint {
        x: from.x + share * across,
        y: from.y + share * down,
        along: from.along + share * across.hypot(down),
      })
    }
  }

  prints
}

fn Footprint.gap_to(self, dot: Dot) -> F64 { (@x - F64(dot.x)).hypot(@y - F64(dot.y)) }

// Whether the pieces are those of a gap at `center`, to within 1.5.
fn fits(pieces: [Line], prints: [Footprint], center: F64) -> Bool {
  total = prints[prints.size - 1].along
  var rest = copy pieces
  for (from, to) in [(0.0, center - 20.0), (center + 20.0, total)] {
    if rest.first() is some(piece) and to - from > 8.5 and runs(piece, prints, from, to) {
      rest = rest[1..]
    } else if to - from > 11.5 {
      return false
    }
  }

  rest.is_empty()
}

fn runs(piece: Line, prints: [Footprint], from: F64, to: F64) -> Bool {
  stretch = prints.filter(it => from <= it.along <= to)
  stretch[0].gap_to(piece[0]) <= 1.5
    and stretch[stretch.size - 1].gap_to(piece[piece.size - 1]) <= 1.5
    and (length_of(points_of(piece)) - (to - from)).abs() <= 1.5
}

test "any snip leaves what a slow walk along the line would" (seed: Int, is_tapped: Bool) {
  var dice = random.new(seed)
  spread = [8, 40, 200][dice.below(3)]
  dots =
    List.filled_by(2 + dice.below(7), _ => Dot { x: dice.below(spread), y: dice.below(spread) })
  (tap, line) = (dots[0], Line(dots[1..]))
  prints = walk(line)
  if is_tapped {
    // Two places can be as near as each other, and then either will do.
    least = prints.map(it => it.gap_to(tap)).min() else panic("there are no footprints")
    pieces = pieces_of(line, tap)
    expect prints.any(it => it.gap_to(tap) <= least + 0.3 and fits(pieces, prints, it.along))
  } else {
    expect fits(pieces_of(line, none), prints, prints[prints.size - 1].along / 2.0)
  }
}
