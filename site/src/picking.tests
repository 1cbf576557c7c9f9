import random
import ./shapes { zigzag }

const cross: List<Stroke> = [
  Stroke { line: zigzag([(100, 300), (500, 300)]) },
  Stroke { line: zigzag([(300, 100), (300, 500)]) },
]

test "a tap picks the nearest stroke, if any is near" {
  expect stroke_under(zigzag([(320, 305)]), cross) == 0
  expect stroke_under(zigzag([(305, 320)]), cross) == 1
  expect stroke_under(zigzag([(350, 350)]), cross) is none
}

test "a rub picks the stroke that it follows, and not the one that it starts on" {
  expect stroke_under(zigzag([(300, 310), (380, 310), (460, 310)]), cross) == 0
}

test "of two strokes in one place, a tap picks the one on top" {
  expect stroke_under(zigzag([(200, 305)]), cross + [cross[0]]) == 2
}

// The exact distance to the nearest place on a line, worked out a segment at a time.
fn true_gap(tap: Dot, line: [Dot]) -> F64 {
  var least = F64.infinity()
  for i, to in line {
    from = line[max(i - 1, 0)]
    (across, down) = (F64(to.x - from.x), F64(to.y - from.y))
    (x, y) = (F64(tap.x - from.x), F64(tap.y - from.y))
    share = ((x * across + y * down) / max(across * across + down * down, 1.0)).clamp(0.0, 1.0)
    least = min(least, (x - share * across).hypot(y - share * down))
  }

  least
}

// The code measures to points that are 4 apart, so it may be out by that much.
test "any tap picks the stroke that's truly nearest, if that's within a fingertip" (seed: Int) {
  var dice = random.new(seed)
  dots = List.filled_by(10, _ => Dot { x: dice.below(300), y: dice.below(300) })
  strokes = [dots[1..2], dots[2..4], dots[4..6], dots[6..]].map(line => Stroke { line })
  gaps = strokes.map(stroke => true_gap(dots[0], stroke.line))
  least = gaps.min() else panic("there are no strokes")
  match stroke_under(dots[..1], strokes) {
    some(picked) => expect gaps[picked] <= min(least + 4.0, 36.001)
    none => expect least > 32.0
  }
}
