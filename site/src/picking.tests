import ./shapes { zigzag }

const cross: List<Stroke> = [
  Stroke { line: zigzag([(100, 300), (500, 300)]) },
  Stroke { line: zigzag([(300, 100), (300, 500)]) },
]

test "a tap picks the nearest stroke, if any is near" {
  expect stroke_under(zigzag([(320, 305)]), cross) == 0
  expect stroke_under(zigzag([(305, 320)]), cross) == 1
  expect stroke_under(zigzag([(350, 350)]), cross) is none
}

test "a rub picks the stroke that it follows, and not the one that it starts on" {
  expect stroke_under(zigzag([(300, 310), (380, 310), (460, 310)]), cross) == 0
}
