import ./samples

const sample = Doodle { face: samples.faces[0], speech: samples.lines[0], voice: :mouse }

test "any doodle comes back as it was, corrections and all" (doodle: Doodle) {
  expect decode(encode(doodle)) == doodle
}

test "a link is short enough to send, and one that's cut off is refused" {
  text = encode(sample)
  expect text.size < 4000 and decode(text) == sample
  for size in 0..text.size by 7 { expect decode(text.first_bytes(size)) is none }
}

test "a line that leaves the paper, or has half a move, is refused" {
  start = Dot { x: 5, y: 5 }
  expect unpack(PackedLine { start, moves: [-6, 0] }) is none
  expect unpack(PackedLine { start, moves: [1, 1, 1] }) is none
}
