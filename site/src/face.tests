import ./shapes { bow, oval, zigzag }

// A head, two eyes, a nose and a smile, in that order.
fn smiley() -> Face {
  var face = Face()
  face.add(oval(300.0, 300.0, 400.0, 440.0), :black)
  face.add(oval(230.0, 250.0, 60.0, 60.0), :black)
  face.add(oval(370.0, 250.0, 60.0, 60.0), :black)
  face.add(zigzag([(300, 290), (280, 340), (320, 340)]), :black)
  face.add(bow((210.0, 390.0), (390.0, 390.0), 50.0), :red)
  face
}

test "a chosen mouth silences the guessed one, and a later choice replaces it" {
  var face = smiley()
  expect face.parts() == [:other, :eye, :eye, :other, :mouth]
  face.correct(3, :mouth)
  expect face.parts() == [:other, :eye, :eye, :mouth, :other]
  face.correct(0, :mouth)
  expect face.mouth() == 0 and face.strokes[3].correction is none
}

test "the choice outlasts a better mouth, and the erasing of an earlier stroke" {
  var face = smiley()
  face.correct(3, :mouth)
  face.add(bow((190.0, 420.0), (410.0, 420.0), 40.0), :red)
  face.erase(1)
  expect face.mouth() == 2
}

test "saying that the mouth isn't one makes the page guess again" {
  var face = smiley()
  face.correct(4, :other)
  expect face.mouth() == 3
}

test "a face whose only mouth is called something else has none" {
  var face = Face()
  face.add(bow((210.0, 390.0), (390.0, 390.0), 50.0), :red)
  expect face.mouth() == 0
  face.correct(0, each(Part.eye, :brow, :other))
  expect face.mouth() is none
}

test "erasing the chosen mouth brings back the guess" {
  var face = smiley()
  face.correct(3, :mouth)
  face.erase(3)
  expect face.parts() == [:other, :eye, :eye, :mouth]
}

test "the longer piece of a chosen mouth is still the mouth, wherever it's snipped" {
  (x, mouth) = each((200, 6), (400, 5), (300, 5), (105, 5))
  var face = smiley()
  face.add(zigzag([(100, 40), (500, 40)]), :blue)
  face.correct(5, :mouth)
  face.snip(5, Dot { x, y: 40 })
  expect face.mouth() == mouth and face.strokes.count(it => it.correction is not none) == 1
}

test "both pieces keep any other correction, and the chosen mouth is the same stroke" {
  part = each(Part.eye, :brow, :other)
  var face = smiley()
  face.correct(3, :mouth)
  face.correct(1, part)
  face.snip(1, none)
  expect face.strokes.map(it => it.correction) == [none, part, part, none, :mouth, none]
}

test "a snip can make the 200th stroke but not the 201st, and can still shorten or remove one" {
  var face = Face()
  for row in 0..199 { face.add(zigzag([(100, row), (220, row)]), :black) }
  face.snip(0, none)
  full = copy face
  face.snip(2, none)
  expect face == full and face.strokes.size == 200
  face.snip(2, Dot { x: 100, y: 1 })
  expect face.strokes[2].line == zigzag([(120, 1), (220, 1)])
  face.snip(0, none)
  expect face.strokes.size == 199
}

test "a saved face with too many strokes is refused" {
  count = each(200, 201)
  strokes = List.filled_by(count, _ => `{"line":[{"x":1,"y":2}]}`).join(",")
  expect (json.try_decode<Face>("\{\"strokes\":[{strokes}]}") is none) == (count == 201)
}

test "a saved face with two chosen mouths is refused" {
  mouth = `{"line":[{"x":1,"y":2}],"correction":"mouth"}`
  expect json.try_decode<Face>("\{\"strokes\":[{mouth}]}") is not none
  expect json.try_decode<Face>("\{\"strokes\":[{mouth},{mouth}]}") is none
}
