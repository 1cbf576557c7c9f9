import ./shapes { bow, oval, zigzag }

// A head, two eyes, a nose and a smile, in that order.
fn smiley() -> Face {
  var face = Face()
  face.add(oval(300.0, 300.0, 400.0, 440.0), :black)
  face.add(oval(230.0, 250.0, 60.0, 60.0), :black)
  face.add(oval(370.0, 250.0, 60.0, 60.0), :black)
  face.add(zigzag([(300, 290), (280, 340), (320, 340)]), :black)
  face.add(bow((210.0, 390.0), (390.0, 390.0), 50.0), :red)
  face
}

test "a chosen mouth silences the guessed one, and a later choice replaces it" {
  var face = smiley()
  expect face.parts() == [:other, :eye, :eye, :other, :mouth]
  face.correct(3, :mouth)
  expect face.parts() == [:other, :eye, :eye, :mouth, :other]
  face.correct(0, :mouth)
  expect face.mouth() == 0 and face.strokes[3].correction is none
}

test "the choice outlasts a better mouth, and the erasing of an earlier stroke" {
  var face = smiley()
  face.correct(3, :mouth)
  face.add(bow((190.0, 420.0), (410.0, 420.0), 40.0), :red)
  face.erase(1)
  expect face.mouth() == 2
}

test "saying that the mouth isn't one makes the page guess again" {
  var face = smiley()
  face.correct(4, :other)
  expect face.mouth() == 3
}

test "a face whose only mouth is called something else has none" {
  var face = Face()
  face.add(bow((210.0, 390.0), (390.0, 390.0), 50.0), :red)
  expect face.mouth() == 0
  face.correct(0, each(Part.eye, :brow, :other))
  expect face.mouth() is none
}

test "erasing the chosen mouth brings back the guess" {
  var face = smiley()
  face.correct(3, :mouth)
  face.erase(3)
  expect face.parts() == [:other, :eye, :eye, :mouth]
}

test "a saved face with too many strokes is refused" {
  count = each(200, 201)
  strokes = List.filled_by(count, _ => `{"line":[{"x":1,"y":2}]}`).join(",")
  expect (json.try_decode<Face>("\{\"strokes\":[{strokes}]}") is none) == (count == 201)
}

test "a saved face with two chosen mouths is refused" {
  mouth = `{"line":[{"x":1,"y":2}],"correction":"mouth"}`
  expect json.try_decode<Face>("\{\"strokes\":[{mouth}]}") is not none
  expect json.try_decode<Face>("\{\"strokes\":[{mouth},{mouth}]}") is none
}
