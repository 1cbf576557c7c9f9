import ./helpers/drawings { monologue, scribbles }

test "a doodle that an earlier version saved opens as one face with one line" (doodle: Doodle) {
  expect json.try_decode<Play>(json.encode(doodle)) == Play(doodle)
}

test "a saved play is refused if a line has nobody to say it, or two lines share an id" {
  (speaker, id) = (each(0, 1), each(7, 8))
  cast = `[{"id":0,"face":{"strokes":[]},"voice":"kid"}]`
  speech = `"speech":[{"x":1,"y":2}]`
  lines = "[\{\"id\":7,{speech}},\{\"id\":{id},{speech},\"speaker\":{speaker}}]"
  text = "\{\"stet_version\":2,\"cast\":{cast},\"lines\":{lines}}"
  expect (json.try_decode<Play>(text) is not none) == (speaker == 0 and id == 8)
}

// Each face has strokes with these numbers of points.
fn scribbled(first: [Int], friend: [Int]? = none) -> Play {
  var play = monologue()
  play.set_face(0, scribbles(first))
  if friend is some(sizes) {
    play.add_friend(Actor { id: 1, face: scribbles(sizes), voice: :kid })
  }

  play
}

test "the paper is full at 200 strokes, or at 100,000 points" {
  expect not scribbled(List.filled(199, 1)).is_full(0) and scribbled(List.filled(200, 1)).is_full(0)
  expect not scribbled(List.filled(49, 2000) + [1999]).is_full(0)
  expect scribbled(List.filled(50, 2000)).is_full(0)
}

test "the strokes are counted for each face, and the points for both" {
  many = scribbled(List.filled(200, 1), friend: List.filled(199, 1))
  expect many.is_full(0) and not many.is_full(1)
  last = each(1999, 2000)
  long = scribbled(List.filled(30, 2000), friend: List.filled(19, 2000) + [last])
  expect long.is_full(each(0, 1)) == (last == 2000)
}
