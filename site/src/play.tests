test "a doodle that an earlier version saved opens as one face with one line" (doodle: Doodle) {
  expect json.try_decode<Play>(json.encode(doodle)) == Play(doodle)
}

test "a saved play is refused if a line has nobody to say it, or two lines share an id" {
  (speaker, id) = (each(0, 1), each(7, 8))
  cast = `[{"id":0,"face":{"strokes":[]},"voice":"kid"}]`
  speech = `"speech":[{"x":1,"y":2}]`
  lines = "[\{\"id\":7,{speech}},\{\"id\":{id},{speech},\"speaker\":{speaker}}]"
  text = "\{\"stet_version\":2,\"cast\":{cast},\"lines\":{lines}}"
  expect (json.try_decode<Play>(text) is not none) == (speaker == 0 and id == 8)
}
