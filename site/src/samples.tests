import ./speech { paper_height, read_line }

test "the last stroke of each face is taken for its mouth, and it has eyes and a brow" {
  for face in faces {
    expect face.mouth() == face.strokes.size - 1
    expect face.parts().has(:eye) and face.parts().has(:brow)
  }
}

test "each line fits the bubble, and shows off a loop and a corner" {
  for line in lines {
    sounds = read_line(line).map(piece => piece.syllable.sound)
    expect line.all(dot => F64(dot.y) < paper_height)
    expect sounds.any(it => it.vowel != :ah) and sounds.any(it => it.consonant is not none)
  }
}
