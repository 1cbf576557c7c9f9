import ./helpers/drawings { syllables_in }
import ./speech { paper_height }

test "the last stroke of each face is taken for its mouth, and it has eyes and a brow" {
  for face in faces {
    expect face.mouth() == face.strokes.size - 1
    expect face.parts().has(:eye) and face.parts().has(:brow)
  }
}

test "each line fits the bubble, and shows off a loop and a corner" {
  for line in lines {
    sounds = syllables_in(line).map(syllable => syllable.sound)
    expect line.all(dot => F64(dot.y) < paper_height)
    expect sounds.any(it => it.vowel != :ah) and sounds.any(it => it.consonant is not none)
  }
}

test "a friend is ready-made, and looks and sounds unlike the first face, however that was touched" {
  var face = each(faces)
  match each("as it is", "labeled", "erased", "added") {
    "labeled" => face.correct(0, :mouth)
    "erased" => face.erase(0)
    "added" => face.add(zigzag([(30, 30)]), :black)
    else => {}
  }

  voice = each(Voice.all)
  friend = friend_for(Actor { id: 0, face, voice }, 1)
  expect faces.has(friend.face) and friend.voice != voice
  expect friend.face.strokes.all(stroke => face.strokes.all(own => own.line != stroke.line))
}

test "wherever a ready-made face is snipped, its mouth is still its mouth, or a passage of that" {
  whole = each(faces)
  mouth = whole.mouth() else panic("it has no mouth")
  for index, stroke in whole.strokes {
    for dot in stroke.line {
      var snipped = copy whole
      snipped.snip(index, dot)
      moved = mouth + snipped.strokes.size - whole.strokes.size
      expect snipped.mouth() is some(now)
        and ((index >= mouth and now == mouth) or (index <= mouth and now == moved))
    }
  }
}
