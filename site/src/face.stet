// A face, and the child's corrections to the guess. The guess proposes, and this file decides.
import json { Json }
import ./geometry { Line }
import ./guess { guess_parts }
import ./stroke { Crayon, Part, Stroke }

// Every stroke is redrawn on every frame of a performance, so there has to be a limit.
pub const most_strokes = 200

pub type Face { pub readonly strokes: List<Stroke> }
  claim @strokes.size <= most_strokes
  // Only one stroke at a time has been named as the mouth.
  // allow(slow-guard): the claim above keeps the list short.
  claim every i in 0..@strokes.size {
    every j in 0..i {
      @strokes[i].correction != :mouth or @strokes[j].correction != :mouth
    }
  }

pub Face is Json

pub fn Face.new() -> Face { Face { strokes: [] } }

pub fn Face.is_full(self) -> Bool { @strokes.size == most_strokes }

pub fn Face.add(edit self, line: Line, crayon: Crayon) {
  require not @is_full()
  claim @strokes == old @strokes + [Stroke { line, crayon }]
  claim @chosen_mouth() == old @chosen_mouth()

  @strokes.push(Stroke { line, crayon })
}

pub fn Face.erase(edit self, index: Int) {
  require 0 <= index < @strokes.size
  claim @strokes == (old @strokes)[..index] + (old @strokes)[index + 1..]

  // The chosen mouth is still the same stroke, though its position may have changed.
  claim if old @chosen_mouth() is some(before) and before != index {
    @chosen_mouth() is some(after) and @strokes[after] == (old @strokes)[before]
  }

  _ = @strokes.remove(index)
}

pub fn Face.correct(edit self, index: Int, part: Part) {
  require 0 <= index < @strokes.size
  claim @strokes.size == old @strokes.size
  claim @strokes[index] == Stroke { ..(old @strokes)[index], correction: part }

  claim if part == :mouth { @chosen_mouth() == index }
  claim if part != :mouth and old @chosen_mouth() != index {
    @chosen_mouth() == old @chosen_mouth()
  }

  // The only other stroke that changes is a former mouth, and only when there's a new one.
  claim every i, before in old @strokes {
    i == index or @strokes[i] == before or (part == :mouth and before.correction == :mouth)
  }

  if part == :mouth and @chosen_mouth() is some(former) { @strokes[former].correction = none }
  @strokes[index].correction = part
}

fn Face.chosen_mouth(self) -> Int? { @strokes.find_where(stroke => stroke.correction == :mouth) }

// What each stroke is.
pub fn Face.parts(self) -> List<Part> {
  claim result.size == @strokes.size

  // A correction always beats the guess.
  claim every i, stroke in @strokes {
    if stroke.correction is some(part) { result[i] == part }
  }

  // Two strokes never talk at once.
  claim every i in 0..result.size {
    every j in 0..i { result[i] != :mouth or result[j] != :mouth }
  }

  guesses = guess_parts(@strokes)
  mouth = @chosen_mouth() else guesses.find(:mouth)
  List.filled_by(@strokes.size, i => {
    @strokes[i].correction
      else if guesses[i] == :mouth and mouth != i { :other } else { guesses[i] }
  })
}

// The stroke that talks.
pub fn Face.mouth(self) -> Int? {
  claim every i, stroke in @strokes {
    if stroke.correction == :mouth { result == i }
  }

  @parts().find(:mouth)
}
