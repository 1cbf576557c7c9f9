// A face, and the child's corrections to the guess. The guess proposes, and this file decides.
import json { Json }
import ./geometry { Dot, Line, length_of, points_of }
import ./guess { Guess, guess_parts }
import ./snip { pieces_of }
import ./stroke { Crayon, Part, Stroke }

// The width and the height of a face's paper.
pub const face_size = 600.0

// Every stroke is redrawn on every frame of a performance, so there has to be a limit.
pub const most_strokes = 200

pub type Face { pub readonly strokes: List<Stroke> }
  claim @strokes.size <= most_strokes
  // Only one stroke at a time has been named as the mouth.
  // allow(slow-guard): the claim above keeps the list short.
  claim every i in 0..@strokes.size {
    every j in 0..i {
      @strokes[i].correction != :mouth or @strokes[j].correction != :mouth
    }
  }
  // No other method, even one that's added later, loses a stroke or changes a correction.
  claim every method except [erase, snip, correct] {
    every i, before in old @strokes {
      i < @strokes.size and @strokes[i].correction == before.correction
    }
  }

pub Face is Json

pub fn Face.new() -> Face { Face { strokes: [] } }

pub fn Face.dot_count(self) -> Int { @strokes.sum(stroke => stroke.line.size) }

pub fn Face.add(edit self, line: Line, crayon: Crayon) {
  require @strokes.size < most_strokes
  claim @strokes == old @strokes + [Stroke { line, crayon }]
  claim @chosen_mouth() == old @chosen_mouth()

  @strokes.push(Stroke { line, crayon })
}

pub fn Face.erase(edit self, index: Int) {
  require 0 <= index < @strokes.size
  claim @strokes == (old @strokes)[..index] + (old @strokes)[index + 1..]

  // The chosen mouth is still the same stroke, though its position may have changed.
  claim if old @chosen_mouth() is some(before) and before != index {
    @chosen_mouth() is some(after) and @strokes[after] == (old @strokes)[before]
  }

  _ = @strokes.remove(index)
}

// Puts a stroke's pieces in its place, unless there's no room for a second.
pub fn Face.snip(edit self, index: Int, tap: Dot?) {
  require 0 <= index < @strokes.size
  spec picked = (old @strokes)[index]
  spec left = pieces_of(picked.line, tap)
  spec has_room = old @strokes.size < 200 or left.size < 2
  claim has_room or @strokes == old @strokes
  claim if has_room {
    @strokes.size == old @strokes.size - 1 + left.size and every i, line in left {
      @strokes[index + i].line == line and @strokes[index + i].crayon == picked.crayon
    }
  }

  // Every other stroke is as it was, and is over or under the pieces as it was the whole.
  spec added = if has_room { left.size - 1 } else { 0 }
  claim every i, before in old @strokes {
    i == index or @strokes[if i < index { i } else { i + added }] == before
  }

  // The pieces keep the correction, though only one of them can be the mouth.
  claim if picked.correction != :mouth {
    every i in index..=index + added { @strokes[i].correction == picked.correction }
  }

  claim if picked.correction == :mouth and added >= 0 {
    @chosen_mouth() is some(after) and index <= after <= index + added
  }

  stroke = @strokes[index]
  var pieces = pieces_of(stroke.line, tap).map(line => Stroke { ..stroke, line })
  if pieces.size == 2 {
    if @strokes.size == most_strokes { return }
    is_first_shorter = length_of(points_of(pieces[0].line)) < length_of(points_of(pieces[1].line))
    if stroke.correction == :mouth {
      pieces[if is_first_shorter { 0 } else { 1 }].correction = none
    }
  }

  @strokes = @strokes[..index] + pieces + @strokes[index + 1..]
}

pub fn Face.correct(edit self, index: Int, part: Part) {
  require 0 <= index < @strokes.size
  claim @strokes.size == old @strokes.size
  claim @strokes[index] == Stroke { ..(old @strokes)[index], correction: part }

  claim if part == :mouth { @chosen_mouth() == index }
  claim if part != :mouth and old @chosen_mouth() != index {
    @chosen_mouth() == old @chosen_mouth()
  }

  // The only other stroke that changes is a former mouth, which loses its label to a new one.
  claim every i, before in old @strokes {
    if i != index and part == :mouth and before.correction == :mouth {
      @strokes[i] == Stroke { ..before, correction: none }
    } else {
      i == index or @strokes[i] == before
    }
  }

  // Labeling never spoils the drawing.
  claim every i, before in old @strokes {
    @strokes[i].line == before.line and @strokes[i].crayon == before.crayon
  }

  if part == :mouth and @chosen_mouth() is some(former) { @strokes[former].correction = none }
  @strokes[index].correction = part
}

fn Face.chosen_mouth(self) -> Int? {
  claim if result is some(chosen) { 0 <= chosen < @strokes.size }
  claim every i, stroke in @strokes { (result == i) == (stroke.correction == :mouth) }

  @strokes.find_where(stroke => stroke.correction == :mouth)
}

// What each stroke is.
pub fn Face.parts(self) -> List<Part> {
  claim result.size == @strokes.size

  // A correction always beats the guess.
  claim every i, stroke in @strokes {
    if stroke.correction is some(part) { result[i] == part }
  }

  // Any other stroke is what it's guessed to be, but a guessed mouth gives way to a chosen one.
  spec guessed = guess_parts(@strokes).parts
  spec has_chosen_mouth = any stroke in @strokes { stroke.correction == :mouth }
  claim every i, stroke in @strokes {
    if stroke.correction is none {
      result[i] == if guessed[i] == :mouth and has_chosen_mouth { :other } else { guessed[i] }
    }
  }

  // Two strokes never talk at once.
  claim every i in 0..result.size {
    every j in 0..i { result[i] != :mouth or result[j] != :mouth }
  }

  @corrected_guess().parts
}

// The guess, once the child's corrections have overruled it.
pub fn Face.corrected_guess(self) -> Guess {
  Guess { parts: guesses, head } = guess_parts(@strokes)
  mouth = @chosen_mouth() else guesses.find(:mouth)
  parts = List.filled_by(@strokes.size, i => {
    @strokes[i].correction
      else if guesses[i] == :mouth and mouth != i { :other } else { guesses[i] }
  })

  Guess { parts, head }
}

// The stroke that talks.
pub fn Face.mouth(self) -> Int? {
  claim every i, stroke in @strokes {
    if stroke.correction == :mouth { result == i }
  }

  // It's the one that's shown as the mouth, and there's none only if none is shown.
  claim if result is some(talker) { 0 <= talker < @strokes.size }
  claim every i, part in @parts() { (result == i) == (part == :mouth) }

  // A stroke that the child has called an eye, a brow or something else never talks.
  claim every i, stroke in @strokes {
    if stroke.correction is some(:eye | :brow | :other) { result != i }
  }

  @parts().find(:mouth)
}
