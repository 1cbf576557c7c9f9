// Turns a drawing into a puppet, by working out how each stroke moves when the face talks.
import ./face { Face }
import ./geometry { Bounds, Point, bounds_of, is_ring, points_of }
import ./guess { Guess }
import ./lips { Lips }
import ./opening { Opening, carry, opened, push_chin }
import ./phonetics { Voice, onset_of }
import ./score { Cue, Score }
import ./soundtrack { record }
import ./stroke { Crayon, Part }
import ./synth { samples_per_ms }

pub type Motion = lips | with_lips | with_chin | eyeball | pupil | left_brow | right_brow

pub data Limb { points: List<Point>, crayon: Crayon, part: Part, motion: Motion, is_ring: Bool }

pub fn limbs_of(face: Face) -> List<Limb> {
  claim result.size == face.strokes.size
  claim every i, stroke in face.strokes {
    result[i].points == points_of(stroke.line) and result[i].part == face.parts()[i]
  }

  // The stroke that talks moves as lips, and no other does.
  claim every i, limb in result { (limb.motion == :lips) == (face.mouth() == i) }

  Guess { parts, head } = face.corrected_guess()
  lines = face.strokes.map(stroke => points_of(stroke.line))
  mouth = if parts.find(:mouth) is some(index) { lines[index] } else { [] }
  var eyes = List<Bounds>()
  for i, part in parts {
    if part == :eye { eyes.push(bounds_of(lines[i])) }
  }

  List.filled_by(lines.size, i => Limb {
    points: lines[i],
    crayon: face.strokes[i].crayon,
    part: parts[i],
    motion: motion_of(lines[i], parts[i], mouth, eyes, is_piece_of_head(i, head)),
    is_ring: is_ring(lines[i]),
  })
}

// A short piece of the chin could pass for a lip or a tongue. A whole head is judged by its size
// and its place, as any other stroke is.
fn is_piece_of_head(index: Int, head: [Int]) -> Bool { head.size > 1 and head.has(index) }

fn motion_of(
  points: [Point],
  part: Part,
  mouth: [Point],
  eyes: [Bounds],
  is_head_piece: Bool,
) -> Motion {
  bounds = bounds_of(points)
  match part {
    :mouth => :lips
    :eye if eyes.any(eye => eye.has(bounds.center()) and eye.span() > 1.5 * bounds.span()) => :pupil
    :eye => :eyeball
    :brow if bounds.center().x < bounds_of(mouth).center().x => :left_brow
    :brow => :right_brow
    :other if not is_head_piece and is_attached(points, mouth) => :with_lips
    :other => :with_chin
  }
}

// A tooth lies within the mouth, and a second lip or a tongue has both its ends on it.
fn is_attached(points: [Point], mouth: [Point]) -> Bool {
  (bounds, room) = (bounds_of(points), bounds_of(mouth))
  if mouth.is_empty() or bounds.span() > 1.3 * room.span() { return false }
  ends = [points[0], points[points.size - 1]]
  room.has(bounds.center()) or ends.all(end => mouth.any(point => point.distance_to(end) < 20.0))
}

// Eyes and brows move as wholes, which is left to the style sheet.
pub fn Limb.posed(self, lips: Lips, opening: Opening) -> List<Point> {
  match @motion {
    :lips => {
      (upper, lower) = opened(lips, opening)
      upper + lower
    }
    :with_lips => carry(lips, @points, opening)
    :with_chin => push_chin(lips, @points, opening)
    else => @points
  }
}

pub fn opening_at(score: Score, time: Int) -> Opening? {
  claim result?.shape == score.shape_at(time)

  // The mouth is never shut during a syllable, and is wide open for the middle of its vowel.
  claim if result is some(opening) { 0.2 <= opening.openness <= 1.0 }
  claim every cue in score.cues {
    if cue.start + 120 <= time <= cue.start + cue.syllable.length - 50 {
      result is some(opening) and opening.openness >= 0.99
    }
  }

  cue = score.cues[try score.index_at(time)]
  is_grumpy = score.mood == :complaint and score.is_replying(time)
  Opening { shape: try score.shape_at(time), openness: openness_at(cue, time), is_grumpy }
}

// No sound ever comes from a shut mouth.
pub proof fn is_open_for_every_sound(score: Score, voice: Voice, reply_voice: Voice) {
  claim every i, sample in record(score, voice, reply_voice) {
    if sample != 0 and opening_at(score, i / samples_per_ms) returns shown {
      shown is some(opening) and opening.openness >= 0.2
    }
  }
}

// The lips wait out a consonant, pop open, and ease back before the next syllable. They never quite
// shut while there's sound.
fn openness_at(cue: Cue, time: Int) -> F64 {
  proved require cue.start >= 0 and 0 <= time - cue.start < cue.syllable.length
  claim if 120 <= time - cue.start <= cue.syllable.length - 50 { result >= 0.99 }

  hold = cue.syllable.sound.consonant.map(consonant => onset_of(consonant).hold) else 0.0
  opened = (F64(time - cue.start) - hold + 10.0) / 45.0
  unclosed = F64(cue.end() - time + 20) / 70.0

  // No consonant is held for more than 85 ms, so 120 ms in, the lips have had time to open.
  prove 0.0 <= hold <= 85.0
  prove if time - cue.start >= 120 { 120.0 <= F64(time - cue.start) <= 900.0 }
  prove if time - cue.start >= 120 { opened >= 0.99 }
  prove if cue.end() - time >= 50 { 70.0 <= F64(cue.end() - time + 20) <= 920.0 }
  min(opened, unclosed).clamp(0.2, 1.0)
}
