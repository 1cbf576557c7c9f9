import ./helpers/drawings { eyes_and_brows, face_of, round_head }
import ./samples
import ./shapes { zigzag }
import ./syllable { Sound, Syllable, Tune }

test "each stroke of a face moves in its own way" {
  var face = samples.faces[0]
  face.add(zigzag([(205, 385), (398, 378)]), :red)
  motions = limbs_of(face).map(limb => limb.motion.name)
  expect motions[3..].join(" ")
    == "with_chin eyeball eyeball pupil pupil left_brow right_brow with_chin lips with_lips"
}

test "a head in one stroke can move with a mouth that's as big, but a head's pieces never do" {
  var face = face_of([round_head] + eyes_and_brows + [zigzag([(90, 110), (510, 490)])])
  face.correct(7, :mouth)
  expect limbs_of(face)[0].motion == :with_lips
  face.snip(0, none)
  expect limbs_of(face)[..2].map(limb => limb.motion) == [:with_chin, :with_chin]
}

test "the lips stay close for a consonant, and are wide open for its vowel" {
  tune = Tune { first: 0, middle: 0, last: 0 }
  syllable = Syllable { sound: Sound { consonant: :m, vowel: :ah }, tune, length: 300 }
  cue = Cue { start: 1000, syllable }
  expect [1000, 1070, 1120, 1250, 1299].map(time => openness_at(cue, time))
    == [0.2, 0.2, 1.0, 1.0, 0.3]
}

test "the mouth turns down only for a complaint, and not for the line before it" {
  tune = Tune { first: 0, middle: 0, last: 0 }
  said = [Syllable { sound: Sound { vowel: :ee }, tune, length: 300 }]
  expect opening_at(Score(said, :complaint), 200)?.is_grumpy == false
  expect opening_at(Score(said, :complaint), 1200)?.is_grumpy == true
  expect opening_at(Score(said, :question), 1200)?.is_grumpy == false
}
