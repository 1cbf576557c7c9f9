import ./helpers/drawings { argument, monologue }
import ./synth { sing }

// Each syllable, with the voice that's found in the soundtrack and the seats whose mouths are open.
fn witness(play: Play, position: Int) -> Text {
  scene = Scene(play, position)
  sound = scene.soundtrack()
  scene.score.cues
    .map(cue => {
      part = sound[24 * cue.start..24 * cue.end()]
      voice =
        Voice.all.first_where(it => sing(cue.syllable, it) == part) else panic("nobody said it")
      open = [0, 1].filter(seat => scene.opening_of(seat, cue.start) is not none)
      "{voice.title} {cue.syllable.sound.spelling()} {open.map(seat => "{seat}").join("&")}"
    })
    .join(", ")
}

test "a line's face says it, and the other answers in its own voice" {
  expect witness(argument(), 0) == "Kid ah 0, Kid tah 0, Giant ah 1, Giant tah 1"
  expect witness(argument(), 1) == "Giant ah 1, Giant bah 1, Kid ah 0, Kid bah 0"
  expect witness(argument(), 2) == "Kid ah 0, Giant ah 1"
}

test "a lone face answers itself" {
  expect witness(monologue(), 1) == "Kid ah 0, Kid bah 0, Kid ah 0, Kid bah 0"
}

test "each line has its own tone" {
  expect [0, 1, 2].map(at => Scene(argument(), at).score.mood.mark).join("") == "?!!"
}
