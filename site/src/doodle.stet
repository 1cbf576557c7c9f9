// Everything that a child has made, which is what's saved and what Undo steps through.
import json { Json }
import ./face { Face }
import ./geometry { Line }
import ./phonetics { Voice }
import ./reply { Mood }

// With no `mood`, the dummy picks whichever is contrary to the line.
pub data Doodle is Json { face: Face, speech: Line, voice: Voice = :kid, mood: Mood? = none }

// What's saved comes back the same, with its corrections and its tone.
pub proof fn is_saved_whole(doodle: Doodle) {
  claim json.try_decode<Doodle>(json.encode(doodle)) == doodle
}
