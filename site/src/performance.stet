// How the face performs its line.
import ./reply { Mood, contrary_mood }
import ./score { Score }
import ./studio

// With none, the dummy picks whichever mood is contrary to the line.
pub var chosen_mood: Mood? = none

pub live score = Score(studio.said, @chosen_mood else contrary_mood(studio.said))

pub fn choose_mood(mood: Mood?) { @chosen_mood = mood }
