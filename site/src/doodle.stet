// One face with one line, which is all that earlier versions of the page saved.
import json { Json }
import ./face { Face }
import ./geometry { Line }
import ./phonetics { Voice }
import ./reply { Mood }

pub data Doodle { face: Face, speech: Line, voice: Voice = :kid, mood: Mood? = none }
pub Doodle is Json
