// Everything that a child has made, which is what's saved and what Undo steps through.
import json { Json }
import ./face { Face }
import ./geometry { Line }
import ./phonetics { Voice }

pub data Doodle is Json { face: Face, speech: Line, voice: Voice = :kid }
