// One mark of a crayon on the face's paper.
import ./geometry { Line }

pub table Crayon | color: Literal {
  black          | "#2f2a3d"
  red            | "#e5383b"
  orange         | "#f5891f"
  green          | "#2a9d54"
  blue           | "#2878d8"
  purple         | "#8e4ad1"
  pink           | "#f266a5"
}

pub type Part = mouth | eye | brow | other

// `correction` is what the child has said that it is. That's kept on the stroke itself, so it can't
// slip to another when the drawing changes.
pub data Stroke { line: Line, crayon: Crayon = :black, correction: Part? = none }
