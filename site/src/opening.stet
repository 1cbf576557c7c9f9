// Moves a mouth's lips into a vowel's shape, and the strokes around them too. The lips keep some of
// the curve that the child gave them.
import ./geometry { Point }
import ./lips { Lips, narrowest, widest }
import ./syllable { MouthShape }

// `openness` runs from 0, when the lips are formed but together, to 1. A grumpy mouth turns its
// corners down.
pub data Opening { shape: MouthShape, openness: F64, is_grumpy: Bool = false }

// `width` and `gap` are shares of the drawn mouth's width. `curve` is how much of the drawn curve
// is kept, and `taper` runs from 0.5 for round corners to 1 for pointed ones.
pub data Form { width: F64, gap: F64, curve: F64, taper: F64 }

pub table form_of(shape: MouthShape) -> Form {
  :gape   => Form { width: 0.85, gap: 0.62, curve: 0.55, taper: 0.5 }
  :round  => Form { width: 0.52, gap: 0.54, curve: 0.15, taper: 0.5 }
  :grin   => Form { width: 1.15, gap: 0.22, curve: 0.9, taper: 0.8 }
  :pucker => Form { width: 0.28, gap: 0.27, curve: 0.08, taper: 0.5 }
  :ajar   => Form { width: 0.95, gap: 0.38, curve: 0.6, taper: 0.75 }
}

// The lower lip does most of the moving, as a jaw does.
const lower_share = 0.68

// The upper lip, and the lower one going back the other way.
pub fn opened(lips: Lips, opening: Opening) -> (List<Point>, List<Point>) {
  (
    moved(lips, lips.upper, opening, lower_share - 1.0),
    moved(lips, lips.lower, opening, lower_share),
  )
}

// Moves a stroke that's attached to the mouth, such as a tooth or a second lip, with the nearer
// lip.
pub fn carry(lips: Lips, points: [Point], opening: Opening) -> List<Point> {
  is_low = depth_of(points, lips.axis) > lips.axis.across(lips.center)
  moved(lips, points, opening, if is_low { lower_share } else { lower_share - 1.0 })
}

fn depth_of(points: [Point], axis: Point) -> F64 {
  points.sum(point => axis.across(point)) / F64(points.size)
}

fn moved(lips: Lips, points: [Point], opening: Opening, share: F64) -> List<Point> {
  form = form_of(opening.shape)
  down = Point { x: -lips.axis.y, y: lips.axis.x }
  reach = form.width * max(lips.half_width, narrowest / 2.0)
  shift = share * gap(lips, opening)
  droop = if opening.is_grumpy { 0.6 * min(reach, widest / 2.0) } else { 0.0 }
  points.map(point => {
    place = (point - lips.center).along(lips.axis) / lips.half_width
    bulge = max(1.0 - place * place, 0.0).pow(form.taper)
    depth = lips.relief * form.curve * (point - lips.center).along(down) + shift * bulge
    sag = droop * (min(place * place, 1.0) - 0.3)
    lips.center + lips.axis * (place * reach) + down * (depth + sag)
  })
}

// Stretches whatever is below the mouth, so that the chin drops to make room.
pub fn push_chin(lips: Lips, points: [Point], opening: Opening) -> List<Point> {
  drop = 0.3 * gap(lips, opening) * lips.axis.x
  points.map(point => {
    below = ((point.y - lips.center.y) / 100.0).clamp(0.0, 1.0)
    aside = (point.x - lips.center.x) / 170.0
    Point { x: point.x, y: point.y + drop * below / (1.0 + aside * aside) }
  })
}

fn gap(lips: Lips, opening: Opening) -> F64 {
  form_of(opening.shape).gap * opening.openness * (2.0 * lips.half_width).clamp(narrowest, widest)
}
