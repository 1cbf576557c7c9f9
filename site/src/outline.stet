// Puts together strokes that go round something between them, as the pieces of a snipped head do.
import ./geometry { Line, Point, degrees_turned, length_of, points_of }
import ./snip { half_gap, shortest_piece }
import ./stroke { Stroke }

const most_snips = 3
const most_pieces = most_snips + 1

// One snip's gap, and 2 for rounding its ends to whole dots.
const snip_gap = 2.0 * half_gap + 2.0

// All that the snips can take: their gaps, any scrap between two that's too short to keep, and 5
// for rounding.
const most_snipped = F64(most_snips) * 2.0 * half_gap + F64(most_snips - 1) * shortest_piece + 5.0

// `pieces` has the strokes' positions, and `points` goes along all of them in turn.
pub data Outline { pieces: List<Int>, points: List<Point> }

// Strokes that may once have been one: they follow each other, in one crayon, and each begins near
// the end of the last. `ink` and `gaps` are lengths. `swept` is twice the area that it sweeps out,
// as seen from the paper's corner.
data Run { from: Int, to: Int, start: Point, end: Point, ink: F64, gaps: F64, swept: F64 }

// One run, or two that are its halves. `looseness` is the size of its gaps for the area inside it.
data Circuit { run: Run, other_half: Run? = none, turns_back: Bool = false, looseness: F64 }

// The outlines that have more than one piece. The tightest circuits get their strokes first, so a
// head doesn't take in an ear or a hair that begins where it ends.
pub fn outlines_of(strokes: [Stroke]) -> List<Outline> {
  runs = runs_of(strokes)
  open = runs.filter(run => not run.is_closed())
  circuits = runs.map(run => Circuit { run, looseness: run.looseness() })
    + open.filter_map(run => run.with_other_half(open))
  var outlines = List<Outline>(), taken = Set<Int>()
  for tightest in circuits.sorted_by(it => it.looseness) {
    pieces = tightest.run.pieces() + (tightest.other_half?.pieces() else [])
    if pieces.any(i => taken.has(i)) { continue }
    for i in pieces { taken.add(i) }
    if pieces.size > 1 {
      outlines.push(Outline { pieces, points: tightest.points(strokes) })
    }
  }

  outlines
}

fn runs_of(strokes: [Stroke]) -> List<Run> {
  singles = List.filled_by(strokes.size, i => run_of(i, points_of(strokes[i].line)))
  var runs = List<Run>()
  for single in singles {
    var run = single, is_cut = true
    runs.push(run)
    for next in singles[single.to..min(single.from + most_pieces, singles.size)] {
      run = run.followed_by(next)
      if run.gaps > most_snipped or strokes[next.from].crayon != strokes[run.from].crayon { break }

      // Unless the strokes close a ring, a gap may just be the pen's way from one feature to the
      // next.
      is_cut = is_cut and looks_snipped(strokes[next.from - 1].line, strokes[next.from].line)
      if (is_cut and run.gaps < run.ink / 2.0) or run.is_closed() { runs.push(run) }
    }
  }

  runs
}

// The gap between them is one snip wide, or else the line goes straight on across it.
fn looks_snipped(before: Line, after: Line) -> Bool {
  (end, start) = (before[before.size - 1].point(), after[0].point())
  (behind, ahead) = (before[max(before.size - 3, 0)].point(), after[min(2, after.size - 1)].point())
  end.distance_to(start) <= snip_gap
    or max(degrees_turned(behind, end, start), degrees_turned(end, start, ahead)) < 45.0
}

fn run_of(index: Int, points: [Point]) -> Run {
  var swept = 0.0
  for i in 1..points.size { swept += points[i - 1].across(points[i]) }
  (start, end) = (points[0], points[points.size - 1])
  Run { from: index, to: index + 1, start, end, ink: length_of(points), gaps: 0.0, swept }
}

fn Run.followed_by(self, next: Run) -> Run {
  Run {
    ..self,
    to: next.to,
    end: next.end,
    ink: @ink + next.ink,
    gaps: @gaps + @end.distance_to(next.start) + next.gaps,
    swept: @swept + @end.across(next.start) + next.swept,
  }
}

fn Run.reversed(self) -> Run { Run { ..self, start: @end, end: @start, swept: -@swept } }
fn Run.pieces(self) -> List<Int> { List.filled_by(@to - @from, i => @from + i) }
fn Run.all_gaps(self) -> F64 { @gaps + @end.distance_to(@start) }
fn Run.is_closed(self) -> Bool { @all_gaps() < @ink / 4.0 }

// Its sign tells which way round it goes.
fn Run.area(self) -> F64 { (@swept + @end.across(@start)) / 2.0 }
fn Run.looseness(self) -> F64 { @all_gaps() / max(@area().abs(), 1.0) }

fn Run.with_other_half(self, runs: [Run]) -> Circuit? {
  later = runs[runs.partition_point(it => it.from < @to)..]
  later.filter_map(it => @joined_to(it)).min_by(it => it.looseness)
}

fn Run.joined_to(self, other: Run) -> Circuit? {
  turns_back = @end.distance_to(other.end) < @end.distance_to(other.start)
  half = if turns_back { other.reversed() } else { other }
  if max(@end.distance_to(half.start), half.end.distance_to(@start)) > most_snipped { return none }

  whole = @followed_by(half)
  if not (whole.is_closed() and @is_half_of(whole) and half.is_half_of(whole)) { return none }
  Circuit { run: self, other_half: other, turns_back, looseness: whole.looseness() }
}

// It holds a fair share of the inside, which an ear or a smile doesn't.
fn Run.is_half_of(self, whole: Run) -> Bool {
  @area() * whole.area() > whole.area() * whole.area() / 8.0
}

fn Circuit.points(self, strokes: [Stroke]) -> List<Point> {
  rest = @other_half.map(half => half.points(strokes)) else []
  @run.points(strokes) + (if @turns_back { rest.reversed() } else { rest })
}

fn Run.points(self, strokes: [Stroke]) -> List<Point> {
  strokes[@from..@to].flat_map(stroke => points_of(stroke.line))
}
