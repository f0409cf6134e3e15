// Keeps a bad report that's still in the queue from making the good ones look wrong. A report that
// has been accepted is never doubted, however far it strays.
import ./curve { Curve, Form, Sample }
import ./line { Line, rough_radius }

// A difference of more standard errors than this is taken to be real.
pub const tolerance = 3.0

// The ids of waiting reports that stray. One whose length strays is left out of the fit, and one
// whose clock strays counts by its length alone.
pub data Strays { by_length: List<Int> = [], by_clock: List<Int> = [] }

pub fn Strays.among(lines: [Line]) -> Strays {
  if lines.is_empty() { return Strays {} }
  radius = rough_radius(lines)
  by_length = waiting_outliers(lines, :parabola, it => it.square_sample(radius))
  clocked = lines.filter(it => it.has_clock() and not by_length.has(it.id))
  Strays {
    by_length,
    by_clock: waiting_outliers(clocked, :straight, it => it.middle_sample(radius)),
  }
}

pub fn Strays.set_aside(self, lines: [Line]) -> List<Line> {
  lines
    .filter(it => not @by_length.has(it.id))
    .map(it => if @by_clock.has(it.id) { Line { ..it, decision: :offset } } else { it })
}

// Takes away the most surprising line for as long as there's one beyond the tolerance.
fn waiting_outliers(lines: [Line], form: Form, sample_of: fn(Line) -> Sample) -> List<Int> {
  var rest: List<Line> = lines, outliers = List<Int>()

  // With only one line to spare, a clash shows but can't be pinned on any of them.
  while rest.size >= form.unknowns + 2 {
    curve = Curve.through(rest.map(it => sample_of(it)), form) else break
    worst = rest.max_by(it => curve.surprise(sample_of(it))) else break
    if curve.surprise(sample_of(worst)) <= tolerance { break }
    if worst.decision is :waiting { outliers.push(worst.id) }
    rest.retain(it => it.id != worst.id)
  }

  outliers
}
