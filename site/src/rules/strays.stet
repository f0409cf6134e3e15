// Keeps a bad report that's still in the queue from making the good ones look wrong. A report that
// has been accepted is never doubted, however far it strays.
import ./chord { km }
import ./curve { Form, Sample, surprises }
import ./fit { bump_radius, fit_lines }
import ./line { Line, are_in_order, longest_half }

// A difference of more standard errors than this is taken to be real.
pub const tolerance = 3.0

// The ids of waiting reports that stray. One whose length strays is left out of the fit, and one
// whose clock strays counts by its length alone.
pub data Strays { by_length: List<Int> = [], by_clock: List<Int> = [] }

pub spec fn Strays.has(self, id: Int) -> Bool { @by_length.has(id) or @by_clock.has(id) }

pub fn Strays.among(lines: [Line]) -> Strays {
  claim every id in result.by_length { is_waiting(id, lines) }
  claim every id in result.by_clock { is_waiting(id, lines) }

  far = far_outliers(lines)
  waiting = lines.filter(it => far.has(it.id) and it.decision is :waiting).map(it => it.id)
  rest = strays_together(lines.filter(it => not far.has(it.id)))
  Strays { ..rest, by_length: waiting + rest.by_length }
}

// A fit bends to meet a line on a far-off track, which can leave a good line looking worse than
// that one does. So a line that's over twice the longest line from the median track is judged
// first, by the outline that the nearer ones give.
fn far_outliers(lines: [Line]) -> List<Int> {
  median = lines.map(it => it.track).sorted().get(lines.size / 2) else return []
  reach = 4.0 * longest_half(lines)
  far = lines.filter(it => km(it.track - median).abs() > reach)
  near = lines.filter(it => km(it.track - median).abs() <= reach)

  // The near ones need a line to spare, or one of them could be the one that's wrong.
  if far.is_empty() or near.size <= Form.parabola.unknowns { return [] }
  :fitted(found) = fit_lines(strays_together(near).set_aside(near)) else return []
  outliers = far.filter(it => found.squares.sigmas_from(it.square_sample(found.radius)) > tolerance)
  outliers.map(it => it.id)
}

// Each of these lines is judged by all the others.
fn strays_together(lines: [Line]) -> Strays {
  claim every id in result.by_length { is_waiting(id, lines) }
  claim every id in result.by_clock { is_waiting(id, lines) }

  // A wild line can stretch the outline until its bumps would excuse anything. So the bumps are
  // sized without the lines that stray even from a ball that's as wide as the longest line.
  tame = strays_by(lines, longest_half).set_aside(lines)
  if tame.is_empty() { return Strays {} }
  radius = bump_radius(tame)
  strays_by(lines, _ => radius)
}

// `radius_of` sizes the bumps, given the lines that are left.
fn strays_by(lines: [Line], radius_of: fn([Line]) -> F64) -> Strays {
  claim every id in result.by_length { is_waiting(id, lines) }
  claim every id in result.by_clock { is_waiting(id, lines) }

  by_length = waiting_outliers(lines, :parabola, radius_of)
  clocked = lines.filter(it => it.has_clock() and not by_length.has(it.id))
  Strays { by_length, by_clock: waiting_outliers(clocked, :straight, radius_of) }
}

spec fn is_waiting(id: Int, lines: [Line]) -> Bool {
  any line in lines { line.id == id and line.decision == :waiting }
}

pub fn Strays.set_aside(self, lines: [Line]) -> List<Line> {
  claim every kept in result {
    any line in lines { @keeps(line, kept) }
  }

  claim every line in lines {
    @by_length.has(line.id) or any kept in result { @keeps(line, kept) }
  }

  claim if are_in_order(lines) { are_in_order(result) }

  lines
    .filter(it => not @by_length.has(it.id))
    .map(it => if @by_clock.has(it.id) { Line { ..it, decision: :offset } } else { it })
}

spec fn Strays.keeps(self, line: Line, kept: Line) -> Bool {
  not @by_length.has(line.id)
    and identical(kept, Line { ..line, decision: kept.decision })
    and kept.decision == if @by_clock.has(line.id) { :offset } else { line.decision }
}

// Takes away the most surprising line for as long as there's one beyond the tolerance.
fn waiting_outliers(lines: [Line], form: Form, radius_of: fn([Line]) -> F64) -> List<Int> {
  claim every id in result { is_waiting(id, lines) }

  var rest: List<Line> = lines, outliers = List<Int>()

  // With only one line to spare, a clash shows but can't be pinned on any of them.
  while rest.size >= form.unknowns + 2 {
    invariant every line in rest {
      any given in lines { identical(given, line) }
    }

    radius = radius_of(rest)
    found = surprises(rest.map(it => sample_of(it, form, radius)), form) else break
    at = List.filled_by(rest.size, it => it).max_by(it => found[it]) else break
    if found[at] <= tolerance { break }
    worst = copy rest[at]
    if worst.decision is :waiting { outliers.push(worst.id) }
    rest.retain(it => it.id != worst.id)
  }

  outliers
}

// Lengths follow the parabola, and middles the straight line.
fn sample_of(line: Line, form: Form, radius: F64) -> Sample {
  if form is :parabola { line.square_sample(radius) } else { line.middle_sample(radius) }
}
