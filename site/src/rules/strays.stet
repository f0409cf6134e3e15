// Finds the strays: waiting lines that are further from the rest than chance allows. A review sets
// them aside, so that a bad report that's still in the queue can't make the good ones look wrong.
// An accepted line is never set aside, however far it strays.
import ./chord { km }
import ./curve { Form, Sample, surprises }
import ./fit { bump_radius, fit_lines }
import ./gap { tolerance }
import ./line { Line, are_in_order, longest_km }

// The ids of waiting reports that stray. One whose length strays is left out of the fit, and one
// whose clock strays counts by its length alone.
pub data Strays { by_length: List<Int> = [], by_clock: List<Int> = [] }

pub spec fn Strays.has(self, id: Int) -> Bool { @by_length.has(id) or @by_clock.has(id) }

pub fn Strays.set_aside(self, lines: [Line]) -> List<Line> {
  claim every kept in result {
    any line in lines { @keeps(line, kept) }
  }

  claim every line in lines {
    @by_length.has(line.id) or any kept in result { @keeps(line, kept) }
  }

  claim if are_in_order(lines) { are_in_order(result) }

  lines
    .filter(it => not @by_length.has(it.id))
    .map(it => if @by_clock.has(it.id) { Line { ..it, decision: :offset } } else { it })
}

spec fn Strays.keeps(self, line: Line, kept: Line) -> Bool {
  not @by_length.has(line.id)
    and identical(kept, Line { ..line, decision: kept.decision })
    and kept.decision == if @by_clock.has(line.id) { :offset } else { line.decision }
}

// A fit bends to meet a line on a distant track, which can leave a good line looking worse than
// that one does. So those are judged first, and the lines that are left are then judged by each
// other.
pub fn Strays.among(lines: [Line]) -> Strays {
  claim every id in result.by_length { is_waiting(id, lines) }
  claim every id in result.by_clock { is_waiting(id, lines) }

  ruled_out = ruled_out_by_nearby_lines(lines)
  waiting = lines.filter(it => ruled_out.has(it.id) and it.decision is :waiting).map(it => it.id)
  rest = strays_from_each_other(lines.filter(it => not ruled_out.has(it.id)))
  Strays { ..rest, by_length: waiting + rest.by_length }
}

spec fn is_waiting(id: Int, lines: [Line]) -> Bool {
  any line in lines { line.id == id and line.decision == :waiting }
}

// The ids of the lines on distant tracks, waiting or not, whose lengths don't suit the outline that
// the nearby lines give. A track is distant if it's over twice the longest line from the median
// one.
fn ruled_out_by_nearby_lines(lines: [Line]) -> List<Int> {
  median = lines.map(it => it.track).sorted().get(lines.size / 2) else return []
  reach = 2.0 * longest_km(lines)
  distant = lines.filter(it => km(it.track - median).abs() > reach)
  nearby = lines.filter(it => km(it.track - median).abs() <= reach)

  // The nearby ones need a line to spare, or one of them could be the one that's wrong.
  if distant.is_empty() or nearby.size <= Form.parabola.unknowns { return [] }
  :fitted(found) = fit_lines(strays_from_each_other(nearby).set_aside(nearby)) else return []
  distant
    .filter(it => found.squares.sigmas_from(it.square_sample(found.radius)) > tolerance)
    .map(it => it.id)
}

// How far a line may be from the others depends on the edge's bumps, which are a share of a radius.
// That's either half of the longest line that's still being judged, or one that's given.
type Bumps = by_longest_line | by_radius(F64)

// A stray can stretch the outline until its bumps would excuse anything. So a first search, whose
// bumps need no outline, chooses the lines that size the bumps for the second.
fn strays_from_each_other(lines: [Line]) -> Strays {
  claim every id in result.by_length { is_waiting(id, lines) }
  claim every id in result.by_clock { is_waiting(id, lines) }

  plausible = search_lengths_then_clocks(lines, :by_longest_line).set_aside(lines)
  if plausible.is_empty() { return Strays {} }
  search_lengths_then_clocks(lines, :by_radius(bump_radius(plausible)))
}

// Lengths follow a parabola, and the middles of lines with trusted clocks follow a straight line.
fn search_lengths_then_clocks(lines: [Line], bumps: Bumps) -> Strays {
  claim every id in result.by_length { is_waiting(id, lines) }
  claim every id in result.by_clock { is_waiting(id, lines) }

  by_length = search_worst_first(lines, :parabola, bumps)
  clocked = lines.filter(it => it.has_clock() and not by_length.has(it.id))
  Strays { by_length, by_clock: search_worst_first(clocked, :straight, bumps) }
}

// Takes away the line that's furthest from a curve through the rest, for as long as there's one
// beyond the tolerance. Returns the ids of those that were waiting.
fn search_worst_first(lines: [Line], form: Form, bumps: Bumps) -> List<Int> {
  claim every id in result { is_waiting(id, lines) }

  var rest: List<Line> = lines, strays = List<Int>()

  // With only one line to spare, a clash shows but can't be pinned on any of them.
  while rest.size >= form.unknowns + 2 {
    invariant every line in rest {
      any given in lines { identical(given, line) }
    }

    radius = if bumps is :by_radius(given) { given } else { longest_km(rest) / 2.0 }
    found = surprises(rest.map(it => sample_of(it, form, radius)), form) else break
    at = List.filled_by(rest.size, it => it).max_by(it => found[it]) else break
    if found[at] <= tolerance { break }
    worst = copy rest[at]
    if worst.decision is :waiting { strays.push(worst.id) }
    rest.retain(it => it.id != worst.id)
  }

  strays
}

fn sample_of(line: Line, form: Form, radius: F64) -> Sample {
  if form is :parabola { line.square_sample(radius) } else { line.middle_sample(radius) }
}
