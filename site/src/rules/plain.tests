// A slow, plain model of the fit, to compare the real one with. It starts from the reports, solves
// the normal equations, and finds a stray by leaving each line out in turn. It calls none of the
// code that it checks, and has to stay that way.
import ./report { Report }

// A report's line, in kilometers.
pub data Cut {
  id: Int,
  y: F64,
  length: F64,
  middle: F64,
  margin: F64,
  has_clock: Bool,
  is_waiting: Bool,
}

pub fn cut_of(report: Report, speed: Int) -> Cut? {
  :blink(timing) = report.seen.sighting else return none
  var late = timing.vanished - timing.predicted
  if report.decision is :accepted(correction) { late += correction }
  while late >= 43_200_000 { late -= 86_400_000 }
  while late < -43_200_000 { late += 86_400_000 }
  km_per_ms = F64(speed) / 1e6
  Cut {
    id: report.id,
    y: F64(report.seen.track) / 1000.0,
    length: F64(timing.duration) * km_per_ms,
    middle: (F64(late) + F64(timing.duration) / 2.0) * km_per_ms,
    margin: F64(timing.margin) * km_per_ms,
    has_clock: report.decision != :offset,
    is_waiting: report.decision == :waiting,
  }
}

// The larger of the guess from the median line, and half the mean diameter that it leads to.
fn radius_of(cuts: [Cut]) -> F64 {
  guess = cuts.sorted_by(it => it.length)[cuts.size / 2].length / 2.0 / 0.866
  if shape_with(cuts, guess) is some(first) { max(guess, first.diameter() / 2.0) } else { guess }
}

fn longest_of(cuts: [Cut]) -> F64 { cuts.sorted_by(it => it.length)[cuts.size - 1].length }

// Each end is off by its timing error, and by a bump of 4% of the radius.
pub fn Cut.square_error(self, half: F64, radius: F64) -> F64 {
  2.0.sqrt() * (max(half, @margin) * @margin).hypot(0.04 * radius * radius)
}

pub fn Cut.middle_error(self, radius: F64) -> F64 {
  @margin.hypot(0.04 * radius / (@length / 2.0 / radius).clamp(0.2, 1.0)) / 2.0.sqrt()
}

data Reading { cut: Cut, value: F64, error: F64 }

fn squares_of(cuts: [Cut], radius: F64) -> List<Reading> {
  cuts.map(cut => {
    half = cut.length / 2.0
    Reading { cut, value: half * half, error: cut.square_error(half, radius) }
  })
}

fn middles_of(cuts: [Cut], radius: F64) -> List<Reading> {
  clocked = cuts.filter(it => it.has_clock)
  clocked.map(cut => Reading { cut, value: cut.middle, error: cut.middle_error(radius) })
}

// `terms` are the factors of 1, y and perhaps y².
pub data Polynomial { terms: List<F64>, covariance: List<List<F64>>, scatter: F64 = 1.0 }

pub fn Polynomial.at(self, y: F64) -> F64 {
  var total = 0.0
  for power, term in @terms { total += term * y.pow(F64(power)) }
  total
}

pub fn Polynomial.error_at(self, y: F64) -> F64 {
  var variance = 0.0
  for i, row in @covariance {
    for j, cell in row { variance += cell * y.pow(F64(i + j)) }
  }

  @scatter * variance.sqrt()
}

fn regress(readings: [Reading], size: Int) -> Polynomial {
  normal = List.filled_by(size, i => List.filled_by(size, j => {
    readings.sum(it => it.cut.y.pow(F64(i + j)) / (it.error * it.error))
  }))

  covariance = inverse(normal)
  var terms = List.filled(size, 0.0)
  for j in 0..size {
    moment = readings.sum(it => it.value * it.cut.y.pow(F64(j)) / (it.error * it.error))
    for i in 0..size { terms[i] += covariance[i][j] * moment }
  }

  best = Polynomial { terms, covariance }
  if readings.size == size { return best }
  misfit = readings.sum(it => ((it.value - best.at(it.cut.y)) / it.error).powi(2))
  Polynomial { ..best, scatter: max(1.0, (misfit / F64(readings.size - size)).sqrt()) }
}

// Gauss-Jordan elimination, which needs no pivots for normal equations.
fn inverse(take matrix: List<List<F64>>) -> List<List<F64>> {
  size = matrix.size
  var rows = List.filled_by(size, i => {
    matrix[i] + List.filled_by(size, j => if i == j { 1.0 } else { 0.0 })
  })

  for i in 0..size {
    unit = rows[i].map(it => it / rows[i][i])
    rows = rows.map(row => List.filled_by(2 * size, j => row[j] - row[i] * unit[j]))
    rows[i] = unit
  }

  rows.map(row => List.filled_by(size, j => row[size + j]))
}

// The ids of the waiting lines whose lengths stray, and of those whose clocks do.
pub fn strays_of(cuts: [Cut]) -> (List<Int>, List<Int>) {
  if cuts.is_empty() { return ([], []) }
  distant = distant_strays(cuts)
  (by_length, by_clock) = joint_strays(cuts.filter(it => not distant.has(it)))
  (distant.filter(it => it.is_waiting).map(it => it.id) + by_length, by_clock)
}

// The lines that are over two longest lines from the median track, and stray from four or more that
// aren't.
fn distant_strays(cuts: [Cut]) -> List<Cut> {
  median = cuts.sorted_by(it => it.y)[cuts.size / 2].y
  near = cuts.filter(it => (it.y - median).abs() <= 2.0 * longest_of(cuts))
  if near.size < 4 or near.size == cuts.size { return [] }
  (by_length, by_clock) = joint_strays(near)
  kept = near.filter(it => not by_length.has(it.id))
  shape = shape_of(kept.map(it => Cut {
    ..it,
    has_clock: it.has_clock and not by_clock.has(it.id),
  })) else return []

  cuts.filter(cut => {
    half = cut.length / 2.0
    error = cut.square_error(half, shape.radius).hypot(shape.squares.error_at(cut.y))
    not near.has(cut) and (half * half - shape.squares.at(cut.y)).abs() > 3.0 * error
  })
}

fn joint_strays(cuts: [Cut]) -> (List<Int>, List<Int>) {
  (by_length, by_clock) = strays_with(cuts, none)
  plausible = cuts.filter(it => not by_length.has(it.id))
  radius = radius_of(plausible.map(it => Cut {
    ..it,
    has_clock: it.has_clock and not by_clock.has(it.id),
  }))

  strays_with(cuts, radius)
}

// With no radius, it's half the longest line that's left.
fn strays_with(cuts: [Cut], radius: F64?) -> (List<Int>, List<Int>) {
  by_length = stray_ids(cuts, 3, radius)
  (by_length, stray_ids(cuts.filter(it => it.has_clock and not by_length.has(it.id)), 2, radius))
}

fn stray_ids(cuts: [Cut], size: Int, given: F64?) -> List<Int> {
  if cuts.size < size + 2 { return [] }
  radius = given else (longest_of(cuts) / 2.0)
  readings = if size == 3 { squares_of(cuts, radius) } else { middles_of(cuts, radius) }
  worst = readings.max_by(it => surprise(it, readings, size)) else return []
  if surprise(worst, readings, size) <= 3.0 { return [] }
  rest = stray_ids(cuts.filter(it => it.id != worst.cut.id), size, given)
  if worst.cut.is_waiting { [worst.cut.id] + rest } else { rest }
}

fn surprise(reading: Reading, all: [Reading], size: Int) -> F64 {
  rest = Polynomial { ..regress(all.filter(it => it.cut.id != reading.cut.id), size), scatter: 1.0 }
  y = reading.cut.y
  (reading.value - rest.at(y)).abs() / reading.error.hypot(rest.error_at(y))
}

// Its edges are rounded to the meter, as the page's are.
pub data Shape { south: F64, north: F64, squares: Polynomial, middles: Polynomial, radius: F64 }

// No two of the lines may be on one track.
pub fn shape_of(cuts: [Cut]) -> Shape? {
  if cuts.is_empty() { none } else { shape_with(cuts, radius_of(cuts)) }
}

fn shape_with(cuts: [Cut], radius: F64) -> Shape? {
  if cuts.size < 3 or cuts.count(it => it.has_clock) < 2 { return none }
  squares = regress(squares_of(cuts, radius), 3)
  (c, b, a) = (squares.terms[0], squares.terms[1], squares.terms[2])
  if a >= 0.0 or b * b <= 4.0 * a * c { return none }
  root = (b * b - 4.0 * a * c).sqrt()
  shape = Shape {
    south: ((-b + root) / (2.0 * a)).round_to(3),
    north: ((-b - root) / (2.0 * a)).round_to(3),
    squares,
    middles: regress(middles_of(cuts, radius), 2),
    radius,
  }

  (long, short) = shape.axes()
  is_too_wide = 2.0 * shape.half_width() > 10.0 * longest_of(cuts) / 0.866
  if long > 10.0 * short or is_too_wide { none } else { shape }
}

fn Shape.half_width(self) -> F64 { @squares.at((@south + @north) / 2.0).sqrt() }

pub fn Shape.length_at(self, y: F64) -> F64 {
  from_center = (2.0 * y - @south - @north) / (@north - @south)
  2.0 * @half_width() * max(0.0, 1.0 - from_center * from_center).sqrt()
}

// These are twice the singular values of the shear that makes it from a circle of radius 1.
pub fn Shape.axes(self) -> (F64, F64) {
  (width, height) = (@half_width(), (@north - @south) / 2.0)
  sum = width.powi(2) + height.powi(2) + (@middles.terms[1] * height).powi(2)
  gap = (sum.powi(2) - 4.0 * (width * height).powi(2)).sqrt()
  ((2.0 * (sum + gap)).sqrt(), (2.0 * (sum - gap)).sqrt())
}

pub fn Shape.diameter(self) -> F64 { (@axes().0 * @axes().1).sqrt() }
