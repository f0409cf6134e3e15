import random
import ./ball { bumpy_edge }
import ./chord { Chord }
import ./report { Decision, Track }

fn line(y: F64, start: F64, end: F64, decision: Decision = :accepted(0)) -> Line {
  chord = Chord { start: (start * 1e6).to_int_clamped(), end: (end * 1e6).to_int_clamped() }
  track: Track = (y * 1000.0).round().to_int_clamped()
  Line { id: 0, track, chord, margin: 0.1, decision }
}

// This cuts the usual form of an ellipse by the quadratic formula, and shares nothing with the fit.
fn cut(long: F64, short: F64, degrees: F64, y: F64) -> (F64, F64) {
  (sin, cos) = (degrees.to_radians().sin(), degrees.to_radians().cos())
  (p, q) = (4.0 / long.powi(2), 4.0 / short.powi(2))
  a = p * cos * cos + q * sin * sin
  b = 2.0 * y * sin * cos * (p - q)
  c = y * y * (p * sin * sin + q * cos * cos) - 1.0
  root = (b * b - 4.0 * a * c).sqrt()
  ((-b - root) / (2.0 * a), (-b + root) / (2.0 * a))
}

fn fitted(lines: [Line]) -> Fit {
  :fitted(found) = fit_lines(lines) else panic("there should be an outline")
  found
}

type Axis = Int where 40 <= it <= 100
type Excess = Int where 5 <= it <= 100
type Degrees = Int where -89 <= it <= 89

test "exact lines give back their ellipse" (
  short: Axis,
  excess: Excess,
  tilt: Degrees,
  x: i8,
  y: i8,
) {
  long = F64(short + excess)
  lines = [-18.0, -5.0, 7.0, 16.0].map(north => {
    (start, end) = cut(long, F64(short), F64(tilt), north)
    line(F64(y) + north, F64(x) + start, F64(x) + end)
  })

  outline = fitted(lines).outline
  expect outline.long_axis().is_near(long, 0.01) and outline.short_axis().is_near(F64(short), 0.01)
  expect outline.diameter().is_near((long * F64(short)).sqrt(), 0.01)
  expect outline.tilt().is_near(F64(tilt), 0.05)
  expect outline.center().x.is_near(F64(x), 0.01) and outline.center().y.is_near(F64(y), 0.01)
  for given in lines {
    expect outline.length_at(given.track).is_near(given.chord.length_km(), 0.01)
    expect outline.middle_at(given.track).is_near(given.chord.middle_km(), 0.01)
  }
}

test "two lines give no outline, and nor do three on two tracks" {
  expect fit_lines([]) is :lacking(:too_few_lines)
  two: List<Line> = [line(0.0, -50.0, 50.0), line(30.0, -40.0, 40.0)]
  expect fit_lines(two) is :lacking(:too_few_lines)
  expect fit_lines(two + [line(30.0, -41.0, 41.0)]) is :lacking(:too_few_lines)
}

test "an offset line counts by its length, wherever it lies" (slide: i16) {
  adrift = line(-40.0, F64(slide) - 30.0, F64(slide) + 30.0, decision: :offset)
  outline = fitted([line(0.0, -50.0, 50.0), line(30.0, -40.0, 40.0), adrift]).outline
  expect (outline.south, outline.north) == (-50_000, 50_000)
  expect outline.long_axis().is_near(100.0, 1e-6) and outline.center_x.is_near(0.0, 1e-6)
}

test "one trusted clock can't say how the outline leans" {
  lines = [
    line(0.0, -50.0, 50.0),
    line(30.0, -40.0, 40.0, decision: :offset),
    line(-40.0, -30.0, 30.0, decision: :offset),
  ]
  expect fit_lines(lines) is :lacking(:too_few_clocks)
}

test "lines that make a waist or a band give no outline" {
  middle = each(20.0, 40.0)
  lines = [line(-30.0, -40.0, 40.0), line(0.0, -middle, middle), line(30.0, -40.0, 40.0)]
  expect fit_lines(lines) is :lacking(:no_ellipse)
}

test "lines that are bunched together leave the size open" {
  lines = [line(-5.0, -49.75, 49.75), line(0.0, -50.0, 50.0), line(5.0, -49.75, 49.75)]
  expect fitted(lines).sigma_of(it => it.diameter()) is none
}

test "the stated error covers the true size about two times in three" {
  var rng = random.new(1), covered = 0
  for _ in 0..500 {
    var lines = List<Line>()
    for y in [-40.0, -25.0, -10.0, 8.0, 25.0, 39.0] {
      lines.push(line(y, -bumpy_edge(edit rng, y), bumpy_edge(edit rng, y)))
    }

    found = fitted(lines)
    sigma = found.sigma_of(it => it.diameter()) else panic("six lines should settle it")
    if found.outline.diameter().is_near(100.0, sigma) { covered += 1 }
  }

  expect 310 <= covered <= 390
}

// Exact lines across an upright ellipse that's 100 km from south to north.
fn upright(width: F64, tracks: [F64]) -> List<Line> {
  tracks.map(y => {
    (start, end) = cut(width, 100.0, 0.0, y)
    line(y, start, end)
  })
}

const spread = [-40.0, -14.0, 0.0, 30.0, 40.0]

test "an outline can be up to ten times as long as it's wide, either way round" {
  for width in [10.1, 990.0] { expect fit_lines(upright(width, spread)) is :fitted(_) }
  for width in [9.9, 1010.0] {
    expect fit_lines(upright(width, spread)) is :lacking(:no_ellipse)
  }
}

test "lines at the very edge give no outline once it's about ten times wider than the longest" {
  // The longest lines are 8.9 km and 8.5 km, and the limit is 0.866 of a tenth of 100 km.
  expect fitted(upright(100.0, [49.8, 49.85, 49.9])).outline.diameter().is_near(100.0, 0.5)
  expect fit_lines(upright(100.0, [49.82, 49.85, 49.9])) is :lacking(:no_ellipse)
}

test "the bumps are sized by the outline, unless the median line suggests more or there's none" {
  expect fitted(upright(100.0, [-48.0, 0.0, 48.0])).radius.is_near(50.0, 0.001)
  expect fitted(upright(25.0, [-48.0, 0.0, 48.0])).radius.is_near(25.0, 0.001)

  // The median line is 96 km long.
  expect fitted(upright(100.0, [-14.0, 0.0, 40.0])).radius.is_near(48.0 / 0.866, 0.001)
  waist = [line(-30.0, -48.0, 48.0), line(0.0, -20.0, 20.0), line(30.0, -48.0, 48.0)]
  expect bump_radius(waist).is_near(48.0 / 0.866, 0.001)
}

test "an outline may be round if its axes differ by less than a bumpy edge could make them" {
  expect fitted(upright(102.0, spread)).is_round()
  expect not fitted(upright(108.0, spread)).is_round()
}
