// Fits an ellipse to parallel lines.
//
// Across any ellipse, the squares of the lines' half lengths follow a parabola, and their middles
// follow a straight line. So the fit is two linear ones, and needs no search or first guess. It
// also keeps clocks apart from lengths: a line whose clock was offset is left out of the second.
import ./curve { Curve, Quadratic }
import ./line { Line, longest_km, rough_radius }
import ./outline { Outline }

// No known asteroid is more drawn out than this, so such a fit only means that the lines clash.
const most_elongation = 10.0

// Nor can lines say anything about an outline that's over ten times as wide as a circle on which
// the longest of them would be the median.
const most_extrapolation = 10.0 / 0.866

pub type Shortfall = too_few_lines | too_few_clocks | no_ellipse

// `radius` is the one that sized the bumps, by which the lines were weighted.
pub data Fit { outline: Outline, squares: Curve, middles: Curve, radius: F64 }

pub type Fitting = fitted(Fit) | lacking(Shortfall)

pub fn fit_lines(lines: [Line]) -> Fitting {
  // An ellipse has five unknowns. Three lengths and two middles, each on its own track, settle
  // them.
  claim (result is :lacking(:too_few_lines)) == not spans_three_tracks(lines)
  claim (result is :lacking(:too_few_clocks))
    == (spans_three_tracks(lines) and not has_two_clocks(lines))
  claim if result is :fitted(_) { spans_three_tracks(lines) and has_two_clocks(lines) }
  claim if lines.size < 3 { result is not :fitted(_) }
  claim if result is :fitted(it) { it.outline.long_axis() <= 10.0 * it.outline.short_axis() }

  if not has_three_tracks(lines) { return :lacking(:too_few_lines) }
  clocked = lines.filter(it => it.has_clock())
  if clocked.all(it => it.track == clocked[0].track) { return :lacking(:too_few_clocks) }
  :fitted(least_squares(lines, bump_radius(lines)) else return :lacking(:no_ellipse))
}

// The radius by which the edge's bumps are sized. The guess from the median line is too small when
// most tracks are near an edge, so the outline that the lines give with that guess may raise it.
pub fn bump_radius(lines: [Line]) -> F64 {
  require not lines.is_empty()

  guess = rough_radius(lines)
  first = least_squares(lines, guess) else return guess
  max(guess, first.outline.diameter() / 2.0)
}

// Wherever the lines with offset clocks lie along their tracks, the fit is the same.
pub proof fn an_offset_line_counts_by_length_alone(a: [Line], b: [Line]) {
  require a.size == b.size
  require every at in 0..a.size { identical(a[at], b[at]) or is_slid(a[at], b[at]) }

  claim if fit_lines(a) returns of_a and fit_lines(b) returns of_b { identical(of_a, of_b) }

  // Each thing that the fit reads is the same for both: the clocks, the tracks and the lengths.
  prove identical(a.filter(it => it.has_clock()), b.filter(it => it.has_clock()))
  prove spans_three_tracks(a) == spans_three_tracks(b)
  prove a.map(it => it.chord.end - it.chord.start) == b.map(it => it.chord.end - it.chord.start)
  prove if not a.is_empty() and rough_radius(a) returns in_a and rough_radius(b) returns in_b {
    identical(in_a, in_b)
  }

  prove every radius: F64 {
    if a.map(it => it.square_sample(radius)) returns in_a
        and b.map(it => it.square_sample(radius)) returns in_b {
      identical(in_a, in_b)
    }
  }

  prove if longest_km(a) returns in_a and longest_km(b) returns in_b { identical(in_a, in_b) }
  prove every radius: F64 {
    if least_squares(a, radius) returns in_a and least_squares(b, radius) returns in_b {
      identical(in_a, in_b)
    }
  }

  prove if not a.is_empty() and bump_radius(a) returns in_a and bump_radius(b) returns in_b {
    identical(in_a, in_b)
  }
}

spec fn is_slid(a: Line, b: Line) -> Bool {
  a.decision == :offset
    and identical(b, Line { ..a, chord: b.chord })
    and a.chord.end - a.chord.start == b.chord.end - b.chord.start
}

pub spec fn spans_three_tracks(lines: [Line]) -> Bool {
  any a in lines {
    any b in lines {
      any c in lines {
        a.track != b.track and a.track != c.track and b.track != c.track
      }
    }
  }
}

pub spec fn has_two_clocks(lines: [Line]) -> Bool {
  any a in lines {
    any b in lines {
      a.decision != :offset and b.decision != :offset and a.track != b.track
    }
  }
}

fn has_three_tracks(lines: [Line]) -> Bool {
  claim result == spans_three_tracks(lines)

  first = lines.first() else return false
  second = lines.first_where(it => it.track != first.track) else return false
  lines.any(it => it.track != first.track and it.track != second.track)
}

fn least_squares(lines: [Line], radius: F64) -> Fit? {
  clocked = lines.filter(it => it.has_clock())
  squares = try Curve.through(lines.map(it => it.square_sample(radius)), :parabola)
  middles = try Curve.through(clocked.map(it => it.middle_sample(radius)), :straight)
  outline = try outline_of(squares.best, middles.best)
  is_plausible = outline.long_axis() <= most_elongation * outline.short_axis()
    and 2.0 * outline.half_width <= most_extrapolation * longest_km(lines)
  if is_plausible { Fit { outline, squares, middles, radius } } else { none }
}

// Returns none unless the lines shrink to nothing on both sides.
fn outline_of(squares: Quadratic, middles: Quadratic) -> Outline? {
  if squares.square >= 0.0 { return none }
  center_y = squares.origin - squares.linear / (2.0 * squares.square)
  peak = squares.at(center_y)
  if peak <= 0.0 { return none }

  half_height = (-peak / squares.square).sqrt()
  south = try to_meters(center_y - half_height)
  north = try to_meters(center_y + half_height)
  if south >= north { return none }
  Outline {
    south,
    north,
    center_x: middles.at(center_y),
    half_width: peak.sqrt(),
    lean: middles.linear,
  }
}

// Lines of nearly equal length can put an edge at any distance, so this gives up far past the Moon.
fn to_meters(distance: F64) -> Int? {
  (distance * 1000.0).round().to_int(-1_000_000_000, 1_000_000_000)
}

// Whether the outline is so uncertain, this many kilometers north, that nearly any line would fit.
pub fn Fit.is_loose_at(self, y: F64) -> Bool {
  @squares.sigma_at(y) > 0.3 * @radius.powi(2) or @middles.sigma_at(y) > 0.15 * @radius
}

// The outlines that are one standard error from the best. One that doesn't close is none.
pub fn Fit.alternatives(self) -> List<Outline?> {
  @squares.alternatives().map(squares => outline_of(squares, @middles.best))
    + @middles.alternatives().map(middles => outline_of(@squares.best, middles))
}

// The standard error of some measure of the outline. It's none if the lines could just as well
// belong to a far larger body.
pub fn Fit.sigma_of(self, measure: fn(Outline) -> F64) -> F64? {
  var variance = 0.0
  for alternative in @alternatives() {
    // They come in pairs, one to each side.
    variance += (measure(try alternative) - measure(@outline)).powi(2) / 2.0
  }

  variance.sqrt()
}

// Whether the two axes are too nearly equal for the tilt to mean anything.
pub fn Fit.is_round(self) -> Bool {
  sigma = @sigma_of(it => it.long_axis() - it.short_axis()) else return false
  @outline.long_axis() - @outline.short_axis() <= sigma
}
