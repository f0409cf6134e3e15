// Judges one report against the outline that the others give.
import ./chord { Speed, km }
import ./fit { Fit, fit_lines }
import ./gap { Gap }
import ./line { Line, are_in_order, is_drawn_from, is_line_of, lines_of, roughness }
import ./matching { are_copies }
import ./occultation { Occultation }
import ./outline { Outline }
import ./report { Decision, Report, settle_an_ellipse }
import ./solution { Solution, flags_every_crossing, solve }
import ./strays { Strays }

// The lengths are in kilometers, and `lateness` is in seconds.
pub data Comparison {
  length: F64,
  expected_length: F64,
  excess: Gap,
  lateness: Gap,
  is_loose: Bool,
  is_near: Bool,
}

// `depth` is how many kilometers a miss's track is inside the outline's nearer edge.
pub type Finding = nothing | line(Comparison) | miss(depth: Gap, is_crossed: Bool)

pub type Verdict =
  | untested
  | agrees
  | inconclusive
  | far_off
  | clock_off
  | too_long
  | too_short
  | outside
  | clear
  | grazed
  | crossed

// Only `review` makes one of these, so no other code can judge a report against any other fit.
pub type Review {
  pub readonly report: Report,
  pub readonly others: Solution,
  pub readonly strays: Strays,
  pub readonly finding: Finding,
}

// `report` may differ from the queue's copy of it, as it does while a correction is being tried.
pub fn review(night: Occultation, report: Report) -> Review {
  claim identical(result.report, report)
  claim every line in result.others.lines { line.id != report.id }

  // The fit has the line of each other report that counts, once, and nothing else.
  claim every line in result.others.lines {
    any other in night.reports {
      counts_in(result, other) and stands_for(line, other, night.speed, result.strays)
    }
  }

  claim every other in night.reports {
    if counts_in(result, other) {
      any line in result.others.lines { stands_for(line, other, night.speed, result.strays) }
    }
  }

  claim are_in_order(result.others.lines)

  // What the coordinator has decided is never overruled.
  claim every other in night.reports {
    if result.strays.has(other.id) { other.decision == :waiting and other.id != report.id }
  }

  claim identical(result.others.fitting, fit_lines(result.others.lines))
  claim identical(result.finding, examine(report, night.speed, result.others))
  claim flags_every_crossing(result.others, night)

  lines = lines_of(rest_of(night, report.id), night.speed)
  prove are_in_order(lines)

  // These are the lines of the other reports that aren't rejected: no more, and no fewer.
  prove every line in lines {
    any other in night.reports {
      other.id != report.id and other.decision != :rejected and is_line_of(line, other, night.speed)
    }
  }

  prove every other in night.reports {
    other.id == report.id
      or other.decision == :rejected
      or other.seen.sighting == :miss
      or any line in lines { is_line_of(line, other, night.speed) }
  }

  strays = Strays.among(lines)

  // A stray is found among those lines, so it's never the report under review.
  prove every other in night.reports {
    if strays.has(other.id) { other.decision == :waiting and other.id != report.id }
  }

  others = solve(night, strays.set_aside(lines))
  Review { report, finding: examine(report, night.speed, others), others, strays }
}

spec fn counts_in(it: Review, other: Report) -> Bool {
  other.id != it.report.id
    and other.seen.sighting != :miss
    and other.decision != :rejected
    and not it.strays.by_length.has(other.id)
}

// A clock that's set aside counts as an offset one.
spec fn stands_for(line: Line, other: Report, speed: Speed, strays: Strays) -> Bool {
  is_drawn_from(line, other, speed)
    and line.decision == if strays.by_clock.has(other.id) { :offset } else { other.decision }
}

// A review has no outline unless the other reports that count are enough for one.
pub proof fn too_few_others_give_no_outline(night: Occultation, report: Report) {
  spec it = review(night, report)
  claim if it.others.fitting is :fitted(_) {
    any a in night.reports {
      any b in night.reports {
        any c in night.reports {
          counts_in(it, a) and counts_in(it, b) and counts_in(it, c) and settle_an_ellipse(a, b, c)
        }
      }
    }
  }
}

// A report can't get into its own fit under another id.
pub proof fn no_copy_judges_it(night: Occultation, report: Report) {
  require night.reports.has(report)

  claim every line in review(night, report).others.lines {
    every other in night.reports {
      other.id != line.id or not are_copies(other.seen, report.seen)
    }
  }
}

// Nothing about a report, or about one that was rejected, can move the outline that it's judged by,
// or the radius that sizes that outline's bumps.
pub proof fn no_report_judges_itself(a: Occultation, b: Occultation, in_a: Report, in_b: Report) {
  require a.speed == b.speed and in_a.id == in_b.id
  require a.reports.filter(it => it.id != in_a.id and it.decision != :rejected)
    == b.reports.filter(it => it.id != in_b.id and it.decision != :rejected)

  claim identical(review(a, in_a).others.fitting, review(b, in_b).others.fitting)
}

// No correction, and no other decision about a report, can make its length look better or worse.
pub proof fn no_decision_mends_a_length(night: Occultation, report: Report, decision: Decision) {
  claim if review(night, report).finding is :line(before) {
    review(night, Report { ..report, decision }).finding is :line(after)
      and identical(after.excess, before.excess)
  }

  spec verdict = review(night, report).verdict()
  claim if verdict is :too_long | :too_short | :outside {
    review(night, Report { ..report, decision }).verdict() == verdict
  }
}

// A shadow is all of a piece, so no error in its edge can explain a miss between two of its lines.
pub proof fn no_miss_among_blinks_is_excused(night: Occultation, report: Report) {
  spec it = review(night, report)
  spec track = report.seen.track
  claim if it.verdict() == :grazed {
    (every line in it.others.lines { line.track < track })
      or every line in it.others.lines { line.track > track }
  }

  claim (it.verdict() is :grazed | :crossed)
    == (report.seen.sighting == :miss
      and it.others.fitting is :fitted(fit)
      and fit.outline.south <= track <= fit.outline.north)
}

// However uncertain the others are, a line that's far from where they put it is never said to
// agree.
pub proof fn no_far_line_agrees(night: Occultation, report: Report) {
  spec it = review(night, report)
  claim if it.verdict() == :agrees { has_both_ends_near(report, night.speed, it.others) }
  claim if it.verdict() == :far_off { not has_both_ends_near(report, night.speed, it.others) }
}

// Beyond the outline's edge its length is 0, so both ends belong where a line's middle would.
spec fn has_both_ends_near(report: Report, speed: Speed, others: Solution) -> Bool {
  :fitted(fit) = others.fitting else return false
  line = Line.of(report, speed) else return false
  (middle, half) = (fit.outline.middle_at(line.track), fit.outline.length_at(line.track) / 2.0)
  any other in others.lines {
    is_within_a_fifth(line.chord.start_km() - (middle - half), other)
      and is_within_a_fifth(line.chord.end_km() - (middle + half), other)
  }
}

// The distance is in kilometers, and is taken to the nearest millimeter.
spec fn is_within_a_fifth(distance: F64, line: Line) -> Bool {
  (distance.abs() * 1e6).round().to_int() is some(mm)
    and 5 * mm <= line.chord.end - line.chord.start
}

fn rest_of(night: Occultation, id: Int) -> List<Report> {
  night.reports.filter(it => it.id != id and it.decision != :rejected)
}

fn examine(report: Report, speed: Speed, others: Solution) -> Finding {
  claim match result {
    :nothing => others.fitting is :lacking(_)
    :line(it) => others.fitting is :fitted(fit) and measures(it, report, speed, fit.outline)
    :miss(_, is_crossed) => report.seen.sighting == :miss
      and others.fitting is :fitted(fit)
      and is_crossed == (fit.outline.south <= report.seen.track <= fit.outline.north)
  }

  claim if result is :line(it) and not others.lines.is_empty() {
    it.is_near == has_both_ends_near(report, speed, others)
  }

  found = others.fit() else return :nothing
  if Line.of(report, speed) is some(line) {
    return :line(compare(line, speed, found, others.lines))
  }

  track = report.seen.track
  :miss(depth_inside(found, track), found.outline.crosses(track))
}

// The report's own length is set beside the outline's length on its own track.
spec fn measures(comparison: Comparison, report: Report, speed: Speed, outline: Outline) -> Bool {
  :blink(timing) = report.seen.sighting else return false
  identical(comparison.length, F64(timing.duration * speed) / 1e6)
    and identical(comparison.expected_length, outline.length_at(report.seen.track))
    and identical(comparison.excess.size, comparison.length - comparison.expected_length)
}

fn compare(line: Line, speed: Speed, found: Fit, others: [Line]) -> Comparison {
  y = km(line.track)
  length = line.chord.length_km()
  expected_length = found.outline.length_at(line.track)
  middle_sigma = line.middle_sigma(found.radius).hypot(found.middles.sigma_at(y))
  misfit = line.misfit(found.outline, speed)
  Comparison {
    length,
    expected_length,
    excess: Gap { size: misfit.excess, sigma: excess_sigma(line, expected_length, found) },
    lateness: Gap { size: misfit.lateness, sigma: middle_sigma / km(speed) },
    is_loose: found.is_loose_at(y),
    is_near: line.is_near(found.outline, others),
  }
}

// Lengths are compared by their squares, as in the fit. Those go on falling beyond the outline's
// edge, so a short line is a small surprise just outside it and a large one far away.
fn excess_sigma(line: Line, expected_length: F64, found: Fit) -> F64 {
  y = km(line.track)
  length = line.chord.length_km()
  mean_half = (length + expected_length) / 4.0
  square_sigma = line.square_sigma(mean_half, found.radius).hypot(found.squares.sigma_at(y))
  shortfall = max(0.0, -found.squares.best.at(y))
  square_per_km = mean_half + shortfall / length
  square_sigma / square_per_km
}

// The fit's error is taken on the miss's own track. At the edge it may be far larger.
fn depth_inside(found: Fit, track: Int) -> Gap {
  outline = found.outline
  depth = outline.depth_of(track)

  // This is how fast the parabola of squares falls, on average, from there to the nearer edge.
  slope =
    (outline.half_width / outline.half_height()).powi(2) * (2.0 * outline.half_height() - depth)
  Gap {
    size: depth,
    sigma: (found.squares.sigma_at(km(track)) / slope).hypot(roughness * found.radius),
  }
}

// A wrong length comes first, since no clock correction can mend it.
pub fn Review.verdict(self) -> Verdict {
  match @finding {
    :nothing => :untested
    :line(it) if it.excess.is_real() and it.expected_length == 0.0 => :outside
    :line(it) if it.excess.is_real() => if it.excess.size > 0.0 { :too_long } else { :too_short }
    :line(it) if it.lateness.is_real() => :clock_off
    :line(it) if it.is_loose => :inconclusive
    :line(it) => if it.is_near { :agrees } else { :far_off }
    :miss(_, false) => :clear
    :miss(depth, true) => if depth.is_real() or @is_among_blinks() { :crossed } else { :grazed }
  }
}

fn Review.is_among_blinks(self) -> Bool {
  track = @report.seen.track
  @others.lines.any(it => it.track <= track) and @others.lines.any(it => it.track >= track)
}
