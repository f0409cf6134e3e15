// A report's line, and how much it should count in a fit.
import ./chord { Chord, Slide, Speed, km, slide_by }
import ./curve { Sample }
import ./outline { Outline }
import ./report { Correction, Decision, Report, Timing, Track, day, time_between }

// A real asteroid's edge strays from an ellipse by about this share of its radius.
pub const roughness = 0.04

// `margin` is the standard error of each end, in kilometers.
pub data Line { key id: Int, track: Track, chord: Chord, margin: F64, decision: Decision }

// How many kilometers longer a line is than an outline on its track, and how many seconds later its
// middle is.
pub data Misfit { excess: F64, lateness: F64 }

// A miss has no line.
pub fn Line.of(report: Report, speed: Speed) -> Line? {
  // Whatever was decided about the clock, the line is as long as the star was gone.
  claim if report.seen.sighting is :blink(seen) {
    result is some(line) and line.chord.end - line.chord.start == seen.duration * speed
  }

  claim match result {
    some(line) => is_line_of(line, report, speed)
    none => report.seen.sighting == :miss
  }

  timing = try report.timing()
  Line {
    id: report.id,
    track: report.seen.track,
    chord: Chord.of(timing, speed, report.decision.known_correction()),
    margin: F64(timing.margin * speed) / 1e6,
    decision: report.decision,
  }
}

// A report's line has its decision, as well as its measurements.
pub spec fn is_line_of(line: Line, report: Report, speed: Speed) -> Bool {
  is_drawn_from(line, report, speed) and line.decision == report.decision
}

// Each end is as far along the report's track as the shadow had come at that time, once any
// correction is added to it.
pub spec fn is_drawn_from(line: Line, report: Report, speed: Speed) -> Bool {
  :blink(timing) = report.seen.sighting else return false
  correction = if report.decision is :accepted(known) { known } else { 0 }
  vanished = time_between(timing.predicted, timing.vanished) + slide_by(correction, timing)
  line.id == report.id
    and line.track == report.seen.track
    and line.chord.start == vanished * speed
    and line.chord.end == (vanished + timing.duration) * speed
    and identical(line.margin, F64(timing.margin * speed) / 1e6)
}

// The harm would be a line that grows or shrinks as the coordinator changes her mind.
pub proof fn a_decision_only_slides(report: Report, speed: Speed, correction: Correction) {
  claim if Line.of(Report { ..report, decision: :waiting }, speed) is some(reported) {
    Line.of(Report { ..report, decision: :accepted(correction) }, speed) is some(corrected)
      and corrected.track == reported.track
      and report.seen.sighting is :blink(timing)
      and corrected.chord.start == reported.chord.start + slide_by(correction, timing) * speed
      and corrected.chord.end == reported.chord.end + slide_by(correction, timing) * speed
  }
}

// The harm would be a right correction that leaves its line in the wrong place. `typed` is the same
// blink from a clock that needed none, whichever side of midnight or noon that puts it.
pub proof fn a_corrected_line_lies_where_its_times_put_it(
  report: Report,
  typed: Report,
  speed: Speed,
  correction: Correction,
) {
  require report.decision == :accepted(correction) and typed.decision == :accepted(0)

  claim if report.seen.sighting is :blink(seen)
      and typed.seen.sighting is :blink(right)
      and right == Timing { ..seen, vanished: right.vanished }
      and (seen.vanished + correction - right.vanished) % day == 0 {
    Line.of(report, speed)?.chord == Line.of(typed, speed)?.chord
  }
}

pub fn lines_of(reports: [Report], speed: Speed) -> List<Line> {
  claim every line in result {
    any report in reports { is_line_of(line, report, speed) }
  }

  claim every report in reports {
    report.seen.sighting == :miss or any line in result { is_line_of(line, report, speed) }
  }

  claim result.size == reports.count(it => it.seen.sighting != :miss)
  spec is_queue = every later in 0..reports.size {
    every earlier in 0..later { reports[earlier].id < reports[later].id }
  }

  claim if is_queue { are_in_order(result) }

  reports.filter_map(it => Line.of(it, speed))
}

// If so, no report has two of them.
pub spec fn are_in_order(lines: [Line]) -> Bool {
  every later in 0..lines.size {
    every earlier in 0..later { lines[earlier].id < lines[later].id }
  }
}

pub fn Line.has_clock(self) -> Bool { @decision is not :offset }

pub fn Line.half_length(self) -> F64 { @chord.length_km() / 2.0 }

pub fn Line.misfit(self, outline: Outline, speed: Speed) -> Misfit {
  Misfit {
    excess: @chord.length_km() - outline.length_at(@track),
    lateness: (@chord.middle_km() - outline.middle_at(@track)) / km(speed),
  }
}

// Whether both of its ends are where an outline puts them, to within a fifth of the longest line
// that the outline was fitted to. That goes by whole millimeters, so exactly a fifth is within.
pub fn Line.is_near(self, outline: Outline, fitted: [Line]) -> Bool {
  (middle, half) = (outline.middle_at(@track), outline.length_at(@track) / 2.0)
  gaps = [@chord.start_km() - (middle - half), @chord.end_km() - (middle + half)]
  gaps.all(
    gap => (gap.abs() * 1e6).round().to_int() is some(mm) and mm <= longest_mm(fitted).floor_div(5)
  )
}

// The slide that would take it to the middle of an outline.
pub fn Line.slide_onto(self, outline: Outline, speed: Speed) -> Slide {
  seconds = (outline.middle_at(@track) - @chord.middle_km()) / km(speed)
  Slide { milliseconds: (seconds * 1000.0).round().to_int_clamped(-day, day) }
}

// The standard error of its half length's square, if that half length is about `half` and the
// asteroid's radius is about `radius`. Halving a variance allows for the line's two ends.
pub fn Line.square_sigma(self, half: F64, radius: F64) -> F64 {
  from_timing = 2.0 * max(half, @margin) * @margin
  from_bumps = 2.0 * roughness * radius.powi(2)
  ((from_timing.powi(2) + from_bumps.powi(2)) / 2.0).sqrt()
}

// The standard error of its middle. A short line meets the edge at a glancing angle, where a bump
// moves its ends further.
pub fn Line.middle_sigma(self, radius: F64) -> F64 {
  steepness = max(@half_length() / radius, roughness.sqrt())
  from_bumps = roughness * radius / min(steepness, 1.0)
  ((@margin.powi(2) + from_bumps.powi(2)) / 2.0).sqrt()
}

pub fn Line.square_sample(self, radius: F64) -> Sample {
  Sample { x: km(@track), y: @half_length().powi(2), sigma: @square_sigma(@half_length(), radius) }
}

pub fn Line.middle_sample(self, radius: F64) -> Sample {
  Sample { x: km(@track), y: @chord.middle_km(), sigma: @middle_sigma(radius) }
}

// A first guess at the asteroid's radius, which one stray line can't spoil. A circle's median line
// is 0.866 of its diameter.
pub fn rough_radius(lines: [Line]) -> F64 {
  require not lines.is_empty()

  median_mm = lines.map(it => it.chord.end - it.chord.start).sorted()[lines.size / 2]
  F64(median_mm) / 1e6 / 2.0 / 0.866
}

pub fn longest_km(lines: [Line]) -> F64 { F64(longest_mm(lines)) / 1e6 }

fn longest_mm(lines: [Line]) -> Int { lines.map(it => it.chord.end - it.chord.start).max() else 0 }
