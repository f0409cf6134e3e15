// Works out where everything in the picture goes, so that the view only has to draw it.
import ../rules/chord { Chord, Slide, Speed, km }
import ../rules/line { Line, lines_of }
import ../rules/occultation { Occultation }
import ../rules/outline { Outline }
import ../rules/report { Report }
import ../rules/review { Review }
import ../rules/solution {
  Solution, flags_every_crossing, is_contradicted, is_crossed_miss, needs_flag,
}
import ./frame { Frame, height, width }

const label_spacing = 17.0

// How far from a line the pointer can be, and still be on it.
const pointer_reach = 14.0

// From here on, everything is in the picture's pixels.
pub data Span { from: F64, to: F64 }
pub data Oval { x: F64, y: F64, long_radius: F64, short_radius: F64, turn: F64 }

// One observer's track. `as_reported` is where their line was before any correction or slide, and
// `crossing` is the part of a flagged miss's track that's inside the outline.
pub data Trace {
  key id: Int,
  report: Report,
  y: F64,
  line: Span? = none,
  as_reported: Span? = none,
  crossing: Span? = none,
  margin: F64 = 0.0,
  is_current: Bool = false,
  has_label: Bool = false,
}

// `expected` is the line that the outline predicts for the report under review.
pub data Scene {
  frame: Frame,
  oval: Oval?,
  alternatives: List<Oval>,
  traces: List<Trace>,
  expected: Span?,
}

pub fn Scene.of_review(night: Occultation, review: Review) -> Scene {
  claim shows_outline_of(result, review.others, night)

  arrange(night, review.others, review.report)
}

pub fn Scene.of_outcome(night: Occultation, outcome: Solution) -> Scene {
  claim shows_outline_of(result, outcome, night)

  arrange(night, outcome, none)
}

// Without an outline, there's no ellipse in the picture, not even a faint one.
spec fn shows_outline_of(scene: Scene, solution: Solution, night: Occultation) -> Bool {
  match solution.fitting {
    :fitted(found) => identical(scene.oval, some(oval_of(found.outline, scene.frame)))
      and identical(
        scene.alternatives,
        possible_outlines(night, solution).map(it => oval_of(it, scene.frame)),
      )
    :lacking(_) => scene.oval is none and scene.alternatives.is_empty() and scene.expected is none
  }
}

fn arrange(night: Occultation, solution: Solution, current: Report?) -> Scene {
  shown = night.reports.filter(it => it.decision is not :rejected or it.id == current?.id)
  outline = solution.outline()

  // The frame goes by the saved reports, so that it holds still while a line is dragged.
  frame = Frame.around(outline, lines_of(shown, night.speed), shown.map(it => Int(it.seen.track)))
  var traces = shown.map(saved => {
    report = if current is some(it) and it.id == saved.id { it } else { saved }
    Trace { ..trace_of(report, night.speed, solution, frame), is_current: saved.id == current?.id }
  })

  choose_labels(edit traces)
  Scene {
    frame,
    oval: outline.map(it => oval_of(it, frame)),
    alternatives: possible_outlines(night, solution).map(it => oval_of(it, frame)),
    traces,
    expected: if current is some(it) { span_inside(outline, it.seen.track, frame) } else { none },
  }
}

// These are drawn faintly to show the fit's uncertainty. They have no flags of their own, so one
// that an unflagged, accepted miss rules out isn't drawn.
fn possible_outlines(night: Occultation, solution: Solution) -> List<Outline> {
  claim if flags_every_crossing(solution, night) {
    every outline in result {
      every report in night.reports {
        if is_crossed_miss(report, outline) { needs_flag(report, solution) }
      }
    }
  }

  unflagged = night.reports.filter(it => not solution.is_flagged(it.id))
  outlines = (solution.fit()?.alternatives() else []).filter_map(it => it)
  outlines.filter(outline => not unflagged.any(it => is_contradicted(it, outline)))
}

fn trace_of(report: Report, speed: Speed, solution: Solution, frame: Frame) -> Trace {
  // A line is drawn just where a fit has it, or if it's offset, at the same length further along.
  claim if Line.of(report, speed) is some(line) {
    drawn = if report.decision == :offset and solution.slide_of(report, speed) is some(slide) {
      line.chord.slid(slide, speed)
    } else {
      line.chord
    }

    identical(result.line, some(span_of(drawn, frame)))
  }

  var trace = Trace { id: report.id, report, y: frame.y(km(report.seen.track)) }
  if solution.is_flagged(report.id) {
    trace.crossing = span_inside(solution.outline(), report.seen.track, frame)
  }

  (some(timing), some(line)) = (report.timing(), Line.of(report, speed)) else return trace
  slide = solution.slide_of(report, speed) else Slide { milliseconds: 0 }
  trace.line = span_of(line.chord.slid(slide, speed), frame)
  trace.margin = line.margin * frame.scale
  if slide.milliseconds != 0 or report.decision.known_correction() != 0 {
    trace.as_reported = span_of(Chord.of(timing, speed, 0), frame)
  }

  trace
}

// Where tracks are too close for all their names, the one under review and the flagged ones win.
fn choose_labels(edit traces: List<Trace>) {
  var taken = List<F64>()
  order = List
    .filled_by(traces.size, at => at)
    .sorted_by(at => (not traces[at].is_current, traces[at].crossing is none))
  for at in order {
    y = traces[at].label_y()
    if taken.any(other => (other - y).abs() < label_spacing) { continue }
    traces[at].has_label = true
    taken.push(y)
  }
}

// The heights at which a click picks this track. They stop halfway to the next one on each side.
pub fn Scene.strip_of(self, trace: Trace) -> Span {
  var strip = Span.around(trace.y)
  for other in @traces {
    halfway = (other.y + trace.y) / 2.0
    if other.y < trace.y { strip.from = max(strip.from, halfway) }
    if other.y > trace.y { strip.to = min(strip.to, halfway) }
  }

  strip
}

pub fn Span.around(y: F64) -> Span { Span { from: y - pointer_reach, to: y + pointer_reach } }

// Whether this observer could see the star at the moment that's drawn at x.
pub fn Trace.sees_star_at(self, x: F64) -> Bool {
  not (@line is some(line) and line.from <= x <= line.to)
}

// A track that's out of the frame has its name at the nearer edge.
pub fn Trace.label_y(self) -> F64 { @y.clamp(26.0, height - 6.0) }

// Points the way to a report that's out of the frame.
pub fn Trace.arrow(self) -> Str {
  if @y < 0.0 { return " ↑" }
  if @y > height { return " ↓" }
  line = @line else return ""
  if line.to < 0.0 { " ←" } else if line.from > width { " →" } else { "" }
}

fn span_of(chord: Chord, frame: Frame) -> Span {
  Span { from: frame.x(chord.start_km()), to: frame.x(chord.end_km()) }
}

fn span_inside(maybe_outline: Outline?, track: Int, frame: Frame) -> Span? {
  outline = try maybe_outline
  if not outline.crosses(track) { return none }
  (middle, half) = (outline.middle_at(track), outline.length_at(track) / 2.0)
  Span { from: frame.x(middle - half), to: frame.x(middle + half) }
}

fn oval_of(outline: Outline, frame: Frame) -> Oval {
  Oval {
    x: frame.x(outline.center().x),
    y: frame.y(outline.center().y),
    long_radius: outline.long_axis() / 2.0 * frame.scale,
    short_radius: outline.short_axis() / 2.0 * frame.scale,
    // The picture's y runs downward, so its angles turn the other way.
    turn: -outline.tilt(),
  }
}
