// The size and shape that the accepted reports give, and how much each report matters to it.
import ./chord { Speed, km }
import ./fit { fit_lines, has_two_clocks, spans_three_tracks }
import ./line { Line, Misfit, is_line_of, lines_of }
import ./occultation { Occultation }
import ./outline { Outline }
import ./report { Report, settle_an_ellipse }
import ./solution { Solution, flags_every_crossing, needs_flag, solve }

// The outcome leans on a report if its edge would move by more than this share of its radius
// without it.
pub const leaning_percent = 5.0

// What would happen to the outline without one report, in kilometers.
pub data Effect { edge_shift: F64, diameter_change: F64 }

// The part that a report plays. A miss `bounds` the outline if it's the nearest one on its side.
pub type Role =
  | crossed(depth: F64)
  | essential
  | leaned_on(Effect)
  | supporting(Effect)
  | bounds(clearance: F64)
  | farther_out(clearance: F64)
  | no_outline_yet
  | waiting
  | rejected

// `misfit` is against the outline of the other accepted lines. It's none for a miss, and if those
// lines have no outline.
pub data Part { report: Report, role: Role, misfit: Misfit? }

pub fn outcome(night: Occultation) -> Solution {
  spec accepted_lines = night.reports.count(is_accepted_blink)
  claim result.lines.size == accepted_lines
  claim are_accepted_lines(result.lines, night)
  claim identical(result.fitting, fit_lines(result.lines))
  claim if accepted_lines < 3 { result.fitting is not :fitted(_) }
  claim flags_every_crossing(result, night)

  blinks = night.reports.filter(it => it.decision.is_accepted() and not it.is_miss())
  solve(night, lines_of(blinks, night.speed))
}

// Each line is an accepted blink's, at the night's speed, and each accepted blink has its line.
spec fn are_accepted_lines(lines: [Line], night: Occultation) -> Bool {
  (every line in lines {
    any report in night.reports {
      is_accepted_blink(report) and is_line_of(line, report, night.speed)
    }
  })
    and every report in night.reports {
      if is_accepted_blink(report) {
        any line in lines { is_line_of(line, report, night.speed) }
      }
    }
}

// The outcome is refused for having too few reports just when it has too few.
pub proof fn too_few_reports_give_no_outline(night: Occultation) {
  claim (outcome(night).fitting is :lacking(:too_few_lines | :too_few_clocks))
    == not has_enough(night.reports)

  enough_reports_are_enough_lines(outcome(night).lines, night)
}

proof fn enough_reports_are_enough_lines(lines: [Line], night: Occultation) {
  require are_accepted_lines(lines, night)

  claim if has_enough(night.reports) { spans_three_tracks(lines) }
  claim if has_enough(night.reports) { has_two_clocks(lines) }
  claim if spans_three_tracks(lines) and has_two_clocks(lines) { has_enough(night.reports) }
}

// A miss never bends the outcome, and nor does a report that's waiting or rejected.
pub proof fn only_accepted_blinks_count(a: Occultation, b: Occultation) {
  require a.speed == b.speed
  require a.reports.filter(is_accepted_blink) == b.reports.filter(is_accepted_blink)

  claim identical(outcome(a).fitting, outcome(b).fitting)
}

spec fn is_accepted_blink(report: Report) -> Bool {
  report.seen.sighting != :miss and report.decision != :waiting and report.decision != :rejected
}

// There are accepted blinks on three different tracks, and trusted clocks on two.
spec fn has_enough(reports: [Report]) -> Bool {
  any a in reports {
    any b in reports {
      any c in reports {
        is_accepted_blink(a)
          and is_accepted_blink(b)
          and is_accepted_blink(c)
          and settle_an_ellipse(a, b, c)
      }
    }
  }
}

// `solution` is the night's outcome.
pub fn parts_in(night: Occultation, solution: Solution) -> List<Part> {
  claim result.size == night.reports.size
  claim every at, part in result { part.report == night.reports[at] }
  claim if flags_every_crossing(solution, night) {
    every part in result {
      (part.role is :crossed(_)) == needs_flag(part.report, solution)
    }
  }

  // The note names every report that the outline was fitted to, and no other, as one that it uses.
  claim every part in result {
    (part.role is :essential | :leaned_on(_) | :supporting(_))
      == (solution.fitting is :fitted(_) and is_accepted_blink(part.report))
  }

  claim every part in result {
    (part.role == :waiting) == (part.report.decision == :waiting)
      and (part.role == :rejected) == (part.report.decision == :rejected)
  }

  claim if identical(solution.fitting, fit_lines(solution.lines)) {
    every part in result { is_measured_by_the_rest(part, night.speed, solution) }
  }

  night.reports.map(report => part_of(report, night, solution))
}

// Every blink, whatever was decided about it, is set against the fit of all the outcome's lines but
// its own. It has no figures just when that fit has no outline.
spec fn is_measured_by_the_rest(part: Part, speed: Speed, solution: Solution) -> Bool {
  line = Line.of(part.report, speed) else return part.misfit is none
  :fitted(rest) =
    fit_lines(solution.lines.filter(it => it.id != part.report.id)) else return part.misfit is none

  part.misfit is some(misfit)
    and identical(misfit.excess, line.chord.length_km() - rest.outline.length_at(line.track))
    and identical(
      misfit.lateness,
      (line.chord.middle_km() - rest.outline.middle_at(line.track)) / km(speed),
    )
}

// The harm would be a line that looks better or loses its figures for having been accepted, or a
// figure that's swayed by a miss, or by a report that's waiting or rejected. Only a known
// correction may move its time.
pub proof fn accepting_never_flatters_a_line(a: Occultation, b: Occultation, at: Int) {
  require 0 <= at < a.reports.size and at < b.reports.size
  require a.speed == b.speed and a.reports[at].seen == b.reports[at].seen
  require other_blinks(a, a.reports[at].id) == other_blinks(b, b.reports[at].id)

  spec in_a = parts_in(a, outcome(a))[at]
  spec in_b = parts_in(b, outcome(b))[at]
  claim (in_a.misfit is none) == (in_b.misfit is none)
  claim if in_a.misfit is some(first) and in_b.misfit is some(second) {
    identical(first.excess, second.excess)
      and (in_a.report.decision.known_correction() != in_b.report.decision.known_correction()
        or identical(first.lateness, second.lateness))
  }

  the_rest_are_the_other_blinks(a, a.reports[at].id)
  the_rest_are_the_other_blinks(b, b.reports[at].id)
  prove is_measured_by_the_rest(in_a, a.speed, outcome(a))
  prove is_measured_by_the_rest(in_b, b.speed, outcome(b))
}

spec fn other_blinks(night: Occultation, id: Int) -> [Report] {
  night.reports.filter(is_accepted_blink).filter(it => it.id != id)
}

proof fn the_rest_are_the_other_blinks(night: Occultation, id: Int) {
  claim identical(
    outcome(night).lines.filter(it => it.id != id),
    other_blinks(night, id).filter_map(it => Line.of(it, night.speed)),
  )

  spec blinks = night.reports.filter(is_accepted_blink)
  prove identical(outcome(night).lines, blinks.filter_map(it => Line.of(it, night.speed)))
  leaving_a_line_out(blinks, night.speed, id)
}

proof fn leaving_a_line_out(reports: [Report], speed: Speed, id: Int) {
  claim identical(
    reports.filter_map(it => Line.of(it, speed)).filter(it => it.id != id),
    reports.filter(it => it.id != id).filter_map(it => Line.of(it, speed)),
  )

  if not reports.is_empty() { leaving_a_line_out(reports[..reports.size - 1], speed, id) }
}

fn part_of(report: Report, night: Occultation, solution: Solution) -> Part {
  // With many reports, this fit takes most of the outcome's time, so it's made once for both uses.
  without = outline_without(report.id, solution)
  Part {
    report,
    role: role_of(report, night, solution, without),
    misfit: misfit_of(report, night.speed, without),
  }
}

// There may be one even if the outcome has none, when this report's line is what spoils it.
fn outline_without(id: Int, solution: Solution) -> Outline? {
  if not solution.lines.any(it => it.id == id) { return solution.outline() }
  :fitted(found) = fit_lines(solution.lines.filter(it => it.id != id)) else return none
  found.outline
}

fn misfit_of(report: Report, speed: Speed, outline: Outline?) -> Misfit? {
  (try Line.of(report, speed)).misfit(try outline, speed)
}

fn role_of(report: Report, night: Occultation, solution: Solution, without: Outline?) -> Role {
  if report.decision is :waiting { return :waiting }
  if report.decision is :rejected { return :rejected }
  outline = solution.outline() else return :no_outline_yet
  if not report.is_miss() { return role_of_line(outline, without else return :essential) }

  depth = outline.depth_of(report.seen.track)
  if solution.is_flagged(report.id) { return :crossed(depth) }
  if is_nearest_miss(report.seen.track, night, outline) {
    :bounds(-depth)
  } else {
    :farther_out(-depth)
  }
}

fn role_of_line(outline: Outline, without: Outline) -> Role {
  effect = Effect {
    edge_shift: outline.distance_to(without),
    diameter_change: without.diameter() - outline.diameter(),
  }

  is_large = effect.edge_shift > leaning_percent / 100.0 * outline.diameter() / 2.0
  if is_large { :leaned_on(effect) } else { :supporting(effect) }
}

fn is_nearest_miss(track: Int, night: Occultation, outline: Outline) -> Bool {
  misses = night.reports.filter(it => it.is_miss() and it.decision.is_accepted())
  not misses.any(
    it => outline.north < it.seen.track < track or track < it.seen.track < outline.south
  )
}
