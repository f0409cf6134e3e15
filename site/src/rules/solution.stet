// An outline together with its flags. The page gets every outline as part of a Solution.
import ./chord { Slide, Speed }
import ./fit { Fit, Fitting, fit_lines }
import ./line { Line }
import ./occultation { Occultation }
import ./outline { Outline }
import ./report { Report }

pub type Solution {
  pub readonly lines: List<Line>,
  pub readonly fitting: Fitting,
  pub readonly crossed: List<Report>,
}

pub fn solve(night: Occultation, take lines: List<Line>) -> Solution {
  claim identical(result.lines, lines) and identical(result.fitting, fit_lines(lines))
  claim flags_every_crossing(result, night)

  fitting = fit_lines(lines)
  crossed = match fitting {
    :fitted(found) => night.reports.filter(it => is_contradicted(it, found.outline))
    :lacking(_) => []
  }

  Solution { lines, fitting, crossed }
}

// A report is flagged if it's an accepted miss whose track the outline so much as touches, and
// only then.
pub spec fn flags_every_crossing(solution: Solution, night: Occultation) -> Bool {
  solution.crossed == night.reports.filter(report => needs_flag(report, solution))
}

pub spec fn needs_flag(report: Report, solution: Solution) -> Bool {
  solution.fitting is :fitted(found) and is_crossed_miss(report, found.outline)
}

pub spec fn is_crossed_miss(report: Report, outline: Outline) -> Bool {
  report.seen.sighting == :miss
    and report.decision != :waiting
    and report.decision != :rejected
    and outline.south <= report.seen.track <= outline.north
}

pub fn is_contradicted(report: Report, outline: Outline) -> Bool {
  claim result == is_crossed_miss(report, outline)

  report.is_miss() and report.decision.is_accepted() and outline.crosses(report.seen.track)
}

pub fn Solution.fit(self) -> Fit? {
  if @fitting is :fitted(found) { found } else { none }
}

pub fn Solution.outline(self) -> Outline? { @fit()?.outline }
pub fn Solution.is_flagged(self, id: Int) -> Bool { @crossed.any(it => it.id == id) }

// How far a line whose clock was offset is slid, to meet this outline. It's none for any other
// report, and if there's no outline.
pub fn Solution.slide_of(self, report: Report, speed: Speed) -> Slide? {
  if report.decision is not :offset { return none }
  (try Line.of(report, speed)).slide_onto(try @outline(), speed)
}
