// A night as the page's first version saved it, when a report could still be in it twice.
import json { Json }
import ./chord { Speed }
import ./matching { are_copies }
import ./report { Decision, Report }

pub type OccultationV1 {
  pub readonly name: Text,
  pub readonly speed: Speed,
  pub readonly reports: List<Report> = [],
  pub readonly next_id: Int = 1,
}
  claim every report in @reports { report.seen.site is none }
  claim every report in @reports { report.id < @next_id }
  // allow(slow-guard): even the best observed occultations have only a few hundred reports.
  claim every later in 0..@reports.size {
    every earlier in 0..later { @reports[earlier].id < @reports[later].id }
  }

pub OccultationV1 is Json

// Of a report's copies, this keeps the one whose decision ranks first, or the earliest of those.
pub fn without_copies(reports: [Report]) -> List<Report> {
  reports.filter(report => not reports.any(it => displaces(it, report)))
}

fn displaces(a: Report, b: Report) -> Bool {
  are_copies(a.seen, b.seen) and (rank(a.decision), a.id) < (rank(b.decision), b.id)
}

table rank(decision: Decision) -> Int {
  :accepted(_) => 0
  :offset      => 1
  :waiting     => 2
  :rejected    => 3
}
