// The page's state: the night that's being worked on, and which report is under review.
import ./examples/examples
import ./rules/report { Report }
import ./rules/review { review }

pub var night = examples.halloran()

var chosen: Int? = none

// Until one is chosen, or if that one has gone, it's the first that's waiting.
pub live current: Report? =
  @night.reports.min_by(it => (it.id != @chosen, it.decision is not :waiting))

pub live current_review = @current.map(it => review(@night, it))

pub fn choose(id: Int) { @chosen = id }
