// A line that's being dragged. That's only a trial, since the place that she drags it to comes from
// the other reports. So it's kept apart from the desk, which has all that can be saved.
import ../desk
import ../rules/chord { Speed, km }
import ../rules/report { Correction, Report, day }
import ../rules/review { Review, review }

// A drag tries corrections. `client_x` and `first` are where it began, and `tried` is the one that
// would put the line where the pointer has moved to.
data Grip { report: Int, pointer: Int, client_x: F64, first: Correction, tried: Correction? = none }

var grip: Grip? = none

// A key can bring up the next report in the middle of a drag, and that one mustn't move.
live tried: Correction? = if @grip?.report == desk.current?.id { @grip?.tried } else { none }

// The desk's review, with its line wherever that's being held.
pub live shown_review = if @tried is some(correction) and desk.current is some(report) {
  some(review(desk.night, Report { ..report, decision: :accepted(correction) }))
} else {
  desk.current_review
}

// Takes hold of the line that's under review.
pub fn take_hold(event: PointerEvent) {
  if event.button != 0 { return }
  shown = @shown_review else return
  @grip = Grip {
    report: shown.report.id,
    pointer: event.id,
    client_x: event.client_x,
    first: first_correction(shown, desk.night.speed),
  }
}

// An offset line has a slide and no correction, so its drag begins with a correction of that size.
// The two put it in the same place, unless that's half a day or more from its predicted time.
fn first_correction(shown: Review, speed: Speed) -> Correction {
  match shown.others.slide_of(shown.report, speed) {
    some(slide) => slide.milliseconds
    none => shown.report.decision.known_correction()
  }
}

// `scale` is in the screen's pixels to the kilometer.
pub fn follow(event: PointerEvent, scale: F64) {
  held = @grip else return
  if held.pointer != event.id { return }
  seconds = (event.client_x - held.client_x) / scale / km(desk.night.speed)
  ms = F64(held.first) + 1000.0 * seconds

  // Whole days make no difference, and a line that's corrected by one has to move both ways.
  @grip = Grip { ..held, tried: ms.round().to_int_clamped() % day }
}

pub fn let_go() { @grip = none }
