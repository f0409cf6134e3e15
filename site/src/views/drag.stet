// A line that's being dragged. That's only a trial, since the place that she drags it to comes from
// the other reports. So it's kept apart from the desk, which has all that can be saved.
import ../desk
import ../rules/chord { km }
import ../rules/report { Correction, Report, day }
import ../rules/review { review }

// `client_x` and `correction` are how things stood when the line was taken hold of, and `tried` is
// the correction that would put it where the pointer has moved to.
data Grip { report: Int, pointer: Int, client_x: F64, correction: Int, tried: Correction? = none }

var grip: Grip? = none

// A key can bring up the next report in the middle of a drag, and that one mustn't move.
live tried: Correction? = if @grip?.report == desk.current?.id { @grip?.tried } else { none }

// The desk's review, with its line wherever that's being held.
pub live shown_review = if @tried is some(correction) and desk.current is some(report) {
  some(review(desk.night, Report { ..report, decision: :accepted(correction) }))
} else {
  desk.current_review
}

// `correction` is the one that the line is drawn with.
pub fn take_hold(report: Int, correction: Int, event: PointerEvent) {
  if event.button != 0 { return }
  @grip = Grip { report, pointer: event.id, client_x: event.client_x, correction }
}

// `scale` is in the screen's pixels to the kilometer.
pub fn follow(event: PointerEvent, scale: F64) {
  held = @grip else return
  if held.pointer != event.id { return }
  seconds = (event.client_x - held.client_x) / scale / km(desk.night.speed)
  ms = F64(held.correction) + 1000.0 * seconds

  // Whole days make no difference, and a line that's corrected by one has to move both ways.
  @grip = Grip { ..held, tried: ms.round().to_int_clamped() % day }
}

pub fn let_go() { @grip = none }
