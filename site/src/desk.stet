// The page's state: the night that's being worked on, and which report is under review.
import storage
import extra/undo
import ./examples/examples
import ./rules/occultation { Occultation }
import ./rules/report { Decision, Report }
import ./rules/review { review }

// Undo also goes back to the report that was under review.
data Snapshot { night: Occultation, chosen: Int? }

// Undoing past another tab's change would erase it.
live saved = storage.slot("night", examples.halloran(), on.outside_change: @history.clear())

var history = undo.History<Snapshot>.new()
var chosen: Int? = none

pub live night = @saved.value
pub live is_unreadable = @saved.is_unreadable
pub live can_undo = @history.can_undo()
pub live can_redo = @history.can_redo()

// Until one is chosen, or if that one has gone, it's the first that's waiting.
pub live current: Report? =
  @night.reports.min_by(it => (it.id != @chosen, it.decision is not :waiting))

pub live current_review = @current.map(it => review(@night, it))

pub fn choose(id: Int?) { @chosen = id }

// Decides the report under review, and moves on to the next that's waiting.
pub fn decide(decision: Decision) {
  id = @current?.id else return
  change(it => it.decide(id, decision))
  choose(if decision is :waiting { id } else { @night.next_waiting(id) else id })
}

pub fn go_back() {
  var state = snapshot()
  if @history.undo(edit state) { restore(state) }
}

pub fn go_forward() {
  var state = snapshot()
  if @history.redo(edit state) { restore(state) }
}

// Makes and saves one change that can be undone.
fn change(make: fn(edit Occultation)) {
  var changed = copy @night
  make(edit changed)
  if changed == @night { return }
  @history.record(snapshot())
  @saved.set(changed)
}

fn snapshot() -> Snapshot { Snapshot { night: @night, chosen: @current?.id } }

fn restore(state: Snapshot) {
  @saved.set(state.night)
  choose(state.chosen)
}
