// The page's state: the night that's being worked on, and which report is under review.
import storage
import extra/undo
import ./examples/examples
import ./rules/chord { Speed }
import ./rules/occultation { Occultation }
import ./rules/prediction { Prediction }
import ./rules/report { Correction, Decision, Observation, Report }
import ./rules/review { review }
import ./text/details { Details }
import ./text/entry { Entry }
import ./text/names { names_in }
import ./text/units
import ./text/wording { listed }

pub table Stage | label: Str {
  review        | "Review"
  outcome       | "Outcome"
}

// Why what's in a form wasn't saved. The names are those of the reports that are in the way.
pub type Refusal =
  | matches(name: Text, has_site: Bool)
  | star_down(names: List<Text>)
  | has_sites
  | changed_elsewhere

pub fn Refusal.advice(self) -> Text {
  match self {
    :matches(name, has_site) => "This matches {name}’s report in at least two of observer, {if has_site { "site" } else { "track" }} and times, so it wasn’t saved. Edit that one instead."
    :star_down(names) =>
      "This would put the star below the horizon for {listed(names)}, so it wasn’t saved."
    :has_sites => "The prediction can’t be removed while any report has a site."
    :changed_elsewhere =>
      "Another tab has changed this, so it wasn’t saved. Cancel, and edit it again."
  }
}

// Undo also goes back to the report that was under review.
data Snapshot { night: Occultation, chosen: Int?, stage: Stage }

// A clock correction that's being tried on a report, as typed. It isn't saved until it's accepted.
data Trial { report: Report, typed: Text }

// Undoing past another tab's change would erase it.
live saved = storage.slot("night", examples.halloran(), on.outside_change: @history.clear())

pub var stage = Stage.review

var history = undo.History<Snapshot>.new()
var chosen: Int? = none
var trial: Trial? = none

pub live night = @saved.value

pub live details = Details {
  name: @night.name,
  motion: if @night.prediction is some(it) { :predicted(it) } else { :typed(@night.speed) },
}

pub live is_unreadable = @saved.is_unreadable
pub live can_undo = @history.can_undo()
pub live can_redo = @history.can_redo()

// Until one is chosen, or if that one has gone, it's the first that's waiting.
pub live current: Report? =
  @night.reports.min_by(it => (it.id != @chosen, it.decision is not :waiting))

// A trial lapses if its report changes, as it may in another tab.
live tried_text: Text? = if @trial?.report == @current { @trial?.typed } else { none }
live saved_correction = @current?.decision.known_correction() else 0

pub live correction_text =
  @tried_text else (if @saved_correction == 0 { "" } else { units.thousandths(@saved_correction) })

// It's none while what's typed can't be read.
pub live correction = units.read_correction(@correction_text)

pub live current_review = @current.map(report => {
  if @tried_text is none { return review(@night, report) }
  review(@night, Report { ..report, decision: :accepted(@correction else 0) })
})

pub fn show(wanted: Stage) { @stage = wanted }

pub fn choose(id: Int?) {
  @chosen = id
  @trial = none
  @stage = :review
}

// Goes up or down the queue, and round from one end to the other.
pub fn move_by(places: Int) {
  at = @night.reports.find_where(it => it.id == @current?.id) else return
  choose(@night.reports[(at + places).floor_mod(@night.reports.size)].id)
}

pub fn try_correction(typed: Str) {
  report = @current else return
  @trial = Trial { report, typed }
}

// Decides the report under review, and moves on to the next that's waiting, or else the outcome.
pub fn decide(decision: Decision) {
  report = @current else return
  if @stage is not :review or (decision is :offset and report.is_miss()) { return }

  id = report.id
  change(it => it.decide(id, decision))
  choose(if decision is :waiting { id } else { @night.next_waiting(id) else id })
  if @night.waiting_count() == 0 { @stage = :outcome }
}

// Adds reports to the queue, and brings up the first of them. Returns how many were new, since one
// that matches another is left out, so that no report is judged by its earlier self.
pub fn add(observations: [Observation]) -> ignorable Int {
  first_new = @night.reports.size
  change(it => for seen in observations { it.add(seen) })
  if @night.reports.get(first_new) is some(report) { choose(report.id) }
  @night.reports.size - first_new
}

pub fn add_one(seen: Observation) -> Refusal? {
  if add([seen]) > 0 { none } else { @night.match_of(seen).map(refusal_for) }
}

// `before` is the report as the form found it. If another tab has removed it since, what was typed
// is added as a new one. If that tab has changed it, or opened a night in which its id is someone
// else's, then saving would undo that change, and adding would give the report a twin. A new
// prediction changes nothing that the form has.
pub fn amend(before: Report, seen: Observation) -> Refusal? {
  now = @night.report(before.id) else return add_one(seen)
  if Entry.of(now.seen) != Entry.of(before.seen) { return :changed_elsewhere }

  var is_amended = false
  change(it => is_amended = it.amend(before.id, seen))
  choose(before.id)
  if is_amended { none } else { @night.match_of(seen, own_id: before.id).map(refusal_for) }
}

fn refusal_for(first: Report) -> Refusal {
  :matches(names_in(@night, [first])[0], first.seen.site is not none)
}

pub fn remove(id: Int) {
  change(it => it.remove(id))
  choose(@night.next_waiting(id))
}

// `before` is the details as the form found them.
pub fn describe(before: Details, wanted: Details) -> Refusal? {
  if @details != before { return :changed_elsewhere }
  var changed = copy @night
  changed.name = wanted.name
  match wanted.motion {
    :typed(speed) => {
      if not changed.drop_prediction() { return :has_sites }
      changed.set_speed(speed)
    }
    :predicted(prediction) => {
      in_the_dark = changed.predict(prediction)
      if not in_the_dark.is_empty() { return :star_down(names_in(@night, in_the_dark)) }
    }
  }

  change(it => it = copy changed)
  none
}

pub fn start(wanted: Details) {
  open(match wanted.motion {
    :typed(speed) => Occultation(wanted.name, speed)
    :predicted(prediction) => Occultation.predicted(wanted.name, prediction)
  })
}

pub fn open(other: Occultation) {
  change(it => it = other)
  choose(none)
}

pub fn go_back() {
  var state = snapshot()
  if @history.undo(edit state) { restore(state) }
}

pub fn go_forward() {
  var state = snapshot()
  if @history.redo(edit state) { restore(state) }
}

// Makes and saves one change that can be undone.
fn change(make: fn(edit Occultation)) {
  var changed = copy @night
  make(edit changed)
  if changed == @night { return }
  @history.record(snapshot())
  @saved.set(changed)
}

fn snapshot() -> Snapshot {
  Snapshot { night: @night, chosen: @current?.id, stage: @stage }
}

fn restore(state: Snapshot) {
  @saved.set(state.night)
  choose(state.chosen)
  @stage = state.stage
}
