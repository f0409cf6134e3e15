// One passage of an asteroid before a star, with its queue of reports.
import json { Json }
import ./chord { Speed }
import ./first_version { OccultationV1, without_copies }
import ./matching {
  agree_in_two_of_three, are_copies, are_matching, have_same_measurements, have_same_observer,
  is_mended_blink,
}
import ./prediction { Prediction, is_placed, is_star_down, placed, speed_of }
import ./report { Decision, Observation, Report, is_moved }

pub type Occultation {
  pub name: Text,
  pub readonly speed: Speed,
  pub readonly prediction: Prediction? = none,
  pub readonly reports: List<Report> = [],
  next_id: Int = 1,
}
  // What a prediction gives is never typed over, or left from an earlier one.
  claim if @prediction is some(it) { @speed == speed_of(it) }
  claim every report in @reports { is_placed(report.seen, @prediction) }
  // A report is left out of a fit by its id, so no two may share one.
  claim every report in @reports { report.id < @next_id }
  // allow(slow-guard): even the best observed occultations have only a few hundred reports.
  claim every later in 0..@reports.size {
    every earlier in 0..later { @reports[earlier].id < @reports[later].id }
  }
  // Leaving a report out would do no good if its copy stayed in.
  // allow(slow-guard): as above.
  claim every a in @reports {
    every b in @reports { a.id == b.id or not are_copies(a.seen, b.seen) }
  }

pub fn Occultation.new(name: Str, speed: Speed) -> Occultation { Occultation { name, speed } }

pub fn Occultation.predicted(name: Str, prediction: Prediction) -> Occultation {
  Occultation { name, speed: speed_of(prediction), prediction }
}

pub fn Occultation.set_speed(edit self, speed: Speed) {
  require @prediction is none
  claim identical(self, Occultation { ..old self, speed })

  @speed = speed
}

// Places every site afresh. If that would put the star below any reports' horizons, it returns
// those, and changes nothing.
pub fn Occultation.predict(edit self, prediction: Prediction) -> List<Report> {
  claim result == old @reports.filter(it => is_star_down(it.seen, prediction))
  claim if result.is_empty() { @prediction == prediction } else { identical(self, old self) }

  // The harm would be a report that's lost, or anything that was seen or decided being altered.
  claim @name == old @name and @reports.size == old @reports.size
  claim every at, before in old @reports {
    @reports[at] == Report { ..before, seen: @reports[at].seen }
      and is_moved(before.seen, @reports[at].seen)
      and (before.seen.site is not none or @reports[at] == before)
  }

  in_the_dark = @reports.filter(it => placed(it.seen, prediction) is none)
  if not in_the_dark.is_empty() { return in_the_dark }
  @reports = @reports.map(it => {
    Report { ..it, seen: placed(it.seen, prediction) else panic("the star is up for them all") }
  })

  @prediction = prediction
  @speed = speed_of(prediction)
  []
}

// The harm would be a site whose place depends on what was typed, on the other reports or on an
// earlier prediction.
pub proof fn only_the_prediction_places_a_site(
  a: Occultation,
  b: Occultation,
  in_a: Report,
  in_b: Report,
) {
  require a.prediction == b.prediction and a.reports.has(in_a) and b.reports.has(in_b)
  require in_a.seen.site is not none and in_a.seen.site == in_b.seen.site

  claim a.prediction is not none and a.speed == b.speed and in_a.seen.track == in_b.seen.track
  claim if in_a.seen.sighting is :blink(first) and in_b.seen.sighting is :blink(second) {
    first.predicted == second.predicted
  }
}

// Returns false, and changes nothing, while any report has a site. The speed stays.
pub fn Occultation.drop_prediction(edit self) -> Bool {
  claim result == every report in old @reports { report.seen.site is none }
  claim identical(
    self,
    if result { Occultation { ..old self, prediction: none } } else { old self },
  )

  if @reports.any(it => it.seen.site is not none) { return false }
  @prediction = none
  true
}

pub fn Occultation.report(self, id: Int) -> Report? { @reports.first_where(it => it.id == id) }

// The first report that this one matches. If it's an edit, `own_id` is the report it's for.
pub fn Occultation.match_of(self, seen: Observation, own_id: Int? = none) -> Report? {
  claim match result {
    some(found) =>
      @reports.has(found) and found.id != own_id and agree_in_two_of_three(found.seen, seen)
    none => every report in @reports {
      report.id == own_id or not agree_in_two_of_three(report.seen, seen)
    }
  }

  @reports.first_where(it => it.id != own_id and are_matching(it.seen, seen))
}

// Puts a report at the end of the queue and returns its id, unless it matches one that's there.
pub fn Occultation.add(edit self, seen: Observation) -> ignorable Int? {
  require is_placed(seen, @prediction)
  claim @speed == old @speed and @prediction == old @prediction
  claim (result is none) == any report in old @reports { agree_in_two_of_three(report.seen, seen) }
  claim match result {
    some(added) => @reports == old @reports + [Report { id: added, seen, decision: :waiting }]
    none => identical(self, old self)
  }

  // The harm would be a blink that's judged by its earlier self.
  claim every first in old @reports {
    if is_mended_blink(first.seen, seen) { result is none }
  }

  if @match_of(seen) is not none { return none }
  id = @next_id
  @reports.push(Report { id, seen })
  @next_id += 1
  id
}

// Whether some report already says all that this one does. One that only matches it may not.
pub fn Occultation.has_details_of(self, seen: Observation) -> Bool {
  @reports.any(it => {
    have_same_measurements(it.seen, seen)
      and (seen.remarks.is_empty() or it.seen.remarks == seen.remarks)
      and have_same_observer(it.seen, seen)
  })
}

pub fn Occultation.remove(edit self, id: Int) {
  claim @speed == old @speed and @prediction == old @prediction
  claim every report in @reports { report.id != id }
  claim @reports == old @reports.filter(it => it.id != id)

  if @reports.find_where(it => it.id == id) is some(at) { _ = @reports.remove(at) }
}

// A decision never alters what was observed, or what was decided about another report.
pub fn Occultation.decide(edit self, id: Int, decision: Decision) {
  claim @speed == old @speed and @prediction == old @prediction
  claim @reports.size == old @reports.size
  claim every at, before in old @reports {
    @reports[at] == if before.id == id { Report { ..before, decision } } else { before }
  }

  if @reports.find_where(it => it.id == id) is some(at) { @reports[at].decision = decision }
}

// A decision was about the old measurements, so the report waits again if those have changed.
// Returns false, and changes nothing, if there's no such report or it would match another.
pub fn Occultation.amend(edit self, id: Int, seen: Observation) -> ignorable Bool {
  require is_placed(seen, @prediction)
  spec is_there = any report in old @reports { report.id == id }
  spec has_match = any report in old @reports {
    report.id != id and agree_in_two_of_three(report.seen, seen)
  }

  claim result == (is_there and not has_match)
  claim every first in old @reports {
    if first.id != id and is_mended_blink(first.seen, seen) { not result }
  }

  claim @speed == old @speed and @prediction == old @prediction
  claim if not result { identical(self, old self) }
  claim @reports.size == old @reports.size
  claim every at, before in old @reports {
    if result and before.id == id {
      is_amended(before, seen, @reports[at])
    } else {
      @reports[at] == before
    }
  }

  if @match_of(seen, own_id: id) is not none { return false }
  at = @reports.find_where(it => it.id == id) else return false
  before = @reports[at]
  decision = if have_same_measurements(before.seen, seen) { before.decision } else { :waiting }
  @reports[at] = Report { id, seen, decision }
  true
}

spec fn is_amended(before: Report, seen: Observation, after: Report) -> Bool {
  is_remeasured = seen.site != before.seen.site
    or seen.track != before.seen.track
    or seen.sighting != before.seen.sighting
  after == Report {
    id: before.id,
    seen,
    decision: if is_remeasured { :waiting } else { before.decision },
  }
}

pub fn Occultation.waiting_count(self) -> Int { @reports.count(it => it.decision is :waiting) }

// The id of the report whose turn comes after this one's. Any that were skipped come round again.
pub fn Occultation.next_waiting(self, after: Int) -> Int? {
  claim (result is none) == every report in @reports { report.decision is not :waiting }
  claim if result is some(id) {
    any report in @reports { report.id == id and report.decision is :waiting }
  }

  if @reports.first_where(it => it.decision is :waiting and it.id > after) is some(later) {
    return later.id
  }

  @reports.first_where(it => it.decision is :waiting)?.id
}

pub Occultation is Json {
  is_saved = true
  version = 2

  fn upgrade(take old: OccultationV1) -> Occultation {
    claim never panics

    reports = without_copies(old.reports)
    Occultation { name: old.name, speed: old.speed, reports, next_id: old.next_id }
  }
}
