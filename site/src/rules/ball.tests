// A night that's easy to work out by hand: a ball of radius 50 km, whose shadow moves at 10 km/s.
// Its tracks make the right triangles 30-40-50 and 14-48-50.
import json { Json }
import ./occultation { Occultation }
import ./report { Observation, Report, Timing }

// Every blink is predicted for 02:00:30.
const predicted = 7_230_000

// The times are in milliseconds from the predicted one, and so is their error.
pub fn blink(observer: Str, north_km: F64, from: Int, to: Int, margin: Int = 20) -> Observation {
  timing = Timing { predicted, vanished: predicted + from, duration: to - from, margin }
  Observation { observer, track: in_meters(north_km), sighting: :blink(timing) }
}

pub fn miss(observer: Str, north_km: F64) -> Observation {
  Observation { observer, track: in_meters(north_km), sighting: :miss }
}

fn in_meters(km: F64) -> Int {
  (km * 1000.0).round().to_int() else panic("it should be a number")
}

// Reports 1 to 5 are exact, and any others follow them.
pub fn ball(others: [Observation] = []) -> Occultation {
  var night = Occultation("Ball", 10_000)
  night.add(blink("Ann", 0, -5000, 5000))
  night.add(blink("Bo", 30, -4000, 4000))
  night.add(blink("Cy", -40, -3000, 3000))
  night.add(blink("Di", -14, -4800, 4800))
  night.add(blink("Ed", 40, -3000, 3000))
  add_all(edit night, others)
  night
}

fn add_all(edit night: Occultation, others: [Observation]) {
  for seen in others {
    _ = night.add(seen) else panic("{seen.observer}’s report should be new")
  }
}

pub fn accept_all(edit night: Occultation) {
  for id in night.reports.map(it => it.id) { night.decide(id, :accepted(0)) }
}

// The ball's first three reports, accepted, which are just enough for its outline.
pub fn bare_ball(others: [Observation] = []) -> Occultation {
  var night = Occultation("Ball", 10_000)
  for report in ball().reports[..3] { night.add(report.seen) }
  accept_all(edit night)
  add_all(edit night, others)
  night
}

type OldSave { stet_version: Int = 2, name: Text, speed: Int, reports: List<Report>, next_id: Int }

OldSave is Json

// The night as it would have been saved with these too, when only an exact copy was kept out.
pub fn with_twins(night: Occultation, twins: [Observation]) -> Occultation {
  var reports = copy night.reports
  for seen in twins {
    if reports.any(
      it => it.seen.repeats(Observation { ..seen, observer: it.seen.observer })
        and it.seen.has_observer_of(seen)
    ) {
      continue
    }

    reports.push(Report { id: reports.size + 1, seen })
  }

  saved = OldSave { name: night.name, speed: night.speed, reports, next_id: reports.size + 1 }
  json.decode_saved<Occultation>(json.encode(saved))
}

// Four of the ball's five lines are near its edges. They're exact and accepted.
pub fn edgy_ball(others: [Observation] = []) -> Occultation {
  var night = Occultation("Ball", 10_000)
  night.add(blink("Ann", 0, -5000, 5000))
  night.add(blink("Bo", 48, -1400, 1400))
  night.add(blink("Cy", -48, -1400, 1400))
  night.add(blink("Di", 46.8, -1760, 1760))
  night.add(blink("Ed", -46.8, -1760, 1760))
  accept_all(edit night)
  add_all(edit night, others)
  night
}

// They're all waiting.
pub fn night_of(reports: [Observation], speed: Int = 10_000) -> Occultation {
  var night = Occultation("Ball", speed)
  add_all(edit night, reports)
  night
}

// The ball, with no line further north than 30 km. Reports 1 to 5 are exact and
// accepted.
pub fn settled_ball(others: [Observation] = []) -> Occultation {
  var night = night_of([
    blink("Ann", 0, -5000, 5000),
    blink("Bo", 30, -4000, 4000),
    blink("Cy", -40, -3000, 3000),
    blink("Di", 14, -4800, 4800),
    blink("Ed", -30, -4000, 4000),
  ])

  accept_all(edit night)
  add_all(edit night, others)
  night
}
