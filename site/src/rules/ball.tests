// A night that's easy to work out by hand: a ball of radius 50 km, whose shadow moves at 10 km/s.
// Its tracks make the right triangles 30-40-50 and 14-48-50.
import json { Json }
import ./occultation { Occultation }
import ./report { Observation, Report, Timing }

// The times are in milliseconds from the predicted middle.
pub fn blink(observer: Str, north_km: Int, from: Int, to: Int) -> Observation {
  Observation {
    observer,
    track: north_km * 1000,
    sighting: :blink(Timing {
      predicted: 7_200_000,
      vanished: 7_200_000 + from,
      duration: to - from,
      margin: 20,
    }),
  }
}

pub fn miss(observer: Str, north_km: Int) -> Observation {
  Observation { observer, track: north_km * 1000, sighting: :miss }
}

// Reports 1 to 5 are exact, and any others follow them.
pub fn ball(others: [Observation] = []) -> Occultation {
  var night = Occultation("Ball", 10_000)
  night.add(blink("Ann", 0, -5000, 5000))
  night.add(blink("Bo", 30, -4000, 4000))
  night.add(blink("Cy", -40, -3000, 3000))
  night.add(blink("Di", -14, -4800, 4800))
  night.add(blink("Ed", 40, -3000, 3000))
  add_all(edit night, others)
  night
}

fn add_all(edit night: Occultation, others: [Observation]) {
  for seen in others {
    _ = night.add(seen) else panic("{seen.observer}’s report should be new")
  }
}

pub fn accept_all(edit night: Occultation) {
  for id in night.reports.map(it => it.id) { night.decide(id, :accepted(0)) }
}

// The ball's first three reports, accepted, which are just enough for its outline.
pub fn bare_ball(others: [Observation] = []) -> Occultation {
  var night = Occultation("Ball", 10_000)
  for report in ball().reports[..3] { night.add(report.seen) }
  accept_all(edit night)
  add_all(edit night, others)
  night
}

type OldSave { stet_version: Int = 2, name: Text, speed: Int, reports: List<Report>, next_id: Int }

OldSave is Json

// The night as it would have been saved with these too, when only an exact copy was kept out.
pub fn with_twins(night: Occultation, twins: [Observation]) -> Occultation {
  var reports = copy night.reports
  for seen in twins {
    if reports.any(
      it => it.seen.repeats(Observation { ..seen, observer: it.seen.observer })
        and it.seen.has_observer_of(seen)
    ) {
      continue
    }

    reports.push(Report { id: reports.size + 1, seen })
  }

  saved = OldSave { name: night.name, speed: night.speed, reports, next_id: reports.size + 1 }
  json.decode_saved<Occultation>(json.encode(saved))
}

// Four of the ball's five lines are near its edges. They're exact and accepted.
pub fn edgy_ball(others: [Observation] = []) -> Occultation {
  var night = Occultation("Ball", 10_000)
  night.add(blink("Ann", 0, -5000, 5000))
  night.add(blink("Bo", 48, -1400, 1400))
  night.add(blink("Cy", -48, -1400, 1400))
  night.add(Observation { ..blink("Di", 0, -1760, 1760), track: 46_800 })
  night.add(Observation { ..blink("Ed", 0, -1760, 1760), track: -46_800 })
  accept_all(edit night)
  add_all(edit night, others)
  night
}

// The times are in milliseconds after 02:00:00, and the middle was predicted for 02:00:30.
pub fn timed(observer: Str, north_meters: Int, from: Int, to: Int) -> Observation {
  blink(observer, 0, from, to).moved_to(north_meters, 7_230_000)
}

// They're all waiting.
pub fn night_of(reports: [Observation], speed: Int = 10_000) -> Occultation {
  var night = Occultation("Ball", speed)
  add_all(edit night, reports)
  night
}

// The ball at 02:00:30, with no line further north than 30 km. Reports 1 to 5 are exact and
// accepted.
pub fn settled_ball(others: [Observation] = []) -> Occultation {
  var night = night_of([
    timed("Ann", 0, 25_000, 35_000),
    timed("Bo", 30_000, 26_000, 34_000),
    timed("Cy", -40_000, 27_000, 33_000),
    timed("Di", 14_000, 25_200, 34_800),
    timed("Ed", -30_000, 26_000, 34_000),
  ])

  accept_all(edit night)
  add_all(edit night, others)
  night
}
