// Builds the tests' reports and nights. Most are of the ball, which is easy to work out by hand.
// Its radius is 50 km, so a line on a track of 14, 30, 40 or 48 km reaches 48, 40, 30 or 14 km to
// each side. Its shadow moves at 10 km/s.
import json { Json }
import random
import ./matching { are_copies, have_same_observer }
import ./occultation { Occultation }
import ./report { Observation, Report, Timing }

// Every blink is predicted for 02:00:30.
const predicted = 7_230_000

// The times are in milliseconds from the predicted one, and their error is in milliseconds too.
pub fn blink(observer: Str, north_km: F64, from: Int, to: Int, margin: Int = 20) -> Observation {
  timing = Timing { predicted, vanished: predicted + from, duration: to - from, margin }
  Observation { observer, track: in_meters(north_km), sighting: :blink(timing) }
}

pub fn miss(observer: Str, north_km: F64) -> Observation {
  Observation { observer, track: in_meters(north_km), sighting: :miss }
}

fn in_meters(km: F64) -> Int {
  (km * 1000.0).round().to_int() else panic("it should be a number")
}

// Each has its kilometers north, and half of its blink in milliseconds. The track at 14 km S is
// left for a test's own report.
const exact_lines: List<(Text, Int, Int)> = [
  ("Ann", 0, 5000),
  ("Bo", 30, 4000),
  ("Cy", -40, 3000),
  ("Di", 14, 4800),
  ("Ed", -30, 4000),
  ("Fay", 40, 3000),
]

// The first few of those. Each is `lean` milliseconds later for each kilometer north, and then its
// track is multiplied by `scale`. That gives a ball if the speed is multiplied too.
pub fn ball_lines(count: Int = 5, scale: F64 = 1.0, lean: Int = 0) -> List<Observation> {
  exact_lines[..count].map(((observer, north, half)) => {
    blink(observer, F64(north) * scale, lean * north - half, lean * north + half)
  })
}

// How many kilometers from the middle a track meets the ball's edge, if that's bumpy by 2 km.
pub fn bumpy_edge(edit rng: random.Rng, north_km: F64) -> F64 {
  var bump = -6.0
  for _ in 0..12 { bump += rng.float() }
  square = (50.0 + 2.0 * bump).powi(2) - north_km.powi(2)

  // Only those who saw a blink have a line.
  if square < 1.0 { bumpy_edge(edit rng, north_km) } else { square.sqrt() }
}

// Reports 1 to 5 are Ann's to Ed's, and any others follow them. They're all waiting.
pub fn ball(others: [Observation] = []) -> Occultation { night_of(ball_lines() + others) }

// The same, with those five accepted.
pub fn settled_ball(others: [Observation] = []) -> Occultation { settled(ball_lines(), others) }

// Ann's, Bo's and Cy's lines are accepted, and are just enough for an outline.
pub fn bare_ball(others: [Observation] = []) -> Occultation {
  settled(ball_lines(count: 3), others)
}

// Five exact lines are accepted, and four of them are near the ball's edges.
pub fn edgy_ball(others: [Observation] = []) -> Occultation {
  near_edges: List<Observation> = [
    blink("Gil", 48, -1400, 1400),
    blink("Ike", -48, -1400, 1400),
    blink("Jan", 46.8, -1760, 1760),
    blink("Kim", -46.8, -1760, 1760),
  ]

  settled(ball_lines(count: 1) + near_edges, others)
}

// They're all waiting.
pub fn night_of(reports: [Observation], speed: Int = 10_000) -> Occultation {
  var night = Occultation("Ball", speed)
  add_all(edit night, reports)
  night
}

pub fn settled(accepted: [Observation], waiting: [Observation] = []) -> Occultation {
  var night = night_of(accepted)
  accept_all(edit night)
  add_all(edit night, waiting)
  night
}

pub fn add_all(edit night: Occultation, reports: [Observation]) {
  for seen in reports {
    _ = night.add(seen) else panic("{seen.observer}’s report should be new")
  }
}

pub fn accept_all(edit night: Occultation) {
  for id in night.reports.map(it => it.id) { night.decide(id, :accepted(0)) }
}

type OldSave { stet_version: Int = 2, name: Text, speed: Int, reports: List<Report>, next_id: Int }

OldSave is Json

// The night as it would have been saved with these too, when only a copy was kept out.
pub fn with_twins(night: Occultation, twins: [Observation]) -> Occultation {
  var reports = copy night.reports
  for seen in twins {
    if reports.any(
      it => are_copies(it.seen, Observation { ..seen, observer: it.seen.observer })
        and have_same_observer(it.seen, seen)
    ) {
      continue
    }

    reports.push(Report { id: reports.size + 1, seen })
  }

  saved = OldSave { name: night.name, speed: night.speed, reports, next_id: reports.size + 1 }
  json.decode_saved<Occultation>(json.encode(saved))
}
