// The ball with a bumpy edge, wherever its tracks lie. These go by the true ball, and not by how
// the fit sizes its bumps.
import random
import ./ball { accept_all, ball, blink, edgy_ball }
import ./fit { fit_lines }
import ./line { lines_of }
import ./occultation { Occultation }
import ./outcome { outcome }
import ./report { Observation }
import ./review { review }

// Where six of a night's eight tracks lie. The other two are anywhere within 40 km of the center.
type Crowding = spread | north_edge | both_edges

fn track_for(edit rng: random.Rng, crowding: Crowding, at: Int) -> Int {
  if crowding is :spread or at >= 6 { return rng.below(80_000) - 40_000 }
  near_edge = 42_000 + rng.below(6000)
  if crowding is :both_edges and at % 2 == 0 { -near_edge } else { near_edge }
}

// How many milliseconds from the middle a track meets the edge, which is rough by 2 km.
fn edge_time(edit rng: random.Rng, track: Int) -> Int {
  var bump = -6.0
  for _ in 0..12 { bump += rng.float() }
  square = (50.0 + 2.0 * bump).powi(2) - (F64(track) / 1000.0).powi(2)

  // Only those who saw a blink have a line.
  if square < 1.0 { edge_time(edit rng, track) } else { (square.sqrt() * 100.0).to_int_clamped() }
}

fn honest_night(edit rng: random.Rng, crowding: Crowding) -> Occultation {
  var night = Occultation("Bumpy", 10_000)
  for at in 0..8 {
    track = track_for(edit rng, crowding, at)
    (from, to) = (-edge_time(edit rng, track), edge_time(edit rng, track))
    night.add(Observation { ..blink("Site {at}", 0, from, to), track })
  }

  night
}

test "few honest lines are called wrong or set aside, wherever the tracks lie" {
  (crowding, is_accepted) = (each(Crowding.all), each(false, true))
  var rng = random.new(1), wrong = 0, judged = 0, set_aside = 0, others = 0
  for _ in 0..100 {
    var night = honest_night(edit rng, crowding)
    if is_accepted { accept_all(edit night) }
    for report in night.reports {
      it = review(night, report)
      if it.verdict() is not :untested { judged += 1 }
      if it.verdict() is :too_long | :too_short | :outside | :clock_off { wrong += 1 }

      // If the other lines give no outline, there's only the median line to size the bumps by.
      lines = lines_of(night.reports.filter(other => other.id != report.id), night.speed)
      if fit_lines(lines) is :lacking(_) { continue }
      others += lines.size
      set_aside += it.strays.by_length.size + it.strays.by_clock.size
    }
  }

  // There are 800 reviews, each with seven other lines.
  expect judged >= 700 and others >= 700 * 7
  expect wrong * 100 <= 3 * judged
  expect set_aside * 100 <= 3 * others
}

test "exact lines give the ball if one is near its middle, however near the edge the rest are" {
  var night = Occultation("Ball", 10_000)
  night.add(blink("Ann", 14, -4800, 4800))
  shortest = each(20, 50, 200, 1000)
  for at in 0..each(2..=7) {
    half = shortest + 10 * at
    meters = (50_000.0.powi(2) - F64(10 * half).powi(2)).sqrt().round().to_int_clamped()
    track = if at % 2 == 0 { meters } else { -meters }
    night.add(Observation { ..blink("Site {at}", 0, -half, half), track })
  }

  accept_all(edit night)
  expect outcome(night).outline()?.diameter().is_near(100.0, 0.01) == true
}

// A long line beyond the edge makes the ball look far taller than it is, and so far bumpier.
test "a wild waiting line is set aside, wherever it lies and however long it is" {
  is_edgy = each(false, true)
  for north_km in -75..=75 by 5 {
    for half_km in [1, 20, 35, 50, 65, 80, 100, 150, 500, 5000] {
      if (half_km * half_km + north_km * north_km - 50 * 50).abs() < 2000 { continue }
      wild = blink("Wild", north_km, -100 * half_km, 100 * half_km + 1)
      var night = if is_edgy { edgy_ball([wild]) } else { ball([wild]) }
      night.add(blink("Flo", 14, -4799, 4799))
      found = review(night, night.reports[6])
      expect found.strays.by_length == [6] and found.strays.by_clock.is_empty()
      expect found.verdict() == :agrees
    }
  }
}

test "one wild line doesn't hide a smaller fault, nor get an honest line set aside" {
  wild = each(blink("Long", 20, -50_000, 50_000), blink("Hour", 30, 3_596_000, 3_604_000))
  faulty = each(blink("Gus", -14, -7000, 7000), blink("Gus", -14, -2800, 6800))
  night = edgy_ball([wild, faulty, blink("Flo", 14, -5000, 5000), blink("Hal", 1, -4990, 4990)])
  strays = review(night, night.reports[8]).strays
  expect (strays.by_length + strays.by_clock).sorted() == [6, 7]
}
