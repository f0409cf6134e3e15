// The ball with a bumpy edge, wherever its tracks lie. These go by the true ball, and not by how
// the fit sizes its bumps.
import random
import ./ball { accept_all, ball, ball_lines, blink, bumpy_edge, edgy_ball, night_of }
import ./chord { km }
import ./fit { fit_lines }
import ./line { lines_of }
import ./occultation { Occultation }
import ./outcome { outcome }
import ./report { Observation }
import ./review { review }
import ./strays { Strays }

// Where six of a night's eight tracks lie. The other two are anywhere within 40 km of the center.
type Crowding = spread | north_edge | both_edges

fn track_for(edit rng: random.Rng, crowding: Crowding, at: Int) -> Int {
  if crowding is :spread or at >= 6 { return rng.below(80_000) - 40_000 }
  near_edge = 42_000 + rng.below(6000)
  if crowding is :both_edges and at % 2 == 0 { -near_edge } else { near_edge }
}

// How long the ball's shadow takes to cover these kilometers.
fn in_ms(distance: F64) -> Int { (distance * 100.0).to_int_clamped() }

fn honest_night(edit rng: random.Rng, crowding: Crowding) -> Occultation {
  var night = Occultation("Bumpy", 10_000)
  for at in 0..8 {
    north_km = km(track_for(edit rng, crowding, at))
    (before, after) = (bumpy_edge(edit rng, north_km), bumpy_edge(edit rng, north_km))
    night.add(blink("Site {at}", north_km, -in_ms(before), in_ms(after)))
  }

  night
}

test "few honest lines are called wrong or set aside, wherever the tracks lie" {
  (crowding, is_accepted) = (each(Crowding.all), each(false, true))
  var rng = random.new(1), wrong = 0, judged = 0, set_aside = 0, others = 0
  for _ in 0..100 {
    var night = honest_night(edit rng, crowding)
    if is_accepted { accept_all(edit night) }
    for report in night.reports {
      it = review(night, report)
      if it.verdict() is not :untested { judged += 1 }
      if it.verdict() is :too_long | :too_short | :outside | :clock_off { wrong += 1 }

      // If the other lines give no outline, there's only the median line to size the bumps by.
      lines = lines_of(night.reports.filter(other => other.id != report.id), night.speed)
      if fit_lines(lines) is :lacking(_) { continue }
      others += lines.size
      set_aside += it.strays.by_length.size + it.strays.by_clock.size
    }
  }

  // There are 800 reviews, each with seven other lines.
  expect judged >= 700 and others >= 700 * 7
  expect wrong * 100 <= 3 * judged
  expect set_aside * 100 <= 3 * others
}

test "exact lines give the ball if one is near its middle, however near the edge the rest are" {
  var night = Occultation("Ball", 10_000)
  night.add(blink("Ann", 14, -4800, 4800))
  shortest = each(20, 50, 200, 1000)
  for at in 0..each(2..=7) {
    half = shortest + 10 * at
    north_km = (50.0.powi(2) - km(10 * half).powi(2)).sqrt()
    night.add(blink("Site {at}", if at % 2 == 0 { north_km } else { -north_km }, -half, half))
  }

  accept_all(edit night)
  expect outcome(night).outline()?.diameter().is_near(100.0, 0.01) == true
}

// A long line beyond the edge makes the ball look far taller than it is, and so far bumpier.
test "a stray is set aside, wherever it lies and however long it is" {
  is_edgy = each(false, true)
  for north_km in -75..=75 by 5 {
    for half_km in [1, 20, 35, 50, 65, 80, 100, 150, 500, 5000] {
      if (half_km * half_km + north_km * north_km - 50 * 50).abs() < 2000 { continue }
      stray = blink("Stray", F64(north_km), -100 * half_km, 100 * half_km + 1)
      var night = if is_edgy { edgy_ball([stray]) } else { ball([stray]) }
      night.add(blink("Flo", -14, -4799, 4799))
      found = review(night, night.reports[6])
      expect found.strays.by_length == [6] and found.strays.by_clock.is_empty()
      expect found.verdict() == :agrees
    }
  }
}

test "one large fault doesn't hide a smaller one, nor get an honest line set aside" {
  large = each(blink("Long", 20, -50_000, 50_000), blink("Hour", 30, 3_596_000, 3_604_000))
  small = each(blink("Gus", -14, -7000, 7000), blink("Gus", -14, -2800, 6800))
  night = edgy_ball([large, small, blink("Flo", 14, -5000, 5000), blink("Hal", 1, -4990, 4990)])
  strays = review(night, night.reports[8]).strays
  expect (strays.by_length + strays.by_clock).sorted() == [6, 7]
}

test "a distant line is set aside at any distance, on any size of ball and anywhere in the queue" {
  (meters, at) = (each(2, 50, 1000), each(0, 3, 6))
  for track in [100 * meters, 1000 * meters, 10_000 * meters, 700_000, 13_000_000] {
    for (side, half) in [(1, 100), (-1, 4700), (1, 4700), (-1, 100_000)] {
      var reports = ball_lines(count: 6, scale: km(meters))
      reports.insert(at, blink("Far", km(side * track), -half, half))
      night = night_of(reports, speed: 10 * meters)
      for report in night.reports.filter(it => it.id != at + 1) {
        found = review(night, report)
        expect found.strays == Strays { by_length: [at + 1] } and found.verdict() == :agrees
      }
    }
  }
}

// Di is under review, so the others are on tracks of 0 and ±40 km.
test "a distant clock is set aside at any distance, even with too few lines to doubt its length" {
  meters = each(2, 50, 1000)
  distant = blink("Far", each(km(500 * meters), -13_000.0), -4700, 4700)

  // Beside three lines that don't reach both edges, its length could make the bumps excuse it.
  near = ball_lines(count: 6, scale: km(meters), lean: 50)
    .filter(it => it.observer != "Bo" and it.observer != "Ed")
  night = night_of(near + [distant], speed: 10 * meters)
  expect review(night, night.reports[2]).strays == Strays { by_clock: [5] }
}

test "beside bumpy lines, a distant one that's found outside is set aside, and gets no other blamed" {
  crowding = each(Crowding.all)
  var rng = random.new(1), tried = 0
  for _ in 0..100 {
    var honest = honest_night(edit rng, crowding)
    for id in 0..rng.below(4) { honest.remove(id + 1) }
    report = honest.reports[rng.below(honest.reports.size)]
    north_km = [-13_000, -1500, -500, 500, 1500, 13_000][rng.below(6)]
    half = 1000 + rng.below(9000)
    var night = copy honest
    id = night.add(blink("Far", F64(north_km), -half, half)) else panic("it's new")

    // This is its own review, by the same lines that it's among in the report's.
    var others = copy night
    others.remove(report.id)
    if review(others, night.reports[night.reports.size - 1]).verdict() != :outside { continue }
    tried += 1

    before = review(honest, report)
    after = review(night, report)
    expect after.strays.by_length.sorted() == before.strays.by_length.sorted() + [id]
    expect after.strays.by_clock == before.strays.by_clock and after.finding == before.finding

    // Once it's accepted it counts, but that's no reason to doubt the rest.
    night.decide(id, :accepted(0))
    expect review(night, report).strays == before.strays
  }

  expect tried >= 30
}

test "two distant lines don't hide each other" {
  distant = [
    blink("Far", -7000, -4700, 4700),
    blink("Farther", each(-7010, 7000, -13_000), -4000, 4000),
  ]
  night = night_of(ball_lines(count: 6) + distant)
  found = review(night, night.reports[each(0..6)])
  expect found.strays == Strays { by_length: [7, 8] } and found.verdict() == :agrees
}

test "it takes five other lines to set a line aside, and four trusted clocks for a clock" {
  (stray, needed) = each(
    (blink("Long", -14, -9000, 9000), 5),
    (blink("Far", -7000, -4700, 4700), 5),
    (blink("Late", -14, 5200, 14_800), 4),
  )

  // The first is under review, so the stray and the rest are as many as these.
  for count in [needed - 1, needed] {
    night = night_of(ball_lines(count: count) + [stray])
    strays = review(night, night.reports[0]).strays
    expect strays.by_length + strays.by_clock == if count == needed { [count + 1] } else { [] }
  }
}
