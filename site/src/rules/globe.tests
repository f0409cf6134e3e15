// A slow, plain model of a prediction, as README.md describes one. It works in three dimensions,
// takes each velocity from two positions, and finds the nearest moment by halving. It has to stay
// apart from the code that it checks.
import random
import ./prairie { angle, date_of, point, site_at }
import ./prediction { Forecast, Prediction, Waypoint, place, speed_of }
import ./report { Sighting, Timing, day }
import ./site { Site }

type Space = (F64, F64, F64)

fn dot(a: Space, b: Space) -> F64 { a.0 * b.0 + a.1 * b.1 + a.2 * b.2 }

fn cross(a: Space, b: Space) -> Space {
  (a.1 * b.2 - a.2 * b.1, a.2 * b.0 - a.0 * b.2, a.0 * b.1 - a.1 * b.0)
}

fn moved(from: Space, way: Space, share: F64) -> Space {
  (from.0 + way.0 * share, from.1 + way.1 * share, from.2 + way.2 * share)
}

fn less(a: Space, b: Space) -> Space { moved(a, b, -1.0) }
fn in_degrees(millionths: Int) -> F64 { F64(millionths) / 3.6e9 }

fn toward(north: F64, east: F64) -> Space {
  (up, round) = (north.to_radians(), east.to_radians())
  (up.cos() * round.cos(), up.cos() * round.sin(), up.sin())
}

fn star(it: Forecast) -> Space {
  toward(in_degrees(it.declination), 15.0 * in_degrees(it.right_ascension))
}

fn zenith(it: Forecast, site: Site, seconds: F64) -> Space {
  since_noon = (it.date.start_of_day() - date_of("2000-01-01").start_of_day()).ms() - day / 2
  days = (F64(since_noon + it.time) / 1000.0 + seconds) / 86_400.0
  sidereal = 280.46061837 + 360.98564736629 * days
  toward(in_degrees(site.latitude), sidereal + in_degrees(site.longitude))
}

// Sea level is where the ellipsoid's surface faces the zenith.
fn position(it: Forecast, site: Site, seconds: F64) -> Space {
  up = zenith(it, site, seconds)
  (wide, tall) = (6378.137, 6378.137 * (1.0 - 1.0 / 298.257223563))
  stretched = (wide * wide * up.0, wide * wide * up.1, tall * tall * up.2)
  sea_level = moved((0.0, 0.0, 0.0), stretched, 1.0 / dot(stretched, up).sqrt())
  moved(sea_level, up, F64(site.height) / 1e6)
}

fn on_shore(spot: Waypoint) -> Site {
  Site { latitude: spot.latitude, longitude: spot.longitude, height: 0 }
}

// The way from the shadow's center to a site, as it's seen from the star.
fn offset(it: Forecast, site: Site, seconds: F64) -> Space {
  interval = F64(it.interval) / 1000.0
  (first, second) =
    (position(it, on_shore(it.first), 0.0), position(it, on_shore(it.second), interval))
  way = less(position(it, site, seconds), moved(first, less(second, first), seconds / interval))
  moved(way, star(it), -dot(way, star(it)))
}

fn drift(it: Forecast, site: Site, seconds: F64) -> Space {
  less(offset(it, site, seconds + 0.5), offset(it, site, seconds - 0.5))
}

fn nearest_moment(it: Forecast, site: Site) -> F64 {
  var early = -20_000.0, late = 20_000.0
  for _ in 0..40 {
    middle = (early + late) / 2.0
    if dot(offset(it, site, middle), drift(it, site, middle)) < 0.0 {
      early = middle
    } else {
      late = middle
    }
  }

  early
}

fn track_km(it: Forecast, site: Site, seconds: F64) -> F64 {
  way = offset(it, site, seconds)
  is_left_north = cross(star(it), drift(it, on_shore(it.first), 0.0)).2 > 0.0
  is_left = dot(cross(star(it), drift(it, site, seconds)), way) > 0.0
  if is_left == is_left_north { dot(way, way).sqrt() } else { -dot(way, way).sqrt() }
}

// What a site sees of a shadow that's an ellipse. Its long axis is twice its short one, and is at a
// position angle of `degrees`.
pub fn sighting_from(it: Forecast, site: Site, long_km: F64, degrees: F64) -> Sighting {
  east = toward(0.0, 15.0 * in_degrees(it.right_ascension) + 90.0)
  (north, turn) = (cross(star(it), east), degrees.to_radians())
  long = moved(moved((0.0, 0.0, 0.0), north, turn.cos()), east, turn.sin())
  short = cross(star(it), long)
  nearest = nearest_moment(it, site)

  // In these units, the ellipse is a circle of radius 1.
  [from, way] = [offset(it, site, nearest), drift(it, site, nearest)].map(
    km => (2.0 * dot(km, long) / long_km, 4.0 * dot(km, short) / long_km, 0.0)
  ) else panic("there are two")
  deepest = -dot(from, way) / dot(way, way)
  inside = 1.0 - dot(moved(from, way, deepest), moved(from, way, deepest))
  if inside <= 0.0 { return :miss }
  half = (inside / dot(way, way)).sqrt()
  :blink(Timing {
    predicted: 0,
    vanished: (it.time + in_ms(nearest + deepest - half)).floor_mod(day),
    duration: in_ms(2.0 * half),
    margin: 1,
  })
}

fn in_ms(seconds: F64) -> Int { (seconds * 1000.0).round().to_int_clamped() }

fn between(edit rng: random.Rng, low: F64, high: F64) -> F64 { low + (high - low) * rng.float() }

// Anywhere on Earth, in any direction, and often as slow as a prediction can be.
pub fn invented_forecast(edit rng: random.Rng) -> Forecast {
  (north, east) = (between(edit rng, -80.0, 80.0), between(edit rng, -170.0, 170.0))
  Forecast {
    date: date_of("1950-01-01").plus_days(rng.below(50_000)) else panic("it's a date"),
    right_ascension: angle(between(edit rng, 0.0, 23.999)),
    declination: angle(between(edit rng, -90.0, 90.0)),
    first: point(north, east),
    second: point(north + between(edit rng, -10.0, 10.0), east + between(edit rng, -10.0, 10.0)),
    time: rng.below(day),
    interval: 1000 + rng.below(400_000),
  }
}

test "a forecast is refused, or gives its speed, just as the plain model says" {
  var rng = random.new(1), usable = 0
  for _ in 0..2000 {
    it = invented_forecast(edit rng)
    is_up = dot(zenith(it, on_shore(it.first), 0.0), star(it)) >= 0.0
      and dot(zenith(it, on_shore(it.second), F64(it.interval) / 1000.0), star(it)) >= 0.0
    way = drift(it, on_shore(it.first), 0.0)
    speed = dot(way, way).sqrt() * 1000.0
    expect (it.flaw() is none) == (is_up and 1999.5 <= speed < 100_000.5)
    expect F64(speed_of(Prediction.of(it) else continue)).is_near(speed, 0.501)
    usable += 1
  }

  expect usable > 500
}

test "a site anywhere on Earth is placed, or refused, just as the plain model says" {
  var rng = random.new(2), placed = 0
  for _ in 0..3000 {
    it = Prediction.of(invented_forecast(edit rng)) else continue
    north = between(edit rng, -100.0, 100.0).clamp(-90.0, 90.0)
    site = site_at(north, between(edit rng, -180.0, 180.0), rng.below(9501) - 500)
    seconds = nearest_moment(it, site)
    expect (place(it, site) is none) == (dot(zenith(it, site, seconds), star(it)) < 0.0)
    found = place(it, site) else continue
    expect F64(found.track).is_near(track_km(it, site, seconds) * 1000.0, 0.6)
    lateness = F64(found.predicted - it.time) - seconds * 1000.0
    expect (lateness + 1000.0).floor_mod(F64(day)).is_near(1000.0, 0.6)
    placed += 1
  }

  expect placed > 400
}

test "every forecast that can be typed is judged, and places or refuses every site" (
  forecast: Forecast,
  site: Site,
) {
  if Prediction.of(forecast) is some(it) { _ = place(it, site) }
}
