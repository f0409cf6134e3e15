// Where and when the shadow was predicted to pass, and what follows from that for a site.
//
// It's all worked out as seen from the star, on a plane that's square to the starlight. There the
// shadow's center moves straight and steadily, and a site moves as the Earth turns.
import time { Date }
import ./chord { Speed }
import ./report { ClockTime, Interval, Observation, Track, day, is_moved }
import ./site { Latitude, Longitude, Site, degree }

// WGS84's Earth, in kilometers.
const equatorial_radius = 6378.137
const flattening = 1.0 / 298.257223563

// Greenwich sidereal time, in degrees, at noon on the day that's 10,957 after 1970-01-01.
const epoch_day = 10_957
const sidereal_at_epoch = 280.46061837
const sidereal_per_day = 360.98564736629
const sidereal_per_second = sidereal_per_day / 86_400.0

// Millionths of a second of time.
pub type RightAscension = Int where 0 <= it < 86_400_000_000

// A place at sea level, on the predicted center line.
pub data Waypoint { latitude: Latitude, longitude: Longitude }

// The date and the time are the first point's, and the second is reached `interval` later.
pub data Forecast {
  date: Date,
  right_ascension: RightAscension,
  declination: Latitude,
  first: Waypoint,
  second: Waypoint,
  time: ClockTime,
  interval: Interval,
}

// A forecast that a night can use.
pub type Prediction = Forecast where it.flaw() is none

pub type Flaw = star_down_at_first | star_down_at_second | bad_speed(meters_a_second: F64)

pub data Placement { track: Track, predicted: ClockTime }

pub fn Forecast.flaw(self) -> Flaw? {
  if not @view(@first.site(), 0.0).is_star_up { return :star_down_at_first }
  if not @view(@second.site(), @seconds()).is_star_up { return :star_down_at_second }
  speed = @meters_a_second()
  if 2000.0 <= speed <= 100_000.0 { none } else { :bad_speed(speed) }
}

pub fn Forecast.second_time(self) -> ClockTime { (@time + @interval) % day }

// How fast the shadow passes the first point.
pub fn speed_of(prediction: Prediction) -> Speed {
  claim 2000 <= result <= 100_000

  prediction.meters_a_second().to_int() else panic("a prediction's speed is in range")
}

// When the shadow's center passes nearest to a site, and how near. It's none if the star is below
// the site's horizon then.
pub fn place(prediction: Prediction, site: Site) -> Placement? {
  nearest = approach(prediction, site)
  if not nearest.is_star_up { return none }
  nearest.placement else panic("the shadow is never that far from a site")
}

// The placement is none if it's out of range. That's kept from panicking here, since every night
// that's read is checked with it.
type Approach { is_star_up: Bool, placement: Placement? }

fn approach(prediction: Prediction, site: Site) -> Approach {
  shadow = prediction.shadow()

  // Each round goes to when the center would be nearest if the site kept its velocity. A site's is
  // so much less than the shadow's that even the worst round more than halves the error.
  var seconds = 0.0
  for _ in 0..60 {
    (gap, passing) = shadow.past(prediction.view(site, seconds), seconds)
    step = gap.dot(passing) / passing.dot(passing)
    seconds += step
    if step.abs() < 1e-7 { break }
  }

  seen = prediction.view(site, seconds)
  (gap, passing) = shadow.past(seen, seconds)
  kilometers = gap.dot(shadow.positive_side(passing))
  Approach { is_star_up: seen.is_star_up, placement: rounded(kilometers, prediction.time, seconds) }
}

fn rounded(kilometers: F64, start: ClockTime, seconds: F64) -> Placement? {
  meters = try (kilometers * 1000.0).round().to_int()
  ms = try (seconds * 1000.0).round().to_int(-day, day)
  Placement { track: try Track.of(meters), predicted: (start + ms).floor_mod(day) }
}

// Gives a report the track and the predicted time that its site has. Typed ones stay.
pub fn placed(seen: Observation, prediction: Prediction) -> Observation? {
  claim match result {
    some(after) => is_placed(after, prediction) and is_moved(seen, after)
    none => is_star_down(seen, prediction)
  }

  claim if seen.site is none { result == seen }

  site = seen.site else return seen
  found = try place(prediction, site)
  seen.moved_to(found.track, found.predicted)
}

// Whether a report has no site, or else just the track and predicted time that its site gives.
pub fn is_placed(seen: Observation, prediction: Prediction?) -> Bool {
  site = seen.site else return true
  nearest = approach(prediction else return false, site)
  found = nearest.placement else return false
  nearest.is_star_up
    and seen.track == found.track
    and (seen.sighting is not :blink(timing) or timing.predicted == found.predicted)
}

pub spec fn is_star_down(seen: Observation, prediction: Prediction) -> Bool {
  seen.site is some(site) and not approach(prediction, site).is_star_up
}

// The direction of an axis that has this tilt to the track, in degrees from celestial north through
// east. It's from 0 to 180.
pub fn position_angle(prediction: Prediction, tilt: F64) -> F64 {
  shadow = prediction.shadow()

  // What's timed later is further back in the shadow.
  later = shadow.past_first.unit().times(-tilt.to_radians().cos())
  axis = later.plus(shadow.positive_side(shadow.past_first).times(tilt.to_radians().sin()))
  axis.east.atan2(axis.north).to_degrees().floor_mod(180.0)
}

fn Forecast.meters_a_second(self) -> F64 { (@shadow().past_first.length() * 1000.0).round() }
fn Forecast.seconds(self) -> F64 { F64(@interval) / 1000.0 }

fn Waypoint.site(self) -> Site {
  Site { latitude: @latitude, longitude: @longitude, height: 0 }
}

// Where its center is at the first point's time, its velocity, and its velocity past that point.
type Shadow { start: Vector, velocity: Vector, past_first: Vector }

fn Forecast.shadow(self) -> Shadow {
  (first, second) = (@view(@first.site(), 0.0), @view(@second.site(), @seconds()))
  velocity = second.position.minus(first.position).times(1.0 / @seconds())
  Shadow { start: first.position, velocity, past_first: velocity.minus(first.velocity) }
}

// The way from the shadow's center to a site, and the shadow's velocity past that site.
fn Shadow.past(self, seen: View, seconds: F64) -> (Vector, Vector) {
  (seen.position.minus(@start.plus(@velocity.times(seconds))), @velocity.minus(seen.velocity))
}

// A unit vector that's square to `passing`. The side is settled once, at the first point, or a
// shadow that runs nearly north or south could have its sides swapped from one site to the next.
fn Shadow.positive_side(self, passing: Vector) -> Vector {
  side = Vector { east: -passing.north, north: passing.east }.unit()
  if @past_first.east >= 0.0 { side } else { side.times(-1.0) }
}

// A site as it's seen from the star, in kilometers and kilometers a second.
type View { position: Vector, velocity: Vector, is_star_up: Bool }

// `seconds` counts from the first point's time.
fn Forecast.view(self, site: Site, seconds: F64) -> View {
  (latitude, declination) = (radians(site.latitude), radians(@declination))
  hour_angle = @greenwich_hour_angle(seconds) + radians(site.longitude)
  (sine, cosine) = (hour_angle.sin(), hour_angle.cos())
  (from_axis, above_equator) = in_meridian(site)
  turning = from_axis * sidereal_per_second.to_radians()
  View {
    position: Vector {
      east: from_axis * sine,
      north: above_equator * declination.cos() - from_axis * cosine * declination.sin(),
    },
    velocity: Vector { east: turning * cosine, north: turning * sine * declination.sin() },
    is_star_up: latitude.sin() * declination.sin() + latitude.cos() * declination.cos() * cosine
      >= 0.0,
  }
}

// The star's, in radians. Whole turns are dropped before the seconds are added, to keep those
// exact.
fn Forecast.greenwich_hour_angle(self, seconds: F64) -> F64 {
  days = F64(@date.day_number() - epoch_day) + F64(@time - day / 2) / F64(day)
  sidereal = (sidereal_at_epoch + sidereal_per_day * days).floor_mod(360.0)
  (sidereal + sidereal_per_second * seconds).to_radians() - radians(15 * @right_ascension)
}

// How many kilometers a site is from the Earth's axis, and north of the equator's plane.
fn in_meridian(site: Site) -> (F64, F64) {
  (latitude, height) = (radians(site.latitude), F64(site.height) / 1e6)
  squash = (1.0 - flattening).powi(2)
  to_axis = equatorial_radius / (latitude.cos().powi(2) + squash * latitude.sin().powi(2)).sqrt()
  ((to_axis + height) * latitude.cos(), (to_axis * squash + height) * latitude.sin())
}

fn radians(angle: Int) -> F64 { (F64(angle) / F64(degree)).to_radians() }

// Toward celestial east and north.
type Vector { east: F64, north: F64 }

fn Vector.plus(self, other: Vector) -> Vector {
  Vector { east: @east + other.east, north: @north + other.north }
}

fn Vector.minus(self, other: Vector) -> Vector { @plus(other.times(-1.0)) }

fn Vector.times(self, factor: F64) -> Vector {
  Vector { east: @east * factor, north: @north * factor }
}

fn Vector.dot(self, other: Vector) -> F64 { @east * other.east + @north * other.north }
fn Vector.length(self) -> F64 { @east.hypot(@north) }
fn Vector.unit(self) -> Vector { @times(1.0 / @length()) }
