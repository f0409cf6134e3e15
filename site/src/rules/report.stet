// What an observer sends in, and what the coordinator has made of it. Times are whole milliseconds
// and distances are whole meters, so that nothing is rounded before the fit.
import ./site { Site }

pub const day = 86_400_000
pub const hour = 3_600_000

// Milliseconds since midnight, UTC.
pub type ClockTime = Int where 0 <= it < day

// A length of time. No asteroid hides a star for as long as an hour.
pub type Interval = Int where 1 <= it <= hour

// What the coordinator types, to be added to both of a report's times of day. It goes round the
// clock with them, unlike a Slide.
pub type Correction = Int where -day <= it <= day

// Meters north of the predicted center line. No two places on Earth are farther apart than this.
pub type Track = Int where -13_000_000 <= it <= 13_000_000

// `predicted` is when the middle of the shadow was due at the observer's site, and `margin` is the
// standard error of each of the two times that they took.
pub data Timing { predicted: ClockTime, vanished: ClockTime, duration: Interval, margin: Interval }

pub type Sighting = blink(Timing) | miss

// An accepted report has the correction that its clock is known to need, which is usually 0. An
// `offset` one is accepted too, but nobody knows how wrong its clock was.
pub type Decision = waiting | accepted(Correction) | offset | rejected

// If it has a site, its track and predicted time aren't typed, but worked out from that.
pub data Observation {
  observer: Text,
  track: Track,
  sighting: Sighting,
  remarks: Text = "",
  site: Site? = none,
}

pub data Report { key id: Int, seen: Observation, decision: Decision = :waiting }

// How long after `from` it is at `to`, by the shorter way round the clock, since an occultation
// can span midnight.
pub fn time_between(from: ClockTime, to: ClockTime) -> Int {
  claim -day / 2 <= result < day / 2
  claim (from + result).floor_mod(day) == to

  (to - from + day / 2).floor_mod(day) - day / 2
}

pub fn Timing.returned(self) -> ClockTime { (@vanished + @duration) % day }

// Nothing differs but the track and the predicted time.
pub spec fn is_moved(before: Observation, after: Observation) -> Bool {
  after == Observation { ..before, track: after.track, sighting: after.sighting }
    and match (before.sighting, after.sighting) {
      (:blink(a), :blink(b)) => b == Timing { ..a, predicted: b.predicted }
      (a, b) => a == b
    }
}

pub fn Observation.moved_to(self, track: Track, predicted: ClockTime) -> Observation {
  :blink(timing) = @sighting else return Observation { ..self, track }
  Observation { ..self, track, sighting: :blink(Timing { ..timing, predicted }) }
}

pub fn Decision.is_accepted(self) -> Bool { self is :accepted(_) | :offset }

pub fn Decision.known_correction(self) -> Correction {
  if self is :accepted(correction) { correction } else { 0 }
}

pub fn Report.timing(self) -> Timing? {
  if @seen.sighting is :blink(timing) { timing } else { none }
}

pub fn Report.is_miss(self) -> Bool { @seen.sighting is :miss }

// They're on three different tracks, and the first two have trusted clocks.
pub spec fn settle_an_ellipse(a: Report, b: Report, c: Report) -> Bool {
  a.decision != :offset
    and b.decision != :offset
    and a.seen.track != b.seen.track
    and a.seen.track != c.seen.track
    and b.seen.track != c.seen.track
}

expect time_between(day - 500, 1500) == 2000
expect time_between(1500, day - 500) == -2000
expect Timing { predicted: 0, vanished: day - 500, duration: 2000, margin: 1 }.returned() == 1500
