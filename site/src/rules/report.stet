// What an observer sends in, and what the coordinator has made of it. Times are whole milliseconds
// and distances are whole meters, so that nothing is rounded before the fit.
import unicode
import ./site { Site, are_one_site }

pub const day = 86_400_000
pub const hour = 3_600_000

// Milliseconds since midnight, UTC.
pub type ClockTime = Int where 0 <= it < day

// A length of time. No asteroid hides a star for as long as an hour.
pub type Interval = Int where 1 <= it <= hour

// What the coordinator types, to be added to both of a report's times of day. It goes round the
// clock with them, unlike a Slide.
pub type Correction = Int where -day <= it <= day

// Meters north of the predicted center line. No two places on Earth are farther apart than this.
pub type Track = Int where -13_000_000 <= it <= 13_000_000

// `predicted` is when the middle of the shadow was due at the observer's site, and `margin` is the
// standard error of each of the two times that they took.
pub data Timing { predicted: ClockTime, vanished: ClockTime, duration: Interval, margin: Interval }

pub type Sighting = blink(Timing) | miss

// An accepted report has the correction that its clock is known to need, which is usually 0. An
// `offset` one is accepted too, but nobody knows how wrong its clock was.
pub type Decision = waiting | accepted(Correction) | offset | rejected

// If it has a site, its track and predicted time aren't typed, but worked out from that.
pub data Observation {
  observer: Text,
  track: Track,
  sighting: Sighting,
  remarks: Text = "",
  site: Site? = none,
}

pub data Report { key id: Int, seen: Observation, decision: Decision = :waiting }

// How long after `from` it is at `to`, by the shorter way round the clock, since an occultation
// can span midnight.
pub fn time_between(from: ClockTime, to: ClockTime) -> Int {
  claim -day / 2 <= result < day / 2
  claim (from + result).floor_mod(day) == to

  (to - from + day / 2).floor_mod(day) - day / 2
}

pub fn Timing.returned(self) -> ClockTime { (@vanished + @duration) % day }

// Whether the two are copies: one observer, in one place, with the same two times or none. The
// predicted time, the timing error and the remarks aren't what they saw.
pub fn Observation.repeats(self, other: Observation) -> Bool {
  // An exact copy is always one, and what differs in its place or its times never is.
  claim if other == Observation { ..self, remarks: other.remarks } { result }

  claim if result {
    are_in_one_place(self, other) and match (@sighting, other.sighting) {
      (:blink(a), :blink(b)) => a.vanished == b.vanished and a.duration == b.duration
      (a, b) => a == b
    }
  }

  @has_place_of(other)
    and @sighting.times() == other.sighting.times()
    and unicode.equals_no_case(@observer, other.observer)
}

// Whether the two are one report, even if it has been mended. This is what keeps a report out of
// the queue. A saved night is only held to `repeats`, so that it opens with nothing dropped.
pub fn Observation.is_same_as(self, other: Observation) -> Bool {
  claim result == are_one_report(self, other)
  claim if @repeats(other) { result }

  // Names are slow to compare, so that's left until it would settle the matter.
  in_place = @has_place_of(other)
  in_times = @sighting is :blink(_) and @sighting.times() == other.sighting.times()
  (in_place and in_times) or ((in_place or in_times) and @has_observer_of(other))
}

// A site's track plays no part, so a new prediction can't make two reports the same.
fn Observation.has_place_of(self, other: Observation) -> Bool {
  claim result == are_in_one_place(self, other)

  own = @site else return other.site is none and @track == other.track
  other.site is some(theirs) and own.agrees_with(theirs)
}

// A site stands in for the track, and never agrees with a typed one.
spec fn are_in_one_place(a: Observation, b: Observation) -> Bool {
  match (a.site, b.site) {
    (some(first), some(second)) => are_one_site(first, second)
    (none, none) => a.track == b.track
    else => false
  }
}

pub fn Observation.has_measurements_of(self, other: Observation) -> Bool {
  @track == other.track and @site == other.site and @sighting == other.sighting
}

pub fn Observation.has_observer_of(self, other: Observation) -> Bool {
  unicode.equals_no_case(@observer, other.observer) or @observer_key() == other.observer_key()
}

// Two reports are the same one if they agree in at least two of these three. Misses have no times
// to agree in.
pub spec fn are_one_report(a: Observation, b: Observation) -> Bool {
  in_times = a.sighting is :blink(first)
    and b.sighting is :blink(second)
    and first.vanished == second.vanished
    and first.duration == second.duration
  [a.has_observer_of(b), are_in_one_place(a, b), in_times].count(it => it) >= 2
}

// `again` is the blink `first` with only its name, its place or its timing changed, and any
// remarks.
pub spec fn is_mended_blink(first: Observation, again: Observation) -> Bool {
  resent = Observation { ..first, remarks: again.remarks }
  first.sighting != :miss
    and (again == Observation { ..resent, observer: again.observer }
      or again == Observation { ..resent, sighting: again.sighting }
      or is_moved(resent, Observation { ..again, site: resent.site }))
}

// Nothing differs but the track and the predicted time.
pub spec fn is_moved(before: Observation, after: Observation) -> Bool {
  after == Observation { ..before, track: after.track, sighting: after.sighting }
    and match (before.sighting, after.sighting) {
      (:blink(a), :blink(b)) => b == Timing { ..a, predicted: b.predicted }
      (a, b) => a == b
    }
}

pub fn Observation.moved_to(self, track: Track, predicted: ClockTime) -> Observation {
  :blink(timing) = @sighting else return Observation { ..self, track }
  Observation { ..self, track, sighting: :blink(Timing { ..timing, predicted }) }
}

// It's the same for names that differ only in their capitals, or in what a page doesn't show.
pub fn Observation.observer_key(self) -> Text {
  visible = unicode.split_where(@observer, unicode.is_default_ignorable).join("")
  unicode.name_key(unicode.words(visible).join(" "))
}

fn Sighting.times(self) -> (ClockTime, Interval)? {
  if self is :blink(timing) { (timing.vanished, timing.duration) } else { none }
}

pub fn Decision.is_accepted(self) -> Bool { self is :accepted(_) | :offset }

pub fn Decision.known_correction(self) -> Correction {
  if self is :accepted(correction) { correction } else { 0 }
}

pub fn Report.timing(self) -> Timing? {
  if @seen.sighting is :blink(timing) { timing } else { none }
}

pub fn Report.is_miss(self) -> Bool { @seen.sighting is :miss }

// They're on three different tracks, and the first two have trusted clocks.
pub spec fn settle_an_ellipse(a: Report, b: Report, c: Report) -> Bool {
  a.decision != :offset
    and b.decision != :offset
    and a.seen.track != b.seen.track
    and a.seen.track != c.seen.track
    and b.seen.track != c.seen.track
}

expect time_between(day - 500, 1500) == 2000
expect time_between(1500, day - 500) == -2000
expect Timing { predicted: 0, vanished: day - 500, duration: 2000, margin: 1 }.returned() == 1500
