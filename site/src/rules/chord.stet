// A timing, as a line across the shadow.
import ./report { Correction, Timing, day, time_between }

// How fast the shadow moves, in meters a second. Nothing that orbits the Sun passes us faster.
pub type Speed = Int where 1 <= it <= 100_000

// The line's ends, in millimeters along the track from the shadow's predicted middle. A
// millisecond at a meter a second is a millimeter, so these are exact.
pub data Chord { start: Int, end: Int }

// Every line that's fitted, judged or drawn comes from here.
pub fn Chord.of(timing: Timing, speed: Speed, correction: Correction) -> Chord {
  claim result.end - result.start == timing.duration * speed

  // The time of day is corrected first, since that decides which way round the clock is shorter.
  start = time_between(timing.predicted, (timing.vanished + correction).floor_mod(day)) * speed
  Chord { start, end: start + timing.duration * speed }
}

// How far a line whose clock was offset is moved along its track, as the time that the shadow takes
// to cover that. It's found from an outline, is never saved, and doesn't go round the clock.
pub data Slide { milliseconds: Int }

pub fn Chord.slid(self, slide: Slide, speed: Speed) -> Chord {
  claim result.end - result.start == @end - @start

  millimeters = slide.milliseconds * speed
  Chord { start: @start + millimeters, end: @end + millimeters }
}

// A clock correction moves both ends by the distance that the shadow covers in that time.
pub proof fn a_correction_only_slides(timing: Timing, speed: Speed, correction: Correction) {
  spec reported = Chord.of(timing, speed, 0)
  spec corrected = Chord.of(timing, speed, correction)
  claim corrected.start == reported.start + slide_by(correction, timing) * speed
  claim corrected.end == reported.end + slide_by(correction, timing) * speed
}

// It's the correction itself, give or take a day if that would leave the blink half a day out.
pub spec fn slide_by(correction: Correction, timing: Timing) -> Int {
  late = time_between(timing.predicted, timing.vanished) + correction
  if late >= day / 2 {
    correction - day
  } else if late < -day / 2 {
    correction + day
  } else {
    correction
  }
}

pub fn Chord.start_km(self) -> F64 { F64(@start) / 1e6 }
pub fn Chord.end_km(self) -> F64 { F64(@end) / 1e6 }
pub fn Chord.length_km(self) -> F64 { F64(@end - @start) / 1e6 }
pub fn Chord.middle_km(self) -> F64 { (@start_km() + @end_km()) / 2.0 }

pub fn km(meters: Int) -> F64 { F64(meters) / 1000.0 }

test "a blink from 1 s early to 3 s late, at 5 km/s, runs from -5 km to 15 km" {
  timing = Timing { predicted: 60_000, vanished: 59_000, duration: 4000, margin: 50 }
  reported = Chord.of(timing, 5000, 0)
  expect (reported.start_km(), reported.end_km()) == (-5.0, 15.0)

  corrected = Chord.of(timing, 5000, -1000)
  expect (corrected.middle_km(), corrected.length_km()) == (0.0, 20.0)
}
