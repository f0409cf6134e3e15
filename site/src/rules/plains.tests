// The ticket's night on the plains, whose times were cut from an ellipse of 120 by 80 km at a
// position angle of 40°.
import time { Date }
import ./prediction { Forecast, Prediction, Waypoint }
import ./report { ClockTime, hour }
import ./site { Site, degree }

pub fn angle(degrees: F64) -> Int { (degrees * F64(degree)).round().to_int_clamped() }

pub fn point(north: F64, east: F64) -> Waypoint {
  Waypoint { latitude: angle(north), longitude: angle(east) }
}

pub fn site_at(north: F64, east: F64, meters: Int) -> Site {
  Site { latitude: angle(north), longitude: angle(east), height: meters * 1000 }
}

pub fn date_of(text: Str) -> Date { Date.parse(text) else panic("it should be a date") }

// This many milliseconds after 04:00.
pub fn past_four(ms: Int) -> ClockTime { 4 * hour + ms }

pub fn over_plains() -> Prediction {
  Forecast {
    date: date_of("2027-01-09"),
    right_ascension: 6500 * hour,
    declination: 20 * degree,
    first: point(35.0, -100.0),
    second: point(36.5, -107.0),
    time: past_four(0),
    interval: 60_000,
  }
}

// The same, 0.2° further north and 3 s later.
pub fn revised() -> Prediction {
  Forecast {
    ..over_plains(),
    first: point(35.2, -100.0),
    second: point(36.7, -107.0),
    time: past_four(3000),
  }
}
