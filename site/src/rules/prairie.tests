// A night with a prediction and sites, on the American prairie. Its times were cut from an ellipse
// of 120 by 80 km, at a position angle of 40°.
import time { Date }
import ./ball { accept_all, add_all }
import ./occultation { Occultation }
import ./prediction { Forecast, Prediction, Waypoint, placed }
import ./report { ClockTime, Observation, Timing, hour }
import ./site { Site, degree }

pub fn angle(degrees: F64) -> Int { (degrees * F64(degree)).round().to_int_clamped() }

pub fn point(north: F64, east: F64) -> Waypoint {
  Waypoint { latitude: angle(north), longitude: angle(east) }
}

pub fn site_at(north: F64, east: F64, meters: Int) -> Site {
  Site { latitude: angle(north), longitude: angle(east), height: meters * 1000 }
}

pub fn date_of(text: Str) -> Date { Date.parse(text) else panic("it should be a date") }

// This many milliseconds after 04:00.
pub fn past_four(ms: Int) -> ClockTime { 4 * hour + ms }

pub fn over_prairie() -> Prediction {
  Forecast {
    date: date_of("2027-01-09"),
    right_ascension: 6500 * hour,
    declination: 20 * degree,
    first: point(35.0, -100.0),
    second: point(36.5, -107.0),
    time: past_four(0),
    interval: 60_000,
  }
}

// The same, 0.2° further north and 3 s later.
pub fn revised() -> Prediction {
  Forecast {
    ..over_prairie(),
    first: point(35.2, -100.0),
    second: point(36.7, -107.0),
    time: past_four(3000),
  }
}

// The times are in milliseconds after 04:00.
pub fn blink_at(observer: Str, site: Site, from: Int, to: Int) -> Observation {
  timing = Timing { predicted: 0, vanished: past_four(from), duration: to - from, margin: 20 }
  on_prairie(Observation { observer, track: 0, sighting: :blink(timing), site })
}

pub fn miss_at(observer: Str, site: Site) -> Observation {
  on_prairie(Observation { observer, track: 0, sighting: :miss, site })
}

fn on_prairie(seen: Observation) -> Observation {
  placed(seen, over_prairie()) else panic("the star should be up")
}

// Reports 1 to 5 are four blinks and a miss, all accepted. Any others follow, and are waiting.
pub fn prairie(others: [Observation] = []) -> Occultation {
  var night = Occultation.predicted("The prairie", over_prairie())
  night.add(blink_at("Ann", site_at(35.0, -100.0, 0), -4380, 4380))
  night.add(blink_at("Bo", site_at(35.7, -101.8, 1100), 13_230, 20_830))
  night.add(blink_at("Cy", site_at(35.55, -104.2, 1400), 32_380, 38_500))
  night.add(blink_at("Di", site_at(36.4, -105.6, 2100), 44_940, 53_290))
  night.add(miss_at("Mo", site_at(35.7, -100.0, 700)))
  accept_all(edit night)
  add_all(edit night, others)
  night
}
