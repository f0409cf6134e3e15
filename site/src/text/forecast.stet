// A prediction as it's typed.
import time { Date }
import ../rules/prediction { Flaw, Forecast, Prediction, Waypoint }
import ../rules/report { Interval, time_between }
import ./angles
import ./mistake { Mistake }
import ./units

pub data PointEntry { latitude: Text = "", longitude: Text = "", time: Text = "" }

pub data ForecastEntry {
  date: Text = "",
  right_ascension: Text = "",
  declination: Text = "",
  first: PointEntry = PointEntry {},
  second: PointEntry = PointEntry {},
}

const bad_date = Mistake.at(:date, "Give the date as in 2027-01-09.")

const bad_ascension = Mistake.at(
  :right_ascension,
  "Give the right ascension in hours, minutes and seconds, as in 06 30 00.25.",
)

const bad_declination =
  Mistake.at(:declination, "Give the declination as in +20 00 00 or -0.5, up to 90°.")

const bad_first_latitude = Mistake.at(:first_latitude, angles.latitude_advice)
const bad_first_longitude = Mistake.at(:first_longitude, angles.longitude_advice)
const bad_first_time = Mistake.at(:first_time, "Give the first time as in 04:00:00.5.")
const bad_second_latitude = Mistake.at(:second_latitude, angles.latitude_advice)
const bad_second_longitude = Mistake.at(:second_longitude, angles.longitude_advice)
const bad_second_time = Mistake.at(:second_time, "Give the second time as in 04:01:00.5.")

const points_out_of_order =
  Mistake.at(:second_time, "The second time has to follow the first, and within an hour.")

// Fails with the first mistake.
pub fn ForecastEntry.read(self) -> Forecast fails Mistake {
  date = Date.parse(@date.trim()) else fail bad_date
  right_ascension = angles.read_right_ascension(@right_ascension) else fail bad_ascension
  declination = angles.read_latitude(@declination) else fail bad_declination
  first = Waypoint {
    latitude: angles.read_latitude(@first.latitude) else fail bad_first_latitude,
    longitude: angles.read_longitude(@first.longitude) else fail bad_first_longitude,
  }

  time = units.read_clock(@first.time) else fail bad_first_time
  second = Waypoint {
    latitude: angles.read_latitude(@second.latitude) else fail bad_second_latitude,
    longitude: angles.read_longitude(@second.longitude) else fail bad_second_longitude,
  }

  second_time = units.read_clock(@second.time) else fail bad_second_time
  interval = Interval.of(time_between(time, second_time)) else fail points_out_of_order
  Forecast { date, right_ascension, declination, first, second, time, interval }
}

// The same, but it also fails if a night can't use the forecast. No one field is to blame for that.
pub fn ForecastEntry.read_prediction(self) -> Prediction fails Mistake {
  forecast = @read()
  if forecast.flaw() is some(flaw) { fail Mistake { advice: advice_on(flaw) } }
  forecast
}

pub fn ForecastEntry.of(forecast: Forecast) -> ForecastEntry {
  ForecastEntry {
    date: "{forecast.date}",
    right_ascension: angles.right_ascension(forecast.right_ascension),
    declination: angles.declination(forecast.declination),
    first: point_entry(forecast.first, units.clock(forecast.time)),
    second: point_entry(forecast.second, units.clock(forecast.second_time())),
  }
}

fn point_entry(point: Waypoint, time: Str) -> PointEntry {
  PointEntry {
    latitude: angles.signed(point.latitude),
    longitude: angles.signed(point.longitude),
    time,
  }
}

fn advice_on(flaw: Flaw) -> Text {
  check = "Check the date, the star’s place and the point."
  match flaw {
    :star_down_at_first => "The star is below the first point’s horizon at its time. {check}"
    :star_down_at_second => "The star is below the second point’s horizon at its time. {check}"
    :bad_speed(speed) => "This gives a speed of {(speed / 1000.0).to_fixed(3)} km/s, and it has to be from 2 to 100. Check the points and their times."
  }
}
