import ../rules/prairie { over_prairie }
import ../rules/report { hour }

const typed = ForecastEntry {
  date: " 2027-01-09",
  right_ascension: "06 30 00",
  declination: "+20 00 00",
  first: PointEntry { latitude: "35", longitude: "−100", time: "04:00:00" },
  second: PointEntry { latitude: "36 30 00 N", longitude: "107 W", time: "04:01:00" },
}

expect typed.read() == over_prairie()

test "opening a prediction and saving it changes nothing" (forecast: Forecast) {
  expect ForecastEntry.of(forecast).read() == forecast
}

fn timed(first: Str, second: Str) -> ForecastEntry {
  ForecastEntry {
    ..typed,
    first: PointEntry { ..typed.first, time: first },
    second: PointEntry { ..typed.second, time: second },
  }
}

test "the second point follows within an hour, perhaps after midnight" {
  expect timed("23:30:00", "00:30:00").read().interval == hour
  expect timed("04:00:00", each("04:00:00", "03:59:59", "05:00:00.001"))
    .read() fails points_out_of_order
}

test "right ascension is hours, minutes and seconds, and nothing else" {
  expect ForecastEntry { ..typed, right_ascension: "23:59:59.9999" }.read().right_ascension
    == 86_399_999_900
  expect ForecastEntry {
    ..typed,
    right_ascension: each("24 00 00", "6.5", "6 30", "-6 30 00"),
  }.read() fails bad_ascension
}

test "each field's mistake is its own" {
  expect ForecastEntry { ..typed, date: each("", "2027-02-29") }.read() fails bad_date
  expect ForecastEntry { ..typed, declination: "91" }.read() fails bad_declination
  (point, at_first, at_second) = each(
    (PointEntry {}, bad_first_latitude, bad_second_latitude),
    (PointEntry { latitude: "1" }, bad_first_longitude, bad_second_longitude),
    (PointEntry { latitude: "1", longitude: "1" }, bad_first_time, bad_second_time),
  )
  expect mistake_in(ForecastEntry { ..typed, first: point }) == at_first
  expect mistake_in(ForecastEntry { ..typed, second: point }) == at_second
}

fn mistake_in(entry: ForecastEntry) -> Mistake? {
  _ = entry.read() catch mistake { return mistake }
  none
}
