import ./prairie { date_of, over_prairie, past_four, point, revised, site_at }
import ./report { hour }

fn at(prediction: Prediction, north: F64, east: F64, meters: Int) -> (Int, Int)? {
  place(prediction, site_at(north, east, meters)).map(it => (it.track, it.predicted))
}

// The figures in these first tests were worked out apart from this program.
test "a prediction gives the speed, and each site's track and predicted time" {
  prairie = over_prairie()
  expect speed_of(prairie) == 9228
  expect at(prairie, 35.0, -100.0, 0) == (0, past_four(0))
  expect at(prairie, 35.7, -101.8, 1100) == (29_536, past_four(16_697))
  expect at(prairie, 35.55, -104.2, 1400) == (-42_584, past_four(35_916))
  expect at(prairie, 36.4, -105.6, 2100) == (18_247, past_four(48_910))
  expect at(prairie, 36.4, -105.6, 0) == (18_111, past_four(48_783))
  expect at(prairie, 35.7, -100.0, 700) == (74_361, past_four(1841))
  expect at(prairie, 35.2, 101.0, 900) is none
  expect position_angle(prairie, 79.0).is_near(40.25, 0.01)
}

test "a revised prediction gives new ones" {
  expect speed_of(revised()) == 9202
  expect at(revised(), 35.0, -100.0, 0) == (-21_234, past_four(2477))
  expect at(revised(), 36.4, -105.6, 2100) == (-3268, past_four(51_522))
}

test "a shadow can run east, in the south, across midnight" {
  prediction: Prediction = Forecast {
    date: date_of("2027-03-31"),
    right_ascension: 12_000 * hour,
    declination: -degree / 2,
    first: point(-30.0, 20.0),
    second: point(-27.0, 24.0),
    time: day - 30_000,
    interval: 60_000,
  }

  expect speed_of(prediction) == 8478 and prediction.second_time() == 30_000
  expect at(prediction, -29.5, 21.0, 1000) == (-17_389, day - 17_308)
  expect at(prediction, -27.5, 23.0, 1200) == (14_680, 17_334)
}

test "a forecast is flawed if the star is down at a point, or its speed is out of range" {
  prairie = over_prairie()
  expect Forecast { ..prairie, right_ascension: 18_500 * hour }.flaw() == :star_down_at_first
  expect Forecast { ..prairie, second: point(36.5, 107.0) }.flaw() == :star_down_at_second
  expect Forecast { ..prairie, interval: 600_000 }.flaw() == :bad_speed(939.0)
  expect Forecast { ..prairie, interval: each(1, 5000) }.flaw() is some(:bad_speed(fast))
    and fast > 1e5
  expect Forecast { ..prairie, second: prairie.first }.flaw() is some(:bad_speed(slow))
    and slow < 9.0
}

test "a shadow that runs nearly north keeps its sides, even where it leans the other way" {
  // Past the first point it leans east, and near the equator the ground outruns that.
  prediction: Prediction = Forecast {
    ..over_prairie(),
    declination: 0,
    first: point(-50.0, -70.0),
    second: point(-45.0, -70.0),
  }

  shadow = prediction.shadow()
  (_, passing) = shadow.past(prediction.view(site_at(0.0, -70.0, 0), 500.0), 500.0)
  expect shadow.past_first.east > 0.0 and passing.east < 0.0
  north = each(-50.0, 0.0)
  expect at(prediction, north, -75.0, 0) is some((1.., _))
  expect at(prediction, north, -65.0, 0) is some((..=-1, _))
}
