// A report as it's typed, in the form or in a row of a spreadsheet.
import unicode
import ../rules/prediction { Prediction, is_placed, placed }
import ../rules/report { ClockTime, Interval, Observation, Sighting, Timing, Track, time_between }
import ../rules/site { Height, Site }
import ./angles
import ./mistake { Mistake }
import ./units

pub type Saw = blink | miss

// Which is read: the track and the predicted time, or the latitude, longitude and height.
pub type Given = track | site

pub data Entry {
  observer: Text = "",
  given: Given = :track,
  track: Text = "",
  latitude: Text = "",
  longitude: Text = "",
  height: Text = "",
  saw: Saw = :blink,
  predicted: Text = "",
  vanished: Text = "",
  returned: Text = "",
  margin: Text = "0.1",
  remarks: Text = "",
}

const no_observer = Mistake.at(:observer, "Say who the observer was.")

const bad_track =
  Mistake.at(:track, "Give the distance north in km, as in 12.5 or -30, and within 13000.")

const no_prediction = Mistake.at(:latitude, "A site needs a prediction, and this night has none.")
const bad_latitude = Mistake.at(:latitude, angles.latitude_advice)
const bad_longitude = Mistake.at(:longitude, angles.longitude_advice)
const bad_height = Mistake.at(:height, "Give the height in meters, from -500 to 9000.")

const star_down = Mistake.at(
  :longitude,
  "The star is below this site’s horizon at its predicted time. Check the site, and that west is negative.",
)

const bad_predicted = Mistake.at(:predicted, "Give the predicted time as in 02:14:30.5.")

const bad_vanished =
  Mistake.at(:vanished, "Give the time that the star vanished as in 02:14:26.18.")

const bad_returned =
  Mistake.at(:returned, "Give the time that the star returned as in 02:14:35.02.")

const out_of_order =
  Mistake.at(:returned, "The star has to return after it vanishes, and within an hour.")

const bad_margin = Mistake.at(:margin, "Give the timing error in seconds, from 0.001 to 3600.")

// Fails with the first mistake. `prediction` is the night's, which places a site.
pub fn Entry.read(self, prediction: Prediction? = none) -> Observation fails Mistake {
  claim if succeeds {
    is_placed(result, prediction) and (result.site is none) == (@given == :track)
  }

  // An accent can be typed in two ways, which mustn't hide that a report is a copy.
  observer = unicode.nfc(unicode.trim(@observer))
  if observer.is_empty() { fail no_observer }
  remarks = unicode.trim(@remarks)
  if @given is :site {
    known = prediction else fail no_prediction
    site = @read_site()

    // The zeros give way to what the site gives.
    sent = Observation { observer, track: 0, sighting: @read_sighting(0), remarks, site }
    return placed(sent, known) else fail star_down
  }

  meters = units.read_thousandths(@track) else fail bad_track
  track = Track.of(meters) else fail bad_track
  if @saw is :miss {
    return Observation { observer, track, sighting: :miss, remarks }
  }

  predicted = units.read_clock(@predicted) else fail bad_predicted
  Observation { observer, track, sighting: @read_sighting(predicted), remarks }
}

fn Entry.read_site(self) -> Site fails Mistake {
  latitude = angles.read_latitude(@latitude) else fail bad_latitude
  longitude = angles.read_longitude(@longitude) else fail bad_longitude
  millimeters = units.read_thousandths(@height) else fail bad_height
  Site { latitude, longitude, height: Height.of(millimeters) else fail bad_height }
}

fn Entry.read_sighting(self, predicted: ClockTime) -> Sighting fails Mistake {
  if @saw is :miss { return :miss }
  vanished = units.read_clock(@vanished) else fail bad_vanished
  returned = units.read_clock(@returned) else fail bad_returned
  duration = Interval.of(time_between(vanished, returned)) else fail out_of_order
  margin_ms = units.read_thousandths(@margin) else fail bad_margin
  margin = Interval.of(margin_ms) else fail bad_margin
  :blink(Timing { predicted, vanished, duration, margin })
}

// It has only what was typed, so it's the same whatever the night's prediction.
pub fn Entry.of(seen: Observation) -> Entry {
  named = Entry { observer: seen.observer, remarks: seen.remarks }
  common = match seen.site {
    some(site) => Entry {
      ..named,
      given: :site,
      latitude: angles.signed(site.latitude),
      longitude: angles.signed(site.longitude),
      height: units.thousandths(site.height),
    }
    none => Entry { ..named, track: units.thousandths(seen.track) }
  }

  :blink(timing) = seen.sighting else return Entry { ..common, saw: :miss }
  Entry {
    ..common,
    predicted: if seen.site is none { units.clock(timing.predicted) } else { "" },
    vanished: units.clock(timing.vanished),
    returned: units.clock(timing.returned()),
    margin: units.thousandths(timing.margin),
  }
}

test "opening a report and saving it changes nothing" (track: Track, sighting: Sighting) {
  seen = Observation { observer: "Ann", track, sighting, remarks: "Windy" }
  expect Entry.of(seen).read() == seen
}

test "a star can return after midnight, but not before it vanishes" {
  entry = Entry { observer: "Ann", track: "0", predicted: "0:0:0", vanished: "23:59:59" }
  expect Entry { ..entry, returned: "00:00:02" }.read().sighting
    is :blink(Timing { duration: 3000, .. })
  expect Entry { ..entry, returned: each("23:59:58", "23:59:59") }.read() fails out_of_order
}

test "a number that's out of range or can't be read is refused, and its field is named" {
  good = Entry {
    observer: "Ann",
    track: "-13000",
    predicted: "2:0:0",
    vanished: "2:0:0",
    returned: "3:0:0",
    margin: "3600",
  }

  expect good.read() succeeds
  expect Entry { ..good, observer: " " }.read() fails no_observer
  expect Entry { ..good, track: each("-13000.001", "13000.001") }.read() fails bad_track
  expect Entry { ..good, vanished: "2:00" }.read() fails bad_vanished
  expect Entry { ..good, returned: "" }.read() fails bad_returned
  expect Entry { ..good, returned: "3:0:0.001" }.read() fails out_of_order
  expect Entry { ..good, margin: each("", "0", "-1", "3600.001") }.read() fails bad_margin
}
