import random
import ../rules/ball { accept_all, add_all, ball, ball_lines, blink, miss, night_of, with_twins }
import ../rules/globe { invented_forecast, sighting_from }
import ../rules/outcome { outcome, parts_in }
import ../rules/prairie { over_prairie, prairie }
import ../rules/prediction { place, placed }
import ../rules/report { Observation }
import ../rules/site { Site, degree }

fn note_on(night: Occultation) -> List<Text> {
  solution = outcome(night)
  whole(night, solution, parts_in(night, solution)).lines().map(it => "{it}")
}

test "the copied note has every flag, what the outline depends on, and each clock" {
  var night =
    ball([miss("Flo", 20), miss("Gus", -50), miss("Hal", 60), blink("Ida", -14, -3800, 5800)])
  accept_all(edit night)
  night.decide(9, :accepted(-1000))
  expect note_on(night)[5..] == [
    "FLAG: The outline crosses Flo’s accepted miss, at 20 km N.",
    "FLAG: The outline crosses Gus’s accepted miss, at 50 km S.",
    "It uses these, but could spare any one: Ann, Bo, Cy, Di, Ed and Ida.",
    "It stops short of Hal, who saw no blink.",
    "Ida’s times are corrected by −1.00 s.",
  ]
}

test "with too few reports, the copied note gives no size" {
  var night = ball()
  for id in [1, 2] { night.decide(id, :accepted(0)) }
  expect note_on(night) == [
    "Ball",
    "No outline. An outline needs blinks on at least three different tracks.",
    "Not counted until reviewed: Cy, Di and Ed.",
  ]
}

test "an outline that stands square to the track has a small error in its tilt" {
  var night = ball()
  accept_all(edit night)
  night.set_speed(5000)
  tilt = tilt_measure(outcome(night).fit() else panic("there should be an outline"))
  expect tilt.value.ends_with("90°") and tilt.error == "± 2°"
}

test "the note says which of an observer's two stations it depends on" {
  var night = ball([blink("Ann", -14, -9000, 9000)])
  accept_all(edit night)
  night.decide(6, :rejected)
  expect note_on(night)[5..] == [
    "It uses these, but could spare any one: Ann (0 km), Bo, Cy, Di and Ed.",
    "Rejected: Ann (14 km S).",
  ]
}

test "the note tells an observer's site from their typed track, when both give one track" {
  night = prairie([miss("Mo", 74.361)])
  expect note_on(night)
    .has("It stops short of Mo (74.361 km N, 35.7 N, 100 W, miss), who saw no blink.")
  expect note_on(night).has("Not counted until reviewed: Mo (74.361 km N, miss).")
}

// Few enough that many reports share an observer, a track, or a time.
type Choice = Int where 0 <= it <= 2

test "the note never has the same words for two reports" (extras: List<(Choice, Choice, Choice)>) {
  night = with_twins(
    ball(),
    extras.map(((who, lane, saw)) => {
      (name, north_km) = (["Ann", "Flo Ray", "flo  ray"][who], [0.0, 14.0, 70.0][lane])
      if saw == 0 { miss(name, north_km) } else { blink(name, north_km, -5000, 5000 + saw) }
    }),
  )

  var sentences = Set<Text>()
  for id in night.reports.map(it => it.id) {
    var other = copy night
    other.decide(id, :rejected)
    rejected = note_on(other).first_where(it => it.starts_with("Rejected")) else panic("none is")
    expect sentences.add(rejected.lower_ascii().replace("  ", " "))
  }
}

// The ball, with this many meters for each of its kilometers, and stretched along the track.
fn shrunk_ball(meters: Int, stretch: Int) -> Occultation {
  var night = night_of(ball_lines(scale: F64(meters) / 1000.0), speed: 10 * meters * stretch)
  accept_all(edit night)
  night
}

test "a small asteroid's size isn't given as exact" {
  expect note_on(shrunk_ball(2, 1))[1] == "Mean diameter: 0.20 km ± 0.01 km"
}

test "no error is given as zero, whatever the size and shape" {
  for measure in note_on(shrunk_ball(each(1, 3, 10, 100, 1000), each(1..=9)))[1..5] {
    error = measure.cut_text("± ").1 else continue
    expect error.chars.any(it => it is '1'..='9')
  }
}

// Its sites are on a grid round the first point. Its times are cut by the plain model, from an
// ellipse that's small enough for them to span it.
fn night_under(prediction: Prediction, degrees: F64) -> Occultation {
  sites = List.filled_by(25, at => Site {
    latitude: prediction.first.latitude + (at / 5 - 2) * degree / 5,
    longitude: prediction.first.longitude + (at % 5 - 2) * degree / 5,
    height: 0,
  })

  widest = sites.filter_map(it => place(prediction, it)?.track).max() else panic("the star is up")
  var night = Occultation.predicted("Cut", prediction)
  for at, site in sites {
    sighting = sighting_from(prediction, site, F64(2 * widest) / 1000.0, degrees)
    sent = Observation { observer: "Site {at}", track: 0, sighting, site }
    night.add(placed(sent, prediction) else continue)
  }

  accept_all(edit night)
  night
}

fn position_angle_of(night: Occultation) -> Text {
  measures(outcome(night).fit() else panic("there should be an outline"), night.prediction)[4].value
}

test "the position angle is the one that the times were cut with, whichever way the shadow runs" {
  var rng = random.new(3), tried = 0
  for _ in 0..400 {
    prediction = Prediction.of(invented_forecast(edit rng)) else continue
    degrees = rng.below(180)
    expect position_angle_of(night_under(prediction, F64(degrees))) == "{degrees}°"
    tried += 1
  }

  expect tried > 100
}

test "a position angle that rounds to 180° is given as 0°" {
  expect position_angle_of(night_under(over_prairie(), 179.8)) == "0°"
}

test "a ball has no position angle, as it has no tilt" {
  var night = Occultation.predicted("Ball", over_prairie())

  // The ball's tracks, shrunk to suit the prairie's 9.228 km/s.
  add_all(edit night, ball_lines(scale: 0.9228))
  accept_all(edit night)
  expect note_on(night)[4..6]
    == ["Tilt to the track: None (it may be round)", "Position angle: None (it may be round)"]
}
