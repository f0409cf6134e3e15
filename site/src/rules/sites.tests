// A night whose reports have sites.
import json
import ./ball { miss }
import ./occultation { Occultation }
import ./prairie { blink_at, miss_at, over_prairie, prairie, revised, site_at }
import ./prediction { Forecast, Prediction, place }
import ./report { Observation, hour }
import ./review { review }
import ./site { Site }

test "a new prediction moves every site and nothing else, and the old one moves them back" {
  var night = prairie([miss("Flo", 90)])
  night.decide(2, :accepted(-250))
  night.decide(3, :offset)
  night.decide(4, :rejected)
  before = copy night
  expect night.predict(revised()).is_empty() and night.speed == 9202
  expect [0, 3, 4, 5].map(at => night.reports[at].seen.track) == [-21_234, -3268, 53_116, 90_000]
  expect night.reports.map(it => it.decision) == before.reports.map(it => it.decision)
  expect night.predict(over_prairie()).is_empty() and night == before
}

test "a prediction that would put the star below a horizon is refused, even a rejected report's" {
  var night = prairie([miss_at("Pia", site_at(40.0, -4.0, 600))])
  night.decide(6, :rejected)
  before = copy night
  elsewhere: Prediction = Forecast { ..over_prairie(), right_ascension: 3500 * hour }
  expect night.predict(elsewhere).map(it => it.seen.observer) == ["Pia"] and night == before
}

test "a prediction can be removed once no report has a site, and its speed stays" {
  var night = prairie([miss("Flo", 90)])
  for id in 1..=5 {
    expect not night.drop_prediction() and night.prediction is not none
    night.remove(id)
  }

  expect night.drop_prediction() and night.prediction is none and night.speed == 9228
}

test "a report that a new prediction puts on its observer's other track is kept, and saved" {
  var night = prairie([miss("Mo", 53.116)])
  expect night.predict(revised()).is_empty()
  expect night.reports[4..].map(it => it.seen.track) == [53_116, 53_116]
  expect json.decode_saved<Occultation>(json.encode(night)) == night
}

test "sites agree to a millionth of a degree, whatever their heights, and never with a track" {
  night = prairie()
  same = each(site_at(35.7, -100.0, 0), site_at(35.70000049, -99.9999995, 700))
  expect night.match_of(miss_at("Mo", same))?.id == 5
  other = each(site_at(35.7000005, -100.0, 700), site_at(35.7, -100.0000005, 700))
  expect night.match_of(miss_at("Mo", other)) is none
  expect night.match_of(Observation { ..night.reports[4].seen, site: none }) is none
  expect site_at(0.0, 180.0, 0).agrees_with(site_at(0.0, -179.9999996, 0))
}

test "a blink that's sent again from another site, or with a typed track, still matches" {
  var night = prairie()
  moved = blink_at("Bo", site_at(35.8, -101.8, 1100), 13_230, 20_830)
  expect night.add(each(moved, Observation { ..moved, site: none })) is none
}

test "any edit of a site reopens its report, even if the track stays the same" {
  var night = prairie()
  mo = night.reports[4].seen
  expect night.amend(5, Observation { ..mo, remarks: "Clear" }) and night.waiting_count() == 0
  higher = miss_at("Mo", Site { ..site_at(35.7, -100.0, 700), height: 700_001 })
  edited = each(higher, Observation { ..mo, site: none })
  expect edited.track == mo.track and not night.has_details_of(edited)
  expect night.amend(5, edited) and night.reports[4].decision == :waiting
}

test "a report with a site is judged as it would be with the same figures typed" {
  night = prairie([blink_at("Ed", site_at(35.2, -101.0, 900), 5000, 16_000)])
  var typed = Occultation("Typed", night.speed)
  for report in night.reports {
    typed.add(Observation { ..report.seen, site: none })
    typed.decide(report.id, report.decision)
  }

  for at, report in night.reports {
    expect review(night, report).finding == review(typed, typed.reports[at]).finding
  }
}

// What's seen of a ball of 5 km from `north`, by an observer who gives the latitude as `typed`.
fn small_blink(observer: Str, north: F64, typed: F64) -> Observation {
  found = place(over_prairie(), site_at(north, -100.0, 0)) else panic("the star should be up")
  half = ((2500.0.powi(2) - F64(found.track).powi(2)).sqrt() / 9.228).round().to_int_clamped()
  middle = found.predicted - 4 * hour
  blink_at(observer, site_at(typed, -100.0, 0), middle - half, middle + half)
}

test "a site whose latitude is mistyped is set aside, and no other" {
  var night = Occultation.predicted("Small", over_prairie())
  for north in [34.978, 34.983, 34.995, 35.005, 35.017, 35.022] {
    night.add(small_blink("At {north}", north, north))
  }

  night.add(small_blink("Gus", 35.001, each(35.701, 41.001, 53.001, -35.001)))
  for report in night.reports[..6] {
    found = review(night, report)
    expect found.strays.by_length == [7] and found.strays.by_clock.is_empty()
    expect found.verdict() == :agrees
  }
}

test "a save is refused if what it says doesn't follow from its prediction" {
  text = json.encode(prairie())
  expect json.try_decode<Occultation>(text) == prairie()
  (right, wrong) = each(
    (`"speed":9228`, `"speed":9229`),
    (`"track":74361`, `"track":74362`),
    (`"predicted":14416697`, `"predicted":14416698`),
    (`"prediction":`, `"forgotten":`),
    (`"interval":60000`, `"interval":600000`),
    (`"declination":72000000000`, `"declination":0`),
  )
  expect text.contains(right) and json.try_decode<Occultation>(text.replace(right, wrong)) is none
}
