import ../rules/matching { are_copies }
import ../rules/prairie { over_prairie }

test "opening a report with a site and saving it changes nothing" (site: Site, sighting: Sighting) {
  sent = Observation { observer: "Ann", track: 0, sighting, site }
  if placed(sent, over_prairie()) is some(seen) {
    expect Entry.of(seen).read(over_prairie()) == seen
  } else {
    expect Entry.of(sent).read(over_prairie()) fails star_down
  }
}

test "a site needs a prediction, and a height from -500 to 9000 m" {
  ed = Entry { observer: "Ed", given: :site, latitude: "35.2", longitude: "-101", saw: :miss }
  expect Entry { ..ed, height: each("-500", "900.25", "9000") }.read(over_prairie()) succeeds
  expect Entry { ..ed, height: each("", "-500.001", "9000.001") }.read(
    over_prairie()
  ) fails bad_height
  expect Entry { ..ed, height: "900" }.read() fails no_prediction
}

test "a name is the same however its accent was typed" {
  entry = Entry { observer: "Zo\u{eb}", track: "60", saw: :miss }
  expect are_copies(Entry { ..entry, observer: " zoe\u{308}" }.read(), entry.read())
}
