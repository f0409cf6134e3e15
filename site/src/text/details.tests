import ../rules/ball { ball }
import ../rules/prairie { over_prairie, prairie }

test "a night's details read back as they are" {
  expect DetailsEntry.of(ball()).read() == Details { name: "Ball", motion: :typed(10_000) }
  expect DetailsEntry.of(prairie()).read().motion == :predicted(over_prairie())
}

test "the name is read first, and then the speed or the prediction, but not both" {
  named = DetailsEntry { name: " Ball " }
  expect DetailsEntry { name: " ", has_prediction: each(false, true) }.read() fails no_name
  expect DetailsEntry { ..named, speed: each("", "0", "100.001") }.read() fails bad_speed
  expect DetailsEntry { ..named, speed: "100" }.read()
    == Details { name: "Ball", motion: :typed(100_000) }
  expect DetailsEntry { ..named, has_prediction: true }.read() fails Mistake { field: :date, .. }
}

test "without its prediction, a night keeps the speed that it gave" {
  entry = DetailsEntry { ..DetailsEntry.of(prairie()), has_prediction: false }
  expect entry.read().motion == :typed(9228)
}
