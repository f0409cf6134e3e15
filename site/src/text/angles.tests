test "an angle is decimal degrees, or degrees, minutes and seconds, with a sign or a side" {
  north = each("35.7", " +35.70 ", "35.7N", "n 35.7", "35 42 00 N", "35:42:0", "35\u{a0}42  00.0")
  expect read_latitude(north) == 357 * degree / 10
  west = each("-101.8", "−101.8", "101.8 w", "W101 48 00", "101:48:00 W", "-101: 48: 00")
  expect read_longitude(west) == -1018 * degree / 10
  expect read_latitude("1 2 3.456789 S") == -3_723_456_789
}

test "the sign counts when there are no whole degrees" {
  expect read_latitude(each("−00 30 00", "-0:30:0", "0 30 0 S", "-.5")) == -degree / 2
}

test "an angle is refused if it has two sides, the wrong side or a part that's out of range" {
  expect read_latitude(each("91", "90 00 00.1", "35 60 00", "35 00 60", "35 E", "+35 N", "N 35 N"))
    is none
  expect read_longitude(each("−101 W", "101 N", "180.00000001", "--1", "-+1", "W -1")) is none
  expect read_latitude("-90") == -90 * degree and read_longitude("180 E") == 180 * degree
}

test "so is anything that could be misread" {
  expect read_latitude(each("", ".", "N", "35,7", "35 42", "35.5 30 00", "35 -4 00", "35::42:00"))
    is none
  expect read_latitude(each("35.7°", "35° 42′ 00\u{2033}", "35 42.5", "35 42.5 00")) is none
  expect read_latitude(each("1e1", "1.2.3", "35 42 00 00", "35.123456789x", "9".repeat(30))) is none
}

test "a map's many decimals are taken, and never rounded up" {
  expect read_latitude("35.000000499999999") == read_latitude("35.00000049")
}

test "what's written reads back exactly" (north: Latitude, east: Longitude) {
  expect read_latitude(each(signed(north), latitude(north), declination(north))) == north
  expect read_longitude(each(signed(east), longitude(east))) == east
}

test "no text stops the reading" (text: Text) { _ = (read_latitude(text), read_longitude(text)) }

expect [0, -100 * degree, 357 * degree / 10, -arcsecond].map(it => signed(it))
  == ["0", "-100", "35.7", "-00 00 01"]

expect [20 * degree, -degree / 2].map(it => declination(it)) == ["+20 00 00", "-00 30 00"]
expect (latitude(-degree / 2), longitude(degree), longitude(0)) == ("0.5 S", "1 E", "0")
