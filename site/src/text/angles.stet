// Reads and writes latitudes, longitudes and a star's place.
import unicode
import ../rules/prediction { RightAscension }
import ../rules/site { Latitude, Longitude, arcsecond, degree }
import ./units

// Decimal degrees are kept to eight places, which is about a millimeter on the ground.
type Degrees = Decimal(8)
const last_place = degree / 100_000_000

type Seconds = Decimal(6)

pub const latitude_advice =
  "Give the latitude as in 35.7 or 35 42 00 N, up to 90°, and not with both a sign and a letter."

pub const longitude_advice = "Give the longitude as in -101.8 or 101 48 00 W, up to 180°, and not with both a sign and a letter."

pub fn read_latitude(text: Str) -> Latitude? { Latitude.of(try read_signed(text, "n", "s")) }
pub fn read_longitude(text: Str) -> Longitude? { Longitude.of(try read_signed(text, "e", "w")) }

pub fn read_right_ascension(text: Str) -> RightAscension? {
  RightAscension.of(try read_sixtieths(text))
}

// The side is given by a sign, or by a letter at either end. Only one is taken off, so a second
// leaves something that can't be read.
fn read_signed(text: Str, plus: Str, minus: Str) -> Int? {
  typed = unicode.trim(text).replace("−", "-").lower_ascii()
  for (sign, letter, factor) in [("+", plus, 1), ("-", minus, -1)] {
    rest = typed.strip_prefix(sign) else typed.strip_prefix(letter) else typed.strip_suffix(letter)
    if rest is some(size) { return factor * (try read_unsigned(size)) }
  }

  read_unsigned(typed)
}

fn read_unsigned(text: Str) -> Int? {
  read_decimal(unicode.trim(text), 8).map(it => it * last_place) else read_sixtieths(text)
}

// Reads degrees or hours, then minutes and seconds, as millionths of a second.
fn read_sixtieths(text: Str) -> Int? {
  parts = if text.has(':') { text.split(':').list() } else { unicode.words(text) }
  [whole_text, minutes_text, seconds_text] = parts.map(it => unicode.trim(it)) else return none
  whole = try whole_text.parse_digits_max(10, 360)
  minutes = try minutes_text.parse_digits_max(10, 59)
  seconds = try read_decimal(seconds_text, 6)
  if seconds >= 60 * arcsecond { return none }
  (whole * 60 + minutes) * 60 * arcsecond + seconds
}

// Reads a number of degrees or seconds, in units of its last place. A map gives more places than
// that. They're cut off and not rounded, so that the site still rounds to the same millionth.
fn read_decimal(text: Str, places: Int) -> Int? {
  (whole, after_point) = text.cut('.')
  fraction = after_point else ""
  if (whole + fraction).is_empty() or not fraction.bytes.all(it => it.is_digit()) { return none }
  kept = fraction.first_bytes(places).pad_end(places, '0')
  (whole + kept).parse_digits_max(10, 360 * 10.pow(places))
}

// A latitude or a longitude as it's typed. It's in decimal degrees if those can give it exactly.
pub fn signed(angle: Int) -> Text { "{if angle < 0 { "-" } else { "" }}{unsigned(angle.abs())}" }

fn unsigned(size: Int) -> Text {
  if size % last_place != 0 { return sixtieths(size) }
  units.without_zeros(Degrees.units(size / last_place).text())
}

pub fn declination(angle: Latitude) -> Text {
  "{if angle < 0 { "-" } else { "+" }}{sixtieths(angle.abs())}"
}

pub fn right_ascension(angle: RightAscension) -> Text { sixtieths(angle) }

fn sixtieths(millionths: Int) -> Text {
  (minutes, rest) = (millionths / (60 * arcsecond), millionths % (60 * arcsecond))
  seconds = units.without_zeros(Seconds.units(rest).text().pad_start(9, '0'))
  "{(minutes / 60).zero_pad(2)} {(minutes % 60).zero_pad(2)} {seconds}"
}

// These are for reading, as in 35.7 N and 101.8 W.
pub fn latitude(angle: Latitude) -> Text { sided(angle, " N", " S") }
pub fn longitude(angle: Longitude) -> Text { sided(angle, " E", " W") }

fn sided(angle: Int, plus: Str, minus: Str) -> Text {
  "{unsigned(angle.abs())}{if angle > 0 { plus } else if angle < 0 { minus } else { "" }}"
}
