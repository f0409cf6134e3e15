// Reads and writes times and distances.
import ../rules/report { ClockTime, Correction }

type Thousandths = Decimal(3)

// Reads kilometers as meters, or seconds as milliseconds. A comma is refused, since "1,200" could
// mean either of two numbers.
pub fn read_thousandths(text: Str) -> Int? {
  Thousandths.read(text.trim().replace("−", "-"))?.units
}

// The reverse of `read_thousandths`, with no needless zeros.
pub fn thousandths(units: Int) -> Text { without_zeros(Thousandths.units(units).text()) }

// `text` is a number that has a decimal point.
pub fn without_zeros(take text: Text) -> Text {
  while text.ends_with("0") { text.truncate(text.size - 1) }
  text.strip_suffix(".") else text
}

pub fn read_correction(text: Str) -> Correction? {
  if text.is_blank() { 0 } else { Correction.of(try read_thousandths(text)) }
}

// The seconds have to be there, so that "14:30" is never taken for half past two.
pub fn read_clock(text: Str) -> ClockTime? {
  [hours_text, minutes_text, seconds_text] = text.trim().split(':').list() else return none
  hours = try hours_text.parse_digits(10)
  minutes = try minutes_text.parse_digits(10)
  ms = try read_thousandths(seconds_text)
  if hours >= 24 or minutes >= 60 or not (0 <= ms < 60_000) { return none }
  ClockTime.of((hours * 60 + minutes) * 60_000 + ms)
}

// It has two decimals, or three if it needs them.
pub fn clock(time: ClockTime) -> Text {
  text = clock_to_ms(time)
  text.strip_suffix("0") else text
}

pub fn clock_to_ms(time: ClockTime) -> Text {
  (minutes, ms) = (time / 60_000, time % 60_000)
  fraction = (ms % 1000).zero_pad(3)
  "{(minutes / 60).zero_pad(2)}:{(minutes % 60).zero_pad(2)}:{(ms / 1000).zero_pad(2)}.{fraction}"
}

// A small asteroid needs more decimals than a large one.
pub fn figure(km: F64) -> Text {
  km.to_fixed(if km.abs() < 0.995 { 2 } else { 1 }).replace("-", "−")
}

pub fn distance(km: F64) -> Text { "{figure(km)} km" }

pub fn seconds(ms: Int) -> Text {
  "{(F64(ms.abs()) / 1000.0).to_fixed(if 0 < ms.abs() < 10 { 3 } else { 2 })} s"
}

pub fn signed_seconds(ms: Int) -> Text {
  if ms < 0 { "−{seconds(ms)}" } else { "+{seconds(ms)}" }
}

pub fn place(track: Int) -> Text {
  side = if track > 0 { " N" } else if track < 0 { " S" } else { "" }
  "{thousandths(track.abs())} km{side}"
}

expect [" 12.5", "+3", "−0.04", ".5"].map(it => read_thousandths(it)) == [12_500, 3000, -40, 500]
expect read_thousandths(each("", "1,200", "12 km", "0.0001", "+-3")) is none
expect [0, 100_000, -1250].map(it => thousandths(it)) == ["0", "100", "-1.25"]
expect read_clock("2:14:07.5") == 8_047_500 and clock(8_047_500) == "02:14:07.50"
expect read_clock(each("14:30", "24:00:00", "1:60:00", "1:00:60", "1:00:-1", "")) is none
expect [0.456, 12.34].map(it => distance(it)) == ["0.46 km", "12.3 km"]
expect [-2004, 4].map(it => signed_seconds(it)) == ["−2.00 s", "+0.004 s"]
expect [21_500, 0, -8000].map(it => place(it)) == ["21.5 km N", "0 km", "8 km S"]
