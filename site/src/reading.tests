// What the page's tests read back from it. They measure the picture in kilometers, by its own scale
// bar, as a person with a ruler would.
import json
import test_tabs { BrowserTab, css, open_tab }
import ./rules/occultation { Occultation }

pub fn saved_night(tab: BrowserTab) -> Occultation {
  json.decode_saved<Occultation>(tab.stored(:local, "night") else panic("nothing is saved"))
}

pub fn under_review(tab: BrowserTab) -> Text { tab.texts(css(".panel h2")).join("") }

// What an open form says is wrong, apart from any advice beside a field.
pub fn alerts(tab: BrowserTab) -> List<Text> { tab.texts(css("dialog [role=alert]")) }

pub const changed_elsewhere =
  "Another tab has changed this, so it wasn’t saved. Cancel, and edit it again."

// What the review says that its observer sent, and what follows from that, as in "Track 0 km".
pub fn testimony(tab: BrowserTab) -> List<Text> {
  (terms, values) = (tab.texts(css(".testimony dt")), tab.texts(css(".testimony dd")))
  List.filled_by(terms.size, at => "{terms[at]} {values[at]}")
}

// Each observer, Length and Time in the outcome's table, from the top.
pub fn readings(tab: BrowserTab) -> List<Text> {
  tab.texts(css("tbody td, tbody th")).chunks(8).map(row => "{row[0]}: {row[3]}, {row[4]}")
}

pub fn pixels(tab: BrowserTab, selector: Str, name: Str) -> F64 {
  tab.attribute(css(selector), name)?.to_float() else panic("it should be a number")
}

fn in_km(tab: BrowserTab, length: F64) -> F64 {
  bar_km = tab.texts(css(".bar-length"))[0].replace(" km", "").to_float() else panic("no scale")
  length * bar_km / (pixels(tab, ".bar", "x2") - pixels(tab, ".bar", "x1"))
}

// A segment's two ends and its distance north, to the nearest km from the outline's center.
pub fn drawn_segment(tab: BrowserTab, selector: Str) -> List<Int> {
  (x, y) = (pixels(tab, ".outline", "cx"), pixels(tab, ".outline", "cy"))
  offsets = [
    pixels(tab, selector, "x1") - x,
    pixels(tab, selector, "x2") - x,
    y - pixels(tab, selector, "y1"),
  ]
  offsets.map(it => in_km(tab, it).round().to_int_clamped())
}

pub fn drawn_length(tab: BrowserTab, selector: Str) -> F64 {
  in_km(tab, pixels(tab, selector, "x2") - pixels(tab, selector, "x1"))
}

pub fn drawn_axes(tab: BrowserTab) -> List<Int> {
  ["rx", "ry"].map(name => in_km(tab, 2.0 * pixels(tab, ".outline", name)).round().to_int_clamped())
}

// Whether the ellipse, as it's drawn, reaches the track that's drawn for a report.
pub fn drawn_outline_reaches(tab: BrowserTab, id: Int) -> Bool {
  transform = tab.attribute(css(".outline"), "transform") else panic("it should be turned")
  degrees = transform.cut('(').1?.cut(' ').0.to_float() else panic("it should be a number")
  (long, short) = (pixels(tab, ".outline", "rx"), pixels(tab, ".outline", "ry"))
  half_height = (long * degrees.to_radians().sin()).hypot(short * degrees.to_radians().cos())
  track = pixels(tab, ".trace[data-report='{id}'] .track", "y1")
  (track - pixels(tab, ".outline", "cy")).abs() <= half_height
}
