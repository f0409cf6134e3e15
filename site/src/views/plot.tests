import json
import random
import test_tabs { BrowserTab, css, open_tab, wait }
import ../picture/frame { width }
import ../reading { drawn_axes, drawn_length, drawn_segment, pixels, under_review }
import ../rules/ball { ball, bare_ball, blink, miss, settled_ball }
import ../rules/invented { invented_night }
import ../rules/occultation { Occultation }
import ../rules/report { Decision, Observation, hour }
import ../steps { edit_report, open_night }

with test_tabs

const field = "Known clock correction"

// Flo's line should run from -48 km to 48 km, but her clock was 2 s ahead.
fn reviewing_flo() -> BrowserTab {
  tab = open_night(ball([blink("Flo", -14, -2800, 6800)]))
  tab.click("Review Flo")
  tab
}

fn start_dragging_left(tab: BrowserTab, distance: F64) {
  tab.point_at(css(".handle"), 150.0, 10.0)
  tab.pointer_down()
  tab.point_at(css(".handle"), 150.0 - distance, 10.0)
}

test "a typed correction slides the line, and is kept once it's accepted" {
  tab = reviewing_flo()
  tab.type(field, "-1.9")
  expect drawn_segment(tab, ".current .chord") == [-47, 49, -14]
  expect drawn_segment(tab, ".as-reported") == [-28, 68, -14] and drawn_axes(tab) == [100, 100]
  expect tab.texts(css(".gauge strong")) == ["as predicted", "0.10 s late"]
  expect not tab.is_visible("Decided: corrected.")
  tab.click("Accept")
  expect under_review(tab) == "Ann" and tab.value(field) == ""
  tab.reload()
  tab.click("Review Flo")
  expect tab.value(field) == "-1.9" and tab.is_visible("Decided: corrected.")
}

// Her clock was this many hours ahead, so it didn't show the times that are given here.
fn reviewing_clock_out(hours: Int, north_km: F64, from: Int, to: Int) -> BrowserTab {
  ahead = hours * hour
  open_night(settled_ball([blink("Flo", north_km, ahead + from, ahead + to)]))
}

test "the right correction for a clock that's 13 hours ahead puts its line on time" {
  tab = reviewing_clock_out(13, -14, -4800, 4800)
  for typed in ["39600", "−46800"] {
    tab.type(field, typed)
    expect tab.texts(css(".gauge strong")) == ["as predicted", "on time"]
    expect tab.is_visible("Agrees with the others")
    expect drawn_segment(tab, ".current .chord") == [-48, 48, -14]
  }

  tab.click("Accept")
  for _ in 0..2 {
    tab.click("Outcome")
    expect tab.texts(css(".summary b"))[0] == "100.0 km"
    expect tab.texts(css("tbody td, tbody th"))[24..29]
      == ["Flo", "14 km S", "corrected", "as predicted", "on time"]
    expect drawn_segment(tab, ".trace[data-report='6'] .chord") == [-48, 48, -14]
    expect tab.is_visible("Flo’s times are corrected by −46800.00 s.")
    tab.reload()
  }

  tab.click("Review Flo")
  expect tab.value(field) == "-46800"
}

test "corrections that differ by a day give the same line" {
  (hours, corrections) = each((12, "−43200 43200"), (0, "0 86400 −86400"))
  tab = reviewing_clock_out(hours, 48, 100, 2900)
  for typed in corrections.words() {
    tab.type(field, typed)
    expect tab.has_text(css(".finding"), "Its line is 28.0 km long")
    expect tab.texts(css(".gauge strong")) == ["as predicted", "1.50 s late"]
    expect drawn_segment(tab, ".current .chord") == [1, 29, 48]
  }
}

test "a correction that can't be read can't be accepted, and doesn't follow her to another report" {
  tab = reviewing_flo()
  tab.type(field, "2 s")
  expect tab.is_disabled("Accept")
  tab.click(css(".pick[data-report='2']"))
  expect under_review(tab) == "Bo" and tab.value(field) == "" and not tab.is_disabled("Accept")
}

test "allowing an offset slides the line onto the others' outline" {
  tab = reviewing_flo()
  tab.type(field, "5")
  tab.click("Allow offset")
  tab.click("Review Flo")
  expect drawn_segment(tab, ".current .chord") == [-48, 48, -14]
  expect tab.has_text(css("#clock-hint"), "slid by −2.00 s") and tab.value(field) == ""
}

test "a dragged line follows the pointer until it's let go, and keeps its length" {
  tab = reviewing_flo()
  before = tab.bounding_box(css(".handle"))
  start_dragging_left(tab, 60.0)
  expect (before.x - tab.bounding_box(css(".handle")).x).is_near(60.0, 1.0)
  expect drawn_length(tab, ".current .chord").is_near(96.0, 1e-6)
  tab.pointer_up()
  tab.point_at(css(".handle"), 20.0, 10.0)
  expect tab.bounding_box(css(".handle")).x == before.x
  expect tab.is_visible("0 of 6 decided")
}

test "in a replay, each star is out for just the length of its line" {
  tab = open_night(ball([miss("Flo", 60)]))
  tab.set_frame_rate(10)
  tab.click("Replay")
  wait(500ms)
  expect tab.count(css(".star")) == 6 and tab.count(css(".chord")) == 0
  wait(2500ms)
  expect tab.count(css(".star")) == 1 and tab.count(css(".miss .star")) == 1
  wait(3s)
  expect tab.count(css(".star")) == 0 and drawn_segment(tab, ".current .chord") == [-50, 50, 0]
  for step in ["Replay", "Stop"] { tab.click(step) }
  wait(1s)
  expect tab.count(css(".star")) == 0
}

test "a decision in the middle of a drag leaves the next report alone" {
  tab = reviewing_flo()
  start_dragging_left(tab, 60.0)
  tab.press("r")
  tab.point_at(css(".handle"), 20.0, 10.0)
  expect drawn_segment(tab, ".current .chord") == [-50, 50, 0]
  tab.pointer_up()
  expect under_review(tab) == "Ann" and tab.value(field) == ""
}

test "an end that's timed to 0.02 s is drawn 0.2 km uncertain each way" {
  expect drawn_length(reviewing_flo(), ".current .track + .margin").is_near(0.4, 1e-6)
}

// The ball's center passes 100 km north of the predicted line and 5 s late, at only 4 km/s. Flo's
// line should run from -40 km to 40 km of that center, but her clock was 3 s ahead.
fn reviewing_flo_off_center() -> BrowserTab {
  var night = Occultation("Slow", 4000)
  night.add(blink("Flo", 70, -2000, 18_000))
  night.add(blink("Ann", 100, -7500, 17_500))
  night.add(blink("Bo", 130, -5000, 15_000))
  night.add(blink("Cy", 60, -2500, 12_500))
  open_night(night)
}

test "a slow, off-center shadow is drawn, judged and corrected at its own speed" {
  tab = reviewing_flo_off_center()
  expect drawn_axes(tab) == [100, 100] and drawn_segment(tab, ".current .chord") == [-28, 52, -30]
  expect tab.texts(css(".gauge strong")) == ["as predicted", "3.00 s late"]
  tab.type(field, "-1")
  expect drawn_segment(tab, ".current .chord") == [-32, 48, -30]
  expect drawn_segment(tab, ".as-reported") == [-28, 52, -30]
  expect tab.texts(css(".gauge strong")) == ["as predicted", "2.00 s late"]
  for step in ["Allow offset", "Review Flo"] { tab.click(step) }
  expect drawn_segment(tab, ".current .chord") == [-40, 40, -30]
  expect tab.has_text(css("#clock-hint"), "slid by −3.00 s")
}

test "a drag carries on from the correction that's typed, at any speed" {
  tab = reviewing_flo_off_center()
  typed = each("-1", "-86400")
  tab.type(field, typed)
  before = tab.bounding_box(css(".handle"))
  start_dragging_left(tab, 60.0)
  expect (before.x - tab.bounding_box(css(".handle")).x).is_near(60.0, 1.0)
  expect drawn_length(tab, ".current .chord").is_near(80.0, 1e-6)
  tab.pointer_up()
  expect tab.bounding_box(css(".handle")).x == before.x and tab.value(field) == typed
}

test "a rejected report is still drawn against the others when it's brought up" {
  tab = reviewing_flo()
  for step in ["Reject", "Review Flo"] { tab.click(step) }
  expect drawn_segment(tab, ".current .chord") == [-28, 68, -14]
}

test "a correction that's being tried lapses if another tab changes that report's times" {
  tab = reviewing_flo()
  tab.type(field, "-2")
  other = open_tab("/")
  edit_report(other, "Flo", [("Star vanished", "02:00:25.2"), ("Star returned", "02:00:34.8")])
  expect tab.value(field) == "" and drawn_segment(tab, ".current .chord") == [-48, 48, -14]
}

test "a click on a track brings up that report, and not its close neighbor" {
  tab = open_night(ball([blink("Flo", 32, -3800, 3800)]))
  tab.point_at(css(".plot"), 480.0, pixels(tab, ".trace[data-report='2'] .chord", "y1"))
  tab.pointer_down()
  tab.pointer_up()
  expect under_review(tab) == "Bo"
}

test "however close the tracks, each is inside its own strip for clicks, and no other" {
  var rng = random.new(1), north_km = List.filled_by(40, at => 2 * at - 39)
  rng.shuffle(edit north_km)
  tab = open_night(ball(north_km[..15].map(it => miss("At {it}", F64(it)))))
  tracks = List.filled_by(20, at => pixels(tab, ".trace[data-report='{at + 1}'] .track", "y1"))
  for id in 2..=20 {
    strip = ".pick[data-report='{id}']"
    (top, size) = (pixels(tab, strip, "y"), pixels(tab, strip, "height"))
    expect tracks.filter(it => top < it < top + size) == [tracks[id - 1]]
  }
}

// This takes hold of the line under review, and moves it by some kilometers.
fn hold_and_slide(tab: BrowserTab, by_km: F64) {
  on_screen = tab.bounding_box(css(".plot")).width / width
  km_per_pixel = drawn_length(tab, ".bar") / (pixels(tab, ".bar", "x2") - pixels(tab, ".bar", "x1"))
  start_dragging_left(tab, -by_km / km_per_pixel * on_screen)
}

test "a dragged line is only a trial, and only a typed correction is accepted" {
  tab = open_night(bare_ball([blink("Di", 14, -2800, 6800)]))
  hold_and_slide(tab, -20.0)
  expect tab.is_visible("Agrees with the others")
  expect drawn_segment(tab, ".current .chord") == [-48, 48, 14]
  tab.pointer_up()
  expect tab.value(field) == "" and tab.is_visible("2.00 s late")
  expect drawn_segment(tab, ".current .chord") == [-28, 68, 14]
  expect tab.has_text(css("#clock-hint"), "only a typed correction is ever stored")

  hold_and_slide(tab, -20.0)
  tab.press("a")
  tab.pointer_up()
  expect tab.has_text(css("figcaption"), "rests on 4 accepted lines")
  expect not tab.has_text(css(".note"), "corrected by")

  tab.click("Undo")
  expect tab.is_visible("2.00 s late")
  tab.type(field, "-2")
  hold_and_slide(tab, 10.0)
  tab.pointer_up()
  tab.click("Accept")
  expect tab.is_visible("Di’s times are corrected by −2.00 s.")
}

test "a drag of an offset line starts from where it's drawn" {
  tab = reviewing_flo()
  for step in ["Allow offset", "Review Flo"] { tab.click(step) }
  hold_and_slide(tab, -10.0)
  expect drawn_segment(tab, ".current .chord") == [-58, 38, -14]
  tab.pointer_up()
  expect drawn_segment(tab, ".current .chord") == [-48, 48, -14]
}

test "a wobble on an offset line proposes nothing" {
  tab = reviewing_flo()
  for step in ["Allow offset", "Review Flo"] { tab.click(step) }
  start_dragging_left(tab, 1.0)
  tab.pointer_up()
  expect tab.value(field) == "" and tab.has_text(css("#clock-hint"), "slid by −2.00 s")
}

// What's saved, and what the page then shows, after these keys and then an A.
fn after_keys(
  tab: BrowserTab,
  decision: Decision,
  typed: Str,
  keys: Str,
  is_held: Bool,
) -> List<Text> {
  var night = bare_ball([blink("Di", 14, -2800, 6800)])
  night.decide(4, decision)
  tab.store(:local, "night", json.encode(night))
  tab.reload()
  tab.click("Review Di")
  if not typed.is_empty() { tab.type(field, typed) }
  tab.focus("Reject")
  if is_held { start_dragging_left(tab, 60.0) }
  for key in keys.words() { tab.press(key) }
  if is_held { tab.pointer_up() }
  shown = tab.screen()
  tab.press("a")
  [shown, tab.stored(:local, "night") else panic("nothing is saved")]
}

test "whatever keys are pressed during a drag, all is as it would have been without the drag" {
  set_time_limit(240s)
  tab = open_tab("/")
  for (decision, typed) in [
    (Decision.waiting, ""),
    (:waiting, "-1"),
    (:accepted(500), ""),
    (:offset, ""),
  ] {
    for keys in ["", "a", "o", "r", "j k", "a ctrl+z", "n escape"] {
      expect after_keys(tab, decision, typed, keys, true)
        == after_keys(tab, decision, typed, keys, false)
    }
  }
}

test "a line goes back wherever it's let go, even over a dialog or off the picture" {
  for key in ["x", "n", "?"] {
    tab = reviewing_flo()
    start_dragging_left(tab, 60.0)
    tab.press(key)
    tab.point_at(css(if key == "x" { ".panel" } else { "dialog" }), 5.0, 5.0)
    tab.pointer_up()
    expect drawn_segment(tab, ".current .chord") == [-28, 68, -14]
    tab.close()
  }
}

test "a drag ends if a key takes the picture away" {
  tab = open_night(bare_ball([blink("Di", 14, -2800, 6800)]))
  start_dragging_left(tab, 60.0)
  tab.press("a")
  expect tab.is_visible("Size and shape")
  tab.press("ctrl+z")
  expect drawn_segment(tab, ".current .chord") == [-28, 68, 14]
}

// An SVG is painted in order, so these are the lines that could cover the one under review.
fn lines_above_current(tab: BrowserTab) -> Int {
  expect tab.count(css(".trace.current")) == 1
  tab.count(css(".trace.current ~ .trace"))
}

test "of two lines that overlap, the one under review is on top" {
  ed = blink("Ed", 14.01, -4900, 4900)
  tab = open_night(bare_ball([blink("Di", 14, -4800, 4800), ed]))
  for name in ["Di", "Ed"] {
    tab.click("Review {name}")
    expect tab.texts(css(".current text")) == [name] and lines_above_current(tab) == 0
  }
}

test "every report is drawn above all the others in its review, whatever was decided" {
  night = invented_night(each(0..4))
  tab = open_night(night)
  for report in night.reports {
    tab.click("Review {report.seen.observer}")
    expect lines_above_current(tab) == 0
    expect tab.count(css(".trace"))
      == 1 + night.reports.count(it => it.id != report.id and it.decision != :rejected)
  }
}
