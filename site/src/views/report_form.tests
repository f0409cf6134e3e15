// Reports that give a site.
import test_tabs { css, open_tab }
import ../reading { saved_night, testimony }
import ../rules/ball { ball }
import ../rules/occultation { Occultation }
import ../rules/prairie { over_prairie, prairie }
import ../steps { add_report, edit_report, fill_in_report, fill_in_revision, open_night, start_editing }

with test_tabs

fn miss_from(observer: Str, latitude: Str, longitude: Str, height: Str) -> Entry {
  Entry { observer, given: :site, latitude, longitude, height, saw: :miss }
}

test "a review shows the site, its track and its predicted time, for a blink or a miss" {
  tab = open_night(prairie())
  tab.click("Review Di")
  expect testimony(tab) == [
    "Latitude 36.4 N",
    "Longitude 105.6 W",
    "Height 2100 m",
    "Track 18.247 km N",
    "Gone for 8.35 s",
    "Timed to ± 0.02 s",
    "Predicted 04:00:48.910",
    "Vanished 04:00:44.94",
    "Returned 04:00:53.29",
  ]

  tab.click("Review Mo")
  expect testimony(tab)[3..] == ["Track 74.361 km N", "Saw A clear miss", "Predicted 04:00:01.841"]
}

test "a site that's saved untouched stays accepted, and one that's edited is placed and reopened" {
  tab = open_night(prairie())
  edit_report(tab, "Di", [])
  expect tab.is_visible("18.247 km N · accepted") and tab.is_disabled("Undo")
  edit_report(tab, "Di", [("Height, m", "0")])
  expect tab.is_visible("18.111 km N · waiting") and testimony(tab).has("Predicted 04:00:48.783")
  tab.click("Undo")
  expect saved_night(tab) == prairie()

  edit_report(tab, "Mo", [("Latitude", "35.4")])
  tab.click("Accept")
  expect tab.texts(css(".flag")) == ["The outline crosses Mo’s accepted miss, at 42.518 km N."]
}

test "a report that's sent again is refused, by its site or by its times" {
  tab = open_night(prairie())
  refusal = "This matches Bo’s report in at least two of observer, site and times, so it wasn’t saved. Edit that one instead."
  bo = miss_from("Bo", "35 42 00 N", "101:48:00 W", "1000")
  add_report(tab, Entry { ..bo, saw: :blink, vanished: "04:00:13.23", returned: "04:00:20.84" })
  expect tab.is_visible(refusal)

  tab.type("Placed by", "track")
  tab.type("Track, km north", "30")
  tab.type("Predicted time", "04:00:17")
  tab.type("Star returned", "04:00:20.83")
  tab.click("Save")
  expect tab.is_visible(refusal) and saved_night(tab) == prairie()

  tab.click("Cancel")
  add_report(tab, miss_from("Nan", "35.7", "-100", "700"))
  expect tab.is_visible("74.361 km N · miss · waiting")
}

test "a site is refused where the star is below its horizon" {
  tab = open_night(prairie())
  add_report(tab, miss_from("Ed", "35.2", "101", "900"))
  expect tab.has_text(css("dialog .danger"), "The star is below this site’s horizon")
  tab.type("Longitude", "−101")
  tab.click("Save")
  expect tab.is_visible("4.065 km S · miss · waiting")
}

test "a mistake in a site is pointed out at its own field" {
  set_time_limit(120s)
  tab = open_night(prairie())
  add_report(tab, miss_from("Ed", "35.2", "-101", ""))
  for (label, text, advice) in [
    ("Height, m", "", "Give the height"),
    ("Longitude", "−101 W", "Give the longitude"),
    ("Latitude", "91", "Give the latitude"),
    ("Latitude", "35 60 00", "Give the latitude"),
    ("Latitude", "35 E", "Give the latitude"),
  ] {
    tab.type(label, text)
    tab.click("Save")
    expect tab.is_focused(label) and tab.has_text(css("dialog .danger"), advice)
  }

  expect saved_night(tab) == prairie()
}

test "a night with no prediction offers no site" {
  tab = open_night(ball())
  tab.click("Add a report")
  expect tab.is_visible("Track, km north") and not tab.is_visible("Placed by")
}

test "an edit is placed by the prediction that another tab has saved meanwhile" {
  (first, second) = (open_night(prairie()), open_tab("/"))
  start_editing(second, "Di", [("Remarks", "Windy")])
  fill_in_revision(first)
  for tab in [first, second] { tab.click("Save") }
  expect second.is_visible("3.268 km S · accepted") and second.is_visible("“Windy”")
  expect testimony(second).has("Predicted 04:00:51.522")
}

test "a site is refused if another tab has removed the prediction meanwhile" {
  (first, second) = (open_night(Occultation.predicted("Empty", over_prairie())), open_tab("/"))
  fill_in_report(second, miss_from("Ed", "35.2", "-101", "900"))
  for step in ["Night", "Change the prediction…", "It has a prediction"] { first.click(step) }
  for tab in [first, second] { tab.click("Save") }
  expect second.is_visible("A site needs a prediction, and this night has none.")
}
