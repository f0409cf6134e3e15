// Adding and editing a report: typed tracks, sites, reports that match, and edits in two tabs.
import test_tabs { css, open_tab }
import ../reading { alerts, changed_elsewhere, drawn_segment, saved_night, testimony, under_review }
import ../rules/ball { ball, bare_ball, blink, miss }
import ../rules/occultation { Occultation }
import ../rules/prairie { over_prairie, prairie }
import ../rules/report { Decision }
import ../steps {
  add_report, choose_from_menu, edit_report, fill_in_report, fill_in_revision, open_night,
  open_vesper, start_editing, type_all,
}

with test_tabs

const flo_at_midnight = Entry {
  observer: "Flo",
  track: "-14",
  predicted: "23:59:59",
  vanished: "23:59:54.2",
  returned: "0:00:03.8",
}

fn miss_from(observer: Str, latitude: Str, longitude: Str, height: Str) -> Entry {
  Entry { observer, given: :site, latitude, longitude, height, saw: :miss }
}

// The refusal of a report that matches this one. `place` is what that one was placed by.
fn matches(name: Str, place: Str = "track") -> Text {
  "This matches {name}’s report in at least two of observer, {place} and times, so it wasn’t saved. Edit that one instead."
}

test "a report that spans midnight is entered and brought up" {
  tab = open_night(ball())
  add_report(tab, flo_at_midnight)
  expect under_review(tab) == "Flo" and drawn_segment(tab, ".current .chord") == [-48, 48, -14]
}

test "a mistake is pointed out, and a canceled form leaves nothing behind" {
  tab = open_night(ball())
  add_report(tab, Entry { ..flo_at_midnight, returned: "23:59:50" })
  expect tab.is_visible("The star has to return after it vanishes, and within an hour.")
  expect tab.is_focused("Star returned") and tab.value("Observer") == "Flo"
  tab.click("Cancel")
  expect tab.is_visible("0 of 5 decided")
  tab.click("Add a report")
  expect tab.value("Observer") == ""
}

test "an accepted blink that's changed to a miss has to be decided again" {
  tab = open_night(ball())
  for step in ["Accept", "Review Ann", "Edit this report"] { tab.click(step) }
  expect tab.value("Star vanished") == "02:00:25.00"
  tab.type("They saw", "miss")
  tab.click("Save")
  expect tab.is_visible("0 km · miss · waiting")
}

test "a night with no prediction offers no site" {
  tab = open_night(ball())
  tab.click("Add a report")
  expect tab.is_visible("Track, km north") and not tab.is_visible("Placed by")
}

test "a review shows the site, its track and its predicted time, for a blink or a miss" {
  tab = open_night(prairie())
  tab.click("Review Di")
  expect testimony(tab) == [
    "Latitude 36.4 N",
    "Longitude 105.6 W",
    "Height 2100 m",
    "Track 18.247 km N",
    "Gone for 8.35 s",
    "Timed to ± 0.02 s",
    "Predicted 04:00:48.910",
    "Vanished 04:00:44.94",
    "Returned 04:00:53.29",
  ]

  tab.click("Review Mo")
  expect testimony(tab)[3..] == ["Track 74.361 km N", "Saw A clear miss", "Predicted 04:00:01.841"]
}

test "a site that's saved untouched stays accepted, and one that's edited is placed and reopened" {
  tab = open_night(prairie())
  edit_report(tab, "Di", [])
  expect tab.is_visible("18.247 km N · accepted") and tab.is_disabled("Undo")
  edit_report(tab, "Di", [("Height, m", "0")])
  expect tab.is_visible("18.111 km N · waiting") and testimony(tab).has("Predicted 04:00:48.783")
  tab.click("Undo")
  expect saved_night(tab) == prairie()

  edit_report(tab, "Mo", [("Latitude", "35.4")])
  tab.click("Accept")
  expect tab.texts(css(".flag")) == ["The outline crosses Mo’s accepted miss, at 42.518 km N."]
}

test "a site is refused where the star is below its horizon" {
  tab = open_night(prairie())
  add_report(tab, miss_from("Ed", "35.2", "101", "900"))
  expect tab.has_text(css("dialog .danger"), "The star is below this site’s horizon")
  tab.type("Longitude", "−101")
  tab.click("Save")
  expect tab.is_visible("4.065 km S · miss · waiting")
}

test "a mistake in a site is pointed out at its own field" {
  set_time_limit(120s)
  tab = open_night(prairie())
  add_report(tab, miss_from("Ed", "35.2", "-101", ""))
  for (label, text, advice) in [
    ("Height, m", "", "Give the height"),
    ("Longitude", "−101 W", "Give the longitude"),
    ("Latitude", "91", "Give the latitude"),
    ("Latitude", "35 60 00", "Give the latitude"),
    ("Latitude", "35 E", "Give the latitude"),
  ] {
    tab.type(label, text)
    tab.click("Save")
    expect tab.is_focused(label) and tab.has_text(css("dialog .danger"), advice)
  }

  expect saved_night(tab) == prairie()
}

test "a report that's typed in twice is kept once" {
  tab = open_night(ball())
  for _ in 0..2 { add_report(tab, flo_at_midnight) }
  expect tab.is_visible(matches("Flo"))
  expect tab.is_visible("0 of 6 decided")
}

test "a report that's typed in again with a mended predicted time isn't thrown away unseen" {
  tab = open_night(ball())
  add_report(tab, flo_at_midnight)
  add_report(tab, Entry { ..flo_at_midnight, predicted: "23:59:57" })
  expect alerts(tab) == [matches("Flo")]
  expect tab.value("Predicted time") == "23:59:57" and tab.is_visible("0 of 6 decided")
}

test "a report that's sent again with one thing mended is refused, whatever was decided about it" {
  set_time_limit(120s)
  for decision in [Decision.waiting, :accepted(0), :rejected] {
    var night = bare_ball([blink("Di", 14, -7000, 7000)])
    night.decide(4, decision)
    tab = open_night(night)
    tab.click("Review Di")
    for again in [
      blink("Di", 14, -7000, 7010),
      blink("Di Ray", 14, -7000, 7000),
      blink("Di", 15, -7000, 7000),
      miss("Di", 14),
    ] {
      add_report(tab, Entry.of(again))
      expect tab.count(css(".queue li")) == 4
      expect alerts(tab) == [matches("Di")] and tab.value("Observer") == again.observer
      tab.click("Cancel")
      expect tab.is_visible("Its line is 140.0 km long, where the others predict 96.0 km.")
    }

    tab.close()
  }
}

test "a report that shares only a name, a track or its times is added, until it shares two" {
  set_time_limit(120s)
  tab = open_night(bare_ball())
  for seen in [
    blink("Ann", 14, -4800, 4800),
    blink("Ed", -30, -4000, 4000),
    blink("Flo", 0, -4990, 5000),
    miss("Mo", 70),
    miss("Mo", -70),
    miss("Nan", 70),
  ] {
    add_report(tab, Entry.of(seen))
  }

  expect tab.texts(css(".queue .name"))[3..] == ["Ann", "Ed", "Flo", "Mo", "Mo", "Nan"]
  edit_report(tab, "Ed", [("Track, km north", "30")])
  expect alerts(tab) == [matches("Bo")] and tab.is_visible("30 km S · waiting")
}

test "the form says which of an observer's reports is the match" {
  tab = open_night(bare_ball([blink("Ann", 14, -4800, 4800)]))
  add_report(tab, Entry.of(blink("Anne", 14, -4800, 4800)))
  expect alerts(tab) == [matches("Ann (14 km N)")]
}

test "a report that's sent again is refused, by its site or by its times" {
  tab = open_night(prairie())
  refusal = matches("Bo", place: "site")
  bo = miss_from("Bo", "35 42 00 N", "101:48:00 W", "1000")
  add_report(tab, Entry { ..bo, saw: :blink, vanished: "04:00:13.23", returned: "04:00:20.84" })
  expect tab.is_visible(refusal)

  tab.type("Placed by", "track")
  tab.type("Track, km north", "30")
  tab.type("Predicted time", "04:00:17")
  tab.type("Star returned", "04:00:20.83")
  tab.click("Save")
  expect tab.is_visible(refusal) and saved_night(tab) == prairie()

  tab.click("Cancel")
  add_report(tab, miss_from("Nan", "35.7", "-100", "700"))
  expect tab.is_visible("74.361 km N · miss · waiting")
}

test "an edit can't turn a report into a copy of another, which would then vouch for it" {
  var night = ball([blink("Ann", 1, -5000, 5010)])
  for id in [4, 5] { night.remove(id) }
  tab = open_night(night)
  for step in [css(".queue li:last-child button"), css("[aria-label='Edit this report']")] {
    tab.click(step)
  }

  tab.type("Track, km north", "0")
  tab.click("Save")
  expect alerts(tab) == [matches("Ann (0 km)")]
  expect tab.texts(css(".queue small"))
    == ["0 km · waiting", "30 km N · waiting", "40 km S · waiting", "1 km N · waiting"]
  expect tab.is_disabled("Undo")

  tab.type("Track, km north", "2")
  expect tab.count(css("dialog [role=alert]")) == 0
  tab.click("Save")
  expect tab.texts(css(".queue small"))[3] == "2 km N · waiting"
}

test "an edit isn't lost if another tab deletes the report meanwhile" {
  tab = open_night(ball())
  tab.click("Edit this report")
  tab.type("Observer", "Anne")
  open_tab("/").click("Delete this report")
  tab.click("Save")
  expect tab.texts(css(".queue .name")) == ["Bo", "Cy", "Di", "Ed", "Anne"]
}

test "an edit is added to a new night that another tab has started meanwhile" {
  (first, second) = (open_night(ball()), open_tab("/"))
  start_editing(first, "Bo", [("Remarks", "Windy")])
  choose_from_menu(second, "Start a new night…")
  type_all(second, [("Asteroid", "Kleopatra"), ("Shadow’s speed, km/s", "9")])
  second.click("Replace")
  first.click("Save")
  expect second.texts(css("h1, .queue .name")) == ["Kleopatra", "Bo"]
}

test "an edit doesn't land on someone else's report if another tab opens a different night" {
  tab = open_night(ball())
  tab.click("Edit this report")
  other = open_tab("/")
  open_vesper(other)
  tab.click("Save")
  expect alerts(tab) == [changed_elsewhere]
  expect tab.texts(css(".queue .name"))
    == ["Lena Fischer", "Omar Said", "Yuki Mori", "Beth Carver", "Jon Eriksen"]
}

test "two tabs that edit one report at once don't leave it in the queue twice" {
  (first, second) = (open_night(ball()), open_tab("/"))
  for tab in [first, second] { tab.click("Edit this report") }
  first.type("Timing error, s", "0.3")
  second.type("Remarks", "Windy")
  for tab in [first, second] { tab.click("Save") }
  expect second.is_visible(changed_elsewhere)
  expect second.value("Remarks") == "Windy" and first.is_visible("0 of 5 decided")
}

test "a time that's mended while another tab edits the remarks doesn't become a second report" {
  (first, second) = (open_night(ball()), open_tab("/"))
  for tab in [first, second] { tab.click("Edit this report") }
  first.type("Remarks", "Windy")
  second.type("Star returned", "02:00:35.1")
  for tab in [first, second] { tab.click("Save") }
  expect first.texts(css(".queue .name")) == ["Ann", "Bo", "Cy", "Di", "Ed"]
}

test "an edit is placed by the prediction that another tab has saved meanwhile" {
  (first, second) = (open_night(prairie()), open_tab("/"))
  start_editing(second, "Di", [("Remarks", "Windy")])
  fill_in_revision(first)
  for tab in [first, second] { tab.click("Save") }
  expect second.is_visible("3.268 km S · accepted") and second.is_visible("“Windy”")
  expect testimony(second).has("Predicted 04:00:51.522")
}

test "a site is refused if another tab has removed the prediction meanwhile" {
  (first, second) = (open_night(Occultation.predicted("Empty", over_prairie())), open_tab("/"))
  fill_in_report(second, miss_from("Ed", "35.2", "-101", "900"))
  for step in ["Night", "Change the prediction…", "It has a prediction"] { first.click(step) }
  for tab in [first, second] { tab.click("Save") }
  expect second.is_visible("A site needs a prediction, and this night has none.")
}
