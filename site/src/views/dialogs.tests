import test_tabs { css, open_tab }
import ../reading { alerts, drawn_axes, drawn_segment, under_review }
import ../rules/ball { accept_all, ball, blink }
import ../steps { add_report, choose_from_menu, open_night, open_vesper }
import ../text/entry { Entry }

with test_tabs

const changed_elsewhere =
  "Another tab has changed this, so it wasn’t saved. Cancel, and edit it again."

fn matches(name: Str) -> Text {
  "This matches {name}’s report in at least two of observer, track and times, so it wasn’t saved. Edit that one instead."
}

const flo_at_midnight = Entry {
  observer: "Flo",
  track: "-14",
  predicted: "23:59:59",
  vanished: "23:59:54.2",
  returned: "0:00:03.8",
}

test "a report that spans midnight is entered and brought up" {
  tab = open_night(ball())
  add_report(tab, flo_at_midnight)
  expect under_review(tab) == "Flo" and drawn_segment(tab, ".current .chord") == [-48, 48, -14]
}

test "a mistake is pointed out, and a canceled form leaves nothing behind" {
  tab = open_night(ball())
  add_report(tab, Entry { ..flo_at_midnight, returned: "23:59:50" })
  expect tab.is_visible("The star has to return after it vanishes, and within an hour.")
  expect tab.is_focused("Star returned") and tab.value("Observer") == "Flo"
  tab.click("Cancel")
  expect tab.is_visible("0 of 5 decided")
  tab.click("Add a report")
  expect tab.value("Observer") == ""
}

test "an accepted blink that's changed to a miss has to be decided again" {
  tab = open_night(ball())
  for step in ["Accept", "Review Ann", "Edit this report"] { tab.click(step) }
  expect tab.value("Star vanished") == "02:00:25.00"
  tab.type("They saw", "miss")
  tab.click("Save")
  expect tab.is_visible("0 km · miss · waiting")
}

test "an edit isn't lost if another tab deletes the report meanwhile" {
  tab = open_night(ball())
  tab.click("Edit this report")
  tab.type("Observer", "Anne")
  open_tab("/").click("Delete this report")
  tab.click("Save")
  expect tab.texts(css(".queue .name")) == ["Bo", "Cy", "Di", "Ed", "Anne"]
}

test "an edit doesn't land on someone else's report if another tab opens a different night" {
  tab = open_night(ball())
  tab.click("Edit this report")
  other = open_tab("/")
  open_vesper(other)
  tab.click("Save")
  expect alerts(tab) == [changed_elsewhere]
  expect tab.texts(css(".queue .name"))
    == ["Lena Fischer", "Omar Said", "Yuki Mori", "Beth Carver", "Jon Eriksen"]
}

test "two tabs that edit one report at once don't leave it in the queue twice" {
  (first, second) = (open_night(ball()), open_tab("/"))
  for tab in [first, second] { tab.click("Edit this report") }
  first.type("Timing error, s", "0.3")
  second.type("Remarks", "Windy")
  for tab in [first, second] { tab.click("Save") }
  expect second.is_visible(changed_elsewhere)
  expect second.value("Remarks") == "Windy" and first.is_visible("0 of 5 decided")
}

test "a time that's mended while another tab edits the remarks doesn't become a second report" {
  (first, second) = (open_night(ball()), open_tab("/"))
  for tab in [first, second] { tab.click("Edit this report") }
  first.type("Remarks", "Windy")
  second.type("Star returned", "02:00:35.1")
  for tab in [first, second] { tab.click("Save") }
  expect first.texts(css(".queue .name")) == ["Ann", "Bo", "Cy", "Di", "Ed"]
}

test "renaming a night doesn't give its speed to one that another tab has opened" {
  (first, second) = (open_night(ball()), open_tab("/"))
  choose_from_menu(first, "Change the name or speed…")
  open_vesper(second)
  first.type("Asteroid", "Big ball")
  first.click("Save")
  expect second.has_text(css(".masthead"), "passed at 7.8 km/s")
}

test "an edit can't turn a report into a copy of another, which would then vouch for it" {
  var night = ball([blink("Ann", 1, -5000, 5010)])
  for id in [4, 5] { night.remove(id) }
  tab = open_night(night)
  for step in [css(".queue li:last-child button"), css("[aria-label='Edit this report']")] {
    tab.click(step)
  }

  tab.type("Track, km north", "0")
  tab.click("Save")
  expect alerts(tab) == [matches("Ann (0 km)")]
  expect tab.texts(css(".queue small"))
    == ["0 km · waiting", "30 km N · waiting", "40 km S · waiting", "1 km N · waiting"]
  expect tab.is_disabled("Undo")

  tab.type("Track, km north", "2")
  expect tab.count(css("dialog [role=alert]")) == 0
  tab.click("Save")
  expect tab.texts(css(".queue small"))[3] == "2 km N · waiting"
}

test "a report that's typed in twice is kept once" {
  tab = open_night(ball())
  for _ in 0..2 { add_report(tab, flo_at_midnight) }
  expect tab.is_visible(matches("Flo"))
  expect tab.is_visible("0 of 6 decided")
}

test "a report that's typed in again with a mended predicted time isn't thrown away unseen" {
  tab = open_night(ball())
  add_report(tab, flo_at_midnight)
  add_report(tab, Entry { ..flo_at_midnight, predicted: "23:59:57" })
  expect alerts(tab) == [matches("Flo")]
  expect tab.value("Predicted time") == "23:59:57" and tab.is_visible("0 of 6 decided")
}

test "Undo brings back a deleted report" {
  tab = open_night(ball())
  tab.click("Delete this report")
  expect under_review(tab) == "Bo" and tab.is_visible("0 of 4 decided")
  tab.click("Undo")
  expect under_review(tab) == "Ann"
}

test "a faster shadow stretches the outline along the track" {
  tab = open_night(ball())
  choose_from_menu(tab, "Change the name or speed…")
  tab.type("Shadow’s speed, km/s", "0")
  tab.click("Save")
  expect tab.is_visible("Give the speed in km/s, from 0.001 to 100.")
  tab.type("Shadow’s speed, km/s", "15")
  tab.click("Save")
  expect drawn_axes(tab) == [150, 100]
}

test "a new speed reopens no report" {
  var night = ball()
  accept_all(edit night)
  tab = open_night(night)
  choose_from_menu(tab, "Change the name or speed…")
  tab.type("Shadow’s speed, km/s", "15")
  tab.click("Save")
  expect drawn_axes(tab) == [150, 100] and tab.is_visible("5 of 5 decided")
}

test "a new night starts empty" {
  tab = open_tab("/")
  choose_from_menu(tab, "Start a new night…")
  tab.type("Asteroid", "Kleopatra")
  tab.type("Shadow’s speed, km/s", "9")
  tab.click("Replace")
  expect tab.texts(css("h1, h2")) == ["Kleopatra", "No reports yet"]
}
