import test_tabs { BrowserTab, css }
import ../reading { drawn_axes, drawn_segment, readings, under_review }
import ../rules/ball { ball, blink, miss, settled_ball }
import ../rules/report { hour }
import ../steps { open_night }

with test_tabs

test "reports come in turn, and the decisions outlast a reload" {
  tab = open_night(ball())
  for choice in ["Accept", "Allow offset", "Reject"] { tab.click(choice) }
  tab.reload()
  expect under_review(tab) == "Di" and tab.is_visible("3 of 5 decided")
  expect tab.texts(css(".queue small")) == [
    "0 km · accepted",
    "30 km N · clock offset",
    "40 km S · rejected",
    "14 km N · waiting",
    "30 km S · waiting",
  ]
  expect tab.texts(css(".testimony dd"))
    == ["14 km N", "9.60 s", "± 0.02 s", "02:00:30.00", "02:00:25.20", "02:00:34.80"]
  expect tab.texts(css(".trace text")) == ["Ann", "Bo", "Ed", "Di"]
}

test "a wrong report is drawn against the true ball, even once it's accepted" {
  tab = open_night(ball([blink("Flo", -14, -3800, 7800)]))
  tab.click("Review Flo")
  tab.click("Accept")
  tab.click("Review Flo")
  expect drawn_axes(tab) == [100, 100]
  expect drawn_segment(tab, ".current .chord") == [-38, 78, -14]
  expect drawn_segment(tab, ".expected") == [-48, 48, -14]
}

test "a double click decides only one report" {
  tab = open_night(ball())
  tab.double_click("Reject")
  expect tab.is_visible("1 of 5 decided")
}

test "a miss has no clock to be offset" {
  tab = open_night(ball([miss("Flo", 60)]))
  tab.click("Review Flo")
  expect tab.is_disabled("Allow offset")
}

test "a decision can be undone, redone and taken back" {
  tab = open_night(ball())
  tab.click("Reject")
  tab.click("Undo")
  expect under_review(tab) == "Ann" and tab.is_visible("0 of 5 decided") and tab.is_disabled("Undo")
  tab.click("Redo")
  expect under_review(tab) == "Bo"
  tab.click("Review Ann")
  expect tab.is_visible("Decided: rejected.")
  tab.click("Put back in the queue")
  expect under_review(tab) == "Ann" and tab.is_visible("0 of 5 decided")
}

test "Undo brings back a deleted report" {
  tab = open_night(ball())
  tab.click("Delete this report")
  expect under_review(tab) == "Bo" and tab.is_visible("0 of 4 decided")
  tab.click("Undo")
  expect under_review(tab) == "Ann"
}

fn clock_hint_has(tab: BrowserTab, text: Str) -> Bool { tab.has_text(css("#clock-hint"), text) }

test "an offset line's slide and a typed correction are each called what they are" {
  tab = open_night(settled_ball([blink("Flo", -14, 13 * hour - 4800, 13 * hour + 4800)]))
  expect tab.is_visible("39600.00 s early") and clock_hint_has(tab, "The line keeps its length.")
  tab.click("Allow offset")
  expect tab.texts(css(".summary b"))[0] == "100.0 km"
  expect readings(tab).has("Flo: as predicted, 39600.00 s early")
  expect tab.has_text(css(".note"), "It fits if slid by +39600.00 s.")

  tab.click("Flo")
  expect clock_hint_has(tab, "It’s drawn slid by +39600.00 s, to meet the others.")
  tab.type("Known clock correction", "39600")
  expect tab.is_visible("on time")
  expect clock_hint_has(tab, "Accept adds +39600.00 s to both times, and trusts them.")
  tab.type("Known clock correction", "86400.001")
  expect tab.is_disabled("Accept")
  expect clock_hint_has(tab, "Give the seconds to add to both times, as in -1.25.")
}

test "with one trusted clock there's no outline, so no offset line is slid" {
  var night = settled_ball()
  for id in 2..=5 { night.decide(id, :offset) }
  tab = open_night(night)
  tab.click("Outcome")
  expect tab.is_visible("No outline") and tab.count(css(".note li")) == 0
  expect tab.is_visible("An outline needs trusted clocks on at least two different tracks.")
  expect readings(tab) == ["Bo: –, –", "Di: –, –", "Ann: –, –", "Ed: –, –", "Cy: –, –"]

  tab.click("Bo")
  expect tab.is_visible("Nothing to judge it by") and tab.count(css(".as-reported")) == 0
  expect clock_hint_has(tab, "Only its length counts.") and not clock_hint_has(tab, "slid")
}
