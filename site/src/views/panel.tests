import test_tabs { css }
import ../reading { drawn_axes, drawn_segment, under_review }
import ../rules/ball { ball, blink, miss }
import ../steps { open_night }

with test_tabs

test "reports come in turn, and the decisions outlast a reload" {
  tab = open_night(ball())
  for choice in ["Accept", "Allow offset", "Reject"] { tab.click(choice) }
  tab.reload()
  expect under_review(tab) == "Di" and tab.is_visible("3 of 5 decided")
  expect tab.texts(css(".queue small")) == [
    "0 km · accepted",
    "30 km N · clock offset",
    "40 km S · rejected",
    "14 km N · waiting",
    "30 km S · waiting",
  ]
  expect tab.texts(css(".testimony dd"))
    == ["14 km N", "9.60 s", "± 0.02 s", "02:00:30.00", "02:00:25.20", "02:00:34.80"]
  expect tab.texts(css(".trace text")) == ["Ann", "Bo", "Ed", "Di"]
}

test "a wrong report is drawn against the true ball, even once it's accepted" {
  tab = open_night(ball([blink("Flo", -14, -3800, 7800)]))
  tab.click("Review Flo")
  tab.click("Accept")
  tab.click("Review Flo")
  expect drawn_axes(tab) == [100, 100]
  expect drawn_segment(tab, ".current .chord") == [-38, 78, -14]
  expect drawn_segment(tab, ".expected") == [-48, 48, -14]
}

test "a double click decides only one report" {
  tab = open_night(ball())
  tab.double_click("Reject")
  expect tab.is_visible("1 of 5 decided")
}

test "a miss has no clock to be offset" {
  tab = open_night(ball([miss("Flo", 60)]))
  tab.click("Review Flo")
  expect tab.is_disabled("Allow offset")
}

test "a decision can be undone, redone and taken back" {
  tab = open_night(ball())
  tab.click("Reject")
  tab.click("Undo")
  expect under_review(tab) == "Ann" and tab.is_visible("0 of 5 decided") and tab.is_disabled("Undo")
  tab.click("Redo")
  expect under_review(tab) == "Bo"
  tab.click("Review Ann")
  expect tab.is_visible("Decided: rejected.")
  tab.click("Put back in the queue")
  expect under_review(tab) == "Ann" and tab.is_visible("0 of 5 decided")
}

test "Undo brings back a deleted report" {
  tab = open_night(ball())
  tab.click("Delete this report")
  expect under_review(tab) == "Bo" and tab.is_visible("0 of 4 decided")
  tab.click("Undo")
  expect under_review(tab) == "Ann"
}
