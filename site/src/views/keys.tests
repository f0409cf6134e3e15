import test_tabs { css }
import ../reading { under_review }
import ../rules/ball { ball, miss }
import ../steps { open_night }

with test_tabs

test "the queue can be worked from the keyboard" {
  tab = open_night(ball())
  for key in ["a", "j", "o", "k", "k", "r", "a", "ctrl+z"] { tab.press(key) }
  expect tab.texts(css(".queue small"))[..4]
    == ["0 km · accepted", "30 km N · rejected", "40 km S · clock offset", "14 km N · waiting"]
  tab.press("?")
  expect tab.is_visible("Allow that its clock was offset")
}

test "a key does nothing that its button couldn't" {
  tab = open_night(ball([miss("Flo", 60)]))
  tab.type("Known clock correction", "soon")
  tab.press_in("Known clock correction", "r")
  tab.press_in("Reject", "a")
  for key in ["k", "o"] { tab.press(key) }
  expect under_review(tab) == "Flo"
  tab.click("Outcome")
  tab.press("r")
  expect tab.is_disabled("Undo")
}

test "the key for Accept keeps a typed correction, and decides one report however long it's held" {
  tab = open_night(ball())
  tab.type("Known clock correction", "-1.5")
  tab.focus("Reject")
  tab.key_down("a")
  tab.key_repeat("a")
  tab.key_up("a")
  expect tab.is_visible("1 of 5 decided")
  tab.click("Review Ann")
  expect tab.value("Known clock correction") == "-1.5"
}
