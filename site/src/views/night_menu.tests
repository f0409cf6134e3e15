import test_tabs { css, open_tab }
import ../reading { testimony, under_review }
import ../rules/ball { ball }
import ../steps { choose_from_menu, open_night, open_vesper }

with test_tabs

test "a night that's saved as a file opens in another browser, with its decisions" {
  tab = open_night(ball())
  for step in ["Allow offset", "Night", "Save as a file"] { tab.click(step) }
  saved = tab.downloads()[0]

  other = open_tab("/", browser: "laptop")
  other.add_file("Ball.json", "application/json", saved.body)
  other.add_file("other.json", "application/json", "[]")
  choose_from_menu(other, "Open a file or an example…")
  other.type(css("input[type=file]"), "other.json")
  expect other.is_visible("That isn’t a night that this page saved.")
  other.type(css("input[type=file]"), "Ball.json")
  expect other.is_visible("0 km · clock offset") and under_review(other) == "Bo"
}

test "opening an example can be undone" {
  tab = open_night(ball())
  open_vesper(tab)
  expect under_review(tab) == "Lena Fischer"
  tab.click("Undo")
  expect under_review(tab) == "Ann"
}

test "there's an example with sites" {
  tab = open_tab("/")
  for step in ["Night", "Open a file or an example…", "Example: Meseta, with sites"] {
    tab.click(step)
  }

  expect testimony(tab)[..4]
    == ["Latitude 41.15 N", "Longitude 1.1 E", "Height 120 m", "Track 2.27 km N"]
}
