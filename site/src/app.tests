import test_tabs { css, open_tab }
import ./reading { drawn_length }
import ./rules/ball { accept_all, ball, blink, miss }
import ./rules/prairie { prairie }
import ./steps { add_sheet, choose_from_menu, open_night, type_all }

with test_tabs

test "the page opens on the example's first report, and any other can be chosen" {
  tab = open_tab("/")
  expect tab.count(css(".queue li")) == 12 and tab.count(css(".chord")) == 9

  // The star was gone for 10.19 s, at 12.4 km/s.
  expect drawn_length(tab, ".current .chord").is_near(126.356, 0.001)
  tab.click("Review Wen Zhao")
  expect tab.texts(css(".current text")) == ["Wen Zhao · miss"]
  expect tab.count(css(".current .chord")) == 0
}

test "both stages fit a phone, and the queue follows the report under review" {
  tab = open_tab("/")
  tab.resize(360, 740)
  tab.press("k")
  expect 0.0 <= tab.bounding_box("Review Grace Adeyemi").x <= 180.0
  expect not tab.overflows_horizontally(css("html"))
  tab.click("Outcome")
  expect not tab.overflows_horizontally(css("html"))
}

// These figures come from a separate program, which solved the normal equations and measured the
// ellipse point by point.
test "working through the example gives its size, its errors and each report's effect" {
  tab = open_tab("/")
  for key in "oaaaraaraaaa".chars { tab.press("{key}") }
  expect tab.texts(css(".summary dd"))
    == ["122.8 km ± 1.5 km", "147.5 km ± 2.7 km", "102.3 km ± 2.2 km", "28° ± 3°"]
  cells = tab.texts(css("tbody td, tbody th"))
  ruiz = cells.find_where(it => it == "47 km S") else panic("no row")
  expect cells[ruiz + 1] == "accepted"
  expect cells[ruiz + 4..ruiz + 7] == ["Could be spared", "1.1 km", "0.61 km less"]
}

const readme: Str = embed "../../README.md"

// What's inside README.md's one block of this kind.
fn readme_block(kind: Str) -> Text {
  readme.cut_text("```{kind}\n").1?.cut_text("\n```").0 else panic("there should be such a block")
}

test "the night that README.md works through gives the outcome that it shows" {
  tab = open_tab("/")
  choose_from_menu(tab, "Start a new night…")
  type_all(tab, [("Asteroid", "Ball"), ("Shadow’s speed, km/s", "10")])
  tab.click("Replace")
  add_sheet(tab, readme_block("csv"))
  for _ in 0..5 {
    expect tab.is_visible("Agrees with the others")
    tab.click("Accept")
  }

  expect tab.is_visible("Plausible length, wrong time") and tab.is_visible("2.00 s late")
  tab.click("Allow offset")
  expect tab.is_visible("A miss that clears the outline")
  for step in ["Accept", "Copy the note"] { tab.click(step) }
  expect tab.copied() == readme_block("text")
}

test "a night of 300 reports still works" {
  set_time_limit(120s)
  var night = ball(List.filled_by(295, at => blink("Station {at}", -14, at - 4947, at + 4653)))
  accept_all(edit night)
  tab = open_night(night)
  tab.click("Accept")
  expect tab.texts(css(".summary b"))[0] == "100.0 km"
}

test "random clicking and typing breaks nothing" {
  set_time_limit(120s)
  open_tab("/").run_random_steps(150)
}

test "nor does it on a night with a prediction" {
  set_time_limit(120s)
  open_night(prairie([miss("Flo", 90)])).run_random_steps(150)
}
