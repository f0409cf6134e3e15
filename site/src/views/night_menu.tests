import test_tabs { css, open_tab }
import ../reading { testimony, under_review }
import ../rules/ball { ball }
import ../steps { add_sheet, choose_from_menu, open_night, open_vesper }
import ../text/sheet

with test_tabs

test "a night that's saved as a file opens in another browser, with its decisions" {
  tab = open_night(ball())
  for step in ["Allow offset", "Night", "Save as a file"] { tab.click(step) }
  saved = tab.downloads()[0]

  other = open_tab("/", browser: "laptop")
  other.add_file("Ball.json", "application/json", saved.body)
  other.add_file("other.json", "application/json", "[]")
  choose_from_menu(other, "Open a file or an example…")
  other.type(css("input[type=file]"), "other.json")
  expect other.is_visible("That isn’t a night that this page saved.")
  other.type(css("input[type=file]"), "Ball.json")
  expect other.is_visible("0 km · clock offset") and under_review(other) == "Bo"
}

test "opening an example can be undone" {
  tab = open_night(ball())
  open_vesper(tab)
  expect under_review(tab) == "Lena Fischer"
  tab.click("Undo")
  expect under_review(tab) == "Ann"
}

test "there's an example with sites" {
  tab = open_tab("/")
  for step in ["Night", "Open a file or an example…", "Example: Meseta, with sites"] {
    tab.click(step)
  }

  expect testimony(tab)[..4]
    == ["Latitude 41.15 N", "Longitude 1.1 E", "Height 120 m", "Track 2.27 km N"]
}

test "a sheet with a bad row adds nothing until it's mended" {
  tab = open_night(ball())
  choose_from_menu(tab, "Add from a spreadsheet…")
  sample = "observer,north_km,saw\nFlo,60,miss\n"
  tab.add_file("rows.csv", "text/csv", sample + "Gus,south,miss")
  tab.type(css("input[type=file]"), "rows.csv")
  tab.click("Add these")
  expect tab.has_text(css("dialog .danger"), "Line 3: Give the distance north")
  tab.type("Rows", sample + "Gus,-70,miss")
  tab.click("Add these")
  expect tab.is_visible("0 of 7 decided") and under_review(tab) == "Flo"
}

test "adding a longer copy of a sheet adds only its new rows" {
  tab = open_night(ball())
  for rows in ["Flo,60,miss", "Flo,60,miss\nGus,-70,miss"] {
    add_sheet(tab, "observer,north_km,saw\n{rows}")
  }

  expect tab.is_visible("0 of 7 decided")
    and tab.is_visible("1 report added. 1 already in the queue.")
}

test "a row isn't added again because its name has a second space, which the page doesn't show" {
  tab = open_night(ball())
  rest = "-14,blink,2:00:30,2:00:23,2:00:37,0.02"
  add_sheet(tab, "{sheet.heading}\nFlo Ray,{rest}\nFlo  Ray,{rest}")
  expect tab.texts(css(".queue .name"))[5..] == ["Flo Ray"]
}

test "a sheet that's added again says which of its changes weren't taken" {
  tab = open_night(ball())
  ann = "Ann,0,blink,2:00:32,2:00:25,2:00:35,0.02"
  bo = "Bo,30,blink,2:00:30,2:00:26,2:00:34,0.02"
  add_sheet(tab, "{sheet.heading}\n{ann}\n{bo}")
  expect tab.is_visible("0 reports added. 2 already in the queue.")
  expect tab.is_visible(
    "The sheet has other details for Ann, which weren’t taken. To change a report, edit it."
  )
}

test "whichever cell of a row is changed, the change is said to be left out" {
  set_time_limit(120s)
  ann = ["Ann", "0", "blink", "2:00:30", "2:00:25", "2:00:35", "0.02", ""]
  changed = ["Anne", "1", "miss", "2:00:32", "2:00:24", "2:00:36", "0.3", "Windy"]
  for at, cell in changed {
    var cells = copy ann
    cells[at] = cell
    tab = open_night(ball())
    add_sheet(tab, "{sheet.heading}\n{cells.join(",")}")
    expect tab.is_visible("0 of 5 decided")
    expect tab.has_text(css("body"), "other details for {cells[0]},")
    tab.close()
  }
}
