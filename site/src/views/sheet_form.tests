// Adding a sheet: its mistakes, rows that match a report, sites, and stray quotes.
import test_tabs { BrowserTab, css }
import ../reading { alerts, saved_night, under_review }
import ../rules/ball { ball, blink, miss, night_of }
import ../rules/prairie { prairie }
import ../steps { add_sheet, choose_from_menu, edit_report, open_night, start_prairie }

with test_tabs

// The ball's lines, with no remarks.
const ann_row = "Ann,0,blink,2:00:30,2:00:25,2:00:35,0.02"
const bo_row = "Bo,30,blink,2:00:30,2:00:26,2:00:34,0.02"
const cy_row = "Cy,-40,blink,2:00:30,2:00:27,2:00:33,0.02"
const di_row = "Di,14,blink,2:00:30,2:00:25.2,2:00:34.8,0.02"
const ed_row = "Ed,-30,blink,2:00:30,2:00:26,2:00:34,0.02"

fn headed(rows: [Str]) -> Text { "{sheet.heading}\n{rows.join("\n")}" }

fn is_warned_of(tab: BrowserTab, names: Str) -> Bool {
  tab.is_visible(
    "The sheet has other details for {names}, which weren’t taken. To change a report, edit it."
  )
}

test "a sheet with a bad row adds nothing until it's mended" {
  tab = open_night(ball())
  choose_from_menu(tab, "Add from a spreadsheet…")
  sample = "observer,north_km,saw\nFlo,60,miss\n"
  tab.add_file("rows.csv", "text/csv", sample + "Gus,south,miss")
  tab.type(css("input[type=file]"), "rows.csv")
  tab.click("Add these")
  expect tab.has_text(css("dialog .danger"), "Line 3: Give the distance north")
  tab.type("Rows", sample + "Gus,-70,miss")
  tab.click("Add these")
  expect tab.is_visible("0 of 7 decided") and under_review(tab) == "Flo"
}

test "a sheet adds nothing if a quote isn't closed, a name has two lines or a time has four decimals" {
  for (text, advice) in [
    (headed([ann_row, "{bo_row},\""]), "Line 3: This isn't a table: a quote isn't closed."),
    (
      headed([ann_row.replace("Ann", "\"Ann\nLee\"")]),
      "Line 2: A quote opens here and takes in line 3, which looks like a report. Remove or close the quote.",
    ),
    (
      headed([ann_row.replace("2:00:25", "02:00:25.1234")]),
      "Line 2: Give the time that the star vanished as in 02:14:26.18.",
    ),
  ] {
    tab = open_night(night_of([]))
    add_sheet(tab, text)
    expect alerts(tab) == ["{advice} Nothing was added."] and saved_night(tab) == night_of([])
    tab.close()
  }
}

test "a miss's times and an unknown column are ignored, with no warning" {
  (text, seen) = each(
    (headed(["Mo,60,miss,02:00:30,02:00:25,02:00:35,0.02,"]), miss("Mo", 60)),
    (headed(["{ann_row},−2"]).replace("remarks", "correction_s"), blink("Ann", 0, -5000, 5000)),
  )

  tab = open_night(night_of([]))
  add_sheet(tab, text)
  expect saved_night(tab) == night_of([seen]) and tab.is_visible("1 report added.")
  expect not tab.has_text(css("body"), "other details")
}

test "adding a longer copy of a sheet adds only its new rows" {
  tab = open_night(ball())
  for rows in ["Flo,60,miss", "Flo,60,miss\nGus,-70,miss"] {
    add_sheet(tab, "observer,north_km,saw\n{rows}")
  }

  expect tab.is_visible("0 of 7 decided")
    and tab.is_visible("1 report added. 1 already in the queue.")
}

test "a row isn't added again because its name has a second space, which the page doesn't show" {
  tab = open_night(ball())
  rest = "-14,blink,2:00:30,2:00:23,2:00:37,0.02"
  add_sheet(tab, headed(["Flo Ray,{rest}", "Flo  Ray,{rest}"]))
  expect tab.texts(css(".queue .name"))[5..] == ["Flo Ray"]
}

test "a sheet that's added again says which of its changes weren't taken" {
  tab = open_night(ball())
  add_sheet(tab, headed([ann_row.replace("2:00:30", "2:00:32"), bo_row]))
  expect tab.is_visible("0 reports added. 2 already in the queue.")
  expect is_warned_of(tab, "Ann")
}

test "whichever cell of a row is changed, the change is said to be left out" {
  set_time_limit(120s)
  ann = ["Ann", "0", "blink", "2:00:30", "2:00:25", "2:00:35", "0.02", ""]
  changed = ["Anne", "1", "miss", "2:00:32", "2:00:24", "2:00:36", "0.3", "Windy"]
  for at, cell in changed {
    var cells = copy ann
    cells[at] = cell
    tab = open_night(ball())
    add_sheet(tab, headed([cells.join(",")]))
    expect tab.is_visible("0 of 5 decided")
    expect tab.has_text(css("body"), "other details for {cells[0]},")
    tab.close()
  }
}

test "a sheet that's added again doesn't bring back a report that has been edited since" {
  tab = open_night(night_of([]))
  add_sheet(tab, headed([ann_row, bo_row, cy_row]))
  edit_report(tab, "Bo", [("Track, km north", "31")])
  add_sheet(tab, headed([ann_row, bo_row, cy_row, di_row]))
  expect tab.texts(css(".queue .name")) == ["Ann", "Bo", "Cy", "Di"]
  expect tab.is_visible("31 km N · waiting") and is_warned_of(tab, "Bo")
}

test "of a sheet's rows for one report, the first is kept, and the warning tells the rest apart" {
  tab = open_night(night_of([]))
  add_sheet(tab, headed([
    di_row,
    di_row.replace(",14,", ",15,"),
    di_row.replace("Di", "Di Ray"),
    ann_row,
  ]))
  expect tab.texts(css(".queue .name, .queue small"))
    == ["Di", "14 km N · waiting", "Ann", "0 km · waiting"]
  expect is_warned_of(tab, "Di (15 km N) and Di Ray")
}

const prairie_rows = """
  {sheet.site_heading}
  Ann,35,−100,0,blink,03:59:55.62,04:00:04.38,0.02
  Bo,35.7,−101.8,1100,blink,04:00:13.23,04:00:20.83,0.02
  Cy,35.55,−104.2,1400,blink,04:00:32.38,04:00:38.50,0.02
  Di,36.4,−105.6,2100,blink,04:00:44.94,04:00:53.29,0.02
  Mo,35.7,−100,700,miss
  """

test "a sheet of sites needs no north_km or predicted column" {
  tab = start_prairie()
  add_sheet(tab, prairie_rows)
  expect tab.texts(css(".queue small")) == [
    "0 km · waiting",
    "29.536 km N · waiting",
    "42.584 km S · waiting",
    "18.247 km N · waiting",
    "74.361 km N · miss · waiting",
  ]

  for _ in 0..5 { tab.click("Accept") }
  expect saved_night(tab) == prairie()
}

test "a sheet of sites that's added again adds nothing, and says which changes weren't taken" {
  tab = open_night(prairie())
  add_sheet(tab, prairie_rows.replace("2100", "2100.001"))
  expect tab.is_visible("0 reports added. 5 already in the queue.")
  expect tab.has_text(css("body"), "other details for Di, which")
}

test "a sheet adds nothing, and names the line, if a site can't be used" {
  set_time_limit(120s)
  for (night, row, advice) in [
    (prairie(), "4,35.2,-101,900", "A row with a site has to leave north_km and predicted empty."),
    (prairie(), ",35.2,101,900", "The star is below this site’s horizon at its predicted time."),
    (ball(), ",35.2,-101,900", "A site needs a prediction, and this night has none."),
  ] {
    tab = open_night(night)
    add_sheet(tab, "observer,saw,north_km,latitude,longitude,height_m\nFlo,miss,90\nGus,miss,{row}")
    expect tab.has_text(css("dialog .danger"), "Line 3: {advice}") and saved_night(tab) == night
    tab.close()
  }
}

fn rows_with(ann: Str = "", bo: Str = "", mo: Str = "", cy: Str = "") -> Text {
  """
    {sheet.heading}
    {ann_row},{ann}
    {bo_row},{bo}
    Mo,45,miss,,,,,{mo}
    {cy_row},{cy}
    {ed_row},
    """
}

test "a sheet adds nothing, and names both lines, if a quote takes in a report" {
  (rows, opening, taken) = each(
    (rows_with(bo: `"`, mo: `"`), 3, 4),
    (rows_with(ann: `"Seeing was poor`, cy: `used my 8"`), 2, 3),
  )
  tab = open_night(night_of([]))
  add_sheet(tab, rows.replace(",", each(",", "\t")))
  expect saved_night(tab).reports.is_empty()
  expect tab.texts(css("dialog .danger")) == [
    "Line {opening}: A quote opens here and takes in line {taken}, which looks like a report. Remove or close the quote. Nothing was added.",
  ]
}

test "without its ditto marks, the sheet's miss is added and flagged" {
  tab = open_night(night_of([]))
  add_sheet(tab, rows_with(bo: "ok", mo: "ok"))
  expect tab.is_visible("5 reports added.")
  for _ in 0..5 { tab.click("Accept") }
  expect tab.texts(css(".flag")) == ["The outline crosses Mo’s accepted miss, at 45 km N."]
}

test "a remark can have two lines, even if one mentions a miss" {
  rows = """
    {sheet.heading}
    {ann_row},
    {bo_row},"Thin cloud,
    but not a miss"
    {cy_row},8" scope
    """

  tab = open_night(night_of([]))
  add_sheet(tab, rows)
  expect tab.is_visible("3 reports added.")
  expect saved_night(tab).reports.map(it => it.seen.remarks)
    == ["", "Thin cloud,\nbut not a miss", `8" scope`]
}
