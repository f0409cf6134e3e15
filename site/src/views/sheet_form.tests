// Sheets whose rows give sites, or have quotes in their remarks.
import test_tabs { css }
import ../reading { saved_night }
import ../rules/ball { ball, night_of }
import ../rules/prairie { prairie }
import ../steps { add_sheet, open_night, start_prairie }

with test_tabs

const prairie_rows = """
  {sheet.site_heading}
  Ann,35,−100,0,blink,03:59:55.62,04:00:04.38,0.02
  Bo,35.7,−101.8,1100,blink,04:00:13.23,04:00:20.83,0.02
  Cy,35.55,−104.2,1400,blink,04:00:32.38,04:00:38.50,0.02
  Di,36.4,−105.6,2100,blink,04:00:44.94,04:00:53.29,0.02
  Mo,35.7,−100,700,miss
  """

test "a sheet of sites needs no north_km or predicted column" {
  tab = start_prairie()
  add_sheet(tab, prairie_rows)
  expect tab.texts(css(".queue small")) == [
    "0 km · waiting",
    "29.536 km N · waiting",
    "42.584 km S · waiting",
    "18.247 km N · waiting",
    "74.361 km N · miss · waiting",
  ]

  for _ in 0..5 { tab.click("Accept") }
  expect saved_night(tab) == prairie()
}

test "a sheet of sites that's added again adds nothing, and says which changes weren't taken" {
  tab = open_night(prairie())
  add_sheet(tab, prairie_rows.replace("2100", "2100.001"))
  expect tab.is_visible("0 reports added. 5 already in the queue.")
  expect tab.has_text(css("body"), "other details for Di, which")
}

test "a sheet adds nothing, and names the line, if a site can't be used" {
  set_time_limit(120s)
  for (night, row, advice) in [
    (prairie(), "4,35.2,-101,900", "A row with a site has to leave north_km and predicted empty."),
    (prairie(), ",35.2,101,900", "The star is below this site’s horizon at its predicted time."),
    (ball(), ",35.2,-101,900", "A site needs a prediction, and this night has none."),
  ] {
    tab = open_night(night)
    add_sheet(tab, "observer,saw,north_km,latitude,longitude,height_m\nFlo,miss,90\nGus,miss,{row}")
    expect tab.has_text(css("dialog .danger"), "Line 3: {advice}") and saved_night(tab) == night
    tab.close()
  }
}

fn rows_with(ann: Str = "", bo: Str = "", mo: Str = "", cy: Str = "") -> Text {
  """
    {sheet.heading}
    Ann,0,blink,02:00:30,02:00:25,02:00:35,0.02,{ann}
    Bo,30,blink,02:00:30,02:00:26,02:00:34,0.02,{bo}
    Mo,45,miss,,,,,{mo}
    Cy,-40,blink,02:00:30,02:00:27,02:00:33,0.02,{cy}
    Ed,-30,blink,02:00:30,02:00:26,02:00:34,0.02,
    """
}

test "a sheet adds nothing, and names both lines, if a quote takes in a report" {
  (rows, opening, taken) = each(
    (rows_with(bo: `"`, mo: `"`), 3, 4),
    (rows_with(ann: `"Seeing was poor`, cy: `used my 8"`), 2, 3),
  )
  tab = open_night(night_of([]))
  add_sheet(tab, rows.replace(",", each(",", "\t")))
  expect saved_night(tab).reports.is_empty()
  expect tab.texts(css("dialog .danger")) == [
    "Line {opening}: A quote opens here and takes in line {taken}, which looks like a report. Remove or close the quote. Nothing was added.",
  ]
}

test "without its ditto marks, the sheet's miss is added and flagged" {
  tab = open_night(night_of([]))
  add_sheet(tab, rows_with(bo: "ok", mo: "ok"))
  expect tab.is_visible("5 reports added.")
  for _ in 0..5 { tab.click("Accept") }
  expect tab.texts(css(".flag")) == ["The outline crosses Mo’s accepted miss, at 45 km N."]
}

test "a remark can have two lines, even if one mentions a miss" {
  rows = """
    {sheet.heading}
    Ann,0,blink,02:00:30,02:00:25,02:00:35,0.02,
    Bo,30,blink,02:00:30,02:00:26,02:00:34,0.02,"Thin cloud,
    but not a miss"
    Cy,-40,blink,02:00:30,02:00:27,02:00:33,0.02,8" scope
    """

  tab = open_night(night_of([]))
  add_sheet(tab, rows)
  expect tab.is_visible("3 reports added.")
  expect saved_night(tab).reports.map(it => it.seen.remarks)
    == ["", "Thin cloud,\nbut not a miss", `8" scope`]
}
