// Sheets whose rows give sites.
import test_tabs { BrowserTab, css }
import ../reading { open_night, saved_night }
import ../rules/ball { ball }
import ../rules/plains { plains }
import ./night_form { start_plains }

with test_tabs

const plains_rows = """
  {sheet.site_heading}
  Ann,35,−100,0,blink,03:59:55.62,04:00:04.38,0.02
  Bo,35.7,−101.8,1100,blink,04:00:13.23,04:00:20.83,0.02
  Cy,35.55,−104.2,1400,blink,04:00:32.38,04:00:38.50,0.02
  Di,36.4,−105.6,2100,blink,04:00:44.94,04:00:53.29,0.02
  Mo,35.7,−100,700,miss
  """

fn add_sheet(tab: BrowserTab, rows: Str) {
  for step in ["Night", "Add from a spreadsheet…"] { tab.click(step) }
  tab.paste("Rows", rows)
  tab.click("Add these")
}

test "a sheet of sites needs no north_km or predicted column" {
  tab = start_plains()
  add_sheet(tab, plains_rows)
  expect tab.texts(css(".queue small")) == [
    "0 km · waiting",
    "29.536 km N · waiting",
    "42.584 km S · waiting",
    "18.247 km N · waiting",
    "74.361 km N · miss · waiting",
  ]

  for _ in 0..5 { tab.click("Accept") }
  expect saved_night(tab) == plains()
}

test "a sheet of sites that's added again adds nothing, and says which changes weren't taken" {
  tab = open_night(plains())
  add_sheet(tab, plains_rows.replace("2100", "2100.001"))
  expect tab.is_visible("0 reports added. 5 already in the queue.")
  expect tab.has_text(css("body"), "other details for Di, which")
}

test "a sheet adds nothing, and names the line, if a site can't be used" {
  set_time_limit(120s)
  for (night, row, advice) in [
    (plains(), "4,35.2,-101,900", "A row with a site has to leave north_km and predicted empty."),
    (plains(), ",35.2,101,900", "The star is below this site’s horizon at its predicted time."),
    (ball(), ",35.2,-101,900", "A site needs a prediction, and this night has none."),
  ] {
    tab = open_night(night)
    add_sheet(tab, "observer,saw,north_km,latitude,longitude,height_m\nFlo,miss,90\nGus,miss,{row}")
    expect tab.has_text(css("dialog .danger"), "Line 3: {advice}") and saved_night(tab) == night
    tab.close()
  }
}
