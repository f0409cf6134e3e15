// What the page's tests do to it, where that takes more than a click.
import json
import test_tabs { BrowserTab, open_tab }
import ./rules/occultation { Occultation }
import ./text/entry { Entry }

pub fn open_night(night: Occultation) -> BrowserTab {
  tab = open_tab("/")
  tab.store(:local, "night", json.encode(night))
  tab.reload()
  tab
}

pub fn choose_from_menu(tab: BrowserTab, item: Str) {
  for step in ["Night", item] { tab.click(step) }
}

// Each field is a label, and what to type there.
pub fn type_all(tab: BrowserTab, fields: [(Str, Str)]) {
  for (label, text) in fields { tab.type(label, text) }
}

pub fn open_vesper(tab: BrowserTab) {
  choose_from_menu(tab, "Open a file or an example…")
  tab.click("Example: Vesper, with barely enough")
}

pub fn add_sheet(tab: BrowserTab, text: Str) {
  choose_from_menu(tab, "Add from a spreadsheet…")
  tab.paste("Rows", text)
  tab.click("Add these")
}

// Opens the form for a new report and types this in it, but doesn't save it.
pub fn fill_in_report(tab: BrowserTab, entry: Entry) {
  tab.click("Add a report")
  type_all(tab, [("Observer", entry.observer), ("They saw", entry.saw.name)])
  if entry.given is :site {
    type_all(tab, [("Latitude", entry.latitude), ("Longitude", entry.longitude)])
    tab.type("Height, m", entry.height)
  } else {
    tab.type("Track, km north", entry.track)
  }

  if entry.saw is :miss { return }
  if entry.given is :track { tab.type("Predicted time", entry.predicted) }
  type_all(tab, [("Star vanished", entry.vanished), ("Star returned", entry.returned)])
  tab.type("Timing error, s", entry.margin)
}

pub fn add_report(tab: BrowserTab, entry: Entry) {
  fill_in_report(tab, entry)
  tab.click("Save")
}

// Opens the form for this observer's report and changes these fields, but doesn't save it.
pub fn start_editing(tab: BrowserTab, observer: Str, fields: [(Str, Str)]) {
  for step in ["Review {observer}", "Edit this report"] { tab.click(step) }
  type_all(tab, fields)
}

pub fn edit_report(tab: BrowserTab, observer: Str, fields: [(Str, Str)]) {
  start_editing(tab, observer, fields)
  tab.click("Save")
}

// Types the prairie's prediction in the night's form, which has to be open.
pub fn fill_in_prairie(tab: BrowserTab) {
  tab.type("Date", "2027-01-09")
  type_all(tab, [("Right ascension", "06 30 00"), ("Declination", "+20 00 00")])
  type_all(tab, [("First latitude", "35"), ("First longitude", "−100"), ("First time", "04:00:00")])
  type_all(tab, [("Second latitude", "36.5"), ("Second longitude", "−107")])
  tab.type("Second time", "04:01:00")
}

// A new night with the prairie's prediction, and no reports.
pub fn start_prairie() -> BrowserTab {
  tab = open_tab("/")
  choose_from_menu(tab, "Start a new night…")
  tab.click("It has a prediction")
  tab.type("Asteroid", "The prairie")
  fill_in_prairie(tab)
  tab.click("Replace")
  tab
}

// Opens the prairie's prediction and types the revised one over it, but doesn't save it.
pub fn fill_in_revision(tab: BrowserTab) {
  choose_from_menu(tab, "Change the prediction…")
  type_all(tab, [("First latitude", "35.2"), ("First time", "04:00:03")])
  type_all(tab, [("Second latitude", "36.7"), ("Second time", "04:01:03")])
}
