import test_tabs { css, open_tab }
import ../reading { alerts, changed_elsewhere, drawn_axes, saved_night }
import ../rules/ball { accept_all, ball, miss }
import ../rules/occultation { Occultation }
import ../rules/prairie { miss_at, over_prairie, prairie, site_at }
import ../steps {
  choose_from_menu, fill_in_revision, open_night, open_vesper, start_prairie, type_all,
}

with test_tabs

test "a new night starts empty" {
  tab = open_tab("/")
  choose_from_menu(tab, "Start a new night…")
  tab.type("Asteroid", "Kleopatra")
  tab.type("Shadow’s speed, km/s", "9")
  tab.click("Replace")
  expect tab.texts(css("h1, h2")) == ["Kleopatra", "No reports yet"]
}

test "a new night's mistakes are pointed out one at a time, and typing clears them" {
  tab = open_tab("/")
  choose_from_menu(tab, "Start a new night…")
  for step in ["It has a prediction", "Replace"] { tab.click(step) }
  expect alerts(tab) == ["Name the asteroid."] and tab.count(css("[aria-invalid=true]")) == 0
  tab.type("Asteroid", "Kleopatra")
  expect alerts(tab).is_empty()

  tab.click("Replace")
  expect tab.attribute("Date", "aria-invalid") == "true" and tab.is_focused("Date")
  expect tab.is_visible("Give the date as in 2027-01-09.") and alerts(tab).is_empty()

  tab.click("It has a prediction")
  tab.type("Shadow’s speed, km/s", "100.001")
  tab.click("Replace")
  expect alerts(tab) == ["Give the speed in km/s, from 0.001 to 100."]
  tab.type("Shadow’s speed, km/s", "100")
  tab.click("Replace")
  expect saved_night(tab) == Occultation("Kleopatra", 100_000)
}

test "a faster shadow stretches the outline along the track" {
  tab = open_night(ball())
  choose_from_menu(tab, "Change the name or speed…")
  tab.type("Shadow’s speed, km/s", "0")
  tab.click("Save")
  expect tab.is_visible("Give the speed in km/s, from 0.001 to 100.")
  tab.type("Shadow’s speed, km/s", "15")
  tab.click("Save")
  expect drawn_axes(tab) == [150, 100]
}

test "a new speed reopens no report" {
  var night = ball()
  accept_all(edit night)
  tab = open_night(night)
  choose_from_menu(tab, "Change the name or speed…")
  tab.type("Shadow’s speed, km/s", "15")
  tab.click("Save")
  expect drawn_axes(tab) == [150, 100] and tab.is_visible("5 of 5 decided")
}

test "a night can start with a prediction, and its speed is worked out and can't be typed" {
  tab = start_prairie()
  expect tab.has_text(css(".masthead"), "passed at 9.228 km/s")
  expect saved_night(tab) == Occultation.predicted("The prairie", over_prairie())
  choose_from_menu(tab, "Change the name or speed…")
  expect not tab.is_visible("Shadow’s speed, km/s")
  expect tab.is_visible("The shadow’s speed works out at 9.228 km/s.")
}

test "a prediction that's opened and saved untouched is no change" {
  tab = open_night(prairie())
  choose_from_menu(tab, "Change the prediction…")
  expect tab.count(css("dialog .warning")) == 0
  tab.click("Save")
  expect tab.count(css("dialog")) == 0 and tab.is_disabled("Undo")
}

test "a changed prediction moves the sites, warns of typed tracks, and is one step to undo" {
  night = prairie([miss("Flo", 90)])
  tab = open_night(night)
  fill_in_revision(tab)
  expect tab.texts(css("dialog .warning")) == [
    "Typed tracks and predicted times stay as they are, whatever the prediction. Check those of Flo.",
  ]

  tab.click("Save")
  expect tab.has_text(css(".masthead"), "passed at 9.202 km/s") and tab.is_visible("5 of 6 decided")
  tickets = tab.texts(css(".queue small"))
  expect [0, 3, 4, 5].map(at => tickets[at]) == [
    "21.234 km S · accepted",
    "3.268 km S · accepted",
    "53.116 km N · miss · accepted",
    "90 km N · miss · waiting",
  ]

  tab.click("Outcome")
  expect tab.texts(css(".summary b"))[1..3] == ["120.2 km", "79.9 km"]
  tab.click("Undo")
  expect saved_night(tab) == night and tab.is_disabled("Undo")
}

test "a change that's refused says why, and changes nothing" {
  set_time_limit(120s)
  night = prairie([miss_at("Pia", site_at(40.0, -4.0, 600))])
  tab = open_night(night)
  for (label, text, advice) in [
    (
      "Right ascension",
      "03 30 00",
      "This would put the star below the horizon for Pia, so it wasn’t saved.",
    ),
    ("Right ascension", "18 30 00", "The star is below the first point’s horizon at its time."),
    ("Second longitude", "107", "The star is below the second point’s horizon at its time."),
    (
      "Second time",
      "04:10:00",
      "This gives a speed of 0.939 km/s, and it has to be from 2 to 100.",
    ),
    ("Second time", "04:00:00", "The second time has to follow the first, and within an hour."),
  ] {
    choose_from_menu(tab, "Change the prediction…")
    type_all(tab, [("Asteroid", "Renamed"), (label, text)])
    tab.click("Save")
    expect tab.has_text(css("dialog"), advice) and tab.value(label) == text
    tab.click("Cancel")
  }

  for step in ["Night", "Change the prediction…", "It has a prediction", "Save"] { tab.click(step) }
  expect alerts(tab) == ["The prediction can’t be removed while any report has a site."]
  expect saved_night(tab) == night and tab.is_disabled("Undo")
}

test "a mistake in a prediction is pointed out at its own field" {
  set_time_limit(120s)
  tab = open_night(prairie())
  choose_from_menu(tab, "Change the prediction…")
  of_points = ["First", "Second"].flat_map(it => ["{it} latitude", "{it} longitude", "{it} time"])
  for label in ["Date", "Right ascension", "Declination"].map(it => "{it}") + of_points {
    good = tab.value(label)
    tab.type(label, "")
    tab.click("Save")
    expect tab.is_focused(label) and tab.count(css("[aria-invalid=true]")) == 1
    tab.type(label, good)
  }
}

test "a prediction isn't saved over another tab's" {
  (first, second) = (open_night(prairie()), open_tab("/"))
  choose_from_menu(second, "Change the prediction…")
  fill_in_revision(first)
  second.type("Asteroid", "Renamed")
  for tab in [first, second] { tab.click("Save") }
  expect alerts(second) == [changed_elsewhere]
  expect saved_night(second).speed == 9202
}

test "renaming a night doesn't give its speed to one that another tab has opened" {
  (first, second) = (open_night(ball()), open_tab("/"))
  choose_from_menu(first, "Change the name or speed…")
  open_vesper(second)
  first.type("Asteroid", "Big ball")
  first.click("Save")
  expect second.has_text(css(".masthead"), "passed at 7.8 km/s")
}
