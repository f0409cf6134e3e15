// What the desk keeps when two tabs act at once, and how it opens an old or damaged save.
import json
import test_tabs { BrowserTab, css, open_tab }
import ./reading { saved_night }
import ./rules/ball { ball, bare_ball, blink, with_twins }
import ./steps { choose_from_menu, open_night }
import ./text/entry { Entry }

with test_tabs

// Each is something to type in a form that changes what's already there.
table Alteration | is_of_night: Bool | field: Str             | typed: Str {
  track          | false             | "Track, km north"      | "2"
  time           | false             | "Star returned"        | "02:00:35.10"
  remarks        | false             | "Remarks"              | "Windy"
  name           | true              | "Asteroid"             | "Big ball"
  speed          | true              | "Shadow’s speed, km/s" | "15"
}

// Opens the form that has this field, and types in it.
fn begin(tab: BrowserTab, alteration: Alteration) {
  if alteration.is_of_night {
    choose_from_menu(tab, "Change the name or speed…")
  } else {
    tab.click("Edit this report")
  }

  tab.type(alteration.field, alteration.typed)
}

fn is_saved(tab: BrowserTab, alteration: Alteration) -> Bool {
  kept = saved_night(tab)
  ann = Entry.of(kept.reports[0].seen)
  match alteration {
    :track => ann.track == alteration.typed
    :time => ann.returned == alteration.typed
    :remarks => ann.remarks == alteration.typed
    :name => kept.name == alteration.typed
    :speed => kept.speed == 15_000
  }
}

fn start_over(tabs: [BrowserTab]) {
  tabs[0].store(:local, "night", json.encode(ball()))
  for tab in tabs { tab.reload() }
}

test "of two edits at once, the first is kept, and the second is kept or openly refused" {
  set_time_limit(240s)
  (first, second) = (open_tab("/"), open_tab("/"))
  for early in Alteration.all {
    for late in Alteration.all {
      start_over([first, second])
      begin(first, early)
      begin(second, late)
      for tab in [first, second] { tab.click("Save") }
      expect first.is_visible("0 of 5 decided") and is_saved(first, early)
      if second.count(css("dialog")) == 0 {
        expect is_saved(first, late)
      } else {
        expect early.is_of_night == late.is_of_night
        expect second.count(css("dialog [role=alert]")) == 1
        expect second.value(late.field) == late.typed
      }
    }
  }
}

test "a decision in another tab doesn't stop an edit" {
  set_time_limit(120s)
  (first, second) = (open_tab("/"), open_tab("/"))
  for alteration in Alteration.all {
    start_over([first, second])
    begin(second, alteration)
    first.click("Accept")
    second.click("Save")
    expect is_saved(first, alteration) and first.count(css(".queue li")) == 5
  }
}

test "two tabs keep each other's decisions, and neither can undo past the other's" {
  first = open_night(ball())
  second = open_tab("/")
  second.click("Review Ed")
  first.click("Accept")
  second.click("Reject")
  expect first.is_visible("2 of 5 decided") and first.is_disabled("Undo")
}

test "a damaged save is reported" {
  tab = open_tab("/")
  tab.store(:local, "night", "[1, 2")
  tab.reload()
  expect tab.has_text(css(".alert"), "couldn’t be read")
}

test "a night that the first version saved, with Ann in it twice, opens with her once" {
  timing = `{"predicted":7200000,"vanished":7195000,"duration":10000,"margin":20}`
  ann = `"seen":{"observer":"Ann","track":0,"sighting":{"blink":` + timing + `},"remarks":""}`
  reports = `{"id":1,` + ann + `,"decision":"waiting"},{"id":2,` + ann + `,"decision":"offset"}`
  tab = open_tab("/")
  tab.store(:local, "night", `{"name":"Old","speed":10000,"reports":[` + reports + `],"next_id":3}`)
  tab.reload()
  expect tab.texts(css("h1, .queue small")) == ["Old", "0 km · clock offset"]
}

test "a night that was saved with a report and its mended self opens with both" {
  var earlier =
    with_twins(bare_ball([blink("Di", 14, -7000, 7000)]), [blink("Di", 14, -7000, 7010)])
  earlier.decide(4, :rejected)
  earlier.decide(5, :accepted(-1500))
  tab = open_night(earlier)
  expect tab.texts(css(".queue .name")) == ["Ann", "Bo", "Cy", "Di", "Di"]
  expect tab.texts(css(".queue small")) == [
    "0 km · accepted",
    "30 km N · accepted",
    "40 km S · accepted",
    "14 km N · rejected",
    "14 km N · corrected",
  ]
}
