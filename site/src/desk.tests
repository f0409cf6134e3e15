import json
import test_tabs { BrowserTab, css, open_tab }
import ./reading { saved_night }
import ./rules/ball { ball }
import ./steps { choose_from_menu }
import ./text/entry { Entry }

with test_tabs

// Each is something to type in a form that changes what's already there.
table Alteration | is_of_night: Bool | field: Str             | typed: Str {
  track          | false             | "Track, km north"      | "2"
  time           | false             | "Star returned"        | "02:00:35.10"
  remarks        | false             | "Remarks"              | "Windy"
  name           | true              | "Asteroid"             | "Big ball"
  speed          | true              | "Shadow’s speed, km/s" | "15"
}

// Opens the form that has this field, and types in it.
fn begin(tab: BrowserTab, alteration: Alteration) {
  if alteration.is_of_night {
    choose_from_menu(tab, "Change the name or speed…")
  } else {
    tab.click("Edit this report")
  }

  tab.type(alteration.field, alteration.typed)
}

fn is_saved(tab: BrowserTab, alteration: Alteration) -> Bool {
  kept = saved_night(tab)
  ann = Entry.of(kept.reports[0].seen)
  match alteration {
    :track => ann.track == alteration.typed
    :time => ann.returned == alteration.typed
    :remarks => ann.remarks == alteration.typed
    :name => kept.name == alteration.typed
    :speed => kept.speed == 15_000
  }
}

fn start_over(tabs: [BrowserTab]) {
  tabs[0].store(:local, "night", json.encode(ball()))
  for tab in tabs { tab.reload() }
}

test "of two edits at once, the first is kept, and the second is kept or openly refused" {
  set_time_limit(240s)
  (first, second) = (open_tab("/"), open_tab("/"))
  for early in Alteration.all {
    for late in Alteration.all {
      start_over([first, second])
      begin(first, early)
      begin(second, late)
      for tab in [first, second] { tab.click("Save") }
      expect first.is_visible("0 of 5 decided") and is_saved(first, early)
      if second.count(css("dialog")) == 0 {
        expect is_saved(first, late)
      } else {
        expect early.is_of_night == late.is_of_night
        expect second.count(css("dialog [role=alert]")) == 1
        expect second.value(late.field) == late.typed
      }
    }
  }
}

test "a decision in another tab doesn't stop an edit" {
  set_time_limit(120s)
  (first, second) = (open_tab("/"), open_tab("/"))
  for alteration in Alteration.all {
    start_over([first, second])
    begin(second, alteration)
    first.click("Accept")
    second.click("Save")
    expect is_saved(first, alteration) and first.count(css(".queue li")) == 5
  }
}
