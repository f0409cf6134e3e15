// Reports that come in again with something mended, by the form, a sheet or an old save.
import test_tabs { BrowserTab, css }
import ../reading { alerts }
import ../rules/ball { bare_ball, blink, miss, with_twins }
import ../rules/report { Decision, Observation }
import ../steps { add_report, edit_report, open_night }
import ../text/entry { Entry }

with test_tabs

fn is_refused_for(tab: BrowserTab, name: Str) -> Bool {
  alerts(tab) == [
    "This matches {name}’s report in at least two of observer, track and times, so it wasn’t saved. Edit that one instead.",
  ]
}

test "a report that's sent again with one thing mended is refused, whatever was decided about it" {
  set_time_limit(120s)
  for decision in [Decision.waiting, :accepted(0), :rejected] {
    var night = bare_ball([blink("Di", 14, -7000, 7000)])
    night.decide(4, decision)
    tab = open_night(night)
    tab.click("Review Di")
    for again in [
      blink("Di", 14, -7000, 7010),
      blink("Di Ray", 14, -7000, 7000),
      blink("Di", 15, -7000, 7000),
      miss("Di", 14),
    ] {
      add_report(tab, Entry.of(again))
      expect tab.count(css(".queue li")) == 4
      expect is_refused_for(tab, "Di") and tab.value("Observer") == again.observer
      tab.click("Cancel")
      expect tab.is_visible("Its line is 140.0 km long, where the others predict 96.0 km.")
    }

    tab.close()
  }
}

test "a report that shares only a name, a track or its times is added, until it shares two" {
  set_time_limit(120s)
  tab = open_night(bare_ball())
  for seen in [
    blink("Ann", 14, -4800, 4800),
    blink("Ed", -30, -4000, 4000),
    blink("Flo", 0, -4990, 5000),
    miss("Mo", 70),
    miss("Mo", -70),
    miss("Nan", 70),
  ] {
    add_report(tab, Entry.of(seen))
  }

  expect tab.texts(css(".queue .name"))[3..] == ["Ann", "Ed", "Flo", "Mo", "Mo", "Nan"]
  edit_report(tab, "Ed", [("Track, km north", "30")])
  expect is_refused_for(tab, "Bo") and tab.is_visible("30 km S · waiting")
}

test "the form says which of an observer's reports is the match" {
  tab = open_night(bare_ball([blink("Ann", 14, -4800, 4800)]))
  add_report(tab, Entry.of(blink("Anne", 14, -4800, 4800)))
  expect is_refused_for(tab, "Ann (14 km N)")
}

test "a night that was saved with a report and its mended self opens with both" {
  var night = with_twins(bare_ball([blink("Di", 14, -7000, 7000)]), [blink("Di", 14, -7000, 7010)])
  night.decide(4, :rejected)
  night.decide(5, :accepted(-1500))
  tab = open_night(night)
  expect tab.texts(css(".queue .name")) == ["Ann", "Bo", "Cy", "Di", "Di"]
  expect tab.texts(css(".queue small")) == [
    "0 km · accepted",
    "30 km N · accepted",
    "40 km S · accepted",
    "14 km N · rejected",
    "14 km N · corrected",
  ]
}
