import test_tabs { BrowserTab, css }
import ../reading { drawn_outline_reaches }
import ../rules/ball { accept_all }
import ../rules/invented { invented_night }
import ../rules/occultation { Occultation }
import ../rules/report { Observation }
import ../steps { open_night }

with test_tabs

// This goes by the picture alone, and returns how many flags there are.
fn check_flags(tab: BrowserTab, night: Occultation) -> Int {
  has_outline = tab.count(css(".outline")) > 0
  misses = night.reports.filter(it => it.seen.sighting == :miss and it.decision is :accepted(_))
  crossed = misses.filter(it => has_outline and drawn_outline_reaches(tab, it.id))
  flags = tab.texts(css(".flag"))
  expect flags.size == crossed.size and tab.count(css(".crossing")) == crossed.size
  for at, report in crossed {
    expect flags[at].contains("{report.seen.observer}’s accepted miss")
  }

  crossed.size
}

test "wherever the drawn ellipse reaches an accepted miss there's a flag, and nowhere else" {
  set_time_limit(120s)
  var flags = 0, clear = 0
  for seed in 0..4 {
    var night = invented_night(seed)

    // A miss beside every report puts some inside the outline, and some outside.
    for report in copy night.reports {
      night.add(Observation {
        observer: "By {report.seen.observer}",
        track: report.seen.track + 1,
        sighting: :miss,
      })
    }

    accept_all(edit night)
    tab = open_night(night)
    for step in ["Review Site 0", "Review Site 1", "Review By Site 2", "Outcome"] {
      tab.click(step)
      found = check_flags(tab, night)
      flags += found
      if found > 0 {
        clear += night.reports.count(it => it.seen.sighting == :miss) - found
      }
    }

    tab.close()
  }

  expect flags >= 20 and clear >= 5
}
