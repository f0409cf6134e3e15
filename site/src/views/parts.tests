import json
import test_tabs { BrowserTab, css }
import ../reading { readings, saved_night }
import ../rules/ball { ball_lines, bare_ball, blink, miss, settled, settled_ball }
import ../rules/occultation { Occultation }
import ../rules/prairie { prairie }
import ../rules/report { Decision }
import ../steps { choose_from_menu, fill_in_revision, open_night }

with test_tabs

// The ball, with a report of every kind. Each blink is `lean` milliseconds later for each kilometer
// north.
fn mixed_ball(lean: Int = 0) -> Occultation {
  var night = settled(ball_lines(lean: lean))
  for (observer, north, from, to, decision) in [
    ("Flo", 40, -1000, 5000, Decision.offset),
    ("Gus", -14, -4800, 2800, :rejected),
    ("Hal", 48, -1150, 2150, :waiting),
    ("Ivy", 60, -200, 800, :rejected),
  ] {
    seen = blink(observer, F64(north), from + lean * north, to + lean * north)
    night.decide(night.add(seen) else panic("it's new"), decision)
  }

  night.decide(night.add(miss("Mo", -60)) else panic("it's new"), :accepted(0))
  night
}

const on_the_ball: List<Text> = [
  "Ivy: 10.0 km longer, 0.30 s late",
  "Hal: 5.0 km longer, 0.50 s late",
  "Flo: as predicted, 2.00 s late",
  "Bo: as predicted, on time",
  "Di: as predicted, on time",
  "Ann: as predicted, on time",
  "Gus: 20.0 km shorter, 1.00 s early",
  "Ed: as predicted, on time",
  "Cy: as predicted, on time",
  "Mo: –, –",
]

fn open_outcome(night: Occultation) -> BrowserTab {
  tab = open_night(night)
  tab.click("Outcome")
  tab
}

fn observers(tab: BrowserTab) -> List<Text> { tab.texts(css("tbody .link")) }

test "every blink has a Length and a Time after its decision, in order of track" {
  tab = open_outcome(mixed_ball())
  expect tab.texts(css(".summary b"))[0] == "100.0 km"
  expect tab.texts(css("thead th"))[2..5] == ["Decision", "Length", "Time"]
  expect readings(tab) == on_the_ball
}

test "an offset line is timed as it was reported, and a corrected one as corrected" {
  tab = open_outcome(mixed_ball())
  tab.click("Flo")
  tab.type("Known clock correction", "−2")
  tab.click("Outcome")
  expect readings(tab) == on_the_ball  // The correction is only being tried.

  tab.click("Review")
  tab.press("a")
  tab.click("Outcome")
  expect readings(tab)[2] == "Flo: as predicted, on time"
  for step in ["Undo", "Outcome"] { tab.click(step) }
  expect readings(tab) == on_the_ball
}

test "each column sorts by size whichever the direction, with dashes last, and saves nothing" {
  tab = open_outcome(mixed_ball())
  tab.click("Length")
  expect observers(tab)[6..] == ["Hal", "Ivy", "Gus", "Mo"]
  tab.click("Length")
  expect observers(tab)[..3] == ["Gus", "Ivy", "Hal"] and observers(tab)[9] == "Mo"
  tab.click("Time")
  expect observers(tab)[5..] == ["Ivy", "Hal", "Gus", "Flo", "Mo"]
  tab.click("Time")
  expect observers(tab)[..4] == ["Flo", "Gus", "Hal", "Ivy"] and observers(tab)[9] == "Mo"
  expect saved_night(tab) == mixed_ball()
}

test "a new speed changes each Length, and no Time" {
  tab = open_outcome(mixed_ball())
  choose_from_menu(tab, "Change the name or speed…")
  tab.type("Shadow’s speed, km/s", "5")
  tab.click("Save")
  var halved = copy on_the_ball
  halved[0] = "Ivy: 5.0 km longer, 0.30 s late"
  halved[1] = "Hal: 2.5 km longer, 0.50 s late"
  halved[6] = "Gus: 10.0 km shorter, 1.00 s early"
  expect readings(tab) == halved
}

test "a leaning outline gives the same readings, even beyond its edge" {
  tab = open_outcome(mixed_ball(lean: 50))
  expect tab.texts(css(".summary b"))[3] != "None"
  expect readings(tab) == on_the_ball
}

test "with only two accepted lines, every row has two dashes" {
  tab = open_outcome(mixed_ball())
  for name in ["Cy", "Di", "Ed", "Flo"] {
    for step in [name, "Put back in the queue", "Outcome"] { tab.click(step) }
  }

  expect tab.is_visible("No outline")
  expect readings(tab) == on_the_ball.map(it => "{it.cut(':').0}: –, –")
}

test "an accepted line that spoils the outline is still measured by the others" {
  var night = settled_ball([blink("Gus", -14, 55_200, 64_800), blink("Hal", 48, -1150, 2150)])
  night.decide(6, :accepted(0))
  tab = open_outcome(night)
  expect tab.is_visible("No outline") and readings(tab)[0] == "Hal: –, –"
  for step in ["Time", "Time"] { tab.click(step) }
  expect readings(tab)[0] == "Gus: as predicted, 60.00 s late"
}

test "a bad line that another tab accepts looks no better, and a sorted table follows" {
  tab = open_outcome(mixed_ball())
  for step in ["Length", "Length"] { tab.click(step) }
  var night = mixed_ball()
  night.decide(7, :accepted(0))
  tab.store(:local, "night", json.encode(night))
  expect tab.texts(css(".summary b"))[0] != "100.0 km"
  expect readings(tab)[0] == "Gus: 20.0 km shorter, 1.00 s early"
  expect not readings(tab).any(it => it.contains("as predicted"))

  night.amend(9, blink("Ivy", 60, -1500, 1500))
  tab.store(:local, "night", json.encode(night))
  expect readings(tab)[0].starts_with("Ivy: 30.0 km longer")
}

test "three lines can't vouch for themselves, though they can measure a fourth" {
  tab = open_outcome(bare_ball([blink("Di", 14, -4800, 5000)]))
  expect readings(tab) == ["Bo: –, –", "Di: 2.0 km longer, 0.10 s late", "Ann: –, –", "Cy: –, –"]
}

test "a new prediction shows up a typed track that it has left behind" {
  // This is the prairie's line through the center, as Ann saw it.
  tab = open_outcome(prairie([blink("Flo", 0, -4380, 4380)]))
  before = readings(tab)
  fill_in_revision(tab)
  tab.click("Save")
  flo = readings(tab).first_where(it => it.starts_with("Flo")) else panic("no row")
  expect flo.ends_with(" s late") and not before.has(flo)
  tab.click("Flo")
  expect flo == "Flo: {tab.texts(css(".gauge strong")).join(", ")}"
}

test "no heading or cell is cut off on a desk, a tablet or a phone" {
  // Jo's clock is an hour out, and hers are the widest readings.
  var night = mixed_ball()
  night.add(blink("Jo", 1, -3_600_200, -3_600_199))
  night.add(blink("Kit", -123.456, -60_000, 60_000))
  tab = open_outcome(night)
  for width in [1920, 1280, 1024, 769, 768, 360] {
    tab.resize(width, 4000)
    expect readings(tab).has("Jo: 100.0 km shorter, 3600.20 s early")
    expect not tab.overflows_horizontally(css("html, .parts tbody tr > *"))
    if width > 768 {
      expect not tab.overflows_horizontally(css(".parts thead th, .parts thead th *"))
    }

    // In between, the table scrolls sideways, though Length and Time are in view from the start.
    if width >= 1024 or width <= 768 { expect not tab.overflows_horizontally(css(".data-table")) }
    time = tab.bounding_box(css("td", text: "3600.20 s early"))
    expect time.x + time.width <= F64(width)
  }
}
