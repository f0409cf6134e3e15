import test_tabs { BrowserTab, css }
import ../reading { drawn_segment }
import ../rules/ball {
  ball, ball_lines, blink, edgy_ball, miss, night_of, settled, settled_ball, with_twins,
}
import ../rules/report { Observation }
import ../steps { edit_report, open_night }

with test_tabs

fn reviewing(seen: Observation) -> BrowserTab {
  tab = open_night(ball([seen]))
  tab.click("Review {seen.observer}")
  tab
}

test "a late line is measured against the others" {
  tab = reviewing(blink("Flo", -14, -2800, 6800))
  expect tab.is_visible("Plausible length, wrong time")
  expect tab.texts(css(".gauge strong")) == ["as predicted", "2.00 s late"]
  expect tab.attribute(css(".beyond .needle"), "style")?.contains("100%") == true
  expect tab.attribute(css(".gauge:not(.beyond) .needle"), "style")?.contains("50%") == true
  expect tab.is_visible("The outline is fitted to 5 other lines, leaving out Flo.")
  tab.click("Review Ann")
  expect tab.is_visible("Agrees with the others")
  expect tab.has_text(css(".basis"), "set aside until reviewed: Flo’s clock.")
}

test "a short, early line is called short" {
  tab = reviewing(blink("Flo", -14, -3800, 2800))
  expect tab.is_visible("Too short for the outline")
  expect tab.is_visible("Its line is 66.0 km long, where the others predict 96.0 km.")
  expect tab.texts(css(".gauge strong")) == ["30.0 km shorter", "0.50 s early"]
}

test "a long line is called long" {
  tab = open_night(settled_ball([blink("Flo", -14, -7000, 7000)]))
  expect tab.is_visible("Too long for the outline")
  expect tab.texts(css(".gauge strong")) == ["44.0 km longer", "on time"]
}

test "a crossed miss is flagged beside every report, for as long as it's accepted" {
  tab = reviewing(miss("Flo", -14))
  expect tab.is_visible("Its track is 36.0 km inside the edge.") and tab.count(css(".flag")) == 0
  tab.click("Accept")
  for name in ["Ann", "Ed", "Flo"] {
    tab.click("Review {name}")
    expect tab.texts(css(".flag")) == ["The outline crosses Flo’s accepted miss, at 14 km S."]
    expect drawn_segment(tab, ".crossing") == [-48, 48, -14]
  }

  tab.click("Reject")
  expect tab.count(css(".flag")) == 0 and tab.count(css(".crossing")) == 0
}

test "a clear miss isn't flagged" {
  tab = reviewing(miss("Flo", -62))
  expect tab.is_visible("Its track passes 12.0 km outside the edge.")
  tab.click("Accept")
  expect tab.count(css(".flag")) == 0
}

test "a miss is clear, inside an uncertain edge, or where a blink was due" {
  (north_km, verdict) = each(
    (-60.0, "A miss that clears the outline"),
    (49.0, "A miss inside an uncertain edge"),
    (20.0, "A miss where a blink was due"),
  )

  expect open_night(settled_ball([miss("Mo", north_km)])).texts(css(".judgment h3")) == [verdict]
}

test "a miss between accepted blinks is clear if the outline stops short of it" {
  northern: List<Observation> = [
    blink("Flo", 40, -3000, 3000),
    blink("Gus", 48, -1400, 1400),
    blink("Hal", 53, -500, 500),
  ]

  tab = open_night(settled(ball_lines() + northern, waiting: [miss("Mo", 52.5)]))
  expect tab.is_visible("A miss that clears the outline")
  expect tab.is_visible("Its track passes 0.98 km outside the edge.")
  tab.click("Accept")
  expect tab.is_visible("Size and shape") and tab.count(css(".flag")) == 0
}

test "with only two other lines, no outline is drawn" {
  tab = open_night(ball())
  tab.click("Reject")
  expect tab.count(css(".outline")) == 1
  tab.click("Reject")
  expect tab.count(css(".plot ellipse")) == 0 and tab.is_visible("Nothing to judge it by")
  expect tab.has_text(css(".basis"), "at least three different tracks")
}

test "the needle leaves the green band just when the verdict turns" {
  tab = reviewing(blink("Flo", -14, -4800, 4800))
  for tenths in 0..=12 {
    tab.type("Known clock correction", (F64(tenths) / 10.0).to_fixed(1))
    style = tab.attribute(css(".gauge + .gauge .needle"), "style") else panic("no needle")
    percent = style.cut(':').1?.cut('%').0.trim().to_float() else panic("no position")
    expect tab.is_visible("Agrees with the others") == (percent <= 200.0 / 3.0)
  }
}

test "the caption doesn't say that an observer is left out while her other line is in the fit" {
  tab = open_night(with_twins(ball(), [blink("Ann", 0, -5000, 5100)]))
  expect tab.texts(css(".basis")) == [
    "The outline is fitted to 5 other lines, leaving out Ann (0 km, 02:00:25.00 to 02:00:35.00).",
  ]
}

test "with most tracks near the edges, ends that are 2 km out agree, and a short line doesn't" {
  tab = open_night(edgy_ball([blink("Flo", 14, -5000, 5000)]))
  expect tab.is_visible("Its line is 100.0 km long, where the others predict 96.0 km.")
  expect tab.texts(css(".judgment h3")) == ["Agrees with the others"]
  tab.click("Review Gil")
  expect tab.texts(css(".basis")) == ["The outline is fitted to 5 other lines, leaving out Gil."]

  edit_report(tab, "Flo", [("Star vanished", "02:00:27"), ("Star returned", "02:00:33")])
  expect tab.texts(css(".judgment h3")) == ["Too short for the outline"]
}

const far_off = "Far off, but too uncertain to call wrong"

// The others are all north of the ball's middle. They predict 79.8 km for Di, and a fifth of their
// longest line is 17.68 km.
fn reviewing_di(from: Int, to: Int, is_accepted: Bool = false) -> BrowserTab {
  var night = night_of([
    blink("Di", 30, from, to),
    blink("Ann", 45, -2200, 2200),
    blink("Bo", 35, -3500, 3500),
    blink("Cy", 25, -4420, 4420),
  ])

  if is_accepted {
    for id in 2..=4 { night.decide(id, :accepted(0)) }
  }

  open_night(night)
}

test "a line that's far off doesn't agree, however uncertain the others are" {
  (from, to) = each((-50, 50), (-10_000, 10_000), (6000, 14_000), (-2200, 2200), (-2200, 5800))
  tab = reviewing_di(from, to, is_accepted: each(false, true))
  expect tab.has_text(css(".finding"), "the others predict 79.8 km")
  expect tab.texts(css(".judgment.unsure h3")) == [far_off] and tab.count(css(".beyond")) == 0
}

test "a line whose ends are within a fifth of the longest line can agree" {
  (from, to) = each((-4000, 4000), (-2300, 2300), (-2300, 5700))
  tab = reviewing_di(from, to, is_accepted: each(false, true))
  expect tab.texts(css(".judgment.good h3")) == ["Agrees with the others"]
}

test "a far line agrees once a correction brings it near" {
  tab = reviewing_di(6000, 14_000)
  tab.type("Known clock correction", "−10")
  expect tab.texts(css(".judgment h3")) == ["Agrees with the others"]
}

test "where the others are sure, a far line is called wrong" {
  (from, to, verdict) = each(
    (-5000, 5000, "Agrees with the others"),
    (-2500, 2500, "Too short for the outline"),
    (-2800, 6800, "Plausible length, wrong time"),
  )

  tab = open_night(settled_ball([blink("Flo", -14, from, to)]))
  expect tab.texts(css(".judgment h3")) == [verdict]
}

test "a track that's typed in meters is set aside, and no good line is blamed" {
  set_time_limit(120s)
  night = night_of(
    [
      blink("Ann", 0, -500, 500),
      blink("Bo", 1.5, -400, 400),
      blink("Cy", -2, -300, 300),
      blink("Di", 0.7, -480, 480),
      blink("Ed", -1.5, -400, 400),
      blink("Flo", 2, -300, 300),
      blink("Gus", each(-700, -300, -13_000, 13_000), -480, 480),
    ],
    speed: 5000,
  )

  tab = open_night(night)
  for name in ["Ann", "Bo", "Cy", "Di", "Ed", "Flo"] {
    tab.click("Review {name}")
    expect tab.texts(css(".judgment h3")) == ["Agrees with the others"]
    expect tab.has_text(css(".basis"), "set aside until reviewed: Gus’s line.")
  }

  tab.click("Review Gus")
  expect tab.texts(css(".judgment h3")) == ["A blink outside the outline"]
}

test "the caption names a line and a clock that are set aside, until each is decided" {
  tab = open_night(settled_ball([blink("Gus", -700, -4800, 4800), blink("Flo", -14, -2800, 6800)]))
  basis = "The outline is fitted to 5 other lines, leaving out Ann. Far from the rest, and set aside until reviewed:"
  tab.click("Review Ann")
  expect tab.is_visible("Agrees with the others")
  expect tab.texts(css(".basis")) == ["{basis} Gus’s line and Flo’s clock."]
  for step in ["Review Flo", "Allow offset", "Review Ann"] { tab.click(step) }
  expect tab.texts(css(".basis")) == ["{basis} Gus’s line."]
}
