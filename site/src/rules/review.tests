import ./ball { accept_all, ball, blink, miss }
import ./report { Decision, Observation }

fn review_of(night: Occultation, id: Int) -> Review {
  review(night, night.report(id) else panic("no such report"))
}

fn comparison_of(night: Occultation, id: Int) -> Comparison {
  :line(comparison) = review_of(night, id).finding else panic("it should have been compared")
  comparison
}

fn verdict_on(seen: Observation) -> Verdict { review_of(ball([seen]), 6).verdict() }

test "each kind of trouble gets its own verdict" {
  expect verdict_on(blink("Flo", -30, -4000, 4000)) == :agrees
  expect verdict_on(blink("Flo", -30, -2000, 6000)) == :clock_off
  expect verdict_on(blink("Flo", -30, -6000, 6000)) == :too_long
  expect verdict_on(blink("Flo", -30, 0, 4000)) == :too_short
  expect verdict_on(blink("Flo", 70, -200, 200)) == :outside
  expect verdict_on(blink("Flo", 51, -200, 200)) == :agrees
  expect verdict_on(miss("Flo", -51)) == :clear
  expect verdict_on(miss("Flo", 48)) == :grazed
  expect verdict_on(miss("Flo", 20)) == :crossed
}

test "a wrong report is measured against the true ball, which it hasn't pulled toward itself" {
  var night = ball([blink("Flo", -30, -3000, 7000)])
  if each(false, true) { accept_all(edit night) }
  comparison = comparison_of(night, 6)
  expect comparison.expected_length.is_near(80.0, 1e-6)
  expect comparison.excess.size.is_near(20.0, 1e-6)
  expect comparison.lateness.size.is_near(2.0, 1e-6)
}

test "a correction changes how late a line is, and not how long" {
  var night = ball([blink("Flo", -30, -2000, 6000)])
  night.decide(6, :accepted(-1500))
  comparison = comparison_of(night, 6)
  expect comparison.length == 80.0 and comparison.lateness.size.is_near(0.5, 1e-6)
}

test "waiting reports that stray don't spoil the outline for the rest" {
  night = ball([blink("Hour", -30, 3_596_000, 3_604_000), blink("Cloud", 14, -9000, 9000)])
  ann = review_of(night, 1)
  expect ann.strays == Strays { by_length: [7], by_clock: [6] }
  expect comparison_of(night, 1).expected_length.is_near(100.0, 1e-6)
}

test "an accepted report counts however far it strays, and a rejected one doesn't" {
  var night = ball([blink("Cloud", 14, -7000, 7000)])
  night.decide(6, :accepted(0))
  expect review_of(night, 1).strays == Strays {}
  expect comparison_of(night, 1).expected_length > 110.0
  night.decide(6, :rejected)
  expect review_of(night, 1).others.lines.map(it => it.id) == [2, 3, 4, 5]
}

test "a line isn't said to agree with others that clash among themselves" {
  var night = ball([blink("Cloud", 14, -500, 500), blink("Late", -30, 3000, 11_000)])
  accept_all(edit night)
  expect review_of(night, 1).verdict() == :inconclusive
}

test "with three lines in all, none can be judged" {
  var night = ball()
  night.remove(4)
  night.remove(5)
  expect review_of(night, each(1..=3)).verdict() == :untested
}

test "a miss is flagged once it's accepted, even if the outline only touches its track" {
  var night = ball([miss("Edge", 50), miss("Beyond", 51)])
  expect review_of(night, 1).others.crossed.is_empty()
  accept_all(edit night)
  expect review_of(night, each(1, 6)).others.crossed.map(it => it.id) == [6]
}

test "any reports at all give numbers" (
  speed: Speed,
  reports: List<(Observation, Decision)>,
  on_ball: Bool,
) {
  var night = if on_ball { ball() } else { Occultation("Any", speed) }
  for (seen, decision) in reports {
    if night.add(seen) is some(id) { night.decide(id, decision) }
  }

  for report in night.reports {
    match review(night, report).finding {
      :nothing => {}
      :line(it) => expect it.excess.in_sigmas().is_finite() and it.lateness.in_sigmas().is_finite()
      :miss(depth, _) => expect depth.in_sigmas().is_finite()
    }
  }
}
