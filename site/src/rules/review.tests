import ./ball { accept_all, ball, blink, miss }
import ./invented { invented_night }
import ./plain { Cut, Shape }
import ./prairie { over_prairie }
import ./prediction { placed }
import ./report { Decision, Observation }

fn review_of(night: Occultation, id: Int) -> Review {
  review(night, night.report(id) else panic("no such report"))
}

fn comparison_of(night: Occultation, id: Int) -> Comparison {
  :line(comparison) = review_of(night, id).finding else panic("it should have been compared")
  comparison
}

fn verdict_on(seen: Observation) -> Verdict { review_of(ball([seen]), 6).verdict() }

test "each kind of trouble gets its own verdict" {
  expect verdict_on(blink("Flo", -14, -4800, 4800)) == :agrees
  expect verdict_on(blink("Flo", -14, -2800, 6800)) == :clock_off
  expect verdict_on(blink("Flo", -14, -6800, 6800)) == :too_long
  expect verdict_on(blink("Flo", -14, -800, 4800)) == :too_short
  expect verdict_on(blink("Flo", 70, -200, 200)) == :outside
  expect verdict_on(blink("Flo", 51, -200, 200)) == :agrees
  expect verdict_on(miss("Flo", -51)) == :clear
  expect verdict_on(miss("Flo", 48)) == :grazed
  expect verdict_on(miss("Flo", 20)) == :crossed
}

test "a wrong report is measured against the true ball, which it hasn't pulled toward itself" {
  var night = ball([blink("Flo", -14, -3800, 7800)])
  if each(false, true) { accept_all(edit night) }
  comparison = comparison_of(night, 6)
  expect comparison.expected_length.is_near(96.0, 1e-6)
  expect comparison.excess.size.is_near(20.0, 1e-6)
  expect comparison.lateness.size.is_near(2.0, 1e-6)
}

test "a correction changes how late a line is, and not how long" {
  var night = ball([blink("Flo", -14, -2800, 6800)])
  night.decide(6, :accepted(-1500))
  comparison = comparison_of(night, 6)
  expect comparison.length == 96.0 and comparison.lateness.size.is_near(0.5, 1e-6)
}

test "waiting reports that stray don't spoil the outline for the rest" {
  night = ball([blink("Hour", 40, 3_597_000, 3_603_000), blink("Cloud", -14, -9000, 9000)])
  ann = review_of(night, 1)
  expect ann.strays == Strays { by_length: [7], by_clock: [6] }
  expect comparison_of(night, 1).expected_length.is_near(100.0, 1e-6)
}

test "an accepted report counts however far it strays, and a rejected one doesn't" {
  var night = ball([blink("Cloud", -14, -7000, 7000)])
  night.decide(6, :accepted(0))
  expect review_of(night, 1).strays == Strays {}
  expect comparison_of(night, 1).expected_length > 110.0
  night.decide(6, :rejected)
  expect review_of(night, 1).others.lines.map(it => it.id) == [2, 3, 4, 5]
}

test "a line isn't said to agree with others that clash among themselves" {
  var night = ball([blink("Cloud", -14, -500, 500), blink("Late", 40, 4000, 10_000)])
  accept_all(edit night)
  expect review_of(night, 1).verdict() == :inconclusive
}

// It's timed only to 2 s, so it's hard to call wrong.
fn rough_blink(north_km: F64, from: Int, to: Int) -> Observation {
  blink("Flo", north_km, from, to, margin: 2000)
}

test "an end may be out by exactly a fifth of the longest line, and no more" {
  (north_km, half) = each((40, 3000), (-14, 4800), (48, 1400))
  for (by, verdict) in [(2000, Verdict.agrees), (2001, :far_off)] {
    for (early, late) in [(by, 0), (-by, 0), (0, by), (0, -by), (by, by), (-by, -by)] {
      expect verdict_on(rough_blink(F64(north_km), early - half, late + half)) == verdict
    }
  }
}

test "beyond the edge, both ends are measured from where the line's middle belongs" {
  expect verdict_on(rough_blink(51, -2000, 2000)) == :agrees
  expect verdict_on(each(rough_blink(51, -2001, -1900), rough_blink(51, 1900, 2001))) == :far_off
}

test "a long line that's set aside or rejected doesn't let a far one agree, and nor does its own" {
  var night = ball([rough_blink(-14, -6900, 4800), blink("Long", 40, -50_000, 50_000)])
  if each(false, true) { night.decide(7, :rejected) }
  expect review_of(night, 6).verdict() == :far_off
}

test "with three lines in all, none can be judged" {
  var night = ball()
  night.remove(4)
  night.remove(5)
  expect review_of(night, each(1..=3)).verdict() == :untested
}

test "a miss is flagged once it's accepted, even if the outline only touches its track" {
  var night = ball([miss("Edge", 50), miss("Beyond", 51)])
  expect review_of(night, 1).others.crossed.is_empty()
  accept_all(edit night)
  expect review_of(night, each(1, 6)).others.crossed.map(it => it.id) == [6]
}

test "a miss beside long lines isn't put down to the edge, however uncertain that is" {
  for (north_km, verdict) in [
    (7, Verdict.crossed),
    (16, :crossed),
    (-16, :crossed),
    (45, :grazed),
  ] {
    var night = ball([blink("Flo", -14, -4800, 4800), miss("Gus", F64(north_km))])
    for id in [2, 3, 5] { night.remove(id) }
    expect review_of(night, 7).verdict() == verdict
  }
}

test "any reports at all give numbers" (
  speed: Speed,
  reports: List<(Observation, Decision)>,
  on_ball: Bool,
  has_prediction: Bool,
) {
  var night = if on_ball { ball() } else { Occultation("Any", speed) }
  if has_prediction { expect night.predict(over_prairie()).is_empty() }
  for (sent, decision) in reports {
    // A site is placed before it's added, or if it can't be, the track stands as a typed one.
    seen = (if has_prediction { placed(sent, over_prairie()) } else { none })
      else Observation { ..sent, site: none }
    if night.add(seen) is some(id) { night.decide(id, decision) }
  }

  for report in night.reports {
    match review(night, report).finding {
      :nothing => {}
      :line(it) => expect it.excess.in_sigmas().is_finite() and it.lateness.in_sigmas().is_finite()
      :miss(depth, _) => expect depth.in_sigmas().is_finite()
    }
  }
}

// The model's verdict on a line, and how many standard errors it's too long and too late by.
fn judge_line(cut: Cut, shape: Shape, cuts: [Cut]) -> (Verdict, List<F64>) {
  expected = shape.length_at(cut.y)
  square_error = cut.square_error((cut.length + expected) / 4.0, shape.radius)
  square = if expected > 0.0 { (expected / 2.0).powi(2) } else { shape.squares.at(cut.y) }
  excess = ((cut.length / 2.0).powi(2) - square) / square_error.hypot(shape.squares.error_at(cut.y))
  middle_error = cut.middle_error(shape.radius).hypot(shape.middles.error_at(cut.y))
  lateness = (cut.middle - shape.middles.at(cut.y)) / middle_error
  is_loose = shape.squares.error_at(cut.y) > 0.3 * shape.radius.powi(2)
    or shape.middles.error_at(cut.y) > 0.15 * shape.radius

  // One end is out by the whole slide, and by half of the difference in length as well.
  worse_end = (cut.middle - shape.middles.at(cut.y)).abs() + (cut.length - expected).abs() / 2.0
  var verdict: Verdict = if cuts.all(it => worse_end > it.length / 5.0) {
    :far_off
  } else {
    :agrees
  }

  if is_loose { verdict = :inconclusive }
  if lateness.abs() > 3.0 { verdict = :clock_off }
  if excess < -3.0 { verdict = :too_short }
  if excess > 3.0 {
    verdict = if expected > 0.0 { :too_long } else { :outside }
  }

  (verdict, [excess, lateness])
}

// The model's verdict on a miss, and how many standard errors it's inside the nearer edge.
fn judge_miss(y: F64, shape: Shape, cuts: [Cut]) -> (Verdict, List<F64>) {
  edge = if y > (shape.south + shape.north) / 2.0 { shape.north } else { shape.south }
  slope = shape.squares.terms[1] + shape.squares.terms[2] * (edge + y)
  error = (shape.squares.error_at(y) / slope).hypot(0.04 * shape.radius)
  depth = min(shape.north - y, y - shape.south) / error
  is_surrounded = 0 < cuts.count(it => it.y < y) < cuts.size
  is_plain = depth > 3.0 or is_surrounded
  (if depth < 0.0 { :clear } else if is_plain { :crossed } else { :grazed }, [depth])
}

fn sigmas_in(finding: Finding) -> List<F64> {
  match finding {
    :nothing => []
    :line(it) => [it.excess.in_sigmas(), it.lateness.in_sigmas()]
    :miss(depth, _) => [depth.in_sigmas()]
  }
}

test "every review of 300 invented nights agrees with the plain model" {
  var verdicts = Set<Verdict>()
  for seed in 0..300 {
    night = invented_night(seed)
    for report in night.reports {
      others = night.reports.filter(it => it.id != report.id and it.decision != :rejected)
      cuts = others.filter_map(it => plain.cut_of(it, night.speed))
      (by_length, by_clock) = plain.strays_of(cuts)
      real = review(night, report)
      expect real.strays == Strays { by_length, by_clock }

      kept = cuts.filter(it => not by_length.has(it.id))
      shape = plain.shape_of(kept.map(it => Cut {
        ..it,
        has_clock: it.has_clock and not by_clock.has(it.id),
      }))

      (verdict, sigmas) = match (shape, plain.cut_of(report, night.speed)) {
        (none, _) => (Verdict.untested, List<F64>())
        (some(it), none) => judge_miss(F64(report.seen.track) / 1000.0, it, kept)
        (some(it), some(cut)) => judge_line(cut, it, kept)
      }

      expect real.verdict() == verdict
      for at, found in sigmas_in(real.finding) { expect found.is_near(sigmas[at], 0.01) }
      verdicts.add(verdict)

      // The lateness is said in seconds, and is the correction that would center the line.
      if shape is some(it)
          and plain.cut_of(report, night.speed) is some(cut)
          and real.finding is :line(found) {
        km_per_second = F64(night.speed) / 1000.0
        expect (found.lateness.size * km_per_second).is_near(
          cut.middle - it.middles.at(cut.y),
          0.005,
        )
      }
    }
  }

  expect verdicts.size == Verdict.all.size
}

test "with a track moved far off, the lines that are set aside are the plain model's" {
  var moved_aside = 0
  for seed in 0..300 {
    var night = invented_night(seed)
    first = night.reports[0].seen
    night.amend(1, Observation { ..first, track: first.track + (seed % 7 - 3) * 400_000 })
    for report in night.reports {
      others = night.reports.filter(it => it.id != report.id and it.decision != :rejected)
      (by_length, by_clock) =
        plain.strays_of(others.filter_map(it => plain.cut_of(it, night.speed)))
      expect review(night, report).strays == Strays { by_length, by_clock }
      if by_length.has(1) { moved_aside += 1 }
    }
  }

  expect moved_aside >= 300
}
