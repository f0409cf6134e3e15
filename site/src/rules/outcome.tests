import ./ball { accept_all, ball, bare_ball, blink, miss }
import ./invented { invented_night }
import ./plain
import ./report { Decision }
import ./review { review }

fn roles_in(night: Occultation) -> List<Role> { parts_in(night, outcome(night)).map(it => it.role) }

test "there's no outline until a third line is accepted, and then it needs all three" {
  var night = ball([miss("Flo", 60)])
  for id in [1, 2, 6] { night.decide(id, :accepted(0)) }
  expect outcome(night).outline() is none
  expect roles_in(night)[0] == :no_outline_yet

  night.decide(3, :offset)
  night.decide(4, :rejected)
  expect outcome(night).outline()?.north == 50_000
  expect roles_in(night) == [:essential, :essential, :essential, :rejected, :waiting, :bounds(10.0)]
}

test "only the nearest accepted miss on each side bounds the outline" {
  var night = ball([miss("A", 70), miss("B", 55), miss("C", -80), miss("D", -45), miss("E", -60)])
  accept_all(edit night)
  night.decide(10, :rejected)
  expect roles_in(night)[5..]
    == [:farther_out(20.0), :bounds(5.0), :bounds(30.0), :crossed(5.0), :rejected]
}

test "lines that agree exactly can each be spared" {
  var night = ball()
  accept_all(edit night)
  expect roles_in(night).all(role => role is :supporting(effect) and effect.edge_shift < 1e-6)
}

test "the outcome leans on a line that stretches it, and without that it's the ball again" {
  var night = ball([blink("Long", -14, -7000, 7000)])
  accept_all(edit night)
  stretched = outcome(night).outline() else panic("there should be an outline")
  :leaned_on(effect) = roles_in(night)[5] else panic("it should matter")
  expect effect.diameter_change.is_near(100.0 - stretched.diameter(), 1e-6)
}

test "two outlines are as far apart as their edges get" {
  round = Outline { south: -50_000, north: 50_000, center_x: 0.0, half_width: 50.0, lean: 0.0 }
  moved = Outline { ..round, south: -46_000, north: 54_000, center_x: -3.0 }
  expect round.distance_to(moved).is_near(5.0, 0.001)
  expect round.distance_to(Outline { ..round, half_width: 57.0 }).is_near(7.0, 0.001)

  // A lean of 1.5 doubles a circle's long axis.
  expect round.distance_to(Outline { ..round, lean: 1.5 }).is_near(50.0, 0.02)
}

test "the times of a report whose clock was offset can't move the outcome" (error: i16) {
  var (right, wrong) = (
    ball([blink("Flo", -14, -5300, 5300)]),
    ball([blink("Flo", -14, Int(error) - 5300, Int(error) + 5300)]),
  )
  accept_all(edit right)
  accept_all(edit wrong)
  right.decide(6, :offset)
  wrong.decide(6, :offset)
  expect outcome(right).outline() is not none
  expect outcome(right).outline() == outcome(wrong).outline()
}

test "the outcomes of 300 invented nights agree with the plain model" {
  var outlines = 0, flags = 0
  for seed in 0..300 {
    night = invented_night(seed)
    accepted = night.reports.filter(it => it.decision is :accepted(_) | :offset)
    real = outcome(night)
    shape = plain.shape_of(accepted.filter_map(it => plain.cut_of(it, night.speed))) else {
      expect real.outline() is none
      continue
    }

    outline = real.outline() else panic("night {seed} should have an outline")
    (long, short) = shape.axes()
    expect outline.long_axis().is_near(long, 0.001) and outline.short_axis().is_near(short, 0.001)
    expect outline.center_x.is_near(shape.middles.at((shape.south + shape.north) / 2.0), 0.005)
    expect (F64(outline.south) / 1000.0, F64(outline.north) / 1000.0) == (shape.south, shape.north)
    crossed = accepted.filter(
      it => it.seen.sighting == :miss and shape.length_at(F64(it.seen.track) / 1000.0) > 0.0
    )
    expect real.crossed == crossed
    outlines += 1
    flags += crossed.size
  }

  expect outlines >= 100 and flags >= 10
}

test "each line's part is what the plain model finds without it" {
  var essential = 0, leaned_on = 0, supporting = 0
  for seed in 0..300 {
    night = invented_night(seed)
    accepted = night.reports.filter(it => it.decision is :accepted(_) | :offset)
    cuts = accepted.filter_map(it => plain.cut_of(it, night.speed))
    shape = plain.shape_of(cuts) else continue
    for part in parts_in(night, outcome(night)) {
      if not cuts.any(it => it.id == part.report.id) { continue }
      without = plain.shape_of(cuts.filter(it => it.id != part.report.id)) else {
        expect part.role == :essential
        essential += 1
        continue
      }

      :leaned_on(effect) | :supporting(effect) = part.role else panic("it should have an effect")
      expect effect.diameter_change.is_near(without.diameter() - shape.diameter(), 0.002)
      expect effect.edge_shift
        >= max((without.north - shape.north).abs(), (without.south - shape.south).abs()) - 1e-6
      expect (part.role is :leaned_on(_)) == (effect.edge_shift > shape.diameter() / 40.0)
      if part.role is :leaned_on(_) { leaned_on += 1 } else { supporting += 1 }
    }
  }

  expect essential >= 20 and leaned_on >= 20 and supporting >= 20
}

test "a nearer miss that's still waiting doesn't bound the outline" {
  var night = ball([miss("Far", 70), miss("Near", 55)])
  accept_all(edit night)
  night.decide(7, :waiting)
  expect roles_in(night)[5..] == [:bounds(20.0), :waiting]
}

fn misfits_in(night: Occultation) -> List<Misfit?> {
  parts_in(night, outcome(night)).map(it => it.misfit)
}

test "a line is as far off once it's accepted as it was before, since it can't judge itself" (
  decision: Decision,
) {
  var night = ball([blink("Long", -14, -6000, 8000)])
  accept_all(edit night)
  night.decide(6, decision)
  misfit = misfits_in(night)[5] else panic("the other five should measure it")
  expect misfit.excess.is_near(140.0 - 96.0, 1e-6)

  // It vanished 6 s early and its middle is 7 s after that, on a clock that goes round in a day.
  vanished = (decision.known_correction() - 6000 + 43_200_000).floor_mod(86_400_000) - 43_200_000
  expect misfit.lateness.is_near(F64(vanished) / 1000.0 + 7.0, 1e-6)
}

test "a line that there's no outline without has nothing to be measured against" {
  night = bare_ball([blink("Flo", 14, -4800, 4800), miss("Gus", 60)])
  expect misfits_in(night).map(it => it is not none) == [false, false, false, true, false]
}

test "a line that spoils the outcome's outline is measured, and a waiting or rejected one isn't" {
  var night = bare_ball([blink("Long", 70, -10_000, 10_000), blink("Flo", 14, -4800, 4800)])
  expect misfits_in(night)[3]?.excess == 200.0
  night.decide(4, each(Decision.accepted(0), Decision.offset))
  night.decide(5, each(Decision.waiting, Decision.rejected))
  expect outcome(night).fitting is :lacking(:no_ellipse)
  expect misfits_in(night).map(it => it?.excess) == [none, none, none, 200.0, none]
}

test "each line is as far off as the plain model finds, from the other accepted lines" {
  var counted = 0, left_out = 0, beyond = 0, unmeasured = 0, spoilers = 0
  for seed in 0..300 {
    night = invented_night(seed)
    accepted = night.reports.filter(it => it.decision is :accepted(_) | :offset)
    cuts = accepted.filter_map(it => plain.cut_of(it, night.speed))
    has_outline = plain.shape_of(cuts) is not none
    for part in parts_in(night, outcome(night)) {
      rest = cuts.filter(it => it.id != part.report.id)
      others = plain.shape_of(rest)
      (some(cut), some(shape)) = (plain.cut_of(part.report, night.speed), others) else {
        expect part.misfit is none
        unmeasured += 1
        continue
      }

      misfit = part.misfit else panic("it should be measured")
      late_km = cut.middle - shape.middles.at(cut.y)
      expect misfit.excess.is_near(cut.length - shape.length_at(cut.y), 0.001)
      expect misfit.lateness.is_near(late_km * 1000.0 / F64(night.speed), 0.0005)
      if accepted.has(part.report) { counted += 1 } else { left_out += 1 }
      if shape.length_at(cut.y) == 0.0 { beyond += 1 }
      if not has_outline { spoilers += 1 }
    }
  }

  expect counted >= 100
    and left_out >= 100
    and beyond >= 10
    and unmeasured >= 100
    and spoilers >= 10
}

test "once nothing is waiting, each line is exactly as far off as its review finds" {
  var compared = 0
  for seed in 0..300 {
    var night = invented_night(seed)
    for id in night.reports.filter(it => it.decision == :waiting).map(it => it.id) {
      night.decide(id, :accepted(0))
    }

    for part in parts_in(night, outcome(night)) {
      if review(night, part.report).finding is :line(it) {
        expect part.misfit == Misfit { excess: it.excess.size, lateness: it.lateness.size }
        compared += 1
      } else {
        expect part.misfit is none
      }
    }
  }

  expect compared >= 1000
}
