import ./ball { accept_all, ball, blink, miss }
import ./invented { invented_night }
import ./plain

fn roles_in(night: Occultation) -> List<Role> { parts_in(night, outcome(night)).map(it => it.role) }

test "there's no outline until a third line is accepted, and then it needs all three" {
  var night = ball([miss("Flo", 60)])
  for id in [1, 2, 6] { night.decide(id, :accepted(0)) }
  expect outcome(night).outline() is none
  expect roles_in(night)[0] == :no_outline_yet

  night.decide(3, :offset)
  night.decide(4, :rejected)
  expect outcome(night).outline()?.north == 50_000
  expect roles_in(night) == [:essential, :essential, :essential, :rejected, :waiting, :bounds(10.0)]
}

test "only the nearest accepted miss on each side bounds the outline" {
  var night = ball([miss("A", 70), miss("B", 55), miss("C", -80), miss("D", -45), miss("E", -60)])
  accept_all(edit night)
  night.decide(10, :rejected)
  expect roles_in(night)[5..]
    == [:farther_out(20.0), :bounds(5.0), :bounds(30.0), :crossed(5.0), :rejected]
}

test "lines that agree exactly can each be spared" {
  var night = ball()
  accept_all(edit night)
  expect roles_in(night).all(role => role is :supporting(effect) and effect.edge_shift < 1e-6)
}

test "the outcome leans on a line that stretches it, and without that it's the ball again" {
  var night = ball([blink("Long", 14, -7000, 7000)])
  accept_all(edit night)
  stretched = outcome(night).outline() else panic("there should be an outline")
  :leaned_on(effect) = roles_in(night)[5] else panic("it should matter")
  expect effect.diameter_change.is_near(100.0 - stretched.diameter(), 1e-6)
}

test "two outlines are as far apart as their edges get" {
  round = Outline { south: -50_000, north: 50_000, center_x: 0.0, half_width: 50.0, lean: 0.0 }
  moved = Outline { ..round, south: -46_000, north: 54_000, center_x: -3.0 }
  expect round.distance_to(moved).is_near(5.0, 0.001)
  expect round.distance_to(Outline { ..round, half_width: 57.0 }).is_near(7.0, 0.001)

  // A lean of 1.5 doubles a circle's long axis.
  expect round.distance_to(Outline { ..round, lean: 1.5 }).is_near(50.0, 0.02)
}

test "the times of a report whose clock was offset can't move the outcome" (error: i16) {
  var (right, wrong) = (
    ball([blink("Flo", -30, -4500, 4500)]),
    ball([blink("Flo", -30, Int(error) - 4500, Int(error) + 4500)]),
  )
  accept_all(edit right)
  accept_all(edit wrong)
  right.decide(6, :offset)
  wrong.decide(6, :offset)
  expect outcome(right).outline() is not none
  expect outcome(right).outline() == outcome(wrong).outline()
}

test "the outcomes of 300 invented nights agree with the plain model" {
  var outlines = 0, flags = 0
  for seed in 0..300 {
    night = invented_night(seed)
    accepted = night.reports.filter(it => it.decision is :accepted(_) | :offset)
    real = outcome(night)
    shape = plain.shape_of(accepted.filter_map(it => plain.cut_of(it, night.speed))) else {
      expect real.outline() is none
      continue
    }

    outline = real.outline() else panic("night {seed} should have an outline")
    (long, short) = shape.axes()
    expect outline.long_axis().is_near(long, 0.001) and outline.short_axis().is_near(short, 0.001)
    expect outline.center_x.is_near(shape.middles.at((shape.south + shape.north) / 2.0), 0.005)
    expect (F64(outline.south) / 1000.0, F64(outline.north) / 1000.0) == (shape.south, shape.north)
    crossed = accepted.filter(
      it => it.seen.sighting == :miss and shape.length_at(F64(it.seen.track) / 1000.0) > 0.0
    )
    expect real.crossed == crossed
    outlines += 1
    flags += crossed.size
  }

  expect outlines >= 100 and flags >= 10
}

test "each line's part is what the plain model finds without it" {
  var essential = 0, leaned_on = 0, supporting = 0
  for seed in 0..300 {
    night = invented_night(seed)
    accepted = night.reports.filter(it => it.decision is :accepted(_) | :offset)
    cuts = accepted.filter_map(it => plain.cut_of(it, night.speed))
    shape = plain.shape_of(cuts) else continue
    for part in parts_in(night, outcome(night)) {
      if not cuts.any(it => it.id == part.report.id) { continue }
      without = plain.shape_of(cuts.filter(it => it.id != part.report.id)) else {
        expect part.role == :essential
        essential += 1
        continue
      }

      :leaned_on(effect) | :supporting(effect) = part.role else panic("it should have an effect")
      expect effect.diameter_change.is_near(without.diameter() - shape.diameter(), 0.002)
      expect effect.edge_shift
        >= max((without.north - shape.north).abs(), (without.south - shape.south).abs()) - 1e-6
      expect (part.role is :leaned_on(_)) == (effect.edge_shift > shape.diameter() / 40.0)
      if part.role is :leaned_on(_) { leaned_on += 1 } else { supporting += 1 }
    }
  }

  expect essential >= 20 and leaned_on >= 20 and supporting >= 20
}

test "a nearer miss that's still waiting doesn't bound the outline" {
  var night = ball([miss("Far", 70), miss("Near", 55)])
  accept_all(edit night)
  night.decide(7, :waiting)
  expect roles_in(night)[5..] == [:bounds(20.0), :waiting]
}
