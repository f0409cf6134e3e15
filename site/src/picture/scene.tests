import ../rules/ball { accept_all, ball, blink, miss, night_of }
import ../rules/outcome { outcome }
import ../rules/report { Observation, hour }
import ../rules/review { review }

fn scene_for(night: Occultation, index: Int) -> Scene {
  Scene.of_review(night, review(night, night.reports[index]))
}

test "far reports get an arrow, and don't shrink the picture" {
  far = [blink("Hour", -14, 3_595_200, 3_604_800), miss("Oslo", 900), miss("Rome", -900)]
  scene = scene_for(ball(far), 0)
  expect scene.frame.scale.is_near(scene_for(ball(), 0).frame.scale, 1e-6)
  expect scene.traces[4..].map(it => it.arrow()) == ["", " →", " ↑", " ↓"]
}

test "of two names that would overlap, the one under review is shown" {
  night = ball([miss("Neighbor", 1)])
  expect scene_for(night, 5).traces.filter(it => not it.has_label).map(it => it.id) == [1]
  expect scene_for(night, 0).traces.filter(it => not it.has_label).map(it => it.id) == [6]
}

test "an offset line is slid onto the outline at its own length" {
  var night = ball([blink("Flo", -14, -2800, 6800)])
  accept_all(edit night)
  night.decide(6, :offset)
  scene = Scene.of_outcome(night, outcome(night))
  expect scene.traces[5].line == Span { from: scene.frame.x(-48.0), to: scene.frame.x(48.0) }
  expect scene.traces[5].as_reported == Span { from: scene.frame.x(-28.0), to: scene.frame.x(68.0) }
}

test "an offset line is slid onto an outline that's half a day from the prediction" {
  late = 12 * hour + 2000
  var night = night_of([
    blink("Ann", 0, late - 5000, late + 5000),
    blink("Bo", 30, late - 4000, late + 4000),
    blink("Cy", -40, late - 3000, late + 3000),
    blink("Flo", 48, late - 9400, late - 6600),
  ])

  accept_all(edit night)
  night.decide(4, :offset)
  scene = Scene.of_outcome(night, outcome(night))
  (some(line), some(oval)) = (scene.traces[3].line, scene.oval) else panic("both should be drawn")
  expect ((line.from + line.to) / 2.0).is_near(oval.x, 0.001)
}

test "a single report is in view" {
  var night = Occultation("One", 10_000)
  night.add(each(miss("Ann", 4000), blink("Ann", 4000, 9000, 9001)))
  expect scene_for(night, 0).traces.map(it => (it.y, it.arrow())) == [(height / 2.0, "")]
}

test "not even a faint outline crosses an accepted miss without a flag" {
  var night = ball([miss("Flo", 51)])
  for is_accepted in [false, true] {
    if is_accepted { night.decide(6, :accepted(0)) }
    outlines = possible_outlines(night, review(night, night.reports[0]).others)
    expect not outlines.is_empty() and outlines.any(it => it.north >= 51_000) != is_accepted
  }
}

test "two observers side by side can each be picked from their own side" {
  scene = scene_for(ball([miss("Flo", 30.001)]), 0)
  (bo, flo) = (scene.strip_of(scene.traces[1]), scene.strip_of(scene.traces[5]))
  expect flo.to == bo.from and (bo.to - flo.from).is_near(28.0, 0.1)
}
