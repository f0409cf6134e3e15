import ../rules/ball { accept_all }
import ../rules/outcome { outcome }
import ../rules/prediction { position_angle }
import ../rules/review { review }

test "Halloran's three planted faults are found before anything is decided, and no others" {
  night = halloran()
  verdicts = night.reports.map(it => (it.id, review(night, it).verdict()))
  expect verdicts.filter(it => it.1 is not :agrees | :clear)
    == [(1, :clock_off), (5, :too_short), (8, :crossed)]
}

test "once they're dealt with, Halloran is the ellipse that its lines were cut from" {
  var night = halloran()
  accept_all(edit night)
  night.decide(1, :offset)
  for id in [5, 8] { night.decide(id, :rejected) }
  outline = outcome(night).outline() else panic("there should be an outline")
  expect outline.long_axis().is_near(148.0, 3.0) and outline.short_axis().is_near(102.0, 3.0)
  expect outline.tilt().is_near(28.0, 2.0)
}

test "Vesper's outline runs over its miss" {
  var night = vesper()
  accept_all(edit night)
  expect outcome(night).crossed.map(it => it.id) == [5]
}

test "Meseta's reports all agree, and give the ellipse that they were cut from" {
  var night = meseta()
  expect night.reports.all(it => it.seen.site is not none) and night.reports.size == 8
  expect night.reports.all(it => review(night, it).verdict() is :agrees | :clear)
  accept_all(edit night)
  outline = outcome(night).outline() else panic("there should be an outline")
  expect outline.long_axis().is_near(64.0, 1.5) and outline.short_axis().is_near(40.0, 1.5)
  expect night.prediction is some(it) and position_angle(it, outline.tilt()).is_near(115.0, 2.0)
}
