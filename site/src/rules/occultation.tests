fn three_misses() -> Occultation {
  var night = Occultation("Test", 5000)
  for observer in ["Ann", "Bo", "Cy"] {
    night.add(Observation { observer, track: 0, sighting: :miss })
  }

  night
}

test "reports take turns, and a skipped one comes round again" {
  var night = three_misses()
  night.decide(2, :rejected)
  expect night.next_waiting(1) == 3
  night.decide(3, :accepted(0))
  expect night.next_waiting(3) == 1
  night.decide(1, :accepted(0))
  expect night.next_waiting(1) is none
}

test "a new name keeps a decision, and a new measurement reopens it" {
  var night = three_misses()
  night.decide(1, :accepted(0))
  night.amend(1, Observation { observer: "Anne", track: 0, sighting: :miss })
  expect night.reports[0].decision == :accepted(0)
  night.amend(1, Observation { observer: "Anne", track: 1, sighting: :miss })
  expect night.reports[0].decision == :waiting
}

test "a removed report's id is never used again" {
  var night = three_misses()
  night.remove(3)
  night.add(Observation { observer: "Di", track: 0, sighting: :miss })
  expect night.reports.map(it => it.id) == [1, 2, 4]
}
