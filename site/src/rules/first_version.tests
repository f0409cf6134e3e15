import ./ball { miss }
import ./occultation { Occultation }

fn saved_with_copies(decisions: [Decision]) -> Text {
  var reports = List<Report>()
  for at, decision in decisions {
    reports.push(Report { id: at + 1, seen: miss("Ann", 60), decision })
  }

  reports.push(Report { id: 7, seen: miss("Bo", 0) })
  json.encode(OccultationV1 { name: "Old", speed: 5000, reports, next_id: 9 })
}

fn kept_of(decisions: [Decision]) -> List<(Int, Decision)> {
  json.decode_saved<Occultation>(saved_with_copies(decisions)).reports
    .map(it => (it.id, it.decision))
}

test "a night that was saved with copies opens with one of each, and loses no acceptance" {
  expect kept_of([:rejected]) == [(1, :rejected), (7, :waiting)]
  expect kept_of([:waiting, :waiting]) == [(1, :waiting), (7, :waiting)]
  expect kept_of([:rejected, :waiting]) == [(2, :waiting), (7, :waiting)]
  expect kept_of([:waiting, :offset, :rejected]) == [(2, :offset), (7, :waiting)]
  expect kept_of([:offset, :accepted(5), :accepted(0)]) == [(2, :accepted(5)), (7, :waiting)]

  var night = json.decode_saved<Occultation>(saved_with_copies([]))
  expect (night.name, night.speed) == ("Old", 5000) and night.add(miss("Cy", 0)) == 9
}
