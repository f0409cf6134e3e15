import json
import unicode
import ./ball { ball, blink, miss }
import ./report { Sighting }

fn three_misses() -> Occultation {
  var night = Occultation("Test", 5000)
  for observer in ["Ann", "Bo", "Cy"] {
    night.add(Observation { observer, track: 0, sighting: :miss })
  }

  night
}

test "reports take turns, and a skipped one comes round again" {
  var night = three_misses()
  night.decide(2, :rejected)
  expect night.next_waiting(1) == 3
  night.decide(3, :accepted(0))
  expect night.next_waiting(3) == 1
  night.decide(1, :accepted(0))
  expect night.next_waiting(1) is none
}

test "a new name keeps a decision, and a new measurement reopens it" {
  var night = three_misses()
  night.decide(1, :accepted(0))
  night.amend(1, Observation { observer: "Anne", track: 0, sighting: :miss })
  expect night.reports[0].decision == :accepted(0)
  night.amend(1, Observation { observer: "Anne", track: 1, sighting: :miss })
  expect night.reports[0].decision == :waiting
}

test "a removed report's id is never used again" {
  var night = three_misses()
  night.remove(3)
  night.add(Observation { observer: "Di", track: 0, sighting: :miss })
  expect night.reports.map(it => it.id) == [1, 2, 4]
}

// This is report 2 of the ball.
const bo = blink("Bo", 30, -4000, 4000)

test "a copy is refused, however the rest of the report is filled in" {
  again = each(
    bo,
    blink("Bo", 30, -4000, 4000, margin: 100),
    bo.moved_to(bo.track, 7_230_500),
    Observation { ..bo, observer: "BO" },
    Observation { ..bo, remarks: "Sent again" },
    miss("ZOË", 60),
  )
  before = ball([miss("Zoë", 60)])
  var night = copy before
  expect night.add(again) is none
  expect not night.amend(1, again)
  expect night == before
}

// Each of these leaves a name looking as it did, on a page, apart from its capitals.
type Respelling =
  | doubled_space
  | no_break_space
  | line_break
  | unseen_mark
  | split_accent
  | capitals

fn respelled(respellings: [Respelling]) -> Text {
  var name = "Zo\u{eb} van Dam"
  for respelling in Respelling.all.filter(it => respellings.has(it)) {
    name = match respelling {
      :doubled_space => name.replace(" ", "  ")
      :no_break_space => name.replace("n ", "n\u{a0}")
      :line_break => name.replace(" v", "\nv")
      :unseen_mark => "\u{200e}{name.replace("o", "o\u{200b}")}"
      :split_accent => unicode.nfd(name)
      :capitals => unicode.upper(name)
    }
  }

  name
}

test "a report matches however its observer's name was typed, either time" (
  first: List<Respelling>,
  second: List<Respelling>,
  sighting: Sighting,
) {
  seen = Observation { observer: respelled(first), track: 7000, sighting }

  // A miss has no times to agree in, so it's the name that decides.
  again = Observation { ..seen, observer: respelled(second), sighting: each(sighting, :miss) }
  var night = ball([seen])
  expect night.add(again) is none and not night.amend(1, again)
  expect night.add(miss("Zo\u{eb} Vandam", 7)) == 7
}

test "a report with another observer, track or time still matches" {
  mended = each(
    blink("Bob", 30, -4000, 4000),
    blink("Bo", 30.001, -4000, 4000),
    blink("Bo", 30, -3999, 4001),
    blink("Bo", 30, -4000, 4001),
    miss("Bo", 30),
  )
  var night = ball()
  expect night.add(mended) is none and not night.amend(1, mended) and night == ball()
  expect night.match_of(mended)?.id == 2 and not night.has_details_of(mended)
}

test "a report that's changed in two of those is a new one" {
  other = each(
    blink("Bob", 31, -4000, 4000),
    blink("Bob", 30, -3999, 4001),
    blink("Bo", 31, -4000, 4001),
    miss("Bob", 30),
    miss("Bo", 31),
  )
  var (added, amended) = (ball(), ball())
  expect added.add(other) == 6
  expect amended.amend(1, other) and amended.reports[0].seen == other
}

test "a report doesn't match itself, so its timing error can be mended" {
  var night = ball()
  mended = blink("Bo", 30, -4000, 4000, margin: 100)
  expect night.amend(2, mended) and night.reports[1].seen == mended
}

test "a night that's been given a copy by hand is refused" {
  text = json.encode(ball([miss("Flo", 60), miss("Gus", 60)]))
  expect json.try_decode<Occultation>(text) is not none
  expect json.try_decode<Occultation>(text.replace("Gus", "Flo")) is none
}
