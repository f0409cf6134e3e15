// The outcome in words: its size and shape, and which reports it depends on.
import ../rules/fit { Fit }
import ../rules/occultation { Occultation }
import ../rules/outcome { Part, Role, leaning_percent }
import ../rules/outline { Outline }
import ../rules/prediction { Prediction, position_angle }
import ../rules/solution { Solution }
import ./names { Names }
import ./units
import ./wording { listed }

pub data Measure { key name: Text, value: Text, error: Text }

// An error is never rounded down to nothing, which would make its measure look exact.
pub fn measures(found: Fit, prediction: Prediction?) -> List<Measure> {
  tilt = tilt_measure(found)
  var all: List<Measure> = [
    length_measure("Mean diameter", found, it => it.diameter()),
    length_measure("Long axis", found, it => it.long_axis()),
    length_measure("Short axis", found, it => it.short_axis()),
    tilt,
  ]

  if prediction is some(it) {
    all.push(Measure { name: "Position angle", value: bearing(found, it), error: tilt.error })
  }

  all
}

fn length_measure(name: Str, found: Fit, length: fn(Outline) -> F64) -> Measure {
  error = found.sigma_of(length).map(sigma => "± {units.distance(max(sigma, 0.01))}")
  Measure {
    name,
    value: units.distance(length(found.outline)),
    error: error else "(very uncertain)",
  }
}

fn tilt_measure(found: Fit) -> Measure {
  name = "Tilt to the track"
  if found.is_round() {
    return Measure { name, value: "None", error: "(it may be round)" }
  }

  tilt = found.outline.tilt()

  // Tilts of 89° and -89° are only 2° apart.
  sigma = found.sigma_of(it => (it.tilt() - tilt + 90.0).floor_mod(180.0))
  error = sigma.map(it => "± {max(it, 1.0).to_fixed(0)}°") else "(very uncertain)"
  Measure { name, value: "{tilt.round().to_int_clamped()}°".replace("-", "−"), error }
}

// An axis at 180° is the one at 0°.
fn bearing(found: Fit, prediction: Prediction) -> Text {
  if found.is_round() { return "None" }
  "{position_angle(prediction, found.outline.tilt()).round().to_int_clamped() % 180}°"
}

// A sentence for each part that some report plays.
pub fn dependence(parts: [Part]) -> List<Text> {
  [
    about(parts, it => it is :essential, who => "There’s no outline without each of these: {who}."),
    about(
      parts,
      it => it is :leaned_on(_),
      who => "Its edge moves by over {leaning_percent}% of its radius without any one of these: {who}.",
    ),
    about(
      parts,
      it => it is :supporting(_),
      who => "It uses these, but could spare any one: {who}.",
    ),
    about(parts, it => it is :bounds(_), who => "It stops short of {who}, who saw no blink."),
    about(parts, it => it is :rejected, who => "Rejected: {who}."),
    about(parts, it => it is :waiting, who => "Not counted until reviewed: {who}."),
  ].filter_map(it => it)
}

fn about(parts: [Part], plays: fn(Role) -> Bool, say: fn(Str) -> Text) -> Text? {
  names = Names(parts.map(it => it.report.seen))
  players = parts.filter(it => plays(it.role)).map(it => names.of(it.report.seen))
  if players.is_empty() { none } else { say(listed(players)) }
}

// A sentence for each line that has been slid or corrected.
pub fn clocks(night: Occultation, outcome: Solution) -> List<Text> {
  names = Names(night.reports.map(it => it.seen))
  night.reports.filter_map(report => {
    if outcome.slide_of(report, night.speed) is some(slide) {
      return some(
        "{names.of(report.seen)}’s clock was offset, so that line counts by its length alone. It fits if slid by {units.signed_seconds(slide.milliseconds)}."
      )
    }

    correction = report.decision.known_correction()
    if correction == 0 { return none }
    some("{names.of(report.seen)}’s times are corrected by {units.signed_seconds(correction)}.")
  })
}

// All of it as plain text, to paste into a message.
pub fn whole(night: Occultation, outcome: Solution, parts: [Part]) -> Text {
  size = match outcome.fitting {
    :fitted(found) =>
      measures(found, night.prediction).map(it => "{it.name}: {it.value} {it.error}")
    :lacking(shortfall) => ["No outline. {wording.need(shortfall)}"]
  }

  flags = wording.flags(outcome).map(flag => "FLAG: {flag}")
  ([night.name] + size + flags + dependence(parts) + clocks(night, outcome)).join("\n")
}
