// What the page says about a report under review.
import ../rules/fit { Shortfall }
import ../rules/occultation { Occultation }
import ../rules/review { Comparison, Review, Verdict }
import ../rules/solution { Solution }
import ./names { Names }
import ./units { distance }

pub table headline(verdict: Verdict) -> Str {
  :untested     => "Nothing to judge it by"
  :agrees       => "Agrees with the others"
  :inconclusive => "The others are too loose to test it"
  :far_off      => "Far off, but too uncertain to call wrong"
  :clock_off    => "Plausible length, wrong time"
  :too_long     => "Too long for the outline"
  :too_short    => "Too short for the outline"
  :outside      => "A blink outside the outline"
  :clear        => "A miss that clears the outline"
  :grazed       => "A miss inside an uncertain edge"
  :crossed      => "A miss where a blink was due"
}

pub table advice(verdict: Verdict) -> Str {
  :untested               => "Decide it on the observer’s word, or wait for more reports."
  :agrees                 => "That’s within what timing errors and a bumpy edge allow."
  :inconclusive           => "They leave the outline so uncertain here that nearly any line would pass."
  :far_off                => "An end is out by over a fifth of their longest line, but the errors here are large enough to allow that."
  :clock_off              => "It’s out of place, as a wrong clock would leave it."
  :too_long or :too_short => "No clock correction can mend a length."
  :outside                => "It could be a cloud, a wrong position or a moon."
  :clear                  => "Once it’s accepted, any outline that reaches its track is flagged."
  :grazed                 => "The edge could be that far off. If you accept it, the outline is flagged."
  :crossed                => "It and the outline can’t both be right. If you accept it, the outline is flagged."
}

pub table need(shortfall: Shortfall) -> Str {
  :too_few_lines  => "An outline needs blinks on at least three different tracks."
  :too_few_clocks => "An outline needs trusted clocks on at least two different tracks."
  :no_ellipse     => "The lines don’t close into a believable ellipse."
}

pub fn finding(review: Review) -> Text {
  match review.finding {
    :nothing => "The other reports give no outline."
    :line(comparison) => line_finding(comparison)
    :miss(depth, true) => "Its track is {distance(depth.size)} inside the edge."
    :miss(depth, false) => "Its track passes {distance(-depth.size)} outside the edge."
  }
}

fn line_finding(it: Comparison) -> Text {
  expected = if it.expected_length > 0.0 { distance(it.expected_length) } else { "a miss" }
  "Its line is {distance(it.length)} long, where the others predict {expected}."
}

pub fn excess(km: F64) -> Text {
  if km.abs() < 0.005 { return "as predicted" }
  "{distance(km.abs())} {if km > 0.0 { "longer" } else { "shorter" }}"
}

pub fn lateness(seconds: F64) -> Text {
  ms = (seconds * 1000.0).round().to_int_clamped()
  if ms == 0 {
    "on time"
  } else {
    "{units.seconds(ms)} {if ms > 0 { "late" } else { "early" }}"
  }
}

// Says which reports the outline in a review was fitted to.
pub fn basis(review: Review, night: Occultation) -> Text {
  names = Names(night.reports.map(it => it.seen))
  observer = names.of(review.report.seen)
  var text = match review.others.fitting {
    :fitted(_) =>
      "The outline is fitted to {review.others.lines.size} other lines, leaving out {observer}."
    :lacking(shortfall) => "There’s no outline without {observer}. {need(shortfall)}"
  }

  strays = night.reports.filter_map(it => {
    if review.strays.by_length.has(it.id) { return some("{names.of(it.seen)}’s line") }
    if review.strays.by_clock.has(it.id) { some("{names.of(it.seen)}’s clock") } else { none }
  })

  if not strays.is_empty() {
    text += " Far from the rest, and set aside until reviewed: {listed(strays)}."
  }

  text
}

// There's one for each accepted miss that the outline crosses.
pub fn flags(solution: Solution) -> List<Text> {
  claim result.size == solution.crossed.size
  claim every at, report in solution.crossed { result[at].contains(report.seen.observer) }

  solution.crossed.map(
    it => "The outline crosses {it.seen.observer}’s accepted miss, at {units.place(it.seen.track)}."
  )
}

pub fn listed(names: [Text]) -> Text {
  if names.size < 2 { return names.join("") }
  "{names[..names.size - 1].join(", ")} and {names[names.size - 1]}"
}

expect listed(["Ann"]) == "Ann" and listed(["Ann", "Bo", "Cy"]) == "Ann, Bo and Cy"
