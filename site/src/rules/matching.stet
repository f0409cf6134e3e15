// Whether two reports are one. There's a narrow test and a wide one:
//
// - Copies have one observer, one place and the same times. No night can hold a report's copy.
// - Reports match if they agree in any two of those three, as a report does that's sent again with
//   something mended. A new or edited report is refused if it matches another. A saved night isn't
//   held to this, so that an older one opens with nothing dropped.
import unicode
import ./report { ClockTime, Interval, Observation, Sighting, is_moved }
import ./site { are_one_site }

// Misses can be copies too. The predicted time, the timing error and the remarks may differ, since
// they aren't what the observer saw.
pub fn are_copies(a: Observation, b: Observation) -> Bool {
  // An exact copy is always one, and what differs in its place or its times never is.
  claim if b == Observation { ..a, remarks: b.remarks } { result }

  claim if result {
    are_in_one_place(a, b) and match (a.sighting, b.sighting) {
      (:blink(first), :blink(second)) =>
        first.vanished == second.vanished and first.duration == second.duration
      (first, second) => first == second
    }
  }

  have_same_place(a, b)
    and times_of(a.sighting) == times_of(b.sighting)
    and unicode.equals_no_case(a.observer, b.observer)
}

pub fn are_matching(a: Observation, b: Observation) -> Bool {
  claim result == agree_in_two_of_three(a, b)
  claim if are_copies(a, b) { result }

  // Names are slow to compare, so that's left until it would settle the matter.
  in_place = have_same_place(a, b)
  in_times = a.sighting is :blink(_) and times_of(a.sighting) == times_of(b.sighting)
  (in_place and in_times) or ((in_place or in_times) and have_same_observer(a, b))
}

// The three are the observer, the place and the times. Misses have no times to agree in.
pub spec fn agree_in_two_of_three(a: Observation, b: Observation) -> Bool {
  in_times = a.sighting is :blink(first)
    and b.sighting is :blink(second)
    and first.vanished == second.vanished
    and first.duration == second.duration
  [have_same_observer(a, b), are_in_one_place(a, b), in_times].count(it => it) >= 2
}

// `again` is the blink `first` with only its name, its place or its timing changed, and any
// remarks.
pub spec fn is_mended_blink(first: Observation, again: Observation) -> Bool {
  resent = Observation { ..first, remarks: again.remarks }
  first.sighting != :miss
    and (again == Observation { ..resent, observer: again.observer }
      or again == Observation { ..resent, sighting: again.sighting }
      or is_moved(resent, Observation { ..again, site: resent.site }))
}

pub fn have_same_observer(a: Observation, b: Observation) -> Bool {
  unicode.equals_no_case(a.observer, b.observer) or observer_key(a) == observer_key(b)
}

// It's the same for names that differ only in their capitals, or in what a page doesn't show.
pub fn observer_key(seen: Observation) -> Text {
  visible = unicode.split_where(seen.observer, unicode.is_default_ignorable).join("")
  unicode.name_key(unicode.words(visible).join(" "))
}

// Whether nothing differs but the observer and the remarks.
pub fn have_same_measurements(a: Observation, b: Observation) -> Bool {
  a.track == b.track and a.site == b.site and a.sighting == b.sighting
}

// A site's track plays no part, so a new prediction can't make two reports match.
fn have_same_place(a: Observation, b: Observation) -> Bool {
  claim result == are_in_one_place(a, b)

  own = a.site else return b.site is none and a.track == b.track
  b.site is some(theirs) and own.agrees_with(theirs)
}

// A site stands in for the track, and never agrees with a typed one.
spec fn are_in_one_place(a: Observation, b: Observation) -> Bool {
  match (a.site, b.site) {
    (some(first), some(second)) => are_one_site(first, second)
    (none, none) => a.track == b.track
    else => false
  }
}

fn times_of(sighting: Sighting) -> (ClockTime, Interval)? {
  if sighting is :blink(timing) { (timing.vanished, timing.duration) } else { none }
}
