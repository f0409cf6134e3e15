// What to call each of a night's reports in a sentence. One observer may have sent several.
import ../rules/matching { observer_key }
import ../rules/occultation { Occultation }
import ../rules/report { Observation, Report }
import ./angles
import ./units

// These are how many reports each observer has, in all and on each track.
pub type Names { in_all: Map<Text, Int> = Map(), by_track: Map<(Text, Int), Int> = Map() }

pub fn Names.new(reports: [Observation]) -> Names {
  var names = Names {}
  for seen in reports {
    observer = observer_key(seen)
    names.in_all.get_or_insert(observer, 0) += 1
    names.by_track.get_or_insert((observer, seen.track), 0) += 1
  }

  names
}

// The observer's name, with as much more as it takes to tell this report from their others.
pub fn Names.of(self, seen: Observation) -> Text {
  (name, observer) = (seen.observer, observer_key(seen))
  if @in_all.get(observer) == 1 { return name }
  place = units.place(seen.track)
  if @by_track.get((observer, seen.track)) == 1 { return "{name} ({place})" }

  // Two sites can be on one track, and so can a site and a typed track.
  site = seen.site.map(it => ", {angles.latitude(it.latitude)}, {angles.longitude(it.longitude)}")
    else ""
  :blink(timing) = seen.sighting else return "{name} ({place}{site}, miss)"
  "{name} ({place}{site}, {units.clock(timing.vanished)} to {units.clock(timing.returned())})"
}

// What some of a night's reports are called.
pub fn names_in(night: Occultation, chosen: [Report]) -> List<Text> {
  names = Names(night.reports.map(it => it.seen))
  chosen.map(it => names.of(it.seen))
}
