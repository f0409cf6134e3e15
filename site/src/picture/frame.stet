// Chooses the part of the shadow's plane that the picture shows.
import ../rules/chord { km }
import ../rules/line { Line }
import ../rules/outline { Outline, Point }

// These are in the picture's own pixels. The observers' names go in the gutter at the left.
pub const width = 840.0
pub const height = 680.0
pub const gutter = 130.0
const padding = 56.0

// `scale` is in pixels to the kilometer, and is the same both ways so that shapes are true.
pub data Frame { center: Point = Point { x: 0.0, y: 0.0 }, scale: F64 = 5.0 }

pub fn Frame.x(self, along: F64) -> F64 { (width + gutter) / 2.0 + (along - @center.x) * @scale }
pub fn Frame.y(self, north: F64) -> F64 { height / 2.0 - (north - @center.y) * @scale }

// Takes in the outline and whatever is near it. Something far away, such as a line whose clock is
// an hour wrong, is left outside so that it can't shrink the rest to a dot.
pub fn Frame.around(outline: Outline?, lines: [Line], tracks: [Int]) -> Frame {
  core = core_of(outline, lines, tracks) else return Frame {}
  limit = core.size() * if outline is none { 12.0 } else { 2.5 }
  extras = lines.map(bounds_of_line) + tracks.map(track => bounds_of_track(track, core.left))

  var bounds = core
  for extra in extras {
    if core.joined(extra).size() <= limit { bounds = bounds.joined(extra) }
  }

  across = (bounds.right - bounds.left) / (width - gutter - 2.0 * padding)
  down = (bounds.north - bounds.south) / (height - 2.0 * padding)
  Frame { center: bounds.center(), scale: 1.0 / max(across, down) }
}

// A round number of kilometers that makes a scale bar of at most 160 pixels.
pub fn Frame.bar_length(self) -> F64 {
  most = 160.0 / @scale
  power = 10.0.pow(most.log10().floor())
  power * ([5.0, 2.0].first_where(step => step * power <= most) else 1.0)
}

type Bounds { left: F64, right: F64, south: F64, north: F64 }

fn Bounds.size(self) -> F64 { max(@right - @left, @north - @south) }

fn Bounds.center(self) -> Point {
  Point { x: (@left + @right) / 2.0, y: (@south + @north) / 2.0 }
}

fn Bounds.joined(self, other: Bounds) -> Bounds {
  Bounds {
    left: min(@left, other.left),
    right: max(@right, other.right),
    south: min(@south, other.south),
    north: max(@north, other.north),
  }
}

// What has to be in view: the outline, or else the middle line, or else the misses.
fn core_of(outline: Outline?, lines: [Line], tracks: [Int]) -> Bounds? {
  if outline is some(it) {
    (left, right) = (it.center_x - it.reach(), it.center_x + it.reach())
    return Bounds { left, right, south: km(it.south), north: km(it.north) }
  }

  if lines.sorted_by(it => it.chord.start).get(lines.size / 2) is some(middle) {
    return bounds_of_line(middle)
  }

  Bounds { left: -50.0, right: 50.0, south: km(try tracks.min()), north: km(try tracks.max()) }
}

fn bounds_of_line(line: Line) -> Bounds {
  Bounds { ..bounds_of_track(line.track, line.chord.start_km()), right: line.chord.end_km() }
}

fn bounds_of_track(track: Int, x: F64) -> Bounds {
  Bounds { left: x, right: x, south: km(track), north: km(track) }
}

expect [1.0, 3.0, 4.0, 700.0].map(scale => Frame { scale }.bar_length()) == [100.0, 50.0, 20.0, 0.2]
