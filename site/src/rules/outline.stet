// An ellipse, described as the observers' tracks meet it.
import ./chord { km }

// Kilometers along the track, and north of the predicted center line.
pub data Point { x: F64, y: F64 }

// `south` and `north` are the tracks that just touch it, in whole meters, so whether it crosses a
// track is never a matter of rounding. Its widest line is halfway between them, centered on
// `center_x`, and each line's middle moves by `lean` km for each km to the north.
pub data Outline { south: Int, north: Int, center_x: F64, half_width: F64, lean: F64 }
  where south < north

pub fn Outline.crosses(self, track: Int) -> Bool { @south <= track <= @north }

// How many kilometers a track is inside the nearer edge. It's negative for one that passes outside.
pub fn Outline.depth_of(self, track: Int) -> F64 { km(min(@north - track, track - @south)) }

pub fn Outline.center(self) -> Point { Point { x: @center_x, y: km(@south + @north) / 2.0 } }

pub fn Outline.half_height(self) -> F64 { km(@north - @south) / 2.0 }

// How far it reaches along the track, on each side of its center.
pub fn Outline.reach(self) -> F64 { @half_width.hypot(@lean * @half_height()) }

// Where the middle of a line on this track belongs. That carries on beyond the outline's edges.
pub fn Outline.middle_at(self, track: Int) -> F64 { @center_x + @lean * (km(track) - @center().y) }

// The length of the line that an observer on this track should have seen, which is 0 for a miss.
pub fn Outline.length_at(self, track: Int) -> F64 {
  if not @crosses(track) { return 0.0 }
  2.0 * @half_width * (km(@north - track) * km(track - @south)).sqrt() / @half_height()
}

// The diameter of a circle that has the same area.
pub fn Outline.diameter(self) -> F64 { 2.0 * (@half_width * @half_height()).sqrt() }

pub fn Outline.long_axis(self) -> F64 {
  shear = @lean * @half_height()
  shear.hypot(@half_width + @half_height()) + shear.hypot(@half_width - @half_height())
}

pub fn Outline.short_axis(self) -> F64 { @diameter().powi(2) / @long_axis() }

// The angle from the track to the long axis, in degrees from -90 to 90. It's positive if the end
// that's timed later is to the north.
pub fn Outline.tilt(self) -> F64 {
  height_squared = @half_height().powi(2)
  (2.0 * @lean * height_squared).atan2(@reach().powi(2) - height_squared).to_degrees() / 2.0
}

// The farthest that either outline's edge is from the other's, looked for at every other degree.
pub fn Outline.distance_to(self, other: Outline) -> F64 {
  var farthest = 0.0
  for degrees in 0..360 by 2 {
    angle = F64(degrees).to_radians()
    farthest = max(farthest, (@extent_toward(angle) - other.extent_toward(angle)).abs())
  }

  farthest
}

// How far from the origin it reaches in one direction.
fn Outline.extent_toward(self, angle: F64) -> F64 {
  (x, y) = (angle.cos(), angle.sin())
  x * @center_x + y * @center().y + (x * @half_width).hypot((x * @lean + y) * @half_height())
}
