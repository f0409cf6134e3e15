// Places on the Earth. Angles are whole millionths of a second of arc, so that decimal degrees and
// degrees, minutes and seconds are both kept exactly.

pub const arcsecond = 1_000_000
pub const degree = 3600 * arcsecond

// North is positive. A star's declination is one of these too.
pub type Latitude = Int where -90 * degree <= it <= 90 * degree

// East is positive.
pub type Longitude = Int where -180 * degree <= it <= 180 * degree

// Millimeters above sea level.
pub type Height = Int where -500_000 <= it <= 9_000_000

pub data Site { latitude: Latitude, longitude: Longitude, height: Height }

// Whether the two are one place, whatever their heights.
pub fn Site.agrees_with(self, other: Site) -> Bool {
  claim result == are_one_site(self, other)

  to_millionths(@latitude) == to_millionths(other.latitude)
    and (to_millionths(@longitude) - to_millionths(other.longitude)) % 360_000_000 == 0
}

// A half is rounded away from zero.
fn to_millionths(angle: Longitude) -> Int {
  claim result == nearest_millionth(angle)

  (angle + (if angle < 0 { -1800 } else { 1800 })) / 3600
}

// Their latitudes and longitudes agree, rounded to a millionth of a degree. 180° E is 180° W.
pub spec fn are_one_site(a: Site, b: Site) -> Bool {
  (east_a, east_b) = (nearest_millionth(a.longitude), nearest_millionth(b.longitude))
  nearest_millionth(a.latitude) == nearest_millionth(b.latitude)
    and (east_a == east_b or (east_a.abs() == 180_000_000 and east_b.abs() == 180_000_000))
}

spec fn nearest_millionth(angle: Int) -> Int {
  size = (angle.abs() * 1_000_000 + degree / 2) / degree
  if angle < 0 { -size } else { size }
}
