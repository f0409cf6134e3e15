// Places on the Earth. Angles are whole millionths of a second of arc, so that decimal degrees and
// degrees, minutes and seconds are both kept exactly.

pub const arcsecond = 1_000_000
pub const degree = 3600 * arcsecond

// North is positive. A star's declination is one of these too.
pub type Latitude = Int where -90 * degree <= it <= 90 * degree

// East is positive.
pub type Longitude = Int where -180 * degree <= it <= 180 * degree

// Millimeters above sea level.
pub type Height = Int where -500_000 <= it <= 9_000_000

pub data Site { latitude: Latitude, longitude: Longitude, height: Height }
