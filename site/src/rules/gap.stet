// A difference from what was expected, and whether chance could explain it.

// A difference of more standard errors than this is taken to be real.
pub const tolerance = 3.0

// What was reported, less what was expected, with the standard error of that difference.
pub data Gap { size: F64, sigma: F64 }

pub fn Gap.in_sigmas(self) -> F64 { @size / @sigma }
pub fn Gap.is_real(self) -> Bool { @in_sigmas().abs() > tolerance }
