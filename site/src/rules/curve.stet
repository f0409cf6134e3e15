// Weighted least squares for a straight line or a parabola, with its uncertainty.

// Its powers are of the distance from `origin`, which keeps precision for samples far from 0.
pub data Quadratic { origin: F64, constant: F64 = 0.0, linear: F64 = 0.0, square: F64 = 0.0 }

pub fn Quadratic.at(self, x: F64) -> F64 {
  distance = x - @origin
  @constant + distance * (@linear + distance * @square)
}

// Both must have the same origin.
pub fn Quadratic.plus(self, other: Quadratic, times: F64) -> Quadratic {
  Quadratic {
    origin: @origin,
    constant: @constant + times * other.constant,
    linear: @linear + times * other.linear,
    square: @square + times * other.square,
  }
}

pub table Form | unknowns: Int {
  straight     | 2
  parabola     | 3
}

// `sigma` is the standard error of `y`.
pub data Sample { x: F64, y: F64, sigma: F64 }

// Each of `errors` is an independent way in which `best` may be off by one standard error, if the
// samples are as good as they say. `scatter` is how many times worse they really are, or else 1.
pub data Curve { best: Quadratic, errors: List<Quadratic>, scatter: F64 }

// Returns none if the samples have too few different values of x to settle the curve.
pub fn Curve.through(samples: [Sample], form: Form) -> Curve? {
  if Set.of(samples.map(it => it.x.bits())).size < form.unknowns { return none }
  origin = samples[0].x

  // Once the powers are orthonormal over the samples, each one's share is a plain sum.
  var errors = List<Quadratic>(), best = Quadratic { origin }
  for power in powers_of(form, origin) {
    term = orthonormal(power, errors, samples)
    best = best.plus(term, weighted_sum(samples, it => it.y * term.at(it.x)))
    errors.push(term)
  }

  spare = samples.size - form.unknowns
  misfit = weighted_sum(samples, it => (it.y - best.at(it.x)).powi(2))
  scatter = if spare > 0 { max(1.0, (misfit / F64(spare)).sqrt()) } else { 1.0 }
  Curve { best, errors, scatter }
}

fn powers_of(form: Form, origin: F64) -> List<Quadratic> {
  var powers: List<Quadratic> = [
    Quadratic { origin, constant: 1.0 },
    Quadratic { origin, linear: 1.0 },
  ]
  if form is :parabola { powers.push(Quadratic { origin, square: 1.0 }) }
  powers
}

// This is one step of the Gram-Schmidt process.
fn orthonormal(power: Quadratic, earlier: [Quadratic], samples: [Sample]) -> Quadratic {
  var term = power
  for other in earlier {
    term = term.plus(other, -weighted_sum(samples, it => term.at(it.x) * other.at(it.x)))
  }

  size = weighted_sum(samples, it => term.at(it.x).powi(2)).sqrt()
  Quadratic { origin: power.origin }.plus(term, 1.0 / size)
}

fn weighted_sum(samples: [Sample], value: fn(Sample) -> F64) -> F64 {
  samples.sum(it => value(it) / it.sigma.powi(2))
}

fn Curve.variance_at(self, x: F64) -> F64 { @errors.sum(it => it.at(x).powi(2)) }

// The standard error of the curve's value at x.
pub fn Curve.sigma_at(self, x: F64) -> F64 { @scatter * @variance_at(x).sqrt() }

// How many standard errors it is from a sample that isn't one of its own.
pub fn Curve.sigmas_from(self, sample: Sample) -> F64 {
  (sample.y - @best.at(sample.x)).abs() / sample.sigma.hypot(@sigma_at(sample.x))
}

// For each sample, how many standard errors it is from a curve through the rest, if those are as
// good as they say. It's none if the samples don't settle a curve.
pub fn surprises(samples: [Sample], form: Form) -> List<F64>? {
  curve = try Curve.through(samples, form)
  List.filled_by(samples.size, at => {
    sample = samples[at]
    unexplained = 1.0 - curve.variance_at(sample.x) / sample.sigma.powi(2)

    if unexplained > 1e-3 {
      return (sample.y - curve.best.at(sample.x)).abs() / (sample.sigma * unexplained.sqrt())
    }

    // The curve bends to meet a sample that's far from the rest, until only rounding is left of
    // their difference. So that one needs a curve of its own, and if there's none, nothing can test
    // it.
    rest = Curve.through(samples[..at] + samples[at + 1..], form) else return 0.0
    Curve { ..rest, scatter: 1.0 }.sigmas_from(sample)
  })
}

// The curves that are one standard error to either side of the best, in each independent way.
pub fn Curve.alternatives(self) -> List<Quadratic> {
  @errors.flat_map(error => [@scatter, -@scatter].map(times => @best.plus(error, times)))
}
