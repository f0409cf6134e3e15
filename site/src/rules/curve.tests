fn samples_of(points: [(F64, F64)]) -> List<Sample> {
  points.map(((x, y)) => Sample { x, y, sigma: 1.0 })
}

fn fitted(samples: [Sample], form: Form) -> Curve {
  Curve.through(samples, form) else panic("there should be a curve")
}

test "a parabola passes through three points, however far they are from 0" {
  far = each(0.0, 13_000.0)
  curve = fitted(samples_of([(far - 1.0, 1.0), (far, 0.0), (far + 2.0, 4.0)]), :parabola)
  expect curve.best.at(far + 3.0).is_near(9.0, 1e-9)
}

test "a straight line and its errors match the textbook's formulas" {
  samples = samples_of([(-1.0, 0.0), (0.0, 6.0), (1.0, 6.0)])
  curve = fitted(samples, :straight)
  expect curve.best.at(2.0).is_near(10.0, 1e-9)

  // The residuals are -1, 2 and -1, and the variance at x is 1/3 + x²/2.
  expect curve.scatter.is_near(6.0.sqrt(), 1e-9)
  expect curve.sigma_at(2.0).is_near(14.0.sqrt(), 1e-9)

  // The outer two predict 3 for the middle one, and the difference has a variance of 1 + 1/2.
  expect surprises(samples, :straight) is some(found) and found[1].is_near(3.0 / 1.5.sqrt(), 1e-9)
}

test "a sample is tested however far it is from the rest, unless the curve can't do without it" {
  far = each(3.0, 30.0, 1000.0, 1e7)
  samples = samples_of([(far, 0.0), (-1.0, 0.0), (0.0, 6.0), (1.0, 6.0)])

  // The other three predict 4 + 3x, with a variance of 1/3 + x²/2.
  expected = (4.0 + 3.0 * far) / (4.0 / 3.0 + far * far / 2.0).sqrt()
  expect surprises(samples, :straight) is some(found) and found[0].is_near(expected, 1e-9)
  expect surprises(samples_of([(far, 9.0), (0.0, 0.0), (0.0, 1.0)]), :straight)?.first() == 0.0
}

test "a sample with half the error has four times the weight" {
  var samples = samples_of([(0.0, 0.0), (1.0, 0.0)])
  samples.push(Sample { x: 0.0, y: 5.0, sigma: 0.5 })
  expect fitted(samples, :straight).best.at(0.0).is_near(4.0, 1e-9)
}

test "repeated places don't settle a curve" {
  expect Curve.through([], :straight) is none
  expect Curve.through(samples_of([(1.0, 1.0), (1.0, 2.0), (3.0, 1.0)]), :parabola) is none
}
