// The points of the probability distributions that confidence bounds need.
import math { pi }

// The chance that one bound is on the wrong side of the truth.
pub type Tail = F64 where 0.0 < it < 0.5

// Returns the value that a standard normal variable exceeds with chance `tail`.
fn normal_point(tail: Tail) -> F64 { bisect(0.0, 40.0, z => (z / 2.0.sqrt()).erfc() / 2 > tail) }

// Returns the value that Student's t exceeds with chance `tail`.
pub fn student_point(degrees: Int, tail: Tail) -> F64 {
  require degrees >= 1

  angle = bisect(0.0, pi / 2, angle => student_within(degrees, angle) < 1 - 2 * tail)
  F64(degrees).sqrt() * angle.tan()
}

// Returns the chance that |t| is below sqrt(degrees) * tan(angle). See Abramowitz and Stegun, 26.7.
fn student_within(degrees: Int, angle: F64) -> F64 {
  is_odd = degrees % 2 == 1
  cosine = angle.cos()
  var sum = 0.0, term = if is_odd { cosine } else { 1.0 }
  for power in degrees % 2..degrees - 1 by 2 {
    sum += term
    term *= cosine * cosine * F64(power + 1) / F64(power + 2)
  }

  if is_odd { (angle + angle.sin() * sum) * 2 / pi } else { angle.sin() * sum }
}

// Returns Garwood's exact lower limit on the mean of a Poisson count, of which `count` were seen.
pub fn poisson_lower(count: F64, tail: Tail) -> F64 {
  if count == 0 { 0.0 } else { gamma_point(count, tail, -normal_point(tail)) }
}

// Returns the matching upper limit, which is above zero even if the count is zero.
pub fn poisson_upper(count: F64, tail: Tail) -> F64 {
  gamma_point(count + 1, 1 - tail, normal_point(tail))
}

// Returns the value that a gamma variable is below with the given chance. `z` is the same point of
// the normal distribution.
fn gamma_point(shape: F64, chance: F64, z: F64) -> F64 {
  // From here on, Wilson and Hilferty's formula is good to about four digits, and far quicker.
  if shape > 200 {
    return shape * (1 - 1 / (9 * shape) + z / (3 * shape.sqrt())).powi(3)
  }

  bisect(0.0, shape + 10 * shape.sqrt() + 50, x => gamma_below(shape, x) < chance)
}

// The regularized incomplete gamma function, by its power series.
fn gamma_below(shape: F64, x: F64) -> F64 {
  var sum = 1.0, term = 1.0, divisor = shape
  while term > sum * F64.epsilon() {
    divisor += 1
    term *= x / divisor
    sum += term
  }

  sum * (shape * x.ln() - x - (shape + 1).ln_gamma()).exp()
}

// Returns the point from `low` to `high` where `is_too_low` stops being true.
fn bisect(take low: F64, take high: F64, is_too_low: fn(F64) -> Bool) -> F64 {
  for _ in 0..60 {
    middle = (low + high) / 2
    if is_too_low(middle) { low = middle } else { high = middle }
  }

  high
}
