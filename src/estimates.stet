// The difference and ratio estimates of a run's total error. See Cochran's Sampling Techniques,
// sections 5.3 and 6.11.
import math
import ./distributions { Tail }
import ./strata { Check, Measure, Stratum }

// The bounds are `margin` either side of `value`, in cents. If the sample shows no variation, the
// formula's margin is zero, which would claim a certainty that no sample gives. It's none instead.
pub data Estimate { value: F64, margin: F64? }

// Projects each band's mean error over all its invoices.
pub fn difference(strata: [Stratum], measure: Measure, tail: Tail) -> Estimate {
  require strata.all(stratum => stratum.checks.size == stratum.drawn)

  Estimate {
    value: project(strata, check => F64(check.error(measure))),
    margin: margin(strata, tail, check => F64(check.error(measure))),
  }
}

// Applies the sample's error per unit billed to the amount that's known to have been billed. Bands
// that were drawn in full are added as they are. Returns none if the others have nothing billed in
// the sample.
pub fn ratio(strata: [Stratum], measure: Measure, tail: Tail) -> Estimate? {
  require strata.all(stratum => stratum.checks.size == stratum.drawn)

  full = strata.filter(stratum => stratum.is_drawn_in_full())
  partial = strata.filter(stratum => not stratum.is_drawn_in_full())
  projected_billing = project(partial, billed)
  if projected_billing == 0 { return none }
  rate = project(partial, check => F64(check.error(measure))) / projected_billing
  known_billing = math.sum_of(partial, stratum => F64(stratum.band.total.units))
  Estimate {
    value: project(full, check => F64(check.error(measure))) + rate * known_billing,
    margin: margin(partial, tail, check => F64(check.error(measure)) - rate * billed(check)),
  }
}

// Estimates how many of the run's invoices have this kind of error.
pub fn invoices_in_error(strata: [Stratum], measure: Measure) -> F64 {
  require strata.all(stratum => stratum.checks.size == stratum.drawn)

  project(strata, check => if check.error(measure) == 0 { 0.0 } else { 1.0 })
}

fn billed(check: Check) -> F64 { F64(check.invoice.magnitude().units) }

fn project(strata: [Stratum], value: fn(Check) -> F64) -> F64 {
  math.sum_of(strata, stratum => stratum.weight() * math.sum_of(stratum.checks, value))
}

fn margin(strata: [Stratum], tail: Tail, value: fn(Check) -> F64) -> F64? {
  var variance = 0.0, degrees = 0
  for stratum in strata {
    if stratum.is_drawn_in_full() { continue }
    unseen = stratum.band.count - stratum.drawn
    variance += stratum.weight() * F64(unseen) * sample_variance(stratum.checks.map(value))
    degrees += stratum.drawn - 1
  }

  // A standard error below half a cent is only the noise of rounding.
  if variance < 0.25 { return none }
  distributions.student_point(degrees, tail) * variance.sqrt()
}

fn sample_variance(values: [F64]) -> F64 {
  require values.size >= 2

  mean = math.sum(values) / F64(values.size)
  math.sum_of(values, value => (value - mean).powi(2)) / F64(values.size - 1)
}
