// The difference and ratio estimates of a run's total error. See Cochran's Sampling Techniques,
// sections 5.3 and 6.11.
import math
import ./distributions { Tail }
import ./plan { Percent }
import ./strata { Check, Direction, Stratum }
import ./weights { Weights }

// The bounds are `margin` either side of `value`, in cents. If the sample shows no variation, the
// formula's margin is zero, which would claim a certainty that no sample gives. It's none instead.
pub data Estimate { value: F64, margin: F64? }

// Projects each band's mean error over all its invoices. `error` gives a drawn invoice's, in cents.
pub fn difference(strata: [Stratum], tail: Tail, error: fn(Check) -> Int) -> Estimate {
  require strata.all(stratum => stratum.checks.size == stratum.drawn)

  Estimate {
    value: weighted_sum(strata, check => F64(error(check))),
    margin: margin(strata, tail, check => F64(error(check))),
  }
}

// Applies the sample's error per unit billed to the amount that's known to have been billed. Bands
// that were drawn in full are added as they are. Returns none if the others have nothing billed in
// the sample.
pub fn ratio(strata: [Stratum], tail: Tail, error: fn(Check) -> Int) -> Estimate? {
  require strata.all(stratum => stratum.checks.size == stratum.drawn)

  full = strata.filter(stratum => stratum.is_drawn_in_full())
  partial = strata.filter(stratum => not stratum.is_drawn_in_full())
  projected_billing = weighted_sum(partial, billed)
  if projected_billing == 0 { return none }
  rate = weighted_sum(partial, check => F64(error(check))) / projected_billing
  known_billing = math.sum_of(partial, stratum => F64(stratum.band.total.units))
  Estimate {
    value: weighted_sum(full, check => F64(error(check))) + rate * known_billing,
    margin: margin(partial, tail, check => F64(error(check)) - rate * billed(check)),
  }
}

// Estimates the share of the run's invoices that have this kind of error, rounded up. In floats, a
// rate that's exactly 7% could be rounded up to 7.01%.
pub fn error_rate(strata: [Stratum], direction: Direction) -> Percent {
  require strata.all(stratum => stratum.checks.size == stratum.drawn)

  wrong = strata.map(stratum => stratum.checks.count(check => check.error(direction) > 0))
  scaled = Weights(strata).total_rounded_up(wrong.map(count => i128(count) * 10_000))

  // Rounding up before a division by a whole number doesn't change what that rounds up to.
  run_size = strata.sum(stratum => stratum.band.count)
  Percent.units(Int(scaled.div_round(run_size, :up) else panic("the run isn't empty")))
}

fn billed(check: Check) -> F64 { F64(check.invoice.magnitude().units) }

fn weighted_sum(strata: [Stratum], value: fn(Check) -> F64) -> F64 {
  math.sum_of(strata, stratum => stratum.weight() * math.sum_of(stratum.checks, value))
}

fn margin(strata: [Stratum], tail: Tail, value: fn(Check) -> F64) -> F64? {
  var variance = 0.0, degrees = 0
  for stratum in strata {
    if stratum.is_drawn_in_full() { continue }
    unseen = stratum.band.count - stratum.drawn
    variance += stratum.weight() * F64(unseen) * sample_variance(stratum.checks.map(value))
    degrees += stratum.drawn - 1
  }

  // A standard error below half a cent is only the noise of rounding.
  if variance < 0.25 { return none }
  distributions.student_point(degrees, tail) * variance.sqrt()
}

fn sample_variance(values: [F64]) -> F64 {
  require values.size >= 2

  mean = math.sum(values) / F64(values.size)
  math.sum_of(values, value => (value - mean).powi(2)) / F64(values.size - 1)
}
