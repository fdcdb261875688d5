// Bounds on a total of errors that still hold when errors are rare, or none is found.
//
// They're Stringer's bounds, as auditors use them. The number of errors that a sample finds is
// close to a Poisson count, so each further error raises the limits by a known step. The largest
// errors are given the first steps, and the upper bound adds the largest error that could be
// hiding.
import ./bands { Allowance }
import ./distributions { Tail }
import ./strata { Check, Direction, Stratum, overcharges_in, undercharges_in }

// What one band's sample says about its errors, which are never negative. No error among the
// invoices that weren't drawn is taken to be above `cap`.
pub data Evidence { count: Size, drawn: Size, errors: List<Size>, cap: Size }
  where 1 <= drawn <= count

pub data Range { low: i128, high: i128 }

// The evidence on the errors' total, in cents.
pub fn gather(strata: [Stratum], direction: Direction, allowance: Allowance) -> List<Evidence> {
  claim if direction is :overcharge {
    found(result) == strata.sum(stratum => overcharges_in(stratum.checks))
  }

  claim if direction is :undercharge {
    found(result) == strata.sum(stratum => undercharges_in(stratum.checks))
  }

  claim result.any(band => band.drawn < band.count)
    == strata.any(stratum => stratum.drawn < stratum.band.count)
  claim result.all(band => band.cap >= allowance.units)

  gather_by(strata, allowance, check => check.error(direction))
}

// The evidence if each invoice's error were the cents that `error` gives.
pub fn gather_by(
  strata: [Stratum],
  allowance: Allowance,
  error: fn(Check) -> Size,
) -> List<Evidence> {
  strata.map(stratum => {
    of_errors(stratum, stratum.checks.map(error).filter(cents => cents > 0), allowance)
  })
}

// The evidence if these were the only errors that were found in a band.
pub fn of_errors(stratum: Stratum, take errors: List<Size>, allowance: Allowance) -> Evidence {
  cap = max(stratum.band.largest_error(allowance).units, errors.max() else 0)
  Evidence { count: stratum.band.count, drawn: stratum.drawn, errors, cap }
}

// The evidence on how many invoices have an error.
pub fn Evidence.counted(self) -> Evidence {
  Evidence { ..self, errors: List.filled(@errors.size, 1), cap: 1 }
}

pub fn Evidence.total(self) -> i128 {
  claim result == @errors.sum()

  @errors.sum(error => i128(error))
}

pub fn found(evidence: [Evidence]) -> i128 { evidence.sum(band => band.total()) }

// Each bound is wrong with a chance of at most `tail`. If some drawn invoices are unchecked, `low`
// holds whatever they turn out to be, but `high` means nothing.
pub fn range(evidence: [Evidence], tail: Tail) -> Range {
  claim found(evidence) <= result.low <= result.high
  claim if evidence.all(band => band.drawn == band.count) { result.high == found(evidence) }

  // While one invoice is unseen, a sample can't rule out that it's wrong.
  claim every band in evidence {
    if band.drawn < band.count { result.high >= found(evidence) + band.cap }
  }

  certain = found(evidence)
  var one_more = certain, worst = certain
  for band in evidence {
    if band.drawn == band.count { continue }
    one_more = max(one_more, certain + band.cap)
    worst += i128(band.count - band.drawn) * band.cap
  }

  // The statistics don't know what's certain or impossible, which matters in a small run.
  likely = stringer(evidence, evidence.map(band => band.drawn), tail)
  low = likely.low.clamp(certain, worst)
  Range { low, high: likely.high.clamp(max(low, one_more), worst) }
}

// Returns Stringer's bounds for samples of these sizes, if they find errors at the same rates as
// the evidence did.
pub fn stringer(evidence: [Evidence], sizes: [Size], tail: Tail) -> Range {
  require sizes.size == evidence.size

  var exact = 0.0, hidden = 0.0, scaled = List<ScaledError>()
  for at, band in evidence {
    times = F64(sizes[at]) / F64(band.drawn)
    if sizes[at] == band.count {
      for error in band.errors { exact += times * F64(error) }
      continue
    }

    weight = F64(band.count) / F64(sizes[at])
    hidden = max(hidden, weight * F64(band.cap))
    for error in band.errors {
      scaled.push(ScaledError { amount: weight * F64(error), times })
    }
  }

  scaled.sort_by(error => -error.amount)
  var seen = 0.0, lower_limit = 0.0, upper_limit = distributions.poisson_upper(0.0, tail)
  var lower = exact, upper = exact + hidden * upper_limit
  for error in scaled {
    seen += error.times
    next_lower = distributions.poisson_lower(seen, tail)
    next_upper = distributions.poisson_upper(seen, tail)
    lower += error.amount * (next_lower - lower_limit)
    upper += error.amount * (next_upper - upper_limit)
    lower_limit = next_lower
    upper_limit = next_upper
  }

  Range { low: to_nearest_integer(lower.floor()), high: to_nearest_integer(upper.ceil()) }
}

// An error scaled up to the invoices that it stands for, and how often it's in the sample.
data ScaledError { amount: F64, times: F64 }

// A projection can be too large for an Int, and only text converts a float to an i128.
pub fn to_nearest_integer(value: F64) -> i128 {
  i128.parse(value.to_fixed(0)) catch _ { panic("a projection is finite, and below 2^127") }
}
