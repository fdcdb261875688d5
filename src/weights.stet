// Projects what was found over the whole run in exact fractions. Floats can't be trusted to round
// down, or to tell which of two fractions of a cent is the larger.
import big { Integer }
import ./strata { Stratum }

// How many invoices a drawn one stands for in each band, over a common denominator.
pub type Weights { numerators: List<Integer>, denominator: Integer }

// `remainder` is the fraction's numerator, so it can be compared with others of the same Weights.
pub data Exact { floor: i128, remainder: Integer }

pub fn Weights.new(strata: [Stratum]) -> Weights {
  var denominator = Integer.from_int(1)
  for stratum in strata { denominator = denominator.mul_int(stratum.drawn) }
  numerators = strata.map(stratum => {
    others = denominator.div_rem_floor(Integer.from_int(stratum.drawn)) else panic("one is drawn")
    others.quotient.mul_int(stratum.band.count)
  })

  Weights { numerators, denominator }
}

// `totals` has what was found in each band.
pub fn Weights.exact_total(self, totals: [i128]) -> Exact {
  var sum = Integer.from_int(0)
  for band, total in totals {
    if total != 0 {
      sum = sum.add(@numerators[band].mul(Integer.from_i128(total)))
    }
  }

  division = sum.div_rem_floor(@denominator) else panic("each band has a drawn invoice")
  floor = division.quotient.to_i128() else panic("a count times an amount is below 2^127")
  Exact { floor, remainder: division.remainder }
}

// The projection to the nearest whole number, with halves rounded up.
pub fn Weights.total_to_nearest(self, totals: [i128]) -> i128 {
  exact = @exact_total(totals)
  exact.floor + if exact.remainder.mul_int(2).compare(@denominator) >= 0 { 1 } else { 0 }
}

pub fn Weights.total_rounded_up(self, totals: [i128]) -> i128 {
  exact = @exact_total(totals)
  exact.floor + if exact.remainder.is_zero() { 0 } else { 1 }
}

// Rounds each value down, and gives what's still needed to reach `total` one each to the largest
// fractions. The earliest wins a tie.
pub fn round_to_total(values: [Exact], total: i128) -> List<i128> {
  claim result.size == values.size
  claim values.is_empty() or result.sum() == total

  var rounded = values.map(value => value.floor)
  largest = rounded.find_max_by(value => value) else return []
  var needed = total - rounded.sum()
  var order = List.filled_by(values.size, at => at)
  order.sort_with((a, b) => values[a].remainder.compare(values[b].remainder) > 0)
  for at in order {
    invariant rounded.size == values.size and rounded.sum() + needed == total

    if needed <= 0 { break }
    rounded[at] += 1
    needed -= 1
  }

  // The total comes from a float, so past about 15 digits it can be out by more than the fractions.
  rounded[largest] += needed
  rounded
}
