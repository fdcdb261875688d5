// What the checking found in each band.
import ./bands { Allowance, Band }
import ./billing { Invoice }
import ./money { Amount }

// An invoice and the amount that it should have had, which is only assumed if it's lost.
pub data Check { invoice: Invoice, correct: Amount, is_lost: Bool = false }

// In `net`, an undercharge counts against the overcharges. In the others, it can't.
pub type Measure = overcharge | undercharge | net

// Returns the error in cents.
pub fn Check.error(self, measure: Measure) -> Int {
  excess = @invoice.amount.units - @correct.units
  match measure {
    :overcharge => max(excess, 0)
    :undercharge => max(-excess, 0)
    :net => excess
  }
}

// A lost invoice may have been overcharged by its own size, or by the allowance if that's more.
pub fn Check.cautious_overcharge(self, allowance: Allowance) -> Size {
  hidden = if @is_lost { max(@invoice.magnitude(), allowance).units } else { 0 }
  max(@error(:overcharge), hidden)
}

// Whether it may have been overcharged by more than the figures count. That's so of a lost bill
// that counts for less than the allowance, and of any lost credit, which counts as no overcharge.
pub fn Check.may_hide_overcharge(self, allowance: Allowance) -> Bool {
  @cautious_overcharge(allowance) > @error(:overcharge)
}

pub spec fn overcharges_in(checks: [Check]) -> Int {
  checks.sum(check => max(check.invoice.amount.units - check.correct.units, 0))
}

pub spec fn at_stake_in(checks: [Check], allowance: Allowance) -> Int {
  checks.sum(check => check.cautious_overcharge(allowance))
}

pub spec fn undercharges_in(checks: [Check]) -> Int {
  checks.sum(check => max(check.correct.units - check.invoice.amount.units, 0))
}

// `drawn` of the band's invoices are in the sample. Those that are unchecked aren't in `checks`.
pub data Stratum { band: Band, drawn: Size, checks: List<Check> }
  where checks.size <= drawn, 1 <= drawn <= band.count

pub fn Stratum.is_drawn_in_full(self) -> Bool { @drawn == @band.count }

// How many of the band's invoices each drawn one stands for.
pub fn Stratum.weight(self) -> F64 { F64(@band.count) / F64(@drawn) }
