// What the checking found in each band.
import ./bands { Allowance, Band }
import ./billing { Invoice }
import ./money { Amount }

// An invoice and the amount that it should have had, which is only assumed if it's lost.
pub data Check { invoice: Invoice, correct: Amount, is_lost: Bool = false }

pub type Direction = overcharge | undercharge

// The error in cents, which is negative for an undercharge.
pub fn Check.net_error(self) -> Int { @invoice.amount.units - @correct.units }

// The error in cents, or 0 if it's in the other direction.
pub fn Check.error(self, direction: Direction) -> Size {
  match direction {
    :overcharge => max(@net_error(), 0)
    :undercharge => max(-@net_error(), 0)
  }
}

// A lost invoice may have been overcharged by its own size, or by the allowance if that's more.
pub fn Check.cautious_overcharge(self, allowance: Allowance) -> Size {
  hidden = if @is_lost { max(@invoice.magnitude(), allowance).units } else { 0 }
  max(@error(:overcharge), hidden)
}

// Whether any may have been overcharged by more than the figures count. That's so of a lost bill
// that counts for less than the allowance, and of any lost credit, which counts as no overcharge.
pub fn may_hide_overcharges(checks: [Check], allowance: Allowance) -> Bool {
  claim result == (at_stake_in(checks, allowance) > overcharges_in(checks))

  checks.any(check => check.cautious_overcharge(allowance) > check.error(:overcharge))
}

pub spec fn overcharges_in(checks: [Check]) -> Int {
  checks.sum(check => max(check.invoice.amount.units - check.correct.units, 0))
}

pub spec fn at_stake_in(checks: [Check], allowance: Allowance) -> Int {
  claim result >= overcharges_in(checks)

  checks.sum(check => check.cautious_overcharge(allowance))
}

pub spec fn undercharges_in(checks: [Check]) -> Int {
  checks.sum(check => max(check.correct.units - check.invoice.amount.units, 0))
}

// `drawn` of the band's invoices are in the sample. Those that are unchecked aren't in `checks`.
pub data Stratum { band: Band, drawn: Size, checks: List<Check> }
  where checks.size <= drawn, 1 <= drawn <= band.count

pub fn Stratum.is_drawn_in_full(self) -> Bool { @drawn == @band.count }

// How many of the band's invoices each drawn one stands for.
pub fn Stratum.weight(self) -> F64 { F64(@band.count) / F64(@drawn) }
