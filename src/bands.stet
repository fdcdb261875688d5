// Divides invoices into bands by amount.
import ./billing { Invoice }
import ./money { Amount, Money }

// The error to allow for on any invoice, however small it is.
pub type Allowance = Amount where it >= 0, "can't be negative"

// All the invoices of a run whose magnitudes lie from `smallest` to `largest`.
pub data Band { smallest: Amount, largest: Amount, count: Size, total: Money }
  where 0 <= smallest <= largest, count >= 1

pub fn Band.holds(self, invoice: Invoice) -> Bool { @smallest <= invoice.magnitude() <= @largest }

// How large one of the band's errors could be, until a larger one is found.
pub fn Band.largest_error(self, allowance: Allowance) -> Amount { max(@largest, allowance) }

// The cents that the band's errors would add up to, if each were as large as it could be.
// Before anything is checked, this is the best guide to how much the band could be out by.
pub fn Band.exposure(self, allowance: Allowance) -> F64 {
  F64(@count) * F64(@largest_error(allowance).units)
}

// Returns the position of the band that holds an invoice, among bands that are in order.
pub fn position(bands: [Band], invoice: Invoice) -> Size? {
  at = bands.partition_point(band => band.largest < invoice.magnitude())
  if at < bands.size and bands[at].holds(invoice) { at } else { none }
}

// Returns one band for all of these magnitudes, or none if there are none.
pub fn single(magnitudes: [Amount]) -> Band? {
  Band {
    smallest: try magnitudes.min(),
    largest: try magnitudes.max(),
    count: magnitudes.size,
    total: magnitudes.sum(magnitude => Money(magnitude)),
  }
}

// Whether every invoice is in a band, and each band's figures are those of its invoices.
pub fn match_invoices(bands: [Band], invoices: [Invoice]) -> Bool {
  var members = List.filled(bands.size, List<Amount>())
  for invoice in invoices {
    home = position(bands, invoice) else return false
    members[home].push(invoice.magnitude())
  }

  every at, band in bands { single(members[at]) == band }
}

// Returns at most `limit` bands, smallest first, that have the least exposure between them. That's
// what the width of the bounds depends on, so each cut has to lower it.
pub fn divide(take magnitudes: List<Amount>, limit: Int, allowance: Allowance) -> List<Band> {
  require limit >= 1

  magnitudes.sort_by_int(magnitude => magnitude.units)
  var cells = List<Band>()
  for alike in magnitudes.chunks_by(leading_digits) {
    var cell = single(alike) else panic("a chunk isn't empty")

    // Up to the allowance, all errors could be equally large, so a cut would gain nothing.
    if cell.largest <= allowance and cells.pop() is some(lower) { cell = join(lower, cell) }
    cells.push(cell)
  }

  best_grouping(cells, min(limit, cells.size), allowance)
}

// Bands are only cut where an amount's first two digits change, so there are few cuts to try.
fn leading_digits(magnitude: Amount) -> Int {
  var scale = 1
  while magnitude.units / scale >= 100 { scale *= 10 }
  magnitude.units / scale * scale
}

// Joins neighboring cells into `band_count` bands, by dynamic programming.
fn best_grouping(cells: [Band], band_count: Size, allowance: Allowance) -> List<Band> {
  // After n passes, least[end] is the least exposure of cells[..end] in n bands, and the last of
  // those bands begins at starts[n - 1][end].
  var least = [0.0] + List.filled(cells.size, F64.infinity())
  var starts = List<List<Size>>()
  for _ in 0..band_count {
    var next = List.filled(cells.size + 1, F64.infinity())
    var last_starts = List.filled(cells.size + 1, Size(0))
    for end in 1..=cells.size {
      var band = cells[end - 1]
      for start in reverse 0..end {
        if start < end - 1 { band = join(cells[start], band) }
        exposure = least[start] + band.exposure(allowance)
        if exposure < next[end] {
          next[end] = exposure
          last_starts[end] = start
        }
      }
    }

    least = next
    starts.push(last_starts)
  }

  var bands = List<Band>(), end = cells.size
  for last_starts in reverse starts {
    start = last_starts[end]
    var band = cells[start]
    for cell in cells[start + 1..end] { band = join(band, cell) }
    bands.push(band)
    end = start
  }

  bands.reversed()
}

fn join(lower: Band, upper: Band) -> Band {
  Band {
    smallest: lower.smallest,
    largest: upper.largest,
    count: lower.count + upper.count,
    total: lower.total + upper.total,
  }
}
