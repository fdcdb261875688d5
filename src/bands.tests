test "cuts where the amounts jump" {
  expect divide([500, 10, 12, 11, 90, 95, 520], 3, allowance: 0) == [
    Band { smallest: 10, largest: 12, count: 3, total: 33 },
    Band { smallest: 90, largest: 95, count: 2, total: 185 },
    Band { smallest: 500, largest: 520, count: 2, total: 1020 },
  ]
}

test "equal amounts stay together, even if that leaves fewer bands" {
  expect divide([25, 25, 25], 10, allowance: 0)
    == [Band { smallest: 25, largest: 25, count: 3, total: 75 }]
  expect divide([], 10, allowance: 0).is_empty()
}

test "there's no cut among the amounts that are within the allowance" {
  (allowance, counts): (Allowance, List<Int>) =
    each((0, [1, 1, 1, 2, 1]), (10, [2, 1, 2, 1]), (45.5, [3, 2, 1]), (45.99, [5, 1]), (1000, [6]))
  expect divide([0, 10, 20, 45, 45.99, 90], 10, allowance).map(band => band.count) == counts
}

type Limit = Int where 1 <= it <= 12

test "each invoice is in exactly one band" (cents: List<i32>, limit: Limit, allowance: u16) {
  invoices = cents.map(units => Invoice { id: "", amount: Money.units(units) })
  bands = divide(invoices.map(invoice => invoice.magnitude()), limit, Money.units(allowance))
  expect bands.size <= limit
  expect invoices.all(invoice => bands.count(band => band.holds(invoice)) == 1)
  expect invoices.all(invoice => position(bands, invoice) is some(at) and bands[at].holds(invoice))
  for band in bands {
    members = invoices.filter(invoice => band.holds(invoice))
    expect single(members.map(invoice => invoice.magnitude())) == band
  }
}

test "bands don't match invoices that they leave out" {
  invoices = [Invoice { id: "A", amount: 10 }, Invoice { id: "B", amount: -20 }]
  expect match_invoices(divide([10, 20], each(1, 2), allowance: 0), invoices)
  expect not match_invoices(divide([10], 1, allowance: 0), invoices)
}

type TwoDigits = Int where 0 <= it <= 99

test "no other three bands have less exposure, and each cut lowers it" (
  cents: [TwoDigits; 8],
  drawn_allowance: TwoDigits,
) {
  allowance = each(0, drawn_allowance)
  bands = divide(cents[..].map(units => Amount(Money.units(units))), 3, Money.units(allowance))
  figures = bands.map(band => max(band.largest.units, allowance))
  for at in 1..bands.size { expect figures[at - 1] < figures[at] }

  exposure = bands.sum(band => band.count * max(band.largest.units, allowance))
  sorted = cents[..].map(units => max(units, allowance)).sorted()
  for a in 1..7 {
    for b in a + 1..8 {
      expect exposure <= a * sorted[a - 1] + (b - a) * sorted[b - 1] + (8 - b) * sorted[7]
    }
  }
}
