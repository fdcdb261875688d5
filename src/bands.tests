test "cuts where the amounts jump" {
  expect divide([500, 10, 12, 11, 90, 95, 520], 3) == [
    Band { smallest: 10, largest: 12, count: 3, total: 33 },
    Band { smallest: 90, largest: 95, count: 2, total: 185 },
    Band { smallest: 500, largest: 520, count: 2, total: 1020 },
  ]
}

test "equal amounts stay together, even if that leaves fewer bands" {
  expect divide([25, 25, 25], 10) == [Band { smallest: 25, largest: 25, count: 3, total: 75 }]
  expect divide([], 10).is_empty()
}

type Limit = Int where 1 <= it <= 12

test "each invoice is in exactly one band" (cents: List<i32>, limit: Limit) {
  invoices = cents.map(units => Invoice { id: "", amount: Money.units(units) })
  bands = divide(invoices.map(invoice => invoice.magnitude()), limit)
  expect bands.size <= limit
  expect invoices.all(invoice => bands.count(band => band.holds(invoice)) == 1)
  expect invoices.all(invoice => position(bands, invoice) is some(at) and bands[at].holds(invoice))
  for band in bands {
    members = invoices.filter(invoice => band.holds(invoice))
    expect single(members.map(invoice => invoice.magnitude())) == band
  }
}

test "bands don't match invoices that they leave out" {
  invoices = [Invoice { id: "A", amount: 10 }, Invoice { id: "B", amount: -20 }]
  expect match_invoices(divide([10, 20], each(1, 2)), invoices)
  expect not match_invoices(divide([10], 1), invoices)
}

type TwoDigits = Int where 0 <= it <= 99

test "no other three bands have less exposure" (cents: [TwoDigits; 8]) {
  bands = divide(cents[..].map(units => Amount(Money.units(units))), 3)
  exposure = bands.sum(band => band.count * band.largest.units)
  sorted = cents[..].sorted()
  for a in 1..7 {
    for b in a + 1..8 {
      expect exposure <= a * sorted[a - 1] + (b - a) * sorted[b - 1] + (8 - b) * sorted[7]
    }
  }
}
