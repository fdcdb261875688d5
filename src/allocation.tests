fn demand(weight: F64, most: Size = 1000) -> Demand { Demand { weight, least: 2, most } }

expect allocate([demand(1.0), demand(3.0), demand(6.0)], 100) == [10, 30, 60]
expect allocate([demand(1.0), demand(1.0), demand(1.0)], 10) == [4, 3, 3]

test "what a full band can't take goes to the others" {
  expect allocate([demand(1.0), demand(3.0), demand(600.0, most: 20)], 100) == [20, 60, 20]
}

test "a band with no weight gets its least, until the others are full" {
  demands = [demand(0.0), demand(1.0, most: 10)]
  expect allocate(demands, 10) == [2, 8]
  expect allocate(demands, 20) == [10, 10]
}

expect allocate([demand(1.0, most: 5), demand(1.0, most: 5)], each(3, 11)) is none

test "invoices that are already drawn count toward a band's share" {
  expect allocate([Demand { ..demand(1.0), drawn: 20 }, demand(1.0)], 30) == [5, 25]
}

type Room = Int where 2 <= it <= 12

test "no other allocation has less variance" (bands: [(u8, Room); 3], extra: u8) {
  demands = bands[..].map(((weight, most)) => demand(F64(weight), most))
  size = 6 + Int(extra) % (demands.sum(each_one => each_one.most) - 5)
  shares = allocate(demands, size) else panic("the size is within the limits")
  for a in 2..=demands[0].most {
    for b in 2..=demands[1].most {
      c = size - a - b
      if not (2 <= c <= demands[2].most) { continue }
      expect variance(demands, shares) <= variance(demands, [a, b, c]) + 1e-9
    }
  }
}

fn variance(demands: [Demand], shares: [Size]) -> F64 {
  var total = 0.0
  for at, band in demands { total += band.weight * band.weight / F64(shares[at]) }
  total
}
