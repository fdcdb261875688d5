import random

// Six invoices of 10.00, and then four of 100.00.
fn small_run() -> Run {
  Run(List.filled_by(10, at => Invoice { id: "{at}", amount: if at < 6 { 10 } else { 100 } }))
}

fn small_bands() -> List<Band> {
  bands.divide(small_run().invoices.map(invoice => invoice.magnitude()), 2, allowance: 0)
}

fn sample_of(size: Size, seed: Int, drawn: [Invoice] = []) -> List<Invoice>? {
  var rng = random.new(seed)
  top_up(small_run(), small_bands(), allowance: 0, drawn, size, edit rng)
}

expect sample_of(each(0, 3, 11), 1) is none

test "each band gets two, and the band of larger invoices fills first" (seed: Int) {
  (size, large) = each((4, 2), (5, 3), (6, 4), (9, 4), (10, 4))
  sample = sample_of(size, seed) else panic("the size fits")
  expect sample.size == size and sample.count(invoice => invoice.amount == 100) == large
}

test "every choice from a band is equally likely, even when it's drawn in two rounds" {
  var times = Map<List<Text>, Int>()
  for seed in 0..4000 {
    first = sample_of(4, seed) else panic("the size fits")
    both = sample_of(7, seed + 4000, first) else panic("the size fits")
    times.increment(
      both.filter(invoice => invoice.amount == 10).map(invoice => invoice.id).sorted()
    )
  }

  // There are 20 ways to choose 3 of 6, and 43.8 is the 99.9% point of chi-squared.
  expect times.size == 20
  expect F64(times.values().sum(count => (count - 200) * (count - 200))) / 200 < 43.8
}
