// Draws invoices at random from each band, without replacement.
import random { Rng }
import ./allocation { Demand }
import ./bands { Allowance, Band }
import ./billing { Invoice, Run, has_no_repeats }

// A band's variance can't be estimated from fewer invoices than this.
pub fn least_sample(band: Band) -> Size { min(band.count, 2) }

// What a band needs, when `drawn` of its invoices are in the sample and `waiting` aren't.
pub fn demand(band: Band, allowance: Allowance, drawn: Size, waiting: Size) -> Demand {
  least = min(max(least_sample(band) - drawn, 0), waiting)
  Demand { weight: band.exposure(allowance), drawn, least, most: waiting }
}

// Returns `drawn` and then enough new invoices to make `size`. Returns none if that's more than the
// run has, or too few for each band to get its least.
pub fn top_up(
  run: Run,
  all_bands: [Band],
  allowance: Allowance,
  drawn: [Invoice],
  size: Size,
  edit rng: Rng,
) -> List<Invoice>? {
  claim if result is some(sample) {
    sample.size == size and drawn.size <= size and sample[..drawn.size] == drawn
  }

  claim if result is some(sample) and has_no_repeats(drawn) { has_no_repeats(sample) }
  claim if result is some(sample) {
    every invoice in sample { drawn.has(invoice) or run.invoices.has(invoice) }
  }

  drawn_ids = Set.of(drawn.map(invoice => invoice.id))
  waiting = run.invoices.filter(invoice => not drawn_ids.has(invoice.id))
  homes = waiting.map(invoice => {
    bands.position(all_bands, invoice) else panic("the bands cover the run")
  })

  room: List<Size> = List.filled_by(all_bands.size, at => homes.count(home => home == at))
  demands = List.filled_by(all_bands.size, at => {
    demand(all_bands[at], allowance, drawn.count(invoice => all_bands[at].holds(invoice)), room[at])
  })

  shares = try allocation.allocate(demands, try Size.of(size - drawn.size))
  drawn + select(waiting, homes, room, shares, edit rng)
}

// Picks `wanted[b]` of the `left[b]` invoices whose home is band b, with every choice equally
// likely. This is selection sampling (Knuth's Algorithm S), which offers each invoice just once.
fn select(
  invoices: [Invoice],
  homes: [Size],
  take left: List<Size>,
  take wanted: List<Size>,
  edit rng: Rng,
) -> List<Invoice> {
  proved require homes.size == invoices.size and wanted.size == left.size
  proved require every home in homes { home < left.size }
  proved require every band in 0..left.size {
    wanted[band] <= left[band] and left[band] == homes.count(home => home == band)
  }

  proved require has_no_repeats(invoices)
  claim result.size == (old wanted).sum()
  claim has_no_repeats(result)
  claim every invoice in result { invoices.has(invoice) }

  var picked = List<Invoice>()
  for at, invoice in invoices {
    invariant picked.size + wanted.sum() == (old wanted).sum()
    invariant every band in 0..left.size {
      wanted[band] <= left[band] and left[band] == homes[at..].count(home => home == band)
    }

    invariant has_no_repeats(picked) and every each_one in picked { invoices[..at].has(each_one) }

    home = homes[at]
    if rng.below(left[home]) < wanted[home] {
      picked.push(invoice)
      wanted[home] -= 1
    }

    left[home] -= 1
  }

  picked
}
