// Shares a sample among bands so that the estimate of the total error varies least.

// A band's need for invoices. Checking n of them leaves a variance of weight² / n, less a constant.
// `least` and `most` limit what it gets on top of those that are already drawn.
pub data Demand { weight: F64, drawn: Size = 0, least: Size, most: Size } where least <= most

// Returns how many more invoices each band gets, or none if their limits can't add up to `size`.
//
// This is Neyman's allocation in whole numbers: each invoice in turn goes to the band where it
// takes most off the variance, which is optimal and leaves nothing to round (Wright, 2012).
pub fn allocate(demands: [Demand], size: Size) -> List<Size>? {
  claim (result is not none)
    == (demands.sum(demand => demand.least) <= size <= demands.sum(demand => demand.most))
  claim if result is some(shares) {
    shares.sum() == size
      and shares.size == demands.size
      and every at, demand in demands { demand.least <= shares[at] <= demand.most }
  }

  var shares = demands.map(demand => demand.least)
  var given = shares.sum()
  if given > size { return none }
  while given < size {
    invariant shares.size == demands.size and shares.sum() == given and given <= size
    invariant every at, demand in demands { demand.least <= shares[at] <= demand.most }

    band = neediest(demands, shares) else return none

    shares[band] += 1
    given += 1
  }

  shares
}

// Returns the band with room that gains most from one more invoice. The earliest wins a tie.
fn neediest(demands: [Demand], shares: [Size]) -> Size? {
  require shares.size == demands.size
  claim match result {
    some(at) => at < demands.size and shares[at] < demands[at].most
    none => every at, demand in demands { shares[at] >= demand.most }
  }

  var best: Size? = none, best_gain = 0.0
  for at, demand in demands {
    if shares[at] >= demand.most { continue }
    gain = gain_from_one_more(demand.weight, demand.drawn + shares[at])
    if best is none or gain > best_gain {
      best = at
      best_gain = gain
    }
  }

  best
}

fn gain_from_one_more(weight: F64, drawn: Int) -> F64 {
  if drawn == 0 { F64.infinity() } else { weight * weight / (F64(drawn) * F64(drawn + 1)) }
}
