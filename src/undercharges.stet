// The proof that undercharges never hide overcharges.
part of evaluation

// Whether an invoice was right or undercharged, and by how much, makes no difference to the
// verdict, the overcharges found, or the conservative bounds on their amount and their rate.
// - That their difference and ratio estimates are the same too is only tested.
pub proof fn undercharges_are_ignored(plan: Plan, one: Corrections, other: Corrections) {
  require differ_only_in_undercharges(plan.drawn, one, other)

  claim if evaluate(plan, one) returns a and evaluate(plan, other) returns b {
    a.verdict == b.verdict and a.overcharges == b.overcharges and have_same_bounds(a, b)
  }

  prove every home in 0..plan.bands.size {
    overcharges_of(checks_in(plan, home, plan.drawn, one))
        == overcharges_of(checks_in(plan, home, plan.drawn, other))
      and cautious_of(checks_in(plan, home, plan.drawn, one), plan.allowance)
        == cautious_of(checks_in(plan, home, plan.drawn, other), plan.allowance)
  } by {
    same_overcharges(plan, home, plan.drawn, one, other)
  }

  if stratify(plan, one) returns a and stratify(plan, other) returns b {
    same_evidence(a, b, plan.allowance)
  }

  prove plan.drawn.all(invoice => one.has(invoice.id))
    == plan.drawn.all(invoice => other.has(invoice.id))
}

spec fn differ_only_in_undercharges(
  invoices: [Invoice],
  one: Corrections,
  other: Corrections,
) -> Bool {
  every invoice in invoices {
    match (one.get(invoice.id), other.get(invoice.id)) {
      (some(:amount(a)), some(:amount(b))) =>
        a == b or (a >= invoice.amount and b >= invoice.amount)
      (some(:lost), some(:lost)) | (none, none) => true
      else => false
    }
  }
}

spec fn have_same_bounds(one: Evaluation, other: Evaluation) -> Bool {
  match (one.projections, other.projections) {
    (some(a), some(b)) => {
      a.overcharges.cents == b.overcharges.cents
        and a.overcharges.invoices == b.overcharges.invoices
    }
    (none, none) => true
    else => false
  }
}

spec fn overcharges_of(checks: [Check]) -> [Size] { checks.map(check => check.error(:overcharge)) }

spec fn cautious_of(checks: [Check], allowance: Allowance) -> [Size] {
  checks.map(check => check.cautious_overcharge(allowance))
}

proof fn same_overcharges(
  plan: Plan,
  home: Int,
  invoices: [Invoice],
  one: Corrections,
  other: Corrections,
) {
  require differ_only_in_undercharges(invoices, one, other)

  claim overcharges_of(checks_in(plan, home, invoices, one))
    == overcharges_of(checks_in(plan, home, invoices, other))
  claim cautious_of(checks_in(plan, home, invoices, one), plan.allowance)
    == cautious_of(checks_in(plan, home, invoices, other), plan.allowance)
}

proof fn same_evidence(one: [Stratum], other: [Stratum], allowance: Allowance) {
  require one.size == other.size
  require every at in 0..one.size {
    one[at].band == other[at].band
      and one[at].drawn == other[at].drawn
      and overcharges_of(one[at].checks) == overcharges_of(other[at].checks)
      and cautious_of(one[at].checks, allowance) == cautious_of(other[at].checks, allowance)
  }

  claim if bounds.gather(one, :overcharge, allowance) returns a
      and bounds.gather(other, :overcharge, allowance) returns b {
    a == b
  }

  claim one.any(stratum => strata.may_hide_overcharges(stratum.checks, allowance))
    == other.any(stratum => strata.may_hide_overcharges(stratum.checks, allowance))
  claim if verdict.cautious_evidence(one, allowance) returns a
      and verdict.cautious_evidence(other, allowance) returns b {
    a == b
  }
}
