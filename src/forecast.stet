// Works out how large a sample is likely to be needed for a verdict.
import ./allocation
import ./bounds { Evidence }
import ./evaluation { Entry, Evaluation, evaluate }
import ./plan { Plan }
import ./sampling
import ./verdict
import ./weights { Weights }

// Returns a size to extend the sample to, which should settle an undecided audit if the errors and
// the losses go on at the rates found so far. Returns none if not even the whole run would.
pub fn size_to_decide(plan: Plan, evaluation: Evaluation) -> Int? {
  just_enough = search(plan, try deciding_evidence(plan, evaluation), plan.rounds + 1)

  // By chance alone, a sample that's only just enough would fall short about half the time.
  min((just_enough + just_enough / 4).round_up(10), plan.invoice_count())
}

// If even a sample with no errors would be too small for the run to be accepted, returns about how
// large it should have been.
pub fn size_to_accept(plan: Plan) -> Int? {
  no_errors = Map.of(plan.drawn, invoice => (invoice.id, Entry.amount(invoice.amount)))
  evaluation = evaluate(plan, no_errors)
  if evaluation.verdict is :accept { return none }
  search(plan, bounds.gather(evaluation.strata, :overcharge, plan.allowance), plan.rounds)
}

// A run is rejected on the ordinary evidence, and accepted on the cautious. As the sample grows,
// the bounds close in on each one's projected total, so those say which verdict is in reach.
fn deciding_evidence(plan: Plan, evaluation: Evaluation) -> List<Evidence>? {
  ordinary = bounds.gather(evaluation.strata, :overcharge, plan.allowance)
  cautious = verdict.cautious_evidence(evaluation.strata, plan.allowance)
  weights = Weights(evaluation.strata)
  if projected_total(ordinary, weights) > plan.terms.tolerance.units { return ordinary }
  if projected_total(cautious, weights) <= plan.terms.tolerance.units { return cautious }
  none
}

// It's rounded up, so it's above a whole number of cents just if the exact total is.
fn projected_total(evidence: [Evidence], weights: Weights) -> i128 {
  weights.total_rounded_up(evidence.map(band => band.total()))
}

// Tries sizes that are about 5% apart, and then the whole run.
fn search(plan: Plan, evidence: [Evidence], round: Int) -> Int {
  tail = verdict.risk_for_round(plan.terms.confidence, round)
  var sizes = evidence.map(band => band.drawn)
  loop {
    size = sizes.sum()
    next = (size + size.ceil_div(20)).round_up(10)
    if next >= plan.invoice_count() { return plan.invoice_count() }

    demands = List.filled_by(sizes.size, at => {
      sampling.demand(plan.bands[at], plan.allowance, sizes[at], plan.bands[at].count - sizes[at])
    })

    shares = allocation.allocate(demands, next - size) else panic("the run has enough invoices")
    for at, share in shares { sizes[at] += share }
    expected = bounds.stringer(evidence, sizes, tail)
    if verdict.decide(expected, plan.terms.tolerance, :sample) is :accept | :reject { return next }
  }
}
