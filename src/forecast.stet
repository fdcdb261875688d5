// Works out how large a sample is likely to be needed for a verdict.
import ./allocation
import ./bounds
import ./evaluation { Entry, Evaluation }
import ./plan { Plan }
import ./sampling
import ./verdict

// Returns a size to extend the sample to, which should settle an undecided audit if the errors go
// on at the rates found so far.
pub fn size_to_decide(plan: Plan, findings: Evaluation) -> Int {
  just_enough = search(plan, findings, plan.rounds + 1)

  // By chance alone, a sample that's only just enough would fall short about half the time.
  min((just_enough + just_enough / 4).round_up(10), plan.invoice_count())
}

// If even a sample with no errors would be too small for the run to be accepted, returns about how
// large it should have been.
pub fn size_to_accept(plan: Plan) -> Int? {
  no_errors = Map.of(plan.drawn, invoice => (invoice.id, Entry.amount(invoice.amount)))
  findings = evaluation.evaluate(plan, no_errors)
  if findings.verdict is :accept { return none }
  search(plan, findings, plan.rounds)
}

// Tries sizes that are about 5% apart. The whole run always decides.
fn search(plan: Plan, findings: Evaluation, round: Int) -> Int {
  evidence = bounds.gather(findings.strata, :overcharge, plan.allowance)
  tail = verdict.risk_for_round(plan.terms.confidence, round)
  var sizes = evidence.map(band => band.drawn)
  loop {
    size = sizes.sum()
    next = (size + size.ceil_div(20)).round_up(10)
    if next >= plan.invoice_count() { return plan.invoice_count() }

    demands = List.filled_by(sizes.size, at => {
      sampling.demand(plan.bands[at], plan.allowance, sizes[at], plan.bands[at].count - sizes[at])
    })

    shares = allocation.allocate(demands, next - size) else panic("the run has enough invoices")
    for at, share in shares { sizes[at] += share }
    expected = bounds.stringer(evidence, sizes, tail)
    if verdict.decide(expected, plan.terms.tolerance, true) is :accept | :reject { return next }
  }
}
