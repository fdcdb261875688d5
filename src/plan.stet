// The plan of an audit: its terms, its bands and the invoices that have been drawn.
import codec
import format { Flat }
import json { Json }
import random
import sha256
import ./bands { Allowance, Band }
import ./billing { Invoice, Run, has_no_repeats }
import ./money { Amount, Money }
import ./problem { problem }
import ./sampling

pub type Tolerance = Money where it >= 0, "can't be negative"
pub type Threshold = Money where it > 0, "must be above 0"
pub type Percent = Decimal(2)
pub type Confidence = Percent where 50 <= it < 100, "must be at least 50 and below 100"
pub type Positive = Int where it >= 1, "must be at least 1"

// What's settled before anything is checked, so that the findings can't influence it.
pub data Terms { seed: Int, tolerance: Tolerance, confidence: Confidence }

// What the user asks of the first draw. Each none is worked out from the run.
pub data Request {
  size: Positive,
  very_large: Threshold? = none,
  allowance: Allowance? = none,
  band_limit: Positive? = none,
}

pub data Plan {
  terms: Terms,
  run_fingerprint: Text,
  very_large: Threshold,     // Every invoice of at least this magnitude is drawn.
  allowance: Allowance = 0,  // The earliest plans were saved without one.
  bands: List<Band>,         // The very large invoices, if there are any, are the last band.
  rounds: Positive,
  drawn: List<Invoice>,
}

// An allowance of 0 is left out, so a plan from before there were any still matches its checksum.
pub Plan is Json {
  is_saved = true
  omits_defaults = true
}

// What plan.json holds. The earliest plans have no checksum.
data PlanFile { checksum: Text?, plan: Flat<Plan> }

PlanFile is Json { is_saved = true }

// This hashes the values and not the file, whose layout and line endings may change in transit.
fn Plan.checksum(self) -> Text { codec.hex(sha256.sha256(json.encode(self))) }

pub fn Plan.to_json(self) -> Text {
  "{json.pretty(json.encode(PlanFile { checksum: @checksum(), plan: Flat(self) }))}\n"
}

pub fn Plan.from_json(text: Str) -> Plan {
  claim if succeeds { has_no_repeats(result.drawn) }

  file = json.decode<PlanFile>(text) catch e { fail problem("{e}") }
  plan = file.plan.value
  if file.checksum is some(checksum) and checksum != plan.checksum() {
    fail problem("it has changed since it was saved")
  }

  if not plan.is_consistent() { fail problem("the bands and the sample don't agree") }
  plan
}

// A drawn plan always passes this test, but a file may have been damaged or edited.
fn Plan.is_consistent(self) -> Bool {
  claim if result { has_no_repeats(@drawn) }

  for at, band in @bands {
    if at > 0 and @bands[at - 1].largest >= band.smallest { return false }
    least = if band.largest >= @very_large { band.count } else { sampling.least_sample(band) }
    if not (least <= @drawn_from(band).size <= band.count) or band.total < 0 { return false }
  }

  not @bands.is_empty()
    and @bands.sum(band => i128(band.count)) <= Int.max_value()
    and @bands.sum(band => i128(band.total.units)) <= Int.max_value()
    and @drawn.all(invoice => bands.position(@bands, invoice) is not none)
    and billing.are_distinct(@drawn)
}

pub fn Plan.invoice_count(self) -> Int { @bands.sum(band => band.count) }

pub fn Plan.drawn_from(self, band: Band) -> List<Invoice> {
  @drawn.filter(invoice => band.holds(invoice))
}

pub spec fn Plan.is_sample_of(self, run: Run) -> Bool {
  has_no_repeats(@drawn)
    and (every invoice in @drawn { run.invoices.has(invoice) })
    and every invoice in run.invoices {
      if invoice.amount >= @very_large or invoice.amount <= -@very_large { @drawn.has(invoice) }
    }
}

// The fingerprint shows that the run hasn't changed, but not that a saved sample hasn't.
fn Plan.is_drawn_from(self, run: Run) -> Bool {
  claim result == @is_sample_of(run)

  drawn = Set.of(@drawn)
  in_both = Set.of(run.invoices.filter(invoice => drawn.has(invoice)))
  billing.are_distinct(@drawn)
    and @drawn.all(invoice => in_both.has(invoice))
    and run.invoices.all(invoice => invoice.magnitude() < @very_large or drawn.has(invoice))
}

pub fn draw(run: Run, terms: Terms, request: Request) -> Plan uses nothing {
  claim if succeeds {
    result.drawn.size == request.size and result.is_sample_of(run)
  }

  claim if succeeds and request.very_large is some(chosen) { result.very_large == chosen }
  claim if succeeds { result.terms == terms and result.rounds == 1 }

  // By default, an amount is very large just if it's at least the run's total over the size.
  claim if succeeds and request.very_large is none {
    every cents: Positive {
      (cents >= result.very_large.units) == (cents * request.size >= run.total_magnitude.units)
    }
  }

  // Only the user can have an audit allow for no error on a zero bill.
  claim if succeeds {
    match request.allowance {
      some(chosen) => result.allowance == chosen
      none => result.allowance > 0
    }
  }

  size = request.size
  check_size(run, size)
  very_large = request.very_large else default_threshold(run, size)
  certain = run.invoices.filter(invoice => invoice.magnitude() >= very_large)
  others = run.invoices.map(invoice => invoice.magnitude()).filter(amount => amount < very_large)
  allowance = request.allowance else default_allowance(others, very_large)
  band_limit = request.band_limit else default_band_limit(size - certain.size)
  ordinary = bands.divide(others, band_limit, allowance)
  var all_bands = ordinary
  if bands.single(certain.map(invoice => invoice.magnitude())) is some(top) { all_bands.push(top) }

  var rng = random.stream(terms.seed, 1)
  drawn = sampling.top_up(run, all_bands, allowance, certain, size, edit rng) else {
    needed = ordinary.sum(band => sampling.least_sample(band))
    fail problem(
      "a sample of {size} is too small: the very large invoices take {certain.size}, "
        + "and the other bands need at least {needed}"
    )
  }

  Plan {
    terms,
    run_fingerprint: run.fingerprint(),
    very_large,
    allowance,
    bands: all_bands,
    rounds: 1,
    drawn,
  }
}

// Draws another round, which brings the sample to `size` in all. The shares don't depend on what
// has been found, since that would bias the estimates.
pub fn Plan.extended(self, run: Run, size: Positive) -> Plan uses nothing {
  claim if succeeds {
    result.drawn.size == size and result.drawn[..@drawn.size] == @drawn
  }

  // Nothing else changes, so the terms, the very large amount, the allowance and the bands are the
  // first draw's.
  claim if succeeds {
    result.rounds == @rounds + 1 and self == Plan { ..result, rounds: @rounds, drawn: @drawn }
  }

  // This assumes nothing of the earlier plan, which comes from a file.
  claim if succeeds { @is_sample_of(run) and result.is_sample_of(run) }

  @check_run(run)
  check_size(run, size)
  if size <= @drawn.size {
    fail problem("--size is the new total, and the sample already has {@drawn.size}")
  }

  rounds = @rounds.checked_add(1) else fail problem("the plan is damaged: it has too many rounds")
  var rng = random.stream(@terms.seed, rounds)
  drawn = sampling.top_up(run, @bands, @allowance, @drawn, size, edit rng)
    else panic("each band has its least, and the run has enough invoices")
  Plan { ..self, rounds, drawn }
}

// Refuses any run but the one that the sample was drawn from.
pub fn Plan.check_run(self, run: Run) {
  claim if succeeds { @is_sample_of(run) }

  if run.fingerprint() != @run_fingerprint {
    fail problem("these aren't the invoices that the sample was drawn from")
  }

  if not bands.match_invoices(@bands, run.invoices) {
    fail problem("the plan is damaged: its bands aren't the run's")
  }

  if not @is_drawn_from(run) {
    fail problem("the plan is damaged: its sample isn't the run's")
  }
}

fn check_size(run: Run, size: Positive) {
  count = run.invoices.size
  if size > count {
    fail problem("can't draw {size} from a run of {count.with_noun("invoice")}")
  }
}

// An invoice is very large if it's worth one place in the sample by itself.
fn default_threshold(run: Run, size: Positive) -> Threshold {
  Money.units(max(run.total_magnitude.units.ceil_div(size), 1))
}

// A run can't tell how much was left off a small bill, so it's taken to be an ordinary one's worth.
// `others` are the magnitudes of the invoices that aren't very large.
fn default_allowance(others: [Amount], very_large: Threshold) -> Allowance {
  count = others.count(amount => amount > 0)
  if count == 0 { very_large } else { others.sum(amount => Money(amount)).div(count, :up) }
}

// More than ten bands gain little, and so does a band with only a few places in the sample.
fn default_band_limit(places: Int) -> Positive { (places / 10).clamp(1, 10) }
