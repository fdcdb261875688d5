// The text that the commands print.
import printf
import unicode
import ./bounds { Range }
import ./causes { Breakdown, Cause, Share }
import ./distributions { Tail }
import ./estimates { Estimate }
import ./evaluation { Estimates, Evaluation, Figures, Lost, Projection }
import ./forecast
import ./money { format_cents }
import ./plan { Percent, Plan }
import ./strata { Direction }

// What `draw` and `extend` print.
pub fn describe_round(plan: Plan, sheet_name: Str) -> Text {
  var text = describe_plan(plan)
  text.add(
    "\nEnter each invoice's correct amount in {sheet_name}, even if it was billed correctly.\n"
  )
  if forecast.size_to_accept(plan) is some(size) {
    text.add("Note: even with no errors, this sample is too small for the run to be accepted. ")
    text.add("With these bands, it needed about {size.with_commas()}.\n")
  }

  text
}

fn describe_plan(plan: Plan) -> Text {
  terms = plan.terms
  var rows: List<List<Text>> = [["Band", "From", "To", "Invoices", "Total", "Drawn"]]
  for at, band in plan.bands {
    rows.push([
      if band.smallest >= plan.very_large { "very large" } else { "{at + 1}" },
      money.format(band.smallest),
      money.format(band.largest),
      band.count.with_commas(),
      money.format(band.total),
      plan.drawn_from(band).size.with_commas(),
    ])
  }

  count = plan.invoice_count().with_commas()
  size = plan.drawn.size.with_commas()
  rows.push(["all", "", "", count, money.format(plan.bands.sum(band => band.total)), size])
  """
    {sample_line(plan)}
    Very large: {money.format(plan.very_large)} or more
    Allowance:  {money.format(plan.allowance)} of error on any invoice, however small
    Tolerance:  {money.format(terms.tolerance)} of overcharges, at {terms.confidence.text().without_trailing_zeros()}% confidence

    {numeric_table(rows)}
    """
}

fn sample_line(plan: Plan) -> Text {
  size = "{plan.drawn.size.with_commas()} of {plan.invoice_count().with_commas()} invoices"
  "Sample:     {size}, from seed {plan.terms.seed}, in {plan.rounds.with_noun("round")}"
}

// What `report` prints.
pub fn describe_evaluation(plan: Plan, evaluation: Evaluation) -> Text {
  lost = evaluation.lost()
  sections = Direction.all[..].map(direction => {
    found_lines(evaluation, direction, plan.invoice_count())
      + projection_table(evaluation.figures(direction), plan.invoice_count())
  })

  body = match evaluation.coverage {
    :unfinished => "{unchecked_lines(evaluation)}\n{sections.join("")}"
    :sample => "{sections.join("\n")}\n{net_paragraph(evaluation)}{footnote(evaluation.tail)}"
    :whole_run => "{whole_run_line(lost)}\n\n{sections.join("")}"
  }

  "{describe_plan(plan)}\n{lost_paragraph(lost)}{body}\n{describe_verdict(plan, evaluation)}\n"
}

fn lost_paragraph(lost: Lost) -> Text {
  if lost.count == 0 { return "" }
  invoices = lost.count.with_noun("invoice")
  "Lost: {invoices}, counted as overcharged by {format_cents(lost.cents)}\n\n"
}

fn unchecked_lines(evaluation: Evaluation) -> Text {
  ids = evaluation.unchecked.map(invoice => printf.replace_control_chars(invoice.id)).sorted()
  rest = if ids.size > 10 { " and {(ids.size - 10).with_commas()} more" } else { "" }
  """
    Unchecked: {ids.first_items(10).join(", ")}{rest}
    There are no estimates or upper bounds until every drawn invoice is checked.

    """
}

fn whole_run_line(lost: Lost) -> Text {
  if lost.count == 0 {
    "Every invoice in the run was checked, so there's nothing to estimate."
  } else {
    "Every invoice in the run was drawn, but {lost.count.with_commas()} couldn't be checked."
  }
}

table title_of(direction: Direction) -> Str {
  :overcharge  => "Overcharges"
  :undercharge => "Undercharges"
}

// Says what was found in one direction. If a sample found nothing, it says what could be unseen.
fn found_lines(evaluation: Evaluation, direction: Direction, run_size: Int) -> Text {
  Figures { found, projection } = evaluation.figures(direction)
  so_far = if evaluation.coverage is :unfinished { " so far" } else { "" }
  title = "{title_of(direction)}{so_far}"
  if found.count > 0 {
    return "{title}: {found.count.with_commas()} found, for {format_cents(found.cents)}\n"
  }

  unseen = projection else return "{title}: none found\n"
  highest_rate = rate(unseen.invoices.high, run_size, :up)
  """
    {title}: none found, which doesn't show that there are none
      They could affect up to {highest_rate} of invoices, and come to as much as {format_cents(unseen.cents.high)}.

    """
}

fn projection_table(figures: Figures, run_size: Int) -> Text {
  if figures.found.count == 0 { return "" }
  some(Projection { estimates, cents, likely_rate, invoices }) = figures.projection else return ""
  lowest_rate = rate(invoices.low, run_size, :down)
  highest_rate = rate(invoices.high, run_size, :up)
  var rows = estimate_rows(estimates, at_least: figures.found.cents)
  rows.push(["  Conservative", "", format_cents(cents.low), format_cents(cents.high)])
  rows.push(["  Error rate", "{likely_rate}%", lowest_rate, highest_rate])
  numeric_table(rows)
}

fn net_paragraph(evaluation: Evaluation) -> Text {
  if evaluation.overcharges.count + evaluation.undercharges.count == 0 { return "" }
  net = evaluation.projections?.net else panic("a sample with nothing unchecked is projected")
  "Overcharges less undercharges\n{numeric_table(estimate_rows(net, at_least: none))}\n"
}

fn footnote(tail: Tail) -> Text {
  // The small addition keeps a float just under 95 from being rounded down to 94.99.
  level = Percent.from_float(100 - 200 * tail + 1e-11, :down) else panic("it's below 100")
  """
    Bounds are two-sided, at {level.text().without_trailing_zeros()}% confidence. The difference and ratio bounds are too narrow
    when errors are few, so the verdict uses the conservative ones. Those assume that no unseen
    error is larger than the allowance, or its band's largest invoice or error if that's more.

    """
}

fn estimate_rows(both: Estimates, at_least: i128?) -> List<List<Text>> {
  [
    ["  Whole run", "Estimate", "Lower", "Upper"],
    estimate_row("  Difference", both.difference, at_least),
    estimate_row("  Ratio", both.ratio, at_least),
  ]
}

fn estimate_row(label: Str, estimate: Estimate?, at_least: i128?) -> List<Text> {
  some(Estimate { value, margin }) = estimate else return [label, "n/a", "n/a", "n/a"]
  middle = bounds.to_nearest_integer(value)
  width = margin else return [label, format_cents(middle), "n/a", "n/a"]
  var low = bounds.to_nearest_integer(value - width)
  high = bounds.to_nearest_integer(value + width)

  // A lower bound below the errors that were actually found says nothing.
  if at_least is some(found) { low = max(low, min(found, middle)) }
  [label, format_cents(middle), format_cents(low), format_cents(high)]
}

fn rate(invoices: i128, run_size: Int, rounding: Round) -> Text {
  "{percent(invoices, run_size, rounding)}%"
}

fn percent(invoices: i128, run_size: Int, rounding: Round) -> Percent {
  require 0 <= invoices <= run_size, run_size >= 1

  // However large the run is, one invoice doesn't round up to 0%.
  claim if rounding is :up and invoices >= 1 { result > 0 }

  hundredths = (invoices * 10_000).div_round(run_size, rounding) else panic("the run isn't empty")
  Percent.units(Int(hundredths))
}

fn describe_verdict(plan: Plan, evaluation: Evaluation) -> Text {
  tolerance = "the tolerance of {money.format(plan.terms.tolerance)}"
  low = format_cents(evaluation.overcharges.run_at_least)
  high = format_cents(evaluation.cautious_bound)
  caution = caution_line(evaluation)
  between = "{caution}Overcharges are between {low} and {high}, so they could be on either side of {tolerance}."
  reason = match evaluation.verdict {
    :accept => "{caution}Overcharges are at most {high}, which is within {tolerance}."
    :reject => "Overcharges are at least {low}, which is above {tolerance}."
    :sample_more => "{between}\n{advice(plan, evaluation)}"
    :finish_checking =>
      "No correct amount has been entered for {evaluation.unchecked.size.with_noun("invoice")}."
    :find_records => between
  }

  "Verdict: {evaluation.verdict.label}\n{reason}"
}

fn advice(plan: Plan, evaluation: Evaluation) -> Text {
  size = forecast.size_to_decide(plan, evaluation)
    else return "At this rate no sample would decide it, so look for the lost records first."
  "If the errors go on at this rate, extending the sample to {size.with_commas()} should decide it."
}

// Explains a cautious bound that's above the conservative one in the figures.
fn caution_line(evaluation: Evaluation) -> Text {
  all = evaluation.projections else return ""
  if evaluation.cautious_bound == all.overcharges.cents.high { return "" }
  "A lost invoice may have been overcharged by its own size, or by the allowance if that's more.\n"
}

// What `causes` prints.
pub fn describe_causes(
  plan: Plan,
  evaluation: Evaluation,
  over: Breakdown,
  under: Breakdown,
) -> Text {
  var sections: List<Text> = ["{sample_line(plan)}\n"]
  if evaluation.coverage is :unfinished { sections.push(unchecked_lines(evaluation)) }
  sections.push(found_lines(evaluation, :overcharge, plan.invoice_count()) + cause_table(over))
  sections.push(found_lines(evaluation, :undercharge, plan.invoice_count()) + cause_table(under))
  sections.join("\n")
}

fn cause_table(breakdown: Breakdown) -> Text {
  if breakdown.causes.is_empty() { return "" }
  var rows: List<List<Text>> = [["  Cause", "Found", "Amount"]]
  if breakdown.all.share is not none { rows[0].append(["Invoices", "Estimate", "Lower", "Upper"]) }
  for cause in breakdown.causes { rows.push(cause_row(cause)) }
  rows.push(cause_row(breakdown.all))
  numeric_table(rows)
}

fn cause_row(cause: Cause) -> List<Text> {
  found: List<Text> = ["  {cause.name}", cause.found.with_commas(), format_cents(cause.cents)]
  some(Share { invoices, estimate, cents }) = cause.share else return found
  amounts = [estimate, cents.low, cents.high][..].map(format_cents)
  found + [invoices.text().with_commas()] + amounts
}

// Lines up a table whose first column holds labels, and whose others hold numbers.
fn numeric_table(rows: [List<Text>]) -> Text {
  alignments = List.filled_by(rows[0].size, at => if at == 0 { unicode.Align.left } else { :right })
  unicode.format_table(rows, alignments)
}
