// The text that the commands print.
import unicode
import ./money
import ./plan { Plan }

pub fn describe_plan(plan: Plan) -> Text {
  terms = plan.terms
  var rows: List<List<Text>> = [["Band", "From", "To", "Invoices", "Total", "Drawn"]]
  for at, band in plan.bands {
    rows.push([
      if band.smallest >= plan.very_large { "very large" } else { "{at + 1}" },
      money.format(band.smallest),
      money.format(band.largest),
      band.count.with_commas(),
      money.format(band.total),
      plan.drawn_from(band).size.with_commas(),
    ])
  }

  count = plan.invoice_count().with_commas()
  size = plan.drawn.size.with_commas()
  rows.push(["all", "", "", count, money.format(plan.bands.sum(band => band.total)), size])
  """
    Sample:     {size} of {count} invoices, from seed {terms.seed}, in {plan.rounds.with_noun("round")}
    Very large: {money.format(plan.very_large)} or more
    Tolerance:  {money.format(terms.tolerance)} of overcharges, at {terms.confidence.text().without_trailing_zeros()}% confidence

    {numeric_table(rows)}
    """
}

// Lines up a table whose first column holds labels, and whose others hold numbers.
fn numeric_table(rows: [List<Text>]) -> Text {
  alignments = List.filled_by(rows[0].size, at => if at == 0 { unicode.Align.left } else { :right })
  unicode.format_table(rows, alignments)
}
