# Notes

## Rules that must always hold
1. The bands' allocations add up to exactly the sample size that I asked for.
2. No invoice is drawn twice, even when I sample more, and between them the sheets that I'm given
   list exactly the sample, once each.
3. Every very large invoice is in the sample.
4. The same invoices, options and seed always give the same sample.
5. An unchecked or lost invoice never counts as correct.
6. Finding no errors never tells me that the error rate is zero. While any invoice is undrawn, each
   conservative upper bound on an amount is at least what was found plus the allowance.
7. Undercharges never hide overcharges.
8. A run that's overcharged above my tolerance, by errors no larger than the allowance, is accepted
   no more often than my confidence permits, even if they're all on zero bills. The owner has
   accepted one exception, which README.md gives: rounds sized to accept, at 99.9% or more.
9. The verdict's "at most" is never below what the lost invoices' true amounts would give, unless
   one's overcharge exceeds both its size and the allowance.
10. Every cent found is under exactly one cause. For each kind of error, the causes' amounts and
    estimates add up exactly to the report's.
11. Nothing in the `cause` column changes a sample or a report.
12. The list of errors has each invoice that was found wrong once, and no other, so a lost invoice
    is never on it.

## Other rules
- An amount, in a file or an option, has a point and no separators, at most two decimal places and
  at most 15 digits. An invoice's may be zero or negative. One that doesn't fit, such as 5.000 or
  1e6, is refused, and never rounded or skipped.
- A credit is banded, totaled and judged very large by its size without the sign. A credit that was
  too small is an overcharge.
- Ids are compared exactly, apart from spaces around them. A run that repeats one is refused.
- A size above the run's is refused. So is one that can't cover the very large invoices and two
  from each other band.
- Bands are cut only where an amount's first two digits change, and only if the cut lowers the sum
  of count × largest error. By default there's one for each ten places in the sample, up to ten.
- The default allowance averages the invoices without their signs, and is rounded up to a cent. If
  every invoice is zero or very large, it's the very large amount.
- The seed, tolerance, confidence, bands, very large amount and allowance are fixed by the first
  draw.
- A sample can be extended whatever its verdict, and its size chosen after seeing the last round,
  but only from the very same invoices.
- A plan with no checksum is read, and gains one when it's extended. A plan with no allowance has
  one of 0.00, and `--allowance 0` repeats its draw.
- A sheet's rows and columns may be reordered, and columns added. A missing row is unchecked. A row
  that's repeated, isn't in the sample or has a different billed amount is refused, and so is a
  missing sheet.
- A row that has nothing but a cause is skipped, like a blank one. A sheet with two `cause` columns
  is refused by `causes` and `errors` alone.
- Causes lose the spaces around them, and are compared and shown with A to Z in lower case. The
  cause of a correct, unchecked or lost invoice is ignored, even if it's a bad split.
- A split that repeats a name, or has an empty part as `tax=5.00;` does, is bad. `causes` refuses
  it, with its sheet, line and invoice.
- No name is reserved. A cause that's entered as `(none given)` joins the blank ones, `(lost)` joins
  the lost ones, and one that's called `all` gets its own row above the total.
- A cause's count of invoices is rounded to the nearest, halves up. Its estimate is rounded down,
  and the cents still needed to reach the report's go one each to the largest fractions, by name on
  a tie. The report's estimate keeps about 15 digits, so in trillions that may not close the gap.
  The largest cause then takes what's left.
- Causes are listed by estimate, largest first, and then by name in character order. If they have no
  estimates, they go by amount.
- `errors` lists invoices in order of id, with each cause as it was entered. Its cells and headings
  lose the spaces around them, and all but its four amounts are marked for a spreadsheet as ids are.
- `causes` and `errors` refuse any audit that `report` would. `errors` also refuses any run that
  `extend` would.
- A lost credit adds to the `Lost:` line's count.
- If the whole run was drawn and some are lost, the report says how many couldn't be checked.
- An audit or a sheet is never overwritten. An interrupted command may leave a sheet that the plan
  doesn't count yet. While it's untouched, the same command reuses it, even if it has no `cause`
  column, and one that would draw differently is refused. Once it has amounts or `lost`, a
  report is refused until the plan counts it.
- A bound that the sample can't give is shown as n/a. If no error of a kind is found, only its upper
  bounds are shown. If the whole run is drawn, only the totals found are.
- A lower bound on overcharges or undercharges isn't shown below what was found, unless the
  estimate itself is. Error rates are rounded up, apart from their lower bounds.
- The estimated error rate is the bands' rates, weighted by their counts of invoices, and rounded
  just once, to a hundredth of a percent.
- The size that's suggested for sampling more is a quarter above what would just be enough, if
  errors and losses went on at their rates in each band, and at most the whole run.
