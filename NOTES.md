# Notes

## Open questions about the spec
- **What makes a run acceptable?** The spec doesn't say. The user gives a tolerance, which is the
  most overcharging that they'd accept across the run. Undercharges are reported, but they don't
  offset overcharges and don't affect the verdict.
- **Which bounds decide?** The usual bounds on difference and ratio estimates are too narrow when
  errors are rare, and have no width when none is found. So the verdict rests on Stringer bounds,
  which allow for errors that the sample missed.
- **What is "very large"?** The user may say. Otherwise it's the run's total over the sample size.
- **What if some invoices are unchecked?** There's no estimate and no upper bound. Unless the
  checked ones are enough to reject the run, there's a fourth verdict: finish checking.

## Rules that must always hold
1. The bands' allocations add up to exactly the sample size that I asked for.
2. No invoice is drawn twice, even when I sample more.
3. Every very large invoice is in the sample.
4. An unchecked invoice never counts as correct.
5. Finding no errors never tells me that the error rate is zero.
6. Undercharges never hide overcharges.
7. The same invoices, options and seed always give the same sample.
