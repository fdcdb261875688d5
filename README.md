# billing-audit

Draws a stratified sample of phone bills and, once they're checked by hand, estimates the
overcharges and undercharges across the whole billing run. It says whether to accept the run,
reject it or sample more.

Build it with `stet release -o out/billing-audit`.

## An audit

The run is a UTF-8 CSV file with the columns `invoice` and `amount`. Others are ignored. This
example makes up a million invoices, and a script stands in for the people who check them.

    mkdir -p tmp && sh examples/make-run.sh > tmp/run.csv
    out/billing-audit draw tmp/run.csv tmp/audit --size 300 --seed 2027 --tolerance 1000000

`draw` prints the bands and writes `plan.json` and `sheet-1.csv` in the audit's folder. In the
sheet's `correct` column, enter what each invoice should have been, even if it was right. A blank
means unchecked.

    sh examples/fill-sheet.sh tmp/audit/sheet-1.csv
    out/billing-audit report tmp/audit

Part of the report:

    Overcharges: 6 found, for 30.00
      Whole run       Estimate      Lower         Upper
      Difference    137,649.41  17,543.12    257,755.69
      Ratio         138,703.53  18,635.91    258,771.14
      Conservative              39,701.35  1,130,072.78
      Error rate         2.76%      0.79%         7.64%

    Verdict: SAMPLE MORE

`extend` brings the sample to a new total, and puts the new invoices on another sheet. This time
the run is accepted.

    out/billing-audit extend tmp/run.csv tmp/audit --size 600
    sh examples/fill-sheet.sh tmp/audit/sheet-2.csv
    out/billing-audit report tmp/audit

| `draw`'s option | Meaning |
|-|-|
| `--size N` | How many invoices to draw, counting the very large ones |
| `--seed N` | The same invoices, options and seed draw the same sample |
| `--tolerance AMOUNT` | The most overcharging that's acceptable across the run |
| `--confidence PERCENT` | 95 by default |
| `--very-large AMOUNT` | Every invoice of this amount or more is drawn. By default, the run's total over the size |
| `--bands N` | The most bands for the other invoices. By default, up to 10 |

| `report`'s verdict | When | Exit code |
|-|-|-|
| Accept | The conservative upper bound on overcharges is within the tolerance | 0 |
| Reject | The conservative lower bound is above it | 1 |
| Sample more | The tolerance lies between them | 3 |
| Finish checking | Some invoices are unchecked, and the others don't reject the run | 4 |

Any command exits with 2 if it can't do its job.

## The method

- **Bands and allocation.** A band's errors are assumed to scale with its largest invoice. The cuts
  are chosen to make the sum of count × largest invoice least, and the sample is shared by Neyman
  allocation on that weight.
- **Difference and ratio estimates** are the stratified mean difference and the combined ratio, with
  Student's t bounds. Those bounds are too narrow when errors are few.
- **Conservative bounds** are Stringer's, and so are those on the error rate. They allow for rare
  errors as large as a whole bill, so 300 clean invoices still leave room for overcharges of about
  1.5% of the run. They assume that no unseen error is larger than both the largest invoice and the
  largest error in its band. That holds for overcharges unless a bill should have been negative,
  but a small bill can be undercharged by far more.
- **Rounds.** Each extension is another chance of a wrong verdict, so later rounds use wider
  bounds: 95%, then 98.33%, then 99.16%. That keeps the risk of wrongly accepting within 5% over
  all of them.

## What's proved, and what's tested

Proved:
- The bands' allocations add up exactly to what's being shared, and a sample that's drawn or
  extended has exactly the size that was asked for.
- It holds only the run's invoices, none of them twice, and every very large one. Extending it keeps
  all that was drawn.
- A blank `correct` cell records no amount. Unless every drawn invoice has an amount, there are no
  estimates or upper bounds, and the run isn't accepted.
- Unless the whole run was drawn, the upper bounds on how many invoices are overcharged and
  undercharged are each at least one, and one invoice never rounds up to 0%.
- If the overcharges found are above the tolerance, the run is rejected, whatever was undercharged.

Only tested:
- The statistics: that the bands and the allocation are the best ones (against brute force), that
  every choice is equally likely, and the estimates and bounds (against worked examples, published
  tables, and 2,000 simulated one-round audits whose truth is known).
- That a draw is refused only when it should be, and that it's repeatable.
- Reading and writing the files, the report's text and the suggested sizes.
- That a crash, or two commands at once, can't leave half a round.

A saved plan is checked for consistency each time it's read. It isn't protected against tampering.
