# billing-audit

Draws a stratified sample of phone bills and, once they're checked by hand, estimates the
overcharges and undercharges across the whole billing run. It says whether to accept the run,
reject it or sample more, what caused the errors and which invoices to put right.

Build it with `stet release -o out/billing-audit`.

## An audit

The run is a UTF-8 CSV file with the columns `invoice` and `amount`. Others are only copied into
the list of errors. This example makes up a million invoices, and a script stands in for the people
who check them.

    mkdir -p tmp && sh examples/make-run.sh > tmp/run.csv
    out/billing-audit draw tmp/run.csv tmp/audit --size 300 --seed 2027 --tolerance 1000000

`draw` prints the bands and writes `plan.json` and `sheet-1.csv` in the audit's folder. In the
sheet's `correct` column, enter what each invoice should have been, even if it was right. A blank
means unchecked, and [`lost`](#lost-invoices) that its records are gone. In a spreadsheet, open the
`invoice` column as text, or an id such as MAR12 may be turned into a date, and its row refused. The
`cause` column is optional, and can be added to an older sheet. It names what caused an error, as in
`roaming`, or splits the error's size among several causes, as in `roaming=4.50; tax=0.50`.

    sh examples/fill-sheet.sh tmp/audit/sheet-1.csv
    out/billing-audit report tmp/audit

Part of the report:

    Overcharges: 6 found, for 30.00
      Whole run       Estimate      Lower         Upper
      Difference    129,428.80  23,988.14    234,869.47
      Ratio         131,818.21  26,699.76    236,936.66
      Conservative              44,711.69  1,306,849.50
      Error rate         2.59%      0.89%         5.85%

    Verdict: SAMPLE MORE

`extend` brings the sample to a new total, and puts the new invoices on another sheet. This time
the run is accepted.

    out/billing-audit extend tmp/run.csv tmp/audit --size 600
    sh examples/fill-sheet.sh tmp/audit/sheet-2.csv
    out/billing-audit report tmp/audit

`causes` says which fault to fix first. Part of what it prints:

    out/billing-audit causes tmp/audit

    Overcharges: 12 found, for 60.00
      Cause     Found  Amount  Invoices    Estimate      Lower       Upper
      late fee      8   40.00    16,761   83,803.24  27,441.22  804,633.97
      roaming       4   18.00     9,425   42,410.35   8,269.83  742,332.61
      tax           4    2.00     9,425    4,712.26     918.87  675,603.04
      all          12   60.00    26,185  130,925.85  55,702.44  869,792.56

Found and Amount are the sample's. The rest are for the whole run: how many invoices have the cause,
its difference estimate, and the conservative bounds if it were the only one. They're left out while
an invoice is unchecked, or if the whole run was drawn. An invoice has one error, so **faults that
pull opposite ways on one invoice count only as their net.**

`errors` lists the invoices that were found wrong, as CSV. If the run has other columns, such as the
account to refund, they follow `cause`. The first rows:

    out/billing-audit errors tmp/run.csv tmp/audit

    invoice,billed,correct,overcharged,undercharged,cause
    INV-0080323,93.69,88.69,5.00,0.00,late fee
    "INV-0101283","42.48","37.48","5.00","0.00","roaming=4.50; tax=0.50"
    INV-0161600,999.49,1001.49,0.00,2.00,unbilled calls

| `draw`'s option | Meaning |
|-|-|
| `--size N` | How many invoices to draw, counting the very large ones |
| `--seed N` | The same invoices, options and seed draw the same sample |
| `--tolerance AMOUNT` | The most overcharging that's acceptable across the run |
| `--confidence PERCENT` | 95 by default |
| `--very-large AMOUNT` | Every invoice of this amount or more is drawn. By default, the run's total over the size |
| `--allowance AMOUNT` | The error to allow for on any invoice, however small. By default, the average of the invoices that are neither zero nor very large |
| `--bands N` | The most bands for the other invoices. By default, up to 10 |

An audit that was saved before there were allowances has one of 0.00, and `--allowance 0` repeats
its draw.

| `report`'s verdict | When | Exit code |
|-|-|-|
| Accept | The conservative upper bound on overcharges is within the tolerance | 0 |
| Reject | The conservative lower bound is above it | 1 |
| Sample more | The tolerance lies between them | 3 |
| Finish checking | Some invoices are unchecked, and the others don't reject the run | 4 |

If any invoice is lost, the verdict uses the [cautious bound](#lost-invoices) as its upper bound.

Whatever the verdict, `causes` and `errors` exit with 0, or with 4 while an invoice is unchecked.
Any command exits with 2 if it can't do its job.

A file needn't end with a line break, so **one that's cut short can go unnoticed.** A run then
passes for a smaller one, and a sheet's last amount is read with the digits that are left. Compare
the run's count of invoices, which `draw` and `report` print, with the billing system's.

## Lost invoices

If an invoice's records are gone, and nobody can work out what it should have been, write `lost` in
its `correct` column, in any case. It then counts as if it should have been 0.00, so its whole bill
is an overcharge, and the audit doesn't wait for it. `report` says what was assumed:

    Lost: 2 invoices, counted as overcharged by 2,495.00

`causes` puts it under `(lost)`, whatever its `cause` says. `errors` leaves it off the list, and
says on standard error how many are lost. `extend` doesn't replace it. If the records turn up,
replace the word with the amount.

**A lost invoice stands for the others in its band, as any error does, so a few can get a good run
rejected.** If 30 of a band's 90,000 invoices are drawn, one lost bill of 50.00 adds 150,000.00 to
the estimate. So leave the cell blank while you're still looking.

For some bills, 0.00 isn't the cautious guess:
- **A lost zero bill** would count as correct, so it counts as overcharged by 0.01 in every figure.
- **A lost credit** counts as an undercharge, and adds nothing to the amount on the `Lost:` line.

A lost credit, or a lost bill below the allowance, may have been overcharged by more than the
figures count. So a run is only accepted if the *cautious bound* is within the tolerance. That's the
conservative upper bound with each lost invoice overcharged by its size without the sign, or by the
allowance if that's more. It's never below the ordinary one. **A lost invoice's overcharge that's
above both its size and the allowance can still hide,** and get a bad run accepted.

Under the verdict, "at most" and "between" quote the cautious bound, after a line that explains it
if it's above the ordinary one. If it's all that stops an acceptance, the verdict is to sample more,
or to finish checking if the whole run was drawn.

A verdict to sample more ends with a size that should accept or reject the run, if errors and losses
go on at their rates. If not even the whole run would, it says to look for the lost records first.

## The method

- **Bands and allocation.** A band's largest error is taken to be its largest invoice, or the
  allowance if that's more. The cuts are chosen to make the sum of count × largest error least, and
  the sample is shared by Neyman allocation on that weight.
- **Difference and ratio estimates** are the stratified mean difference and the combined ratio, with
  Student's t bounds. Those bounds are too narrow when errors are few.
- **Conservative bounds** are Stringer's, and so are those on the error rate. They allow for rare
  errors as large as a whole bill or the allowance, so 300 clean invoices from the example's run
  still leave room for overcharges of about 1.8% of it. They assume that no unseen error is larger
  than the allowance, or its band's largest invoice or found error if that's more. **So an unseen
  error above both the allowance and its band's largest invoice can still escape the bounds,** and
  get a run wrongly accepted. If you expect such errors, such as large credits or charges that were
  left off small bills, raise `--allowance`. That takes a larger sample.
- **Rounds.** Each extension is another chance of a wrong verdict, so later rounds use wider
  bounds: 95%, then 98.33%, then 99.16%. That's meant to keep the risk of wrongly accepting within
  5% over all of them. At a confidence of 99.9% or more, choosing each size in order to get a run
  accepted can go a little over the risk that's left.

## What's proved, and what's tested

The proofs cover what happens between reading the files and printing the answers. **Reading and
writing CSV, gathering the entries from an audit's sheets, and the text that's printed are only
tested.** So is how often the bounds, and the verdict that rests on them, are right.

Proved:
- **The sample.** It has exactly the size that was asked for, and the bands' allocations add up
  exactly. It holds only the run's invoices, none of them twice, and every very large one. That each
  band gets its own allocation is only tested.
- **Repeating a draw.** A draw uses only the invoices, the options and the seed, and the order of
  the invoices makes no difference.
- **Extending.** It keeps all that was drawn, and the seed, tolerance, confidence, very large
  amount, allowance and bands. It only succeeds if the saved sample is one of this run, which it
  checks on every call.
- **Writing the sheets.** Each round's sheet gets one row for each invoice that the round drew, with
  the billed amount and nothing entered. The plan is only saved once that sheet is there. A sheet
  can be edited afterward.
- **Reading a row.** A blank `correct` cell records nothing. A filled one records its amount, or
  that it's lost, for that row's invoice alone. A row is refused if it's a repeat, isn't in the
  sample, doesn't have the billed amount or has a `correct` cell that isn't blank, `lost` or an
  amount. Any other well-formed row is taken. Reading an id or an amount from a cell is only tested.
- **Unchecked invoices.** While a drawn invoice is unchecked, the report has no estimates or upper
  bounds, the run isn't accepted, and `report` doesn't exit with 0. An invoice is unchecked if
  nothing is entered for it.
- **Lost invoices.** A lost invoice is never on the list of errors, and never counts as correct. The
  totals found take its correct amount to be 0.00, or -0.01 for a zero bill. It never holds back the
  estimates.
- **The cautious bound.** A run with nothing unchecked is accepted just if this bound is within the
  tolerance. It's never below the conservative upper bound, and equals it if nothing is lost. It's
  at least the drawn invoices' overcharges, with each lost one at its size or the allowance,
  whichever is more. How it's projected over the undrawn invoices is only tested.
- **No errors found.** Unless the whole run was drawn, the upper bounds allow for at least one
  overcharged invoice and one undercharged. That the report rounds those rates up, and so never
  shows 0%, is only tested.
- **The allowance.** Unless the whole run was drawn, the conservative upper bounds on the amounts
  overcharged and undercharged are each at least what was found plus the allowance. A draw has the
  allowance that was asked for, or one above zero if none was. That the default is the average, and
  that the cuts, the shares and the suggested sizes use the allowance, are only tested.
- **Undercharges.** The overcharges and the undercharges found are totaled exactly and separately.
  If the overcharges found are above the tolerance, the run is rejected. Whether a checked invoice
  was right or undercharged makes no difference to the verdict, or to the conservative bounds on the
  overcharges' amount and rate. That it makes none to their estimates is only tested. A lost credit
  wasn't checked, and can hold back an acceptance.
- **Causes.** For each kind of error, the causes' amounts add up exactly to the total found.
  Their estimates add up exactly to the `all` row's, since the largest takes any gap that rounding
  leaves. That the `all` row has the report's figures, that each cent goes to the cause that its
  cell names, and how the estimates are shared and rounded, are only tested.
- **The list of errors.** It gets one row for each drawn invoice whose entered amount isn't the
  billed one, with its id and those two amounts, and no other rows. The rows' order and their other
  cells, including the amount to refund and the account, are only tested. Neither `errors` nor
  `causes` writes a file.

Only tested:
- That a lost invoice gives the estimates and bounds that its assumed amount would, its `Lost:` line
  and `(lost)` row, and that an audit with none has the answers that it had, apart from its
  estimated error rate.
- That the verdict's "at most" is never below what the lost invoices' true amounts would give, so
  an accepted run would also be accepted with those, if none was overcharged by more than both its
  size and the allowance.
- That the suggested size decides an audit whose errors and losses go on at their rates, and that
  there's none only if the whole run wouldn't.
- That nothing in the `cause` column changes a sample or a report.
- Which splits are refused, and each cause's counts, estimate, bounds and place in the table
  (against a plain model, and the report with the other causes taken out).
- That the bands and the allocation are the best ones (against brute force), and that every choice
  is equally likely.
- The estimates and bounds, against worked examples and published tables, and the estimated error
  rate against exact fractions.
- How often the conservative bounds miss the truth. For five kinds of fault, 2,000 simulated
  one-round audits try the amount and the rate of both overcharges and undercharges, and 1,000
  three-round audits try those of overcharges, with the default allowance and again with 0. Another
  1,200 three-round audits try the amounts, with errors as large as the allowance on zero and small
  bills. Errors above both the allowance and their band's invoices are only tried against the bounds
  on the rate of undercharges.
- That the risk of wrongly accepting stays within 5% over several rounds. Besides those audits, it's
  worked out exactly for a run of equal bills and for one of zero bills, with an auditor who sizes
  each of six rounds so as to accept it.
- That earlier audits, and draws with `--allowance 0`, keep their samples and figures.
- That a draw or an extension is refused only when it should be, and that `draw` passes on the
  options that it's given.
- Reading and writing plan.json, the report's text and the suggested sizes.
- That a crash, or two commands at once, can't leave half a round in the plan.

Checked at run time:
- A saved plan is checked against its checksum, and for consistency, each time it's read. `extend`
  also checks its bands and its sample against the run. That catches damage, but not someone who
  changes a plan and also removes or recomputes its checksum.
