# billing-audit

`billing-audit` is a command for a billing group that has a million phone bills, and can recheck
only a few hundred. It chooses which invoices to check by hand. From the corrected amounts, it
estimates the overcharges and the undercharges across the whole billing run, and says whether to
accept the run, reject it or sample more. It also shows what caused the errors, and which invoices
to put right.

Read its [limits](#limits) before you rely on a verdict or pay a refund.

## Running an audit

The commands in this example run as shown, in order, from the project's folder.

**1. Build the program, and get the billing run.** A run is a UTF-8 CSV file with the columns
`invoice` and `amount`. Here a script makes up a million invoices.

```sh
stet release -o out/billing-audit
mkdir -p tmp && sh examples/make-run.sh > tmp/run.csv
```

**2. Draw a sample.** The tolerance is the most overcharging that you'd accept across the run.

```sh
out/billing-audit draw tmp/run.csv tmp/audit --size 300 --seed 2027 --tolerance 1000000
```

`draw` divides the invoices into bands by amount, draws from each and prints the bands. It writes
`plan.json`, which records the audit, and `sheet-1.csv`, which lists the invoices to check, in the
audit's folder.

**3. Check the invoices.** In the sheet's `correct` column, enter what each invoice should have
been, even if it was right. A blank means that it's unchecked, and [`lost`](#lost-invoices) means
that its records are gone. The `cause` column is optional. It names what caused an error, as in
`roaming`, or splits the error's size among several causes, as in `roaming=4.50; tax=0.50`. Here a
script stands in for the people who check.

```sh
sh examples/fill-sheet.sh tmp/audit/sheet-1.csv
```

**4. Get the verdict.**

```sh
out/billing-audit report tmp/audit
```

This is part of the report. [The method](#the-method) explains its rows.

```text
Overcharges: 6 found, for 30.00
  Whole run       Estimate      Lower         Upper
  Difference    129,428.80  23,988.14    234,869.47
  Ratio         131,818.21  26,699.76    236,936.66
  Conservative              44,711.69  1,306,849.50
  Error rate         2.59%      0.89%         5.85%

Verdict: SAMPLE MORE
Overcharges are between 44,711.69 and 1,306,849.50, so they could be on either side of the tolerance of 1,000,000.00.
If the errors go on at this rate, extending the sample to 680 should decide it.
```

**5. Sample more, if the report says to.** `extend` brings the sample to a new total, and puts the
new invoices on another sheet.

```sh
out/billing-audit extend tmp/run.csv tmp/audit --size 680
sh examples/fill-sheet.sh tmp/audit/sheet-2.csv
out/billing-audit report tmp/audit
```

This time the run is accepted.

```text
Verdict: ACCEPT
Overcharges are at most 784,916.04, which is within the tolerance of 1,000,000.00.
```

**6. See which fault to fix first.**

```sh
out/billing-audit causes tmp/audit
```

It prints a table like this one for each kind of error.

```text
Overcharges: 13 found, for 65.00
  Cause     Found  Amount  Invoices    Estimate      Lower       Upper
  late fee      9   45.00    16,808   84,038.13  29,957.59  728,331.32
  roaming       4   18.00     8,295   37,325.43   7,278.30  658,964.17
  tax           4    2.00     8,295    4,147.27     808.70  600,235.34
  all          13   65.00    25,102  125,510.83  55,689.12  784,916.04
```

Found and Amount are the sample's. The rest are for the whole run: how many invoices have the cause,
its difference estimate, and the conservative bounds if it were the only one. They're left out while
an invoice is unchecked, or if the whole run was drawn.

**7. List the invoices to put right.**

```sh
out/billing-audit errors tmp/run.csv tmp/audit
```

`errors` prints the invoices that were found wrong, as CSV. If the run has other columns, such as
the account to refund, they follow `cause`. These are the first rows.

```text
invoice,billed,correct,overcharged,undercharged,cause
INV-0080323,93.69,88.69,5.00,0.00,late fee
"INV-0101283","42.48","37.48","5.00","0.00","roaming=4.50; tax=0.50"
INV-0161600,999.49,1001.49,0.00,2.00,unbilled calls
```

## The options of `draw`

The first three are required.

| Option | Meaning |
|-|-|
| `--size N` | How many invoices to draw, counting the very large ones |
| `--seed N` | The same invoices, options and seed draw the same sample |
| `--tolerance AMOUNT` | The most overcharging that's acceptable across the run |
| `--confidence PERCENT` | How sure a verdict has to be, from 50 to 99.99. By default, 95 |
| `--very-large AMOUNT` | Every invoice of this amount or more is drawn. By default, the run's total over the size |
| `--allowance AMOUNT` | The error to allow for on any invoice, however small. By default, the average of the invoices that are neither zero nor very large |
| `--bands N` | The most bands for the invoices that aren't very large. By default, up to 10 |

## Verdicts and exit codes

| `report`'s verdict | When | Exit code |
|-|-|-|
| ACCEPT | The conservative upper bound on overcharges is within the tolerance | 0 |
| REJECT | The conservative lower bound is above it | 1 |
| SAMPLE MORE | The tolerance lies between them | 3 |
| FINISH CHECKING | Some invoices are unchecked, and the others don't reject the run. Or the whole run was drawn, and only the lost records could decide it | 4 |

If any invoice is lost, the verdict uses the [cautious bound](#lost-invoices) as its upper bound.

A verdict to sample more ends with a size that should accept or reject the run, if errors and losses
go on at their rates. If not even the whole run would, it says to look for the lost records first.

Whatever the verdict, `causes` and `errors` exit with 0, or with 4 while an invoice is unchecked.
Any command exits with 2 if it can't do its job.

## Lost invoices

If an invoice's records are gone, and nobody can work out what it should have been, write `lost` in
its `correct` column, in upper or lower case. It then counts as if it should have been 0.00, so its
whole bill is an overcharge, and the audit doesn't wait for it. `report` says what was assumed, as
in `Lost: 2 invoices, counted as overcharged by 2,495.00`.

`causes` puts it under `(lost)`, whatever its `cause` says. `errors` leaves it off the list, and
says on standard error how many are lost. `extend` doesn't replace it. If the records turn up,
replace the word with the amount.

For some bills, 0.00 isn't the cautious guess:
- A lost zero bill would count as correct, so it counts as overcharged by 0.01 in every figure.
- A lost credit counts as an undercharge, and adds nothing to the amount on the `Lost:` line.

A lost credit, or a lost bill below the allowance, may have been overcharged by more than the
figures count. So a run is only accepted if the *cautious bound* is within the tolerance. That's the
conservative upper bound with each lost invoice overcharged by its size without the sign, or by the
allowance if that's more. It's never below the ordinary one. Under the verdict, "at most" and
"between" quote the cautious bound, after a line that explains it if it's above the ordinary one.

## The method

- **Bands and allocation.** A band's largest error is taken to be its largest invoice, or the
  allowance if that's more. The cuts are chosen to make the sum of count × largest error least, and
  the sample is shared by Neyman allocation on that weight.
- **Difference and ratio estimates** are the stratified mean difference and the combined ratio, with
  Student's t bounds.
- **Conservative bounds** are Stringer's, and so are those on the error rate. They allow for rare
  errors as large as a whole bill or the allowance, so 300 clean invoices from the example's run
  still leave room for overcharges of about 1.8% of it. They assume that no unseen error is larger
  than the allowance, or its band's largest invoice or found error if that's more.
- **Rounds.** Each extension is another chance of a wrong verdict, so later rounds use wider
  bounds: 95%, then 98.33%, then 99.16%. That's meant to keep the risk of wrongly accepting within
  5% over all of them.

## Limits

### The bounds and the verdict
- **An unseen error above both the allowance and its band's largest invoice can escape the bounds,**
  and get a run wrongly accepted. If you expect such errors, such as large credits or charges that
  were left off small bills, raise `--allowance`. That takes a larger sample.
- **With an allowance of 0.00, as the oldest audits have, errors on zero bills can get a bad run
  accepted.** A lost zero bill then counts for only 0.01, even in the cautious bound.
- **A lost invoice's overcharge can hide if it's above both its size and the allowance,** and get a
  bad run accepted.
- **A few lost invoices can get a good run rejected,** since each stands for the others in its band,
  as any error does. If 30 of a band's 90,000 invoices are drawn, one lost bill of 50.00 adds
  150,000.00 to the estimate. So leave the cell blank while you're still looking.
- **The difference and ratio bounds are too narrow when errors are few.** The verdict doesn't use
  them.

### Sampling more
- **The size in `draw`'s or `extend`'s note is for the round just drawn, and ignores lost
  invoices.** That's the note that says that a sample is too small. Extend to `report`'s size.
- **Extending a rejected audit, even by one invoice, can turn REJECT into SAMPLE MORE,** since each
  round has wider bounds.
- **At a confidence of 99.9% or more, the risk of wrongly accepting can be a little more than
  that allows,** if each round's size is chosen in order to get the run accepted.

### The files
- **A run's `Total` row is taken for an invoice.** Remove it before you draw.
- **A file that's cut short can go unnoticed,** since it needn't end with a line break. A run then
  passes for a smaller one, so compare the count of invoices that `draw` and `report` print with the
  billing system's.
- **A sheet with no `cause` column that's cut short can put a false refund on the list.** Its last
  amount is read with the digits that are left, so 40.00 may be read as 4.
- **A spreadsheet may turn an id such as MAR12 into a date,** and its row is then refused. Open the
  `invoice` column as text.
- **Ditto marks typed in a text editor can hide a row.** CSV reads all that's between two `"` marks
  as one cell, so an invoice in between counts as unchecked.
- **A plan's checksum catches damage, but not tampering.** Someone who changes a plan can also
  remove or recompute its checksum.

### The causes and the list of errors
- **Faults that pull opposite ways on one invoice count only as their net,** since an invoice has
  one error.
- **No-break spaces aren't trimmed, so one cause can show as two.** Pasted text often has them.
- **A run's column that's named like one of `errors`' own, such as `billed`, gives two columns with
  one heading.** A script that reads the list by heading may get the wrong one.

## What's proved, and what's tested

`stet prove --thorough` proves the claims in the code for every input, and
`stet test --thorough --scripts` runs the tests. A module's tests are beside it in src/. The
commands' are in src/commands/ and src/main.tests, and the scripts in test/ try the built program on
up to a million invoices.

### Proved
The proofs cover what happens between reading the files and printing the answers.

- **The sample.** It has exactly the size that was asked for, and the bands' allocations add up
  exactly. It holds only the run's invoices, none of them twice, and every very large one.
- **Repeating a draw.** A draw uses only the invoices, the options and the seed, and the order of
  the invoices makes no difference.
- **Extending.** It keeps all that was drawn, and the seed, tolerance, confidence, very large
  amount, allowance and bands.
- **Writing the sheets.** Each round's sheet is written with one row for each invoice that the round
  drew, with the billed amount and nothing entered. The plan is only saved once that sheet is there.
  Neither `errors` nor `causes` writes a file.
- **Reading a row.** A blank `correct` cell records nothing. A filled one records its amount, or
  that it's lost, for that row's invoice alone. A row is refused if it's a repeat, isn't in the
  sample, doesn't have the billed amount or has a `correct` cell that isn't blank, `lost` or an
  amount. Any other well-formed row is taken.
- **Unchecked invoices.** While nothing is entered for a drawn invoice, there are no estimates, the
  run isn't accepted, and `report` doesn't exit with 0.
- **Lost invoices.** A lost invoice is never on the list of errors, and never counts as correct. The
  totals found take its correct amount to be 0.00, or -0.01 for a zero bill. It never holds back the
  estimates.
- **The cautious bound.** A run with nothing unchecked is accepted just if this bound is within the
  tolerance. It's never below the conservative upper bound, and equals it if nothing is lost. It's
  at least the drawn invoices' overcharges, with each lost one at its size or the allowance,
  whichever is more.
- **No errors found.** Unless the whole run was drawn, the upper bounds allow for at least one
  overcharged invoice and one undercharged.
- **The allowance.** Unless the whole run was drawn, the conservative upper bounds on the amounts
  overcharged and undercharged are each at least what was found plus the allowance. A draw has the
  allowance that was asked for, or one above zero if none was.
- **Undercharges.** The overcharges and the undercharges found are totaled exactly and separately.
  If the overcharges found are above the tolerance, the run is rejected. Whether an entered amount
  shows an invoice to be right or undercharged makes no difference to the verdict, or to the
  conservative bounds on the overcharges' amount and rate.
- **Causes.** For each kind of error, the causes' amounts add up exactly to the total found. Their
  estimates add up exactly to the `all` row's, since the largest takes any gap that rounding leaves.
- **The list of errors.** It gets one row for each drawn invoice whose entered amount isn't the
  billed one, with its id and those two amounts, and no other rows.

### Checked on every call
A saved plan is checked against its checksum, and for consistency, each time it's read. `extend` and
`errors` also check its bands and its sample against the run. A plan that fails is refused as
damaged.

### Only tested
Nothing else is proved. In particular, these things are only tested.

- **Files and text.** Tests cover reading and writing CSV and plan.json, reading an id or an amount
  from a cell, gathering the entries from an audit's sheets, and all the text that's printed. They
  check that the report has no upper bounds while an invoice is unchecked, and that it rounds the
  upper bound on a rate up, so that it never shows 0%. They also check that a crash, or two commands
  at once, can't leave half a round in the plan.
- **Drawing.** Tests compare the bands and the allocation with the best that brute force finds. They
  check that each band gets its own allocation, that every choice is equally likely, that `draw`
  passes on its options, and that a draw or an extension is refused only when it should be.
- **The allowance.** Tests check that the default is the average, and that the cuts, the shares and
  the suggested sizes use the allowance.
- **The figures.** Tests compare the estimates and bounds with worked examples and published tables,
  and the estimated error rate with exact fractions. They check that undercharges make no difference
  to the estimates of overcharges.
- **How often the conservative bounds miss the truth.** For five kinds of fault, 2,000 simulated
  one-round audits try the amount and the rate of both overcharges and undercharges, and 1,000
  three-round audits try those of overcharges, with the default allowance and again with 0. Another
  1,200 three-round audits try the amounts, with errors as large as the allowance on zero and small
  bills. Errors above both the allowance and their band's invoices are only tried against the bounds
  on the rate of undercharges.
- **The risk of wrongly accepting.** Those audits check that it stays within 5% over several rounds.
  It's also worked out exactly for a run of equal bills and for one of zero bills, with an auditor
  who sizes each of six rounds so as to accept it.
- **Lost invoices.** Tests check that a lost invoice gives the estimates and bounds that its assumed
  amount would, and check its `Lost:` line and its `(lost)` row. They cover how the cautious bound
  is projected over the undrawn invoices: "at most" is never below what the lost invoices' true
  amounts would give, if none was overcharged by more than both its size and the allowance.
- **The suggested sizes.** Tests check that `report`'s size decides an audit whose errors and losses
  go on at their rates, and that there's none only if the whole run wouldn't. They also check the
  size in `draw`'s note.
- **Causes.** Tests check that the `all` row has the report's figures, that each cent goes to the
  cause that its cell names, and which splits are refused. They compare each cause's counts,
  estimate, bounds and place in the table with a plain model. They check that nothing in the `cause`
  column changes a sample or a report.
- **The list of errors.** Tests cover the rows' order and their other cells, including the amount to
  refund and the account.
