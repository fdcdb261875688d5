# Reviews

## 2027-01-07, at 50d5609

Two bugs, both in what `report` says when invoices are lost. No wrong sample, total, estimate or
refund was found, and no panic.

### What was tried
- About 1,800 random audits of up to 600 invoices, with credits, zero bills, 15-digit amounts, each
  option's extremes, extensions and lost invoices. The totals, difference estimates and list of
  errors matched a separate model, the causes added up, and `lost` gave the same figures as 0.
- 1,500 runs with odd ids (quotes, formulas, line breaks, control characters), through `draw`,
  `report` and `errors`, and odd spellings of amounts and of `lost`.
- Pipes, links, one audit inside another, files cut short, and six `extend`s at once.
- A million invoices, with up to 999,000 drawn and 99,900 causes. No command took over 4 s.

### Bugs
**1. `report` suggests a size that "should decide it" when no size can.**
- Input: invoices I00001 to I20000, with the odd ones 1.00 and the even ones 100.00. Draw with
  `--size 100 --seed 1 --tolerance 40000`. On each sheet, enter `lost` where the invoice's number
  leaves 1 when divided by 20, and the billed amount elsewhere.
- What it did: with 4 of the 34 small bills lost, it said "If the errors go on at this rate,
  extending the sample to 240 should decide it." At 240, with 11 of 81 lost, the verdict is still
  SAMPLE MORE: "Overcharges could then be 136,392.25", over three times the tolerance. With all
  20,000 drawn, it's FINISH CHECKING.
- The right answer: a size that would give a verdict at that rate, or else no size, and that the
  lost bills are in the way. NOTES.md says that the suggestion is "a quarter above what would just
  be enough". Here 140 more bills are checked by hand on a promise that can't be kept. (With 0 in
  place of `lost`, 240 does decide it.)

**2. `report` says that every invoice was checked when some are lost, and can then rule out any
overcharge.**
- Input: A 50.00, B 50.00 and C -10.00, drawn with `--size 3 --seed 1 --tolerance 100`. Enter 50.00
  for A and B, and `lost` for C.
- What it did: after the `Lost:` line, it said "Every invoice in the run was checked" and
  "Overcharges are at most 0.00". With `--tolerance 5`, the same sheet gets "Every invoice in the
  run was checked", then FINISH CHECKING and "Overcharges could then be 10.00". It says that all
  were checked even if all are lost.
- The right answer: that every invoice was drawn, and one couldn't be checked. ACCEPT is right at
  100, but not "at most 0.00": nobody checked C, and the program itself allows that it was
  overcharged by 10.00. SPEC.md says that finding no errors never produces a claim that the error
  rate is zero.

### For the owner to decide
Each of these was seen, and could hurt. The first three are NOTES.md's open questions.
1. **Losing a large credit's records can get a bad run accepted.** Take 1,000 bills of 50.00 and a
   credit of -20,000.00 that should have been -30,000.00, with `--size 100 --seed 1 --tolerance
   5000`. The true amount gives REJECT, and a blank FINISH CHECKING. `lost` gives ACCEPT, "at most
   1,863.08", since only the allowance of 50.00 is held against the credit.
2. **`lost` doesn't always give the verdict that 0.00 does,** as the ticket asks, and the exception
   is a common one. In README.md's example, 349 of the 600 drawn bills are below the allowance. If
   INV-0202793 (10.80) is lost, the verdict is SAMPLE MORE, with no size. With 0, it's ACCEPT.
3. **One lost zero bill holds up the audit for good,** with no estimates, though the ticket says
   that it no longer waits. The only way on is to enter an amount that nobody checked, and 0 counts
   as correct.
4. **A sheet that's cut short can put a false refund on the list.** If a sheet with no `cause`
   column ends `C,40.00,4` in place of `C,40.00,40.00`, `errors` says to refund 36.00, and exits
   with 0. The owner accepted this gap before there was a list of refunds.
5. **Rare errors above the allowance and their band escape the bounds,** as README.md warns. With
   10,000 bills of 10.00, ten of them overcharged by 500.00, a sample of 300 and a tolerance of
   2,000, the run was accepted for 144 of 200 seeds.
6. **A plan can be edited once its checksum is deleted,** as README.md warns. Raising the tolerance
   that way turned a REJECT into an ACCEPT, with no notice.
7. **A no-break space isn't trimmed,** and pasted text often has one. `causes` then shows two rows
   that both read `roaming`, and splits the fault between them. `lost` with one is refused.

## 2027-01-07, at 7740035

A second review, of what the first left out. One small new bug, in the estimated error rate. No
wrong sample, amount, bound or refund was found, and no panic. The code hasn't changed since the
first review, so its two bugs still stand.

### What was tried
- 600 random audits of three rounds each, against a separate model of the conservative bounds, the
  difference and ratio estimates and their bounds, the error rates and the verdict. All matched,
  apart from the bug below.
- Following `report`'s suggested sizes, with nothing lost. All 480 clean audits were accepted in the
  next round. Of 500 with errors, all reached a verdict, and 499 the right one.
- The exact risk of accepting a bad run of a million equal bills, 3,000 of them wrong, if up to 20
  rounds are sized to accept it. In the model, it was within the confidence from 90% to 99.9%.
- 200 audits drawn by four earlier commits, and extended by this one. Samples and figures matched.
- 300 `extend`s killed at random and repeated, standard output on a full disk, odd paths and seeds,
  and whether 1,500 two-round draws were even.
- Sheets with other encodings, separators and line endings, and causes with quotes, line breaks,
  control characters or 3 MB of text.
- A million invoices with 42 columns (500 MB), in 639 bands. No command took over 1 s.

### Bugs
**1. The estimated error rate is wrong in a small run, and can be rounded down.**
- Input: 400 invoices of 50.00, drawn with `--size 300 --seed 1 --tolerance 1000`. Enter 45.00 for
  any one, and 50.00 for the rest.
- What it did: `Error rate  0.25%  0.25%  2.00%`. The estimate equals its own lower bound, as if all
  100 undrawn invoices were right, though the difference estimate of 6.67 does project to them.
- The right answer: 0.34%. One in 300 is 0.333%, and NOTES.md says that error rates are rounded up.
- It errs both ways. With `--size 250`, it gave 0.50% for 0.40%. With 300 of 1,000, it gave 0.30%
  for 0.34%. The gap is at most half an invoice, so it hardly shows in a run of a million, and it
  changes no amount or verdict.

### For the owner to decide
Each of these was seen, and could hurt.
1. **An audit from before allowances still accepts a bad run of zero bills.** Take 90,000 bills of
   45.00 and 10,000 zero bills, of which 2,500 were owed 45.00. Drawn at 0771373 with `--size 300
   --tolerance 100000`, today's `report` accepts it for 52 of 100 seeds. The owner asked that such
   audits keep their figures, but the only sign is `Allowance:  0.00`. Should `report` warn?
2. **Extending to the size in `draw`'s note seldom gets a clean run accepted.** It fell short in 439
   of 480 audits. Take 20,000 correct bills of 50.00, with `--size 100 --seed 1 --tolerance 10000`.
   The note says "it needed about 370". Extended to 370, it says 500, and then 560, 620, 660 and
   700, with SAMPLE MORE each time. The note is true of the round just drawn, but doesn't say that
   the next needs more. `report` suggests 630 from the start.
3. **Drawing one more invoice can undo a REJECT.** Take the same bills, with `--size 300 --seed 1
   --tolerance 5000`, and enter 0 for five. That's REJECT, "at least 5,411.62". Extended to 301,
   with the new one correct, it's SAMPLE MORE, and nothing says that the run was rejected before.
4. **The list of errors can have two columns with one heading.** If the run has a date under
   `billed`, `errors` prints `billed` twice, and a script that reads by heading gets the date in
   place of the amount. The same goes for `overcharged`, the amount to refund, and for `cause`.
5. **Ditto marks in the `cause` column can hide a row,** if they're typed in a text editor. Draw A,
   B and C with `--size 3 --tolerance 12`, and enter the rows `A,40.00,35.00,tax`, `B,50.00,45.00,"`
   and `C,60.00,55.00,"`. As CSV, C's row is B's cause. So C is reported as unchecked and is left
   off the refunds, and REJECT becomes FINISH CHECKING. It can't get a run accepted.
6. **A run's `Total` row is taken for an invoice.** That doubles the run's total and the default very
   large amount, as from 3,500.00 to 7,000.00. It shows in the table of bands and on the sheet.
