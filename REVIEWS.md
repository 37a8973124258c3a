# Reviews

## 2027-01-09, at 1c64f78
**No bug found.**

### What I tried
- 10,000 random journals against a model of my own, written from README.md and NOTES.md. They mixed
  joint losses, limits, ties, both policies, bounces, voids and amendments, with amounts from a cent to
  near the 64-bit limit. Every cell of the seven CSV reports matched, and the lines from `unconfirmed`
  were always accepted back.
- Odd amounts, dates, names and ids, repeated and misspelled fields, byte-order marks, CR LF, bad
  UTF-8, deep nesting and a 30 MB name. Each was read rightly, or refused with its line number.
- A journal that's cut short, doubled, linked, replaced while it's read, or given its own
  `unconfirmed`. A full disk and closed input and output.
- 200,000 tied debts, 50 codefendants on 2,000 losses, one victim of 50,000 payers, and 200,000 each of
  applied refunds, bounces and voids. Each took under 3 seconds. The one costly shape is 7 below.
- The library from another project: amending, confirming, voiding, bouncing and copying a ledger.

### For the owner to decide
I saw each of these. SPEC.md, README.md and NOTES.md allow them, but each could hurt someone.

1. **A loss can't be lowered below what's collected, even if none of it has been mailed.** Dan's 300.00
   is held on Ann's 500.00, and the court lowers it to 200.00. The `amend` is refused, and voiding a
   mailed check first doesn't help. If you amend to 300.00 instead, the next run mails Ann 100.00 more
   than the court allows. If that payment bounces, Dan owes 300.00 again, unless you remember to amend
   once more. This is the open question in NOTES.md.
2. **An insurer's check can go out while its payer owes an individual.** Dan owes Ann and an insurer
   100.00 each and pays 250.00. Ann's loss is then amended to 400.00. The next run mails the insurer
   100.00 and refunds Dan 50.00, though he owes Ann 300.00. The insurer is also paid after a late
   order or a codefendant's bounce, and when a void settles two payers and the second one's money leaves
   a joint loss. You chose this for amendments and bounces. No report warns of it before the run.
3. **`obligations` shows a payer as paid up when their only payment bounced.** Dan's 100.00 is mailed to
   Ann and then bounces. His row says 100.00 paid and 0.00 remaining. Only `bounces` says that he's
   100.00 short, so a clerk who goes by `obligations` could close his case.
4. **A small debt can get nothing for years.** Dan owes Ann 100,000.00 and Bo 40.00, at equal rank, and
   pays 10.00 a month for 20 years. Bo's exact share is 0.96, and he gets 0.00, since each payment is
   rounded by itself. Also, 9.00 that's held under a minimum of 10.00 stays held if the payer stops.
5. **A receipt that's retyped with other punctuation is paid out again.** `R3`, `R-3` and `R03`, each
   for the same 50.00 on a loss of 100.00, give Ann 100.00 and Dan a refund of 50.00.
6. **An edit that leaves the confirmed checks alone isn't noticed.** With Dan and Eve on one loss,
   the payment behind a confirmed check can be credited to either, and the journal is accepted.
7. **Bounces are costly for a payer with thousands of victims.** One payer has 10,000 victims and makes
   240 payments of 200.00, all held under the minimum. That takes 1 second and 0.4 GB. With 20 of them
   bounced it takes 14 seconds and 4.8 GB, for every report.
8. **An insurer waits only for those whom the payer still owes.** Dan's limit on Ann's 100.00 is 40.00.
   Of his 100.00 the insurer gets 60.00, while Ann is still waiting for 60.00 from Eve.
