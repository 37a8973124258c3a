# Reviews

## 2027-01-09, at 1c64f78
**No bug found.**

### What I tried
- 10,000 random journals against a model of my own, written from README.md and NOTES.md. They mixed
  joint losses, limits, ties, both policies, bounces, voids and amendments, with amounts from a cent to
  near the 64-bit limit. Every cell of the seven CSV reports matched, and the lines from `unconfirmed`
  were always accepted back.
- Odd amounts, dates, names and ids, repeated and misspelled fields, byte-order marks, CR LF, bad
  UTF-8, deep nesting and a 30 MB name. Each was read rightly, or refused with its line number.
- A journal that's cut short, doubled, linked, replaced while it's read, or given its own
  `unconfirmed`. A full disk and closed input and output.
- 200,000 tied debts, 50 codefendants on 2,000 losses, one victim of 50,000 payers, and 200,000 each of
  applied refunds, bounces and voids. Each took under 3 seconds. The one costly shape is 7 below.
- The library from another project: amending, confirming, voiding, bouncing and copying a ledger.

### For the owner to decide
I saw each of these. SPEC.md, README.md and NOTES.md allow them, but each could hurt someone.

1. **A loss can't be lowered below what's collected, even if none of it has been mailed.** Dan's 300.00
   is held on Ann's 500.00, and the court lowers it to 200.00. The `amend` is refused, and voiding a
   mailed check first doesn't help. If you amend to 300.00 instead, the next run mails Ann 100.00 more
   than the court allows. If that payment bounces, Dan owes 300.00 again, unless you remember to amend
   once more. This is the open question in NOTES.md.
2. **An insurer's check can go out while its payer owes an individual.** Dan owes Ann and an insurer
   100.00 each and pays 250.00. Ann's loss is then amended to 400.00. The next run mails the insurer
   100.00 and refunds Dan 50.00, though he owes Ann 300.00. The insurer is also paid after a late
   order or a codefendant's bounce, and when a void settles two payers and the second one's money leaves
   a joint loss. You chose this for amendments and bounces. No report warns of it before the run.
3. **`obligations` shows a payer as paid up when their only payment bounced.** Dan's 100.00 is mailed to
   Ann and then bounces. His row says 100.00 paid and 0.00 remaining. Only `bounces` says that he's
   100.00 short, so a clerk who goes by `obligations` could close his case.
4. **A small debt can get nothing for years.** Dan owes Ann 100,000.00 and Bo 40.00, at equal rank, and
   pays 10.00 a month for 20 years. Bo's exact share is 0.96, and he gets 0.00, since each payment is
   rounded by itself. Also, 9.00 that's held under a minimum of 10.00 stays held if the payer stops.
5. **A receipt that's retyped with other punctuation is paid out again.** `R3`, `R-3` and `R03`, each
   for the same 50.00 on a loss of 100.00, give Ann 100.00 and Dan a refund of 50.00.
6. **An edit that leaves the confirmed checks alone isn't noticed.** With Dan and Eve on one loss,
   the payment behind a confirmed check can be credited to either, and the journal is accepted.
7. **Bounces are costly for a payer with thousands of victims.** One payer has 10,000 victims and makes
   240 payments of 200.00, all held under the minimum. That takes 1 second and 0.4 GB. With 20 of them
   bounced it takes 14 seconds and 4.8 GB, for every report.
8. **An insurer waits only for those whom the payer still owes.** Dan's limit on Ann's 100.00 is 40.00.
   Of his 100.00 the insurer gets 60.00, while Ann is still waiting for 60.00 from Eve.

## 2027-01-09, at dae7267
**One bug: a 2 MB journal can use up the machine's memory.** I found no wrong amount.

### Bug: voiding checks after a bounce takes tens of gigabytes
**Input.** Dan owes 10,000 victims 5,000.00 each. One run mails them 200,000.00 and a payment of
200.00, which then bounces. He pays 200.00 a month for two years, and the clerk voids the 500 checks
that were never cashed. This prints the journal, given the number of voids:

```python
import json, sys
def put(type, **fields): print(json.dumps({"type": type, **fields}))
date = "2026-01-05"
put("defendant", id="dan", name="Dan")
put("case", id="c", date=date)
for i in range(10000):
    put("victim", id=f"v{i}", name=f"V {i}", kind="individual")
    put("loss", id=f"l{i}", victim=f"v{i}", amount=5000)
    put("order", case="c", defendant="dan", loss=f"l{i}")
put("payment", id="R0", date=date, payer="dan", amount=200000)
put("payment", id="R1", date=date, payer="dan", amount=200)
put("check_run", date=date, minimum=10)
put("bounce", payment="R1", date=date)
for i in range(24):
    put("payment", id=f"S{i}", date=date, payer="dan", amount=200)
    put("check_run", date=date, minimum=10)
for i in range(int(sys.argv[1])): put("void", check=i + 1, date=date)
```

**Right answer.** Each report, in about the memory that it takes with no voids. The trail stays under
300,000 lines, and README.md gives 8 seconds and 1.3 GB for 1.2 million payments with 3,000 voids.

**What it did,** for `summary`:

| Voids | Time | Memory |
|-|-|-|
| 0 | 0.1 s | 0.07 GB |
| 50 | 9 s | 2.6 GB |
| 200 | 33 s | 10 GB |
| 500 | I stopped it at 54 s | 20 GB and rising, on a machine with 24 |

Every report replays the whole journal, so on an office computer the clerk then gets no report for any
case. A void can't be undone, so that lasts.

It also happens with nothing held beforehand. Dan owes 10,000 victims 500.00 each, and one run mails
them two payments of 100,000.00. The second bounces, and the clerk voids that run's checks and runs
again. The trail has 20,000 lines, and takes 24 seconds and 10 GB. Without the bounce it takes under a
second and 0.03 GB.

This is related to 7 in the last review, and README.md warns that settling is costly. I call it a bug
since one bounce is enough, and each void then adds 50 MB to every later report.

### What else I tried
- 3,000 random journals with bounces, voids, late orders and both policies, checked without a model.
  Doubling each check run, shuffling the people and cases, and amending a loss up and back each changed
  no amount. Bouncing and voiding everything left all totals at 0.00. Once everyone had paid off, nothing
  was held or short, and each payer's good payments less their refunds equaled their `paid`.
- The same journals through the program at 18f7e9b, before amendments. All eight reports were identical.
- Every Unicode character inside an id, from another project that uses the library. Repeats and
  refusals were as NOTES.md says. Also Persian, Japanese and Hawaiian names, and names that look like
  JSON or a formula.
- Journals in UTF-16, with bare CRs or ending in NULs, a folder for a journal, and voids of check 0 and
  of the extreme numbers. Each was refused.
- 50,000 victims with 20 years of weekly payments, 10 codefendants on 10,000 losses, 500 refunds applied
  to 10,000 victims, and one victim's check from 100,000 payers voided 49 times. Each took under 7 seconds.

### For the owner to decide
I saw each of these. SPEC.md, README.md and NOTES.md allow them, and the last review doesn't list them.

1. **A small bounce can give much of a lost check to other victims.** Dan owes Ann and Bo 1,000.00 each,
   and pays 400.00 and 2.00. Each is mailed 201.00, and the 2.00 bounces. Ann's check is lost, so you void
   it. The next run mails her 110.62, and Bo another 88.38. With no bounce she gets her 201.00.
2. **A payee's name can't be corrected once they have a confirmed check.** If Ann's name is misspelled
   or changes, voiding her check only issues another to the same name. Editing her `victim` line gets the
   journal refused, even though that check is void, unless you alter its `confirm` too.
3. **A refund is mailed without waiting for the payment to clear.** Dan owes 100.00 and pays 5,000.00.
   A run on the same day refunds him 4,900.00, and then his payment bounces. The account is 5,000.00 short.
4. **A codefendant is refunded while the account is short on their joint loss.** Dan's 100.00 is mailed to
   Ann and bounces. Eve, who owes the same 100.00, pays it and gets it all back. Only Dan can make it good.
5. **A loss that the court vacates can't be closed.** An `amend` to 0.00 is refused, as the ticket asks,
   even with nothing collected. If you amend to 0.01, the next payment sends its victim a check for a cent.
6. **A mistyped year changes who is paid.** A case dated `0226-06-01` is accepted, and is paid before
   the payer's other cases with the same kind of victim.
