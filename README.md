# Court Restitution Payouts

A library that divides defendants' payments among their victims, and a small command that drives it.
It follows the court's priorities across a payer's cases, reduces a joint loss for every codefendant,
holds amounts too small to mail and returns overpayments. NOTES.md gives the priorities, and the other
choices that a court should confirm.

## The command

    stet build
    tmp/main trail demo/burglary.jsonl

prints

    payment,date,payer,purpose,loss,payee,name,amount,check
    R1,2026-03-02,eve,restitution,deductible,ann,Ann Alvarez,200.00,1
    R1,2026-03-02,eve,refund,,eve,Eve Eng,25.00,2
    R2,2026-03-16,dan,restitution,deductible,ann,Ann Alvarez,300.00,1
    R2,2026-03-16,dan,restitution,bicycle,bo,Bo Brandt,4.00,3
    R3,2026-04-15,dan,restitution,claim,mutual,"Prairie Mutual, Inc.",6.50,held
    R3,2026-04-15,dan,restitution,bicycle,bo,Bo Brandt,116.00,3

Eve reaches her limit and gets 25.00 back, which leaves Dan 300.00 of Ann's 500.00. Bo's 4.00 is too
small for March's checks, so it goes out in April's. The insurer gets nothing until both are whole.

The command replays a journal, from a file or standard input, and prints one report as CSV.

| Report | What it lists |
|-|-|
| `checks` | every check so far, numbered from 1 |
| `held` | the money that's waiting for a check, and whose it is |
| `obligations` | each order's limit, what's paid and what remains. Codefendants' amounts overlap |
| `losses` | what's collected on each loss, mailed or not, and what remains |
| `trail` | each share of each payment, with its recipient and its check |
| `summary` | the totals received, paid out, returned and held |

At a bad entry it names the line, prints no report and exits with 1. It exits with 2 for a wrong
command line or an unreadable file, and with 3 if the report can't be written.

## The journal

Each line is a JSON object, as in demo/burglary.jsonl, and may only name ids from earlier lines.
Amounts are numbers of dollars, in whole cents, and dates look like `"2026-03-31"`.

| `type` | Fields |
|-|-|
| `victim` | `id`, `name`, and `kind`: `individual`, `business` or `insurer` |
| `defendant` | `id`, `name` |
| `case` | `id`, and the `date` that restitution was ordered |
| `loss` | `id`, `victim`, `amount` |
| `order` | `case`, `defendant`, `loss`, and optionally a `limit` (the whole loss) and a `priority` (1, the first) |
| `policy` | `cases`: `oldest_first` (the default) or `together`, for the payments that follow |
| `payment` | `id`, `date`, `payer`, `amount` |
| `check_run` | `date`, and the `minimum` that's worth mailing |

Record a joint loss once, with an order for each person who owes it, even if their cases differ.

**Only add to the end of a journal.** The command saves nothing, so it can't tell if a line before a
check run was edited, and would then report checks that differ from those you mailed.

## The library

src/ledger.stet is the entry point, and src/records.stet has what it takes. A call that's refused
fails with a `Refusal`. This is demo/joint_loss.stet:

```stet
// Dan and Eve owe Ann 100.00 together, Eve only up to 40.00. Dan pays most of it first.
import time
import /src/ledger { Ledger }
import /src/records { Case, Defendant, Loss, Order, Payment, Victim }

fn main() {
  date = time.Date { year: 2026, month: 3, day: 2 }
  var books = Ledger.new()
  books.add_victim(Victim { id: "ann", name: "Ann", kind: :individual })
  books.add_defendant(Defendant { id: "dan", name: "Dan" })
  books.add_defendant(Defendant { id: "eve", name: "Eve" })
  books.add_case(Case { id: "CR-1", date })
  books.add_loss(Loss { id: "door", victim: "ann", amount: 100 })
  books.add_order(Order { case: "CR-1", defendant: "dan", loss: "door" })
  books.add_order(Order { case: "CR-1", defendant: "eve", loss: "door", limit: 40 })

  _ = books.receive(Payment { id: "R1", date, payer: "dan", amount: 90 })
  _ = books.receive(Payment { id: "R2", date, payer: "eve", amount: 40 })
  for check in books.issue_checks(date, minimum: 10) {
    Console.print("check {check.number}: {check.amount} to {check.name}")
  }
}
```

It prints `check 1: 100.00 to Ann` and `check 2: 30.00 to Eve`. Each report above is also a method of
`Ledger` that returns records.

## What's proved and what's tested

Proved, for every ledger, of the calls that return:

- No loss is overpaid, and what's mailed to a victim and held for them is never more than their losses.
- No defendant pays more toward a loss than their limit, or anything without an order. A loss or a
  limit never changes once it's recorded.
- Each payment's shares add up to it exactly. Each share is held for, or mailed to, its loss's victim
  or the payer, and what's received equals what's paid out, returned and held.
- A payment reaches a debt only when the payer owes nothing that ranks before it, so an insurer gets
  nothing from a payer who still owes an individual. Money is returned only when they owe nothing.
- A check is the sum of its shares, each share is on at most one, and an issued check never changes.
  A check run leaves nothing held that has reached the minimum.
- A payment is refused only if its id is repeated, its payer is unknown or the total received would
  overflow 64 bits of cents. No refusal changes anything.

Only tested, mostly against a slow model (src/model.tests) and by an audit of a large journal
(test/large.sh):

- The rest of the ranking: businesses, the age of a case and the judge's priority.
- That equal ranks share in proportion, and who gets an odd cent.
- Which amounts under the minimum are held, and how checks are numbered.
- The lists of checks, held money and obligations, reading the journal and writing CSV.

Overflow and lookups by id are checked at run time. A journal of 50,000 cases and 1.2 million payments
takes about 6 seconds and up to 1 GB.
