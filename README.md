# Court Restitution Payouts

A library that divides defendants' payments among their victims, and a small command that drives it.
It follows the court's priorities across a payer's cases, reduces a joint loss for every codefendant,
holds amounts too small to mail, returns overpayments and follows bounced payments, void checks,
amended losses and new names. NOTES.md gives the priorities, and the other choices that a court should
confirm.

## The command

    stet build
    tmp/main trail demo/burglary.jsonl

prints

    payment,date,payer,purpose,loss,payee,name,amount,check
    R1,2026-03-02,eve,restitution,deductible,ann,Ann Alvarez,200.00,1
    R1,2026-03-02,eve,refund,,eve,Eve Eng,25.00,2
    R2,2026-03-16,dan,restitution,deductible,ann,Ann Alvarez,300.00,1
    R2,2026-03-16,dan,restitution,bicycle,bo,Bo Brandt,4.00,3
    R3,2026-04-15,dan,restitution,claim,mutual,"Prairie Mutual, Inc.",6.50,held
    R3,2026-04-15,dan,restitution,bicycle,bo,Bo Brandt,116.00,3

Eve reaches her limit and gets 25.00 back, which leaves Dan 300.00 of Ann's 500.00. Bo's 4.00 is too
small for March's checks, so it goes out in April's. The insurer gets nothing until both are whole.

The command replays a journal, from a file or standard input, and prints one report. All but
`unconfirmed` are CSV.

| Report | What it lists |
|-|-|
| `checks` | every check so far, numbered from 1, with the date if it was `voided` |
| `held` | the money that's waiting for a check, and whose it is |
| `obligations` | each order's limit, what's paid, what remains and what its defendant is `short` in all. Codefendants' amounts overlap, and `short` repeats on each of a defendant's rows |
| `losses` | what's collected on each loss, mailed or not, and what remains |
| `trail` | each share of each payment, with its recipient and its check, or `held` or `bounced` |
| `summary` | the totals received, paid out, returned, held and short, without bounced payments or void checks |
| `bounces` | each bounce in order, with its date, what's `mailed` of that payment and how much of that is still `short` |
| `unconfirmed` | a `confirm` entry for each check that has none yet and isn't void, by number, with no heading |

At a bad entry it names the line, prints no report and exits with 1. It exits with 2 for a wrong
command line or an unreadable file, and with 3 if the report can't be written (141 for a closed pipe).

## The journal

Each line is a JSON object, as in demo/burglary.jsonl, and may only name ids from earlier lines.
Amounts are numbers of dollars, in whole cents, and dates look like `"2026-03-31"`. A name or an id
needs a letter or a digit, and can't have a control character, such as a tab, a line break or a mark
that changes the direction of text.

| `type` | Fields |
|-|-|
| `victim` | `id`, `name`, and `kind`: `individual`, `business` or `insurer` |
| `defendant` | `id`, `name` |
| `case` | `id`, and the `date` that restitution was ordered |
| `loss` | `id`, `victim`, `amount` |
| `order` | `case`, `defendant`, `loss`, and optionally a `limit` (the whole loss) and a `priority` (1, the first) |
| `policy` | `cases`: `oldest_first` (the default) or `together`, for the money that's divided from then on. `refunds`: `mail` (the default) or `apply`, for the check runs that follow. Give either or both, and the other stays as it was |
| `payment` | `id`, `date`, `payer`, `amount` |
| `check_run` | `date`, and the `minimum` that's worth mailing |
| `confirm` | a check that you mailed: `check`, `date`, `purpose`, `payee`, `name` and `amount`, as in `checks` |
| `bounce` | the id of a `payment` that bounced, and the `date` |
| `void` | the number of a `check` that won't be cashed, and the `date` |
| `amend` | the id of a `loss`, and its new total `amount` |
| `rename` | the id of a `victim` or of a `defendant`, but not both, and their new `name` |

Record a joint loss once, with an order for each person who owes it, even if their cases differ.

**A mistyped year in a case's date changes who is paid.** Any real date is accepted. A case that's dated
`0226-06-01` by mistake counts as the oldest, so under `oldest_first` it's paid before the payer's other
cases with the same kind of victim.

A new victim, defendant, case, loss or payment is refused if its id differs from an earlier one of
that type only in letter case, white space or invisible characters, and the message gives the earlier
spelling. So after `R3`, both `r3` and `R 3` are repeats, in an old journal too. Nothing else counts
as a repeat: `R-3` and `R03` are new receipts, and would be paid out. Ids are printed, and must be
referred to, exactly as they were recorded.

### Waiting refunds

A payment that's entered just before its order becomes a refund. Under `mail`, the next check run
sends it back. Under `apply`, that run first takes each unmailed refund line of `trail`, in order. If
its payer owes nothing at that point, it stays. Otherwise it's divided as a payment of that amount
would be. Its line goes, and the new lines, any remaining refund last, come at the end of the trail,
with the original payment's id and date. They count as held from then, and the run goes on as usual.
Until that run, the reports still show the refund.

### Bounced payments and void checks

    {"type":"bounce","payment":"R2","date":"2026-05-04"}
    {"type":"void","check":3,"date":"2026-05-04"}

Either is a bad entry if its payment or check doesn't exist yet, or has already bounced or been
voided. The id or the number stays taken.

**A check run doesn't wait for a payment to clear.** It mails shares and refunds from every payment
that's recorded, so if one then bounces, the court's account is short by all that was mailed. To be
safe, record a payment only once it has cleared. Before you close a case, check `short` in
`obligations` as well as `remaining`.

**A bounce** leaves the payment's held lines and repayments in `trail`, as `bounced`. They count for
nothing, so those debts reopen, for codefendants too. Its mailed lines still count, since the payee
keeps the money, and the payer is *short* by their sum. The payer is then settled. A bounce doesn't
settle codefendants, so what one has held for an insurer is still mailed, though their debt to an
individual has reopened. So is their waiting refund, unless the policy is `apply`.

**A codefendant is refunded if a bounced payment's mailed money has already covered their joint loss.**
Suppose that Dan's 100.00 is mailed to Ann and then bounces. If Eve owes the same 100.00 and pays it, she
gets it all back, though the court's account is short. Only Dan can make that good.

**A repayment** is the first line whenever a payer who is short has money divided. It has no loss,
payee, name or check, and is never mailed. In `bounces`, it covers the payer's earlier bounces first.

**Settling** takes just these lines of one payer's out of the trail:

- their repayments and held refunds;
- at a bounce, their held lines from payments that were recorded after the bounced one;
- then, with those debts reopened, their held lines for debts that rank behind one that they now owe,
  under the policy in force.

What each payment had in them is divided as a payment would be now, in the order that the payments were
recorded, and the new lines come last. All other lines stay where they are, even if the payer is still
short. So a run still mails what a payer who is short has held from before the bounced payment.

**A void** holds the check's lines again, where they are in the trail, for a later run. But lines of a
bounced payment become `bounced`, and no longer make their payer short. Those payers are then settled,
in the lines' order, and so is the payee of a refund who is short. The check can still be confirmed.

**A void settles each of its payers once, and doesn't go round again.** Settling a later payer can
reopen a joint loss for an earlier one. What the earlier one has held for an insurer may then still be
mailed, though they owe an individual again.

### Amended losses

    {"type":"amend","loss":"deductible","amount":650.00}

From that line on, the loss has that amount, higher or lower. It's the new total, and not what remains,
and the latest amendment stands. The loss keeps its victim, its rank and its place in the reports. An
order with no `limit` is for the whole loss as amended, and `obligations` gives that as its limit. An
order with its own `limit` keeps it, even if it was equal to the loss.

An amendment moves no money, and nobody is settled. Money that's divided later, and later check runs,
go by the new amount. So if a loss rises, what's already held for an insurer is still mailed, and so is
a waiting refund, unless the policy is `apply`.

It's a bad entry if the loss is unknown, or if a `loss` entry couldn't have that amount. **It's also a
bad entry if the amount is less than what's already collected on the loss,** mailed or held, since the
victim would then have more than their loss. The message gives what's collected, and amending the loss
to just that stops any more from going to it.

### New names

    {"type":"rename","victim":"ann","name":"Ann Brandt"}

The latest name stands, and may be the same as before. Later checks, `held`, `bounces` and the lines of
`trail` that name no check use it. A check that's already issued keeps its name, in `checks`,
`unconfirmed` and `confirm`, and on the lines of `trail` that name it. So to reissue a check to a new
name, add the `rename` and a `void` before the next run. Someone of the other type with the same id
isn't renamed. It's a bad entry if the id is unknown, or if a new victim couldn't have that name.

### What can't be recorded

- An order's own limit can't be changed.
- A loss can't be amended to less than what's collected on it, mailed or held.
- A loss can't be amended to 0.00, even if nothing is collected on it.
- A bounce or a void can't be undone.
- A void check that's cashed after all can't be recorded.

### Confirming checks

**Only add to the end of a journal, and confirm each run's checks as you mail them.** Add the
`check_run`, mail the checks that `unconfirmed` lists, and append those same lines:

    tmp/main unconfirmed journal.jsonl >> journal.jsonl

The journal has to end with a line break first. Each line that's added looks like this:

    {"type":"confirm","check":3,"date":"2026-04-30","purpose":"restitution","payee":"bo","name":"Bo Brandt","amount":120.00}

It's a bad entry unless the lines before it issue exactly that check, and the message says what they
give instead. So if an edit changes a confirmed check, the journal is refused until you undo it. A
confirmation moves no money, and may be repeated. `unconfirmed` says what the journal gives today, so
for older checks, compare it with what you really mailed before you append it.

**An edit that changes no confirmed check still goes unnoticed,** since the command saves nothing. It
may change what's held, who is credited with a payment, or a check that you haven't confirmed yet.
Deleting a `bounce`, a `void`, an `amend` or a `rename` is such an edit, until a later check that
depends on it is confirmed. Deleting a `confirm` line isn't noticed either, except that `unconfirmed`
lists its check again.

## The library

To use it in another project, run `stet add THIS_FOLDER county/restitution` there, and import
`county/restitution`. restitution.stet lists the types, and the methods are in src/ledger.stet and
src/settling.stet. A call that's refused fails with a `Refusal`. This is demo/joint_loss.stet:

```stet
// Dan and Eve owe Ann 100.00 together, Eve only up to 40.00. Dan pays most of it first.
import restitution { Case, Defendant, Ledger, Loss, Order, Payment, Victim }
import time

fn main() {
  date = time.Date { year: 2026, month: 3, day: 2 }
  var books = Ledger.new()
  books.add_victim(Victim { id: "ann", name: "Ann", kind: :individual })
  books.add_defendant(Defendant { id: "dan", name: "Dan" })
  books.add_defendant(Defendant { id: "eve", name: "Eve" })
  books.add_case(Case { id: "CR-1", date })
  books.add_loss(Loss { id: "door", victim: "ann", amount: 100 })
  books.add_order(Order { case: "CR-1", defendant: "dan", loss: "door" })
  books.add_order(Order { case: "CR-1", defendant: "eve", loss: "door", limit: 40 })

  _ = books.receive(Payment { id: "R1", date, payer: "dan", amount: 90 })
  _ = books.receive(Payment { id: "R2", date, payer: "eve", amount: 40 })
  for check in books.issue_checks(date, minimum: 10) {
    Console.print("check {check.number}: {check.amount} to {check.name}")
  }
}
```

It prints `check 1: 100.00 to Ann` and `check 2: 30.00 to Eve`. Each report above is also a method of
`Ledger` that returns records. `books.confirm(check)` confirms a check, and
`books.set_refund_policy(:apply)` sets the policy for refunds. `books.bounce(id, date)` and
`books.void(number, date)` record a bounce and a void, and `books.voided_on(number)` gives a void's
date. A repayment is a `Share` whose `payee` is none. `books.amend_loss(id, amount)` amends a loss,
and fails with `:below_collected` if more than that is already collected.
`books.rename(:victim(id), name)` renames a victim, and `:defendant(id)` a defendant. Each `Obligation`
has its defendant's `short`. `books.visit_trail(row => …)` reads a long trail without listing it.

## What's proved and what's tested

### Proved

These hold for every ledger, from the records that the library takes to those that it returns. Sums
leave out void checks and `bounced` lines, unless a rule says otherwise.

- **Records.** Each person, case, loss and order is recorded as it's given. Its terms never change,
  except that a loss can be amended and a person renamed. A record or a payment is refused just when
  it's a repeat, names something unknown or would take all the payments, bounced or not, past 64 bits
  of cents. A refusal changes nothing.
- **Losses and limits.** No loss is overpaid. What's mailed to a victim and held for them is never more
  than their losses, as last amended. No defendant pays more toward a loss than their limit, or
  anything without an order. An order with no limit is for the whole loss as amended.
- **Every cent.** Each payment's lines in `trail`, `bounced` ones included, add up to it exactly. Each
  line is a repayment, or is for its loss's victim or the payer. It has the name on its check, or else
  their latest name. In `summary`, `received` plus `short` equals `paid_out` plus `returned` plus
  `held`.
- **Turns.** Money reaches a debt only if the payer is left owing nothing that comes before it. That
  goes by the kind of victim, then the case's date (unless the policy in force is `together`), then the
  judge's priority. Money becomes a refund only if the payer is left owing nothing. This holds for new
  payments, applied refunds and settled money alike, **at the moment that the payer's money is
  divided.** An individual can be owed again afterward, through an order, an amendment, a bounce, a
  void or the settling of a codefendant. What's held for an insurer may then still be mailed.
- **Equal debts.** Debts of equal standing get the same fraction of what the payer owes on them, each
  to within a cent. That's for one new payment, and the rounding can add up over many.
- **Holding.** A check run leaves money held just when it's under the minimum and is for a victim whom
  someone still owes. It mails all the rest.
- **Checks.** They're numbered from 1, with no number skipped or used twice. A check has its run's date
  and its payee's name at that run, and never changes. A run returns just the checks that it issued.
- **Waiting refunds.** Under `mail`, a check run only mails what's held. Under `apply`, it mails no
  refund to someone who still owes, and the only lines that it takes out of the trail are unmailed
  refunds to payers who owed money.
- **Bounces and voids.** Each is accepted just when its payment or check exists and hasn't already
  bounced or been voided. It changes only its own lines and those of the payers whom it settles, and
  adds lines only for them. No check run mails money from a payment that has bounced, or a refund to
  someone who is short. A new payment first repays all that it can of what its payer is short, and
  nobody repays more than that.
- **Settling** takes just the three kinds of line that are listed above, and leaves none of that
  payer's held money out of turn. That money is still in turn at the end of a bounce, and of a void
  that settles one payer. Where the court puts none of a payer's other orders before a debt, a void
  takes nothing that's held for it, and a bounce nothing that's from an earlier payment.
- **Old lines are forgotten.** After a bounce or a void, the ledger keeps no more lines that were taken
  out of the trail than the trail has rows and there are checks. Time and bytes aren't proved.
- **Renames.** One is accepted just when its victim or defendant is recorded. It changes that name and
  nobody else's, no line's money and no check. `checks`, `unconfirmed` and `summary` return the same
  just after it as just before.
- **Amendments.** One is accepted just when its loss is recorded and the new amount is at least what's
  collected on it. It changes that amount and nothing else: no other loss, no limit that the court
  gave, and not the loss's victim, rank or place in `losses`. `trail`, `checks`, `held` and `summary`
  return the same just after it as just before.
- **Confirmations.** One is accepted just when the ledger has issued exactly that check, and it moves
  no money. `unconfirmed` lists, by number, just the checks that aren't confirmed or void. The line
  that's written for a check has that check's details.
- **The reports agree with the money that moved.**
  - `checks` has every check once. Each is the sum of the lines of `trail` that name it, except a void
    check, which no line names.
  - `held` has one row for each payee with money held, which gives its sum.
  - `obligations` has one row for each order, with its case, its victim, its limit, what's paid,
    what remains and what its defendant is short.
  - `losses` gives what's collected on each loss, and `summary` gives the totals.
  - `bounces` has one row for each bounce, in order, with what's mailed of that payment and how much of
    that is still short.
- **Entries.** Once the command has read a journal's entry, it passes it to the ledger unaltered, and
  the entry fails just when the ledger refuses it.
- **No crashes.** Applying an entry that has been read, or making a report, never crashes, so no sum
  overflows. Like the other proofs, this supposes that memory doesn't run out.

The court's ranking is `comes_before` in src/priority.stet, which is the rule in NOTES.md. No proof can
show that it's the one your court wants.

### Only tested

These are tested by examples, against a slow model that checks every cell of every report
(src/model.tests), and by an audit of a large journal (test/large.sh).

- The command: reading the journal, even the lines that `unconfirmed` wrote, stopping at a bad entry,
  printing the reports and the exit codes. Also the `remaining` column of `losses`, and that an entry
  does nothing besides what it asks of the ledger.
- Which spellings count as one id, and so as a repeat (src/spellings.tests).
- Who gets an odd cent.
- That applied refunds and settled money are shared among equal debts as a new payment is, and that
  settled money first repays what its payer is short. Both use the same proved function as a new
  payment.
- The order in which waiting refunds are applied, and where their new lines go in `trail`.
- The order in which a void settles its payers, and in which a settled payer's payments are divided
  again, each in one piece.
- Which payee gets which number within one check run, and the order of the rows in `held`,
  `obligations` and `losses`.
- That the `short` column of `bounces` adds up to the one in `summary`.
- That a journal with no bounce, void or rename gives the same reports as in earlier versions, but for
  the `short` column of `obligations`.
- That a void settles each of its payers just once.
- The time that bounces and voids take for a payer with 10,000 victims (test/large_settling.sh).
- Which reason a refusal gives, and the earlier spelling, the check or the amount that it names.
- That another project can add the library and use it (test/library.sh).

### Checked at run time

An amount is positive, a minimum isn't negative, a priority is at least 1, a date is real, a name or an
id can be read, a policy sets something and a rename names one person. In a journal, a bad value is a
bad entry. **In the library it's a panic, and not a `Refusal`,** as when you amend a loss to 0.00. So
check a value from outside first, as in `Amount.of(typed)`.

### Time and memory

A journal of 50,000 cases and 1.2 million payments takes about 5 seconds and under 1 GB, with or without
12,000 bounces, 3,000 voids and 180,000 amendments. Each check run looks at every payee with money held,
so 2,500 runs over 50,000 of them take up to 30 seconds.

Settling looks at each of the payer's orders, and each payment that it divides again costs as much as a
new one. For a payer with 10,000 victims:

| Journal | Time | Memory |
|-|-|-|
| 24 payments held, one bounce and 500 voids | 0.4 s | 0.1 GB |
| One bounce, and all 10,000 checks voided | 2 s | 0.03 GB |
| 240 payments held, of which 20 bounce at once | 2 s | 0.5 GB, or 0.7 for `trail` |
| 240 payments held, and then the first 10 bounce, so that all the rest are divided 10 times | 13 s | 2.1 GB |
