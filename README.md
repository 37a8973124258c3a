# Court Restitution Payouts

This program is for a county clerk who receives small payments from people who were ordered to repay
their victims. It divides each payment under the court's priorities, says which checks to mail, and
keeps a trail from every payment to its recipients. One payer may have several cases, and several
people may owe one loss together, each up to their own limit.

The clerk keeps a text file, called the *journal*, and a command reads it and prints reports. The same
work is offered as [a library](#the-library), for a programmer who is building the court's own system.

## From orders to mailed checks

Build the command by running `stet build` in this folder. It's written to tmp/main. The steps below run
as shown, from the same folder. Keep a real journal somewhere safer than tmp/.

**1. Record the court's orders.** Each line of the journal is one entry. Here Dan must repay 100.00 to
Ann and 400.00 to her insurer.

```sh
cat > tmp/journal.jsonl <<'END'
{"type":"victim","id":"ann","name":"Ann Alvarez","kind":"individual"}
{"type":"victim","id":"mutual","name":"Prairie Mutual","kind":"insurer"}
{"type":"defendant","id":"dan","name":"Dan Dole"}
{"type":"case","id":"CR-1","date":"2026-01-05"}
{"type":"loss","id":"door","victim":"ann","amount":100.00}
{"type":"loss","id":"claim","victim":"mutual","amount":400.00}
{"type":"order","case":"CR-1","defendant":"dan","loss":"door"}
{"type":"order","case":"CR-1","defendant":"dan","loss":"claim"}
END
```

**2. Record each payment,** once it has cleared, by adding it to the end of the journal.

```sh
cat >> tmp/journal.jsonl <<'END'
{"type":"payment","id":"R1","date":"2026-03-02","payer":"dan","amount":60.00}
{"type":"payment","id":"R2","date":"2026-03-16","payer":"dan","amount":45.00}
END
```

**3. Run the checks.** Add a `check_run` with the smallest amount that's worth mailing. The report
`unconfirmed` then lists the checks to mail.

```sh
echo '{"type":"check_run","date":"2026-03-31","minimum":10.00}' >> tmp/journal.jsonl
tmp/main unconfirmed tmp/journal.jsonl
```

```text
{"type":"confirm","check":1,"date":"2026-03-31","purpose":"restitution","payee":"ann","name":"Ann Alvarez","amount":100.00}
```

**4. Mail those checks, and confirm them.** You write and mail the checks yourself. Then add the same
lines to the journal, which has to end with a line break first. After that, `unconfirmed` lists nothing.

```sh
tmp/main unconfirmed tmp/journal.jsonl >> tmp/journal.jsonl
```

**5. See where the money went.** Ann was paid in full before the insurer got anything. The insurer's
5.00 is under the minimum, so it's held for a later run.

```sh
tmp/main trail tmp/journal.jsonl
```

```text
payment,date,payer,purpose,loss,payee,name,amount,check
R1,2026-03-02,dan,restitution,door,ann,Ann Alvarez,60.00,1
R2,2026-03-16,dan,restitution,door,ann,Ann Alvarez,40.00,1
R2,2026-03-16,dan,restitution,claim,mutual,Prairie Mutual,5.00,held
```

Repeat these steps as orders and payments arrive. demo/burglary.jsonl is a longer journal, with two
cases, a joint loss and a refund.

### What confirming protects

**Only add to the end of a journal, and confirm each run's checks as you mail them.** The command saves
nothing, and works every check out again each time that it reads the journal.

A `confirm` is a bad entry unless the lines before it issue exactly that check, and the message says
what they give instead. So if an edit changes a confirmed check, the journal is refused until you undo
it. A confirmation moves no money, and may be repeated. `unconfirmed` says what the journal gives today,
so for older checks, compare it with what you really mailed before you append it.

**An edit that changes no confirmed check still goes unnoticed.** It may change what's held, who is
credited with a payment, or a check that you haven't confirmed yet. Deleting a `bounce`, a `void`, an
`amend` or a `rename` is such an edit, until a later check that depends on it is confirmed. Deleting a
`confirm` line isn't noticed either, except that `unconfirmed` lists its check again.

## Who is paid, and when

A payment goes to its payer's debts in this order:

1. Individuals come first, then businesses and then insurers, across all of the payer's cases.
2. Within each of those kinds, the oldest case comes first, unless the court's policy is to pay cases
   together. Cases with the same date rank equally.
3. After that, the order with the lower priority number comes first.

Debts that rank equally share the money in proportion to what the payer still owes on each. A payment
on a joint loss reduces it for every codefendant. Whatever the payer doesn't owe becomes a *refund*.

Each share is *held* for its payee until a check run. The run mails a payee all that's held for them, if
that reaches the minimum. It also mails any refund, and what's held for a victim whom nobody owes any
more, however small. Any other small amount stays held, with no time limit.

NOTES.md has the finer points, such as who gets an odd cent. A court should confirm those, and this
order, before it relies on them.

## The reports

`tmp/main REPORT JOURNAL` reads a journal from the start and prints one report. If you name no file, it
reads standard input. Every report but `unconfirmed` is CSV, which a spreadsheet can open.

| Report | What it lists |
|-|-|
| `checks` | every check so far, numbered from 1, with the date if it was `voided` |
| `held` | the money that's waiting for a check, and whose it is |
| `obligations` | each order's limit, what's paid, what remains and what its defendant is `short` in all. Codefendants' amounts overlap, and `short` repeats on each of a defendant's rows |
| `losses` | what's collected on each loss, mailed or not, and what remains |
| `trail` | each share of each payment, with its recipient and its check, or `held` or `bounced` |
| `summary` | the totals received, paid out, returned, held and short, without bounced payments or void checks |
| `bounces` | each bounce in order, with its date, what's `mailed` of that payment and how much of that is still `short` |
| `unconfirmed` | a `confirm` entry for each check that has none yet and isn't void, by number, with no heading |

At a bad entry the command names the line, prints no report and exits with 1. It exits with 2 for a wrong
command line or an unreadable file, and with 3 if the report can't be written (141 for a closed pipe).

## The journal

Each line is a JSON object, and may only name ids from earlier lines. Entries take effect in the order
that they're recorded. The dates on payments, check runs, bounces and voids are only labels, so a receipt
that's entered late never changes an earlier check.

Amounts are numbers of dollars, in whole cents, and dates look like `"2026-03-31"`. A name or an id
needs a letter or a digit, and can't have a control character, such as a tab, a line break or a mark
that changes the direction of text.

| `type` | Fields |
|-|-|
| `victim` | `id`, `name`, and `kind`: `individual`, `business` or `insurer` |
| `defendant` | `id`, `name` |
| `case` | `id`, and the `date` that restitution was ordered |
| `loss` | `id`, `victim`, `amount` |
| `order` | `case`, `defendant`, `loss`, and optionally a `limit` (the whole loss) and a `priority` (1, the first) |
| `policy` | `cases`: `oldest_first` (the default) or `together`, for the money that's divided from then on. `refunds`: `mail` (the default) or `apply`, for the check runs that follow. Give either or both, and the other stays as it was |
| `payment` | `id`, `date`, `payer`, `amount` |
| `check_run` | `date`, and the `minimum` that's worth mailing |
| `confirm` | a check that you mailed: `check`, `date`, `purpose`, `payee`, `name` and `amount`, as in `checks` |
| `bounce` | the id of a `payment` that bounced, and the `date` |
| `void` | the number of a `check` that won't be cashed, and the `date` |
| `amend` | the id of a `loss`, and its new total `amount` |
| `rename` | the id of a `victim` or of a `defendant`, but not both, and their new `name` |

Record a joint loss once, with an order for each person who owes it, even if their cases differ.

**A mistyped year in a case's date changes who is paid.** Any real date is accepted. A case that's dated
`0226-06-01` by mistake counts as the oldest, so under `oldest_first` it's paid before the payer's other
cases with the same kind of victim.

A new victim, defendant, case, loss or payment is refused if its id differs from an earlier one of
that type only in letter case, white space or invisible characters, and the message gives the earlier
spelling. So after `R3`, both `r3` and `R 3` are repeats. **Nothing else counts as a repeat, so `R-3`
and `R03` are new receipts, and would be paid out.** Ids are printed, and must be referred to, exactly as
they were recorded.

## Special cases

### Waiting refunds

A payment that's entered just before its order becomes a refund. Under the policy `mail`, the next
check run sends it back. Under `apply`, that run first takes each unmailed refund in `trail`, in order. If
its payer owes nothing at that point, it stays. Otherwise it's divided as a payment of that amount
would be. Its line goes, and the new lines, any remaining refund last, come at the end of the trail,
with the original payment's id and date. They count as held from then, and the run goes on as usual.
Until that run, the reports still show the refund.

### Bounced payments and void checks

    {"type":"bounce","payment":"R2","date":"2026-05-04"}
    {"type":"void","check":3,"date":"2026-05-04"}

Either is a bad entry if its payment or check doesn't exist yet, or has already bounced or been
voided. The id or the number stays taken.

**A check run doesn't wait for a payment to clear.** It mails shares and refunds from every payment
that's recorded, so if one then bounces, the court's account is short by all that was mailed. To be
safe, record a payment only once it has cleared. Before you close a case, check `short` in
`obligations` as well as `remaining`.

**A bounce** leaves the payment's held lines and repayments in `trail`, as `bounced`. They count for
nothing, so those debts reopen, for codefendants too. Its mailed lines still count, since the payee
keeps the money, and the payer is *short* by their sum. The payer is then *settled*, as described
below. A bounce doesn't settle codefendants, so what one has held for an insurer is still mailed, though
their debt to an individual has reopened. So is their waiting refund, unless the policy is `apply`.

**A codefendant is refunded if a bounced payment's mailed money has already covered their joint loss.**
Suppose that Dan's 100.00 is mailed to Ann and then bounces. If Eve owes the same 100.00 and pays it, she
gets it all back, though the court's account is short. Only Dan can make that good.

**A repayment** is the first line whenever a payer who is short has money divided. It makes good all
that it can of what they're short, before any victim gets anything. It has no loss, payee, name or check,
and is never mailed. In `bounces`, it covers the payer's earlier bounces first.

**Settling** divides some of a payer's unmailed money again, now that their debts have changed. It takes
just these lines of theirs out of the trail:

- their repayments and held refunds;
- at a bounce, their held lines from payments that were recorded after the bounced one;
- then, with those debts reopened, their held lines for debts that rank behind one that they now owe,
  under the policy in force.

What each payment had in them is divided as a payment would be now, in the order that the payments were
recorded, and the new lines come last. All other lines stay where they are, even if the payer is still
short. So a run still mails what a payer who is short has held from before the bounced payment.

**A void** holds the check's lines again, where they are in the trail, for a later run. But lines of a
bounced payment become `bounced`, and no longer make their payer short. Those payers are then settled,
in the lines' order, and so is the payee of a refund who is short. The check can still be confirmed.

**A void settles each of its payers once, and doesn't go round again.** Settling a later payer can
reopen a joint loss for an earlier one. What the earlier one has held for an insurer may then still be
mailed, though they owe an individual again.

### Amended losses

    {"type":"amend","loss":"deductible","amount":650.00}

From that line on, the loss has that amount, higher or lower. It's the new total, and not what remains,
and the latest amendment stands. The loss keeps its victim, its rank and its place in the reports. An
order with no `limit` is for the whole loss as amended, and `obligations` gives that as its limit. An
order with its own `limit` keeps it, even if it was equal to the loss.

An amendment moves no money, and nobody is settled. Money that's divided later, and later check runs,
go by the new amount. So if a loss rises, what's already held for an insurer is still mailed, and so is
a waiting refund, unless the policy is `apply`.

It's a bad entry if the loss is unknown, or if a `loss` entry couldn't have that amount. **It's also a
bad entry if the amount is less than what's already collected on the loss,** mailed or held, since the
victim would then have more than their loss. The message gives what's collected, and amending the loss
to just that stops any more from going to it.

### New names

    {"type":"rename","victim":"ann","name":"Ann Brandt"}

The latest name stands, and may be the same as before. Later checks, `held`, `bounces` and the lines of
`trail` that name no check use it. A check that's already issued keeps its name, in `checks`,
`unconfirmed` and `confirm`, and on the lines of `trail` that name it. So to reissue a check to a new
name, add the `rename` and a `void` before the next run. Someone of the other type with the same id
isn't renamed. It's a bad entry if the id is unknown, or if a new victim couldn't have that name.

## What can't be recorded

- An order's own limit can't be changed.
- A loss can't be amended to less than what's collected on it, mailed or held.
- A loss can't be amended to 0.00, even if nothing is collected on it.
- A bounce or a void can't be undone.
- A void check that's cashed after all can't be recorded.

## The library

To use it in another project, run `stet add THIS_FOLDER county/restitution` there, and import
`county/restitution`. restitution.stet lists the types, and the methods are in src/ledger.stet and
src/settling.stet. A call that's refused fails with a `Refusal`. This is demo/joint_loss.stet:

```stet
// Dan and Eve owe Ann 100.00 together, Eve only up to 40.00. Dan pays most of it first.
import restitution { Case, Defendant, Ledger, Loss, Order, Payment, Victim }
import time

fn main() {
  date = time.Date { year: 2026, month: 3, day: 2 }
  var books = Ledger.new()
  books.add_victim(Victim { id: "ann", name: "Ann", kind: :individual })
  books.add_defendant(Defendant { id: "dan", name: "Dan" })
  books.add_defendant(Defendant { id: "eve", name: "Eve" })
  books.add_case(Case { id: "CR-1", date })
  books.add_loss(Loss { id: "door", victim: "ann", amount: 100 })
  books.add_order(Order { case: "CR-1", defendant: "dan", loss: "door" })
  books.add_order(Order { case: "CR-1", defendant: "eve", loss: "door", limit: 40 })

  _ = books.receive(Payment { id: "R1", date, payer: "dan", amount: 90 })
  _ = books.receive(Payment { id: "R2", date, payer: "eve", amount: 40 })
  for check in books.issue_checks(date, minimum: 10) {
    Console.print("check {check.number}: {check.amount} to {check.name}")
  }
}
```

It prints `check 1: 100.00 to Ann` and `check 2: 30.00 to Eve`. Each report above is also a method of
`Ledger` that returns records, and these methods do the rest:

| Method | What it does |
|-|-|
| `confirm(check)` | It confirms a check. |
| `set_case_order(:together)`, `set_refund_policy(:apply)` | They set the court's two policies. |
| `bounce(id, date)`, `void(number, date)` | They record a bounce and a void. |
| `voided_on(number)` | It gives the date on which a check was voided. |
| `amend_loss(id, amount)` | It amends a loss, and fails with `:below_collected` if more is already collected. |
| `rename(:victim(id), name)` | It renames a victim, or with `:defendant(id)` a defendant. |
| `visit_trail(row => …)` | It reads a long trail without first listing it. |

A refund is a `Share` with no `loss`, and a repayment has no `payee` either.

**In the library, a bad value is a panic, and not a `Refusal`,** as when you amend a loss to 0.00. So
check a value from outside first, as in `Amount.of(typed)`.

## What's proved and what's tested

A rule that's *proved* has been shown by Stet's compiler to hold for every possible set of orders and
payments. A rule that's *only tested* has held for each of the many that were tried.

### Proved

The proofs begin once an entry has been read, and end with the figures for a report, before it's
printed. Sums leave out void checks and `bounced` lines, unless a rule says otherwise.

**Nobody gets or pays too much.**

- No loss is overpaid. What's mailed to a victim and held for them is never more than their losses, as
  last amended.
- No defendant pays more toward a loss than their limit, or anything without an order. An order with no
  limit is for the whole loss as amended.

**Every cent is accounted for.**

- Each payment's lines in `trail`, `bounced` ones included, add up to it exactly.
- Each line is restitution to its loss's victim, a refund to the payer or a repayment. Restitution and
  refunds have the name on their check, or else their payee's latest name.
- In `summary`, `received` plus `short` equals `paid_out` plus `returned` plus `held`.

**Victims are paid in turn.**

- Money reaches a debt only if the payer is left owing nothing that comes before it, in
  [the order above](#who-is-paid-and-when). It becomes a refund only if they're left owing nothing at
  all. No proof can show that this order is the one that your court wants.
- That holds for new payments, applied refunds and settled money alike, but only **at the moment that
  the money is divided.** An individual can be owed again afterward, through an order, an amendment, a
  bounce, a void or the settling of a codefendant. What's held for an insurer may then still be mailed.
- Of one new payment, debts that rank equally get the same fraction of what the payer owes on them,
  each to within a cent. The rounding can add up over many payments.

**A check run mails what it should.**

- It holds back an amount that's under the minimum and is for a victim whom someone still owes, and it
  mails every other amount.
- Checks are numbered from 1, with no number skipped or used twice. A check has its run's date and its
  payee's name at that run, and never changes. A run reports just the checks that it issued.
- No run mails money from a payment that has bounced, or a refund to someone who is short.
- Under `mail`, a run only mails what's held. Under `apply`, it mails no refund to someone who still
  owes, and the only lines that it takes out of the trail are unmailed refunds to payers who owed money.
- A confirmation is accepted if exactly that check was issued, and not otherwise. It moves no money.

**The reports agree with the money that moved.**

- `checks` has every check once. Each is the sum of the lines of `trail` that name it, and no line names
  a void check.
- `held` has one row for each payee with money held, which gives its sum.
- `obligations` has one row for each order, with its case, its victim, its limit, what's paid, what
  remains and what its defendant is short.
- `losses` gives what's collected on each loss, and `summary` gives the totals.
- `bounces` has one row for each bounce, in order, with what's mailed of that payment and how much of
  that is still short.
- `unconfirmed` lists, by number, just the checks that aren't confirmed or void. The line that's written
  for a check has that check's details.

**What you enter is what's recorded.**

- No entry is dropped or altered once it has been read, and no refusal is hidden. A refused entry
  changes nothing.
- Each person, case, loss and order is recorded as it's given. Its terms never change, except that a
  loss can be amended and a person renamed.
- Those and payments are refused for three reasons, and no others: the entry is a repeat, it names
  something unknown, or all the payments, bounced or not, would come to more than
  92,233,720,368,547,758.07.
- Recording an entry that has been read, or making a report, never crashes, and no sum overflows. Like
  the other proofs, this supposes that the computer doesn't run out of memory.

**A correction changes only what it should.**

- A bounce or a void is accepted if its payment or check exists and hasn't already bounced or been
  voided, and not otherwise. It changes only its own lines and those of the payers whom it settles, and
  adds lines only for them.
- A new payment first repays all that it can of what its payer is short, and nobody repays more than
  that.
- Settling takes just the three kinds of line that are listed above, and leaves none of that payer's
  held money out of turn. That money is still in turn at the end of a bounce, and of a void that settles
  one payer.
- If none of a payer's other orders comes before a debt, settling at a void takes nothing that's held
  for it. Settling at a bounce takes nothing that's held for it from an earlier payment.
- Lines that were taken out of the trail don't pile up in memory. After a bounce or a void, the program
  remembers no more of them than the number of lines in the trail plus the number of checks.
- An amendment is accepted if its loss is recorded and the new amount is at least what's collected on
  it, and not otherwise. It changes that amount and nothing else, so `trail`, `checks`, `held` and
  `summary` are the same just after it as just before.
- A rename is accepted if its victim or defendant is recorded, and not otherwise. It changes that name
  and nobody else's, and moves no money. `checks`, `unconfirmed` and `summary` are the same just after
  it as just before.

### Only tested

These are tried on worked examples, and on random journals whose every report is compared with a second,
simpler version of the rules (src/model.tests). The reports of a large county are also audited
(test/large.sh).

- The command reads a journal correctly, even the lines that `unconfirmed` wrote. It stops at a bad
  entry, prints each report as it should and gives the right exit code.
- A refusal gives the right reason, and names the right spelling, check or amount.
- Two spellings count as one id just as this page says.
- An entry does nothing besides what it asks for.
- An odd cent goes to the right share, and the checks of one run are numbered in the right order.
- The rows of `held`, `obligations` and `losses` are in the right order, and so are the lines of applied
  refunds in `trail`. Waiting refunds are applied in the trail's order.
- The `remaining` column of `losses` is right, and the `short` column of `bounces` adds up to the one in
  `summary`.
- Applied refunds and settled money are shared among equal debts as a new payment is, and settled money
  first repays what its payer is short.
- A void settles each of its payers just once, in the order of its lines. A settled payer's payments are
  divided again in the order that they were recorded, each in one piece.
- Bounces and voids are quick enough for a payer with 10,000 victims. Memory is only measured by hand.
- The example at the top of this page runs as shown, and another project can add the library and use it.

### Checked on every entry

The program checks that an amount is positive, a minimum isn't negative, a priority is at least 1, a
date is real, a name or an id can be read, a policy sets something and a rename names one person. In a
journal, a value that fails is a bad entry.

## Time and memory

A journal of 50,000 cases and 1.2 million payments takes about 5 seconds and under 1 GB, with or without
12,000 bounces, 3,000 voids and 180,000 amendments. Each check run looks at every payee with money held,
so 2,500 runs over 50,000 of them take up to 30 seconds.

Settling looks at each of the payer's orders, and each payment that it divides again costs as much as a
new one. For a payer with 10,000 victims:

| Journal | Time | Memory |
|-|-|-|
| 24 payments held, one bounce and 500 voids | 0.4 s | 0.1 GB |
| One bounce, and all 10,000 checks voided | 2 s | 0.03 GB |
| 240 payments held, of which 20 bounce at once | 2 s | 0.5 GB, or 0.7 for `trail` |
| 240 payments held, and then the first 10 bounce, so that all the rest are divided 10 times | 13 s | 2.1 GB |

## Finding your way in the code

| File | What it does |
|-|-|
| src/ledger.stet | It has `Ledger`, which takes every entry and gives every report. Its parts are settling.stet, for bounces and voids, and refunds.stet, for the policy `apply`. |
| src/docket.stet | It knows who owes what to whom, and divides a payment by priority.stet and allocation.stet. |
| src/trust.stet | It's the clerk's trust account, with the trail's lines and the checks. lookups.stet keeps its lookup tables. |
| src/journal.stet, src/reports.stet | They read entries and write reports for the command, which is src/main.stet. |
| src/guarantees.stet | It states the promises of SPEC.md as claims. The files whose names end in `_terms` define the words that claims use. |
| src/entries.tests, src/journals.tests | They write entries and replay journals for the other tests. |

`stet prove` proves the claims, and `stet test --scripts` runs the tests.
