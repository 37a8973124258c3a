# Notes

## Rules that must always hold
Void checks and `bounced` lines count for nothing in these.

1. No victim collects more than their loss, as last amended, however many people owe it.
2. No defendant pays beyond their own limit.
3. Every cent received is paid out, held for a named recipient, returned or repays what its payer is
   short, and the trail says which. Each payment's lines, `bounced` ones included, add up to it.
4. Nobody is paid out of turn when money is divided. Above all, an insurer gets nothing from a payer
   who then still owes an individual.
5. Part of a payment becomes a refund only if the payer owes nothing more when it's divided.
6. No money is mailed twice, and a check never changes once it's issued, though it can be voided. No
   two have one number, even if one is void.
7. After a check run, money is held only if it's under the minimum and its victim is still owed.
8. The reports agree with the court's orders as they were recorded and amended, and with each other.
9. Under the policy `apply`, no refund is mailed to someone who still owes. Money that's applied
   obeys every loss, limit and turn, and the total received doesn't change.
10. No journal is accepted in which a confirmed check differs from its confirmation.
11. No two ids of one type differ only in letter case, white space or invisible characters.
12. No check run mails money from a payment that has already bounced, or a refund to someone who is
    short.
13. `received` plus `short` equals `paid_out` plus `returned` plus `held`, and nobody is short by less
    than nothing.
14. An amendment moves no money: `trail`, `checks`, `held` and `summary` read the same just after it as
    just before. It changes no other loss, and no limit that the court gave.
15. Settling leaves none of that payer's held money out of turn, and takes no line but those listed
    below, even if the payer is still short.
16. A `rename` moves no money, and changes no issued check.

## Other rules
- The court's priorities are individuals, then businesses, then insurers, across all of a payer's
  cases. Within a kind, the oldest case comes first, unless the court's policy is to pay cases
  together. Then comes the priority number on the order. Equals share in proportion to what the
  payer still owes each.
- An insurer waits only for those whom this payer owes. A payer who has reached their limit on an
  individual's loss goes on to pay the insurer, even while a codefendant still owes that individual.
- A codefendant's payment doesn't count toward my limit. It reduces the loss, and I owe the smaller
  of what's left of the loss and what's left of my limit. A limit is for one loss.
- Each payment is rounded by itself, and no fraction of a cent is carried forward. So a very small
  debt can lose the odd cent every time.
- A refund is mailed even if it's under the minimum, and so is what's held for a victim whom nobody
  owes any more. Any other small balance is held, with no time limit, until a check run has a low
  enough minimum.
- Under `apply`, a check run first takes each unmailed refund line of the trail, in order. It stays
  if its payer owes nothing at that point. Otherwise it's divided as a payment would be at that
  point, and its line gives way to new ones at the trail's end, which count as held from then.
- A bounce marks its payment's held lines and repayments `bounced`, which reopens those debts. Its
  mailed lines still count, and the payer is short by their sum. The payer is then settled.
- Someone who is short but has no order has no row in `obligations`. `bounces` lists them.
- Whenever a payer's money is divided, it first repays what they're short.
- Settling a payer takes out their repayments and held refunds, and at a bounce their held lines from
  payments that were recorded after the bounced one. With those debts reopened, it then takes their
  held lines for debts that rank behind one that they now owe, under the policy in force. Each
  payment's part is divided again, in the order that the payments were recorded.
- A void holds its check's lines again, in place, but marks those of a bounced payment `bounced`. Their
  payers are then settled, in the lines' order, and so is the payee of a refund who is short.
- A `bounce` names its payment exactly as it was recorded, so `r2` doesn't bounce `R2`.
- A bounced payment still counts toward the most that all payments may add up to, 64 bits of cents.
- An `amend` gives a loss a new total from that line on, and the latest stands. The loss keeps its
  victim, its rank and its place in the reports. Nobody is settled, so money that's already divided
  stays where it is, even if it's held for an insurer and an individual is now owed more.
- An `amend` names its loss exactly as it was recorded. It's refused if the amount is less than the
  `collected` that `losses` gives at that line, and accepted if it's equal. One to 0.00 is refused too.
- An order with no limit is for the whole loss as amended. One with its own limit keeps it, even if it
  was equal to the loss.
- Entries take effect in the order that they're recorded. The dates on payments, check runs, bounces
  and voids are only labels, so a receipt that's entered late never changes an earlier check.
- Cases with the same date rank equally.
- An odd cent goes to the share that lost most by rounding, or on a tie to the earlier order.
- A limit above the loss is accepted, and the loss is then the most that can be paid. The
  obligations report still gives the limit as ordered.
- A limit of `null` is the same as none, so the order is for the whole loss.
- A defendant has one order for a loss. A second is refused, even in another case.
- In a CSV report, a `'` is put before text that a spreadsheet would run as a formula, such as `=1+1`.
- In a check run, the payee whose money has been held longest gets the first number. That goes by
  their first `held` line in the trail, and so does the order of `held`.
- Victims and defendants have separate ids. Someone who is both gets separate checks, with no offset.
- A `confirm` that no check could match, such as one for 0.00, is reported by its bad field.
- In an id, letter case is as Unicode's full case folding has it, so `ß`, `ss` and `SS` are alike. The
  invisible characters are those that Unicode calls default ignorable. An accent that's typed as a
  separate character makes a different id.
- A `rename` names its victim or defendant exactly as they were recorded.
- In a `policy` or a `rename`, a field that's `null` is the same as one that's left out.
