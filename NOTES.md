# Notes

## Open questions
- **What about a bounced payment, a lost check or an amended order?** The spec has none of them, and
  nothing that's recorded can be undone. They need the court's rule for money that's already mailed.

## Rules that must always hold
1. No victim collects more than their loss, however many people owe it.
2. No defendant pays beyond their own limit.
3. Every cent received is paid out, held for a named recipient or returned, and the trail says which.
4. Nobody is paid out of turn. Above all, an insurer gets nothing from a payer who still owes an
   individual.
5. Part of a payment becomes a refund only if the payer owes nothing more when it's recorded.
6. No money is mailed twice, and a check never changes once it's issued. No two have one number.
7. After a check run, money is held only if it's under the minimum and its victim is still owed.
8. The reports agree with the court's orders as they were recorded, and with each other.
9. Under the policy `apply`, no refund is mailed to someone who still owes. Money that's applied
   obeys every loss, limit and turn, and the total received doesn't change.
10. No journal is accepted in which a confirmed check differs from its confirmation.
11. No two ids of one type differ only in letter case, white space or invisible characters.

## Other rules
- The court's priorities are individuals, then businesses, then insurers, across all of a payer's
  cases. Within a kind, the oldest case comes first, unless the court's policy is to pay cases
  together. Then comes the priority number on the order. Equals share in proportion to what the
  payer still owes each.
- An insurer waits only for those whom this payer owes. A payer who has reached their limit on an
  individual's loss goes on to pay the insurer, even while a codefendant still owes that individual.
- A codefendant's payment doesn't count toward my limit. It reduces the loss, and I owe the smaller
  of what's left of the loss and what's left of my limit. A limit is for one loss.
- Each payment is rounded by itself, and no fraction of a cent is carried forward. So a very small
  debt can lose the odd cent every time.
- A refund is mailed even if it's under the minimum, and so is what's held for a victim whom nobody
  owes any more. Any other small balance is held, with no time limit, until a check run has a low
  enough minimum.
- Under `apply`, a check run first takes each unmailed refund line of the trail, in order. It stays
  if its payer owes nothing at that point. Otherwise it's divided as a payment would be at that
  point, and its line gives way to new ones at the trail's end, which count as held from then.
- Entries take effect in the order that they're recorded. The dates on payments and check runs are
  only labels, so a receipt that's entered late never changes an earlier check.
- Cases with the same date rank equally.
- An odd cent goes to the share that lost most by rounding, or on a tie to the earlier order.
- A limit above the loss is accepted, and the loss is then the most that can be paid. The
  obligations report still gives the limit as ordered.
- A limit of `null` is the same as none, so the order is for the whole loss.
- A defendant has one order for a loss. A second is refused, even in another case.
- In a CSV report, a `'` is put before text that a spreadsheet would run as a formula, such as `=1+1`.
- In a check run, the payee whose money has been held longest gets the first number.
- Victims and defendants have separate ids. Someone who is both gets separate checks, with no offset.
- A `confirm` that no check could match, such as one for 0.00, is reported by its bad field.
- In an id, letter case is as Unicode's full case folding has it, so `ß`, `ss` and `SS` are alike. The
  invisible characters are those that Unicode calls default ignorable. An accent that's typed as a
  separate character makes a different id.
- In a `policy`, a field that's `null` is the same as one that's left out.
