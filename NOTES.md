# Notes

## Open questions
SPEC.md is silent on these. Each has the answer that the program uses today.

- **What are the court's priorities?** Individuals, then businesses, then insurers, across all of a
  payer's cases. Within a kind, the oldest case comes first, unless the court's policy is to pay
  cases together. Then comes the priority number on the order. Equals share in proportion to what
  the payer still owes each.
- **Does an insurer wait for an individual whom this payer doesn't owe?** No. A payer who has reached
  their limit on an individual's loss goes on to pay the insurer, even while a codefendant still owes
  that individual. Holding the money back would get the individual nothing.
- **Does a codefendant's payment count toward my limit?** No. It reduces the loss, and I owe the
  smaller of what's left of the loss and what's left of my limit. A limit is for one loss.
- **Is a small last balance held for ever?** No. Once nobody owes a victim any more, what's held is
  mailed even if it's under the minimum. So is a refund.
- **What about a bounced payment, a lost check or an amended order?** The spec has none of them, and
  nothing that's recorded can be undone. They need the court's rule for money that's already mailed.

## Rules that must always hold
1. No victim collects more than their loss, however many people owe it.
2. No defendant pays beyond their own limit.
3. Every cent received is paid out, held for a named recipient or returned, and the trail says which.
4. Nobody is paid out of turn. Above all, an insurer gets nothing from a payer who still owes an
   individual.
5. Money goes back to a payer only when they owe nothing more.
6. No money is mailed twice, and a check never changes once it's issued. No two have one number.
7. After a check run, money is held only if it's under the minimum and its victim is still owed.
8. The reports agree with the court's orders as they were recorded, and with each other.

## Other rules
- Entries take effect in the order that they're recorded. The dates on payments and check runs are
  only labels, so a receipt that's entered late never changes an earlier check.
- Cases with the same date rank equally.
- An odd cent goes to the share that lost most by rounding, or on a tie to the earlier order.
- An overpayment stays a refund, even if the payer gets a new order before it's mailed.
- A limit above the loss is accepted, and the loss is then the most that can be paid. The
  obligations report still gives the limit as ordered.
- In a check run, the payee whose money has been held longest gets the first number.
- Victims and defendants have separate ids. Someone who is both gets separate checks, with no offset.
