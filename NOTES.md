# Notes

## Rules that must always hold
Void checks and `bounced` lines count for nothing in these.

1. No victim collects more than their loss, as last amended, however many people owe it.
2. No defendant pays beyond their own limit.
3. Every cent received is paid out, held for a named recipient, returned or repays what its payer is
   short, and the trail says which. Each payment's lines, `bounced` ones included, add up to it. So
   `received` plus `short` equals `paid_out` plus `returned` plus `held`, and nobody is short by less
   than nothing.
4. Nobody is paid out of turn when money is divided, and settling leaves none of that payer's held
   money out of turn. Above all, an insurer gets nothing from a payer who then still owes an individual.
5. Part of a payment becomes a refund only if the payer owes nothing more when it's divided. No refund
   is mailed to someone who is short, or under the policy `apply` to someone who still owes.
6. No money is mailed twice, or from a payment that has already bounced.
7. A check never changes once it's issued, though it can be voided. No two have one number, even if one
   is void, and no journal is accepted in which a confirmed check differs from its confirmation.
8. After a check run, money is held only if it's under the minimum and its victim is still owed.
9. An amendment or a rename moves no money, and changes only the amount or the name that it gives.
10. The reports agree with the court's orders as they were recorded and amended, and with each other.
11. No two ids of one type differ only in letter case, white space or invisible characters.

## Other rules
These are the ones that neither SPEC.md nor README.md gives.

- An insurer waits only for those whom this payer owes. A payer who has reached their limit on an
  individual's loss goes on to pay the insurer, even while a codefendant still owes that individual.
- A limit is for one loss, and a codefendant's payment doesn't count toward it. A defendant owes the
  smaller of what's left of the loss and what's left of their limit.
- A limit above the loss is accepted, and `obligations` still gives it as ordered.
- A defendant has one order for a loss. A second is refused, even in another case.
- An odd cent goes to the share that lost most by rounding, or on a tie to the earlier order. Each
  payment is rounded by itself, and no fraction of a cent is carried forward. So a very small debt can
  lose the odd cent every time.
- In a check run, the payee whose money has been held longest gets the first number. That goes by
  their first `held` line in the trail, and so does the order of `held`.
- Victims and defendants have separate ids. Someone who is both gets separate checks, with no offset.
- Someone who is short but has no order has no row in `obligations`. `bounces` lists them.
- In a CSV report, a `'` is put before text that a spreadsheet would run as a formula, such as `=1+1`.
- An order's `limit` that's `null` is the same as one that's left out, and so is any such field in a
  `policy` or a `rename`.
- A `confirm` that no check could match, such as one for 0.00, is reported by its bad field.
- In an id, letter case is as Unicode's full case folding has it, so `ß`, `ss` and `SS` are alike. The
  invisible characters are those that Unicode calls default ignorable. An accent that's typed as a
  separate character makes a different id.
