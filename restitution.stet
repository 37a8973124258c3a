// Divides defendants' payments among their victims. This is all that another program can use.
// Start with `Ledger.new()`, and see src/ledger.stet for what a ledger does.
pub module

import ./src/docket
import ./src/ledger
import ./src/money
import ./src/priority
import ./src/records
import ./src/trust

pub type Ledger = ledger.Ledger
pub type Refusal = records.Refusal

// The records that a ledger takes.
pub type Victim = records.Victim
pub type Defendant = records.Defendant
pub type Case = records.Case
pub type Loss = records.Loss
pub type Order = records.Order
pub type Payment = records.Payment

// The records that it returns.
pub type Share = records.Share
pub type Check = records.Check
pub type Payout = trust.Payout
pub type Mailing = ledger.Mailing
pub type Obligation = docket.Obligation
pub type LossAccount = docket.LossAccount
pub type TrailLine = ledger.TrailLine
pub type Summary = ledger.Summary
pub type BouncedPayment = ledger.BouncedPayment

// Their fields. Check a value from outside with its type's `of`, as in `Amount.of(typed)`, since
// a record that's made with a bad one panics.
pub type VictimId = records.VictimId
pub type DefendantId = records.DefendantId
pub type CaseId = records.CaseId
pub type LossId = records.LossId
pub type PaymentId = records.PaymentId
pub type Name = records.Name
pub type Payee = records.Payee
pub type Purpose = records.Purpose
pub type Usd = money.Usd
pub type Amount = money.Amount
pub type Balance = money.Balance
pub type VictimKind = priority.VictimKind
pub type Priority = priority.Priority
pub type CaseOrder = priority.CaseOrder
pub type RefundPolicy = priority.RefundPolicy
