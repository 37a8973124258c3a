// What a clerk records: the people, the court's orders and the money that comes in.
import time
import unicode
import ./money { Amount, Balance, max_usd }
import ./priority { Priority, VictimKind }

// An id of one type of record, which can't be given where another type's is expected.
pub type Id<Record> = distinct Text
  where is_legible(it), "needs a letter or a digit, and no control characters"

pub type VictimId = Id<Victim>
pub type DefendantId = Id<Defendant>
pub type CaseId = Id<Case>
pub type LossId = Id<Loss>
pub type PaymentId = Id<Payment>

// A check is made out to a name, so money is never held for someone who has none. This repeats the
// condition of `Id`, since an id can't be made from a `Name` and still be used as text.
pub type Name = Text where is_legible(it), "needs a letter or a digit, and no control characters"

// Someone has to read each name and id, on a check or in a report. A line break, a terminal's
// escape or a change of direction could disguise the rest of its row.
fn is_legible(text: Str) -> Bool {
  text.chars.any(is_visible_letter_or_digit) and not text.chars.any(c => c.is_unsafe_to_print())
}

// A few letters, such as the Hangul filler, show nothing.
fn is_visible_letter_or_digit(c: Char) -> Bool {
  (unicode.is_letter(c) or unicode.is_digit(c)) and not unicode.is_default_ignorable(c)
}

pub data Victim { id: VictimId, name: Name, kind: VictimKind }
pub data Defendant { id: DefendantId, name: Name }

// The date is the day that restitution was ordered.
pub data Case { id: CaseId, date: time.Date }

// A loss is recorded once, even if those who owe it were sentenced in separate cases.
pub data Loss { id: LossId, victim: VictimId, amount: Amount }

// Makes one defendant liable for one loss. With no limit, they're liable for all of it.
pub data Order {
  case: CaseId,
  defendant: DefendantId,
  loss: LossId,
  limit: Amount? = none,
  priority: Priority = 1,
}

pub data Payment { id: PaymentId, date: time.Date, payer: DefendantId, amount: Amount }

// A defendant is a payee when they've paid too much.
pub type Payee = victim(VictimId) | defendant(DefendantId)

// What a payee is paid for, which tells a victim from a defendant who has the same id.
pub type Purpose = restitution | refund

pub fn Payee.purpose(self) -> Purpose {
  match self {
    :victim(_) => :restitution
    :defendant(_) => :refund
  }
}

pub fn Payee.id(self) -> Name {
  match self {
    :victim(id) => Text(id)
    :defendant(id) => Text(id)
  }
}

// The part of a payment that goes to one place. It's of one of the three kinds below.
pub data Share {
  payment: PaymentId,
  payer: DefendantId,
  loss: LossId?,
  payee: Payee?,
  amount: Amount,
}

internal type ShareKind =
  | restitution  // It's for a loss, and its payee is that loss's victim.
  | refund       // It has no loss, and its payee is the payer, who didn't owe it.
  | repayment    // It has no loss and no payee, and repays what the payer is short.

// The claims use this too, so `Docket.is_addressed` holds each kind to the fields above.
internal fn Share.kind(self) -> ShareKind {
  match @payee {
    some(:victim(_)) => :restitution
    some(:defendant(_)) => :refund
    none => :repayment
  }
}

pub data Check { number: Int, date: time.Date, payee: Payee, name: Name, amount: Amount }

// Why a record wasn't accepted. A refusal changes nothing. A duplicate's id is spelled as it was
// first recorded.
pub type Refusal =
  | duplicate_victim(VictimId)
  | duplicate_defendant(DefendantId)
  | duplicate_case(CaseId)
  | duplicate_loss(LossId)
  | duplicate_order(DefendantId, LossId)
  | duplicate_payment(PaymentId)
  | unknown_victim(VictimId)
  | unknown_defendant(DefendantId)
  | unknown_case(CaseId)
  | unknown_loss(LossId)
  | unknown_payment(PaymentId)
  | unknown_check(Int)
  | different_check(Check)  // This is the check that the ledger has, and not the one it was given.
  | already_bounced(PaymentId)
  | already_void(Int)
  | below_collected(LossId, Balance)  // This is what's collected on the loss, mailed or not.
  | total_too_large

pub Refusal is Shown {
  fn text(self) -> Text {
    match self {
      :duplicate_victim(id) => "victim {id} is already recorded"
      :duplicate_defendant(id) => "defendant {id} is already recorded"
      :duplicate_case(id) => "case {id} is already recorded"
      :duplicate_loss(id) => "loss {id} is already recorded"
      :duplicate_order(defendant, loss) => "{defendant} is already ordered to repay loss {loss}"
      :duplicate_payment(id) => "payment {id} is already recorded"
      :unknown_victim(id) => "there's no victim {id}"
      :unknown_defendant(id) => "there's no defendant {id}"
      :unknown_case(id) => "there's no case {id}"
      :unknown_loss(id) => "there's no loss {id}"
      :unknown_payment(id) => "there's no payment {id}"
      :unknown_check(number) => "there's no check {number}"
      :different_check(check) =>
        "check {check.number} isn't as confirmed: the journal now gives {check.payee.purpose()} "
          + "of {check.amount} to {check.name} ({check.payee.id()}), dated {check.date}"
      :already_bounced(id) => "payment {id} has already bounced"
      :already_void(number) => "check {number} is already void"
      :below_collected(id, collected) =>
        "loss {id} can't be amended to less than the {collected} that's already collected on it"
      :total_too_large => "the payments would add up to more than {max_usd}"
    }
  }
}
