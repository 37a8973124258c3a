// Compares the ledger with a slow model, which is written from NOTES.md. The model keeps no
// balances: it adds up its list of transfers whenever it needs one.
import random
import time
import ./ledger { Ledger, TrailLine }
import ./money { Usd }
import ./priority { CaseOrder, Priority, VictimKind }
import ./records {
  Case, CaseId, Defendant, DefendantId, Loss, LossId, Order, Payment, PaymentId, Victim, VictimId,
}

// People, cases and losses are numbered, and amounts are in cents.
const victim_kinds: List<VictimKind> = [:insurer, :individual, :business, :individual, :insurer]

const case_dates: List<Text> = [
  "2021-01-01", "2019-01-01", "2021-01-01", "2021-01-02", "2021-02-01", "2020-12-31", "1969-07-20",
  "9999-12-31",
]

const priorities: List<Priority> = [1, 2, 3, 4, 1000]
const defendant_count = 4
const today = time.Date { year: 2026, month: 3, day: 1 }

data ModelLoss { victim: Int, cents: Int }
data ModelOrder { case: Int, defendant: Int, loss: Int, limit: Int, priority: Int }
data Transfer { payment: Int, payer: Int, loss: Int?, name: Text, cents: Int, check: Int? = none }

data Model {
  cases: CaseOrder = :oldest_first,
  losses: List<ModelLoss> = [],
  orders: List<ModelOrder> = [],
  transfers: List<Transfer> = [],
  checks: List<(Text, Int)> = [],
}

fn Model.owed(self, order: ModelOrder) -> Int {
  on_loss = @transfers.filter(each => each.loss == order.loss)
  own = on_loss.filter(each => each.payer == order.defendant)
  min(
    @losses[order.loss].cents - on_loss.sum(each => each.cents),
    order.limit - own.sum(each => each.cents),
  )
}

// Every share is rounded down, and then the odd cents are handed out one at a time.
fn divide(cents: Int, owed: [Int]) -> List<Int> {
  whole = owed.sum()
  if cents >= whole { return copy owed }

  var shares = owed.map(each => cents * each / whole)
  while shares.sum() < cents {
    surplus = List.filled_by(owed.size, i => shares[i] * whole - cents * owed[i])
    shares[surplus.find_min_by(each => each) else panic("someone is owed")] += 1
  }

  shares
}

fn Model.pay(edit self, payment: Int, payer: Int, cents: Int) {
  orders = @orders.filter(order => order.defendant == payer)
  var shares = List.filled(orders.size, 0)
  var dates = case_dates.sorted()
  dates.dedup()
  for kind in [VictimKind.individual, :business, :insurer] {
    for date in dates {
      for place in priorities {
        owed = orders.map(order => {
          is_up = victim_kinds[@losses[order.loss].victim] == kind
            and date == (if @cases == :together { dates[0] } else { case_dates[order.case] })
            and order.priority == place
          if is_up { @owed(order) } else { 0 }
        })

        for i, share in divide(cents - shares.sum(), owed) { shares[i] += share }
      }
    }
  }

  for i, order in orders {
    name = "V{@losses[order.loss].victim}"
    @transfers.push(Transfer { payment, payer, loss: order.loss, name, cents: shares[i] })
  }

  @transfers.push(Transfer {
    payment,
    payer,
    loss: none,
    name: "D{payer}",
    cents: cents - shares.sum(),
  })

  @transfers.retain(each => each.cents > 0)
}

fn Model.mail(edit self, minimum: Int) {
  for name in @transfers.filter(each => each.check is none).map(each => Text(each.name)) {
    held =
      @transfers.sum(each => if each.name == name and each.check is none { each.cents } else { 0 })
    is_owed = @orders.any(order => "V{@losses[order.loss].victim}" == name and @owed(order) > 0)
    if held == 0 or (held < minimum and is_owed) { continue }

    @checks.push((name, held))
    for edit each in @transfers {
      if each.name == name and each.check is none { each.check = @checks.size }
    }
  }
}

fn as_date(text: Str) -> time.Date {
  time.Date.parse(text) else panic("these tests use real dates")
}

fn empty_county() -> Ledger {
  var books = Ledger.new()
  for i, kind in victim_kinds {
    books.add_victim(Victim { id: VictimId("{i}"), name: "V{i}", kind })
  }

  for i in 0..defendant_count {
    books.add_defendant(Defendant { id: DefendantId("{i}"), name: "D{i}" })
  }

  for i, date in case_dates {
    books.add_case(Case { id: CaseId("{i}"), date: as_date(date) })
  }

  books
}

fn add_random_order(
  edit rng: random.Rng,
  edit books: Ledger,
  edit model: Model,
  scale: Int,
  is_varied: Bool,
) {
  // With few cases and priorities, debts often have equal standing.
  (case_count, priority_count) = if is_varied { (case_dates.size, priorities.size) } else { (3, 2) }
  (case, defendant, loss) =
    (rng.below(case_count), rng.below(defendant_count), rng.below(model.losses.size))
  limit: Int? = if rng.below(2) == 0 { none } else { 1 + rng.below(3 * scale) }
  order = Order {
    case: CaseId("{case}"),
    defendant: DefendantId("{defendant}"),
    loss: LossId("{loss}"),
    limit: if limit is some(cents) { Usd.units(cents) } else { none },
    priority: priorities[rng.below(priority_count)],
  }

  if model.orders.any(each => each.defendant == defendant and each.loss == loss) {
    expect books.add_order(order) fails :duplicate_order(_, _)
    return
  }

  books.add_order(order)
  model.orders.push(ModelOrder {
    case,
    defendant,
    loss,
    limit: limit else Int.max_value(),
    priority: order.priority,
  })
}

fn number(id: Str) -> Int { id.to_int() else panic("these tests use numbers as ids") }

fn as_transfer(line: TrailLine) -> Transfer {
  Transfer {
    payment: number(Str(line.share.payment)),
    payer: number(Str(line.share.payer)),
    loss: line.share.loss.map(id => number(Str(id))),
    name: line.name,
    cents: line.share.amount.units,
    check: line.mailed?.check_number,
  }
}

fn expect_same(books: Ledger, model: Model) {
  expect books.trail().map(as_transfer) == model.transfers
  expect books.checks().map(check => (Text(check.name), check.amount.units)) == model.checks
  expect books.obligations().map(each => each.remaining.units)
    == model.orders.sorted_by(order => order.defendant).map(order => model.owed(order))
  expect books.held().sum(payout => payout.amount.units)
    == model.transfers.sum(each => if each.check is none { each.cents } else { 0 })
}

test "the ledger agrees with the model" (seed: u64, is_pennies: Bool) {
  is_varied = each(false, true)
  scale = if is_pennies { 6 } else { 5000 }  // Tiny amounts make ties and exact payoffs common.
  var rng = random.new(seed), books = empty_county(), model = Model {}
  for step in 0..60 {
    match rng.below(12) {
      0..=1 => {
        (victim, cents) = (rng.below(victim_kinds.size), 1 + rng.below(3 * scale))
        id = LossId("{model.losses.size}")
        books.add_loss(Loss { id, victim: VictimId("{victim}"), amount: Usd.units(cents) })
        model.losses.push(ModelLoss { victim, cents })
      }
      2..=6 => if model.losses.size > 0 {
        add_random_order(edit rng, edit books, edit model, scale, is_varied)
      }
      7..=9 => {
        (payer, cents) = (rng.below(defendant_count), 1 + rng.below(scale))
        _ = books.receive(Payment {
          id: PaymentId("{step}"),
          date: today,
          payer: DefendantId("{payer}"),
          amount: Usd.units(cents),
        })

        model.pay(step, payer, cents)
      }
      10 => {
        minimum = rng.below(scale)
        _ = books.issue_checks(today, Usd.units(minimum))
        model.mail(minimum)
      }
      else => {
        model.cases = CaseOrder.all[rng.below(2)]
        books.set_case_order(model.cases)
      }
    }
  }

  expect_same(books, model)
}
