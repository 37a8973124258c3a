// Compares the ledger with a slow model, which is written from README.md and NOTES.md. The model
// keeps no balances: it adds up its list of transfers whenever it needs one.
//
// Each history goes in as lines of a journal, and comes out as the reports that a clerk reads.
import random
import ./entries
import ./journals { post_all }
import ./ledger { Ledger }
import ./priority { CaseOrder, RefundPolicy, VictimKind }
import ./records { Refusal }
import ./reports { Report }

// People, cases and losses are numbered, and amounts are in cents.
const victim_kinds: List<VictimKind> = [:insurer, :individual, :business, :individual, :insurer]

const case_dates: List<Text> = [
  "2021-01-01", "2019-01-01", "2021-01-01", "2021-01-02", "2021-02-01", "2020-12-31", "1969-07-20",
  "9999-12-31",
]

const priorities = [1, 2, 3, 4, 1000]
const defendant_count = 4

data ModelLoss { victim: Int, cents: Int }
data ModelOrder { case: Int, defendant: Int, loss: Int, limit: Int?, priority: Int }

data ModelCheck {
  number: Int,
  date: Text,
  name: Text,
  written_name: Text,
  cents: Int,
  is_confirmed: Bool = false,
  voided: Text? = none,
}

// A repayment has no name.
data Transfer {
  payment: Int,
  payer: Int,
  loss: Int?,
  name: Text,
  cents: Int,
  check: Int? = none,
  is_bounced: Bool = false,
}

data ModelPayment { id: Int, payer: Int, cents: Int }
data ModelBounce { payment: ModelPayment, date: Text }

fn Transfer.is_unmailed(self) -> Bool { @check is none and not @is_bounced }
fn Transfer.is_repayment(self) -> Bool { @name == "" }
fn Transfer.is_held(self) -> Bool { @is_unmailed() and not @is_repayment() }

data Model {
  cases: CaseOrder = :oldest_first,
  refunds: RefundPolicy = :mail,
  losses: List<ModelLoss> = [],
  orders: List<ModelOrder> = [],
  transfers: List<Transfer> = [],
  checks: List<ModelCheck> = [],
  payments: List<ModelPayment> = [],
  bounces: List<ModelBounce> = [],
  renames: List<(Text, Text)> = [],
}

// The model knows people by their first names, and only writes their latest ones.
fn Model.latest(self, name: Str) -> Text {
  if @renames.last_where(each => each.0 == name) is some(rename) { rename.1 } else { name }
}

fn Model.limit(self, order: ModelOrder) -> Int { order.limit else @losses[order.loss].cents }

fn Model.owed(self, order: ModelOrder) -> Int {
  on_loss = @transfers.filter(each => each.loss == order.loss and not each.is_bounced)
  own = on_loss.filter(each => each.payer == order.defendant)
  min(
    @losses[order.loss].cents - on_loss.sum(each => each.cents),
    @limit(order) - own.sum(each => each.cents),
  )
}

// Every share is rounded down, and then the odd cents are handed out one at a time.
fn divide(cents: Int, owed: [Int]) -> List<Int> {
  whole = owed.sum()
  if cents >= whole { return copy owed }

  var shares = owed.map(each => cents * each / whole)
  while shares.sum() < cents {
    surplus = List.filled_by(owed.size, i => shares[i] * whole - cents * owed[i])
    shares[surplus.find_min_by(each => each) else panic("someone is owed")] += 1
  }

  shares
}

fn Model.has_bounced(self, payment: Int) -> Bool {
  @bounces.any(each => each.payment.id == payment)
}

fn Model.repaid(self, payer: Int) -> Int {
  @total(each => each.payer == payer and each.is_repayment())
}

fn Model.short(self, payer: Int) -> Int {
  @total(each => each.payer == payer and each.check is not none and @has_bounced(each.payment))
    - @repaid(payer)
}

fn Model.pay(edit self, payment: Int, payer: Int, paid: Int) {
  repaid = min(paid, @short(payer))
  @transfers.push(Transfer { payment, payer, loss: none, name: "", cents: repaid })

  cents = paid - repaid
  orders = @orders.filter(order => order.defendant == payer)
  var shares = List.filled(orders.size, 0)
  var dates = case_dates.sorted()
  dates.dedup()
  for kind in [VictimKind.individual, :business, :insurer] {
    for date in dates {
      for place in priorities {
        owed = orders.map(order => {
          is_up = victim_kinds[@losses[order.loss].victim] == kind
            and date == (if @cases == :together { dates[0] } else { case_dates[order.case] })
            and order.priority == place
          if is_up { @owed(order) } else { 0 }
        })

        for i, share in divide(cents - shares.sum(), owed) { shares[i] += share }
      }
    }
  }

  for i, order in orders {
    name = "V{@losses[order.loss].victim}"
    @transfers.push(Transfer { payment, payer, loss: order.loss, name, cents: shares[i] })
  }

  @transfers.push(Transfer {
    payment,
    payer,
    loss: none,
    name: "D{payer}",
    cents: cents - shares.sum(),
  })

  @transfers.retain(each => each.cents > 0)
}

fn Model.apply_refunds(edit self) {
  var at = 0
  for line in copy @transfers {
    is_owing = @orders.any(order => order.defendant == line.payer and @owed(order) > 0)
    if line.loss is none and line.is_held() and is_owing {
      _ = @transfers.remove(at)
      @pay(line.payment, line.payer, line.cents)
    } else {
      at += 1
    }
  }
}

fn Model.place_in_line(self, order: ModelOrder) -> (Int, Text, Int) {
  kind = [VictimKind.individual, :business, :insurer].find(victim_kinds[@losses[order.loss].victim])
  date: Text = if @cases == :together { "" } else { case_dates[order.case] }
  (kind else panic("there are three kinds"), date, order.priority)
}

// The transfer is for a debt that ranks behind one that its payer owes.
fn Model.is_behind(self, transfer: Transfer) -> Bool {
  orders = @orders.filter(order => order.defendant == transfer.payer)
  own = orders.first_where(order => order.loss == transfer.loss) else return false
  orders.any(order => @owed(order) > 0 and @place_in_line(order) < @place_in_line(own))
}

fn Model.take_out(edit self, payer: Int, is_taken: fn(Transfer) -> Bool) -> List<Transfer> {
  taken = @transfers.filter(each => each.payer == payer and each.is_unmailed() and is_taken(each))
  @transfers.retain(each => not (each.payer == payer and each.is_unmailed() and is_taken(each)))
  taken
}

// Payments are numbered in the order that they're recorded.
fn Model.settle(edit self, payer: Int, bounced: Int? = none) {
  var taken = @take_out(payer, each => each.loss is none)
  if bounced is some(id) { taken += @take_out(payer, each => each.payment > id) }
  reopened = copy self
  taken += @take_out(payer, each => reopened.is_behind(each))

  for payment in copy @payments {
    cents = taken.sum(each => if each.payment == payment.id { each.cents } else { 0 })
    if cents > 0 { @pay(payment.id, payer, cents) }
  }
}

fn Model.bounce(edit self, payment: ModelPayment, date: Str) {
  @bounces.push(ModelBounce { payment, date })
  for edit each in @transfers {
    if each.payment == payment.id and each.is_unmailed() { each.is_bounced = true }
  }

  @settle(payment.payer, bounced: payment.id)
}

fn Model.void(edit self, number: Int, date: Str) {
  @checks[number - 1].voided = Text(date)
  var payers = List<Int>()
  for at, each in copy @transfers {
    if each.check != number { continue }
    @transfers[at] = Transfer { ..each, check: none, is_bounced: @has_bounced(each.payment) }
    if @has_bounced(each.payment) { payers.push_unique(each.payer) }
  }

  for payer in 0..defendant_count {
    if @checks[number - 1].name == "D{payer}" and @short(payer) > 0 { payers.push_unique(payer) }
  }

  for payer in payers { @settle(payer) }
}

fn Model.mail(edit self, date: Str, minimum: Int) {
  if @refunds == :apply { @apply_refunds() }
  for name in @transfers.filter(each => each.is_held()).map(each => Text(each.name)) {
    held = @total(each => each.name == name and each.is_held())
    is_owed = @orders.any(order => "V{@losses[order.loss].victim}" == name and @owed(order) > 0)
    if held == 0 or (held < minimum and is_owed) { continue }

    @checks.push(ModelCheck {
      number: @checks.size + 1,
      date,
      name,
      written_name: @latest(name),
      cents: held,
    })

    for edit each in @transfers {
      if each.name == name and each.is_held() { each.check = @checks.size }
    }
  }
}

fn dollars(cents: Int) -> Text { "{cents / 100}.{(cents % 100).zero_pad(2)}" }

// A name is V or D, and then the id. This gives the columns purpose, payee and name.
fn addressed(name: Str, written: Str) -> Text { "{purpose(name)},{name[1..]},{written}" }

fn purpose(name: Str) -> Text {
  if name.starts_with("V") { "restitution" } else { "refund" }
}

// Bounced lines count for nothing.
fn Model.total(self, counts: fn(Transfer) -> Bool) -> Int {
  @transfers.sum(each => if counts(each) and not each.is_bounced { each.cents } else { 0 })
}

fn Model.held_rows(self) -> List<Text> {
  var held = Map<Text, Int>()
  for each in @transfers {
    if each.is_held() { held.get_or_insert(each.name, 0) += each.cents }
  }

  held.map((name, cents) => "{addressed(name, @latest(name))},{dollars(cents)}")
}

fn Model.obligation_row(self, order: ModelOrder) -> Text {
  paid = @total(each => each.payer == order.defendant and each.loss == order.loss)
  ids = "{order.defendant},C{order.case},L{order.loss},{@losses[order.loss].victim}"
  amounts = [@limit(order), paid, @owed(order), @short(order.defendant)]
  "{ids},{amounts.map(dollars).join(",")}"
}

fn Model.loss_row(self, id: Int) -> Text {
  loss = @losses[id]
  collected = @total(each => each.loss == id)
  "L{id},{loss.victim},{dollars(loss.cents)},{dollars(collected)},{dollars(loss.cents - collected)}"
}

fn check_row(each: ModelCheck) -> Text {
  payee = addressed(each.name, each.written_name)
  "{each.number},{each.date},{payee},{dollars(each.cents)},{each.voided else ""}"
}

fn Model.trail_row(self, each: Transfer) -> Text {
  source = "R{each.payment},{date_of_step(each.payment)},{each.payer}"
  loss = if each.loss is some(id) { "L{id}" } else { "" }
  bounced: Text? = if each.is_bounced { "bounced" } else { none }
  if each.is_repayment() {
    return "{source},repayment,,,,{dollars(each.cents)},{bounced else ""}"
  }

  check = if each.check is some(number) { "{number}" } else { bounced else "held" }
  name = each.name
  written = if each.check is some(number) {
    @checks[number - 1].written_name
  } else {
    @latest(name)
  }

  "{source},{purpose(name)},{loss},{name[1..]},{written},{dollars(each.cents)},{check}"
}

fn Model.summary_row(self) -> Text {
  totals = [
    @payments.sum(each => if @has_bounced(each.id) { 0 } else { each.cents }),
    @total(each => each.check is not none and each.loss is not none),
    @total(each => each.check is not none and each.loss is none),
    @total(each => each.is_held()),
    List.filled_by(defendant_count, payer => @short(payer)).sum(),
  ]
  totals.map(dollars).join(",")
}

fn Model.mailed_from(self, bounce: ModelBounce) -> Int {
  @total(each => each.payment == bounce.payment.id and each.check is not none)
}

fn Model.bounce_row(self, at: Int) -> Text {
  bounce = @bounces[at]
  (payer, mailed) = (bounce.payment.payer, @mailed_from(bounce))
  so_far =
    @bounces[..at + 1].filter(each => each.payment.payer == payer).sum(each => @mailed_from(each))
  amounts = [bounce.payment.cents, mailed, (so_far - @repaid(payer)).clamp(0, mailed)]
  name = @latest("D{payer}")
  "R{bounce.payment.id},{bounce.date},{payer},{name},{amounts.map(dollars).join(",")}"
}

fn confirmation(check: ModelCheck) -> Text {
  name = check.name
  entries.confirm(
    check.number,
    check.date,
    purpose(name),
    name[1..],
    check.written_name,
    dollars(check.cents),
  )
}

fn Model.expected_rows(self, report: Report) -> List<Text> {
  match report {
    :checks => @checks.map(check_row)
    :held => @held_rows()
    :obligations => @orders.sorted_by(order => order.defendant).map(order => @obligation_row(order))
    :losses => List.filled_by(@losses.size, id => @loss_row(id))
    :trail => @transfers.map(each => @trail_row(each))
    :summary => [@summary_row()]
    :bounces => List.filled_by(@bounces.size, at => @bounce_row(at))
    :unconfirmed =>
      @checks.filter(each => not each.is_confirmed and each.voided is none).map(confirmation)
  }
}

// The dates on payments and check runs jump back and forth, since they're only labels.
fn date_of_step(step: Int) -> Text { case_dates[step % case_dates.size] }

fn Ledger.enter(edit self, line: Text) { post_all(edit self, [line]) }

fn empty_county() -> Ledger {
  var books = Ledger.new()
  for i, kind in victim_kinds { books.enter(entries.victim("{i}", "V{i}", kind.name)) }

  for i in 0..defendant_count { books.enter(entries.defendant("{i}", "D{i}")) }
  for i, date in case_dates { books.enter(entries.case("C{i}", date)) }

  books
}

fn add_random_order(
  edit rng: random.Rng,
  edit books: Ledger,
  edit model: Model,
  scale: Int,
  is_varied: Bool,
) {
  // With few cases and priorities, debts often have equal standing.
  (case_count, priority_count) = if is_varied { (case_dates.size, priorities.size) } else { (3, 2) }
  (case, defendant, loss) =
    (rng.below(case_count), rng.below(defendant_count), rng.below(model.losses.size))
  limit: Int? = if rng.below(2) == 0 { none } else { 1 + rng.below(3 * scale) }
  place = priorities[rng.below(priority_count)]
  amount = limit.map(dollars)
  line = entries.order("C{case}", "{defendant}", "L{loss}", limit: amount, priority: place)

  if model.orders.any(each => each.defendant == defendant and each.loss == loss) {
    expect books.enter(line) fails Refusal(:duplicate_order(_, _))
    return
  }

  books.enter(line)
  model.orders.push(ModelOrder { case, defendant, loss, limit, priority: place })
}

fn set_random_policy(edit rng: random.Rng, edit books: Ledger, edit model: Model) {
  var cases: Text? = none, refunds: Text? = none
  if rng.below(3) > 0 {
    model.cases = CaseOrder.all[rng.below(2)]
    cases = Text(model.cases.name)
  }

  if cases is none or rng.below(2) == 0 {
    model.refunds = RefundPolicy.all[rng.below(2)]
    refunds = Text(model.refunds.name)
  }

  books.enter(entries.policy(cases, refunds))
}

fn bounce_random_payment(edit rng: random.Rng, edit books: Ledger, edit model: Model, date: Str) {
  payment = model.payments[rng.below(model.payments.size)]
  line = entries.bounce("R{payment.id}", date)
  if model.has_bounced(payment.id) {
    expect books.enter(line) fails Refusal(:already_bounced(_))
    return
  }

  books.enter(line)
  model.bounce(payment, date)
}

fn void_random_check(edit rng: random.Rng, edit books: Ledger, edit model: Model, date: Str) {
  number = 1 + rng.below(model.checks.size)
  line = entries.void(number, date)
  if model.checks[number - 1].voided is not none {
    expect books.enter(line) fails Refusal(:already_void(_))
    return
  }

  books.enter(line)
  model.void(number, date)
}

fn amend_random_loss(edit rng: random.Rng, edit books: Ledger, edit model: Model, scale: Int) {
  loss = rng.below(model.losses.size)
  collected = model.total(each => each.loss == loss)

  // Half of the amounts are within a cent of what's collected.
  near = max(collected - 1, 1) + rng.below(3)
  cents = if rng.below(2) == 0 { near } else { 1 + rng.below(3 * scale) }
  line = entries.amend("L{loss}", dollars(cents))
  if cents < collected {
    expect books.enter(line) fails Refusal(:below_collected(_, _))
    return
  }

  books.enter(line)
  model.losses[loss].cents = cents
}

// Victims and defendants have the same ids, and the few new names are often shared or repeated.
fn rename_random_payee(edit rng: random.Rng, edit books: Ledger, edit model: Model) {
  (role, letter, id) = if rng.below(2) == 0 {
    ("victim", "V", rng.below(victim_kinds.size))
  } else {
    ("defendant", "D", rng.below(defendant_count))
  }

  name = "N{rng.below(4)}"
  books.enter(entries.rename(role, "{id}", name))
  model.renames.push(("{letter}{id}", name))
}

fn expect_same(books: Ledger, model: Model) {
  for report in Report.all {
    headings = if report == :unconfirmed { 0 } else { 1 }
    expect reports.render(books, report).lines()[headings..].join("\n")
      == model.expected_rows(report).join("\n")
  }
}

type Step = loss | order | payment | check_run | confirm | policy | bounce_or_void | amend | rename

// Each step is drawn in proportion to its weight. Every history has these, and a test may add more.
const everyday_steps: List<(Step, Size)> = [
  (:loss, 2),
  (:order, 5),
  (:payment, 3),
  (:check_run, 1),
  (:confirm, 1),
  (:policy, 1),
]

test "the ledger agrees with the model" (seed: u64, is_pennies: Bool) {
  compare_with_model(seed, is_pennies, step_count: 65, more_steps: [])
}

test "the ledger agrees with the model after bounces and voids" (seed: u64, is_pennies: Bool) {
  compare_with_model(seed, is_pennies, step_count: 90, more_steps: [(:bounce_or_void, 3)])
}

test "the ledger agrees with the model after amendments" (seed: u64, is_pennies: Bool) {
  compare_with_model(seed, is_pennies, step_count: 90, more_steps: [
    (:bounce_or_void, 2),
    (:amend, 3),
  ])
}

test "the ledger agrees with the model after renames" (seed: u64, is_pennies: Bool) {
  compare_with_model(seed, is_pennies, step_count: 90, more_steps: [
    (:bounce_or_void, 2),
    (:amend, 1),
    (:rename, 2),
  ])
}

fn compare_with_model(seed: u64, is_pennies: Bool, step_count: Int, more_steps: [(Step, Size)]) {
  choices = (everyday_steps + more_steps).flat_map(((step, weight)) => List.filled(weight, step))
  is_varied = each(false, true)
  scale = if is_pennies { 6 } else { 5000 }  // Tiny amounts make ties and exact payoffs common.
  var rng = random.new(seed), books = empty_county(), model = Model {}
  if each(false, true) {
    books.enter(entries.policy(refunds: "apply"))
    model.refunds = :apply
  }

  for step in 0..step_count {
    date = date_of_step(step)
    match choices[rng.below(choices.size)] {
      :loss => {
        (victim, cents) = (rng.below(victim_kinds.size), 1 + rng.below(3 * scale))
        id = model.losses.size
        books.enter(entries.loss("L{id}", "{victim}", dollars(cents)))
        model.losses.push(ModelLoss { victim, cents })
      }
      :order => if model.losses.size > 0 {
        add_random_order(edit rng, edit books, edit model, scale, is_varied)
      }
      :payment => {
        (payer, cents) = (rng.below(defendant_count), 1 + rng.below(scale))
        books.enter(entries.payment("R{step}", date, "{payer}", dollars(cents)))
        model.payments.push(ModelPayment { id: step, payer, cents })
        model.pay(step, payer, cents)
      }
      :check_run => {
        minimum = rng.below(scale)
        books.enter(entries.check_run(date, dollars(minimum)))
        model.mail(date, minimum)
        expect_same(books, model)
      }
      :confirm => if model.checks.size > 0 {
        at = rng.below(model.checks.size)
        books.enter(confirmation(model.checks[at]))
        model.checks[at].is_confirmed = true
      }
      :policy => set_random_policy(edit rng, edit books, edit model)
      :rename => {
        rename_random_payee(edit rng, edit books, edit model)
        expect_same(books, model)
      }
      :amend => if model.losses.size > 0 {
        amend_random_loss(edit rng, edit books, edit model, scale)
        expect_same(books, model)
      }
      :bounce_or_void => {
        if model.checks.size > 0 and rng.below(2) == 0 {
          void_random_check(edit rng, edit books, edit model, date)
        } else if model.payments.size > 0 {
          bounce_random_payment(edit rng, edit books, edit model, date)
        }

        expect_same(books, model)
      }
    }
  }

  expect_same(books, model)
}
