# Prints a large county's journal, and writes each amount to facts.csv for the audits. It follows
# entries.awk, and large.sh describes its variables.
#
# Each case has two codefendants, an individual and an insurer, and each defendant is in two cases.
# One swindler also owes every individual. They all pay each month for two years. Under `apply`, each
# also pays twice before any order. If losses are amended, half of the orders have no limit.

# Returns an amount that's above `least` by up to `most`, and remembers it as a fact.
function draw(fact, most, least) { return facts[fact] = sprintf("%.2f", least + 0.01 + rand() * most) }

function random_loss(id, who) { loss(id, who, draw("loss," id, 900)) }
function random_payment(id, date, who) { payment(id, date, who, draw("payment," id, 50)) }
function random_order(case_id, who, id,    limit) {
  if (amendments && rand() < 0.5) unlimited[who " " id] = id
  else limit = draw("limit," who " " id, 700)
  order(case_id, who, id, limit)
}

function bounce_some(month, date,    i) {
  for (i = 0; i <= cases; i++) {
    if (rand() >= setbacks / 2 || bounced[month, i]++) continue
    bounce("R" month "-" i, date)
    facts["bounce,R" month "-" i] = 0
  }
}

# The runs issue more than one check for every four cases, on average.
function void_some(month, date) {
  while (considered < (month + 1) * cases / 4) {
    considered++
    if (rand() < setbacks) void(considered, date)
  }
}

# A loss only goes down in the first month, when nothing has been collected on it.
function maybe_amend(month, id) {
  if (rand() < amendments) amend(id, draw("loss," id, 200, month ? facts["loss," id] : 0))
}

function amend_some(month,    i) {
  for (i = 0; i < cases; i++) {
    maybe_amend(month, "own" i); maybe_amend(month, "insured" i); maybe_amend(month, "swindled" i)
  }
}

BEGIN {
  srand(1)
  victim("insurer", "insurer")
  for (i = 0; i <= cases; i++) defendant("D" i)
  if (refunds == "apply") {
    refund_policy(refunds)
    for (i = 0; i < 2 * (cases + 1); i++) random_payment("early" i, "2024-12-15", "D" i % (cases + 1))
  }

  for (i = 0; i < cases; i++) {
    victim("V" i, "individual")
    court_case("C" i, (2000 + i % 25) "-01-15")
    random_loss("own" i, "V" i); random_loss("insured" i, "insurer"); random_loss("swindled" i, "V" i)
    for (j = i; j <= i + 1; j++) {
      random_order("C" i, "D" j % cases, "own" i); random_order("C" i, "D" j % cases, "insured" i)
    }
    random_order("C0", "D" cases, "swindled" i)
  }

  for (month = 0; month < 24; month++) {
    date = sprintf("%d-%02d-15", 2025 + int(month / 12), 1 + month % 12)
    if (amendments) amend_some(month)
    for (i = 0; i <= cases; i++) random_payment("R" month "-" i, date, "D" i)
    if (setbacks) bounce_some(month, date)
    check_run(date, 25)
    if (setbacks) { bounce_some(month, date); void_some(month, date) }
  }

  for (key in unlimited) facts["limit," key] = facts["loss," unlimited[key]]
  for (key in facts) print key "," facts[key] > "facts.csv"
}
