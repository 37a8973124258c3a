# Prints each type of entry as a line of a journal, for the programs that write large ones.
function text(name, value) { return ",\"" name "\":\"" value "\"" }
function number(name, value) { return ",\"" name "\":" value }
function entry(type, fields) { print "{\"type\":\"" type "\"" fields "}" }

# People are named by their ids.
function victim(id, kind) { entry("victim", text("id", id) text("name", id) text("kind", kind)) }
function defendant(id) { entry("defendant", text("id", id) text("name", id)) }

function court_case(id, date) { entry("case", text("id", id) text("date", date)) }
function loss(id, who, amount) {
  entry("loss", text("id", id) text("victim", who) number("amount", amount))
}

# The limit may be left out.
function order(case_id, who, loss_id, limit,    fields) {
  fields = text("case", case_id) text("defendant", who) text("loss", loss_id)
  entry("order", fields (limit == "" ? "" : number("limit", limit)))
}

function refund_policy(choice) { entry("policy", text("refunds", choice)) }
function payment(id, date, who, amount) {
  entry("payment", text("id", id) text("date", date) text("payer", who) number("amount", amount))
}
function check_run(date, minimum) { entry("check_run", text("date", date) number("minimum", minimum)) }
function bounce(id, date) { entry("bounce", text("payment", id) text("date", date)) }
function void(check, date) { entry("void", number("check", check) text("date", date)) }
function amend(id, amount) { entry("amend", text("loss", id) number("amount", amount)) }
