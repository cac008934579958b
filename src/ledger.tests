import ./charge { Amount }
import ./helpers { moment }

const now = moment("2027-02-01T09:00:00Z")
const rules = Rules { notice_period: 24h }

fn with_notices(notices: [(Str, Amount)]) -> Ledger {
  var ledger = Ledger()
  for (id, amount) in notices {
    ledger.add_notice(id, Notice { amount, sent: now - 24h, due: now })
  }

  ledger
}

// Answers as a mandate would if this were its only cycle.
fn Ledger.ask(self, amount: Amount, at: Moment = now) -> Support {
  var bills = Bills()
  for id, made in @attempts {
    if made.outcome is not :failed(_) and made.notice is some(taken) { bills.hold(taken, id) }
  }

  @support(rules, bills, Charge { amount, at }, is_cycle_over: false)
}

fn Ledger.attempt(edit self, id: Str, amount: Amount, at: Moment = now) {
  @add_attempt(id, Charge { amount, at }, @ask(amount, at).notice)
}

test "a notice is good for one charge, even a smaller one" {
  var ledger = with_notices([("a", 60)])
  ledger.attempt("first", 10)
  expect ledger.ask(10).refusals == [:notice_used]

  ledger.succeed("first")
  expect ledger.ask(10).refusals == [:notice_used]
}

test "a charge takes the smallest notice that covers it" {
  ledger = with_notices([("large", 70), ("tiny", 29), ("small", 40)])
  expect ledger.ask(30) == Support { notice: "small", refusals: [] }
  expect ledger.ask(71) == Support { notice: "large", refusals: [:above_notice] }
}

test "of two like notices, the one that was due first is taken" {
  var ledger = with_notices([("a", 50)])
  ledger.add_notice("b", Notice { amount: 50, sent: now - 48h, due: now - 1h })
  expect ledger.ask(50).notice == "b"
}

test "an attempt that came too early still uses up its notice" {
  var ledger = with_notices([("a", 30)])
  ledger.attempt("early", 30, now - 1h)
  expect ledger.ask(30).refusals == [:notice_used]
}

test "a withdrawn notice supports nothing, even if it's then confirmed" {
  var ledger = with_notices([("a", 30)])
  ledger.withdraw_notice("a")
  ledger.confirm_notice("a")
  expect ledger.ask(30) == Support { notice: none, refusals: [:no_notice] }
}
