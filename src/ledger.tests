import ./helpers { moment }

const now = moment("2027-02-01T09:00:00Z")
const rules = Rules { notice_period: 24h, retry_waits: [2h] }

fn with_notices(notices: [(Str, Amount)]) -> Ledger {
  var ledger = Ledger()
  for (id, amount) in notices {
    ledger.add_notice(id, Notice { amount, sent: now - 24h, due: now })
  }

  ledger
}

data Assessment { notice: Text?, refusals: List<Refusal> }

// Answers as a mandate would if this were its only cycle.
fn Ledger.ask(self, amount: Amount, at: Moment = now) -> Assessment {
  var bills = Bills()
  for id, made in @attempts {
    if made.outcome is not :failed(_) and made.notice is some(taken) { bills.hold(taken, id) }
  }

  charge = Charge { amount, at }
  support = @support(rules, bills, charge, is_cycle_over: false)
  Assessment { notice: support.notice, refusals: @refusals(rules, 100, charge, support.refusals) }
}

fn Ledger.attempt(edit self, id: Str, amount: Amount, at: Moment = now) {
  @add_attempt(id, Charge { amount, at }, @ask(amount, at).notice)
}

test "an attempt counts toward the limit until it's known to have failed" {
  var ledger = with_notices([("a", 60), ("b", 60)])
  ledger.attempt("first", 60)
  expect ledger.ask(40).refusals.is_empty()
  expect ledger.ask(41).refusals == [:over_limit]

  ledger.decline("first", Failure { at: now, code: none })
  expect ledger.ask(60, now + 2h).refusals.is_empty()
}

test "a notice is good for one charge, even a smaller one" {
  var ledger = with_notices([("a", 60)])
  ledger.attempt("first", 10)
  expect ledger.ask(10).refusals == [:notice_used]

  ledger.succeed("first")
  expect ledger.ask(10).refusals == [:notice_used]
}

test "a charge takes the smallest notice that covers it" {
  ledger = with_notices([("large", 70), ("tiny", 29), ("small", 40)])
  expect ledger.ask(30) == Assessment { notice: "small", refusals: [] }
  expect ledger.ask(71) == Assessment { notice: "large", refusals: [:above_notice] }
}

test "of two like notices, the one that was due first is taken" {
  var ledger = with_notices([("a", 50)])
  ledger.add_notice("b", Notice { amount: 50, sent: now - 48h, due: now - 1h })
  expect ledger.ask(50).notice == "b"
}

test "an attempt that came too early still uses up its notice" {
  var ledger = with_notices([("a", 30)])
  ledger.attempt("early", 30, now - 1h)
  expect ledger.ask(30).refusals == [:notice_used]
}

test "a withdrawn notice supports nothing, even if it's then confirmed" {
  var ledger = with_notices([("a", 30)])
  ledger.withdraw_notice("a")
  ledger.confirm_notice("a")
  expect ledger.ask(30) == Assessment { notice: none, refusals: [:no_notice] }
}

test "another notice doesn't get around the retry rules" {
  var ledger = with_notices([("a", 30), ("b", 30)])
  ledger.attempt("first", 30)
  ledger.decline("first", Failure { at: now, code: none })
  expect ledger.ask(30, now + 1h).refusals == [:retry_too_soon]

  ledger.attempt("second", 30, now + 2h)
  ledger.decline("second", Failure { at: now + 2h, code: none })
  expect ledger.ask(30, now + 99h).refusals == [:retries_exhausted]
}
