import ./events { amend, attempt, confirm_amendment, confirm_notice, failed, notice, on, pause }
import ./events { account_updated, succeeded, withdraw_amendment, withdraw_notice }
import ./helpers { day, moment }
import ./history { Event }

const rules = Rules { notice_period: 24h, confirm_above: 150, retry_waits: [48h] }

const window_rules = Rules {
  notice_period: 24h,
  retry_waits: [48h, 96h],
  final_declines: ["closed"],
  retry_window: 24h * 14,
}

// Up to 100 a month, for the first half of 2027.
fn terms() -> Terms {
  schedule = Schedule.of(day("2027-01-01"), :months(1), "UTC") else panic("UTC is a time zone")
  Terms { schedule, limit: 100, expires: day("2027-07-01") }
}

// A mandate whose customer has been told of a charge on January 10.
fn announced(amount: Amount) -> Mandate {
  var mandate = Mandate(rules, terms())
  mandate.add("01-05 09:00", notice("jan", amount, on("01-10 09:00")))
  mandate
}

// A mandate with a retry window, and a bill of 60 that's due near the end of January.
fn with_window(company_rules: Rules = window_rules) -> Mandate {
  var mandate = Mandate(company_rules, terms())
  mandate.add("01-20 09:00", notice("jan", 60, on("01-29 09:00")))
  mandate
}

// January's bill, whose lawful attempt has failed too late to be retried in January.
fn failed_late(company_rules: Rules = window_rules) -> Mandate {
  var mandate = with_window(company_rules)
  mandate.add("01-29 09:00", attempt("a", 60, named: "jan"))
  mandate.add("01-31 09:00", failed("a"))
  mandate
}

fn replayed(events: [(Str, Event)]) -> Mandate {
  replay(rules, terms(), events.map(((time, event)) => Entry { at: on(time), event }))
}

fn Mandate.add(edit self, time: Str, event: Event) { @record(Entry { at: on(time), event }) }

fn Mandate.set_limit(edit self, time: Str, limit: Amount) {
  id = "limit {@permission.version.number}"
  @add(time, amend(id, limit))
  @add(time, confirm_amendment(id))
}

fn Mandate.ask(self, time: Str, amount: Amount, named: Text? = none) -> Verdict {
  @decide(Charge { amount, at: on(time), notice: named })
}

fn Mandate.retry(self, time: Str, amount: Amount, named: Text? = none) -> Moment? {
  @earliest_retry(Charge { amount, at: on(time), notice: named })
}

test "each attempt gets its cycle, its notice and the version that was in force" {
  var mandate = announced(100)
  mandate.add("01-10 09:00", attempt("a", 100))
  mandate.add("01-20 09:00", amend("up", 200))
  mandate.add("01-21 09:00", notice("feb", 200, on("02-10 09:00")))
  mandate.add("01-22 09:00", confirm_amendment("up"))
  mandate.add("01-22 09:00", confirm_notice("feb"))
  mandate.add("02-10 09:00", attempt("b", 200))
  expect mandate.verdicts["a"] == Verdict { cycle: 1, version: 1, notice: "jan", refusals: [] }
  expect mandate.verdicts["b"] == Verdict { cycle: 2, version: 2, notice: "feb", refusals: [] }
}

test "an attempt that broke the rules is flagged, and still counted" {
  var mandate = announced(100)
  mandate.add("01-06 09:00", withdraw_notice("jan"))
  mandate.add("01-06 09:00", pause(none))
  mandate.add("01-10 09:00", attempt("a", 120))
  expect mandate.verdicts["a"].refusals == [:paused, :over_limit, :no_notice]
  expect mandate.ledger(1).committed == 120
}

test "a result that comes in the next cycle frees only its own" {
  var mandate = announced(100)
  mandate.add("01-31 23:59", attempt("a", 100))
  mandate.add("02-01 00:00", attempt("b", 70))
  mandate.add("02-02 09:00", failed("a"))
  expect mandate.ledger(1).committed == 0 and mandate.ledger(2).committed == 70
  expect mandate.verdicts["b"].refusals == [:no_notice]
}

test "a result may be repeated, but not contradicted" {
  var mandate = announced(100)
  (result, opposite) = each(
    (succeeded("a"), failed("a")),
    (failed("a"), succeeded("a")),
    (failed("a"), failed("a", "closed")),
  )
  mandate.add("01-10 09:00", attempt("a", 100))
  mandate.add("01-11 09:00", result)
  settled = copy mandate.ledger(1)
  mandate.add("01-12 09:00", result)
  expect mandate.ledger(1) == settled
  expect mandate.add("01-13 09:00", opposite) fails :conflicting_result
}

test "impossible events are refused" {
  var mandate = announced(100)
  now = "01-10 09:00"
  mandate.add(now, amend("up", 200))
  mandate.add(now, attempt("a", 1))
  for event in [amend("up", 300), notice("jan", 1, on(now)), attempt("a", 1)] {
    expect mandate.add(now, event) fails :duplicate_id
  }

  for event in [confirm_amendment("jan"), confirm_notice("a"), withdraw_notice("x"), failed("up")] {
    expect mandate.add(now, event) fails :unknown_id
  }

  expect mandate.add("01-10 08:59", :revoke) fails :out_of_order
  expect mandate.add(now, pause(on(now))) fails :empty_pause
  expect mandate.add(now, attempt("b", Int.max_value())) fails :total_too_large
}

test "an attempt counts toward the limit until it's known to have failed" {
  var mandate = announced(60)
  mandate.add("01-05 09:00", notice("extra", 60, on("01-10 09:00")))
  mandate.add("01-10 09:00", attempt("first", 60))
  expect mandate.ask("01-10 09:00", 40).is_approved()
  expect mandate.ask("01-10 09:00", 41).refusals == [:over_limit]

  mandate.add("01-10 09:00", failed("first"))
  expect mandate.ask("01-12 09:00", 60).is_approved()
}

test "another notice doesn't get around the retry rules" {
  var mandate = announced(30)
  mandate.add("01-05 09:00", notice("extra", 30, on("01-10 09:00")))
  mandate.add("01-10 09:00", attempt("first", 30))
  mandate.add("01-10 09:00", failed("first"))
  expect mandate.ask("01-11 09:00", 30).refusals == [:retry_too_soon]

  mandate.add("01-12 09:00", attempt("second", 30))
  mandate.add("01-12 09:00", failed("second"))
  expect mandate.ask("01-30 09:00", 30).refusals == [:retries_exhausted]
}

test "no charge is approved after revocation, though its notice was sent" {
  var mandate = announced(100)
  expect mandate.ask("01-10 09:00", 100).is_approved()

  mandate.add("01-10 09:00", :revoke)
  mandate.add("01-10 09:00", :resume)
  expect mandate.ask("01-10 09:00", 100).refusals == [:revoked]
  expect mandate.ask("01-10 08:59", 100) fails :out_of_order
}

test "nothing is approved once a late revocation, pause or success has been rejected" {
  (time, event, problem) = each(
    ("01-06 08:59", Event.revoke, Problem.out_of_order),
    ("01-06 08:59", pause(none), Problem.out_of_order),
    ("01-07 09:00", succeeded("a"), Problem.conflicting_result),
  )
  var mandate = Mandate(Rules { ..rules, confirm_above: none }, Terms { ..terms(), limit: 10_000 })
  mandate.add("01-02 09:00", notice("jan", 3000, on("01-05 09:00")))
  mandate.add("01-05 09:00", attempt("a", 3000))
  mandate.add("01-06 09:00", failed("a"))
  charge = Charge { amount: 3000, at: on("01-10 09:00") }
  expect mandate.decide(charge).is_approved()

  expect mandate.add(time, event) fails Problem(found) and found == problem
  expect mandate.decide(charge) fails Problem(error) and "{error.message}".contains("replay")
  expect mandate.earliest_retry(charge) fails :needs_replay
  expect mandate.authorize(each("a", "b"), charge) fails :needs_replay
}

test "an authorize that fails for its own id, time or notice leaves the mandate usable" {
  var mandate = announced(100)
  mandate.add("01-06 09:00", attempt("a", 100))
  mandate.add("01-06 09:00", failed("a"))
  charge = Charge { amount: 100, at: on("01-10 09:00") }
  expect mandate.authorize("a", charge) fails :duplicate_id
  expect mandate.authorize("b", charge.made_at(on("01-06 08:59"))) fails :out_of_order
  expect mandate.authorize("b", Charge { ..charge, notice: "feb" }) fails :unknown_id
  expect mandate.authorize("b", charge).is_approved()
}

test "authorize keeps the name of the notice, and takes no other" {
  var mandate = announced(60)
  mandate.add("01-05 09:00", notice("extra", 10, on("01-10 09:00")))
  charge = Charge { amount: 10, at: on("01-10 09:00"), notice: "jan" }
  expect mandate.authorize("a", charge).is_approved()
  expect mandate.ledger(1).attempts["a"] == Attempt { charge, notice: "jan" }
  expect mandate.authorize("b", charge)
    == Verdict { cycle: 1, version: 1, notice: "jan", refusals: [:notice_used] }
}

test "a higher limit applies only after the customer confirms it" {
  var mandate = announced(120)
  mandate.add("01-06 09:00", amend("up", 120))
  mandate.add("01-07 09:00", confirm_notice("jan"))
  expect mandate.ask("01-10 09:00", 120).refusals == [:over_limit]

  mandate.add("01-10 09:00", confirm_amendment("up"))
  expect mandate.ask("01-10 09:00", 120).is_approved()
}

test "a withdrawn amendment keeps its id, and only an amendment's id can be withdrawn" {
  var mandate = announced(100)
  now = "01-06 09:00"
  mandate.add(now, amend("up", 200))
  mandate.add(now, withdraw_amendment("up"))
  expect mandate.add(now, amend("up", 200)) fails :duplicate_id
  expect mandate.add(now, withdraw_amendment("jan")) fails :unknown_id
}

test "a withdrawal leaves earlier attempts as they were judged, and still counted" {
  var mandate = announced(100)
  limit: Amount = each(60, 200)
  mandate.add("01-06 09:00", amend("change", limit))
  if limit > 100 { mandate.add("01-06 09:00", confirm_amendment("change")) }
  mandate.add("01-10 09:00", attempt("a", 100))
  mandate.add("01-10 09:00", notice("extra", 1, on("01-12 09:00")))
  mandate.add("01-10 09:00", withdraw_amendment("change"))
  mandate.add("01-10 09:00", confirm_amendment("change"))
  expect mandate.permission.version.limit == 100
  expect mandate.verdicts["a"].version == 2
  expect mandate.verdicts["a"].is_approved() == (limit == 200)
  expect mandate.ask("01-12 09:00", 1).refusals == [:over_limit]
}

test "withdrawing a cut approves nothing more until the customer first confirms it" {
  var mandate = announced(100)
  mandate.add("01-06 09:00", amend("cut", 60))
  is_agreed = each(false, true)
  if is_agreed { mandate.add("01-06 09:00", confirm_amendment("cut")) }
  mandate.add("01-07 09:00", withdraw_amendment("cut"))
  expect mandate.ask("01-10 09:00", 100).refusals == [:over_limit]

  mandate.add("01-10 09:00", confirm_amendment("cut"))
  expect mandate.ask("01-10 09:00", 100).refusals == if is_agreed { [:over_limit] } else { [] }
}

test "a limit that's lowered below what was collected stops the cycle" {
  var mandate = announced(60)
  mandate.add("01-05 09:00", notice("extra", 10, on("01-10 09:00")))
  mandate.add("01-10 09:00", attempt("a", 60))
  mandate.add("01-11 09:00", amend("cut", 50))
  expect mandate.ask("01-12 09:00", 1).refusals == [:over_limit]
}

test "of two charges at once that each fit the limit, only the first is authorized" {
  var mandate = announced(60)
  mandate.add("01-05 09:00", notice("extra", 60, on("01-10 09:00")))
  charge = Charge { amount: 60, at: on("01-10 09:00") }
  expect mandate.authorize("a", charge).is_approved()
  expect mandate.authorize("b", charge).refusals == [:over_limit]
  expect mandate.authorize("a", charge) fails :duplicate_id
  expect mandate.verdicts.keys() == ["a"]
}

test "a correction withdraws its notice, and needs its own notice period and confirmation" {
  var mandate = Mandate(rules, Terms { ..terms(), limit: 200 })
  mandate.add("01-05 09:00", notice("jan", 200, on("01-10 09:00")))
  mandate.add("01-05 09:00", confirm_notice("jan"))
  mandate.add("01-10 08:00", notice("jan-2", 200, on("01-10 09:00"), replaces: "jan"))
  expect mandate.ask("01-10 09:00", 200).refusals == [:notice_too_recent, :needs_confirmation]
  expect mandate.decide(Charge { amount: 200, at: on("01-10 09:00"), notice: "jan" }).refusals
    == [:no_notice]
}

test "an attempt on a notice that was replaced holds its correction too" {
  var mandate = announced(50)
  mandate.add("01-06 09:00", notice("feb", 50, on("02-10 09:00"), replaces: "jan"))
  mandate.add("01-10 09:00", attempt("a", 50, named: "jan"))
  expect mandate.verdicts["a"].refusals == [:no_notice]
  expect mandate.ask("02-10 09:00", 50).refusals == [:notice_used]

  mandate.add("01-11 09:00", failed("a"))
  expect mandate.ask("02-10 09:00", 50).is_approved()
}

test "a history is replayed by time, and ties keep their order" {
  mandate = replayed([
    ("01-10 09:00", attempt("before", 10)),
    ("01-10 09:00", :revoke),
    ("01-10 09:00", attempt("after", 10)),
    ("01-05 09:00", notice("jan", 10, on("01-10 09:00"))),
  ])
  expect mandate.verdicts["before"].is_approved()
  expect mandate.verdicts["after"].refusals == [:revoked, :notice_used]
}

test "a replayed history honors each way that a charge can be stopped" {
  (stop, refusal) = each(
    (pause(none), Refusal.paused),
    (pause(on("01-10 09:01")), Refusal.paused),
    (withdraw_notice("jan"), Refusal.no_notice),
    (amend("cut", 99), Refusal.over_limit),
    (Event.revoke, Refusal.revoked),
  )
  announcement = ("01-05 09:00", notice("jan", 100, on("01-10 09:00")))
  expect replayed([announcement]).ask("01-10 09:00", 100).is_approved()
  expect replayed([("01-06 09:00", stop), announcement]).ask("01-10 09:00", 100).refusals
    == [refusal]
}

test "a bad entry is named by its place in the history as it was given" {
  expect replayed([
    ("01-10 09:00", attempt("a", 10)),
    ("01-09 09:00", succeeded("a")),
  ]) fails BadEntry { index: 1, problem: :unknown_id }
}

test "an empty history supports no charge" {
  expect replayed([]).ask("01-10 09:00", 1).refusals == [:no_notice]
  expect replayed([]).ask("07-01 00:00", 1).refusals == [:expired, :no_notice]
}

test "the term starts and ends at midnight in the mandate's own time zone" {
  (time_zone, starts, expires) = each(
    ("America/New_York", "2027-01-01T00:00:00-05:00", "2027-07-01T00:00:00-04:00"),
    ("Pacific/Auckland", "2027-01-01T00:00:00+13:00", "2027-07-01T00:00:00+12:00"),
  )
  schedule = Schedule.of(day("2027-01-01"), :months(1), time_zone) else panic("no such zone")
  permission = Mandate(rules, Terms { ..terms(), schedule }).permission
  expect permission.starts == moment(starts) and permission.expires == moment(expires)
}

test "the earliest retry is after the notice, the wait and the pause" {
  var mandate = announced(100)
  expect mandate.retry("01-06 09:00", 100) == on("01-10 09:00")
  expect mandate.retry("01-10 09:30", 100) == on("01-10 09:30")

  mandate.add("01-10 10:00", attempt("a", 100))
  expect mandate.retry("01-10 10:00", 100) is none

  mandate.add("01-11 12:00", failed("a"))
  mandate.add("01-12 12:00", failed("a"))
  expect mandate.retry("01-12 12:00", 100) == on("01-13 12:00")

  mandate.add("01-12 12:00", pause(on("01-20 00:00")))
  expect mandate.retry("01-12 12:00", 100) == on("01-20 00:00")
}

test "a second failure doesn't cut the first one's wait short" {
  var mandate = Mandate(Rules { ..rules, retry_waits: [72h, 24h] }, terms())
  mandate.add("01-05 09:00", notice("gym", 40, on("01-10 09:00")))
  mandate.add("01-05 09:00", notice("locker", 10, on("01-10 09:00")))
  mandate.add("01-10 09:00", attempt("a", 40))
  mandate.add("01-10 09:00", attempt("b", 10))
  mandate.add("01-11 09:00", failed("a"))
  expect mandate.retry("01-11 09:00", 40) == on("01-14 09:00")

  mandate.add("01-11 09:05", failed("b"))
  expect mandate.ask("01-13 09:00", 40).refusals == [:retry_too_soon]
  expect mandate.retry("01-13 09:00", 40) == on("01-14 09:00")
}

test "a retry that would fall in the next cycle needs that cycle's notice" {
  var mandate = announced(100)
  mandate.add("01-30 09:00", attempt("a", 100))
  mandate.add("01-31 09:00", failed("a"))
  expect mandate.retry("01-31 09:00", 100) is none

  mandate.add("01-31 09:00", notice("feb", 100, on("02-10 09:00")))
  expect mandate.retry("01-31 09:00", 100) == on("02-10 09:00")
}

test "no retry is offered if waiting won't help" {
  var mandate = announced(100)
  mandate.add(
    "01-06 09:00",
    each(Event.revoke, pause(none), amend("cut", 99), withdraw_notice("jan")),
  )
  mandate.add("01-06 09:00", notice("after expiry", 100, on("07-01 00:00")))
  mandate.add("01-06 09:00", notice("far off", 100, on("01-01 00:00") + 24h * 2_000_000))
  expect mandate.retry("01-06 09:00", 100) is none
}

test "with a window, a missing name is treated like an unknown one" {
  var mandate = with_window()
  unnamed = Charge { amount: 60, at: on("01-29 09:00") }
  expect mandate.decide(unnamed) fails :unnamed_notice
  expect mandate.earliest_retry(unnamed) fails :unnamed_notice
  expect mandate.authorize("a", unnamed) fails :unnamed_notice
  expect mandate.ask("01-29 09:00", 60, named: "jan").is_approved()

  expect mandate.add("01-29 09:00", attempt("a", 60)) fails :unnamed_notice
  expect mandate.ask("01-29 09:00", 60, named: "jan") fails :needs_replay
}

test "with a window, an attempt counts in its notice's cycle, early, late or withdrawn" {
  var mandate = with_window()
  mandate.add("01-20 09:00", notice("feb", 60, on("02-10 09:00")))
  mandate.add("01-21 09:00", attempt("early", 50, named: "feb"))
  mandate.add("01-22 09:00", withdraw_notice("jan"))
  mandate.add("02-02 09:00", attempt("late", 60, named: "jan"))
  expect mandate.verdicts["early"]
    == Verdict { cycle: 2, version: 1, notice: "feb", refusals: [:notice_not_due] }
  expect mandate.verdicts["late"]
    == Verdict { cycle: 1, version: 1, notice: "jan", refusals: [:over_limit, :no_notice] }
  expect mandate.ledger(1).committed == 60 and mandate.ledger(2).committed == 50
  expect mandate.add(
    "02-02 09:00",
    attempt("huge", Int.max_value() - 55, named: "jan"),
  ) fails :total_too_large
}

test "an unlawful attempt uses the limit of the cycle that it's made in, until it fails" {
  var mandate = with_window()
  mandate.add("01-20 09:00", notice("feb", 100, on("02-10 09:00")))
  mandate.add("02-01 00:00", attempt("lapsed", 60, named: "jan"))
  expect mandate.ask("02-10 09:00", 40, named: "feb").is_approved()
  expect mandate.ask("02-10 09:00", 41, named: "feb").refusals == [:over_limit]
  expect mandate.retry("02-01 00:00", 60, named: "feb") is none

  mandate.add("02-02 09:00", failed("lapsed"))
  mandate.add("02-02 09:00", attempt("again", 30, named: "jan"))
  mandate.add("02-03 09:00", failed("lapsed"))
  expect mandate.ask("02-10 09:00", 70, named: "feb").is_approved()
  expect mandate.ask("02-10 09:00", 71, named: "feb").refusals == [:over_limit]
}

test "unlawful attempts that belong to several cycles may add up to more than 64 bits" {
  var mandate = with_window()
  for month in ["02", "03", "04"] {
    mandate.add("01-20 09:00", notice(month, 1, on("{month}-10 09:00")))
    mandate.add("01-20 09:00", attempt(month, Int.max_value(), named: month))
  }

  expect mandate.ask("01-29 09:00", 60, named: "jan").refusals == [:over_limit]
  for month in ["02", "03", "04"] { mandate.add("01-21 09:00", failed(month)) }
  expect mandate.ask("01-29 09:00", 60, named: "jan").is_approved()
}

test "a cycle that's over has the lower of its last limit and the current one" {
  changes: List<(Str, Amount)> = [
    ("01-31 23:59", 80),
    ("02-01 00:00", 200),
    ("02-02 09:00", 80),
    ("02-03 09:00", 70),
    ("02-04 09:00", 90),
  ]
  (made, limit, version) = each((1, 80, 2), (2, 80, 2), (3, 80, 4), (4, 70, 5), (5, 80, 2))
  var mandate = with_window()
  for (time, new_limit) in changes[..made] { mandate.set_limit(time, new_limit) }
  expect mandate.ask("02-05 09:00", 60, named: "jan").version == version
  expect not mandate.ask("02-05 09:00", limit, named: "jan").refusals.has(:over_limit)
  expect mandate.ask("02-05 09:00", limit + 1, named: "jan").refusals.has(:over_limit)
}

test "going back on a cut only gives a cycle room if it's confirmed before that cycle ends" {
  var mandate = with_window()
  (confirmed, version) = each(("01-31 23:59", 3), ("02-01 00:00", 2))
  mandate.add("01-30 09:00", amend("cut", 50))
  mandate.add("01-31 09:00", withdraw_amendment("cut"))
  mandate.add(confirmed, confirm_amendment("cut"))
  verdict = mandate.ask("02-02 09:00", 60, named: "jan")
  expect verdict.version == version and verdict.refusals.has(:over_limit) == (version == 2)
}

test "cycle 0 keeps the limit that it had when the mandate started" {
  var mandate = Mandate(window_rules, terms())
  eve = moment("2026-12-31T00:00:00Z")
  is_cut_early = each(false, true)
  mandate.record(Entry { at: eve, event: notice("early", 60, eve) })
  if is_cut_early { mandate.record(Entry { at: eve, event: amend("cut", 50) }) }
  mandate.set_limit("01-01 00:00", 200)
  expect mandate.ask("01-02 09:00", 60, named: "early").version == if is_cut_early { 2 } else { 1 }
}

test "with a window, one bill's failure doesn't hold up another" {
  var mandate = with_window()
  mandate.add("01-20 09:00", notice("fee", 10, on("01-30 09:00")))
  mandate.add("01-29 09:00", attempt("a", 60, named: "jan"))
  mandate.add("01-30 09:00", failed("a"))
  expect mandate.ask("01-30 09:00", 60, named: "jan").refusals == [:retry_too_soon]
  expect mandate.ask("01-30 09:00", 10, named: "fee").is_approved()
}

test "a bill keeps its failures and its window through corrections and cycles" {
  var mandate = with_window()
  mandate.add("01-29 09:00", attempt("a", 60, named: "jan"))
  mandate.add("01-30 09:00", notice("jan-2", 60, on("02-01 09:00"), replaces: "jan"))
  mandate.add("01-31 09:00", failed("a"))
  expect mandate.ask("02-01 09:00", 60, named: "jan-2").refusals == [:retry_too_soon]

  mandate.add("02-01 09:00", attempt("unlawful", 60, named: "jan-2"))
  mandate.add("02-02 09:00", failed("unlawful"))
  mandate.add("02-03 09:00", failed("a"))
  mandate.add("02-03 09:00", notice("jan-3", 60, on("02-04 09:00"), replaces: "jan-2"))
  charge = Charge { amount: 60, at: on("02-04 09:00"), notice: "jan-3" }
  expect mandate.earliest_retry(charge) == on("02-06 09:00")
  expect mandate.ask("02-14 09:00", 60, named: "jan-3").refusals == [:retry_window_closed]

  mandate.add("02-06 09:00", attempt("last", 60, named: "jan-3"))
  mandate.add("02-07 09:00", failed("last"))
  expect mandate.ask("02-13 09:00", 60, named: "jan-3").refusals == [:retries_exhausted]
}

test "a late retry uses its own cycle's limit, and leaves the next one's free" {
  var mandate = failed_late(Rules { ..window_rules, notice_valid_for: 24h })
  mandate.add("01-31 09:00", notice("feb", 100, on("02-02 09:00")))
  expect mandate.retry("01-31 09:00", 60, named: "jan") == on("02-02 09:00")

  retry = Charge { amount: 60, at: on("02-02 09:00"), notice: "jan" }
  expect mandate.authorize("b", retry)
    == Verdict { cycle: 1, version: 1, notice: "jan", refusals: [] }
  expect mandate.authorize("c", retry).refusals == [:over_limit, :notice_used]
  expect mandate.ask("02-02 09:00", 100, named: "feb").is_approved()
}

test "a late retry is stopped by all that would stop any other charge" {
  (stop, refusal) = each(
    (pause(none), Refusal.paused),
    (withdraw_notice("jan"), Refusal.no_notice),
    (amend("cut", 59), Refusal.over_limit),
    (Event.revoke, Refusal.revoked),
  )
  var mandate = failed_late(Rules { ..window_rules, retry_window: 24h * 365 })
  expect mandate.ask("02-02 09:00", 61, named: "jan").refusals == [:above_notice]
  expect mandate.ask("07-01 00:00", 60, named: "jan").refusals == [:expired]

  mandate.add("02-01 09:00", stop)
  expect mandate.ask("02-02 09:00", 60, named: "jan").refusals == [refusal]
}

test "no retry is offered outside the window" {
  var mandate = failed_late()
  mandate.add("02-01 09:00", pause(on("02-14 08:59")))
  expect mandate.retry("02-01 09:00", 60, named: "jan") == on("02-14 08:59")

  mandate.add("02-01 09:00", pause(on("02-14 09:00")))
  expect mandate.retry("02-01 09:00", 60, named: "jan") is none
  expect mandate.ask("02-14 09:00", 60, named: "jan").refusals == [:retry_window_closed]
}

test "a flagged attempt earns no extension, and a correction doesn't inherit one" {
  var flagged = with_window()
  flagged.add("01-28 09:00", attempt("early", 60, named: "jan"))
  flagged.add("01-31 09:00", failed("early"))
  expect flagged.ask("02-02 09:00", 60, named: "jan").refusals == [:notice_lapsed]

  var corrected = failed_late()
  corrected.add("01-31 09:00", notice("jan-2", 60, on("01-31 09:00"), replaces: "jan"))
  expect corrected.ask("02-02 09:00", 60, named: "jan-2").refusals == [:notice_lapsed]
}

test "with a window, a final decline stops every bill until the account is updated" {
  var mandate = with_window()
  mandate.add("01-20 09:00", notice("feb", 60, on("02-01 09:00")))
  mandate.add(each("01-28 09:00", "01-29 09:00"), attempt("a", 60, named: "jan"))
  mandate.add("01-30 09:00", failed("a", "closed"))
  expect mandate.ask("01-31 09:00", 60, named: "jan").refusals == [:final_decline]
  expect mandate.ask("02-01 09:00", 60, named: "feb").refusals == [:final_decline]
  expect mandate.retry("02-01 09:00", 60, named: "feb") is none

  mandate.add("01-31 09:00", account_updated())
  mandate.add("01-31 09:00", failed("a", "closed"))
  expect mandate.ask("01-31 09:00", 60, named: "jan").refusals == [:retry_too_soon]
  expect mandate.ask("02-01 09:00", 60, named: "feb").is_approved()
}

test "an update clears the declines of earlier attempts alone, whenever they're reported" {
  var mandate = with_window()
  is_updated_first = each(false, true)
  if is_updated_first { mandate.add("01-29 09:00", account_updated()) }
  mandate.add("01-29 09:00", attempt("a", 60, named: "jan"))
  if not is_updated_first { mandate.add("01-29 09:00", account_updated()) }
  mandate.add("01-31 09:00", failed("a", "closed"))
  expect mandate.ask("02-01 09:00", 60, named: "jan").refusals
    == [if is_updated_first { Refusal.final_decline } else { Refusal.retry_too_soon }]
}

test "an update with a repeated id clears nothing, whatever came between" {
  var mandate = with_window()
  mandate.add("01-21 09:00", account_updated("jan"))
  mandate.add("01-22 09:00", account_updated(each<Text?>(none, "a")))
  mandate.add("01-29 09:00", attempt("a", 60, named: "jan"))
  mandate.add("01-29 09:00", account_updated("jan"))
  mandate.add("01-30 09:00", failed("a", "closed"))
  mandate.add("01-31 09:00", account_updated("jan"))
  expect mandate.ask("02-01 09:00", 60, named: "jan").refusals == [:final_decline]

  mandate.add("02-01 09:00", account_updated(each<Text?>(none, "new")))
  expect mandate.ask("02-01 09:00", 60, named: "jan").is_approved()
}

test "without a window, an update clears nothing" {
  var mandate = with_window(Rules { ..window_rules, retry_window: none })
  mandate.add("01-29 09:00", attempt("a", 60))
  mandate.add("01-29 09:00", failed("a", "closed"))
  mandate.add("01-30 09:00", account_updated())
  expect mandate.ask("01-31 09:00", 60).refusals == [:final_decline]
}
