// Runs random histories through the library and the model, and compares every answer.
import random { Rng }
import ./calendars { Calendar }
import ./charge { Charge, Refusal }
import ./company { Rules }
import ./events { amend, attempt, confirm_amendment, confirm_notice, failed, notice, pause }
import ./events { account_updated, succeeded, withdraw_amendment, withdraw_notice }
import ./helpers { day }
import ./history { Entry, Event, Problem }
import ./mandate { BadEntry, Mandate, Terms }
import ./model { Model, is_result_of }
import ./report
import ./schedule { Schedule }

// Every time is a whole number of ticks, so ties are common, and trying each tick finds a retry.
fn random_rules(edit rng: Rng, tick: Duration, has_window: Bool = false) -> Rules {
  Rules {
    notice_period: tick * rng.below(3),
    notice_valid_for: if rng.below(2) == 0 { none } else { tick * rng.below(5) },
    confirm_above: if rng.below(2) == 0 { none } else { rng.below(4) },
    retry_waits: List.filled_by(rng.below(4), _ => tick * rng.below(4)),
    final_declines: ["closed"],
    retry_window: if has_window { tick * rng.below(12) } else { none },
  }
}

fn notice_ids(past: [Entry]) -> List<Text> {
  past.filter_map(it => if it.event is :notice(sent) { sent.id } else { none })
}

// Returns the id of a recent notice, whatever has become of it, or half of the time none, if it
// may.
fn random_name(edit rng: Rng, past: [Entry], must_name: Bool = false) -> Text? {
  if not must_name and rng.below(2) == 0 { return none }
  notices = notice_ids(past)
  try rng.choice(notices.last_items(4))
}

// Sometimes returns the id of a recent notice that hasn't been replaced.
fn random_replaced(edit rng: Rng, past: [Entry]) -> Text? {
  id = try random_name(edit rng, past)
  if past.any(it => it.event is :notice(sent) and sent.replaces == id) { none } else { id }
}

// Returns none if there's nothing for the chosen kind of event to refer to.
fn random_event(
  edit rng: Rng,
  past: [Entry],
  now: Moment,
  tick: Duration,
  has_window: Bool = false,
) -> Event? {
  id = "{past.size}"
  amendments = past.filter_map(it => if it.event is :amend(made) { made.id } else { none })
  notices = notice_ids(past)
  attempts = past.filter_map(it => if it.event is :attempt(made) { made.id } else { none })
  unsettled = attempts.filter(attempt_id => not past.any(it => is_result_of(it.event, attempt_id)))
  match rng.below(111) {
    0..=24 => {
      due = now + tick * (rng.below(8) - 1)
      notice(id, 1 + rng.below(5), due, random_replaced(edit rng, past))
    }
    25..=44 if has_window => attempt(id, 1 + rng.below(4), try random_name(edit rng, past, true))
    25..=44 => attempt(id, 1 + rng.below(4), random_name(edit rng, past))
    45..=59 => failed(try rng.choice(unsettled), if rng.below(6) == 0 { "closed" } else { none })
    60..=65 => succeeded(try rng.choice(unsettled))
    66..=73 => amend(id, 1 + rng.below(12))
    74..=81 => confirm_amendment(try rng.choice(amendments.last_items(2)))
    82..=87 => confirm_notice(try rng.choice(notices.last_items(3)))
    88..=90 => withdraw_notice(try rng.choice(notices.last_items(3)))
    91..=93 => pause(now + tick * (1 + rng.below(6)))
    94 => pause(none)
    95..=98 => Event.resume
    99 => Event.revoke
    100..=105 => withdraw_amendment(try rng.choice(amendments.last_items(3)))
    106..=107 => account_updated()
    else => account_updated("{rng.below(2)}")
  }
}

// With a window, half of the charges repeat a recent attempt, as a retry would.
fn random_charge(edit rng: Rng, past: [Entry], at: Moment, has_window: Bool) -> Charge {
  if has_window and rng.below(2) == 0 {
    attempts = past.filter_map(it => if it.event is :attempt(made) { made } else { none })
    if rng.choice(attempts.last_items(3)) is some(made) {
      return Charge { amount: made.amount, at, notice: made.notice }
    }
  }

  named = random_name(edit rng, past, must_name: has_window)
  Charge { amount: 1 + rng.below(5), at, notice: named }
}

// Mixes the entries up, except that those with the same time stay in order.
fn shuffled(edit rng: Rng, entries: [Entry]) -> List<Entry> {
  var times = entries.map(entry => entry.at)
  rng.shuffle(edit times)

  var left = copy entries, mixed = List<Entry>()
  for at in times {
    next = left.find_where(entry => entry.at == at) else panic("each time has an entry")
    mixed.push(left.remove(next))
  }

  mixed
}

fn terms_of(calendar: Calendar) -> Terms {
  first_day = day(calendar.cycles[0].0)
  schedule = Schedule.of(first_day, calendar.period, calendar.time_zone) else panic("no such zone")
  Terms { schedule, limit: 6, expires: day(calendar.expiry.0) }
}

// Returns the next time at which a cycle starts or the mandate expires.
fn next_boundary(calendar: Calendar, now: Moment) -> Moment {
  boundaries = calendar.cycles.map(cycle => cycle.1) + [calendar.expires()]
  boundaries.filter(at => at > now).min() else panic("no history reaches the sixth cycle")
}

// A charge is late if it's made after the cycle that it belongs to.
data Answer { refusals: List<Refusal>, is_late: Bool }

// Returns the answer to each charge that it proposed.
fn compare_with_model(calendar: Calendar, seed: Int, has_window: Bool) -> List<Answer> {
  var rng = random.new(seed)
  tick = calendar.tick
  rules = random_rules(edit rng, tick, has_window)
  terms = terms_of(calendar)
  var real = Mandate(rules, terms)
  var model = Model { rules, calendar, signed_limit: 6 }
  var now = calendar.starts() - tick * 2, answers = List<Answer>()

  // Few random attempts are lawful, and only a lawful one earns a late retry. So with a window,
  // half of the merchants make just the charges that are approved.
  is_careful = has_window and seed % 2 == 0
  while now < calendar.expires() + tick * 4 {
    if random_event(edit rng, model.entries, now, tick, has_window) is some(event)
        and not (is_careful and event is :attempt(_) | :revoke) {
      expected = if event is :attempt(made) {
        model.verdict(made.amount, now, made.notice)
      } else {
        none
      }

      real.record(Entry { at: now, event })
      model.record(Entry { at: now, event })
      if event is :attempt(made) { expect real.verdicts.get(made.id) == expected }
    }

    if rng.below(2) == 0 { now += tick }
    charge = random_charge(edit rng, model.entries, now, has_window)
    named = charge.notice
    if has_window and named is none {
      expect real.decide(charge) fails :unnamed_notice
      continue
    }

    verdict = real.decide(charge)
    expect verdict == model.verdict(charge.amount, now, named)
    is_late = verdict.cycle < real.schedule.cycle_at(now)
    answers.push(Answer { refusals: verdict.refusals, is_late })

    // A boundary that was an hour out could fall between two ticks.
    boundary = next_boundary(calendar, now)
    for at in [boundary - 1us, boundary] {
      expect real.decide(charge.made_at(at)) == model.verdict(charge.amount, at, named)
    }

    expect real.earliest_retry(charge) == model.earliest_retry(charge.amount, now, named)?.at
    expect report.decision(real, charge) == model.decision(charge.amount, now, named)
    if is_careful {
      compare_authorize(edit real, edit model, "{model.entries.size}", charge)
    }
  }

  // The command takes the whole history at once, in any order, and has to end up in the same place.
  replayed = mandate.replay(rules, terms, shuffled(edit rng, model.entries))
  expect replayed.permission == real.permission
  expect replayed.ledgers == real.ledgers
  expect replayed.bills == real.bills
  expect replayed.account == real.account
  expect replayed.verdicts == real.verdicts
  expect replayed.last_event == real.last_event
  expect report.statement(replayed) == model.statement()

  answers
}

test "the library agrees with the model, on approvals and on every kind of refusal" {
  set_time_limit(120s)
  calendar = each(calendars.utc, calendars.santiago, calendars.new_york, calendars.sydney)
  has_window = each(false, true)
  seeds = List.filled_by(1000, seed => seed)
  answers = seeds.flat_map(seed => compare_with_model(calendar, seed, has_window))
  approvals = answers.filter(answer => answer.refusals.is_empty())
  expect approvals.size > 500
  late = approvals.count(answer => answer.is_late)
  expect if has_window { late > 50 } else { late == 0 }

  // Each reason has to stand alone somewhere, or another could hide a mistake in it.
  for reason in Refusal.all {
    expect answers.any(answer => answer.refusals == [reason])
      == (has_window or reason != :retry_window_closed)
  }
}

// Returns how many times it found that the retry rules held back. It doesn't use the model, which
// could share a mistake with the library.
fn check_that_waits_hold(seed: Int) -> Int {
  var rng = random.new(seed)
  calendar = calendars.utc
  tick = calendar.tick
  var real = Mandate(random_rules(edit rng, tick), terms_of(calendar))
  var now = calendar.starts(), past = List<Entry>(), held_back = Set<Moment>()
  while now < calendar.expires() {
    if random_event(edit rng, past, now, tick) is some(event) {
      real.record(Entry { at: now, event })
      past.push(Entry { at: now, event })
    }

    for ticks in 0..4 {
      at = now + tick * ticks
      refusals = real.decide(Charge { amount: 1, at }).refusals
      if refusals.any(reason => reason is :retry_too_soon | :retries_exhausted | :final_decline) {
        held_back.add(at)
      } else {
        expect not held_back.has(at)
      }
    }

    if rng.below(3) == 0 { now += tick }
  }

  held_back.size
}

test "once the retry rules refuse a time, no later event frees it" {
  set_time_limit(120s)
  expect List.filled_by(300, seed => seed).sum(seed => check_that_waits_hold(seed)) > 1000
}

fn careless_name(edit rng: Rng) -> Text? {
  if rng.below(2) == 0 { none } else { "{rng.below(6)}" }
}

// All kinds of event share a few ids, so that many are repeated, unknown or contradictory.
fn careless_event(edit rng: Rng, now: Moment, tick: Duration) -> Event {
  id = "{rng.below(6)}"
  match rng.below(14) {
    0..=1 => {
      notice(id, 1 + rng.below(3), now + tick * (rng.below(4) - 1), careless_name(edit rng))
    }
    2 => attempt(id, 1 + rng.below(3), careless_name(edit rng))
    3..=4 => failed(id, if rng.below(3) == 0 { "closed" } else { none })
    5 => succeeded(id)
    6 => amend(id, 1 + rng.below(12))
    7 => confirm_amendment(id)
    8 => confirm_notice(id)
    9 => withdraw_notice(id)
    10 => pause(now + tick * (rng.below(3) - 1))
    11 => Event.resume
    12 => withdraw_amendment(id)
    else => account_updated(careless_name(edit rng))
  }
}

// Returns the problem, if any, with each entry that it tried to record.
fn compare_careless_caller(seed: Int, has_window: Bool) -> List<Problem?> {
  var rng = random.new(seed)
  calendar = calendars.new_york
  rules = random_rules(edit rng, calendar.tick, has_window)
  terms = terms_of(calendar)
  var real = Mandate(rules, terms), model = Model { rules, calendar, signed_limit: 6 }
  var now = calendar.starts(), problems = List<Problem?>()
  while now < calendar.expires() {
    at = if rng.below(10) == 0 { now - calendar.tick } else { now }
    entry = Entry { at, event: careless_event(edit rng, at, calendar.tick) }
    problem = model.problem(entry)
    problems.push(problem)
    if problem is some(expected) {
      // A copy rejects it, so that the mandate itself can go on authorizing.
      var rejecting = copy real
      expect rejecting.record(entry) fails Problem(found) and found == expected
      expect report.statement(rejecting) == model.statement()
      if expected != :out_of_order {
        expect mandate.replay(rules, terms, model.entries + [entry]) fails BadEntry(bad)
          and bad == BadEntry { index: model.entries.size, problem: expected }
      }
    } else {
      real.record(entry)
      model.record(entry)
    }

    compare_authorize(edit real, edit model, "{rng.below(12)}", Charge {
      amount: 1 + rng.below(3),
      at,
      notice: careless_name(edit rng),
    })

    expect report.statement(real) == model.statement()
    if rng.below(3) == 0 { now += calendar.tick }
  }

  problems
}

fn compare_authorize(edit real: Mandate, edit model: Model, id: Str, charge: Charge) {
  entry = Entry { at: charge.at, event: attempt(id, charge.amount, charge.notice) }
  if model.verdicts.has(id) {
    expect real.authorize(id, charge) fails :duplicate_id
  } else if model.problem(entry) is some(problem) {
    expect real.authorize(id, charge) fails Problem(found) and found == problem
  } else {
    expected = model.verdict(charge.amount, charge.at, charge.notice)
    expect real.authorize(id, charge) == expected
    if expected.refusals.is_empty() { model.record(entry) }
  }
}

test "record, replay and authorize reject just the entries that the model does" {
  set_time_limit(120s)
  has_window = each(false, true)
  seeds = List.filled_by(300, seed => seed)
  problems = seeds.flat_map(seed => compare_careless_caller(seed, has_window))
  expect problems.has(Problem.unnamed_notice) == has_window

  // mandate.tests has a total that's too large, and only a charge can need a replay.
  for problem in Problem.all {
    expect problem is :total_too_large | :needs_replay | :unnamed_notice or problems.has(problem)
  }
}

// Returns how many questions it asked after an entry had been rejected. It doesn't use the model.
fn check_that_rejections_stop_answers(seed: Int) -> Int {
  var rng = random.new(seed)
  calendar = calendars.utc
  tick = calendar.tick
  var real = Mandate(random_rules(edit rng, tick), terms_of(calendar))
  var now = calendar.starts(), past = List<Entry>(), has_missed = false, asked = 0
  while now < calendar.expires() {
    is_careless = rng.below(8) == 0
    at = if is_careless { now - tick * rng.below(2) } else { now }
    event = if is_careless {
      careless_event(edit rng, at, tick)
    } else {
      random_event(edit rng, past, at, tick) else continue
    }

    {
      real.record(Entry { at, event })
      past.push(Entry { at, event })
    } catch _ {
      has_missed = true
    }

    charge = Charge { amount: 1 + rng.below(5), at: now }
    if has_missed {
      expect real.decide(charge) fails :needs_replay
      expect real.earliest_retry(charge) fails :needs_replay
      expect real.authorize("{rng.below(99)}", charge) fails :needs_replay
      asked += 1
    } else {
      _ = real.decide(charge)
    }

    if rng.below(2) == 0 { now += tick }
  }

  asked
}

test "after any rejected entry, no charge gets an answer, whatever is recorded later" {
  set_time_limit(120s)
  asked = List.filled_by(300, seed => seed).sum(seed => check_that_rejections_stop_answers(seed))
  expect asked > 1000
}

// Keeps a merchant's own books beside the mandate, and returns how many approvals it checked
// against them. It doesn't use the model.
fn check_that_bills_are_charged_once(seed: Int, has_window: Bool) -> Int {
  var rng = random.new(seed)
  calendar = calendars.utc
  tick = calendar.tick
  var real = Mandate(random_rules(edit rng, tick, has_window), terms_of(calendar))
  var now = calendar.starts() - tick * 2, past = List<Entry>(), approvals = 0

  // The bill of each notice, and of each attempt that may have taken money.
  var bills = Map<Text, Text>(), charged = Map<Text, Text>()
  while now < calendar.expires() {
    event = random_event(edit rng, past, now, tick, has_window) else continue
    real.record(Entry { at: now, event })
    past.push(Entry { at: now, event })
    match event {
      :notice(sent) => bills[sent.id] = if sent.replaces is some(id) { bills[id] } else { sent.id }
      :attempt(made) => {
        taken = made.notice else real.verdicts[made.id].notice
        if taken is some(id) { charged[made.id] = bills[id] }
      }
      :failed(decline) => _ = charged.swap_remove(decline.id)
      else => {}
    }

    for ticks in 0..4 {
      named = random_name(edit rng, past, must_name: has_window)
      if has_window and named is none { continue }
      verdict = real.decide(Charge { amount: 1, at: now + tick * ticks, notice: named })
      id = (named else verdict.notice) else continue
      is_charged = charged.values().has(bills[id])
      if verdict.is_approved() {
        expect not is_charged
        approvals += 1
      }

      // Nor is a bill refused for the sake of another one's attempt.
      if verdict.refusals.has(:notice_used) { expect is_charged }
    }

    if rng.below(2) == 0 { now += tick }
  }

  approvals
}

test "no bill is approved while an attempt on it may have taken money" {
  set_time_limit(120s)
  has_window = each(false, true)
  seeds = List.filled_by(300, seed => seed)
  expect seeds.sum(seed => check_that_bills_are_charged_once(seed, has_window)) > 1000
}

// What a customer could write down about a mandate with a retry window. It doesn't use the model.
type Diary {
  // Each notice's bill and cycle.
  notices: Map<Text, (Text, Int)> = Map(),
  // The notice and amount of each attempt that may have taken money.
  charged: Map<Text, (Text, Int)> = Map(),
  // The cycle during which each unlawful attempt was made.
  unlawful: Map<Text, Int> = Map(),
  failures: List<(Text, Moment)> = [],
  // The last limit that was seen during each cycle.
  limits: Map<Int, Int> = Map(),
  update_ids: List<Text> = [],
  on_account: List<Text> = [],
  is_account_closed: Bool = false,
}

fn cycle_in_utc(at: Moment) -> Int { calendars.utc.cycles.count(((_, starts)) => starts <= at) }

fn Diary.write(edit self, event: Event, at: Moment) {
  match event {
    :notice(sent) => {
      bill = if sent.replaces is some(id) { @notices[id].0 } else { sent.id }
      @notices[sent.id] = (bill, cycle_in_utc(sent.due))
    }
    :attempt(made) => {
      @charged[made.id] = (made.notice else panic("each attempt is named"), made.amount)
      @on_account.push(made.id)
    }
    :failed(decline) => {
      (named, _) = @charged.swap_remove(decline.id) else panic("each attempt fails once at most")
      @failures.push((@notices[named].0, at))
      if decline.code == "closed" and @on_account.has(decline.id) { @is_account_closed = true }
    }
    :account_updated(update) => {
      if update.id is some(id) {
        if @update_ids.has(id) { return }
        @update_ids.push(id)
      }

      @on_account.clear()
      @is_account_closed = false
    }
    else => {}
  }
}

fn Diary.expect_no_harm(self, rules: Rules, named: Str, amount: Int, at: Moment) {
  (bill, cycle) = @notices[named]
  failures = @failures.filter(failure => failure.0 == bill).map(failure => failure.1)
  expect failures.size <= rules.retry_waits.size
  for index, failure in failures { expect at - failure >= rules.retry_waits[index] }
  if failures.first() is some(first) { expect at - first < (rules.retry_window else 0s) }

  var total = amount
  for id, held in @charged {
    if @notices[held.0].1 == cycle or @unlawful.get(id) == cycle { total += held.1 }
  }

  expect total <= @limits[cycle] and total <= @limits[cycle_in_utc(at)]
  expect not @is_account_closed
}

// A merchant takes every charge that it can get, and a few that it can't. Returns how many
// approvals came after their cycle.
fn check_that_retries_do_no_harm(seed: Int) -> Int {
  var rng = random.new(seed)
  calendar = calendars.utc
  tick = calendar.tick
  rules = random_rules(edit rng, tick, has_window: true)
  var real = Mandate(rules, terms_of(calendar)), diary = Diary {}
  var now = calendar.starts(), past = List<Entry>(), late = 0
  while now < calendar.expires() {
    event = random_event(edit rng, past, now, tick, has_window: true) else continue
    if event is :attempt(_) and rng.below(4) > 0 { continue }
    real.record(Entry { at: now, event })
    past.push(Entry { at: now, event })
    diary.write(event, now)
    if event is :attempt(made) and not real.verdicts[made.id].is_approved() {
      diary.unlawful[made.id] = cycle_in_utc(now)
    }

    diary.limits[cycle_in_utc(now)] = real.permission.version.limit

    for named in notice_ids(past) {
      id = "{past.size}"
      amount = 1 + rng.below(4)
      verdict = real.authorize(id, Charge { amount, at: now, notice: named })
      if not verdict.is_approved() { continue }
      diary.expect_no_harm(rules, named, amount, now)
      past.push(Entry { at: now, event: attempt(id, amount, named) })
      diary.write(attempt(id, amount, named), now)
      if verdict.cycle < cycle_in_utc(now) { late += 1 }
    }

    if rng.below(3) == 0 { now += tick }
  }

  late
}

test "with a window, no approval breaks a bill's retries, a cycle's limit or a final decline" {
  set_time_limit(120s)
  late = List.filled_by(1000, seed => seed).sum(seed => check_that_retries_do_no_harm(seed))
  expect late > 100
}

// Returns the event, or half of the time a change of limit in its place, so that those pile up.
fn random_change(edit rng: Rng, past: [Entry], event: Event) -> Event? {
  amendments = past.filter_map(it => if it.event is :amend(made) { made.id } else { none })
  match rng.below(6) {
    0 => amend("{past.size}", 1 + rng.below(12))
    1 => confirm_amendment(try rng.choice(amendments.last_items(2)))
    2 => withdraw_amendment(try rng.choice(amendments.last_items(3)))
    else => event
  }
}

// Returns how many times the limit rose because a cut was withdrawn. It doesn't use the model.
fn check_that_withdrawals_do_no_harm(seed: Int, has_window: Bool) -> Int {
  var rng = random.new(seed)
  calendar = calendars.utc
  tick = calendar.tick
  var real = Mandate(random_rules(edit rng, tick, has_window), terms_of(calendar))
  var now = calendar.starts() - tick * 2, past = List<Entry>(), restored = 0
  while now < calendar.expires() {
    usual = random_event(edit rng, past, now, tick, has_window) else continue
    event = random_change(edit rng, past, usual) else continue
    before = report.statement(real)
    limit = real.permission.version.limit
    real.record(Entry { at: now, event })
    after = report.statement(real)
    if event is :withdraw_amendment(_) {
      expect after.attempts == before.attempts and after.cycles == before.cycles
      expect after.versions[..before.versions.size] == before.versions
      if past.any(earlier => earlier.event == event) { expect after == before }
    }

    if event is :confirm_amendment(_) and past.any(earlier => earlier.event == event) {
      expect after == before
    }

    version = real.permission.version
    if version.limit > limit {
      expect event is :confirm_amendment(it) and it.id == (version.amendment else version.withdraws)
      if version.withdraws is not none { restored += 1 }
    }

    past.push(Entry { at: now, event })
    if rng.below(2) == 0 { now += tick }
  }

  restored
}

test "no withdrawal rejudges an attempt, counts twice, or raises the limit without a new consent" {
  set_time_limit(120s)
  has_window = each(false, true)
  seeds = List.filled_by(500, seed => seed)
  expect seeds.sum(seed => check_that_withdrawals_do_no_harm(seed, has_window)) > 100
}
