// Runs random histories through the library and the model, and compares every answer.
import random { Rng }
import ./calendars { Calendar }
import ./charge { Charge, Refusal }
import ./events { attempt }
import ./history { Entry, Problem }
import ./mandate { BadEntry }
import ./model { Model }
import ./report
import ./trials { Trial }

fn model_of(trial: Trial) -> Model {
  Model { rules: trial.rules, calendar: trial.calendar, signed_limit: trial.terms.limit }
}

// Mixes the entries up, except that those with the same time stay in order.
fn shuffled(edit rng: Rng, entries: [Entry]) -> List<Entry> {
  var times = entries.map(entry => entry.at)
  rng.shuffle(edit times)

  var left = copy entries, mixed = List<Entry>()
  for at in times {
    next = left.find_where(entry => entry.at == at) else panic("each time has an entry")
    mixed.push(left.remove(next))
  }

  mixed
}

// Returns the next time at which a cycle starts or the mandate expires.
fn next_boundary(calendar: Calendar, now: Moment) -> Moment {
  boundaries = calendar.cycles.map(cycle => cycle.1) + [calendar.expires()]
  boundaries.filter(at => at > now).min() else panic("no history reaches the sixth cycle")
}

fn compare_authorize(edit trial: Trial, edit model: Model, id: Str, charge: Charge) {
  entry = Entry { at: charge.at, event: attempt(id, charge.amount, charge.notice) }
  if model.verdicts.has(id) {
    expect trial.authorize(id, charge) fails :duplicate_id
  } else if model.problem(entry) is some(problem) {
    expect trial.authorize(id, charge) fails Problem(found) and found == problem
  } else {
    expected = model.verdict(charge.amount, charge.at, charge.notice)
    expect trial.authorize(id, charge) == expected
    if expected.refusals.is_empty() { model.record(entry) }
  }
}

fn compare_record(edit trial: Trial, edit model: Model, entry: Entry) {
  trial.record(entry)
  model.record(entry)
  if entry.event is :attempt(made) {
    expect trial.real.verdicts[made.id] == model.verdicts[made.id]
  }
}

// A charge is late if it's made after the cycle that it belongs to.
data Answer { refusals: List<Refusal>, is_late: Bool }

fn compare_answers(trial: Trial, model: Model, charge: Charge) -> Answer {
  Charge { amount, at: now, notice: named } = charge
  real = trial.real
  verdict = real.decide(charge)
  expect verdict == model.verdict(amount, now, named)

  // A boundary that was an hour out could fall between two ticks.
  boundary = next_boundary(trial.calendar, now)
  for at in [boundary - 1us, boundary] {
    expect real.decide(charge.made_at(at)) == model.verdict(amount, at, named)
  }

  expect real.earliest_retry(charge) == model.earliest_retry(amount, now, named)?.at
  expect report.decision(real, charge) == model.decision(amount, now, named)
  Answer { refusals: verdict.refusals, is_late: verdict.cycle < real.schedule.cycle_at(now) }
}

// The command takes the whole history at once, in any order, and has to end up in the same place.
fn compare_replay(edit trial: Trial, model: Model) {
  replayed = mandate.replay(trial.rules, trial.terms, shuffled(edit trial.rng, model.entries))
  real = trial.real
  expect replayed.permission == real.permission
  expect replayed.ledgers == real.ledgers
  expect replayed.bills == real.bills
  expect replayed.account == real.account
  expect replayed.verdicts == real.verdicts
  expect replayed.last_event == real.last_event
  expect report.statement(replayed) == model.statement()
}

// Returns the answer to each charge that it proposed, up to a little after the mandate expires.
fn compare_with_model(calendar: Calendar, seed: Int, has_window: Bool) -> List<Answer> {
  var trial = Trial(seed, has_window, calendar, ticks_early: 2)
  var model = model_of(trial), answers = List<Answer>()

  // Few random attempts are lawful, and only a lawful one earns a late retry. So with a window,
  // half of the merchants make just the charges that are approved.
  is_careful = has_window and seed % 2 == 0
  while trial.now < calendar.expires() + calendar.tick * 4 {
    if trial.random_entry() is some(entry)
        and not (is_careful and entry.event is :attempt(_) | :revoke) {
      compare_record(edit trial, edit model, entry)
    }

    trial.pass_time(steps_per_tick: 2)
    charge = trial.random_charge()
    if has_window and charge.notice is none {
      expect trial.real.decide(charge) fails :unnamed_notice
      continue
    }

    answers.push(compare_answers(trial, model, charge))
    if is_careful {
      compare_authorize(edit trial, edit model, trial.new_id(), charge)
    }
  }

  compare_replay(edit trial, model)
  answers
}

test "the library agrees with the model, on approvals and on every kind of refusal" {
  set_time_limit(120s)
  calendar = each(calendars.utc, calendars.santiago, calendars.new_york, calendars.sydney)
  has_window = each(false, true)
  seeds = List.filled_by(1000, seed => seed)
  answers = seeds.flat_map(seed => compare_with_model(calendar, seed, has_window))
  approvals = answers.filter(answer => answer.refusals.is_empty())
  expect approvals.size > 500
  late = approvals.count(answer => answer.is_late)
  expect if has_window { late > 50 } else { late == 0 }

  // Each reason has to stand alone somewhere, or another could hide a mistake in it.
  for reason in Refusal.all {
    expect answers.any(answer => answer.refusals == [reason])
      == (has_window or reason != :retry_window_closed)
  }
}

fn compare_rejection(trial: Trial, model: Model, entry: Entry, expected: Problem) {
  // A copy rejects it, so that the mandate itself can go on authorizing.
  var rejecting = copy trial.real
  expect rejecting.record(entry) fails Problem(found) and found == expected
  expect report.statement(rejecting) == model.statement()
  if expected != :out_of_order {
    expect mandate.replay(trial.rules, trial.terms, model.entries + [entry]) fails BadEntry(bad)
      and bad == BadEntry { index: model.entries.size, problem: expected }
  }
}

// Returns the problem, if any, with each entry that it tried to record.
fn compare_careless_caller(seed: Int, has_window: Bool) -> List<Problem?> {
  var start = Trial(seed, has_window, calendars.new_york)
  var model = model_of(start), problems = List<Problem?>()
  start.run(steps_per_tick: 3, (edit trial) => {
    at = if trial.rng.below(10) == 0 { trial.ticks_ahead(-1) } else { trial.now }
    entry = trial.careless_entry(at)
    problem = model.problem(entry)
    problems.push(problem)
    if problem is some(expected) {
      compare_rejection(trial, model, entry, expected)
    } else {
      compare_record(edit trial, edit model, entry)
    }

    id = "{trial.rng.below(12)}"
    charge = Charge { amount: 1 + trial.rng.below(3), at, notice: trial.careless_name() }
    compare_authorize(edit trial, edit model, id, charge)
    expect report.statement(trial.real) == model.statement()
  })

  problems
}

test "record, replay and authorize reject just the entries that the model does" {
  set_time_limit(120s)
  has_window = each(false, true)
  seeds = List.filled_by(300, seed => seed)
  problems = seeds.flat_map(seed => compare_careless_caller(seed, has_window))
  expect problems.has(Problem.unnamed_notice) == has_window

  // mandate.tests has a total that's too large, and only a charge can need a replay.
  for problem in Problem.all {
    expect problem is :total_too_large | :needs_replay | :unnamed_notice or problems.has(problem)
  }
}
