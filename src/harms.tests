// Checks on random histories that no harm is done. None of them uses the model, which could share a
// mistake with the library. Each returns how often it met the case that it's about, so that its
// test can tell that the check wasn't empty.
import ./charge { Charge }
import ./diary { Diary, cycle_in_utc }
import ./events { attempt }
import ./history { Entry }
import ./report
import ./trials { Trial, total_over_seeds }

// Counts the times that the retry rules held back.
fn check_that_waits_hold(seed: Int) -> Int {
  var held_back = Set<Moment>()
  Trial(seed).run(steps_per_tick: 3, (edit trial) => {
    if trial.random_entry() is some(entry) { trial.record(entry) }
    for ticks in 0..4 {
      at = trial.ticks_ahead(ticks)
      refusals = trial.real.decide(Charge { amount: 1, at }).refusals
      if refusals.any(reason => reason is :retry_too_soon | :retries_exhausted | :final_decline) {
        held_back.add(at)
      } else {
        expect not held_back.has(at)
      }
    }
  })

  held_back.size
}

test "once the retry rules refuse a time, no later event frees it" {
  set_time_limit(120s)
  expect total_over_seeds(300, check_that_waits_hold) > 1000
}

fn sometimes_careless(edit trial: Trial) -> Entry? {
  if trial.rng.below(8) > 0 { return trial.random_entry() }
  trial.careless_entry(trial.ticks_ahead(-trial.rng.below(2)))
}

// Counts the questions that it asked after an entry had been rejected.
fn check_that_rejections_stop_answers(seed: Int) -> Int {
  var has_missed = false, asked = 0
  Trial(seed).run(steps_per_tick: 2, (edit trial) => {
    trial.record(trial.draw(sometimes_careless)) catch _ { has_missed = true }
    charge = Charge { amount: 1 + trial.rng.below(5), at: trial.now }
    if has_missed {
      expect trial.real.decide(charge) fails :needs_replay
      expect trial.real.earliest_retry(charge) fails :needs_replay
      expect trial.authorize("{trial.rng.below(99)}", charge) fails :needs_replay
      asked += 1
    } else {
      _ = trial.real.decide(charge)
    }
  })

  asked
}

test "after any rejected entry, no charge gets an answer, whatever is recorded later" {
  set_time_limit(120s)
  expect total_over_seeds(300, check_that_rejections_stop_answers) > 1000
}

// Keeps a merchant's own books beside the mandate, and counts the approvals that it checked against
// them.
fn check_that_bills_are_charged_once(seed: Int, has_window: Bool) -> Int {
  // The bill of each notice, and of each attempt that may have taken money.
  var bills = Map<Text, Text>(), charged = Map<Text, Text>(), approvals = 0
  Trial(seed, has_window, ticks_early: 2).run(steps_per_tick: 2, (edit trial) => {
    entry = trial.draw(Trial.random_entry)
    trial.record(entry)
    match entry.event {
      :notice(sent) => bills[sent.id] = if sent.replaces is some(id) { bills[id] } else { sent.id }
      :attempt(made) => {
        taken = made.notice else trial.real.verdicts[made.id].notice
        if taken is some(id) { charged[made.id] = bills[id] }
      }
      :failed(decline) => _ = charged.swap_remove(decline.id)
      else => {}
    }

    for ticks in 0..4 {
      named = trial.random_name()
      if has_window and named is none { continue }
      verdict = trial.real.decide(Charge { amount: 1, at: trial.ticks_ahead(ticks), notice: named })
      id = (named else verdict.notice) else continue
      is_charged = charged.values().has(bills[id])
      if verdict.is_approved() {
        expect not is_charged
        approvals += 1
      }

      // Nor is a bill refused for the sake of another one's attempt.
      if verdict.refusals.has(:notice_used) { expect is_charged }
    }
  })

  approvals
}

test "no bill is approved while an attempt on it may have taken money" {
  set_time_limit(120s)
  has_window = each(false, true)
  expect total_over_seeds(300, seed => check_that_bills_are_charged_once(seed, has_window)) > 1000
}

fn seldom_an_attempt(edit trial: Trial) -> Entry? {
  entry = try trial.random_entry()
  if entry.event is :attempt(_) and trial.rng.below(4) > 0 { none } else { entry }
}

// A merchant takes every charge that it can get, and a few that it can't. Counts the approvals that
// came after their cycle.
fn check_that_retries_do_no_harm(seed: Int) -> Int {
  var diary = Diary {}, late = 0
  Trial(seed, has_window: true).run(steps_per_tick: 3, (edit trial) => {
    now = trial.now
    entry = trial.draw(seldom_an_attempt)
    trial.record(entry)
    diary.write(entry.event, now)
    if entry.event is :attempt(made) and not trial.real.verdicts[made.id].is_approved() {
      diary.unlawful[made.id] = cycle_in_utc(now)
    }

    diary.limits[cycle_in_utc(now)] = trial.real.permission.version.limit

    for named in trial.notice_ids() {
      id = trial.new_id()
      amount = 1 + trial.rng.below(4)
      verdict = trial.authorize(id, Charge { amount, at: now, notice: named })
      if not verdict.is_approved() { continue }
      diary.expect_no_harm(trial.rules, named, amount, now)
      diary.write(attempt(id, amount, named), now)
      if verdict.cycle < cycle_in_utc(now) { late += 1 }
    }
  })

  late
}

test "with a window, no approval breaks a bill's retries, a cycle's limit or a final decline" {
  set_time_limit(120s)
  expect total_over_seeds(1000, check_that_retries_do_no_harm) > 100
}

// Counts the times that the limit rose because a cut was withdrawn.
fn check_that_withdrawals_do_no_harm(seed: Int, has_window: Bool) -> Int {
  var restored = 0
  Trial(seed, has_window, ticks_early: 2).run(steps_per_tick: 2, (edit trial) => {
    entry = trial.draw(Trial.random_change)
    event = entry.event
    is_repeat = trial.past.any(earlier => earlier.event == event)
    before = report.statement(trial.real)
    limit = trial.real.permission.version.limit
    trial.record(entry)
    after = report.statement(trial.real)
    if event is :withdraw_amendment(_) {
      expect after.attempts == before.attempts and after.cycles == before.cycles
      expect after.versions[..before.versions.size] == before.versions
    }

    if is_repeat and event is :withdraw_amendment(_) | :confirm_amendment(_) {
      expect after == before
    }

    version = trial.real.permission.version
    if version.limit > limit {
      expect event is :confirm_amendment(it) and it.id == (version.amendment else version.withdraws)
      if version.withdraws is not none { restored += 1 }
    }
  })

  restored
}

test "no withdrawal rejudges an attempt, counts twice, or raises the limit without a new consent" {
  set_time_limit(120s)
  has_window = each(false, true)
  expect total_over_seeds(500, seed => check_that_withdrawals_do_no_harm(seed, has_window)) > 100
}
