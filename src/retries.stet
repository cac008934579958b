// When a charge may be tried again after attempts have failed. The failures that count are its
// cycle's, or with a retry window, its bill's.
import ./charge { Refusal }
import ./company { Rules }

// `at` is when the failure became known, which may be days after the attempt.
pub data Failure { at: Moment, code: Text? }

// When the retry rules allow another attempt, if nothing else happens. A first attempt has neither
// a wait nor a window.
pub type Outlook = barred(Refusal) | open(wait_ends: Moment?, window_ends: Moment?)

pub fn outlook(rules: Rules, failures: [Failure], has_final_decline: Bool) -> Outlook {
  claim every at: Moment {
    (result.refusal(at) is none) == (not has_final_decline and is_in_time(rules, failures, at))
  }

  if has_final_decline { return :barred(:final_decline) }
  if failures.size > rules.retry_waits.size { return :barred(:retries_exhausted) }
  :open(wait_ends(rules, failures), window_ends(rules, failures))
}

// Returns the reason, if any, that the retry rules refuse a charge at this time.
pub fn Outlook.refusal(self, at: Moment) -> Refusal? {
  match self {
    :barred(reason) => reason
    :open(_, some(end)) if at >= end => :retry_window_closed
    :open(some(end), _) if at < end => :retry_too_soon
    :open(_, _) => none
  }
}

pub fn any_is_final(rules: Rules, failures: [Failure]) -> Bool {
  failures.any(failure => rules.is_final(failure.code))
}

// The window runs from the first failure.
fn window_ends(rules: Rules, failures: [Failure]) -> Moment? {
  window = try rules.retry_window
  first = try failures.min_by(failure => failure.at)
  first.at + window
}

// The first failure starts the first wait, the second starts the second, and each runs in full.
// Returns none if nothing has failed, or if no retry is left to wait for.
fn wait_ends(rules: Rules, failures: [Failure]) -> Moment? {
  claim (result is none) == (failures.is_empty() or failures.size > rules.retry_waits.size)
  claim every at: Moment {
    if result is some(end) { (end <= at) == has_waited(rules, failures, at) }
  }

  if failures.size > rules.retry_waits.size { return none }
  in_order = failures.sorted_by(failure => failure.at)
  prove every at: Moment {
    every index in 0..failures.size {
      wait = rules.retry_waits[index]
      (in_order[index].at + wait <= at)
        == (failures.count(failure => failure.at + wait <= at) > index)
    }
  } by {
    the_oldest_come_first(failures, in_order, index, rules.retry_waits[index], at)
  }

  List.filled_by(in_order.size, index => in_order[index].at + rules.retry_waits[index]).max()
}

proof fn the_oldest_come_first(
  failures: [Failure],
  in_order: [Failure],
  index: Int,
  wait: Duration,
  at: Moment,
) {
  require is_permutation(in_order, failures), 0 <= index < in_order.size
  require every j in 0..in_order.size {
    every i in 0..j { in_order[i].at <= in_order[j].at }
  }

  claim (in_order[index].at + wait <= at)
    == (failures.count(failure => failure.at + wait <= at) > index)

  // If this failure is old enough, so is each earlier one. If it isn't, no later one is.
  if in_order[index].at + wait <= at {
    prove in_order[..index + 1].count(failure => failure.at + wait <= at) == index + 1
  } else {
    count_join(in_order[..index], in_order[index..], failure => failure.at + wait <= at)
  }
}

// The nth wait is over once n failures are at least that old.
spec fn has_waited(rules: Rules, failures: [Failure], at: Moment) -> Bool {
  failures.size <= rules.retry_waits.size and every index in 0..failures.size {
    failures.count(failure => failure.at + rules.retry_waits[index] <= at) > index
  }
}

// True if each wait is over, and no failure, and so not the first, is as old as the window.
pub spec fn is_in_time(rules: Rules, failures: [Failure], at: Moment) -> Bool {
  has_waited(rules, failures, at) and every failure in failures {
    if rules.retry_window is some(window) { at < failure.at + window }
  }
}

// With a window, a final decline goes by the account, and here it's a failure like any other.
pub spec fn may_try(rules: Rules, failures: [Failure], at: Moment) -> Bool {
  is_in_time(rules, failures, at) and every failure in failures {
    if rules.retry_window is none {
      every code in rules.final_declines { failure.code != code }
    }
  }
}

// Bad news never brings a retry forward: a time that was refused stays refused after another
// attempt fails, wherever that attempt comes among the others.
pub proof fn a_failure_never_ends_a_wait(
  rules: Rules,
  before: [Failure],
  latest: Failure,
  after: [Failure],
  at: Moment,
) {
  require every failure in before + after { failure.at <= latest.at }
  claim if not may_try(rules, before + after, at) {
    not may_try(rules, before + [latest] + after, at)
  }
}
