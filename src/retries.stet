// When a cycle may be charged again after attempts have failed.
import ./charge { Refusal }
import ./company { Rules }

// `at` is when the failure became known, which may be days after the attempt.
pub data Failure { at: Moment, code: Text? }

// Returns the reason, if any, that a cycle with these failures can't be charged at this time.
pub fn refusal(rules: Rules, failures: [Failure], at: Moment) -> Refusal? {
  claim (result is none) == may_try(rules, failures, at)

  if failures.any(failure => failure.code is some(code) and rules.final_declines.has(code)) {
    return :final_decline
  }

  if failures.size > rules.retry_waits.size { return :retries_exhausted }
  if wait_ends(rules, failures) is some(end) and at < end { return :retry_too_soon }
  none
}

// Returns none if nothing has failed, or if no retry is left to wait for.
pub fn wait_ends(rules: Rules, failures: [Failure]) -> Moment? {
  latest = try failures.max_by(failure => failure.at)
  latest.at + try rules.retry_waits.get(failures.size - 1)
}

pub spec fn may_try(rules: Rules, failures: [Failure], at: Moment) -> Bool {
  failures.size <= rules.retry_waits.size and every failure in failures {
    failure.at + rules.retry_waits[failures.size - 1] <= at
      and every code in rules.final_declines { failure.code != code }
  }
}

// Bad news never brings a retry forward: a time that was refused stays refused after another
// attempt fails, wherever that attempt comes in the cycle.
pub proof fn a_failure_never_ends_a_wait(
  rules: Rules,
  before: [Failure],
  latest: Failure,
  after: [Failure],
  at: Moment,
) {
  require every failure in before + after { failure.at <= latest.at }
  claim if not may_try(rules, before + after, at) {
    not may_try(rules, before + [latest] + after, at)
  }
}
