import ./events { on }

const rules = Rules { notice_period: 24h, retry_waits: [24h, 72h], final_declines: ["closed"] }

fn failure(time: Str, code: Text? = none) -> Failure { Failure { at: on(time), code } }

fn refusal(company_rules: Rules, failures: [Failure], at: Moment) -> Refusal? {
  outlook(company_rules, failures, any_is_final(company_rules, failures)).refusal(at)
}

test "each failure has its own wait, in the order that they became known" {
  once = [failure("01-10 09:00", "no_funds")]
  expect refusal(rules, once, on("01-11 08:59")) == :retry_too_soon
  expect refusal(rules, once, on("01-11 09:00")) is none

  twice = [failure("01-12 09:00"), failure("01-10 09:00")]
  expect refusal(rules, twice, on("01-15 08:59")) == :retry_too_soon
  expect refusal(rules, twice, on("01-15 09:00")) is none
}

test "retries end with the list of waits" {
  thrice = [failure("01-10 09:00"), failure("01-11 09:00"), failure("01-14 09:00")]
  expect refusal(rules, thrice, on("12-31 09:00")) == :retries_exhausted
}

test "a company that allows no retries still allows a first attempt" {
  strict = Rules { notice_period: 24h }
  expect refusal(strict, [], on("01-10 09:00")) is none
  expect refusal(strict, [failure("01-10 09:00")], on("01-30 09:00")) == :retries_exhausted
}

test "a final decline ends retries, whatever follows it" {
  failures = [failure("01-10 09:00", "closed"), failure("01-11 09:00", "no_funds")]
  expect refusal(rules, failures, on("01-30 09:00")) == :final_decline
}

test "the window runs from the first failure, and is closed from the instant that it ends" {
  windowed = Rules { ..rules, retry_window: 240h }
  twice = [failure("01-12 09:00"), failure("01-10 09:00")]
  expect refusal(windowed, twice, on("01-20 09:00") - 1us) is none
  expect refusal(windowed, twice, on("01-20 09:00")) == :retry_window_closed
  expect refusal(Rules { ..rules, retry_window: 0s }, [], on("01-20 09:00")) is none
}

test "a closed window comes after exhausted retries, and before a wait" {
  shut = Rules { ..rules, retry_window: 0s }
  once = failure("01-10 09:00")
  expect refusal(shut, [once], once.at) == :retry_window_closed
  expect refusal(shut, [once, once, once], once.at) == :retries_exhausted
}
