import ./helpers { moment }

const due = moment("2027-02-01T09:00:00Z")
const rules = Rules { notice_period: 24h, notice_valid_for: 72h, confirm_above: 80 }
const timely = Notice { amount: 100, sent: due - 48h, due }

fn Notice.against(self, amount: Amount, at: Moment) -> List<Refusal> {
  @refusals(rules, Charge { amount, at })
}

test "a notice is good from when it's due until it lapses" {
  expect timely.against(50, due - 1us) == [:notice_not_due]
  expect timely.against(50, due).is_empty()
  expect timely.against(50, due + 72h - 1us).is_empty()
  expect timely.against(50, due + 72h) == [:notice_lapsed]
}

test "a notice that's sent late delays the charge" {
  late = Notice { ..timely, sent: due - 1h }
  expect late.against(50, due + 23h - 1us) == [:notice_too_recent]
  expect late.against(50, due + 23h).is_empty()
}

test "a large charge needs confirmation, which covers only the amount announced" {
  expect timely.against(80, due).is_empty()
  expect timely.against(81, due) == [:needs_confirmation]

  confirmed = Notice { ..timely, is_confirmed: true }
  expect confirmed.against(100, due).is_empty()
  expect confirmed.against(101, due) == [:above_notice]
}

test "a company may do without lapses and confirmations" {
  charge = Charge { amount: 100, at: due + 9000h }
  expect timely.refusals(Rules { notice_period: 24h }, charge).is_empty()
}
