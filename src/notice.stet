// An advance notice, which announces one charge of up to its amount.
import ./charge { Amount, Charge, Refusal }
import ./company { Rules }

pub data Notice { amount: Amount, sent: Moment, due: Moment, is_confirmed: Bool = false }

// Lists the ways in which this notice falls short of supporting the charge. It lapses with the
// cycle in which it's due, if not before.
pub fn Notice.refusals(
  self,
  rules: Rules,
  charge: Charge,
  is_cycle_over: Bool = false,
) -> List<Refusal> {
  claim result.is_empty() == (@supports(rules, charge) and not is_cycle_over)

  var refusals = List<Refusal>()
  if charge.at < @due { refusals.push(:notice_not_due) }
  if charge.at < @sent + rules.notice_period { refusals.push(:notice_too_recent) }
  if is_cycle_over or (rules.notice_valid_for is some(span) and charge.at >= @due + span) {
    refusals.push(:notice_lapsed)
  }

  if charge.amount > @amount { refusals.push(:above_notice) }
  if rules.confirm_above is some(threshold) and charge.amount > threshold and not @is_confirmed {
    refusals.push(:needs_confirmation)
  }

  refusals
}

pub fn Notice.ready_at(self, rules: Rules) -> Moment { max(@due, @sent + rules.notice_period) }

pub spec fn Notice.supports(self, rules: Rules, charge: Charge) -> Bool {
  charge.amount <= @amount
    and @due <= charge.at
    and @sent + rules.notice_period <= charge.at
    and (if rules.notice_valid_for is some(span) { charge.at < @due + span } else { true })
    and (@is_confirmed or charge.amount <= (rules.confirm_above else charge.amount))
}
