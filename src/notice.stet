// An advance notice, which announces one charge of up to its amount.
import ./charge { Amount, Charge, Refusal }
import ./company { Rules }

pub data Notice {
  amount: Amount,
  sent: Moment,
  due: Moment,
  is_confirmed: Bool = false,
  // True once a lawful attempt on it has failed, if there's a retry window. It then never lapses.
  is_extended: Bool = false,
}

// Lists the ways in which this notice falls short of supporting the charge. Unless it's extended,
// it lapses with the cycle in which it's due, if not before.
pub fn Notice.refusals(
  self,
  rules: Rules,
  charge: Charge,
  is_cycle_over: Bool = false,
) -> List<Refusal> {
  claim result.is_empty() == @supports(rules, charge, is_cycle_over)

  var refusals = List<Refusal>()
  if charge.at < @due { refusals.push(:notice_not_due) }
  if charge.at < @sent + rules.notice_period { refusals.push(:notice_too_recent) }
  is_stale = rules.notice_valid_for is some(span) and charge.at >= @due + span
  if (is_cycle_over or is_stale) and not @is_extended { refusals.push(:notice_lapsed) }
  if charge.amount > @amount { refusals.push(:above_notice) }
  if rules.confirm_above is some(threshold) and charge.amount > threshold and not @is_confirmed {
    refusals.push(:needs_confirmation)
  }

  refusals
}

pub fn Notice.ready_at(self, rules: Rules) -> Moment { max(@due, @sent + rules.notice_period) }

pub spec fn Notice.supports(self, rules: Rules, charge: Charge, is_cycle_over: Bool) -> Bool {
  is_fresh = if rules.notice_valid_for is some(span) { charge.at < @due + span } else { true }
  charge.amount <= @amount
    and @due <= charge.at
    and @sent + rules.notice_period <= charge.at
    and (@is_extended or (is_fresh and not is_cycle_over))
    and (@is_confirmed or charge.amount <= (rules.confirm_above else charge.amount))
}
