// What a customer can conclude from the other parts' claims. None of this is built.
part of mandate

pub proof fn only_a_charged_bill_is_used(mandate: Mandate, notice: Text) {
  claim mandate.bills.is_used(notice) == mandate.is_charged(notice)
}

// What the customer is promised with a retry window, in the history's own terms.
pub proof fn retries_do_no_harm(mandate: Mandate, charge: Charge, id: Text, window: Duration) {
  require mandate.follows_history() and mandate.allows(charge)
  require mandate.rules.retry_window == window and charge.notice == id

  spec past = mandate.history
  spec failures = meaning.failures(past, meaning.bill(past, id))

  // No retry of my bill comes sooner, more often or later than the rules allow.
  claim failures.size <= mandate.rules.retry_waits.size
  claim every index in 0..failures.size {
    failures.count(failure => failure.at + mandate.rules.retry_waits[index] <= charge.at) > index
  }

  claim every failure in failures { charge.at < failure.at + window }

  // Its own cycle stays within what I permit now, and what I permitted when that cycle ended,
  // counting what was taken unlawfully during it.
  claim meaning.notice(past, id) is some(notice) and {
    cycle = mandate.schedule.cycle_at(notice.due)
    own = mandate.ledger(cycle).attempts.values().sum(each => each.exposure())
    total = own + mandate.taken_by_strays(cycle) + charge.amount
    total <= meaning.limit(mandate.signed_limit, past).in_force
      and if mandate.schedule.end_of(cycle) is some(end) {
        total <= meaning.limit_before(mandate.signed_limit, past, end)
      }
  }

  claim not meaning.has_final_decline(mandate.rules, past)
}
