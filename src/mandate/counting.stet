// The two ways of counting charges. A mandate counts by cycle, unless the company has a retry
// window, and then it counts by bill. The other parts' code doesn't ask which.
//
//                            By cycle                  By bill
//   A charge belongs to      the cycle it's made in    its notice's cycle, so it has to name one
//   Its limit is             the current one           the lower of that and its cycle's last
//   That limit is used by    the cycle's attempts      those, and the strays made during the cycle
//   Retries go by            the cycle's failures      the bill's failures
//   A final decline stops    the cycle                 the account, until it's updated
//   A lawful failure         leaves its notice as is   keeps its notice from lapsing
part of mandate

// What a charge is counted against. `taken` is how much of the version's limit is already used.
type Tally { cycle: Cycle, version: read Version, taken: i128, retries: Outlook }

fn Mandate.counts_by_bill(self) -> Bool { @rules.retry_window is not none }

fn Mandate.check_named(self, notice: Text?) fails Problem {
  if notice is none and @counts_by_bill() { fail :unnamed_notice }
  if notice is some(id) and not @notice_cycles.has(id) { fail :unknown_id }
}

// Returns what the charge would be counted against, if it were made during this cycle.
fn Mandate.tally(self, charge: Charge, made_in: Cycle) -> Tally {
  proved require @is_well_named(charge.notice)
  claim result.version.limit == @limit_for(result.cycle)
  claim result.taken == @ledger(result.cycle).committed + @stray_total(result.cycle)
  claim every at: Moment {
    (result.retries.refusal(at) is none) == @may_try(made_in, charge.made_at(at))
  }

  if @counts_by_bill() and charge.notice is some(id) {
    @tally_by_bill(id)
  } else {
    @tally_by_cycle(made_in)
  }
}

// Counting by cycle needs only the ledger, where `add_attempt` puts every attempt.
fn Mandate.count_attempt(edit self, id: Str, charge: Charge, verdict: Verdict) {
  claim every other: Text {
    @account.attempts.has(other)
      == ((old @account).attempts.has(other) or (@rules.retry_window is not none and other == id))
  }

  if @counts_by_bill() { @count_attempt_by_bill(id, charge, verdict) }
}

// Counts the failure of an attempt that had no result.
fn Mandate.count_failure(edit self, id: Str, failure: Failure) {
  proved require @is_awaited(id)

  if @counts_by_bill() {
    @count_failure_by_bill(id, failure)
  } else {
    @count_failure_by_cycle(id, failure)
  }
}

// By cycle

fn Mandate.tally_by_cycle(self, cycle: Cycle) -> Tally {
  ledger = @ledger(cycle)
  failures = ledger.failures()
  Tally {
    cycle,
    version: @permission.version,
    taken: ledger.committed,
    retries: retries.outlook(@rules, failures, retries.any_is_final(@rules, failures)),
  }
}

fn Mandate.count_failure_by_cycle(edit self, id: Str, failure: Failure) {
  proved require not @counts_by_bill(), @is_awaited(id)
  claim @has_counted_failure(old self, id, failure)
  claim @keeps_the_past(old self, id)

  free_attempt(edit @ledgers[@verdicts[id].cycle], edit @bills, id, failure)
}

// By bill

fn Mandate.tally_by_bill(self, notice: Str) -> Tally {
  cycle = @notice_cycles[notice]
  failures = @bills.failures_for_notice(notice)
  Tally {
    cycle,
    version: @version_for(cycle),
    taken: @stray_total(cycle) + @ledger(cycle).committed,
    retries: retries.outlook(@rules, failures, @account.has_final_decline),
  }
}

// Returns the version that gives the cycle its limit. If the cycle is over, a raise since then
// gives it no room, and a cut still applies.
fn Mandate.version_for(self, cycle: Cycle) -> read Version {
  claim if @rules.retry_window is not none { result.limit == @limit_for(cycle) }

  current = @permission.version
  last = @permission.version_before(@schedule.end_of(cycle) else return current)
  if last.limit < current.limit { last } else { current }
}

fn Mandate.count_attempt_by_bill(edit self, id: Str, charge: Charge, verdict: Verdict) {
  proved require @counts_by_bill()

  @account.add_attempt(id)
  if stray_cycle(@schedule, charge, verdict) is some(cycle) {
    @strays[cycle] = @stray_total(cycle) + charge.amount
  }
}

fn Mandate.count_failure_by_bill(edit self, id: Str, failure: Failure) {
  proved require @counts_by_bill(), @is_awaited(id)
  claim @has_counted_failure(old self, id, failure)
  claim @keeps_the_past(old self, id)

  verdict = @verdicts[id]
  edit ledger = @ledgers[verdict.cycle]
  free_attempt(edit ledger, edit @bills, id, failure)

  charge = ledger.attempts[id].charge
  if stray_cycle(@schedule, charge, verdict) is some(cycle) { @strays[cycle] -= charge.amount }

  notice = charge.notice else panic("an attempt that's counted by bill names its notice")
  @bills.add_failure(notice, failure)
  if verdict.is_approved() { ledger.extend_notice(notice) }
}

// A stray is an unlawful attempt that belongs to another cycle than the one it was made in, and it
// uses up the limits of both. Returns the one that it was made in, or none if it's no stray.
fn stray_cycle(schedule: Schedule, charge: Charge, verdict: Verdict) -> Cycle? {
  if verdict.is_approved() { return none }
  made_in = schedule.cycle_at(charge.at)
  if made_in == verdict.cycle { none } else { made_in }
}

fn Mandate.stray_total(self, cycle: Cycle) -> StrayTotal { @strays.get(cycle) else 0 }
