// What each kind of event does to a mandate. A handler changes nothing if it fails.
part of mandate

fn Mandate.amend(edit self, amendment: Amendment, at: Moment) fails Problem {
  claim if succeeds { @keeps_up(old self, :amend(amendment), at) }

  if @amendment_ids.has(amendment.id) { fail :duplicate_id }
  @amendment_ids.add(amendment.id)
  @permission.amend(amendment, at)
}

fn Mandate.confirm_amendment(edit self, id: Str, at: Moment) fails Problem {
  claim if succeeds {
    @keeps_up(old self, :confirm_amendment(Reference { id }), at)
  }

  if not @amendment_ids.has(id) { fail :unknown_id }
  @permission.confirm_amendment(id, at)
}

fn Mandate.withdraw_amendment(edit self, id: Str, at: Moment) fails Problem {
  claim if succeeds {
    @keeps_up(old self, :withdraw_amendment(Reference { id }), at)
  }

  if not @amendment_ids.has(id) { fail :unknown_id }
  @permission.withdraw_amendment(id, at)
}

fn Mandate.pause(edit self, request: PauseRequest, at: Moment) fails Problem {
  claim if succeeds { @keeps_up(old self, :pause(request), at) }

  end = request.until else return @permission.add_pause(:until_resumed, at)

  // Otherwise a mistyped date would leave the customer with no pause, and nobody would know.
  if end <= at { fail :empty_pause }
  @permission.add_pause(:until(end), at)
}

fn Mandate.resume(edit self, at: Moment) {
  claim @keeps_up(old self, :resume, at)

  @permission.resume(at)
}

fn Mandate.revoke(edit self) {
  claim every at: Moment { @keeps_up(old self, :revoke, at) }

  @permission.revoke()
}

fn Mandate.update_account(edit self, update: AccountUpdate) {
  claim every at: Moment { @keeps_up(old self, :account_updated(update), at) }

  @account.update(update.id)
}

fn Mandate.announce(edit self, announcement: Announcement, sent: Moment) fails Problem {
  claim if succeeds {
    @notice(announcement.id) == Notice { amount: announcement.amount, sent, due: announcement.due }
  }

  claim if succeeds and announcement.replaces is some(earlier) { @notice(earlier) is none }
  claim every other: Text {
    @attempt(other) == (old self).attempt(other)
      and (other == announcement.id
        or other == announcement.replaces
        or @notice(other) == (old self).notice(other))
  }

  claim if succeeds and announcement.replaces is some(earlier) {
    @bills.bill_of(announcement.id) == @bills.bill_of(earlier)
  }

  claim @keeps_the_past(old self, none)
  claim if succeeds { @keeps_up(old self, :notice(announcement), sent) }

  Announcement { id, amount, due, replaces } = announcement
  if @notice_cycles.has(id) { fail :duplicate_id }
  if replaces is some(earlier) { @replace_notice(earlier, id) }
  @enter_notice(id, Notice { amount, sent, due })
  proof a_notice_keeps_up(old self, self, announcement, sent)
}

// Withdraws the earlier notice, and gives its bill to the correction that's about to be entered.
fn Mandate.replace_notice(edit self, earlier: Str, correction: Str) fails Problem {
  proved require not @notice_cycles.has(correction)
  claim if succeeds { @notice(earlier) is none }
  claim @keeps_all_but_notice(old self, earlier)
  claim @keeps_the_past(old self, none)

  if @bills.replaced.has(earlier) { fail :already_replaced }
  @withdraw_notice(earlier)
  @bills.correct(earlier, correction)
}

// A notice belongs to the cycle in which it's due, which may be later than the one it's sent in.
fn Mandate.enter_notice(edit self, id: Str, notice: Notice) {
  proved require not @notice_cycles.has(id), not notice.is_extended
  claim @notice(id) == notice
  claim @keeps_all_but_notice(old self, id)
  claim @keeps_the_past(old self, none)

  cycle = @schedule.cycle_at(notice.due)
  @notice_cycles[id] = cycle
  @ledgers.get_or_insert(cycle, Ledger()).add_notice(id, notice)
}

fn Mandate.confirm_notice(edit self, id: Str) fails Problem {
  claim @notice(id) == (old self).notice(id).map(sent => Notice { ..sent, is_confirmed: true })
  claim @keeps_all_but_notice(old self, id)
  claim @keeps_the_past(old self, none)
  claim every at: Moment {
    if succeeds { @keeps_up(old self, :confirm_notice(Reference { id }), at) }
  }

  @ledgers[@cycle_of_notice(id)].confirm_notice(id)
}

fn Mandate.withdraw_notice(edit self, id: Str) fails Problem {
  claim @notice(id) is none
  claim @keeps_all_but_notice(old self, id)
  claim @keeps_the_past(old self, none)
  claim every at: Moment {
    if succeeds { @keeps_up(old self, :withdraw_notice(Reference { id }), at) }
  }

  @ledgers[@cycle_of_notice(id)].withdraw_notice(id)
}

fn Mandate.cycle_of_notice(self, id: Str) -> Cycle fails Problem {
  @notice_cycles.get(id) else fail :unknown_id
}

fn Mandate.add_attempt(edit self, id: Str, charge: Charge) fails Problem {
  claim if succeeds {
    not (old @verdicts).has(id) and @attempt(id) == Attempt { charge, notice: @verdicts[id].notice }
  }

  claim if succeeds and @verdicts[id].notice is some(notice) and (old @bills).is_used(notice) {
    charge.notice == notice and @is_flagged(id)
  }

  claim every cycle: Cycle {
    added = if succeeds and cycle == @cycle_of(charge) { charge.amount } else { 0 }
    @ledger(cycle).committed == (old self).ledger(cycle).committed + added
  }

  claim @keeps_all_but_attempt(old self, id)
  claim @counts_stray(old self, id)
  claim every other: Text {
    other == id or @verdicts.get(other) == (old @verdicts).get(other)
  }

  claim if succeeds { @verdicts.keys() == (old @verdicts).keys() + [id] }
  claim if succeeds and charge.notice is not none { @verdicts[id].notice == charge.notice }
  claim if succeeds {
    @verdicts.get(id) == (old self).assess(charge) and @has_added_attempt(old self, id, charge)
  }

  claim @keeps_the_past(old self, none)
  claim if succeeds {
    made = Collection { id, amount: charge.amount, notice: charge.notice }
    @keeps_up(old self, :attempt(made), charge.at)
  }

  prove every notice: Text {
    if @is_charged(notice) { @bills.is_used(notice) }
  }

  if @verdicts.has(id) { fail :duplicate_id }
  @check_named(charge.notice)
  verdict = @assess(charge)
  if charge.amount > Int.max_value() - @ledger(verdict.cycle).committed { fail :total_too_large }

  @count_attempt(id, charge, verdict)
  @enter_attempt(id, charge, verdict)
  proof an_attempt_keeps_up(old self, self, id, charge)
}

// Puts the attempt in its cycle's ledger, has it hold its bill, and keeps its verdict.
fn Mandate.enter_attempt(edit self, id: Str, charge: Charge, take verdict: Verdict) {
  proved require not @verdicts.has(id), @is_well_named(charge.notice)
  proved require verdict.cycle == @cycle_of(charge)
  proved require if charge.notice is not none {
    verdict.notice == charge.notice
  } else if verdict.notice is some(notice) {
    @notice_cycles.get(notice) == verdict.cycle
  }

  proved require if verdict.is_approved() and verdict.notice is some(notice) {
    not @bills.is_used(notice)
  }

  claim @attempt(id) == Attempt { charge, notice: (old verdict).notice }
  claim @keeps_all_but_attempt(old self, id)
  claim @keeps_the_past(old self, none)
  claim every cycle: Cycle {
    added = if cycle == (old verdict).cycle { charge.amount } else { 0 }
    @ledger(cycle).committed == (old self).ledger(cycle).committed + added
  }

  @ledgers.get_or_insert(verdict.cycle, Ledger()).add_attempt(id, charge, verdict.notice)
  if verdict.notice is some(notice) { @bills.hold(notice, id) }
  @verdicts[id] = verdict
}

// A result goes to its attempt's cycle, however late it comes.
fn Mandate.cycle_of_attempt(self, id: Str) -> Cycle fails Problem {
  verdict = @verdicts.get(id) else fail :unknown_id
  verdict.cycle
}

fn Mandate.succeed(edit self, id: Str) fails Problem {
  claim if succeeds {
    @attempt(id) == meaning.settled((old self).attempt(id), :succeeded)
  }

  claim @keeps_all_but_attempt(old self, id)
  claim @counts_stray(old self, id)
  claim @keeps_the_past(old self, none)
  claim every at: Moment {
    if succeeds { @keeps_up(old self, :succeeded(Reference { id }), at) }
  } by {
    if succeeds { a_success_keeps_up(old self, self, id, at) }
  }

  edit ledger = @ledgers[@cycle_of_attempt(id)]
  match ledger.attempts[id].outcome {
    :unknown => ledger.succeed(id)
    :succeeded => {}  // Banks may send a result more than once.
    :failed(_) => fail :conflicting_result
  }
}

fn Mandate.decline(edit self, decline: Decline, at: Moment) fails Problem {
  claim if succeeds {
    @has_counted_failure(old self, decline.id, Failure { at, code: decline.code })
  }

  claim @keeps_the_past(old self, decline.id)
  claim if succeeds { @keeps_up(old self, :failed(decline), at) }
  claim if fails { identical(self, old self) }

  match @ledgers[@cycle_of_attempt(decline.id)].attempts[decline.id].outcome {
    :unknown => @count_failure(decline.id, Failure { at, code: decline.code })
    :failed(known) if known.code == decline.code => {}
    :failed(_) | :succeeded => fail :conflicting_result
  }

  if @rules.is_final(decline.code) { @account.decline_finally(decline.id) }
  proof a_failure_keeps_up(old self, self, decline, at)
}

// Marks the attempt as failed, which frees its amount and its bill for a retry.
fn free_attempt(edit ledger: Ledger, edit bills: Bills, id: Str, failure: Failure) {
  ledger.decline(id, failure)
  if ledger.attempts[id].notice is some(notice) { bills.release(notice, id) }
}
