// Adds one event to a mandate.
part of mandate

// Adds the next event. An attempt is recorded even if it broke the rules, since it may have taken
// money. If the entry is rejected, the mandate decides no more charges, and has to be replayed.
pub fn Mandate.record(edit self, entry: Entry) fails Problem {
  claim succeeds == (old self).accepts(entry)
  claim @has_missed_event == (fails or old @has_missed_event)
  claim if fails {
    identical(self, Mandate { ..old self, has_missed_event: true })
  }

  claim if succeeds { @history == old @history + [entry] }
  claim if succeeds and entry.event is :revoke { @permission.is_revoked }

  // The limit only rises when the customer confirms the raise that's waiting, and just to its
  // limit.
  claim if @permission.version.limit > old @permission.version.limit {
    entry.event is :confirm_amendment(confirmed)
      and (old @permission).unconfirmed_raise() is some(raise)
      and raise.id == confirmed.id
      and raise.limit == @permission.version.limit
  }

  // A confirmation that has been given before is consent to nothing, whatever came between.
  claim if entry.event is :confirm_amendment(it) and (old self).follows_history() {
    if meaning.has_confirmation(old @history, it.id) { identical(@permission, old @permission) }
  }

  // A withdrawal touches only the permission, and not even that if it has been sent before.
  claim if succeeds and entry.event is :withdraw_amendment(it) {
    identical(self, Mandate {
      ..old self,
      permission: @permission,
      last_event: entry.at,
      history: @history,
    })
      and if (old self).follows_history() and meaning.has_withdrawal(old @history, it.id) {
        identical(@permission, old @permission)
      }
  }

  // An attempt gets the verdict that a charge would have had.
  claim if succeeds and entry.event is :attempt(it) {
    charge = Charge { amount: it.amount, at: entry.at, notice: it.notice }
    @verdicts.get(it.id) == (old self).assess(charge)
      and @has_added_attempt(old self, it.id, charge)
  }

  // A correction joins the bill of the notice that it replaces.
  claim if succeeds and entry.event is :notice(sent) and sent.replaces is some(earlier) {
    @bills.bill_of(sent.id) == @bills.bill_of(earlier)
  }

  claim @keeps_the_past(old self, failed_attempt(entry.event))

  @apply(entry) catch problem {
    @has_missed_event = true
    fail problem
  }
}

// True if this could be the next entry, whether or not it's lawful.
pub spec fn Mandate.accepts(self, entry: Entry) -> Bool {
  entry.at >= (@last_event else entry.at) and match entry.event {
    :amend(it) => not @amendment_ids.has(it.id)
    :confirm_amendment(it) | :withdraw_amendment(it) => @amendment_ids.has(it.id)
    :pause(it) => if it.until is some(end) { end > entry.at } else { true }
    :resume | :revoke | :account_updated(_) => true
    :notice(it) => {
      not @notice_cycles.has(it.id)
        and @has_sent(it.replaces)
        and not (it.replaces is some(earlier) and @bills.replaced.has(earlier))
    }
    :confirm_notice(it) | :withdraw_notice(it) => @notice_cycles.has(it.id)
    :attempt(it) => {
      cycle = @cycle_of(Charge { amount: it.amount, at: entry.at, notice: it.notice })
      total = @ledger(cycle).committed + it.amount
      not @verdicts.has(it.id) and @is_well_named(it.notice) and total <= Int.max_value()
    }
    :succeeded(it) => @attempt(it.id) is some(made) and made.outcome is not :failed(_)
    :failed(it) => {
      @attempt(it.id) is some(made)
        and (made.outcome is :unknown or (made.outcome is :failed(known) and known.code == it.code))
    }
  }
}

// True if the charge is now an attempt, which is flagged just if it would have been refused, and is
// counted in its cycle at once. It only takes a bill that's already charged if it names it, and
// then it's flagged.
pub spec fn Mandate.has_added_attempt(self, before: Mandate, id: Text, charge: Charge) -> Bool {
  opaque
  cycle = @cycle_of(charge)
  @verdicts.get(id) is some(verdict)
    and verdict.is_approved() == before.allows(charge)
    and (charge.notice is none or verdict.notice == charge.notice)
    and @ledger(verdict.cycle).attempts.get(id) == Attempt { charge, notice: verdict.notice }
    and @ledger(cycle).committed == before.ledger(cycle).committed + charge.amount
    and if verdict.notice is some(notice) and before.is_charged(notice) {
      charge.notice == notice and @is_flagged(id)
    }
}

// True if no verdict has changed, and no notice has left its bill or its cycle, even if it's
// withdrawn. Only a failure takes anything off a cycle, and every attempt but the one that `failed`
// keeps its amount and its notice.
pub spec fn Mandate.keeps_the_past(self, before: Mandate, failed: Text?) -> Bool {
  opaque
  (every id, verdict in before.verdicts { @verdicts.get(id) == verdict })
    and (every id, cycle in before.notice_cycles {
      @notice_cycles.get(id) == cycle and @bills.bill_of(id) == before.bills.bill_of(id)
    })
    and (every cycle: Cycle {
      failed is not none or @ledger(cycle).committed >= before.ledger(cycle).committed
    })
    and every cycle: Cycle {
      every id, earlier in before.ledger(cycle).attempts {
        failed == id
          or (@ledger(cycle).attempts.get(id) is some(later)
            and later.exposure() == earlier.exposure()
            and later.held_notice() == earlier.held_notice())
      }
    }
}

pub spec fn failed_attempt(event: Event) -> Text? {
  if event is :failed(decline) { decline.id } else { none }
}

// The claims here and on `record` rest on each handler's own, which keeps their proofs short. So a
// handler claims `keeps_up` for its event, and `keeps_the_past` if it touches a ledger.
fn Mandate.apply(edit self, entry: Entry) fails Problem {
  claim succeeds == (old self).accepts(entry)
  claim if fails { identical(self, old self) }
  claim if succeeds and (old self).follows_history() { @follows_history() }
  claim @keeps_the_past(old self, failed_attempt(entry.event))
  claim @permission.is_revoked
    == (old @permission.is_revoked or (succeeds and entry.event is :revoke))

  claim if succeeds and entry.event is :attempt(it) {
    charge = Charge { amount: it.amount, at: entry.at, notice: it.notice }
    @verdicts.get(it.id) == (old self).assess(charge)
      and @has_added_attempt(old self, it.id, charge)
  }

  claim if succeeds and entry.event is :notice(sent) and sent.replaces is some(earlier) {
    @bills.bill_of(sent.id) == @bills.bill_of(earlier)
  }

  at = entry.at
  @check_order(at)
  match entry.event {
    :amend(amendment) => @amend(amendment, at)
    :confirm_amendment(amendment) => @confirm_amendment(amendment.id, at)
    :withdraw_amendment(amendment) => @withdraw_amendment(amendment.id, at)
    :pause(pause) => @pause(pause, at)
    :resume => @resume(at)
    :revoke => @revoke()
    :notice(announcement) => @announce(announcement, at)
    :confirm_notice(notice) => @confirm_notice(notice.id)
    :withdraw_notice(notice) => @withdraw_notice(notice.id)
    :attempt(attempt) => {
      @add_attempt(attempt.id, Charge { amount: attempt.amount, at, notice: attempt.notice })
    }
    :succeeded(attempt) => @succeed(attempt.id)
    :failed(decline) => @decline(decline, at)
    :account_updated(update) => @update_account(update)
  }

  spec applied = self
  @last_event = at
  @history = proof_only(@history + [entry])
  proof history_follows(old self, applied, self, entry)
}

fn Mandate.check_order(self, at: Moment) fails Problem {
  if @last_event is some(last) and at < last { fail :out_of_order }
}

fn Mandate.amend(edit self, amendment: Amendment, at: Moment) fails Problem {
  claim if succeeds { @keeps_up(old self, :amend(amendment), at) }

  if @amendment_ids.has(amendment.id) { fail :duplicate_id }
  @amendment_ids.add(amendment.id)
  @permission.amend(amendment, at)
}

fn Mandate.confirm_amendment(edit self, id: Str, at: Moment) fails Problem {
  claim if succeeds {
    @keeps_up(old self, :confirm_amendment(Reference { id }), at)
  }

  if not @amendment_ids.has(id) { fail :unknown_id }
  @permission.confirm_amendment(id, at)
}

fn Mandate.withdraw_amendment(edit self, id: Str, at: Moment) fails Problem {
  claim if succeeds {
    @keeps_up(old self, :withdraw_amendment(Reference { id }), at)
  }

  if not @amendment_ids.has(id) { fail :unknown_id }
  @permission.withdraw_amendment(id, at)
}

fn Mandate.pause(edit self, request: PauseRequest, at: Moment) fails Problem {
  claim if succeeds { @keeps_up(old self, :pause(request), at) }

  end = request.until else return @permission.add_pause(:until_resumed, at)

  // Otherwise a mistyped date would leave the customer with no pause, and nobody would know.
  if end <= at { fail :empty_pause }
  @permission.add_pause(:until(end), at)
}

fn Mandate.resume(edit self, at: Moment) {
  claim @keeps_up(old self, :resume, at)

  @permission.resume(at)
}

fn Mandate.revoke(edit self) {
  claim every at: Moment { @keeps_up(old self, :revoke, at) }

  @permission.revoke()
}

fn Mandate.update_account(edit self, update: AccountUpdate) {
  claim every at: Moment { @keeps_up(old self, :account_updated(update), at) }

  @account.update(update.id)
}

fn Mandate.announce(edit self, announcement: Announcement, sent: Moment) fails Problem {
  claim if succeeds {
    @notice(announcement.id) == Notice { amount: announcement.amount, sent, due: announcement.due }
  }

  claim if succeeds and announcement.replaces is some(earlier) { @notice(earlier) is none }
  claim every other: Text {
    @attempt(other) == (old self).attempt(other)
      and (other == announcement.id
        or other == announcement.replaces
        or @notice(other) == (old self).notice(other))
  }

  claim if succeeds and announcement.replaces is some(earlier) {
    @bills.bill_of(announcement.id) == @bills.bill_of(earlier)
  }

  claim @keeps_the_past(old self, none)
  claim if succeeds { @keeps_up(old self, :notice(announcement), sent) }

  Announcement { id, amount, due, replaces } = announcement
  if @notice_cycles.has(id) { fail :duplicate_id }
  if replaces is some(earlier) { @replace_notice(earlier, id) }
  @enter_notice(id, Notice { amount, sent, due })
  proof a_notice_keeps_up(old self, self, announcement, sent)
}

// Withdraws the earlier notice, and gives its bill to the correction that's about to be entered.
fn Mandate.replace_notice(edit self, earlier: Str, correction: Str) fails Problem {
  proved require not @notice_cycles.has(correction)
  claim if succeeds { @notice(earlier) is none }
  claim @keeps_all_but_notice(old self, earlier)
  claim @keeps_the_past(old self, none)

  if @bills.replaced.has(earlier) { fail :already_replaced }
  @withdraw_notice(earlier)
  @bills.correct(earlier, correction)
}

// A notice belongs to the cycle in which it's due, which may be later than the one it's sent in.
fn Mandate.enter_notice(edit self, id: Str, notice: Notice) {
  proved require not @notice_cycles.has(id), not notice.is_extended
  claim @notice(id) == notice
  claim @keeps_all_but_notice(old self, id)
  claim @keeps_the_past(old self, none)

  cycle = @schedule.cycle_at(notice.due)
  @notice_cycles[id] = cycle
  @ledgers.get_or_insert(cycle, Ledger()).add_notice(id, notice)
}

fn Mandate.confirm_notice(edit self, id: Str) fails Problem {
  claim @notice(id) == (old self).notice(id).map(sent => Notice { ..sent, is_confirmed: true })
  claim @keeps_all_but_notice(old self, id)
  claim @keeps_the_past(old self, none)
  claim every at: Moment {
    if succeeds { @keeps_up(old self, :confirm_notice(Reference { id }), at) }
  }

  @ledgers[@cycle_of_notice(id)].confirm_notice(id)
}

fn Mandate.withdraw_notice(edit self, id: Str) fails Problem {
  claim @notice(id) is none
  claim @keeps_all_but_notice(old self, id)
  claim @keeps_the_past(old self, none)
  claim every at: Moment {
    if succeeds { @keeps_up(old self, :withdraw_notice(Reference { id }), at) }
  }

  @ledgers[@cycle_of_notice(id)].withdraw_notice(id)
}

fn Mandate.cycle_of_notice(self, id: Str) -> Cycle fails Problem {
  @notice_cycles.get(id) else fail :unknown_id
}

fn Mandate.add_attempt(edit self, id: Str, charge: Charge) fails Problem {
  claim if succeeds {
    not (old @verdicts).has(id) and @attempt(id) == Attempt { charge, notice: @verdicts[id].notice }
  }

  claim if succeeds and @verdicts[id].notice is some(notice) and (old @bills).is_used(notice) {
    charge.notice == notice and @is_flagged(id)
  }

  claim every cycle: Cycle {
    added = if succeeds and cycle == @cycle_of(charge) { charge.amount } else { 0 }
    @ledger(cycle).committed == (old self).ledger(cycle).committed + added
  }

  claim @keeps_all_but_attempt(old self, id)
  claim @counts_stray(old self, id)
  claim every other: Text {
    other == id or @verdicts.get(other) == (old @verdicts).get(other)
  }

  claim if succeeds { @verdicts.keys() == (old @verdicts).keys() + [id] }
  claim if succeeds and charge.notice is not none { @verdicts[id].notice == charge.notice }
  claim if succeeds {
    @verdicts.get(id) == (old self).assess(charge) and @has_added_attempt(old self, id, charge)
  }

  claim @keeps_the_past(old self, none)
  claim if succeeds {
    made = Collection { id, amount: charge.amount, notice: charge.notice }
    @keeps_up(old self, :attempt(made), charge.at)
  }

  prove every notice: Text {
    if @is_charged(notice) { @bills.is_used(notice) }
  }

  if @verdicts.has(id) { fail :duplicate_id }
  @check_named(charge.notice)
  verdict = @assess(charge)
  if charge.amount > Int.max_value() - @ledger(verdict.cycle).committed { fail :total_too_large }

  @count_attempt(id, charge, verdict)
  @enter_attempt(id, charge, verdict)
  proof an_attempt_keeps_up(old self, self, id, charge)
}

// Puts the attempt in its cycle's ledger, has it hold its bill, and keeps its verdict.
fn Mandate.enter_attempt(edit self, id: Str, charge: Charge, take verdict: Verdict) {
  proved require not @verdicts.has(id), @is_well_named(charge.notice)
  proved require verdict.cycle == @cycle_of(charge)
  proved require if charge.notice is not none {
    verdict.notice == charge.notice
  } else if verdict.notice is some(notice) {
    @notice_cycles.get(notice) == verdict.cycle
  }

  proved require if verdict.is_approved() and verdict.notice is some(notice) {
    not @bills.is_used(notice)
  }

  claim @attempt(id) == Attempt { charge, notice: (old verdict).notice }
  claim @keeps_all_but_attempt(old self, id)
  claim @keeps_the_past(old self, none)
  claim every cycle: Cycle {
    added = if cycle == (old verdict).cycle { charge.amount } else { 0 }
    @ledger(cycle).committed == (old self).ledger(cycle).committed + added
  }

  @ledgers.get_or_insert(verdict.cycle, Ledger()).add_attempt(id, charge, verdict.notice)
  if verdict.notice is some(notice) { @bills.hold(notice, id) }
  @verdicts[id] = verdict
}

// A result goes to its attempt's cycle, however late it comes.
fn Mandate.cycle_of_attempt(self, id: Str) -> Cycle fails Problem {
  verdict = @verdicts.get(id) else fail :unknown_id
  verdict.cycle
}

fn Mandate.succeed(edit self, id: Str) fails Problem {
  claim if succeeds {
    @attempt(id) == meaning.settled((old self).attempt(id), :succeeded)
  }

  claim @keeps_all_but_attempt(old self, id)
  claim @counts_stray(old self, id)
  claim @keeps_the_past(old self, none)
  claim every at: Moment {
    if succeeds { @keeps_up(old self, :succeeded(Reference { id }), at) }
  } by {
    if succeeds { a_success_keeps_up(old self, self, id, at) }
  }

  edit ledger = @ledgers[@cycle_of_attempt(id)]
  match ledger.attempts[id].outcome {
    :unknown => ledger.succeed(id)
    :succeeded => {}  // Banks may send a result more than once.
    :failed(_) => fail :conflicting_result
  }
}

fn Mandate.decline(edit self, decline: Decline, at: Moment) fails Problem {
  claim if succeeds {
    @has_counted_failure(old self, decline.id, Failure { at, code: decline.code })
  }

  claim @keeps_the_past(old self, decline.id)
  claim if succeeds { @keeps_up(old self, :failed(decline), at) }
  claim if fails { identical(self, old self) }

  match @ledgers[@cycle_of_attempt(decline.id)].attempts[decline.id].outcome {
    :unknown => @count_failure(decline.id, Failure { at, code: decline.code })
    :failed(known) if known.code == decline.code => {}
    :failed(_) | :succeeded => fail :conflicting_result
  }

  if @rules.is_final(decline.code) { @account.decline_finally(decline.id) }
  proof a_failure_keeps_up(old self, self, decline, at)
}

// Marks the attempt as failed, which frees its amount and its bill for a retry.
fn free_attempt(edit ledger: Ledger, edit bills: Bills, id: Str, failure: Failure) {
  ledger.decline(id, failure)
  if ledger.attempts[id].notice is some(notice) { bills.release(notice, id) }
}
