// Why a mandate still follows its history after each entry. None of this is built.
//
// Each event's handler claims `keeps_up`, so it only has to prove the subjects that its event is
// about, and that it leaves the rest alone. `history_follows` then covers those.
part of mandate

// True if the mandate has gone from `before` to what this event calls for, in every subject.
spec fn Mandate.keeps_up(self, before: Mandate, event: Event, at: Moment) -> Bool {
  opaque
  entry = Entry { at, event }
  past = before.history + [entry]
  if before.follows_history() and at >= (before.last_event else at) {
    @permission.is_revoked == (before.permission.is_revoked or event is :revoke)
      and @pauses_keep_up(before, entry)
      and (if is_about_limit(event) { @follows_amendments(past) } else { @has_same_limit(before) })
      and (if is_about_notices(event) { @follows_notices(past) } else { @has_same_notices(before) })
      and (if is_about_account(event) {
        @follows_account(past)
      } else {
        identical(@account, before.account)
      })
      and if is_about_attempts(event) {
        @follows_attempts(past) and @follows_strays() and @follows_failures(past)
      } else {
        @has_same_attempts(before)
      }
  }
}

// `applied` is the mandate as the entry's handler left it, before the entry joined its history.
proof fn history_follows(before: Mandate, applied: Mandate, after: Mandate, entry: Entry) {
  require applied.keeps_up(before, entry.event, entry.at)
  require entry.at >= (before.last_event else entry.at)
  require identical(after, Mandate { ..applied, last_event: entry.at, history: after.history })
  require after.history == before.history + [entry]
  require identical(after.rules, before.rules), identical(after.schedule, before.schedule)
  require after.signed_limit == before.signed_limit
  claim if before.follows_history() { after.follows_history() }

  if before.follows_history() {
    unfold applied.keeps_up(before, entry.event, entry.at)
    pauses_follow(before, after, entry)
    if not is_about_limit(entry.event) { same_limit_follows(before, after, entry) }
    if not is_about_notices(entry.event) { same_notices_follow(before, after, entry) }
    if not is_about_account(entry.event) { same_account_follows(before, after, entry) }
    if not is_about_attempts(entry.event) {
      same_attempts_follow(before, after, entry)
      same_strays_add_up(before, after)
    } else {
      same_strays_add_up(applied, after)
    }
  }
}

// Pauses

spec fn Mandate.pauses_keep_up(self, before: Mandate, entry: Entry) -> Bool {
  (every at: Moment {
    @permission.pause.covers(at)
      == if entry.event is :resume {
        before.permission.pause_dated(entry.at).covers(at)
      } else {
        before.permission.pause.covers(at) or meaning.asks_for_pause(entry, at)
      }
  })
    and every dated: Moment {
      every at: Moment {
        if dated >= entry.at {
          @permission.pause_dated(dated).covers(at)
            == (before.permission.pause_dated(dated).covers(at)
              or (dated == entry.at and meaning.asks_for_pause(entry, at)))
        }
      }
    }
}

proof fn pauses_follow(before: Mandate, after: Mandate, entry: Entry) {
  require before.follows_pauses(), after.history == before.history + [entry]
  require after.last_event == entry.at, entry.at >= (before.last_event else entry.at)
  require after.pauses_keep_up(before, entry)
  claim after.follows_pauses()
}

// The limit

spec fn is_about_limit(event: Event) -> Bool {
  event is :amend(_) | :confirm_amendment(_) | :withdraw_amendment(_)
}

spec fn Mandate.has_same_limit(self, before: Mandate) -> Bool {
  identical(@amendment_ids, before.amendment_ids)
    and @permission.version == before.permission.version
    and identical(@permission.earlier_versions, before.permission.earlier_versions)
    and @permission.standing == before.permission.standing
    and @permission.waiting == before.permission.waiting
}

proof fn same_limit_follows(before: Mandate, after: Mandate, entry: Entry) {
  require before.follows_amendments(before.history), not is_about_limit(entry.event)
  require after.has_same_limit(before), after.signed_limit == before.signed_limit
  require entry.at >= (before.history.last()?.at else entry.at)
  claim after.follows_amendments(before.history + [entry])
}

// Notices

spec fn is_about_notices(event: Event) -> Bool {
  event is :notice(_) | :confirm_notice(_) | :withdraw_notice(_)
}

spec fn Mandate.has_same_notices(self, before: Mandate) -> Bool {
  identical(@notice_cycles, before.notice_cycles)
    and identical(@bills.replaced, before.bills.replaced)
    and identical(@bills.corrections, before.bills.corrections)
    and every id: Text { @notice(id) == before.notice(id) }
}

proof fn same_notices_follow(before: Mandate, after: Mandate, entry: Entry) {
  require before.follows_notices(before.history), not is_about_notices(entry.event)
  require after.has_same_notices(before)
  claim after.follows_notices(before.history + [entry])
}

proof fn a_notice_keeps_up(before: Mandate, after: Mandate, sent: Announcement, at: Moment) {
  require after.changes_just_notices(before), after.has_announced(before, sent, at)
  claim after.keeps_up(before, :notice(sent), at)

  if before.follows_history() { notices_follow(before, after, sent, at) }
}

proof fn notices_follow(before: Mandate, after: Mandate, sent: Announcement, at: Moment) {
  require before.follows_notices(before.history), after.has_announced(before, sent, at)

  spec past = before.history + [Entry { at, event: :notice(sent) }]
  claim after.follows_notices(past)

  // This is quicker to prove by itself.
  prove every id: Text {
    after.bills.replaced.has(id) == meaning.is_replaced(past, id)
  }
}

spec fn Mandate.changes_just_notices(self, before: Mandate) -> Bool {
  identical(@permission, before.permission)
    and identical(@amendment_ids, before.amendment_ids)
    and identical(@account, before.account)
    and @has_same_attempts(before)
}

spec fn Mandate.has_announced(self, before: Mandate, sent: Announcement, at: Moment) -> Bool {
  every id: Text {
    is_new = id == sent.id
    is_replaced = id == sent.replaces
    @notice_cycles.has(id) == (before.notice_cycles.has(id) or is_new)
      and @bills.replaced.has(id) == (before.bills.replaced.has(id) or is_replaced)
      and @bills.bill_of(id)
        == before.bills.bill_of(if is_new { sent.replaces else id } else { id })
      and if is_new {
        @notice(id) == Notice { amount: sent.amount, sent: at, due: sent.due }
      } else if is_replaced {
        @notice(id) is none
      } else {
        @notice(id) == before.notice(id)
      }
  }
}

// The account

spec fn is_about_account(event: Event) -> Bool {
  event is :attempt(_) | :failed(_) | :account_updated(_)
}

proof fn same_account_follows(before: Mandate, after: Mandate, entry: Entry) {
  require before.follows_account(before.history), not is_about_account(entry.event)
  require identical(after.account, before.account), identical(after.rules, before.rules)
  claim after.follows_account(before.history + [entry])
}

// Attempts

spec fn is_about_attempts(event: Event) -> Bool {
  event is :attempt(_) | :succeeded(_) | :failed(_)
}

spec fn Mandate.has_same_attempts(self, before: Mandate) -> Bool {
  identical(@verdicts, before.verdicts)
    and identical(@strays, before.strays)
    and identical(@bills.failures, before.bills.failures)
    and every id: Text { @attempt(id) == before.attempt(id) }
}

proof fn same_attempts_follow(before: Mandate, after: Mandate, entry: Entry) {
  require before.follows_attempts(before.history), before.follows_failures(before.history)
  require not is_about_attempts(entry.event)
  require after.has_same_attempts(before), identical(after.rules, before.rules)
  claim after.follows_attempts(before.history + [entry])
  claim after.follows_failures(before.history + [entry])
}

proof fn same_strays_add_up(before: Mandate, after: Mandate) {
  require before.follows_strays()
  require after.has_same_attempts(before), identical(after.schedule, before.schedule)
  claim after.follows_strays()

  prove every cycle: Cycle { after.stray_total(cycle) == after.taken_by_strays(cycle) } by {
    ids = before.verdicts.keys()
    sum_same(ids, id => after.stray_amount(id, cycle), id => before.stray_amount(id, cycle))
  }
}

proof fn an_attempt_keeps_up(before: Mandate, after: Mandate, id: Text, charge: Charge) {
  require after.changes_just_attempt(before, id), not before.verdicts.has(id)
  require after.verdicts.keys() == before.verdicts.keys() + [id]
  require after.verdicts.get(id) is some(verdict)
    and after.attempt(id) == Attempt { charge, notice: verdict.notice }
    and (charge.notice is none or verdict.notice == charge.notice)

  require identical(after.bills.failures, before.bills.failures)
  require after.account.has_final_decline == before.account.has_final_decline
  require every other: Text {
    after.account.attempts.has(other)
      == (before.account.attempts.has(other)
        or (before.rules.retry_window is not none and other == id))
  }

  spec event = Event.attempt(Collection { id, amount: charge.amount, notice: charge.notice })
  claim after.keeps_up(before, event, charge.at)

  if before.follows_history() {
    attempts_follow(before, after, Entry { at: charge.at, event }, id)
    strays_add_up(before, after, id)
  }
}

proof fn a_success_keeps_up(before: Mandate, after: Mandate, id: Text, at: Moment) {
  require after.changes_just_attempt(before, id), after.settles(before, id, :succeeded)
  require identical(after.bills.failures, before.bills.failures)
  require identical(after.account, before.account)

  spec event = Event.succeeded(Reference { id })
  claim after.keeps_up(before, event, at)

  if before.follows_history() {
    attempts_follow(before, after, Entry { at, event }, id)
    strays_add_up(before, after, id)
  }
}

proof fn a_failure_keeps_up(before: Mandate, after: Mandate, decline: Decline, at: Moment) {
  spec failure = Failure { at, code: decline.code }

  require after.changes_just_attempt(before, decline.id)
  require after.settles(before, decline.id, :failed(failure))
  require after.adds_to_failures(before, decline.id, failure)
  require identical(after.account.attempts, before.account.attempts)
  require after.account.has_final_decline
    == (before.account.has_final_decline
      or (before.account.attempts.has(decline.id) and before.rules.is_final(decline.code)))

  claim after.keeps_up(before, :failed(decline), at)

  if before.follows_history() {
    attempts_follow(before, after, Entry { at, event: :failed(decline) }, decline.id)
    strays_add_up(before, after, decline.id)
  }
}

proof fn attempts_follow(before: Mandate, after: Mandate, entry: Entry, id: Text) {
  require before.follows_attempts(before.history), after.keeps_other_attempts(before, id)
  require match entry.event {
    :attempt(it) => {
      charge = Charge { amount: it.amount, at: entry.at, notice: it.notice }
      it.id == id
        and after.verdicts.get(id) is some(verdict)
        and after.attempt(id) == Attempt { charge, notice: it.notice else verdict.notice }
    }
    :succeeded(it) => it.id == id and after.settles(before, id, :succeeded)
    :failed(it) =>
      it.id == id and after.settles(before, id, :failed(Failure { at: entry.at, code: it.code }))
    else => false
  }

  spec past = before.history + [entry]
  claim after.follows_attempts(past)

  prove after.attempt(id) == meaning.attempt(past, id, after.verdicts.get(id)?.notice)
  prove every other: Text {
    other == id
      or after.attempt(other) == meaning.attempt(past, other, after.verdicts.get(other)?.notice)
  }
}

// True if the attempt now has this result, unless it already had one.
spec fn Mandate.settles(self, before: Mandate, id: Text, outcome: Outcome) -> Bool {
  identical(@verdicts, before.verdicts)
    and @attempt(id) == meaning.settled(before.attempt(id), outcome)
}

// What every event that's about an attempt leaves alone.
spec fn Mandate.changes_just_attempt(self, before: Mandate, id: Text) -> Bool {
  identical(@rules, before.rules)
    and identical(@schedule, before.schedule)
    and identical(@permission, before.permission)
    and identical(@amendment_ids, before.amendment_ids)
    and identical(@account.update_ids, before.account.update_ids)
    and @has_same_notices(before)
    and @counts_stray(before, id)
    and @keeps_other_attempts(before, id)
}

spec fn Mandate.keeps_other_attempts(self, before: Mandate, id: Text) -> Bool {
  every other: Text {
    other == id
      or (@attempt(other) == before.attempt(other)
        and @verdicts.get(other) == before.verdicts.get(other))
  }
}

// Only an attempt's first result adds to its bill's failures.
spec fn Mandate.adds_to_failures(self, before: Mandate, id: Text, failure: Failure) -> Bool {
  every bill: Text {
    if @rules.retry_window is not none {
      earlier = before.bills.failures_of_bill(bill)
      is_added = before.awaited_notice(id) is some(notice) and before.bills.bill_of(notice) == bill
      @bills.failures_of_bill(bill) == if is_added { earlier + [failure] } else { earlier }
    }
  }
}

// The totals stay right if only one attempt has changed, and they've changed with it.
proof fn strays_add_up(before: Mandate, after: Mandate, id: Text) {
  require before.follows_strays(), after.changes_just_attempt(before, id)
  require after.verdicts.keys() == before.verdicts.keys()
    or after.verdicts.keys() == before.verdicts.keys() + [id]

  claim after.follows_strays()

  prove every cycle: Cycle { after.stray_total(cycle) == after.taken_by_strays(cycle) } by {
    ids = before.verdicts.keys()
    if ids.find(id) is some(at) {
      sum_differs_at(
        ids,
        at,
        it => after.stray_amount(it, cycle),
        it => before.stray_amount(it, cycle),
      )
    } else {
      sum_same(ids, it => after.stray_amount(it, cycle), it => before.stray_amount(it, cycle))
    }
  }
}

spec fn Mandate.keeps_all_but_notice(self, before: Mandate, id: Text) -> Bool {
  every other: Text {
    @attempt(other) == before.attempt(other)
      and (other == id or @notice(other) == before.notice(other))
  }
}

spec fn Mandate.keeps_all_but_attempt(self, before: Mandate, id: Text) -> Bool {
  every other: Text {
    @notice(other) == before.notice(other)
      and (other == id or @attempt(other) == before.attempt(other))
  }
}

// True if each cycle's total of strays has changed by just what this attempt adds to it.
spec fn Mandate.counts_stray(self, before: Mandate, id: Text) -> Bool {
  opaque
  every cycle: Cycle {
    @stray_total(cycle) - before.stray_total(cycle)
      == @stray_amount(id, cycle) - before.stray_amount(id, cycle)
  }
}

// True if the attempt has been made, and has no result yet.
spec fn Mandate.is_awaited(self, id: Text) -> Bool {
  @attempt(id) is some(made) and made.outcome is :unknown
}

spec fn Mandate.has_counted_failure(self, before: Mandate, id: Text, failure: Failure) -> Bool {
  @settles(before, id, :failed(failure))
    and @keeps_all_but_attempt(before, id)
    and @counts_stray(before, id)
    and @adds_to_failures(before, id, failure)
}
