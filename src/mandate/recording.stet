// Adds one event to a mandate.
part of mandate

// Adds the next event. An attempt is recorded even if it broke the rules, since it may have taken
// money. If the entry is rejected, the mandate decides no more charges, and has to be replayed.
pub fn Mandate.record(edit self, entry: Entry) fails Problem {
  claim succeeds == (old self).accepts(entry)
  claim @has_missed_event == (fails or old @has_missed_event)
  claim if fails {
    identical(self, Mandate { ..old self, has_missed_event: true })
  }

  claim if succeeds { @history == old @history + [entry] }
  claim if succeeds and entry.event is :revoke { @permission.is_revoked }

  // The limit only rises when the customer confirms the raise that's waiting, and just to its
  // limit.
  claim if @permission.version.limit > old @permission.version.limit {
    entry.event is :confirm_amendment(confirmed)
      and (old @permission).unconfirmed_raise() is some(raise)
      and raise.id == confirmed.id
      and raise.limit == @permission.version.limit
  }

  // A confirmation that has been given before is consent to nothing, whatever came between.
  claim if entry.event is :confirm_amendment(it) and (old self).follows_history() {
    if meaning.has_confirmation(old @history, it.id) { identical(@permission, old @permission) }
  }

  // A withdrawal touches only the permission, and not even that if it has been sent before.
  claim if succeeds and entry.event is :withdraw_amendment(it) {
    identical(self, Mandate {
      ..old self,
      permission: @permission,
      last_event: entry.at,
      history: @history,
    })
      and if (old self).follows_history() and meaning.has_withdrawal(old @history, it.id) {
        identical(@permission, old @permission)
      }
  }

  // An attempt gets the verdict that a charge would have had.
  claim if succeeds and entry.event is :attempt(it) {
    charge = Charge { amount: it.amount, at: entry.at, notice: it.notice }
    @verdicts.get(it.id) == (old self).assess(charge)
      and @has_added_attempt(old self, it.id, charge)
  }

  // A correction joins the bill of the notice that it replaces.
  claim if succeeds and entry.event is :notice(sent) and sent.replaces is some(earlier) {
    @bills.bill_of(sent.id) == @bills.bill_of(earlier)
  }

  claim @keeps_the_past(old self, failed_attempt(entry.event))

  @apply(entry) catch problem {
    @has_missed_event = true
    fail problem
  }
}

// True if this could be the next entry, whether or not it's lawful.
pub spec fn Mandate.accepts(self, entry: Entry) -> Bool {
  entry.at >= (@last_event else entry.at) and match entry.event {
    :amend(it) => not @amendment_ids.has(it.id)
    :confirm_amendment(it) | :withdraw_amendment(it) => @amendment_ids.has(it.id)
    :pause(it) => if it.until is some(end) { end > entry.at } else { true }
    :resume | :revoke | :account_updated(_) => true
    :notice(it) => {
      not @notice_cycles.has(it.id)
        and @has_sent(it.replaces)
        and not (it.replaces is some(earlier) and @bills.replaced.has(earlier))
    }
    :confirm_notice(it) | :withdraw_notice(it) => @notice_cycles.has(it.id)
    :attempt(it) => {
      cycle = @cycle_of(Charge { amount: it.amount, at: entry.at, notice: it.notice })
      total = @ledger(cycle).committed + it.amount
      not @verdicts.has(it.id) and @is_well_named(it.notice) and total <= Int.max_value()
    }
    :succeeded(it) => @attempt(it.id) is some(made) and made.outcome is not :failed(_)
    :failed(it) => {
      @attempt(it.id) is some(made)
        and (made.outcome is :unknown or (made.outcome is :failed(known) and known.code == it.code))
    }
  }
}

// True if the charge is now an attempt, which is flagged just if it would have been refused, and is
// counted in its cycle at once. It only takes a bill that's already charged if it names it, and
// then it's flagged.
pub spec fn Mandate.has_added_attempt(self, before: Mandate, id: Text, charge: Charge) -> Bool {
  opaque
  cycle = @cycle_of(charge)
  @verdicts.get(id) is some(verdict)
    and verdict.is_approved() == before.allows(charge)
    and (charge.notice is none or verdict.notice == charge.notice)
    and @ledger(verdict.cycle).attempts.get(id) == Attempt { charge, notice: verdict.notice }
    and @ledger(cycle).committed == before.ledger(cycle).committed + charge.amount
    and if verdict.notice is some(notice) and before.is_charged(notice) {
      charge.notice == notice and @is_flagged(id)
    }
}

// True if no verdict has changed, and no notice has left its bill or its cycle, even if it's
// withdrawn. Only a failure takes anything off a cycle, and every attempt but the one that `failed`
// keeps its amount and its notice.
pub spec fn Mandate.keeps_the_past(self, before: Mandate, failed: Text?) -> Bool {
  opaque
  (every id, verdict in before.verdicts { @verdicts.get(id) == verdict })
    and (every id, cycle in before.notice_cycles {
      @notice_cycles.get(id) == cycle and @bills.bill_of(id) == before.bills.bill_of(id)
    })
    and (every cycle: Cycle {
      failed is not none or @ledger(cycle).committed >= before.ledger(cycle).committed
    })
    and every cycle: Cycle {
      every id, earlier in before.ledger(cycle).attempts {
        failed == id
          or (@ledger(cycle).attempts.get(id) is some(later)
            and later.exposure() == earlier.exposure()
            and later.held_notice() == earlier.held_notice())
      }
    }
}

pub spec fn failed_attempt(event: Event) -> Text? {
  if event is :failed(decline) { decline.id } else { none }
}

// The claims here and on `record` rest on each handler's own, which keeps their proofs short. So a
// handler claims `keeps_up` for its event, and `keeps_the_past` if it touches a ledger.
fn Mandate.apply(edit self, entry: Entry) fails Problem {
  claim succeeds == (old self).accepts(entry)
  claim if fails { identical(self, old self) }
  claim if succeeds and (old self).follows_history() { @follows_history() }
  claim @keeps_the_past(old self, failed_attempt(entry.event))
  claim @permission.is_revoked
    == (old @permission.is_revoked or (succeeds and entry.event is :revoke))

  claim if succeeds and entry.event is :attempt(it) {
    charge = Charge { amount: it.amount, at: entry.at, notice: it.notice }
    @verdicts.get(it.id) == (old self).assess(charge)
      and @has_added_attempt(old self, it.id, charge)
  }

  claim if succeeds and entry.event is :notice(sent) and sent.replaces is some(earlier) {
    @bills.bill_of(sent.id) == @bills.bill_of(earlier)
  }

  at = entry.at
  @check_order(at)
  match entry.event {
    :amend(amendment) => @amend(amendment, at)
    :confirm_amendment(amendment) => @confirm_amendment(amendment.id, at)
    :withdraw_amendment(amendment) => @withdraw_amendment(amendment.id, at)
    :pause(pause) => @pause(pause, at)
    :resume => @resume(at)
    :revoke => @revoke()
    :notice(announcement) => @announce(announcement, at)
    :confirm_notice(notice) => @confirm_notice(notice.id)
    :withdraw_notice(notice) => @withdraw_notice(notice.id)
    :attempt(attempt) => {
      @add_attempt(attempt.id, Charge { amount: attempt.amount, at, notice: attempt.notice })
    }
    :succeeded(attempt) => @succeed(attempt.id)
    :failed(decline) => @decline(decline, at)
    :account_updated(update) => @update_account(update)
  }

  spec applied = self
  @last_event = at
  @history = proof_only(@history + [entry])
  proof history_follows(old self, applied, self, entry)
}

fn Mandate.check_order(self, at: Moment) fails Problem {
  if @last_event is some(last) and at < last { fail :out_of_order }
}
