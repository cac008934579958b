// What it means for a mandate to be just what its history says, as meaning.stet reads that history.
// None of this is built.
part of mandate

pub spec fn Mandate.follows_history(self) -> Bool {
  @last_event == @history.last()?.at
    and @permission.is_revoked == meaning.is_revoked(@history)
    and @follows_pauses()
    and @follows_amendments(@history)
    and @follows_notices(@history)
    and @follows_attempts(@history)
    and @follows_strays()
    and @follows_failures(@history)
    and @follows_account(@history)
}

// The pauses of the latest instant have to be right too, since a `resume` would leave just those.
spec fn Mandate.follows_pauses(self) -> Bool {
  opaque
  (every at: Moment {
    @permission.pause.covers(at) == meaning.is_paused(@history, at)
  })
    and (every entry in @history { @last_event is some(last) and entry.at <= last })
    and every dated: Moment {
      every at: Moment {
        if dated >= (@last_event else dated) {
          @permission.pause_dated(dated).covers(at)
            == @history.any(entry => entry.at == dated and meaning.asks_for_pause(entry, at))
        }
      }
    }
}

spec fn Mandate.follows_amendments(self, past: [Entry]) -> Bool {
  opaque
  (every id: Text { @amendment_ids.has(id) == meaning.has_amendment(past, id) })
    and @follows_limit(past)
    and @follows_withdrawals(past)
    and @follows_confirmations(past)
    and @follows_past_limits(past)
}

spec fn Mandate.follows_limit(self, past: [Entry]) -> Bool {
  limit = meaning.limit(@signed_limit, past)
  Permission { version, standing, waiting, .. } = @permission
  version.limit == limit.in_force
    and @permission.unconfirmed_raise() == limit.unconfirmed_raise
    and limit.is_going_back == (waiting is some(:going_back(_)))
    and (if waiting is some(:amending(raise)) { version.amendment != raise.id })
    and if version.amendment is some(id)
        and standing is :in_force(before) | :unconfirmed_cut(before) {
          limit.way_back == Amendment { id, limit: before }
        } else {
          limit.way_back is none
        }
}

// No id is used twice, so an amendment that has been withdrawn can never be withdrawn again.
spec fn Mandate.follows_withdrawals(self, past: [Entry]) -> Bool {
  (if @permission.version.amendment is some(id) { @amendment_ids.has(id) })
    and (if @permission.unconfirmed_raise() is some(raise) { @amendment_ids.has(raise.id) })
    and every id: Text {
      if meaning.has_withdrawal(past, id) {
        @amendment_ids.has(id) and not @permission.can_withdraw(id)
      }
    }
}

// Nor can one that has been confirmed ever be waiting for a confirmation again.
spec fn Mandate.follows_confirmations(self, past: [Entry]) -> Bool {
  every id: Text {
    if meaning.has_confirmation(past, id) {
      @amendment_ids.has(id) and not @permission.can_confirm(id)
    }
  }
}

spec fn Mandate.follows_past_limits(self, past: [Entry]) -> Bool {
  (@permission.earlier_versions.is_empty()
      or (past.last() is some(last) and @permission.version.since <= last.at))
    and every end: Moment {
      @permission.version_before(end).limit == meaning.limit_before(@signed_limit, past, end)
    }
}

spec fn Mandate.follows_notices(self, past: [Entry]) -> Bool {
  opaque
  (every id: Text { @notice_cycles.has(id) == meaning.has_notice(past, id) })
    and (every id: Text { @bills.replaced.has(id) == meaning.is_replaced(past, id) })
    and (every id: Text { @bills.bill_of(id) == meaning.bill(past, id) })
    and every id: Text { @notice(id) == meaning.notice(past, id) }
}

spec fn Mandate.follows_attempts(self, past: [Entry]) -> Bool {
  opaque
  (every id: Text { @verdicts.has(id) == meaning.has_attempt(past, id) }) and every id: Text {
    @attempt(id) == meaning.attempt(past, id, @verdicts.get(id)?.notice)
  }
}

spec fn Mandate.follows_strays(self) -> Bool {
  opaque
  every cycle: Cycle { @stray_total(cycle) == @taken_by_strays(cycle) }
}

spec fn Mandate.follows_failures(self, past: [Entry]) -> Bool {
  opaque
  if @rules.retry_window is not none {
    (every id: Text { @awaited_notice(id) == meaning.awaited_notice(past, id) })
      and every bill: Text {
        @bills.failures_of_bill(bill) == meaning.failures(past, bill)
      }
  }
}

spec fn Mandate.follows_account(self, past: [Entry]) -> Bool {
  opaque
  (every id: Text { @account.update_ids.has(id) == meaning.has_update(past, id) })
    and if @rules.retry_window is not none {
      @account.has_final_decline == meaning.has_final_decline(@rules, past)
        and every id: Text { @account.attempts.has(id) == meaning.is_on_account(past, id) }
    }
}

spec fn Mandate.awaited_notice(self, id: Text) -> Text? {
  made = try @attempt(id)
  if made.outcome is :unknown { made.charge.notice } else { none }
}
