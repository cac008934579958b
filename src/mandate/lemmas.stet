// The lemmas that the other parts' proofs use. None of this is built.
part of mandate

pub proof fn only_a_charged_bill_is_used(mandate: Mandate, notice: Text) {
  claim mandate.bills.is_used(notice) == mandate.is_charged(notice)
}

// What the customer is promised with a retry window, in the history's own terms.
pub proof fn retries_do_no_harm(mandate: Mandate, charge: Charge, id: Text, window: Duration) {
  require mandate.follows_history() and mandate.allows(charge)
  require mandate.rules.retry_window == window and charge.notice == id

  spec past = mandate.history
  spec failures = meaning.failures(past, meaning.bill(past, id))

  // No retry of my bill comes sooner, more often or later than the rules allow.
  claim failures.size <= mandate.rules.retry_waits.size
  claim every index in 0..failures.size {
    failures.count(failure => failure.at + mandate.rules.retry_waits[index] <= charge.at) > index
  }

  claim every failure in failures { charge.at < failure.at + window }

  // Its own cycle stays within what I permit now, and what I permitted when that cycle ended,
  // counting what was taken unlawfully during it.
  claim meaning.notice(past, id) is some(notice) and {
    cycle = mandate.schedule.cycle_at(notice.due)
    own = mandate.ledger(cycle).attempts.values().sum(each => each.exposure())
    total = own + mandate.taken_by_strays(cycle) + charge.amount
    total <= meaning.limit(mandate.signed_limit, past).in_force
      and if mandate.schedule.end_of(cycle) is some(end) {
        total <= meaning.limit_before(mandate.signed_limit, past, end)
      }
  }

  claim not meaning.has_final_decline(mandate.rules, past)
}

// True if the limit, which followed the history before this entry, now follows the entry too.
spec fn Mandate.limit_keeps_up(self, before: Mandate, entry: Entry) -> Bool {
  if before.follows_amendments(before.history)
      and entry.at >= (before.history.last()?.at else entry.at) {
    @follows_amendments(before.history + [entry])
  }
}

spec fn is_about_limit(event: Event) -> Bool {
  event is :amend(_) | :confirm_amendment(_) | :withdraw_amendment(_)
}

proof fn other_events_leave_the_limit(before: Mandate, after: Mandate, entry: Entry) {
  require not is_about_limit(entry.event), after.signed_limit == before.signed_limit
  require identical(after.amendment_ids, before.amendment_ids)
  require after.permission.version == before.permission.version
  require identical(after.permission.earlier_versions, before.permission.earlier_versions)
  require after.permission.waiting == before.permission.waiting
  require after.permission.standing == before.permission.standing
  claim after.limit_keeps_up(before, entry)
}

proof fn pauses_follow(before: Mandate, after: Mandate, entry: Entry) {
  require before.follows_pauses(), after.history == before.history + [entry]
  require after.last_event == entry.at, entry.at >= (before.last_event else entry.at)
  require every at: Moment {
    after.permission.pause.covers(at)
      == if entry.event is :resume {
        before.permission.pause_dated(entry.at).covers(at)
      } else {
        before.permission.pause.covers(at) or meaning.asks_for_pause(entry, at)
      }
  }

  require every dated: Moment {
    every at: Moment {
      if dated >= entry.at {
        after.permission.pause_dated(dated).covers(at)
          == (before.permission.pause_dated(dated).covers(at)
            or (dated == entry.at and meaning.asks_for_pause(entry, at)))
      }
    }
  }

  claim after.follows_pauses()
}

// The totals stay right if only one attempt has changed, and they've changed with it.
proof fn strays_add_up(before: Mandate, after: Mandate, id: Text) {
  require before.follows_strays()
  require after.counts_stray(before, id)
    or (identical(after.strays, before.strays)
      and after.verdicts.get(id) == before.verdicts.get(id)
      and after.attempt(id) == before.attempt(id))
  require identical(after.schedule, before.schedule)
  require after.verdicts.keys() == before.verdicts.keys()
    or after.verdicts.keys() == before.verdicts.keys() + [id]
  require every other: Text { other == id or after.attempt(other) == before.attempt(other) }
  require every other: Text {
    other == id or after.verdicts.get(other) == before.verdicts.get(other)
  }

  claim after.follows_strays()

  prove every cycle: Cycle { after.stray_total(cycle) == after.taken_by_strays(cycle) } by {
    ids = before.verdicts.keys()
    if ids.find(id) is some(at) {
      sum_differs_at(
        ids,
        at,
        it => after.stray_amount(it, cycle),
        it => before.stray_amount(it, cycle),
      )
    } else {
      sum_same(ids, it => after.stray_amount(it, cycle), it => before.stray_amount(it, cycle))
    }
  }
}

spec fn Mandate.keeps_all_but_notice(self, before: Mandate, id: Text) -> Bool {
  every other: Text {
    @attempt(other) == before.attempt(other)
      and (other == id or @notice(other) == before.notice(other))
  }
}

spec fn Mandate.keeps_all_but_attempt(self, before: Mandate, id: Text) -> Bool {
  every other: Text {
    @notice(other) == before.notice(other)
      and (other == id or @attempt(other) == before.attempt(other))
  }
}

// True if each cycle's total of strays has changed by just what this attempt adds to it.
spec fn Mandate.counts_stray(self, before: Mandate, id: Text) -> Bool {
  opaque
  every cycle: Cycle {
    @stray_total(cycle) - before.stray_total(cycle)
      == @stray_amount(id, cycle) - before.stray_amount(id, cycle)
  }
}
