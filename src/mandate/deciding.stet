// Decides whether a charge may be made, and when it could be retried.
part of mandate

// Decides whether the charge may be made. It can't be dated before the last event, since the answer
// would then overlook a revocation or an attempt that's already known.
pub fn Mandate.decide(self, charge: Charge) -> Verdict fails Problem {
  claim succeeds == @can_decide(charge)
  claim if @has_missed_event { fails :needs_replay }
  claim if succeeds { result.is_approved() == @allows(charge) }
  claim if succeeds { result.cycle == @cycle_of(charge) }
  claim if succeeds and @permission.is_revoked { not result.is_approved() }

  // An approval names a notice that supports the charge, and whose bill no attempt may have paid.
  claim if succeeds and result.is_approved() {
    book = @ledger(result.cycle)
    result.notice is some(id)
      and book.notices.get(id) is some(notice)
      and notice.supports(@rules, charge, @is_late(charge))
      and not @is_charged(id)
  }

  claim if succeeds and charge.notice is not none { result.notice == charge.notice }

  @check_charge(charge)
  @assess(charge)
}

// True if the charge gets an answer, whether that's an approval or a refusal.
pub spec fn Mandate.can_decide(self, charge: Charge) -> Bool {
  not @has_missed_event
    and charge.at >= (@last_event else charge.at)
    and @is_well_named(charge.notice)
}

// True if the charge breaks no rule. This and the specs below it say what `assess` has to work out.
pub spec fn Mandate.allows(self, charge: Charge) -> Bool {
  cycle = @cycle_of(charge)
  book = @ledger(cycle)
  @permission.is_active(charge.at)
    and book.committed + @stray_total(cycle) + charge.amount <= @limit_for(cycle)
    and book.has_notice(@rules, @bills, charge, @is_late(charge))
    and @may_try(cycle, charge)
}

pub spec fn Mandate.may_try(self, cycle: Cycle, charge: Charge) -> Bool {
  if @rules.retry_window is not none and charge.notice is some(id) {
    not @account.has_final_decline
      and retries.may_try(@rules, @bills.failures_for_notice(id), charge.at)
  } else {
    retries.may_try(@rules, @ledger(cycle).failures(), charge.at)
  }
}

pub spec fn Mandate.limit_for(self, cycle: Cycle) -> Int {
  if @rules.retry_window is not none and @schedule.end_of(cycle) is some(end) {
    min(@permission.version_before(end).limit, @permission.version.limit)
  } else {
    @permission.version.limit
  }
}

// True if a charge names a notice that has been sent, or names none and doesn't have to.
pub spec fn Mandate.is_well_named(self, named: Text?) -> Bool {
  @has_sent(named) and (named is not none or @rules.retry_window is none)
}

// With a retry window a charge belongs to its notice's cycle, and otherwise to its own time's.
pub spec fn Mandate.cycle_of(self, charge: Charge) -> Cycle {
  if @rules.retry_window is not none and charge.notice is some(id) {
    @notice_cycles.get(id) else 0
  } else {
    @schedule.cycle_at(charge.at)
  }
}

// True if the charge is made after the cycle that it belongs to.
pub spec fn Mandate.is_late(self, charge: Charge) -> Bool {
  @cycle_of(charge) < @schedule.cycle_at(charge.at)
}

fn Mandate.check_charge(self, charge: Charge) fails Problem {
  if @has_missed_event { fail :needs_replay }
  @check_order(charge.at)
  @check_named(charge.notice)
}

// Judges a charge by the events so far. `decide` asks it of a proposal, and `record` of an attempt.
fn Mandate.assess(self, charge: Charge) -> Verdict {
  proved require @is_well_named(charge.notice)
  claim result.is_approved() == @allows(charge)
  claim result.cycle == @cycle_of(charge)
  claim if charge.notice is not none {
    result.notice == charge.notice
  } else if result.notice is some(id) {
    @notice_cycles.get(id) == result.cycle and not @bills.is_used(id)
  }

  claim if result.is_approved() {
    result.notice is some(id)
      and @ledger(result.cycle).notices.get(id) is some(notice)
      and notice.supports(@rules, charge, @is_late(charge))
      and not @bills.is_used(id)
  }

  made_in = @schedule.cycle_at(charge.at)
  notice_cycle = if charge.notice is some(id) { @notice_cycles[id] } else { made_in }
  tally = @tally(charge, made_in)

  // A notice of a later cycle isn't due yet.
  prove every _, notice in @ledger(notice_cycle).notices {
    if notice.due <= charge.at { notice_cycle <= made_in }
  } by {
    if notice.due <= charge.at {
      schedule.cycles_only_advance(@schedule, notice.due, charge.at)
    }
  }

  support =
    @ledger(notice_cycle).support(@rules, @bills, charge, is_cycle_over: notice_cycle < made_in)
  var refusals = @permission.refusals(charge.at)
  if tally.taken + charge.amount > tally.version.limit { refusals.push(:over_limit) }
  refusals.extend(support.refusals)
  if tally.retries.refusal(charge.at) is some(refusal) { refusals.push(refusal) }
  Verdict { cycle: tally.cycle, version: tally.version.number, notice: support.notice, refusals }
}

// Decides, and records the charge as an attempt if it's approved, so that the next one counts it.
pub fn Mandate.authorize(edit self, id: Str, charge: Charge) -> Verdict fails Problem {
  claim succeeds == ((old self).can_decide(charge) and not (old @verdicts).has(id))
  claim if old @has_missed_event { fails :needs_replay } else { not @has_missed_event }
  claim if succeeds { result.is_approved() == (old self).allows(charge) }
  claim if fails or not result.is_approved() { identical(self, old self) }
  claim if succeeds and result.is_approved() {
    attempts = @ledger(@cycle_of(charge)).attempts
    attempts.get(id) is some(attempt)
      and attempt.exposure() == charge.amount
      and attempt.held_notice() is not none
      and attempts.values().sum(each => each.exposure()) <= old @permission.version.limit
      and attempts.values().sum(each => each.exposure()) <= (old self).limit_for(@cycle_of(charge))
  }

  // An approval adds just that charge to the history.
  claim if succeeds and result.is_approved() {
    made = Event.attempt(Collection { id, amount: charge.amount, notice: charge.notice })
    @history == old @history + [Entry { at: charge.at, event: made }]
  }

  // This comes first, so that a repeated id doesn't hide it.
  if @has_missed_event { fail :needs_replay }

  // A caller who repeats a request mustn't take a refusal to mean that the first one wasn't made.
  if @verdicts.has(id) { fail :duplicate_id }
  verdict = @decide(charge)
  if verdict.is_approved() {
    collection = Collection { id, amount: charge.amount, notice: charge.notice }
    @record(Entry { at: charge.at, event: :attempt(collection) })

    // The ledger's own claim turns this into the sum of its attempts.
    spec book = @ledger(@cycle_of(charge))
    prove book.committed == book.attempts.values().sum(each => each.exposure())
  }

  verdict
}

// Returns the first time, from the charge's own on, at which it would be approved if nothing else
// happened. Unless it names its notice, that may be under any cycle's. Returns none if waiting
// won't help.
pub fn Mandate.earliest_retry(self, charge: Charge) -> Moment? fails Problem {
  claim succeeds == @can_decide(charge)
  claim if @has_missed_event { fails :needs_replay }
  claim if succeeds and result is some(at) { at >= charge.at and @allows(charge.made_at(at)) }
  claim every at: Moment {
    if succeeds and at >= charge.at and @allows(charge.made_at(at)) {
      result is some(earliest) and earliest <= at
    }
  }

  @check_charge(charge)

  from = charge.made_at(max(charge.at, @permission.ready_at()))
  if charge.notice is some(id) { return @earliest_in(@notice_cycles[id], from) }

  var first: Moment? = none
  for cycle, _ in @ledgers {
    invariant every at: Moment {
      if at >= from.at
          and @allows(from.made_at(at))
          and not _rest.has(@cycle_of(from.made_at(at))) {
        first is some(earliest) and earliest <= at
      }
    }

    if @earliest_in(cycle, from) is some(at) { first = min(at, first else at) }
  }

  first
}

// Returns the first time at which a notice of this cycle would get the charge approved.
fn Mandate.earliest_in(self, cycle: Cycle, charge: Charge) -> Moment? {
  require charge.at >= @permission.ready_at()
  proved require @is_well_named(charge.notice)
  claim if result is some(at) { at >= charge.at and @allows(charge.made_at(at)) }
  claim every at: Moment {
    if at >= charge.at and @cycle_of(charge.made_at(at)) == cycle and @allows(charge.made_at(at)) {
      result is some(earliest) and earliest <= at
    }
  }

  :open(wait_ends, _) = @tally(charge, cycle).retries else return none
  from = max(charge.at, wait_ends else charge.at)
  first = try @ledger(cycle).first_notice_time(@rules, @bills, charge.made_at(from))

  // By then the cycle may be over. If so, it's over at every later time too.
  prove every at: Moment {
    if first <= at { @schedule.cycle_at(first) <= @schedule.cycle_at(at) }
  } by {
    if first <= at { schedule.cycles_only_advance(@schedule, first, at) }
  }

  prove every _, notice in @ledger(cycle).notices {
    if notice.due <= first { cycle <= @schedule.cycle_at(first) }
  } by {
    if notice.due <= first { schedule.cycles_only_advance(@schedule, notice.due, first) }
  }

  if @assess(charge.made_at(first)).is_approved() { first } else { none }
}
