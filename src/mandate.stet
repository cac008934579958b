// Replays a mandate's history, and decides whether a charge may be made.
import time
import ./account { Account }
import ./bills { Bills }
import ./charge { Amount, Charge, Refusal }
import ./company { Rules }
import ./history { Announcement, Collection, Decline, Entry, Event, Problem, Reference }
import ./ledger { Attempt, Ledger, Outcome }
import ./meaning
import ./notice { Notice }
import ./permission { Amendment, Permission, Version }
import ./retries { Failure }
import ./schedule { Cycle, Schedule }

// The mandate as it was signed. `expires` is the first day on which nothing may be charged.
pub data Terms { schedule: Schedule, limit: Amount, expires: time.Date? = none }

// What a charge rests on. `notice` is the one that it named, or else the one that supports it or
// came closest.
pub data Verdict { cycle: Cycle, version: Int, notice: Text?, refusals: List<Refusal> }

pub fn Verdict.is_approved(self) -> Bool { @refusals.is_empty() }

// Only each cycle's own attempts have to fit in 64 bits, and strays may belong to many cycles.
type StrayTotal = i128 where it >= 0

pub type Mandate {
  pub readonly rules: Rules,
  pub readonly schedule: Schedule,
  pub readonly permission: Permission,
  pub readonly ledgers: Map<Cycle, Ledger> = Map(),
  // What strays may have taken during each cycle. A stray is an unlawful attempt that belongs to
  // another cycle than the one it was made in, and it uses up the limits of both.
  strays: Map<Cycle, StrayTotal> = Map(),
  pub readonly bills: Bills = Bills(),
  // This is only told of attempts if there's a retry window.
  pub readonly account: Account = Account(),
  // How each attempt stood when it was made, in the order that they were made.
  pub readonly verdicts: Map<Text, Verdict> = Map(),
  amendment_ids: Set<Text> = Set(),
  update_ids: Set<Text> = Set(),
  notice_cycles: Map<Text, Cycle> = Map(),
  pub readonly last_event: Moment? = none,
  // True once `record` has rejected an entry, which may have been a revocation or a payment.
  pub readonly has_missed_event: Bool = false,
  // What was signed, and every entry that has been recorded since. These exist only in proofs.
  pub readonly signed_limit: ProofOnly<Amount>,
  pub readonly history: ProofOnly<List<Entry>> = proof_only([]),
}
  claim every cycle, book in @ledgers {
    every _, notice in book.notices { @schedule.cycle_at(notice.due) == cycle }
  }

  claim every cycle, book in @ledgers {
    every _, attempt in book.attempts {
      @is_well_named(attempt.charge.notice)
        and @cycle_of(attempt.charge) == cycle
        and (attempt.charge.notice is none or attempt.notice == attempt.charge.notice)
    }
  }

  // A notice is extended just if there's a retry window, and a lawful attempt on it has failed.
  claim every _, book in @ledgers {
    every id, notice in book.notices {
      if notice.is_extended {
        @rules.retry_window is not none and any made, attempt in book.attempts {
          attempt.notice == id and attempt.outcome is :failed(_) and not @is_flagged(made)
        }
      }
    }
  }

  claim every _, book in @ledgers {
    every made, attempt in book.attempts {
      if @rules.retry_window is not none
          and attempt.outcome is :failed(_)
          and not @is_flagged(made) {
        if attempt.notice is some(id) and book.notices.get(id) is some(notice) {
          notice.is_extended
        }
      }
    }
  }

  // An id leads to the one cycle that has its notice or its attempt.
  claim every cycle, book in @ledgers {
    every id, _ in book.notices { @notice_cycles.get(id) == cycle }
  }

  claim every cycle, book in @ledgers {
    every id, _ in book.attempts {
      @verdicts.get(id) is some(verdict) and verdict.cycle == cycle
    }
  }

  // An attempt only takes a notice of another cycle if it names it.
  claim every cycle, book in @ledgers {
    every _, attempt in book.attempts {
      if attempt.notice is some(id) {
        @notice_cycles.get(id) is some(home) and (home == cycle or attempt.charge.notice == id)
      }
    }
  }

  // A bill is held by just those attempts on it that may have taken money.
  claim every _, book in @ledgers {
    every id, attempt in book.attempts {
      if attempt.held_notice() is some(notice) { @bills.is_held_by(@bills.bill_of(notice), id) }
    }
  }

  claim every bill, attempts in @bills.holders {
    every id in attempts {
      @verdicts.get(id) is some(verdict)
        and @ledgers.get(verdict.cycle) is some(book)
        and book.attempts.get(id) is some(attempt)
        and attempt.held_notice() is some(notice)
        and @bills.bill_of(notice) == bill
    }
  }

  // No two approved attempts that may have taken money share a bill.
  claim every _, attempts in @bills.holders {
    every id in attempts {
      every other in attempts { id == other or @is_flagged(id) or @is_flagged(other) }
    }
  }

  claim every pub method {
    if old @permission.is_revoked { @permission.is_revoked }
  }

  claim every pub method {
    if old @has_missed_event { @has_missed_event }
  }

  // No event changes the company's rules, the schedule or the term.
  claim every pub method {
    identical(@rules, old @rules)
      and identical(@schedule, old @schedule)
      and @permission.starts == old @permission.starts
      and @permission.expires == old @permission.expires
  }

  // The mandate stays just what its history says, and nothing is ever dropped from that history.
  claim every pub method {
    if (old self).follows_history() { @follows_history() }
  }

  claim every pub method {
    @signed_limit == old @signed_limit and (old @history).is_prefix_of(@history)
  }

pub spec fn Mandate.follows_history(self) -> Bool {
  @permission.is_revoked == meaning.is_revoked(@history)
    and @follows_pauses()
    and @follows_amendments(@history)
    and @last_event == @history.last()?.at
    and (every id: Text {
      @amendment_ids.has(id) == meaning.has_amendment(@history, id)
    })
    and (every id: Text { @update_ids.has(id) == meaning.has_update(@history, id) })
    and (every id: Text { @notice_cycles.has(id) == meaning.has_notice(@history, id) })
    and (every id: Text { @verdicts.has(id) == meaning.has_attempt(@history, id) })
    and (every id: Text { @bills.replaced.has(id) == meaning.is_replaced(@history, id) })
    and (every id: Text { @bills.bill_of(id) == meaning.bill(@history, id) })
    and (every id: Text { @notice(id) == meaning.notice(@history, id) })
    and (every id: Text {
      @attempt(id) == meaning.attempt(@history, id, @verdicts.get(id)?.notice)
    })
    and @follows_strays()
    and (if @rules.retry_window is not none { @follows_failures() and @follows_account() })
}

// The pauses of the latest instant have to be right too, since a `resume` would leave just those.
spec fn Mandate.follows_pauses(self) -> Bool {
  opaque
  (every at: Moment {
    @permission.pause.covers(at) == meaning.is_paused(@history, at)
  })
    and (every entry in @history { @last_event is some(last) and entry.at <= last })
    and every dated: Moment {
      every at: Moment {
        if dated >= (@last_event else dated) {
          @permission.pause_dated(dated).covers(at)
            == @history.any(entry => entry.at == dated and meaning.asks_for_pause(entry, at))
        }
      }
    }
}

spec fn Mandate.follows_amendments(self, past: [Entry]) -> Bool {
  opaque
  @follows_limit(past)
    and @follows_withdrawals(past)
    and @follows_confirmations(past)
    and @follows_past_limits(past)
}

spec fn Mandate.follows_limit(self, past: [Entry]) -> Bool {
  limit = meaning.limit(@signed_limit, past)
  Permission { version, earlier_versions, unconfirmed_raise, is_cut_settled, .. } = @permission
  version.limit == limit.in_force
    and unconfirmed_raise == limit.unconfirmed_raise
    and limit.is_going_back == (unconfirmed_raise is some(raise) and version.amendment == raise.id)
    and (if limit.is_going_back { is_cut_settled })
    and if version.amendment is some(id) and not is_cut_settled {
      earlier_versions.last() is some(before)
        and limit.way_back == Amendment { id, limit: before.limit }
    } else {
      limit.way_back is none
    }
}

// No id is used twice, so an amendment that has been withdrawn can never be withdrawn again.
spec fn Mandate.follows_withdrawals(self, past: [Entry]) -> Bool {
  (if @permission.version.amendment is some(id) { @amendment_ids.has(id) })
    and (if @permission.unconfirmed_raise is some(raise) { @amendment_ids.has(raise.id) })
    and every id: Text {
      if meaning.has_withdrawal(past, id) {
        @amendment_ids.has(id) and not @permission.can_withdraw(id)
      }
    }
}

// Nor can one that has been confirmed ever be waiting for a confirmation again.
spec fn Mandate.follows_confirmations(self, past: [Entry]) -> Bool {
  every id: Text {
    if meaning.has_confirmation(past, id) {
      @amendment_ids.has(id) and not @permission.can_confirm(id)
    }
  }
}

spec fn Mandate.follows_past_limits(self, past: [Entry]) -> Bool {
  (@permission.earlier_versions.is_empty()
      or (past.last() is some(last) and @permission.version.since <= last.at))
    and every end: Moment {
      @permission.version_before(end).limit == meaning.limit_before(@signed_limit, past, end)
    }
}

spec fn Mandate.follows_strays(self) -> Bool {
  opaque
  every cycle: Cycle { @stray_total(cycle) == @taken_by_strays(cycle) }
}

spec fn Mandate.follows_failures(self) -> Bool {
  (every id: Text { @awaited_notice(id) == meaning.awaited_notice(@history, id) })
    and every bill: Text { @bills.failures_by(bill) == meaning.failures(@history, bill) }
}

spec fn Mandate.follows_account(self) -> Bool {
  @account.has_final_decline == meaning.has_final_decline(@rules, @history) and every id: Text {
    @account.attempts.has(id) == meaning.is_on_account(@history, id)
  }
}

// Leaves out whether it's extended, since a history doesn't say which attempts were lawful.
pub spec fn Mandate.notice(self, id: Text) -> Notice? {
  Notice { ..try @ledger(try @notice_cycles.get(id)).notices.get(id), is_extended: false }
}

spec fn Mandate.awaited_notice(self, id: Text) -> Text? {
  made = try @attempt(id)
  if made.outcome is :unknown { made.charge.notice } else { none }
}

pub spec fn Mandate.attempt(self, id: Text) -> Attempt? {
  verdict = try @verdicts.get(id)
  @ledger(verdict.cycle).attempts.get(id)
}

spec fn Mandate.is_flagged(self, id: Text) -> Bool {
  @verdicts.get(id) is some(verdict) and not verdict.refusals.is_empty()
}

// Adds up the unlawful attempts that were made during this cycle, and belong to another.
pub spec fn Mandate.taken_by_strays(self, cycle: Cycle) -> Int {
  @verdicts.keys().sum(id => @stray_amount(id, cycle))
}

spec fn Mandate.stray_amount(self, id: Text, cycle: Cycle) -> Int {
  made = @attempt(id) else return 0
  is_stray = @is_flagged(id) and @verdicts.get(id)?.cycle != cycle
  if is_stray and @schedule.cycle_at(made.charge.at) == cycle { made.exposure() } else { 0 }
}

const empty_ledger = Ledger()

pub fn Mandate.new(rules: Rules, terms: Terms) -> Mandate {
  claim result.is_under(rules, terms)
  claim result.history.is_empty() and result.follows_history() and not result.has_missed_event

  schedule = terms.schedule
  starts = schedule.start_of_day(schedule.first_day)
  expires = terms.expires.map(day => schedule.start_of_day(day))
  permission = Permission(terms.limit, starts, expires)
  Mandate { rules, schedule, permission, signed_limit: proof_only(terms.limit) }
}

// True if the mandate has these rules and this schedule, and its term starts and ends at local
// midnight on the signed dates.
pub spec fn Mandate.is_under(self, rules: Rules, terms: Terms) -> Bool {
  identical(@rules, rules)
    and identical(@schedule, terms.schedule)
    and @signed_limit == terms.limit
    and @schedule.day_begins_at(@schedule.first_day, @permission.starts)
    and match terms.expires {
      some(day) => @permission.expires is some(end) and @schedule.day_begins_at(day, end)
      none => @permission.expires is none
    }
}

// `index` is the entry's position in the history as it was given.
pub data BadEntry { index: Size, problem: Problem }

// Records a whole history in order of time. Entries with the same time keep their order.
pub fn replay(rules: Rules, terms: Terms, entries: [Entry]) -> Mandate fails BadEntry {
  claim if succeeds { result.is_under(rules, terms) and result.follows_history() }

  // No entry is left out, repeated or moved.
  claim if succeeds { result.history == entries.sorted_by(entry => entry.at) }
  claim if succeeds { not result.has_missed_event }

  claim if succeeds and entries.any(entry => entry.event is :revoke) {
    result.permission.is_revoked
  }

  // Without a confirmation, no run of amendments gets above the limit that was signed.
  claim if succeeds and not entries.any(entry => entry.event is :confirm_amendment(_)) {
    result.permission.version.limit <= terms.limit
  }

  var mandate = Mandate(rules, terms)
  order = order_of(entries)
  for done, index in order {
    // Each entry so far has been recorded, and nothing else has.
    invariant mandate.history == order[..done].map(earlier => entries[earlier])

    mandate.record(entries[index]) catch problem { fail BadEntry { index, problem } }
  }

  mandate
}

// Returns the entries' positions, in the order in which they're recorded.
fn order_of(entries: [Entry]) -> List<Int> {
  claim every index in result { 0 <= index < entries.size }
  claim result.map(index => entries[index]) == entries.sorted_by(entry => entry.at)

  var order = List.filled_by(entries.size, index => index)
  order.sort_by(index => entries[index].at)

  // Sorting the positions gives a stable order of the entries, and there's only one such order.
  spec ordered = order.map(index => entries[index])
  prove every j in 0..order.size {
    every i in 0..j { order[i] < order[j] or ordered[i].at < ordered[j].at }
  }

  proof keeps_ties_by_indexes(ordered, entries, order, (a, b) => a.at < b.at)
  proof stable_sorts_agree(
    ordered,
    entries.sorted_by(entry => entry.at),
    entries,
    (a, b) => a.at < b.at,
  )
  order
}

// Decides whether the charge may be made. It can't be dated before the last event, since the answer
// would then overlook a revocation or an attempt that's already known.
pub fn Mandate.decide(self, charge: Charge) -> Verdict fails Problem {
  claim succeeds == @can_decide(charge)
  claim if @has_missed_event { fails :needs_replay }
  claim if succeeds { result.is_approved() == @allows(charge) }
  claim if succeeds { result.cycle == @cycle_of(charge) }
  claim if succeeds and @permission.is_revoked { not result.is_approved() }

  // An approval names a notice that supports the charge, and whose bill no attempt may have paid.
  claim if succeeds and result.is_approved() {
    book = @ledger(result.cycle)
    result.notice is some(id)
      and book.notices.get(id) is some(notice)
      and notice.supports(@rules, charge, @is_late(charge))
      and not @is_charged(id)
  }

  claim if succeeds and charge.notice is not none { result.notice == charge.notice }

  @check_charge(charge)
  @assess(charge)
}

// True if the charge gets an answer, whether that's an approval or a refusal.
pub spec fn Mandate.can_decide(self, charge: Charge) -> Bool {
  not @has_missed_event
    and charge.at >= (@last_event else charge.at)
    and @is_well_named(charge.notice)
}

// True if a charge names a notice that has been sent, or names none and doesn't have to.
pub spec fn Mandate.is_well_named(self, named: Text?) -> Bool {
  @has_sent(named) and (named is not none or @rules.retry_window is none)
}

// With a retry window a charge belongs to its notice's cycle, and otherwise to its own time's.
pub spec fn Mandate.cycle_of(self, charge: Charge) -> Cycle {
  if @rules.retry_window is not none and charge.notice is some(id) {
    @notice_cycles.get(id) else 0
  } else {
    @schedule.cycle_at(charge.at)
  }
}

// True if the charge is made after the cycle that it belongs to.
pub spec fn Mandate.is_late(self, charge: Charge) -> Bool {
  @cycle_of(charge) < @schedule.cycle_at(charge.at)
}

// True if no notice is named, or one that has been sent.
pub spec fn Mandate.has_sent(self, named: Text?) -> Bool {
  if named is some(id) { @notice_cycles.has(id) }
}

// True if an attempt on this notice's bill, in any cycle, has succeeded or has no result.
pub spec fn Mandate.is_charged(self, notice: Text) -> Bool {
  any _, book in @ledgers {
    any _, attempt in book.attempts {
      attempt.held_notice() is some(held) and @bills.bill_of(held) == @bills.bill_of(notice)
    }
  }
}

pub proof fn only_a_charged_bill_is_used(mandate: Mandate, notice: Text) {
  claim mandate.bills.is_used(notice) == mandate.is_charged(notice)
}

// What the customer is promised with a retry window, in the history's own terms.
pub proof fn retries_do_no_harm(mandate: Mandate, charge: Charge, id: Text, window: Duration) {
  require mandate.follows_history() and mandate.allows(charge)
  require mandate.rules.retry_window == window and charge.notice == id

  spec past = mandate.history
  spec failures = meaning.failures(past, meaning.bill(past, id))

  // No retry of my bill comes sooner, more often or later than the rules allow.
  claim failures.size <= mandate.rules.retry_waits.size
  claim every index in 0..failures.size {
    failures.count(failure => failure.at + mandate.rules.retry_waits[index] <= charge.at) > index
  }

  claim every failure in failures { charge.at < failure.at + window }

  // Its own cycle stays within what I permit now, and what I permitted when that cycle ended,
  // counting what was taken unlawfully during it.
  claim meaning.notice(past, id) is some(notice) and {
    cycle = mandate.schedule.cycle_at(notice.due)
    own = mandate.ledger(cycle).attempts.values().sum(each => each.exposure())
    total = own + mandate.taken_by_strays(cycle) + charge.amount
    total <= meaning.limit(mandate.signed_limit, past).in_force
      and if mandate.schedule.end_of(cycle) is some(end) {
        total <= meaning.limit_before(mandate.signed_limit, past, end)
      }
  }

  claim not meaning.has_final_decline(mandate.rules, past)
}

fn Mandate.check_charge(self, charge: Charge) fails Problem {
  if @has_missed_event { fail :needs_replay }
  @check_order(charge.at)
  @check_named(charge.notice)
}

fn Mandate.check_named(self, notice: Text?) fails Problem {
  if notice is none and @rules.retry_window is not none { fail :unnamed_notice }
  if notice is some(id) and not @notice_cycles.has(id) { fail :unknown_id }
}

// Decides, and records the charge as an attempt if it's approved, so that the next one counts it.
pub fn Mandate.authorize(edit self, id: Str, charge: Charge) -> Verdict fails Problem {
  claim succeeds == ((old self).can_decide(charge) and not (old @verdicts).has(id))
  claim if old @has_missed_event { fails :needs_replay } else { not @has_missed_event }
  claim if succeeds { result.is_approved() == (old self).allows(charge) }
  claim if fails or not result.is_approved() { identical(self, old self) }
  claim if succeeds and result.is_approved() {
    attempts = @ledger(@cycle_of(charge)).attempts
    attempts.get(id) is some(attempt)
      and attempt.exposure() == charge.amount
      and attempt.held_notice() is not none
      and attempts.values().sum(each => each.exposure()) <= old @permission.version.limit
      and attempts.values().sum(each => each.exposure()) <= (old self).limit_for(@cycle_of(charge))
  }

  // An approval adds just that charge to the history.
  claim if succeeds and result.is_approved() {
    made = Event.attempt(Collection { id, amount: charge.amount, notice: charge.notice })
    @history == old @history + [Entry { at: charge.at, event: made }]
  }

  // This comes first, so that a repeated id doesn't hide it.
  if @has_missed_event { fail :needs_replay }

  // A caller who repeats a request mustn't take a refusal to mean that the first one wasn't made.
  if @verdicts.has(id) { fail :duplicate_id }
  verdict = @decide(charge)
  if verdict.is_approved() {
    collection = Collection { id, amount: charge.amount, notice: charge.notice }
    @record(Entry { at: charge.at, event: :attempt(collection) })

    // The ledger's own claim turns this into the sum of its attempts.
    spec book = @ledger(@cycle_of(charge))
    prove book.committed == book.attempts.values().sum(each => each.exposure())
  }

  verdict
}

// Returns the first time, from the charge's own on, at which it would be approved if nothing else
// happened. Unless it names its notice, that may be under any cycle's. Returns none if waiting
// won't help.
pub fn Mandate.earliest_retry(self, charge: Charge) -> Moment? fails Problem {
  claim succeeds == @can_decide(charge)
  claim if @has_missed_event { fails :needs_replay }
  claim if succeeds and result is some(at) { at >= charge.at and @allows(charge.made_at(at)) }
  claim every at: Moment {
    if succeeds and at >= charge.at and @allows(charge.made_at(at)) {
      result is some(earliest) and earliest <= at
    }
  }

  @check_charge(charge)

  from = charge.made_at(max(charge.at, @permission.ready_at()))
  var first: Moment? = none
  for cycle, _ in @ledgers {
    invariant every at: Moment {
      if at >= from.at
          and @allows(from.made_at(at))
          and not _rest.has(@cycle_of(from.made_at(at))) {
        first is some(earliest) and earliest <= at
      }
    }

    if @earliest_in(cycle, from) is some(at) { first = min(at, first else at) }
  }

  first
}

fn Mandate.earliest_in(self, cycle: Cycle, charge: Charge) -> Moment? {
  require charge.at >= @permission.ready_at()
  require if charge.notice is some(id) { @notice_cycles.has(id) }
  claim if result is some(at) { at >= charge.at and @allows(charge.made_at(at)) }
  claim every at: Moment {
    if at >= charge.at and @cycle_of(charge.made_at(at)) == cycle and @allows(charge.made_at(at)) {
      result is some(earliest) and earliest <= at
    }
  }

  from = max(charge.at, @wait_ends(cycle, charge) else charge.at)
  first = try @ledger(cycle).first_notice_time(@rules, @bills, charge.made_at(from))

  // By then the cycle may be over. If so, it's over at every later time too.
  prove every at: Moment {
    if first <= at { @schedule.cycle_at(first) <= @schedule.cycle_at(at) }
  } by {
    if first <= at { schedule.cycles_only_advance(@schedule, first, at) }
  }

  prove every _, notice in @ledger(cycle).notices {
    if notice.due <= first { cycle <= @schedule.cycle_at(first) }
  } by {
    if notice.due <= first { schedule.cycles_only_advance(@schedule, notice.due, first) }
  }

  if @assess(charge.made_at(first)).is_approved() { first } else { none }
}

fn Mandate.ledger(self, cycle: Cycle) -> read Ledger {
  claim if @ledgers.get(cycle) is some(book) {
    identical(result, book)
  } else {
    result.notices.is_empty() and result.attempts.is_empty()
  }

  @ledgers.get(cycle) else empty_ledger
}

fn Mandate.stray_total(self, cycle: Cycle) -> StrayTotal { @strays.get(cycle) else 0 }

// Adds the next event. An attempt is recorded even if it broke the rules, since it may have taken
// money. If the entry is rejected, the mandate decides no more charges, and has to be replayed.
pub fn Mandate.record(edit self, entry: Entry) fails Problem {
  claim succeeds == (old self).accepts(entry)
  claim @has_missed_event == (fails or old @has_missed_event)
  claim if fails {
    identical(self, Mandate { ..old self, has_missed_event: true })
  }

  claim if succeeds { @history == old @history + [entry] }
  claim if succeeds and entry.event is :revoke { @permission.is_revoked }

  // The limit only rises when the customer confirms the raise that's waiting, and just to its
  // limit.
  claim if @permission.version.limit > old @permission.version.limit {
    entry.event is :confirm_amendment(confirmed)
      and old @permission.unconfirmed_raise is some(raise)
      and raise.id == confirmed.id
      and raise.limit == @permission.version.limit
  }

  // A confirmation that has been given before is consent to nothing, whatever came between.
  claim if entry.event is :confirm_amendment(it) and (old self).follows_history() {
    if meaning.has_confirmation(old @history, it.id) { identical(@permission, old @permission) }
  }

  // A withdrawal touches only the permission, and not even that if it has been sent before.
  claim if succeeds and entry.event is :withdraw_amendment(it) {
    identical(self, Mandate {
      ..old self,
      permission: @permission,
      last_event: entry.at,
      history: @history,
    })
      and if (old self).follows_history() and meaning.has_withdrawal(old @history, it.id) {
        identical(@permission, old @permission)
      }
  }

  // An attempt is flagged just if it would have been refused, and nothing changes that later.
  claim if succeeds and entry.event is :attempt(attempt) {
    charge = Charge { amount: attempt.amount, at: entry.at, notice: attempt.notice }
    @verdicts.get(attempt.id) is some(verdict)
      and verdict == (old self).assess(charge)
      and verdict.is_approved() == (old self).allows(charge)
      and (charge.notice is none or verdict.notice == charge.notice)
      and @ledger(verdict.cycle).attempts.get(attempt.id)
        == Attempt { charge, notice: verdict.notice }
  }

  // An attempt only takes a bill that's already charged if it names it, and then it's flagged.
  claim if succeeds and entry.event is :attempt(attempt) {
    if @verdicts.get(attempt.id)?.notice is some(id) and (old self).is_charged(id) {
      attempt.notice == id and @is_flagged(attempt.id)
    }
  }

  claim every id, verdict in old @verdicts { @verdicts.get(id) == verdict }

  // A correction joins the bill of the notice that it replaces, and no notice ever leaves its bill.
  claim if succeeds and entry.event is :notice(sent) and sent.replaces is some(earlier) {
    @bills.bill_of(sent.id) == @bills.bill_of(earlier)
  }

  claim every id, _ in old @notice_cycles { @bills.bill_of(id) == (old @bills).bill_of(id) }

  // A notice stays in the cycle in which it was due, even once it's withdrawn.
  claim every id, cycle in old @notice_cycles { @notice_cycles.get(id) == cycle }

  // An attempt is counted in its cycle at once, and only a failure takes anything off a cycle.
  claim if succeeds and entry.event is :attempt(attempt) {
    cycle = @cycle_of(Charge { amount: attempt.amount, at: entry.at, notice: attempt.notice })
    @ledger(cycle).committed == (old self).ledger(cycle).committed + attempt.amount
  }

  claim every cycle: Cycle {
    entry.event is :failed(_) or @ledger(cycle).committed >= (old self).ledger(cycle).committed
  }

  // An attempt keeps its amount and its notice until that very attempt is reported to have failed.
  claim every cycle: Cycle {
    every id, before in (old self).ledger(cycle).attempts {
      (entry.event is :failed(decline) and decline.id == id)
        or (@ledger(cycle).attempts.get(id) is some(after)
          and after.exposure() == before.exposure()
          and after.held_notice() == before.held_notice())
    }
  }

  prove every id: Text {
    if @is_charged(id) { @bills.is_used(id) }
  }

  @apply(entry) catch problem {
    @has_missed_event = true
    fail problem
  }
}

// Changes nothing if it fails.
fn Mandate.apply(edit self, entry: Entry) fails Problem {
  claim if succeeds and (old self).follows_history() { @follows_history() }

  // `record` claims this too, and it's quicker to prove here.
  claim every cycle: Cycle {
    every id, before in (old self).ledger(cycle).attempts {
      (entry.event is :failed(decline) and decline.id == id)
        or (@ledger(cycle).attempts.get(id) is some(after)
          and after.exposure() == before.exposure()
          and after.held_notice() == before.held_notice())
    }
  }

  at = entry.at
  @check_order(at)
  match entry.event {
    :amend(amendment) => @amend(amendment, at)
    :confirm_amendment(amendment) => @confirm_amendment(amendment.id, at)
    :withdraw_amendment(amendment) => @withdraw_amendment(amendment.id, at)
    :pause(pause) => @pause(pause.until, at)
    :resume => @permission.resume(at)
    :revoke => @permission.revoke()
    :notice(announcement) => @announce(announcement, at)
    :confirm_notice(notice) => @confirm_notice(notice.id)
    :withdraw_notice(notice) => @withdraw_notice(notice.id)
    :attempt(attempt) => {
      @add_attempt(attempt.id, Charge { amount: attempt.amount, at, notice: attempt.notice })
    }
    :succeeded(attempt) => @succeed(attempt.id)
    :failed(decline) => @decline(decline, at)
    :account_updated(update) => @update_account(update.id)
  }

  @last_event = at
  @history = proof_only(@history + [entry])

  // These parts of `follows_history` are quicker to prove one at a time.
  spec followed = (old self).follows_history()
  prove every id: Text {
    if followed { @update_ids.has(id) == meaning.has_update(@history, id) }
  }

  prove every id: Text {
    if followed { @bills.replaced.has(id) == meaning.is_replaced(@history, id) }
  }

  prove every id: Text {
    if followed { @bills.bill_of(id) == meaning.bill(@history, id) }
  }

  prove every id: Text {
    if followed { @notice(id) == meaning.notice(@history, id) }
  }

  prove if followed and entry.event is :attempt(it) {
    @attempt(it.id) == meaning.attempt(@history, it.id, @verdicts.get(it.id)?.notice)
  }

  prove every id: Text {
    if followed and entry.event is :attempt(it) and it.id != id {
      @attempt(id) == (old self).attempt(id) and @verdicts.get(id) == (old @verdicts).get(id)
    }
  }

  prove every id: Text {
    if followed {
      @attempt(id) == meaning.attempt(@history, id, @verdicts.get(id)?.notice)
    }
  }

  prove if followed { @follows_pauses() } by { pauses_follow(old self, self, entry) }
  prove if not is_about_limit(entry.event) { @limit_keeps_up(old self, entry) } by {
    other_events_leave_the_limit(old self, self, entry)
  }

  prove if followed { @follows_amendments(@history) }

  spec has_window = followed and @rules.retry_window is not none
  prove every id: Text {
    if has_window {
      @account.attempts.has(id) == meaning.is_on_account(@history, id)
    }
  }

  prove if has_window {
    @account.has_final_decline == meaning.has_final_decline(@rules, @history)
  }

  prove every id: Text {
    if has_window { @awaited_notice(id) == meaning.awaited_notice(@history, id) }
  }

  prove every bill: Text {
    if has_window { @bills.failures_by(bill) == meaning.failures(@history, bill) }
  }

  spec changed = match entry.event {
    :attempt(it) => it.id
    :succeeded(it) => it.id
    :failed(it) => it.id
    else => ""
  }

  prove if followed { @follows_strays() } by { strays_add_up(old self, self, changed) }
}

// True if the limit, which followed the history before this entry, now follows the entry too.
spec fn Mandate.limit_keeps_up(self, before: Mandate, entry: Entry) -> Bool {
  if before.follows_amendments(before.history)
      and entry.at >= (before.history.last()?.at else entry.at) {
    @follows_amendments(before.history + [entry])
  }
}

spec fn is_about_limit(event: Event) -> Bool {
  event is :amend(_) | :confirm_amendment(_) | :withdraw_amendment(_)
}

proof fn other_events_leave_the_limit(before: Mandate, after: Mandate, entry: Entry) {
  require not is_about_limit(entry.event), after.signed_limit == before.signed_limit
  require identical(after.amendment_ids, before.amendment_ids)
  require after.permission.version == before.permission.version
  require identical(after.permission.earlier_versions, before.permission.earlier_versions)
  require after.permission.unconfirmed_raise == before.permission.unconfirmed_raise
  require after.permission.is_cut_settled == before.permission.is_cut_settled
  claim after.limit_keeps_up(before, entry)
}

proof fn pauses_follow(before: Mandate, after: Mandate, entry: Entry) {
  require before.follows_pauses(), after.history == before.history + [entry]
  require after.last_event == entry.at, entry.at >= (before.last_event else entry.at)
  require every at: Moment {
    after.permission.pause.covers(at)
      == if entry.event is :resume {
        before.permission.pause_dated(entry.at).covers(at)
      } else {
        before.permission.pause.covers(at) or meaning.asks_for_pause(entry, at)
      }
  }

  require every dated: Moment {
    every at: Moment {
      if dated >= entry.at {
        after.permission.pause_dated(dated).covers(at)
          == (before.permission.pause_dated(dated).covers(at)
            or (dated == entry.at and meaning.asks_for_pause(entry, at)))
      }
    }
  }

  claim after.follows_pauses()
}

// The totals stay right if only one attempt has changed, and they've changed with it.
proof fn strays_add_up(before: Mandate, after: Mandate, id: Text) {
  require before.follows_strays()
  require after.counts_stray(before, id)
    or (identical(after.strays, before.strays)
      and after.verdicts.get(id) == before.verdicts.get(id)
      and after.attempt(id) == before.attempt(id))
  require identical(after.schedule, before.schedule)
  require after.verdicts.keys() == before.verdicts.keys()
    or after.verdicts.keys() == before.verdicts.keys() + [id]
  require every other: Text { other == id or after.attempt(other) == before.attempt(other) }
  require every other: Text {
    other == id or after.verdicts.get(other) == before.verdicts.get(other)
  }

  claim after.follows_strays()

  prove every cycle: Cycle { after.stray_total(cycle) == after.taken_by_strays(cycle) } by {
    ids = before.verdicts.keys()
    if ids.find(id) is some(at) {
      sum_differs_at(
        ids,
        at,
        it => after.stray_amount(it, cycle),
        it => before.stray_amount(it, cycle),
      )
    } else {
      sum_same(ids, it => after.stray_amount(it, cycle), it => before.stray_amount(it, cycle))
    }
  }
}

// True if this could be the next entry, whether or not it's lawful.
pub spec fn Mandate.accepts(self, entry: Entry) -> Bool {
  entry.at >= (@last_event else entry.at) and match entry.event {
    :amend(it) => not @amendment_ids.has(it.id)
    :confirm_amendment(it) | :withdraw_amendment(it) => @amendment_ids.has(it.id)
    :pause(it) => if it.until is some(end) { end > entry.at } else { true }
    :resume | :revoke | :account_updated(_) => true
    :notice(it) => {
      not @notice_cycles.has(it.id)
        and @has_sent(it.replaces)
        and not (it.replaces is some(earlier) and @bills.replaced.has(earlier))
    }
    :confirm_notice(it) | :withdraw_notice(it) => @notice_cycles.has(it.id)
    :attempt(it) => {
      cycle = @cycle_of(Charge { amount: it.amount, at: entry.at, notice: it.notice })
      total = @ledger(cycle).committed + it.amount
      not @verdicts.has(it.id) and @is_well_named(it.notice) and total <= Int.max_value()
    }
    :succeeded(it) => @attempt(it.id) is some(made) and made.outcome is not :failed(_)
    :failed(it) => {
      @attempt(it.id) is some(made)
        and (made.outcome is :unknown or (made.outcome is :failed(known) and known.code == it.code))
    }
  }
}

fn Mandate.check_order(self, at: Moment) fails Problem {
  if @last_event is some(last) and at < last { fail :out_of_order }
}

fn Mandate.amend(edit self, amendment: Amendment, at: Moment) fails Problem {
  claim if succeeds {
    @limit_keeps_up(old self, Entry { at, event: :amend(amendment) })
  }

  if @amendment_ids.has(amendment.id) { fail :duplicate_id }
  @amendment_ids.add(amendment.id)
  @permission.amend(amendment, at)
}

fn Mandate.confirm_amendment(edit self, id: Str, at: Moment) fails Problem {
  spec event = Event.confirm_amendment(Reference { id })
  claim if succeeds { @limit_keeps_up(old self, Entry { at, event }) }

  if not @amendment_ids.has(id) { fail :unknown_id }
  @permission.confirm_amendment(id, at)
}

fn Mandate.withdraw_amendment(edit self, id: Str, at: Moment) fails Problem {
  spec event = Event.withdraw_amendment(Reference { id })
  claim if succeeds { @limit_keeps_up(old self, Entry { at, event }) }

  if not @amendment_ids.has(id) { fail :unknown_id }
  @permission.withdraw_amendment(id, at)
}

fn Mandate.pause(edit self, until: Moment?, at: Moment) fails Problem {
  end = until else return @permission.add_pause(:until_resumed, at)

  // Otherwise a mistyped date would leave the customer with no pause, and nobody would know.
  if end <= at { fail :empty_pause }
  @permission.add_pause(:until(end), at)
}

// Without an id, a copy can't be told from new details.
fn Mandate.update_account(edit self, id: Text?) {
  if id is some(known) {
    if @update_ids.has(known) { return }
    @update_ids.add(known)
  }

  @account = Account()
}

// A notice belongs to the cycle in which it's due, which may be later than the one it's sent in.
fn Mandate.announce(edit self, announcement: Announcement, sent: Moment) fails Problem {
  claim if succeeds {
    @notice(announcement.id) == Notice { amount: announcement.amount, sent, due: announcement.due }
  }

  claim if succeeds and announcement.replaces is some(earlier) { @notice(earlier) is none }
  claim every other: Text {
    @attempt(other) == (old self).attempt(other)
      and (other == announcement.id
        or other == announcement.replaces
        or @notice(other) == (old self).notice(other))
  }

  Announcement { id, amount, due, replaces } = announcement
  if @notice_cycles.has(id) { fail :duplicate_id }
  if replaces is some(earlier) {
    if @bills.replaced.has(earlier) { fail :already_replaced }
    @withdraw_notice(earlier)
    @bills.correct(earlier, id)
  }

  cycle = @schedule.cycle_at(due)
  @notice_cycles[id] = cycle
  @ledgers.get_or_insert(cycle, Ledger()).add_notice(id, Notice { amount, sent, due })
}

fn Mandate.confirm_notice(edit self, id: Str) fails Problem {
  claim @notice(id) == (old self).notice(id).map(sent => Notice { ..sent, is_confirmed: true })
  claim @keeps_all_but_notice(old self, id)

  @ledgers[@cycle_of_notice(id)].confirm_notice(id)
}

fn Mandate.withdraw_notice(edit self, id: Str) fails Problem {
  claim @notice(id) is none
  claim @keeps_all_but_notice(old self, id)

  @ledgers[@cycle_of_notice(id)].withdraw_notice(id)
}

fn Mandate.cycle_of_notice(self, id: Str) -> Cycle fails Problem {
  @notice_cycles.get(id) else fail :unknown_id
}

fn Mandate.add_attempt(edit self, id: Str, charge: Charge) fails Problem {
  claim if succeeds {
    not (old @verdicts).has(id) and @attempt(id) == Attempt { charge, notice: @verdicts[id].notice }
  }

  claim if succeeds and @verdicts[id].notice is some(notice) and (old @bills).is_used(notice) {
    charge.notice == notice and @is_flagged(id)
  }

  claim every cycle: Cycle {
    added = if succeeds and cycle == @cycle_of(charge) { charge.amount } else { 0 }
    @ledger(cycle).committed == (old self).ledger(cycle).committed + added
  }

  claim @keeps_all_but_attempt(old self, id)
  claim @counts_stray(old self, id)
  claim every other: Text {
    other == id or @verdicts.get(other) == (old @verdicts).get(other)
  }

  claim if succeeds { @verdicts.keys() == (old @verdicts).keys() + [id] }
  claim if succeeds and charge.notice is not none { @verdicts[id].notice == charge.notice }

  if @verdicts.has(id) { fail :duplicate_id }
  @check_named(charge.notice)
  verdict = @assess(charge)
  if charge.amount > Int.max_value() - @ledger(verdict.cycle).committed { fail :total_too_large }
  if @stray_cycle(charge, verdict) is some(cycle) {
    @strays[cycle] = @stray_total(cycle) + charge.amount
  }

  @ledgers.get_or_insert(verdict.cycle, Ledger()).add_attempt(id, charge, verdict.notice)
  if verdict.notice is some(notice) { @bills.hold(notice, id) }
  if @rules.retry_window is not none { @account.add_attempt(id) }
  @verdicts[id] = verdict
}

// Returns the cycle in which the attempt was made, if it's a stray.
fn Mandate.stray_cycle(self, charge: Charge, verdict: Verdict) -> Cycle? {
  if verdict.is_approved() or @rules.retry_window is none { return none }
  made_in = @schedule.cycle_at(charge.at)
  if made_in == verdict.cycle { none } else { made_in }
}

// A result goes to its attempt's cycle, however late it comes.
fn Mandate.cycle_of_attempt(self, id: Str) -> Cycle fails Problem {
  verdict = @verdicts.get(id) else fail :unknown_id
  verdict.cycle
}

fn Mandate.succeed(edit self, id: Str) fails Problem {
  claim if succeeds {
    @attempt(id) == meaning.settled((old self).attempt(id), :succeeded)
  }

  claim @keeps_all_but_attempt(old self, id)
  claim @counts_stray(old self, id)

  edit ledger = @ledgers[@cycle_of_attempt(id)]
  match ledger.attempts[id].outcome {
    :unknown => ledger.succeed(id)
    :succeeded => {}  // Banks may send a result more than once.
    :failed(_) => fail :conflicting_result
  }
}

fn Mandate.decline(edit self, decline: Decline, at: Moment) fails Problem {
  spec outcome = Outcome.failed(Failure { at, code: decline.code })

  claim if succeeds {
    @attempt(decline.id) == meaning.settled((old self).attempt(decline.id), outcome)
  }

  claim @keeps_all_but_attempt(old self, decline.id)
  claim @counts_stray(old self, decline.id)

  // Only an attempt's first result adds to its bill's failures.
  claim every bill: Text {
    if succeeds and @rules.retry_window is not none {
      before = (old @bills).failures_by(bill)
      is_added =
        (old self).awaited_notice(decline.id) is some(id) and (old @bills).bill_of(id) == bill
      @bills.failures_by(bill)
        == if is_added { before + [Failure { at, code: decline.code }] } else { before }
    }
  }

  edit ledger = @ledgers[@cycle_of_attempt(decline.id)]
  match ledger.attempts[decline.id].outcome {
    :unknown => {
      failure = Failure { at, code: decline.code }
      ledger.decline(decline.id, failure)
      if ledger.attempts[decline.id].notice is some(notice) {
        @bills.release(notice, decline.id)
        if @rules.retry_window is not none {
          @bills.add_failure(notice, failure)
          if @verdicts[decline.id].is_approved() { ledger.extend_notice(notice) }
        }
      }

      charge = ledger.attempts[decline.id].charge
      if @stray_cycle(charge, @verdicts[decline.id]) is some(cycle) {
        @strays[cycle] -= charge.amount
      }
    }
    :failed(known) if known.code == decline.code => {}
    :failed(_) | :succeeded => fail :conflicting_result
  }

  if @rules.is_final(decline.code) { @account.decline_finally(decline.id) }
}

spec fn Mandate.keeps_all_but_notice(self, before: Mandate, id: Text) -> Bool {
  every other: Text {
    @attempt(other) == before.attempt(other)
      and (other == id or @notice(other) == before.notice(other))
  }
}

spec fn Mandate.keeps_all_but_attempt(self, before: Mandate, id: Text) -> Bool {
  every other: Text {
    @notice(other) == before.notice(other)
      and (other == id or @attempt(other) == before.attempt(other))
  }
}

// True if each cycle's total of strays has changed by just what this attempt adds to it.
spec fn Mandate.counts_stray(self, before: Mandate, id: Text) -> Bool {
  opaque
  every cycle: Cycle {
    @stray_total(cycle) - before.stray_total(cycle)
      == @stray_amount(id, cycle) - before.stray_amount(id, cycle)
  }
}

fn Mandate.assess(self, charge: Charge) -> Verdict {
  require if charge.notice is some(id) { @notice_cycles.has(id) }
  claim result.is_approved() == @allows(charge)
  claim result.cycle == @cycle_of(charge)
  claim if charge.notice is not none {
    result.notice == charge.notice
  } else if result.notice is some(id) {
    @notice_cycles.get(id) == result.cycle and not @bills.is_used(id)
  }

  claim if result.is_approved() {
    result.notice is some(id)
      and @ledger(result.cycle).notices.get(id) is some(notice)
      and notice.supports(@rules, charge, @is_late(charge))
      and not @bills.is_used(id)
  }

  made_in = @schedule.cycle_at(charge.at)
  notice_cycle = if charge.notice is some(id) { @notice_cycles[id] } else { made_in }
  cycle = if @rules.retry_window is none { made_in } else { notice_cycle }
  version = @version_for(cycle)

  // A notice of a later cycle isn't due yet.
  prove every _, notice in @ledger(notice_cycle).notices {
    if notice.due <= charge.at { notice_cycle <= made_in }
  } by {
    if notice.due <= charge.at {
      schedule.cycles_only_advance(@schedule, notice.due, charge.at)
    }
  }

  support =
    @ledger(notice_cycle).support(@rules, @bills, charge, is_cycle_over: notice_cycle < made_in)
  var refusals = @permission.refusals(charge.at)
  taken = @stray_total(cycle) + @ledger(cycle).committed
  if taken + charge.amount > version.limit { refusals.push(:over_limit) }
  refusals.extend(support.refusals)
  if @retry_refusal(cycle, charge) is some(refusal) { refusals.push(refusal) }
  Verdict { cycle, version: version.number, notice: support.notice, refusals }
}

// Returns the version that gives the cycle its limit. Only with a retry window can a charge belong
// to a cycle that's over. A raise since then gives it no room, and a cut still applies.
fn Mandate.version_for(self, cycle: Cycle) -> read Version {
  claim result.limit == @limit_for(cycle)

  current = @permission.version
  if @rules.retry_window is none { return current }
  last = @permission.version_before(@schedule.end_of(cycle) else return current)
  if last.limit < current.limit { last } else { current }
}

pub spec fn Mandate.limit_for(self, cycle: Cycle) -> Int {
  if @rules.retry_window is not none and @schedule.end_of(cycle) is some(end) {
    min(@permission.version_before(end).limit, @permission.version.limit)
  } else {
    @permission.version.limit
  }
}

fn Mandate.retry_refusal(self, cycle: Cycle, charge: Charge) -> Refusal? {
  if @rules.retry_window is not none and charge.notice is some(id) {
    if @account.has_final_decline { return :final_decline }
    retries.refusal(@rules, @bills.failures_of(id), charge.at)
  } else {
    retries.refusal(@rules, @ledger(cycle).failures(), charge.at)
  }
}

fn Mandate.wait_ends(self, cycle: Cycle, charge: Charge) -> Moment? {
  if @rules.retry_window is not none and charge.notice is some(id) {
    retries.wait_ends(@rules, @bills.failures_of(id))
  } else {
    retries.wait_ends(@rules, @ledger(cycle).failures())
  }
}

pub spec fn Mandate.may_try(self, cycle: Cycle, charge: Charge) -> Bool {
  if @rules.retry_window is not none and charge.notice is some(id) {
    not @account.has_final_decline and retries.may_try(@rules, @bills.failures_of(id), charge.at)
  } else {
    retries.may_try(@rules, @ledger(cycle).failures(), charge.at)
  }
}

pub spec fn Mandate.allows(self, charge: Charge) -> Bool {
  cycle = @cycle_of(charge)
  book = @ledger(cycle)
  @permission.is_active(charge.at)
    and book.committed + @stray_total(cycle) + charge.amount <= @limit_for(cycle)
    and book.has_notice(@rules, @bills, charge, @is_late(charge))
    and @may_try(cycle, charge)
}
