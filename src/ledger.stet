// The notices and attempts of one billing cycle.
import ./charge { Amount, Charge, Refusal }
import ./company { Rules }
import ./notice { Notice }
import ./retries { Failure }

pub type Total = Int where it >= 0
pub type Outcome = unknown | succeeded | failed(Failure)
pub data Attempt { charge: Charge, notice: Text?, outcome: Outcome = :unknown }

pub type Ledger {
  pub readonly notices: Map<Text, Notice> = Map(),
  pub readonly attempts: Map<Text, Attempt> = Map(),
  // The notices that are taken by an attempt which hasn't failed.
  pub readonly used_notices: Set<Text> = Set(),
  // What has been collected, plus what may have been.
  pub readonly committed: Total = 0,
}
  claim @committed == @attempts.values().sum(attempt => attempt.exposure())
  claim every _, attempt in @attempts {
    if attempt.held_notice() is some(notice) { @used_notices.has(notice) }
  }

  // A notice is only held back for an attempt that may have taken money.
  claim every notice in @used_notices {
    any _, attempt in @attempts { attempt.held_notice() == notice }
  }

  // No two attempts that may have taken money share a notice.
  claim every id, attempt in @attempts {
    every other_id, other in @attempts {
      id == other_id
        or attempt.held_notice() is none
        or attempt.held_notice() != other.held_notice()
    }
  }

// The most that this attempt may have taken from the customer.
pub spec fn Attempt.exposure(self) -> Int {
  if @outcome is :failed(_) { 0 } else { @charge.amount }
}

pub spec fn Attempt.held_notice(self) -> Text? {
  if @outcome is :failed(_) { none } else { @notice }
}

pub fn Ledger.new() -> Ledger { Ledger {} }

pub fn Ledger.add_notice(edit self, id: Str, notice: Notice) { @notices[id] = notice }

pub fn Ledger.withdraw_notice(edit self, id: Str) { _ = @notices.swap_remove(id) }

// Does nothing if the notice has been withdrawn.
pub fn Ledger.confirm_notice(edit self, id: Str) {
  if edit @notices.get(id) is some(notice) { notice.is_confirmed = true }
}

pub fn Ledger.add_attempt(edit self, id: Str, charge: Charge, notice: Text?) {
  require not @attempts.has(id)
  require if notice is some(taken) { not @used_notices.has(taken) }

  @attempts[id] = Attempt { charge, notice }
  @committed += charge.amount
  if notice is some(taken) { @used_notices.add(taken) }
}

pub fn Ledger.succeed(edit self, id: Str) {
  require @attempts.get(id) is some(attempt) and attempt.outcome is :unknown

  @attempts[id].outcome = :succeeded
}

// Frees the attempt's amount and its notice, for a retry.
pub fn Ledger.decline(edit self, id: Str, failure: Failure) {
  require @attempts.get(id) is some(attempt) and attempt.outcome is :unknown

  edit attempt = @attempts[id]
  attempt.outcome = :failed(failure)
  @committed -= attempt.charge.amount
  if attempt.notice is some(notice) { _ = @used_notices.swap_remove(notice) }
}

pub fn Ledger.failures(self) -> List<Failure> {
  claim result.size == @attempts.values().count(attempt => attempt.outcome is :failed(_))
  claim every _, attempt in @attempts {
    if attempt.outcome is :failed(failure) { result.has(failure) }
  }

  claim every failure in result {
    any _, attempt in @attempts { attempt.outcome == :failed(failure) }
  }

  // Two failures may be alike, and each of them takes a wait.
  claim every failure: Failure {
    result.count(listed => listed == failure)
      == @attempts.values().count(attempt => attempt.outcome == :failed(failure))
  }

  @attempts.filter_map((_, attempt) => if attempt.outcome is :failed(failure) {
    failure
  } else {
    none
  })
}

// Finds the unused notice that supports the charge, or else the one that comes closest. Preferring
// the nearest amount keeps a small bill from using up a large bill's notice.
pub fn Ledger.best_notice(self, rules: Rules, charge: Charge) -> Text? {
  claim if result is some(id) { @notices.has(id) and not @used_notices.has(id) }
  claim (result is some(id) and @notices[id].supports(rules, charge)) == @has_notice(rules, charge)

  unused = @notices.entry_list().filter(entry => not @used_notices.has(entry.key))
  best = try unused.min_by(
    entry => (
      entry.value.refusals(rules, charge).size,
      (entry.value.amount - charge.amount).abs(),
      entry.value.due,
      entry.key[..],
    )
  )
  best.key
}

pub spec fn Ledger.has_notice(self, rules: Rules, charge: Charge) -> Bool {
  any id, notice in @notices { not @used_notices.has(id) and notice.supports(rules, charge) }
}

pub data Assessment { notice: Text?, refusals: List<Refusal> }

// Checks the charge against the cycle's limit, its notices and its failures.
pub fn Ledger.assess(self, rules: Rules, limit: Amount, charge: Charge) -> Assessment {
  claim result.refusals.is_empty() == @allows(rules, limit, charge)
  claim if result.notice is some(id) { not @used_notices.has(id) }
  claim if result.refusals.is_empty() {
    result.notice is some(id)
      and @notices.get(id) is some(notice)
      and notice.supports(rules, charge)
  }

  var refusals = List<Refusal>()
  if charge.amount > limit - @committed { refusals.push(:over_limit) }

  notice = @best_notice(rules, charge)
  if notice is some(id) {
    refusals.append(@notices[id].refusals(rules, charge))
  } else {
    refusals.push(if @notices.is_empty() { :no_notice } else { :notice_used })
  }

  if retries.refusal(rules, @failures(), charge.at) is some(refusal) { refusals.push(refusal) }
  Assessment { notice, refusals }
}

pub spec fn Ledger.allows(self, rules: Rules, limit: Amount, charge: Charge) -> Bool {
  @committed + charge.amount <= limit
    and @has_notice(rules, charge)
    and retries.may_try(rules, @failures(), charge.at)
}

// Returns the first time, from the charge's own on, at which this ledger would allow its amount.
pub fn Ledger.earliest(self, rules: Rules, limit: Amount, charge: Charge) -> Moment? {
  claim if result is some(at) {
    at >= charge.at and @allows(rules, limit, charge.made_at(at))
  }

  claim every at: Moment {
    if at >= charge.at and @allows(rules, limit, charge.made_at(at)) {
      result is some(earliest) and earliest <= at
    }
  }

  from = max(charge.at, retries.wait_ends(rules, @failures()) else charge.at)
  first = try @first_notice_time(rules, charge.made_at(from))
  if @assess(rules, limit, charge.made_at(first)).refusals.is_empty() { first } else { none }
}

fn Ledger.first_notice_time(self, rules: Rules, charge: Charge) -> Moment? {
  claim if result is some(at) { at >= charge.at and @has_notice(rules, charge.made_at(at)) }
  claim every at: Moment {
    if at >= charge.at and @has_notice(rules, charge.made_at(at)) {
      result is some(earliest) and earliest <= at
    }
  }

  var first: Moment? = none
  for id, notice in @notices {
    at = max(charge.at, notice.ready_at(rules))
    if not @used_notices.has(id) and notice.refusals(rules, charge.made_at(at)).is_empty() {
      first = min(at, first else at)
    }
  }

  first
}
