// The notices and attempts of one billing cycle.
import ./bills { Bills }
import ./charge { Charge, Refusal }
import ./company { Rules }
import ./notice { Notice }
import ./retries { Failure }

pub type Total = Int where it >= 0
pub type Outcome = unknown | succeeded | failed(Failure)

// `notice` is the one that the charge named, or else the one that was chosen for it.
pub data Attempt { charge: Charge, notice: Text?, outcome: Outcome = :unknown }

pub type Ledger {
  pub readonly notices: Map<Text, Notice> = Map(),
  pub readonly attempts: Map<Text, Attempt> = Map(),
  // What has been collected, plus what may have been.
  pub readonly committed: Total = 0,
}
  claim @committed == @attempts.values().sum(attempt => attempt.exposure())

// The most that this attempt may have taken from the customer.
pub spec fn Attempt.exposure(self) -> Int {
  if @outcome is :failed(_) { 0 } else { @charge.amount }
}

pub spec fn Attempt.held_notice(self) -> Text? {
  if @outcome is :failed(_) { none } else { @notice }
}

pub fn Ledger.new() -> Ledger { Ledger {} }

pub fn Ledger.add_notice(edit self, id: Str, notice: Notice) { @notices[id] = notice }

pub fn Ledger.withdraw_notice(edit self, id: Str) { _ = @notices.swap_remove(id) }

// Does nothing if the notice has been withdrawn.
pub fn Ledger.confirm_notice(edit self, id: Str) {
  if edit @notices.get(id) is some(notice) { notice.is_confirmed = true }
}

// Does nothing if the notice has been withdrawn.
pub fn Ledger.extend_notice(edit self, id: Str) {
  if edit @notices.get(id) is some(notice) { notice.is_extended = true }
}

pub fn Ledger.add_attempt(edit self, id: Str, charge: Charge, notice: Text?) {
  require not @attempts.has(id)

  @attempts[id] = Attempt { charge, notice }
  @committed += charge.amount
}

pub fn Ledger.succeed(edit self, id: Str) {
  require @attempts.get(id) is some(attempt) and attempt.outcome is :unknown

  @attempts[id].outcome = :succeeded
}

// Frees the attempt's amount, for a retry.
pub fn Ledger.decline(edit self, id: Str, failure: Failure) {
  require @attempts.get(id) is some(attempt) and attempt.outcome is :unknown

  edit attempt = @attempts[id]
  attempt.outcome = :failed(failure)
  @committed -= attempt.charge.amount
}

pub fn Ledger.failures(self) -> List<Failure> {
  claim result.size == @attempts.values().count(attempt => attempt.outcome is :failed(_))
  claim every _, attempt in @attempts {
    if attempt.outcome is :failed(failure) { result.has(failure) }
  }

  claim every failure in result {
    any _, attempt in @attempts { attempt.outcome == :failed(failure) }
  }

  // Two failures may be alike, and each of them takes a wait.
  claim every failure: Failure {
    result.count(listed => listed == failure)
      == @attempts.values().count(attempt => attempt.outcome == :failed(failure))
  }

  @attempts.filter_map((_, attempt) => if attempt.outcome is :failed(failure) {
    failure
  } else {
    none
  })
}

// Finds the unused notice that supports the charge, or else the one that comes closest. Preferring
// the nearest amount keeps a small bill from using up a large bill's notice.
fn Ledger.best_notice(self, rules: Rules, bills: Bills, charge: Charge) -> Text? {
  require charge.notice is none
  claim if result is some(id) { @notices.has(id) and not bills.is_used(id) }
  claim (result is some(id) and @notices[id].supports(rules, charge, is_cycle_over: false))
    == @has_notice(rules, bills, charge, is_cycle_over: false)

  unused = @notices.filter_map((id, notice) => if bills.is_used(id) { none } else { (id, notice) })
  best = try unused.min_by(
    ((id, notice)) => (
      notice.refusals(rules, charge).size,
      (notice.amount - charge.amount).abs(),
      notice.due,
      id[..],
    )
  )
  best.0
}

pub spec fn Ledger.has_notice(
  self,
  rules: Rules,
  bills: Bills,
  charge: Charge,
  is_cycle_over: Bool,
) -> Bool {
  any id, notice in @notices {
    (charge.notice else id) == id
      and not bills.is_used(id)
      and notice.supports(rules, charge, is_cycle_over)
  }
}

// The notice that a charge rests on, and the ways in which it falls short.
pub data Support { notice: Text?, refusals: List<Refusal> }

// Checks the charge against the notice that it names, which has to be due in this cycle, or else
// against the best one here.
pub fn Ledger.support(
  self,
  rules: Rules,
  bills: Bills,
  charge: Charge,
  is_cycle_over: Bool,
) -> Support {
  require charge.notice is not none or not is_cycle_over
  claim result.refusals.is_empty() == @has_notice(rules, bills, charge, is_cycle_over)
  claim if charge.notice is not none {
    result.notice == charge.notice
  } else if result.notice is some(id) {
    @notices.has(id) and not bills.is_used(id)
  }

  claim if result.refusals.is_empty() {
    result.notice is some(id)
      and @notices.get(id) is some(notice)
      and notice.supports(rules, charge, is_cycle_over)
      and not bills.is_used(id)
  }

  id = (charge.notice else @best_notice(rules, bills, charge)) else return Support {
    notice: none,
    refusals: [if @notices.is_empty() { :no_notice } else { :notice_used }],
  }

  notice = @notices.get(id) else return Support { notice: id, refusals: [:no_notice] }
  if bills.is_used(id) { return Support { notice: id, refusals: [:notice_used] } }
  Support { notice: id, refusals: notice.refusals(rules, charge, is_cycle_over) }
}

// Returns the first time, from the charge's own on, at which a notice here would support it, if
// the cycle weren't over by then.
pub fn Ledger.first_notice_time(self, rules: Rules, bills: Bills, charge: Charge) -> Moment? {
  claim if result is some(at) {
    at >= charge.at and @has_notice(rules, bills, charge.made_at(at), is_cycle_over: false)
  }

  claim every at: Moment {
    if at >= charge.at and @has_notice(rules, bills, charge.made_at(at), is_cycle_over: false) {
      result is some(earliest) and earliest <= at
    }
  }

  var first: Moment? = none
  for id, notice in @notices {
    if not charge.may_take(id) or bills.is_used(id) { continue }
    at = max(charge.at, notice.ready_at(rules))
    if notice.refusals(rules, charge.made_at(at)).is_empty() { first = min(at, first else at) }
  }

  first
}
