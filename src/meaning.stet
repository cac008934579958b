// What a history says, for claims to compare a mandate with. Each history here is in the order in
// which it's recorded. None of this is built, and it mustn't call the code that it judges.
import ./charge { Amount, Charge }
import ./company { Rules }
import ./history { AccountUpdate, Entry }
import ./ledger { Attempt, Outcome }
import ./notice { Notice }
import ./permission { Amendment }
import ./retries { Failure }

pub spec fn is_revoked(history: [Entry]) -> Bool { history.any(entry => entry.event is :revoke) }

pub spec fn has_amendment(history: [Entry], id: Text) -> Bool {
  history.any(entry => entry.event is :amend(it) and it.id == id)
}

pub spec fn has_confirmation(history: [Entry], id: Text) -> Bool {
  history.any(entry => entry.event is :confirm_amendment(it) and it.id == id)
}

pub spec fn has_withdrawal(history: [Entry], id: Text) -> Bool {
  history.any(entry => entry.event is :withdraw_amendment(it) and it.id == id)
}

// A notice keeps its id after it's withdrawn.
pub spec fn has_notice(history: [Entry], id: Text) -> Bool {
  history.any(entry => entry.event is :notice(it) and it.id == id)
}

pub spec fn has_attempt(history: [Entry], id: Text) -> Bool {
  history.any(entry => entry.event is :attempt(it) and it.id == id)
}

pub spec fn is_replaced(history: [Entry], id: Text) -> Bool {
  history.any(entry => entry.event is :notice(it) and it.replaces == id)
}

// Follows a notice's corrections back to the first notice of its bill.
pub spec fn bill(history: [Entry], id: Text) -> Text {
  last = history.last() else return id
  before = history[..history.size - 1]
  if last.event is :notice(it) and it.id == id and it.replaces is some(earlier) {
    bill(before, earlier)
  } else {
    bill(before, id)
  }
}

// Each pause lasts until its own end, or until I resume at a later time, in whatever order they're
// listed. `at` is no earlier than the last entry.
pub spec fn is_paused(history: [Entry], at: Moment) -> Bool {
  history.any(entry => asks_for_pause(entry, at) and not is_resumed_after(history, entry.at))
}

// True if the entry is a pause whose own end, if any, is after this time.
pub spec fn asks_for_pause(entry: Entry, at: Moment) -> Bool {
  entry.event is :pause(it) and if it.until is some(end) { at < end } else { true }
}

spec fn is_resumed_after(history: [Entry], since: Moment) -> Bool {
  history.any(entry => entry.event is :resume and entry.at > since)
}

pub spec data Limit {
  in_force: Amount,
  unconfirmed_raise: Amendment? = none,
  // The id of the amendment that gave this limit, with the limit before it. That's gone once
  // it's withdrawn, or if it's a cut, confirmed.
  way_back: Amendment? = none,
  // True if the raise that's waiting is the way back from a cut.
  is_going_back: Bool = false,
}

pub spec fn limit(signed: Amount, history: [Entry]) -> Limit {
  last = history.last() else return Limit { in_force: signed }
  before = limit(signed, history[..history.size - 1])
  match last.event {
    :amend(raise) if raise.limit > before.in_force => {
      Limit { ..before, unconfirmed_raise: raise, is_going_back: false }
    }
    :amend(cut) => amended(before, cut)
    :confirm_amendment(it) => confirmed(before, it.id)
    :withdraw_amendment(it) => withdrawn(before, it.id)
    else => before
  }
}

spec fn amended(before: Limit, amendment: Amendment) -> Limit {
  Limit { in_force: amendment.limit, way_back: Amendment { ..amendment, limit: before.in_force } }
}

spec fn confirmed(before: Limit, id: Text) -> Limit {
  if before.unconfirmed_raise is some(raise) and raise.id == id {
    if before.is_going_back { Limit { in_force: raise.limit } } else { amended(before, raise) }
  } else if before.way_back is some(back) and back.id == id and back.limit > before.in_force {
    Limit { ..before, way_back: none }
  } else {
    before
  }
}

spec fn withdrawn(before: Limit, id: Text) -> Limit {
  if before.way_back is some(back) and back.id == id {
    if back.limit <= before.in_force { return Limit { in_force: back.limit } }
    Limit { in_force: before.in_force, unconfirmed_raise: back, is_going_back: true }
  } else if before.unconfirmed_raise?.id == id and not before.is_going_back {
    Limit { ..before, unconfirmed_raise: none }
  } else {
    before
  }
}

// The limit that was in force just before this time.
pub spec fn limit_before(signed: Amount, history: [Entry], end: Moment) -> Int {
  last = history.last() else return signed
  if last.at < end { return limit(signed, history).in_force }
  limit_before(signed, history[..history.size - 1], end)
}

// If I set a limit and confirm nothing afterward, no later event gets above it.
pub proof fn a_limit_holds(signed: Amount, earlier: [Entry], set: Entry, later: [Entry]) {
  require not later.any(entry => entry.event is :confirm_amendment(_))
  claim if set.event is :amend(amendment) {
    limit(signed, earlier + [set] + later).in_force <= amendment.limit
  }

  if later.size > 0 { a_limit_holds(signed, earlier, set, later[..later.size - 1]) }
}

// Returns none if the notice was never sent, or has been withdrawn or replaced.
pub spec fn notice(history: [Entry], id: Text) -> Notice? {
  last = try history.last()
  before = notice(history[..history.size - 1], id)
  match last.event {
    :notice(it) if it.id == id => Notice { amount: it.amount, sent: last.at, due: it.due }
    :notice(it) if it.replaces == id => none
    :confirm_notice(it) if it.id == id => Notice { ..try before, is_confirmed: true }
    :withdraw_notice(it) if it.id == id => none
    else => before
  }
}

// Returns none if the attempt was never made. `taken` is the notice that it took if it named none,
// which a history doesn't say.
pub spec fn attempt(history: [Entry], id: Text, taken: Text?) -> Attempt? {
  last = try history.last()
  before = attempt(history[..history.size - 1], id, taken)
  match last.event {
    :attempt(it) if it.id == id => {
      charge = Charge { amount: it.amount, at: last.at, notice: it.notice }
      Attempt { charge, notice: it.notice else taken }
    }
    :succeeded(it) if it.id == id => settled(before, :succeeded)
    :failed(it) if it.id == id => settled(before, :failed(Failure { at: last.at, code: it.code }))
    else => before
  }
}

// Only an attempt's first result counts.
pub spec fn settled(made: Attempt?, outcome: Outcome) -> Attempt? {
  before = try made
  if before.outcome is :unknown { Attempt { ..before, outcome } } else { before }
}

// The first failure of each attempt that named a notice of this bill, lawful or not.
pub spec fn failures(history: [Entry], bill_id: Text) -> [Failure] {
  last = history.last() else return []
  before = history[..history.size - 1]
  if last.event is :failed(it)
      and awaited_notice(before, it.id) is some(id)
      and bill(before, id) == bill_id {
    failures(before, bill_id) + [Failure { at: last.at, code: it.code }]
  } else {
    failures(before, bill_id)
  }
}

// Returns the notice that the attempt named, until it has a result.
pub spec fn awaited_notice(history: [Entry], id: Text) -> Text? {
  last = try history.last()
  match last.event {
    :attempt(it) if it.id == id => it.notice
    :succeeded(it) if it.id == id => none
    :failed(it) if it.id == id => none
    else => awaited_notice(history[..history.size - 1], id)
  }
}

pub spec fn has_update(history: [Entry], id: Text) -> Bool {
  history.any(entry => entry.event is :account_updated(it) and it.id == id)
}

// True if this update only repeats one that's in the history.
spec fn is_copy(history: [Entry], update: AccountUpdate) -> Bool {
  update.id is some(id) and has_update(history, id)
}

// True if the attempt was made, and I haven't given new details since.
pub spec fn is_on_account(history: [Entry], id: Text) -> Bool {
  last = history.last() else return false
  before = history[..history.size - 1]
  match last.event {
    :account_updated(it) if not is_copy(before, it) => false
    :attempt(it) if it.id == id => true
    else => is_on_account(before, id)
  }
}

// True if an attempt on the current account has had one of the company's final declines.
pub spec fn has_final_decline(rules: Rules, history: [Entry]) -> Bool {
  last = history.last() else return false
  before = history[..history.size - 1]
  match last.event {
    :account_updated(it) if not is_copy(before, it) => false
    :failed(it)
      if is_on_account(before, it.id)
        and it.code is some(code)
        and rules.final_declines.has(code) => true
    else => has_final_decline(rules, before)
  }
}

// A final decline on my current account stands, whatever follows, until I give new details.
pub proof fn a_final_decline_holds(
  rules: Rules,
  earlier: [Entry],
  declined: Entry,
  later: [Entry],
) {
  require every entry in later {
    if entry.event is :account_updated(it) { is_copy(earlier, it) }
  }

  claim if declined.event is :failed(it)
      and it.code is some(code)
      and rules.final_declines.has(code) {
    if is_on_account(earlier, it.id) { has_final_decline(rules, earlier + [declined] + later) }
  }

  if later.size > 0 {
    a_final_decline_holds(rules, earlier, declined, later[..later.size - 1])
  }
}
