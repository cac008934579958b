// What the customer has agreed to: a limit for each cycle, and the times at which it may be used.
import ./charge { Amount, Refusal }

// Version 1 is the mandate as it was signed. Each amendment that takes effect makes another, and so
// does going back on one. That version has `withdraws` in place of `amendment`.
pub data Version {
  number: Int,
  limit: Amount,
  since: Moment,
  amendment: Text?,
  withdraws: Text? = none,
}

pub data Amendment { id: Text, limit: Amount }
pub type Pause = not_paused | until(Moment) | until_resumed

pub fn Pause.covers(self, at: Moment) -> Bool {
  match self {
    :not_paused => false
    :until(end) => at < end
    :until_resumed => true
  }
}

fn longer(first: Pause, second: Pause) -> Pause {
  match (first, second) {
    (:until_resumed, _) | (_, :until_resumed) => :until_resumed
    (:until(first_end), :until(second_end)) => :until(max(first_end, second_end))
    (:not_paused, _) => second
    (_, :not_paused) => first
  }
}

pub type Permission {
  pub readonly starts: Moment,
  pub readonly expires: Moment?,
  pub readonly version: Version,
  pub readonly earlier_versions: List<Version> = [],
  pub readonly unconfirmed_raise: Amendment? = none,
  // True if the current version is a cut that has been confirmed or withdrawn, so that withdrawing
  // it does nothing more.
  pub readonly is_cut_settled: Bool = false,
  pub readonly pause: Pause = :not_paused,
  // When the customer last paused, and the longest pause that they asked for at that instant.
  last_paused: (Moment, Pause)? = none,
  pub readonly is_revoked: Bool = false,
}
  claim if @unconfirmed_raise is some(raise) { raise.limit > @version.limit }
  claim every pub method except [confirm_amendment] { @version.limit <= old @version.limit }
  claim every method {
    if old @is_revoked { @is_revoked }
  }

pub fn Permission.new(limit: Amount, starts: Moment, expires: Moment?) -> Permission {
  version = Version { number: 1, limit, since: starts, amendment: none }
  Permission { starts, expires, version }
}

// Any amendment replaces a raise that's still waiting, so that a late confirmation of an old offer
// can't undo a newer choice.
pub fn Permission.amend(edit self, amendment: Amendment, at: Moment) {
  claim @version.limit == min(old @version.limit, amendment.limit)
  claim @unconfirmed_raise == if amendment.limit > old @version.limit { amendment } else { none }

  if amendment.limit > @version.limit {
    @unconfirmed_raise = amendment
  } else {
    @adopt(amendment, at)
  }
}

// Applies the raise that's waiting, or settles the cut that's in force. Going back on that cut
// would wait for a confirmation under the same id, which a copy of this one could pass for.
pub fn Permission.confirm_amendment(edit self, id: Str, at: Moment) {
  claim if old @unconfirmed_raise is some(raise) and raise.id == id {
    @version.limit == raise.limit and @unconfirmed_raise is none
  } else {
    identical(self, Permission { ..old self, is_cut_settled: @is_cut_settled })
  }

  claim if not (old self).can_confirm(id) { identical(self, old self) }
  claim not @can_confirm(id)

  if @unconfirmed_raise is some(raise) and raise.id == id {
    @adopt(raise, at)
  } else if @version.amendment == id and @is_cut() {
    @is_cut_settled = true
  }
}

pub spec fn Permission.can_confirm(self, id: Text) -> Bool {
  @unconfirmed_raise?.id == id or (@version.amendment == id and @is_cut() and not @is_cut_settled)
}

// True if the current version lowered the limit.
fn Permission.is_cut(self) -> Bool {
  @earlier_versions.last() is some(before) and before.limit > @version.limit
}

// Drops the raise that's waiting, or goes back on the amendment that gave the current version.
// Going back is an amendment under the same id, so after a cut it waits for confirmation.
pub fn Permission.withdraw_amendment(edit self, id: Str, at: Moment) {
  claim if not (old self).can_withdraw(id) { identical(self, old self) }
  claim not @can_withdraw(id)

  if @version.amendment == id {
    if @is_cut_settled { return }
    before = @earlier_versions.last() else panic("an amendment's version follows another")
    @is_cut_settled = @is_cut()
    @amend(Amendment { id, limit: before.limit }, at)
  } else if @unconfirmed_raise is some(raise) and raise.id == id {
    @unconfirmed_raise = none
  }
}

pub spec fn Permission.can_withdraw(self, id: Text) -> Bool {
  if @version.amendment == id { not @is_cut_settled } else { @unconfirmed_raise?.id == id }
}

fn Permission.adopt(edit self, amendment: Amendment, at: Moment) {
  // The mandate rejects a repeated id, so only a withdrawal has that of the current version.
  is_withdrawal = @version.amendment == amendment.id
  @earlier_versions.push(@version)
  @version = Version {
    number: @earlier_versions.size + 1,
    limit: amendment.limit,
    since: at,
    amendment: if is_withdrawal { none } else { amendment.id },
    withdraws: if is_withdrawal { amendment.id } else { none },
  }

  @unconfirmed_raise = none
  @is_cut_settled = false
}

// Returns the last version that took effect before this time, or else the one that was signed.
pub fn Permission.version_before(self, end: Moment) -> read Version {
  if @version.since < end or @earlier_versions.is_empty() { return @version }
  @earlier_versions.last_where(version => version.since < end) else @earlier_versions[0]
}

pub fn Permission.add_pause(edit self, pause: Pause, at: Moment) {
  @pause = longer(@pause, pause)
  @last_paused = (at, longer(@pause_dated(at), pause))
}

// Ends only earlier pauses, since one at the same instant may really have come afterward.
pub fn Permission.resume(edit self, at: Moment) { @pause = @pause_dated(at) }

// Returns the longest pause with this date, which can't be before that of the last pause.
pub fn Permission.pause_dated(self, at: Moment) -> Pause {
  if @last_paused is some((dated, pause)) and dated == at { pause } else { :not_paused }
}

pub fn Permission.revoke(edit self) { @is_revoked = true }

// Lists the reasons that nothing may be charged at this time.
pub fn Permission.refusals(self, at: Moment) -> List<Refusal> {
  claim result.is_empty() == @is_active(at)

  var refusals = List<Refusal>()
  if @is_revoked { refusals.push(:revoked) }
  if at < @starts { refusals.push(:not_started) }
  if @expires is some(end) and at >= end { refusals.push(:expired) }
  if @pause.covers(at) { refusals.push(:paused) }
  refusals
}

// The time at which the term has begun and any timed pause is over.
pub fn Permission.ready_at(self) -> Moment {
  if @pause is :until(end) { max(@starts, end) } else { @starts }
}

pub spec fn Permission.is_active(self, at: Moment) -> Bool {
  not @is_revoked
    and @starts <= at
    and (if @expires is some(end) { at < end } else { true })
    and (@pause is :not_paused or (@pause is :until(resumes) and resumes <= at))
}
