// What the customer has agreed to: a limit for each cycle, and the times at which it may be used.
import ./charge { Amount, Refusal }

// Version 1 is the mandate as it was signed. Each amendment that takes effect makes another, and so
// does going back on one. That version has `withdraws` in place of `amendment`.
pub data Version {
  number: Int,
  limit: Amount,
  since: Moment,
  amendment: Text?,
  withdraws: Text? = none,
}

pub data Amendment { id: Text, limit: Amount }

// A new limit that the merchant has asked for. Going back has the id of the amendment that's
// withdrawn, and the limit from before it.
pub type Change = amending(Amendment) | going_back(Amendment)

// The state of the amendment that gave the current version. A raise only gets here once it's
// confirmed, and until then it's `waiting`. An amendment that's in neither place is over, and
// confirming or withdrawing it does nothing.
pub type Standing =
  | no_amendment             // this version was signed, or was made by going back
  | in_force(Amount)         // it isn't a cut, so a withdrawal goes back to this limit at once
  | unconfirmed_cut(Amount)  // a withdrawal asks the customer to go back to this limit
  | confirmed_cut            // the customer agreed to it, so it can't be withdrawn
  | withdrawn_cut            // it applies until going back is confirmed, or another version follows

pub type Pause = not_paused | until(Moment) | until_resumed

pub fn Pause.covers(self, at: Moment) -> Bool {
  match self {
    :not_paused => false
    :until(end) => at < end
    :until_resumed => true
  }
}

fn longer(first: Pause, second: Pause) -> Pause {
  match (first, second) {
    (:until_resumed, _) | (_, :until_resumed) => :until_resumed
    (:until(first_end), :until(second_end)) => :until(max(first_end, second_end))
    (:not_paused, _) => second
    (_, :not_paused) => first
  }
}

pub type Permission {
  pub readonly starts: Moment,
  pub readonly expires: Moment?,
  pub readonly version: Version,
  pub readonly earlier_versions: List<Version> = [],
  pub readonly standing: Standing = :no_amendment,
  // A higher limit, which applies once the customer confirms it.
  pub readonly waiting: Change? = none,
  pub readonly pause: Pause = :not_paused,
  // When the customer last paused, and the longest pause that they asked for at that instant.
  last_paused: (Moment, Pause)? = none,
  pub readonly is_revoked: Bool = false,
}
  claim if @unconfirmed_raise() is some(raise) { raise.limit > @version.limit }
  claim if @waiting is some(:going_back(back)) {
    @version.amendment == back.id and @standing is :withdrawn_cut
  }

  // The way back leads to the limit of the version before.
  claim (@standing is :no_amendment) == (@version.amendment is none)
  claim match @standing {
    :in_force(before) => @earlier_versions.last()?.limit == before and before <= @version.limit
    :unconfirmed_cut(before) =>
      @earlier_versions.last()?.limit == before and before > @version.limit
    :no_amendment | :confirmed_cut | :withdrawn_cut => true
  }

  claim every pub method except [confirm_amendment] { @version.limit <= old @version.limit }
  claim every method {
    if old @is_revoked { @is_revoked }
  }

pub fn Permission.new(limit: Amount, starts: Moment, expires: Moment?) -> Permission {
  version = Version { number: 1, limit, since: starts, amendment: none }
  Permission { starts, expires, version }
}

// Returns the higher limit that's waiting, with the id that would confirm it.
pub fn Permission.unconfirmed_raise(self) -> Amendment? {
  match try @waiting {
    :amending(raise) | :going_back(raise) => raise
  }
}

// Any amendment replaces a raise that's still waiting, so that a late confirmation of an old offer
// can't undo a newer choice.
pub fn Permission.amend(edit self, amendment: Amendment, at: Moment) {
  claim @version.limit == min(old @version.limit, amendment.limit)
  claim @unconfirmed_raise() == if amendment.limit > old @version.limit { amendment } else { none }

  if amendment.limit > @version.limit {
    @waiting = :amending(amendment)
  } else {
    @adopt(:amending(amendment), at)
  }
}

// Applies the change that's waiting, or agrees to the cut that's in force. Going back on that cut
// would wait for a confirmation under the same id, which a copy of this one could pass for.
pub fn Permission.confirm_amendment(edit self, id: Str, at: Moment) {
  claim if (old self).unconfirmed_raise() is some(raise) and raise.id == id {
    @version.limit == raise.limit and @unconfirmed_raise() is none
  } else {
    identical(self, Permission { ..old self, standing: @standing })
  }

  claim if not (old self).can_confirm(id) { identical(self, old self) }
  claim not @can_confirm(id)

  if @waiting is some(change) and @unconfirmed_raise()?.id == id {
    @adopt(change, at)
  } else if @version.amendment == id and @standing is :unconfirmed_cut(_) {
    @standing = :confirmed_cut
  }
}

pub spec fn Permission.can_confirm(self, id: Text) -> Bool {
  @unconfirmed_raise()?.id == id or (@version.amendment == id and @standing is :unconfirmed_cut(_))
}

// Goes back on the amendment that gave the current version, or drops the raise that's waiting.
pub fn Permission.withdraw_amendment(edit self, id: Str, at: Moment) {
  claim if not (old self).can_withdraw(id) { identical(self, old self) }
  claim not @can_withdraw(id)

  if @version.amendment == id {
    match @standing {
      :in_force(limit) => @adopt(:going_back(Amendment { id, limit }), at)
      :unconfirmed_cut(limit) => {
        @standing = :withdrawn_cut
        @waiting = :going_back(Amendment { id, limit })
      }
      :no_amendment | :confirmed_cut | :withdrawn_cut => {}
    }
  } else if @waiting is some(:amending(raise)) and raise.id == id {
    @waiting = none
  }
}

pub spec fn Permission.can_withdraw(self, id: Text) -> Bool {
  if @version.amendment == id {
    @standing is :in_force(_) | :unconfirmed_cut(_)
  } else {
    @unconfirmed_raise()?.id == id
  }
}

// Makes the next version, and drops whatever was waiting.
fn Permission.adopt(edit self, change: Change, since: Moment) {
  before = @version.limit
  @earlier_versions.push(@version)
  number = @earlier_versions.size + 1
  match change {
    :amending(Amendment { id, limit }) => {
      @version = Version { number, limit, since, amendment: id }
      @standing = if limit < before { :unconfirmed_cut(before) } else { :in_force(before) }
    }
    :going_back(Amendment { id, limit }) => {
      @version = Version { number, limit, since, amendment: none, withdraws: id }
      @standing = :no_amendment
    }
  }

  @waiting = none
}

// Returns the last version that took effect before this time, or else the one that was signed.
pub fn Permission.version_before(self, end: Moment) -> read Version {
  if @version.since < end or @earlier_versions.is_empty() { return @version }
  @earlier_versions.last_where(version => version.since < end) else @earlier_versions[0]
}

pub fn Permission.add_pause(edit self, pause: Pause, at: Moment) {
  @pause = longer(@pause, pause)
  @last_paused = (at, longer(@pause_dated(at), pause))
}

// Ends only earlier pauses, since one at the same instant may really have come afterward.
pub fn Permission.resume(edit self, at: Moment) { @pause = @pause_dated(at) }

// Returns the longest pause with this date, which can't be before that of the last pause.
pub fn Permission.pause_dated(self, at: Moment) -> Pause {
  if @last_paused is some((dated, pause)) and dated == at { pause } else { :not_paused }
}

pub fn Permission.revoke(edit self) { @is_revoked = true }

// Lists the reasons that nothing may be charged at this time.
pub fn Permission.refusals(self, at: Moment) -> List<Refusal> {
  claim result.is_empty() == @is_active(at)

  var refusals = List<Refusal>()
  if @is_revoked { refusals.push(:revoked) }
  if at < @starts { refusals.push(:not_started) }
  if @expires is some(end) and at >= end { refusals.push(:expired) }
  if @pause.covers(at) { refusals.push(:paused) }
  refusals
}

// The time at which the term has begun and any timed pause is over.
pub fn Permission.ready_at(self) -> Moment {
  if @pause is :until(end) { max(@starts, end) } else { @starts }
}

pub spec fn Permission.is_active(self, at: Moment) -> Bool {
  not @is_revoked
    and @starts <= at
    and (if @expires is some(end) { at < end } else { true })
    and (@pause is :not_paused or (@pause is :until(resumes) and resumes <= at))
}
