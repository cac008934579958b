// A charge, and the reasons that one may be refused.

// Money is counted in the currency's smallest unit, such as cents.
pub type Amount = Int where it >= 1

// `notice` is the id of the notice that the charge is for. Without it, one is chosen.
pub data Charge { amount: Amount, at: Moment, notice: Text? = none }

pub fn Charge.made_at(self, at: Moment) -> Charge { Charge { ..self, at } }

// A charge that names a notice can rest on no other.
pub fn Charge.may_take(self, notice: Str) -> Bool { @notice is none or @notice == notice }

pub type Refusal =
  | revoked
  | not_started
  | expired
  | paused
  | over_limit  // the cycle would collect more than its limit
  | no_notice
  | notice_used        // each bill that it could be for has a charge that succeeded, or may yet
  | notice_not_due     // it's before the time that the notice announced
  | notice_too_recent  // the notice period hasn't passed
  | notice_lapsed
  | above_notice  // the notice announced a smaller amount
  | needs_confirmation
  | retry_too_soon
  | retry_window_closed
  | retries_exhausted
  | final_decline  // the bank gave a code after which the company allows no retry
