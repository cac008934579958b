// A charge, and the reasons that one may be refused.

// Money is counted in the currency's smallest unit, such as cents.
pub type Amount = Int where it >= 1

pub data Charge { amount: Amount, at: Moment }

pub type Refusal = revoked | not_started | expired | paused
