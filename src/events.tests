// Short ways to write a history's events.
import ./charge { Amount }
import ./helpers { moment }
import ./history {
  AccountUpdate, Announcement, Collection, Decline, Event, PauseRequest, Reference,
}
import ./permission { Amendment }

// Reads a time in 2027 such as "02-01 09:00", in UTC.
pub fn on(time: Str) -> Moment { moment("2027-{time}:00Z") }

pub fn amend(id: Str, limit: Amount) -> Event { :amend(Amendment { id, limit }) }
pub fn confirm_amendment(id: Str) -> Event { :confirm_amendment(Reference { id }) }
pub fn withdraw_amendment(id: Str) -> Event { :withdraw_amendment(Reference { id }) }
pub fn pause(until: Moment?) -> Event { :pause(PauseRequest { until }) }

pub fn notice(id: Str, amount: Amount, due: Moment, replaces: Text? = none) -> Event {
  :notice(Announcement { id, amount, due, replaces })
}

pub fn confirm_notice(id: Str) -> Event { :confirm_notice(Reference { id }) }
pub fn withdraw_notice(id: Str) -> Event { :withdraw_notice(Reference { id }) }

pub fn attempt(id: Str, amount: Amount, named: Text? = none) -> Event {
  :attempt(Collection { id, amount, notice: named })
}

pub fn succeeded(id: Str) -> Event { :succeeded(Reference { id }) }
pub fn failed(id: Str, code: Text? = none) -> Event { :failed(Decline { id, code }) }
pub fn account_updated(id: Text? = none) -> Event { :account_updated(AccountUpdate { id }) }
