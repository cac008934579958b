// The things that can happen to a mandate, and the ways in which a history can be impossible.
import json { Json }
import ./charge { Amount }
import ./permission { Amendment }

pub data Entry { at: Moment, event: Event }

pub type Event =
  | amend(Amendment)
  | confirm_amendment(Reference)
  | withdraw_amendment(Reference)
  | pause(PauseRequest)
  | resume
  | revoke
  | notice(Announcement)
  | confirm_notice(Reference)
  | withdraw_notice(Reference)
  | attempt(Collection)
  | succeeded(Reference)
  | failed(Decline)
  | account_updated(AccountUpdate)

pub Event is Json { tag = :member("type") }

// The id of an earlier amendment, notice or attempt.
pub data Reference { id: Text }

pub data PauseRequest { until: Moment? = none }
pub data Announcement { id: Text, amount: Amount, due: Moment, replaces: Text? = none }
pub data Collection { id: Text, amount: Amount, notice: Text? = none }
pub data Decline { id: Text, code: Text? = none }
pub data AccountUpdate { id: Text? = none }

pub table Problem    | message: LogLine {
  out_of_order       | "the history already has a later event"
  duplicate_id       | "an earlier event of this kind has the same id"
  unknown_id         | "no earlier event of the right kind has this id"
  unnamed_notice     | "with a retry_window, each attempt and charge has to name its notice"
  conflicting_result | "the attempt already has a different result"
  already_replaced   | "the notice that this one replaces has already been replaced"
  empty_pause        | "a pause has to end after it starts"
  total_too_large    | "the cycle's attempts add up to more than 64 bits can hold"
  needs_replay       | "the mandate has missed an event, so replay its history"
}
