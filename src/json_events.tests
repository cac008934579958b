// Short ways to write the events in a mandate's file. Each time is in 2027, in UTC, and is either a
// day such as "02-01", which means 09:00, or exact, as in "02-01T04:59:59".

pub fn timestamp(time: Str) -> Text {
  if time.contains("T") { "2027-{time}Z" } else { "2027-{time}T09:00:00Z" }
}

fn optional_field(name: Str, value: Str?) -> Text {
  if value is some(text) { ", \"{name}\": \"{text}\"" } else { "" }
}

pub fn event(time: Str, kind: Str, id: Str? = none, fields: Str = "") -> Text {
  "\{\"at\": \"{timestamp(time)}\", \"type\": \"{kind}\"{optional_field("id", id)}{fields}}"
}

pub fn amend(time: Str, id: Str, limit: Int) -> Text {
  event(time, "amend", id, ", \"limit\": {limit}")
}

pub fn confirm(time: Str, id: Str) -> Text { event(time, "confirm_amendment", id) }
pub fn withdraw(time: Str, id: Str) -> Text { event(time, "withdraw_amendment", id) }

pub fn pause(time: Str, until: Str? = none) -> Text {
  end = until else return event(time, "pause")
  event(time, "pause", fields: optional_field("until", timestamp(end)))
}

pub fn notice(time: Str, id: Str, amount: Int, due: Str, replaces: Str? = none) -> Text {
  fields = ", \"amount\": {amount}, \"due\": \"{timestamp(due)}\""
  event(time, "notice", id, fields + optional_field("replaces", replaces))
}

pub fn attempt(time: Str, id: Str, amount: Int, named: Str? = none) -> Text {
  event(time, "attempt", id, ", \"amount\": {amount}" + optional_field("notice", named))
}

pub fn failed(time: Str, id: Str, code: Str? = none) -> Text {
  event(time, "failed", id, optional_field("code", code))
}
