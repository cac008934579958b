// A slow, plain version of the rules in README.md. It works each answer out from the list of
// events, with its own calendar, and calls none of the library's functions.
import ./calendars { Calendar }
import ./charge { Amount, Refusal }
import ./company { Rules }
import ./history { Announcement, Entry, Event }
import ./mandate { Verdict }

pub data Model {
  rules: Rules,
  calendar: Calendar,
  signed_limit: Amount,
  entries: List<Entry> = [],
  // The notice that each attempt took.
  taken: Map<Text, Text> = Map(),
}

pub fn Model.record(edit self, entry: Entry) {
  if entry.event is :attempt(attempt) and @verdict(attempt.amount, entry.at).notice is some(id) {
    @taken[attempt.id] = id
  }

  @entries.push(entry)
}

pub fn Model.verdict(self, amount: Amount, at: Moment) -> Verdict {
  cycle = @cycle(at)
  (version, limit) = @version_and_limit()
  var refusals = List<Refusal>()
  if @has(event => event is :revoke) { refusals.push(:revoked) }
  if cycle == 0 { refusals.push(:not_started) }
  if at >= @calendar.expires() { refusals.push(:expired) }
  last_pause = @entries.last_where(entry => entry.event is :pause(_) | :resume)
  if last_pause is some(entry) and entry.event is :pause(pause) {
    if at < (pause.until else at + 1h) { refusals.push(:paused) }
  }

  var total: Int = amount, used = Set<Text>(), failures = List<Entry>()
  for entry in @entries {
    :attempt(attempt) = entry.event else continue
    if @cycle(entry.at) != cycle { continue }
    failure = @entries.first_where(other => other.event is :failed(it) and it.id == attempt.id)
    if failure is some(found) {
      failures.push(found)
    } else {
      total += attempt.amount
      if @taken.get(attempt.id) is some(id) { used.add(id) }
    }
  }

  if total > limit { refusals.push(:over_limit) }

  var notices = List<(Announcement, List<Refusal>)>(), has_notice = false
  for entry in @entries {
    :notice(notice) = entry.event else continue
    is_withdrawn = @has(event => event is :withdraw_notice(it) and it.id == notice.id)
    if is_withdrawn or @cycle(notice.due) != cycle { continue }
    has_notice = true
    if not used.has(notice.id) {
      notices.push((notice, @faults(notice, entry.at, amount, at)))
    }
  }

  notices.sort_by(((notice, _)) => notice.id[..])
  notices.sort_by(((notice, _)) => notice.due)
  notices.sort_by(((notice, _)) => max(notice.amount - amount, amount - notice.amount))
  notices.sort_by(((_, faults)) => faults.size)
  if notices.is_empty() {
    refusals.push(if has_notice { :notice_used } else { :no_notice })
  } else {
    refusals.extend(notices[0].1)
  }

  if @retry_fault(failures, at) is some(fault) { refusals.push(fault) }
  Verdict { cycle, version, notice: notices.first()?.0.id, refusals }
}

fn Model.cycle(self, at: Moment) -> Int { @calendar.cycles.count(((_, starts)) => starts <= at) }

fn Model.has(self, matches: fn(Event) -> Bool) -> Bool {
  @entries.any(entry => matches(entry.event))
}

// A raise counts if it's confirmed before the next amendment.
fn Model.version_and_limit(self) -> (Int, Int) {
  var version = 1, limit: Int = @signed_limit
  for index, entry in @entries {
    :amend(amendment) = entry.event else continue
    rest = @entries[index + 1..]
    until_next = rest[..rest.find_where(later => later.event is :amend(_)) else rest.size]
    is_confirmed =
      until_next.any(later => later.event is :confirm_amendment(it) and it.id == amendment.id)
    if is_confirmed or amendment.limit <= limit {
      version += 1
      limit = amendment.limit
    }
  }

  (version, limit)
}

fn Model.faults(
  self,
  notice: Announcement,
  sent: Moment,
  amount: Int,
  at: Moment,
) -> List<Refusal> {
  is_confirmed = @has(event => event is :confirm_notice(it) and it.id == notice.id)
  checks: List<(Bool, Refusal)> = [
    (at >= notice.due, :notice_not_due),
    (at - sent >= @rules.notice_period, :notice_too_recent),
    (at - notice.due < (@rules.notice_valid_for else 9999h), :notice_lapsed),
    (amount <= notice.amount, :above_notice),
    (amount <= (@rules.confirm_above else 9999) or is_confirmed, :needs_confirmation),
  ]
  checks.filter(check => not check.0).map(check => check.1)
}

fn Model.retry_fault(self, failures: [Entry], at: Moment) -> Refusal? {
  for failure in failures {
    if failure.event is :failed(it) and @rules.final_declines.has(it.code else "") {
      return :final_decline
    }
  }

  if failures.is_empty() { return none }
  wait = @rules.retry_waits.get(failures.size - 1) else return :retries_exhausted
  if failures.any(failure => at - failure.at < wait) { :retry_too_soon } else { none }
}
