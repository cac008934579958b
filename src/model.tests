// A slow, plain version of the rules in README.md. It works each answer out from the list of
// events, with its own calendar, and calls none of the library's functions.
import ./calendars { Calendar }
import ./charge { Amount, Refusal }
import ./company { Rules }
import ./helpers { day }
import ./history { Announcement, Entry, Event, Problem }
import ./mandate { Verdict }
import ./permission { Amendment, Version }
import ./report { AttemptLine, CycleTotal, Decision, Retry, Statement }

pub data Model {
  rules: Rules,
  calendar: Calendar,
  signed_limit: Amount,
  entries: List<Entry> = [],
  // How each attempt stood when it was made.
  verdicts: Map<Text, Verdict> = Map(),
}

pub fn Model.record(edit self, entry: Entry) {
  if entry.event is :attempt(made) {
    @verdicts[made.id] = @verdict(made.amount, entry.at, made.notice)
  }

  @entries.push(entry)
}

// Returns the reason, if any, that this can't be the next entry.
pub fn Model.problem(self, entry: Entry) -> Problem? {
  if @entries.any(earlier => earlier.at > entry.at) { return :out_of_order }
  match entry.event {
    :amend(it) if @has_amendment(it.id) => :duplicate_id
    :notice(it) if @has_notice(it.id) => :duplicate_id
    :attempt(it) if @verdicts.has(it.id) => :duplicate_id
    :attempt(it) if it.notice is none and @has_window() => :unnamed_notice
    :attempt(it) if it.notice is some(id) and not @has_notice(id) => :unknown_id
    :notice(it) if it.replaces is some(id) and not @has_notice(id) => :unknown_id
    :notice(it) if it.replaces is some(id) and @is_replaced(id) => :already_replaced
    :confirm_amendment(it) | :withdraw_amendment(it) if not @has_amendment(it.id) => :unknown_id
    :confirm_notice(it) | :withdraw_notice(it) if not @has_notice(it.id) => :unknown_id
    :succeeded(it) => @result_problem(it.id, entry.event)
    :failed(it) => @result_problem(it.id, entry.event)
    :pause(it) if it.until is some(end) and end <= entry.at => :empty_pause
    else => none
  }
}

fn Model.has_window(self) -> Bool { @rules.retry_window is not none }
fn Model.has_amendment(self, id: Str) -> Bool { @has(event => event is :amend(it) and it.id == id) }
fn Model.has_notice(self, id: Str) -> Bool { @has(event => event is :notice(it) and it.id == id) }

fn Model.result_problem(self, id: Str, outcome: Event) -> Problem? {
  if not @verdicts.has(id) { return :unknown_id }
  if @has(event => is_result_of(event, id) and event != outcome) { return :conflicting_result }
  none
}

pub fn is_result_of(event: Event, id: Str) -> Bool {
  (event is :succeeded(success) and success.id == id) or (event is :failed(it) and it.id == id)
}

pub fn Model.verdict(self, amount: Amount, at: Moment, named: Text?) -> Verdict {
  cycle = @cycle_of_charge(at, named)
  version = @version_for(cycle, at)
  var refusals = List<Refusal>()
  if @has(event => event is :revoke) { refusals.push(:revoked) }
  if @cycle(at) == 0 { refusals.push(:not_started) }
  if at >= @calendar.expires() { refusals.push(:expired) }
  if @is_paused(at) { refusals.push(:paused) }

  var total: Int = amount, used = Set<Text>(), failures = List<Entry>()
  for entry in @entries {
    :attempt(attempt) = entry.event else continue
    failure = @entries.first_where(other => other.event is :failed(it) and it.id == attempt.id)
    if failure is none and @verdicts[attempt.id].notice is some(id) {
      used.add(@latest_correction(id))
    }

    is_in_cycle = @cycle_of_charge(entry.at, attempt.notice) == cycle
    is_unlawful = not @verdicts[attempt.id].refusals.is_empty()
    if failure is some(found) {
      counts = if @has_window() { @is_one_bill(attempt.notice, named) } else { is_in_cycle }
      if counts { failures.push(found) }
    } else if is_in_cycle or (is_unlawful and @cycle(entry.at) == cycle) {
      total += attempt.amount
    }
  }

  if total > version.limit { refusals.push(:over_limit) }

  var notices = List<(Announcement, List<Refusal>)>(), has_notice = false
  for entry in @entries {
    :notice(notice) = entry.event else continue
    is_candidate = if named is some(id) { notice.id == id } else { @cycle(notice.due) == cycle }
    if not is_candidate or @is_withdrawn(notice.id) { continue }
    has_notice = true
    if not used.has(notice.id) {
      notices.push((notice, @faults(notice, entry.at, amount, at)))
    }
  }

  notices.sort_by(((notice, _)) => notice.id[..])
  notices.sort_by(((notice, _)) => notice.due)
  notices.sort_by(((notice, _)) => max(notice.amount - amount, amount - notice.amount))
  notices.sort_by(((_, faults)) => faults.size)
  if notices.is_empty() {
    refusals.push(if has_notice { :notice_used } else { :no_notice })
  } else {
    refusals.extend(notices[0].1)
  }

  if @retry_fault(failures, at) is some(fault) { refusals.push(fault) }
  Verdict { cycle, version: version.number, notice: named else notices.first()?.0.id, refusals }
}

fn Model.is_paused(self, at: Moment) -> Bool {
  @entries.any(entry => {
    :pause(it) = entry.event else return false
    is_resumed = @entries.any(other => other.event is :resume and other.at > entry.at)
    at < (it.until else at + 1h) and not is_resumed
  })
}

fn Model.is_withdrawn(self, id: Str) -> Bool {
  @is_replaced(id) or @has(event => event is :withdraw_notice(it) and it.id == id)
}

fn Model.is_replaced(self, id: Str) -> Bool {
  @has(event => event is :notice(it) and it.replaces == id)
}

// Of a bill's notices, only the latest can still stand, so an attempt on any of them uses that one.
fn Model.latest_correction(self, id: Str) -> Text {
  var latest: Text = id
  for entry in @entries {
    if entry.event is :notice(it) and it.replaces == latest { latest = it.id }
  }

  latest
}

fn Model.is_one_bill(self, first: Text?, second: Text?) -> Bool {
  first.map(id => @latest_correction(id)) == second.map(id => @latest_correction(id))
}

// Tries each tick. No notice is due more than 6 ahead, and a cycle lasts for about 8.
pub fn Model.earliest_retry(self, amount: Amount, now: Moment, named: Text?) -> Retry? {
  for ticks in 0..15 {
    at = now + @calendar.tick * ticks
    then = @verdict(amount, at, named)
    if then.refusals.is_empty() { return Retry { at, cycle: then.cycle, notice: then.notice } }
  }

  none
}

pub fn Model.decision(self, amount: Amount, at: Moment, named: Text?) -> Decision {
  Verdict { cycle, version, notice, refusals } = @verdict(amount, at, named)
  approved = refusals.is_empty()
  earliest_retry = if approved { none } else { @earliest_retry(amount, at, named) }
  Decision { approved, cycle, version, notice, refusals, earliest_retry }
}

pub fn Model.statement(self) -> Statement {
  attempts = @entries.filter_map(entry => @attempt_line(entry))
  var cycles = List<CycleTotal>()
  for cycle in 0..=@calendar.cycles.size {
    lines = attempts.filter(line => line.cycle == cycle)
    has_notice = @has(event => event is :notice(it) and @cycle(it.due) == cycle)
    if lines.is_empty() and not has_notice { continue }
    cycles.push(CycleTotal {
      cycle,
      first_day: if cycle == 0 { none } else { day(@calendar.cycles[cycle - 1].0) },
      collected: lines.filter(line => line.outcome == "succeeded").sum(line => line.amount),
      unknown: lines.filter(line => line.outcome == "unknown").sum(line => line.amount),
    })
  }

  (versions, waiting) = @versions()
  Statement {
    revoked: @has(event => event is :revoke),
    versions,
    unconfirmed_raise: waiting.map(asked => Amendment { id: id_of(asked), limit: asked.limit }),
    cycles,
    attempts,
  }
}

fn Model.attempt_line(self, entry: Entry) -> AttemptLine? {
  :attempt(made) = entry.event else return none
  has_failed = @has(event => event is :failed(it) and it.id == made.id)
  has_succeeded = @has(event => event is :succeeded(it) and it.id == made.id)
  verdict = @verdicts[made.id]
  AttemptLine {
    id: made.id,
    at: entry.at,
    amount: made.amount,
    outcome: if has_failed { "failed" } else if has_succeeded { "succeeded" } else { "unknown" },
    cycle: verdict.cycle,
    version: verdict.version,
    notice: verdict.notice,
    violations: verdict.refusals,
  }
}

fn Model.cycle(self, at: Moment) -> Int { @calendar.cycles.count(((_, starts)) => starts <= at) }

fn Model.cycle_of_charge(self, at: Moment, named: Text?) -> Int {
  if not @has_window() { return @cycle(at) }
  for entry in @entries {
    if entry.event is :notice(it) and named == it.id { return @cycle(it.due) }
  }

  panic("with a window, each charge names a notice")
}

fn Model.has(self, matches: fn(Event) -> Bool) -> Bool {
  @entries.any(entry => matches(entry.event))
}

// Returns the versions, and the one that has been asked for and is waiting, if any. A higher limit
// counts from its confirmation, if that comes before anything else is asked for.
fn Model.versions(self) -> (List<Version>, Version?) {
  var versions: List<Version> = [
    Version { number: 1, limit: @signed_limit, since: @calendar.starts(), amendment: none },
  ]
  var asked: Version? = none
  for index, entry in @entries {
    current = versions[versions.size - 1]
    if entry.event is :amend(it) {
      asked = Version { ..current, limit: it.limit, amendment: it.id, withdraws: none }
    }

    if entry.event is :withdraw_amendment(it)
        and not @entries[..index].any(earlier => earlier.event == entry.event) {
      if asked?.amendment == it.id { asked = none }
      if current.amendment == it.id {
        before = versions[versions.size - 2]
        is_agreed_cut = current.limit < before.limit and @entries[..index].any(earlier => {
          earlier.event is :confirm_amendment(confirmed) and confirmed.id == it.id
        })

        if not is_agreed_cut {
          asked = Version { ..before, amendment: none, withdraws: it.id }
        }
      }
    }

    next = asked else continue
    is_confirmed = entry.event is :confirm_amendment(it) and it.id == id_of(next)
    if next.limit <= current.limit or is_confirmed {
      versions.push(Version { ..next, number: current.number + 1, since: entry.at })
      asked = none
    }
  }

  (versions, asked)
}

fn id_of(asked: Version) -> Text {
  asked.amendment else asked.withdraws else panic("only version 1 has no id")
}

fn Model.version(self) -> Version {
  @versions().0.last() else panic("there's always a version 1")
}

// A cycle that's over has the lower of its last limit and the current one.
fn Model.version_for(self, cycle: Int, at: Moment) -> Version {
  if cycle >= @cycle(at) { return @version() }
  then = Model { ..self, entries: @entries.filter(entry => @cycle(entry.at) <= cycle) }
  if then.version().limit < @version().limit { then.version() } else { @version() }
}

fn Model.faults(
  self,
  notice: Announcement,
  sent: Moment,
  amount: Int,
  at: Moment,
) -> List<Refusal> {
  is_confirmed = @has(event => event is :confirm_notice(it) and it.id == notice.id)
  is_fresh = at - notice.due < (@rules.notice_valid_for else 9999h)
  checks: List<(Bool, Refusal)> = [
    (at >= notice.due and @cycle(at) >= @cycle(notice.due), :notice_not_due),
    (at - sent >= @rules.notice_period, :notice_too_recent),
    ((is_fresh and @cycle(at) <= @cycle(notice.due)) or @is_extended(notice.id), :notice_lapsed),
    (amount <= notice.amount, :above_notice),
    (amount <= (@rules.confirm_above else 9999) or is_confirmed, :needs_confirmation),
  ]
  checks.filter(check => not check.0).map(check => check.1)
}

// True if there's a window, and an attempt that named this notice and broke no rule has failed.
fn Model.is_extended(self, id: Str) -> Bool {
  @has_window() and @has(event => {
    :failed(decline) = event else return false
    @verdicts[decline.id].notice == id and @verdicts[decline.id].refusals.is_empty()
  })
}

// Returns the failures of the attempts that come after the last update that wasn't a copy.
fn Model.failures_on_account(self) -> List<Entry> {
  var last_update = 0
  for index, entry in @entries {
    :account_updated(it) = entry.event else continue
    is_copy = it.id is not none and @entries[..index].any(earlier => earlier.event == entry.event)
    if not is_copy { last_update = index }
  }

  since = @entries[last_update..]
  since.filter(entry => {
    :failed(decline) = entry.event else return false
    since.any(other => other.event is :attempt(made) and made.id == decline.id)
  })
}

fn Model.retry_fault(self, failures: [Entry], at: Moment) -> Refusal? {
  declines = if @has_window() { @failures_on_account() } else { copy failures }
  for failure in declines {
    if failure.event is :failed(it) and @rules.final_declines.has(it.code else "") {
      return :final_decline
    }
  }

  if failures.size > @rules.retry_waits.size { return :retries_exhausted }
  if @rules.retry_window is some(window) and failures.map(it => it.at).min() is some(first) {
    if at - first >= window { return :retry_window_closed }
  }

  // The nth wait is over once n failures are at least that old.
  for index, wait in @rules.retry_waits[..failures.size] {
    if failures.count(failure => at - failure.at >= wait) <= index { return :retry_too_soon }
  }

  none
}
