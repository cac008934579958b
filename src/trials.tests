// Takes a mandate through a random history, for comparisons.tests and harms.tests to check.
import random { Rng }
import ./calendars { Calendar }
import ./charge { Charge }
import ./company { Rules }
import ./events { amend, attempt, confirm_amendment, confirm_notice, failed, notice, pause }
import ./events { account_updated, succeeded, withdraw_amendment, withdraw_notice }
import ./helpers { day }
import ./history { Entry, Event }
import ./mandate { Mandate, Terms, Verdict }
import ./model { is_result_of }
import ./schedule { Schedule }

// Every time is a whole number of ticks, so ties are common, and trying each tick finds a retry.
pub data Trial {
  rng: Rng,
  calendar: Calendar,
  rules: Rules,
  terms: Terms,
  real: Mandate,
  now: Moment,
  // The entries that the mandate has accepted.
  past: List<Entry> = [],
}

// The history begins `ticks_early` before the mandate starts.
pub fn Trial.new(
  seed: Int,
  has_window: Bool = false,
  calendar: Calendar = calendars.utc,
  ticks_early: Int = 0,
) -> Trial {
  var rng = random.new(seed)
  rules = random_rules(edit rng, calendar.tick, has_window)
  first_day = day(calendar.cycles[0].0)
  schedule = Schedule.of(first_day, calendar.period, calendar.time_zone) else panic("no such zone")
  terms = Terms { schedule, limit: 6, expires: day(calendar.expiry.0) }
  now = calendar.starts() - calendar.tick * ticks_early
  Trial { rng, calendar, rules, terms, real: Mandate(rules, terms), now }
}

fn random_rules(edit rng: Rng, tick: Duration, has_window: Bool) -> Rules {
  Rules {
    notice_period: tick * rng.below(3),
    notice_valid_for: if rng.below(2) == 0 { none } else { tick * rng.below(5) },
    confirm_above: if rng.below(2) == 0 { none } else { rng.below(4) },
    retry_waits: List.filled_by(rng.below(4), _ => tick * rng.below(4)),
    final_declines: ["closed"],
    retry_window: if has_window { tick * rng.below(12) } else { none },
  }
}

// Checks a trial for each seed from 0 up, and adds up what the checks counted.
pub fn total_over_seeds(count: Int, check: fn(Int) -> Int) -> Int {
  List.filled_by(count, seed => seed).sum(seed => check(seed))
}

// Running a trial

// Repeats the step until the mandate expires, about this many times in each tick.
pub fn Trial.run(edit self, steps_per_tick: Int, step: fn(edit Trial)) {
  while @now < @calendar.expires() {
    step(edit self)
    @pass_time(steps_per_tick)
  }
}

pub fn Trial.pass_time(edit self, steps_per_tick: Int) {
  if @rng.below(steps_per_tick) == 0 { @now += @calendar.tick }
}

pub fn Trial.record(edit self, entry: Entry) {
  @real.record(entry)
  @past.push(entry)
}

pub fn Trial.authorize(edit self, id: Str, charge: Charge) -> Verdict {
  verdict = @real.authorize(id, charge)
  if verdict.is_approved() {
    @past.push(Entry { at: charge.at, event: attempt(id, charge.amount, charge.notice) })
  }

  verdict
}

pub fn Trial.has_window(self) -> Bool { @rules.retry_window is not none }
pub fn Trial.ticks_ahead(self, ticks: Int) -> Moment { @now + @calendar.tick * ticks }
pub fn Trial.new_id(self) -> Text { "{@past.size}" }

pub fn Trial.notice_ids(self) -> List<Text> {
  @past.filter_map(it => if it.event is :notice(sent) { sent.id } else { none })
}

// Entries and charges that a mandate accepts

// Returns an entry for now, or none if there's nothing for the chosen kind of event to refer to.
pub fn Trial.random_entry(edit self) -> Entry? {
  id = @new_id()
  event = match @rng.below(111) {
    0..=24 => {
      due = @ticks_ahead(@rng.below(8) - 1)
      notice(id, 1 + @rng.below(5), due, @random_replaced())
    }
    25..=44 if @has_window() => attempt(id, 1 + @rng.below(4), try @random_name())
    25..=44 => attempt(id, 1 + @rng.below(4), @random_name())
    45..=59 => failed(try @random_unsettled(), if @rng.below(6) == 0 { "closed" } else { none })
    60..=65 => succeeded(try @random_unsettled())
    66..=73 => @random_amendment()
    74..=81 => try @random_confirmation()
    82..=87 => confirm_notice(try @recent(@notice_ids(), 3))
    88..=90 => withdraw_notice(try @recent(@notice_ids(), 3))
    91..=93 => pause(@ticks_ahead(1 + @rng.below(6)))
    94 => pause(none)
    95..=98 => Event.resume
    99 => Event.revoke
    100..=105 => try @random_withdrawal()
    106..=107 => account_updated()
    else => account_updated("{@rng.below(2)}")
  }

  Entry { at: @now, event }
}

// Like `random_entry`, but half of the time it's a change of limit, so that those pile up.
pub fn Trial.random_change(edit self) -> Entry? {
  usual = try @random_entry()
  event = match @rng.below(6) {
    0 => @random_amendment()
    1 => try @random_confirmation()
    2 => try @random_withdrawal()
    else => usual.event
  }

  Entry { at: @now, event }
}

// Draws until it gets an entry.
pub fn Trial.draw(edit self, random_entry: fn(edit Trial) -> Entry?) -> Entry {
  loop {
    if random_entry(edit self) is some(entry) { return entry }
  }
}

// With a window, half of the charges repeat a recent attempt, as a retry would.
pub fn Trial.random_charge(edit self) -> Charge {
  if @has_window() and @rng.below(2) == 0 {
    attempts = @past.filter_map(it => if it.event is :attempt(made) { made } else { none })
    if @rng.choice(attempts.last_items(3)) is some(made) {
      return Charge { amount: made.amount, at: @now, notice: made.notice }
    }
  }

  named = @random_name()
  Charge { amount: 1 + @rng.below(5), at: @now, notice: named }
}

// Returns the id of a recent notice, whatever has become of it. Without a window, half of the time
// it names none.
pub fn Trial.random_name(edit self) -> Text? {
  if not @has_window() and @rng.below(2) == 0 { return none }
  @recent(@notice_ids(), 4)
}

// Sometimes returns the id of a recent notice that hasn't been replaced.
fn Trial.random_replaced(edit self) -> Text? {
  if @rng.below(2) == 0 { return none }
  id = try @recent(@notice_ids(), 4)
  if @past.any(it => it.event is :notice(sent) and sent.replaces == id) { none } else { id }
}

// Returns the id of an attempt that has no result.
fn Trial.random_unsettled(edit self) -> Text? {
  attempts = @past.filter_map(it => if it.event is :attempt(made) { made.id } else { none })
  unsettled = attempts.filter(id => not @past.any(it => is_result_of(it.event, id)))
  try @rng.choice(unsettled)
}

fn Trial.random_amendment(edit self) -> Event { amend(@new_id(), 1 + @rng.below(12)) }

fn Trial.random_confirmation(edit self) -> Event? {
  confirm_amendment(try @recent(@amendment_ids(), 2))
}

fn Trial.random_withdrawal(edit self) -> Event? {
  withdraw_amendment(try @recent(@amendment_ids(), 3))
}

fn Trial.amendment_ids(self) -> List<Text> {
  @past.filter_map(it => if it.event is :amend(made) { made.id } else { none })
}

// Chooses one of the last few ids.
fn Trial.recent(edit self, ids: [Text], count: Int) -> Text? {
  try @rng.choice(ids.last_items(count))
}

// Entries that a mandate may reject

pub fn Trial.careless_name(edit self) -> Text? {
  if @rng.below(2) == 0 { none } else { "{@rng.below(6)}" }
}

// All kinds of event share a few ids, so that many are repeated, unknown or contradictory.
pub fn Trial.careless_entry(edit self, at: Moment) -> Entry {
  id = "{@rng.below(6)}"
  tick = @calendar.tick
  event = match @rng.below(14) {
    0..=1 => notice(id, 1 + @rng.below(3), at + tick * (@rng.below(4) - 1), @careless_name())
    2 => attempt(id, 1 + @rng.below(3), @careless_name())
    3..=4 => failed(id, if @rng.below(3) == 0 { "closed" } else { none })
    5 => succeeded(id)
    6 => amend(id, 1 + @rng.below(12))
    7 => confirm_amendment(id)
    8 => confirm_notice(id)
    9 => withdraw_notice(id)
    10 => pause(at + tick * (@rng.below(3) - 1))
    11 => Event.resume
    12 => withdraw_amendment(id)
    else => account_updated(@careless_name())
  }

  Entry { at, event }
}
