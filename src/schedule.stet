// Divides time into a mandate's billing cycles.
import time
import tzdata
import zone

pub type Count = Int where it >= 1
pub type Period = days(Count) | weeks(Count) | months(Count)

// Cycle 1 starts on the mandate's first day. Cycle 0 is all the time before that.
pub type Cycle = Size

// The calendar has fewer days than this, so no schedule gets as far as this cycle.
const beyond_last_cycle = 10_000 * 366

pub type Schedule { pub readonly first_day: time.Date, period: Period, time_zone: zone.Zone }

// Returns none if no time zone has that IANA name.
pub fn Schedule.of(first_day: time.Date, period: Period, time_zone: Str) -> Schedule? {
  Schedule { first_day, period, time_zone: try tzdata.load(time_zone) }
}

pub fn Schedule.start_of_day(self, day: time.Date) -> Moment {
  claim @day_begins_at(day, result)

  @time_zone.start_of_day(day)
}

// True if this is the first instant at which the mandate's local date reaches `day`. The zone
// library promises nothing for the calendar's first and last years.
pub spec fn Schedule.day_begins_at(self, day: time.Date, at: Moment) -> Bool {
  if 0 < day.year < 9999 {
    not @time_zone.to_local(at).date.is_before(day) and every earlier: Moment {
      if earlier < at { @time_zone.to_local(earlier).date.is_before(day) }
    }
  }
}

// Returns none for cycle 0, and for a cycle that would start after the year 9999.
pub fn Schedule.first_day_of(self, cycle: Cycle) -> time.Date? {
  if cycle == 0 { return none }

  // Counting from the first day brings a mandate of January 31 back to March 31 after February 28.
  passed = cycle - 1
  match @period {
    :days(count) => @first_day.plus_days(try count.checked_mul(passed))
    :weeks(count) => @first_day.plus_days(try count.checked_mul(passed * 7))
    :months(count) => @first_day.plus_months(try count.checked_mul(passed))
  }
}

// Returns the first instant after the cycle, or none if the calendar ends first.
pub fn Schedule.end_of(self, cycle: Cycle) -> Moment? {
  claim match @first_day_of(cycle + 1) {
    some(day) => result is some(end) and @day_begins_at(day, end)
    none => result is none
  }

  @start_of_day(try @first_day_of(cycle + 1))
}

pub fn Schedule.cycle_at(self, at: Moment) -> Cycle {
  // The cycle's first day has begun, and the next one's hasn't.
  claim result == 0 or (@first_day_of(result) is some(day) and @start_of_day(day) <= at)
  claim if @first_day_of(result + 1) is some(next) { at < @start_of_day(next) }

  @search(at, 0, beyond_last_cycle)
}

// Finds the last cycle in low..high that has started, given that `low` has.
fn Schedule.search(self, at: Moment, low: Cycle, high: Cycle) -> Cycle {
  require low < high
  decreases high - low
  claim low <= result < high
  claim result == low or @has_started(result, at)
  claim result + 1 == high or not @has_started(result + 1, at)

  if high - low == 1 { return low }
  middle = low + (high - low) / 2
  if @has_started(middle, at) { @search(at, middle, high) } else { @search(at, low, middle) }
}

fn Schedule.has_started(self, cycle: Cycle, at: Moment) -> Bool {
  @first_day_of(cycle) is some(day) and @start_of_day(day) <= at
}

// A cycle that has ended never comes back, whatever the local clocks do.
pub proof fn cycles_only_advance(schedule: Schedule, earlier: Moment, later: Moment) {
  require earlier <= later
  claim schedule.cycle_at(earlier) <= schedule.cycle_at(later)

  search_only_advances(schedule, earlier, later, 0, beyond_last_cycle)
}

proof fn search_only_advances(
  schedule: Schedule,
  earlier: Moment,
  later: Moment,
  low: Cycle,
  high: Cycle,
) {
  require earlier <= later, low < high
  decreases high - low
  claim schedule.search(earlier, low, high) <= schedule.search(later, low, high)

  if high - low > 1 {
    middle = low + (high - low) / 2
    search_only_advances(schedule, earlier, later, low, middle)
    search_only_advances(schedule, earlier, later, middle, high)
  }
}
