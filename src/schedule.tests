import ./helpers { day, moment }

fn schedule(first_day: Str, period: Period, time_zone: Str = "UTC") -> Schedule {
  Schedule.of(day(first_day), period, time_zone) else panic("that isn't a time zone")
}

fn Schedule.starts(self, cycle: Cycle, at: Str) -> Bool {
  @cycle_at(moment(at)) == cycle and @cycle_at(moment(at) - 1us) == cycle - 1
}

test "a monthly cycle returns to its day after a short month" {
  monthly = schedule("2028-01-31", :months(1))
  expect monthly.starts(1, "2028-01-31T00:00:00Z")
  expect monthly.starts(2, "2028-02-29T00:00:00Z")
  expect monthly.starts(3, "2028-03-31T00:00:00Z")
  expect monthly.starts(14, "2029-02-28T00:00:00Z")
}

test "a period can be several days, weeks or months" {
  expect schedule("2027-01-01", :days(10)).starts(5, "2027-02-10T00:00:00Z")
  expect schedule("2027-01-01", :weeks(2)).starts(3, "2027-01-29T00:00:00Z")
  expect schedule("2027-01-01", :months(12)).starts(3, "2029-01-01T00:00:00Z")
}

test "cycles start at local midnight, in winter and in summer" {
  monthly = schedule("2027-01-01", :months(1), "America/New_York")
  expect monthly.starts(1, "2027-01-01T05:00:00Z")
  expect monthly.starts(7, "2027-07-01T04:00:00Z")
}

test "a day that the clocks skip is an empty cycle" {
  daily = schedule("2011-12-29", :days(1), "Pacific/Apia")
  expect daily.cycle_at(moment("2011-12-29T23:59:59-10:00")) == 1
  expect daily.cycle_at(moment("2011-12-31T00:00:00+14:00")) == 3
}

test "cycles reach both ends of the calendar" {
  daily = schedule("0000-01-01", :days(1))
  expect daily.starts(1, "0000-01-01T00:00:00Z")
  expect daily.starts(3_652_425, "9999-12-31T00:00:00Z")

  longest = Int.max_value()
  once = schedule("2027-01-01", each(Period.days(longest), :weeks(longest), :months(longest)))
  expect once.cycle_at(moment("9999-12-31T23:59:59Z")) == 1
}

test "a time falls between its cycle's first day and the next one's" (period: Period, hours: u16) {
  local = schedule("2027-01-31", period, "Europe/London")
  at = moment("2027-01-31T00:00:00Z") + 1h * Int(hours)
  cycle = local.cycle_at(at)
  today = local.time_zone.to_local(at).date
  expect local.first_day_of(cycle) is some(first) and first <= today
  if local.first_day_of(cycle + 1) is some(next) { expect today < next }
}

expect Schedule.of(day("2027-01-01"), :days(1), "Mars/Olympus") is none
