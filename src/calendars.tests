// Mandates' schedules, each with the times that it should come to, written out by hand in UTC.
import ./events { on }
import ./schedule { Period }

pub data Calendar {
  time_zone: Text,
  period: Period,
  // The first six cycles, each as its local date and the time at which it starts.
  cycles: List<(Text, Moment)>,
  // The same for the first day with no permission, which is in the fourth cycle.
  expiry: (Text, Moment),
  // About an eighth of a cycle.
  tick: Duration,
}

pub fn Calendar.starts(self) -> Moment { @cycles[0].1 }
pub fn Calendar.expires(self) -> Moment { @expiry.1 }

pub const utc = Calendar {
  time_zone: "UTC",
  period: :days(2),
  cycles: [
    ("2027-01-01", on("01-01 00:00")),
    ("2027-01-03", on("01-03 00:00")),
    ("2027-01-05", on("01-05 00:00")),
    ("2027-01-07", on("01-07 00:00")),
    ("2027-01-09", on("01-09 00:00")),
    ("2027-01-11", on("01-11 00:00")),
  ],
  expiry: ("2027-01-08", on("01-08 00:00")),
  tick: 6h,
}

// The clocks skip midnight on September 5.
pub const santiago = Calendar {
  time_zone: "America/Santiago",
  period: :days(2),
  cycles: [
    ("2027-09-01", on("09-01 04:00")),
    ("2027-09-03", on("09-03 04:00")),
    ("2027-09-05", on("09-05 04:00")),
    ("2027-09-07", on("09-07 03:00")),
    ("2027-09-09", on("09-09 03:00")),
    ("2027-09-11", on("09-11 03:00")),
  ],
  expiry: ("2027-09-08", on("09-08 03:00")),
  tick: 6h,
}

// The clocks go back on November 7.
pub const new_york = Calendar {
  time_zone: "America/New_York",
  period: :weeks(1),
  cycles: [
    ("2027-10-25", on("10-25 04:00")),
    ("2027-11-01", on("11-01 04:00")),
    ("2027-11-08", on("11-08 05:00")),
    ("2027-11-15", on("11-15 05:00")),
    ("2027-11-22", on("11-22 05:00")),
    ("2027-11-29", on("11-29 05:00")),
  ],
  expiry: ("2027-11-18", on("11-18 05:00")),
  tick: 21h,
}

// It's ahead of UTC, half of the months are short, and the clocks go back on April 4.
pub const sydney = Calendar {
  time_zone: "Australia/Sydney",
  period: :months(1),
  cycles: [
    ("2027-01-31", on("01-30 13:00")),
    ("2027-02-28", on("02-27 13:00")),
    ("2027-03-31", on("03-30 13:00")),
    ("2027-04-30", on("04-29 14:00")),
    ("2027-05-31", on("05-30 14:00")),
    ("2027-06-30", on("06-29 14:00")),
  ],
  expiry: ("2027-05-15", on("05-14 14:00")),
  tick: 90h,
}
