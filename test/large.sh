#!/bin/sh
# Runs the built program on a very long history, a very busy cycle, a long chain of corrections,
# and very many late retries, withdrawals, pauses and repeated events.
set -eu
. "$(dirname "$0")/expect.sh"

echo '{"notice_period": "24h"}' > rules.json
echo '{"notice_period": "24h", "retry_waits": ["20d"], "retry_window": "30d"}' > window.json

# Prints a monthly mandate from January 2000, in the time zone $1 and with the limit $2. The awk
# code $4 writes the events of month m, for each of the first $3 months. There are 96,000 months up
# to the end of the year 9999.
mandate() {
  awk -v zone="$1" -v limit="$2" -v months="$3" '
    function time(month, day) {
      return sprintf("%d-%02d-%02dT09:00:00Z", 2000 + int(month / 12), month % 12 + 1, day)
    }
    function text(name, value) { return value == "" ? "" : ", \"" name "\": \"" value "\"" }
    function number(name, value) { return ", \"" name "\": " value }
    function event(day, type, id, fields) {
      printf ",\n{\"at\": \"%s\"%s%s%s}", time(m, day), text("id", id), text("type", type), fields
    }
    function amend(day, id, to) { event(day, "amend", id, number("limit", to)) }
    function notice(day, id, amount, due, replaces) {
      event(day, "notice", id, number("amount", amount) text("due", due) text("replaces", replaces))
    }
    function attempt(day, id, amount, named) {
      event(day, "attempt", id, number("amount", amount) text("notice", named))
    }
    BEGIN {
      printf "{\"starts\": \"2000-01-01\", \"period\": {\"months\": 1}, \"time_zone\": \"%s\",", zone
      printf "\"limit\": %d, \"history\": [", limit
      printf "{\"at\": \"1999-01-01T00:00:00Z\", \"type\": \"resume\"}"
      for (m = 0; m < months; m++) { '"$4"' }
      print "]}"
    }'
}

# Each month has one bill that's paid, and one that isn't.
mandate Europe/London 10 96000 '
  notice(1, m "-0", 5, time(m, 5))
  attempt(5, m "-0", 5)
  event(6, "succeeded", m "-0")
  notice(1, m "-1", 5, time(m, 5))
' > long.json

expect_exit 0 "$PROGRAM" replay rules.json long.json
expect_count out '"collected": 5,' 96000
expect_exit 0 "$PROGRAM" decide rules.json long.json 5 --at 9999-12-31T23:59:59Z
expect_text out '"cycle": 96000,'

# One month has 3,000 bills, which use up its limit.
mandate Europe/London 15000 1 '
  for (bill = 0; bill < 3000; bill++) {
    notice(1, m "-" bill, 5, time(m, 5))
    attempt(5, m "-" bill, 5)
    event(6, "succeeded", m "-" bill)
  }
' > busy.json

expect_exit 0 "$PROGRAM" replay rules.json busy.json
expect_text out '"collected": 15000,'
expect_exit 1 "$PROGRAM" decide rules.json busy.json 1 --at 2000-01-07T00:00:00Z
expect_text out over_limit

# One bill is corrected into each month, and an attempt names each notice. All of them fail but the
# first.
mandate UTC 5 96000 '
  notice(1, m, 5, time(m, 5), m > 0 ? m - 1 : "")
  attempt(5, m, 5, m)
  if (m > 0) event(6, "failed", m)
' > corrected.json

expect_exit 1 "$PROGRAM" replay rules.json corrected.json
expect_count out notice_used 95999
expect_exit 1 "$PROGRAM" decide rules.json corrected.json 5 --at 9999-12-31T00:00:00Z --notice 95999
expect_text out notice_used

# With a retry window, the same bill has all of those failures.
expect_exit 1 "$PROGRAM" replay window.json corrected.json
expect_count out retries_exhausted 95997

# Each month's bill fails, and is retried in the next month, after the limit has been raised.
mandate UTC 5 96000 '
  amend(1, m, 5 + m)
  event(1, "confirm_amendment", m)
  if (m > 0) attempt(20, "retry-" m, 5, m - 1)
  notice(1, m, 5, time(m, 25))
  attempt(25, m, 5, m)
  event(28, "failed", m)
' > late.json

expect_exit 0 "$PROGRAM" replay window.json late.json
expect_count out '"unknown": 5' 95999
expect_exit 1 "$PROGRAM" decide window.json late.json 5 --at 9999-12-29T00:00:00Z --notice 95999
expect_text out retry_too_soon

# Each month the limit is cut, and then raised, and both amendments are withdrawn twice.
mandate UTC 5 96000 '
  amend(1, m "-4", 4)
  for (twice = 0; twice < 2; twice++) event(1, "withdraw_amendment", m "-4")
  event(1, "confirm_amendment", m "-4")
  amend(1, m "-6", 6)
  for (twice = 0; twice < 2; twice++) {
    event(1, "confirm_amendment", m "-6")
    event(1, "withdraw_amendment", m "-6")
  }
' > withdrawn.json

expect_exit 0 "$PROGRAM" replay window.json withdrawn.json
expect_count out '"withdraws"' 192000
expect_count out '"limit": 5,' 192001
expect_exit 1 "$PROGRAM" decide rules.json withdrawn.json 6 --at 9999-12-29T00:00:00Z
expect_text out '"version": 384001,'
expect_text out over_limit

# Each month the customer agrees to a cut, pauses twice and resumes, and the merchant takes the next
# month's bill early. The confirmation and an update of the account are each delivered twice.
mandate UTC 100000 95999 '
  amend(1, m, 99999 - m)
  for (day = 1; day <= 2; day++) {
    event(day, "confirm_amendment", m)
    event(day, "withdraw_amendment", m)
    event(day, "account_updated", m)
  }
  event(3, "pause")
  event(3, "pause", "", text("until", time(m, 4)))
  event(3, "resume")
  notice(5, m, 3000, time(m + 1, 5))
  attempt(5, m, 3000, m)
' > unagreed.json

expect_exit 1 "$PROGRAM" replay window.json unagreed.json
expect_count out '"amendment"' 95999
expect_count out '"withdraws"' 0
expect_count out paused 95999

# November 9999 has a limit of 4001, and two attempts of 3000: its own, and the one for December.
expect_exit 1 "$PROGRAM" decide window.json unagreed.json 1 --at 9999-11-06T00:00:00Z --notice 95997
expect_text out over_limit
