#!/bin/sh
# Runs the built program on a very long history, a very busy cycle, a long chain of corrections,
# and very many late retries, withdrawals, pauses and repeated events.
set -eu

echo '{"notice_period": "24h"}' > rules.json

# Prints a mandate that has $2 paid bills in each of its first $1 months, and leaves $3 unpaid.
mandate() {
  awk -v months="$1" -v bills="$2" -v unpaid="$3" 'BEGIN {
    printf "{\"starts\": \"2000-01-01\", \"period\": {\"months\": 1}, \"time_zone\": \"Europe/London\","
    printf "\"limit\": %d, \"history\": [{\"at\": \"1999-01-01T00:00:00Z\", \"type\": \"resume\"}", 5 * (bills + unpaid)
    for (m = 0; m < months; m++) for (b = 0; b < bills + unpaid; b++) {
      at = sprintf("\"%d-%02d-%%02dT09:00:00Z\"", 2000 + int(m / 12), m % 12 + 1)
      event = ",\n{\"at\": " at ", \"id\": \"" m "-" b "\", \"type\": "
      printf event "\"notice\", \"amount\": 5, \"due\": " at "}", 1, 5
      if (b >= bills) continue
      printf event "\"attempt\", \"amount\": 5}", 5
      printf event "\"succeeded\"}", 6
    }
    print "]}"
  }'
}

# Every month up to the end of the year 9999.
mandate 96000 1 1 > long.json
"$PROGRAM" replay rules.json long.json > out
[ "$(grep -c '"collected": 5,' out)" = 96000 ]
"$PROGRAM" decide rules.json long.json 5 --at 9999-12-31T23:59:59Z > out
grep -qF '"cycle": 96000,' out

mandate 1 3000 0 > busy.json
"$PROGRAM" replay rules.json busy.json > out
grep -qF '"collected": 15000,' out

code=0
"$PROGRAM" decide rules.json busy.json 1 --at 2000-01-07T00:00:00Z > out || code=$?
[ "$code" = 1 ]
grep -qF over_limit out

# One bill is corrected into each month up to the year 9999, and an attempt names each notice. All
# of them fail but the first.
awk 'BEGIN {
  printf "{\"starts\": \"2000-01-01\", \"period\": {\"months\": 1}, \"time_zone\": \"UTC\","
  printf "\"limit\": 5, \"history\": [{\"at\": \"1999-01-01T00:00:00Z\", \"type\": \"resume\"}"
  for (m = 0; m < 96000; m++) {
    at = sprintf("\"%d-%02d-%%02dT09:00:00Z\"", 2000 + int(m / 12), m % 12 + 1)
    event = ",\n{\"at\": " at ", \"id\": \"" m "\", \"type\": "
    replaces = m > 0 ? ", \"replaces\": \"" (m - 1) "\"" : ""
    printf event "\"notice\", \"amount\": 5, \"due\": " at replaces "}", 1, 5
    printf event "\"attempt\", \"amount\": 5, \"notice\": \"" m "\"}", 5
    if (m > 0) printf event "\"failed\"}", 6
  }
  print "]}"
}' > corrected.json

code=0
"$PROGRAM" replay rules.json corrected.json > out || code=$?
[ "$code" = 1 ]
[ "$(grep -c notice_used out)" = 95999 ]

code=0
"$PROGRAM" decide rules.json corrected.json 5 --at 9999-12-31T00:00:00Z --notice 95999 > out || code=$?
[ "$code" = 1 ]
grep -qF notice_used out

# With a retry window, the same bill has all of those failures.
echo '{"notice_period": "24h", "retry_waits": ["20d"], "retry_window": "30d"}' > window.json
code=0
"$PROGRAM" replay window.json corrected.json > out || code=$?
[ "$code" = 1 ]
[ "$(grep -c retries_exhausted out)" = 95997 ]

# Each month's bill fails, and is retried in the next month, after the limit has been raised.
awk 'BEGIN {
  printf "{\"starts\": \"2000-01-01\", \"period\": {\"months\": 1}, \"time_zone\": \"UTC\","
  printf "\"limit\": 5, \"history\": [{\"at\": \"1999-01-01T00:00:00Z\", \"type\": \"resume\"}"
  for (m = 0; m < 96000; m++) {
    at = sprintf("\"%d-%02d-%%02dT09:00:00Z\"", 2000 + int(m / 12), m % 12 + 1)
    event = ",\n{\"at\": " at ", \"id\": \"%s\", \"type\": "
    printf event "\"amend\", \"limit\": " (5 + m) "}", 1, m
    printf event "\"confirm_amendment\"}", 1, m
    if (m > 0) printf event "\"attempt\", \"amount\": 5, \"notice\": \"" (m - 1) "\"}", 20, "retry-" m
    printf event "\"notice\", \"amount\": 5, \"due\": " at "}", 1, m, 25
    printf event "\"attempt\", \"amount\": 5, \"notice\": \"" m "\"}", 25, m
    printf event "\"failed\"}", 28, m
  }
  print "]}"
}' > late.json

"$PROGRAM" replay window.json late.json > out
[ "$(grep -c '"unknown": 5' out)" = 95999 ]

code=0
"$PROGRAM" decide window.json late.json 5 --at 9999-12-29T00:00:00Z --notice 95999 > out || code=$?
[ "$code" = 1 ]
grep -qF retry_too_soon out

# Each month the limit is cut, and then raised, and both amendments are withdrawn twice.
awk 'BEGIN {
  printf "{\"starts\": \"2000-01-01\", \"period\": {\"months\": 1}, \"time_zone\": \"UTC\","
  printf "\"limit\": 5, \"history\": [{\"at\": \"1999-01-01T00:00:00Z\", \"type\": \"resume\"}"
  for (m = 0; m < 96000; m++) for (limit = 4; limit <= 6; limit += 2) {
    at = sprintf("\"%d-%02d-01T09:00:00Z\"", 2000 + int(m / 12), m % 12 + 1)
    event = ",\n{\"at\": " at ", \"id\": \"" m "-" limit "\", \"type\": "
    printf event "\"amend\", \"limit\": " limit "}"
    for (twice = 0; twice < 2; twice++) {
      if (limit == 6) printf event "\"confirm_amendment\"}"
      printf event "\"withdraw_amendment\"}"
    }
    if (limit == 4) printf event "\"confirm_amendment\"}"
  }
  print "]}"
}' > withdrawn.json

"$PROGRAM" replay window.json withdrawn.json > out
[ "$(grep -c '"withdraws"' out)" = 192000 ]
[ "$(grep -c '"limit": 5,' out)" = 192001 ]

code=0
"$PROGRAM" decide rules.json withdrawn.json 6 --at 9999-12-29T00:00:00Z > out || code=$?
[ "$code" = 1 ]
grep -qF '"version": 384001,' out
grep -qF over_limit out

# Each month the customer agrees to a cut, pauses twice and resumes, and the merchant takes the next
# month's bill early. The confirmation and an update of the account are each delivered twice.
awk 'BEGIN {
  printf "{\"starts\": \"2000-01-01\", \"period\": {\"months\": 1}, \"time_zone\": \"UTC\","
  printf "\"limit\": 100000, \"history\": [{\"at\": \"1999-01-01T00:00:00Z\", \"type\": \"resume\"}"
  for (m = 0; m < 95999; m++) {
    at = sprintf("\"%d-%02d-%%02dT09:00:00Z\"", 2000 + int(m / 12), m % 12 + 1)
    due = sprintf("\"%d-%02d-05T09:00:00Z\"", 2000 + int((m + 1) / 12), (m + 1) % 12 + 1)
    unnamed = ",\n{\"at\": " at ", \"type\": "
    event = ",\n{\"at\": " at ", \"id\": \"" m "\", \"type\": "
    printf event "\"amend\", \"limit\": " (99999 - m) "}", 1
    for (day = 1; day <= 2; day++) {
      printf event "\"confirm_amendment\"}", day
      printf event "\"withdraw_amendment\"}", day
      printf event "\"account_updated\"}", day
    }
    printf unnamed "\"pause\"}", 3
    printf unnamed "\"pause\", \"until\": " at "}", 3, 4
    printf unnamed "\"resume\"}", 3
    printf event "\"notice\", \"amount\": 3000, \"due\": " due "}", 5
    printf event "\"attempt\", \"amount\": 3000, \"notice\": \"" m "\"}", 5
  }
  print "]}"
}' > unagreed.json

code=0
"$PROGRAM" replay window.json unagreed.json > out || code=$?
[ "$code" = 1 ]
[ "$(grep -c '"amendment"' out)" = 95999 ]
[ "$(grep -c '"withdraws"' out)" = 0 ]
[ "$(grep -c paused out)" = 95999 ]

# November 9999 has a limit of 4001, and two attempts of 3000: its own, and the one for December.
code=0
"$PROGRAM" decide window.json unagreed.json 1 --at 9999-11-06T00:00:00Z --notice 95997 > out || code=$?
[ "$code" = 1 ]
grep -qF over_limit out
