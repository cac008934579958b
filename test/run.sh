#!/bin/sh
# Tests the output and exit codes of the built program, $PROGRAM. It runs in an empty folder.
set -eu
. "$(dirname "$0")/expect.sh"

echo '{"notice_period": "24h"}' > rules.json
cat > mandate.json <<'END'
{"starts": "2027-01-01", "period": {"months": 1}, "time_zone": "Asia/Kolkata", "limit": 500,
 "history": [{"at": "2027-01-31T12:00:00+05:30", "type": "notice", "id": "feb", "amount": 500,
              "due": "2027-02-01T00:00:00+05:30"}]}
END

expect_exit 1 "$PROGRAM" decide rules.json mandate.json 500 --at 2027-02-01T00:00:00+05:30
expect_text out '"at": "2027-02-01T06:30:00.000Z"'

expect_exit 0 "$PROGRAM" decide rules.json mandate.json 500 --at 2027-02-01T06:30:00.000Z
expect_text out '"approved": true'

expect_exit 2 "$PROGRAM" decide rules.json missing 500
expect_text err 'no such file or folder'

expect_exit 0 "$PROGRAM" --help
expect_text out usage
