import ./events { amend, attempt, confirm_amendment, confirm_notice, failed, notice, on, pause }
import ./events { account_updated, succeeded, withdraw_amendment, withdraw_notice }
import ./helpers { day }

test "rules are read, with lengths of time as text" {
  source = """
    \{"notice_period": "24h", "notice_valid_for": "10d", "confirm_above": 0,
     "retry_waits": ["90m", "3d"], "final_declines": ["closed"], "retry_window": "14d"}
    """
  expect read_rules(source) == Rules {
    notice_period: 24h,
    notice_valid_for: 240h,
    confirm_above: 0,
    retry_waits: [90m, 72h],
    final_declines: ["closed"],
    retry_window: 336h,
  }
}

test "the waits keep their order, and every final decline is kept" {
  rules = read_rules(
    `{"notice_period": "0s", "retry_waits": ["3d", "1h", "1h"], "final_declines": ["b", "a"]}`
  )
  expect rules
    == Rules { notice_period: 0s, retry_waits: [72h, 1h, 1h], final_declines: ["b", "a"] }
}

test "rules that are missing, negative or misspelled are refused" {
  (source, path) = each(
    (`{}`, "notice_period"),
    (`{"notice_period": "-1h"}`, "notice_period"),
    (`{"notice_period": "1h", "retry_waits": ["soon"]}`, "retry_waits[0]"),
    (`{"notice_period": "1h", "retry_window": "-1h"}`, "retry_window"),
    (`{"notice_period": "1h", "confirm_abve": 5}`, "confirm_abve"),
  )
  expect read_rules(source) fails json.Error(e) and e.path == path and e.logged_path() == path
}

fn with_event(fields: Str) -> Text {
  `{"starts": "2027-01-01", "expires": "2028-01-01", "period": {"weeks": 2}, "time_zone": "UTC",`
    + `"limit": 100, "history": [{"at": "2027-01-05T10:00:00+01:00", `
    + fields
    + "}]}"
}

test "the terms and each kind of event are read" {
  (fields, event) = each(
    (`"type": "amend", "id": "x", "limit": 5`, amend("x", 5)),
    (`"type": "confirm_amendment", "id": "x"`, confirm_amendment("x")),
    (`"type": "withdraw_amendment", "id": "x"`, withdraw_amendment("x")),
    (`"type": "pause"`, pause(none)),
    (`"type": "pause", "until": "2027-02-01T00:00:00Z"`, pause(on("02-01 00:00"))),
    (`"type": "resume"`, Event.resume),
    (`"type": "revoke"`, Event.revoke),
    (`"type": "account_updated"`, account_updated()),
    (`"type": "account_updated", "id": "x"`, account_updated("x")),
    (
      `"type": "notice", "id": "x", "amount": 5, "due": "2027-02-01T00:00:00Z"`,
      notice("x", 5, on("02-01 00:00")),
    ),
    (
      `"type": "notice", "id": "x", "amount": 5, "due": "2027-02-01T00:00:00Z", "replaces": "y"`,
      notice("x", 5, on("02-01 00:00"), replaces: "y"),
    ),
    (`"type": "confirm_notice", "id": "x"`, confirm_notice("x")),
    (`"type": "withdraw_notice", "id": "x"`, withdraw_notice("x")),
    (`"type": "attempt", "id": "x", "amount": 5`, attempt("x", 5)),
    (`"type": "attempt", "id": "x", "amount": 5, "notice": "y"`, attempt("x", 5, named: "y")),
    (`"type": "succeeded", "id": "x"`, succeeded("x")),
    (`"type": "failed", "id": "x", "code": "closed"`, failed("x", "closed")),
  )
  (terms, entries) = read_mandate(with_event(fields))
  expect terms.limit == 100 and terms.expires == day("2028-01-01")
  expect terms.schedule.first_day_of(2) == day("2027-01-15")
  expect entries == [Entry { at: on("01-05 09:00"), event }]
}

test "every entry is read, in the order given" {
  source = """
    \{"starts": "2027-01-01", "period": \{"days": 1}, "time_zone": "UTC", "limit": 1, "history": [
      \{"at": "2027-01-03T00:00:00Z", "type": "resume"},
      \{"at": "2027-01-03T00:00:00Z", "type": "pause"},
      \{"at": "2027-01-03T00:00:00Z", "type": "resume"},
      \{"at": "2027-01-02T00:00:00Z", "type": "revoke"}
    ]}
    """
  (terms, entries) = read_mandate(source)
  expect terms.expires is none
  expect entries == [
    Entry { at: on("01-03 00:00"), event: :resume },
    Entry { at: on("01-03 00:00"), event: pause(none) },
    Entry { at: on("01-03 00:00"), event: :resume },
    Entry { at: on("01-02 00:00"), event: :revoke },
  ]
}

test "a field that's given twice is refused, since either value could be meant" {
  twice = each(
    with_event(`"type": "revoke", "type": "resume"`),
    with_event(`"type": "revoke"`).replace("}]}", `}], "history": []}`),
  )
  expect read_mandate(twice) fails json.Error(e) and e.reason == "appears twice"
}

test "a bad mandate is refused, with the place of the mistake" {
  (good, bad, path) = each(
    ("UTC", "Mars/Olympus", "time_zone"),
    ("2028-01-01", "2027-01-01", "expires"),
    (`"weeks": 2`, `"weeks": 0`, "period.weeks"),
    (`"amount": 5`, `"amount": -5`, "history[0].amount"),
    (`"amount": 5`, `"amount": 5.5`, "history[0].amount"),
    (`"amount": 5`, `"amount": 5, "cycle": 1`, "history[0].cycle"),
    ("attempt", "revoked", "history[0].type"),
    ("attempt", "resume", "history[0].id"),
    ("attempt", "account_updated", "history[0].amount"),
    ("+01:00", "", "history[0].at"),
    (`"x"`, `"\ud800"`, "history[0].id"),
  )
  source = with_event(`"type": "attempt", "id": "x", "amount": 5`).replace(good, bad)
  expect read_mandate(source) fails json.Error(e) and e.path == path and e.logged_path() == path
}
