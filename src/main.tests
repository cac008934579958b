// These tests run the real main on a simulated machine.
import server/scenarios { CommandResult, run_command, start_command, write_file }
import ./json_events { amend, attempt, confirm, event, failed, notice, pause, timestamp, withdraw }

const rules_json: Str = embed "../examples/rules.json"
const gym_json: Str = embed "../examples/gym.json"
const window_rules_json: Str = embed "../examples/window_rules.json"
const late_json: Str = embed "../examples/late.json"

const cycle_rules = `{"notice_period": "24h", "retry_waits": ["2d"]}`

const window_rules = `{"notice_period": "24h", "retry_waits": ["2d", "4d"], `
  + `"final_declines": ["account_closed"], "retry_window": "14d"}`

const monthly = `"starts": "2027-01-01", "period": {"months": 1}, "time_zone": "UTC"`

// How `replay` begins, up to the end of version 1, for a monthly mandate that was signed at 3000.
const signed_at_3000 =
  `{"revoked":false,"versions":[{"number":1,"limit":3000,"since":"2027-01-01T00:00:00.000Z"}`

// How `decide` begins, up to any retry, when January's bill is refused for a pause.
const paused = `{"approved":false,"cycle":1,"version":1,"notice":"jan","refusals":["paused"]`

// The machine starts with two of the examples, in the files "rules" and "gym".
fn with_tool(scene: fn()) {
  scenarios.run(main, autostart: false, files: [("rules", rules_json), ("gym", gym_json)], scene)
}

// Puts more events at the top of the example's history.
fn add_to_gym(events: Str) {
  write_file("gym", gym_json.replace(`"history": [`, `"history": [` + events + ","))
}

// Writes the company's rules to the file "rules", and a mandate to the file "bills".
fn write_bills(rules: Str, limit: Int, history: [Text], terms: Str = monthly) {
  write_file("rules", rules)
  write_file("bills", "\{{terms}, \"limit\": {limit}, \"history\": [{history.join(", ")}]}")
}

fn decide(time: Str, arguments: Str) -> CommandResult {
  run_command("decide rules bills {arguments} --at {timestamp(time)}")
}

fn prints(exit_code: u8, answer: Str) -> CommandResult {
  CommandResult { exit_code, stdout: "{json.pretty(answer)}\n" }
}

fn complains(message: Str) -> CommandResult {
  CommandResult { exit_code: 2, stderr: "mandate: {message}\n" }
}

// A bill "jan" is announced and attempted, and fails too late to be retried in January.
fn january_bill_fails() -> List<Text> {
  [
    notice("01-20", "jan", 3000, due: "01-29"),
    attempt("01-29", "a", 3000, named: "jan"),
    failed("01-31", "a"),
  ]
}

fn raised_to_4000(id: Str) -> List<Text> { [amend("01-02", id, 4000), confirm("01-03", id)] }

// The command

test "a retry is refused until the time that the refusal gives" with scenarios {
  with_tool(() => {
    expect run_command("decide rules gym 4500 --at 2026-11-08T11:59:59Z") == prints(
      1,
      `{"approved":false,"cycle":2,"version":2,"notice":"nov","refusals":["retry_too_soon"],`
        + `"earliest_retry":{"at":"2026-11-08T12:00:00.000Z","cycle":2,"notice":"nov"}}`,
    )
    expect run_command("decide rules gym 4500 --at 2026-11-08T12:00:00.000Z")
      == prints(0, `{"approved":true,"cycle":2,"version":2,"notice":"nov","refusals":[]}`)
  })
}

test "the retry time isn't rounded down" with scenarios {
  with_tool(() => {
    write_file("gym", gym_json.replace("11-06T12:00:00Z", "11-06T12:00:00.000001Z"))
    expect run_command("decide rules gym 4500 --at 2026-11-07T00:00:00Z").stdout
      .contains("2026-11-08T12:00:00.000001Z")
  })
}

test "a retry in a later cycle names that cycle and its notice" with scenarios {
  with_tool(() => {
    add_to_gym(
      `{"at": "2026-11-30T09:00:00Z", "type": "notice", "id": "dec", "amount": 4500, `
        + `"due": "2026-12-05T09:00:00Z"}`
    )
    expect run_command("decide rules gym 4500 --at 2026-11-30T09:00:00Z") == prints(
      1,
      `{"approved":false,"cycle":2,"version":2,"notice":"nov","refusals":["notice_lapsed"],`
        + `"earliest_retry":{"at":"2026-12-05T09:00:00.000Z","cycle":3,"notice":"dec"}}`,
    )
  })
}

test "a charge with no time is made now" with scenarios {
  with_tool(() => {
    history = `"history": [{"at": "{now}", "type": "revoke"}]`.replace(`{now}`, "{Clock.now()}")
    write_file(
      "revoked",
      `{"starts": "1900-01-01", "period": {"months": 6000}, "time_zone": "UTC", "limit": 1, `
        + history
        + "}",
    )
    expect run_command("decide rules revoked 1")
      == prints(1, `{"approved":false,"cycle":1,"version":1,"refusals":["revoked","no_notice"]}`)
  })
}

test "a charge with no time isn't moved forward to a notice or an event" with scenarios {
  with_tool(() => {
    soon = "{Clock.now() + 1m}"
    add_to_gym(
      `{"at": "2026-12-01T00:00:00Z", "type": "notice", "id": "soon", "amount": 1, "due": "TIME"}`.replace(
        "TIME",
        soon,
      )
    )
    early = run_command("decide rules gym 1")
    expect early.exit_code == 1 and early.stdout.contains("notice_not_due")

    add_to_gym(`{"at": "TIME", "type": "resume"}`.replace("TIME", soon))
    expect run_command("decide rules gym 1").exit_code == 2
  })
}

test "bad input gets no answer, and says where the mistake is" with scenarios {
  with_tool(() => {
    write_file("twice", gym_json.replace("nov-1", "oct-1"))
    write_file("free", gym_json.replace(`"limit": 4000`, `"limit": 0`))
    expect run_command("decide x gym 1") == complains("x: no such file or folder")
    expect run_command("decide rules free 1") == complains(`free: "limit": must be at least 1`)
    expect run_command("decide rules twice 1")
      == complains("twice: history[6]: an earlier event of this kind has the same id")
    expect run_command("decide rules gym 1 --at 2026-11-01T00:00:00Z") == complains(
      "can't decide a charge at 2026-11-01T00:00:00.000Z: the history already has a later event"
    )
    expect run_command("replay rules twice")
      == complains("twice: history[6]: an earlier event of this kind has the same id")
    expect run_command("decide gym gym 1").exit_code == 2
    expect run_command("decide rules gym 0").exit_code == 2
  })
}

test "a bad time zone or expiry is named in the complaint" with scenarios {
  with_tool(() => {
    write_file("zone", gym_json.replace("Europe/London", "London"))
    write_file("term", gym_json.replace(`"period"`, `"expires": "2026-10-01", "period"`))
    expect run_command("replay rules zone")
      == complains(`zone: "time_zone": must be a zone's name, such as Europe/London`)
    expect run_command("replay rules term")
      == complains(`term: "expires": must be after the day that the mandate starts`)
  })
}

test "an approval that can't be printed doesn't exit with 0" with scenarios {
  with_tool(() => {
    process = start_command("decide rules gym 4500 --at 2026-11-09T00:00:00Z")
    process.close_output()
    expect process.wait_for_exit(1m) == 3
  })
}

test "replay shows the versions, the cycles and what supports each attempt" with scenarios {
  with_tool(() => {
    expect run_command("replay rules gym") == prints(
      0,
      `{"revoked":false,"versions":[{"number":1,"limit":4000,"since":"2026-09-30T23:00:00.000Z"},`
        + `{"number":2,"limit":4500,"since":"2026-10-21T18:30:00.000Z","amendment":"new-price"}],`
        + `"cycles":[{"cycle":1,"first_day":"2026-10-01","collected":4000,"unknown":0},`
        + `{"cycle":2,"first_day":"2026-11-01","collected":0,"unknown":0}],`
        + `"attempts":[{"id":"oct-1","at":"2026-10-05T09:00:00.000Z","amount":4000,`
        + `"outcome":"succeeded","cycle":1,"version":1,"notice":"oct","violations":[]},`
        + `{"id":"nov-1","at":"2026-11-05T09:00:00.000Z","amount":4500,`
        + `"outcome":"failed","cycle":2,"version":2,"notice":"nov","violations":[]}]}`,
    )
  })
}

test "replay exits with 1 if an attempt broke the rules" with scenarios {
  with_tool(() => {
    write_file(
      "early",
      `{"starts":"2027-01-01","period":{"days":7},"time_zone":"UTC","limit":5,"history":[`
        + `{"at":"2026-12-31T00:00:00Z","type":"amend","id":"up","limit":9},`
        + `{"at":"2026-12-31T00:00:00Z","type":"revoke"},`
        + `{"at":"2026-12-31T00:00:00Z","type":"attempt","id":"a","amount":9}]}`,
    )
    expect run_command("replay rules early") == prints(
      1,
      `{"revoked":true,"versions":[{"number":1,"limit":5,"since":"2027-01-01T00:00:00.000Z"}],`
        + `"unconfirmed_raise":{"id":"up","limit":9},`
        + `"cycles":[{"cycle":0,"collected":0,"unknown":9}],`
        + `"attempts":[{"id":"a","at":"2026-12-31T00:00:00.000Z","amount":9,"outcome":"unknown",`
        + `"cycle":0,"version":1,"violations":["revoked","not_started","over_limit","no_notice"]}]}`,
    )
  })
}

test "an unlawful attempt among lawful ones exits with 1, however it ended" with scenarios {
  result = each(
    "",
    `, {"at": "2026-12-01T00:00:00Z", "type": "succeeded", "id": "extra"}`,
    `, {"at": "2026-12-01T00:00:00Z", "type": "failed", "id": "extra"}`,
  )
  (at, violation) =
    each(("2026-10-07T09:00:00Z", "notice_used"), ("2026-11-07T09:00:00Z", "retry_too_soon"))
  extra = `{"at": "TIME", "type": "attempt", "id": "extra", "amount": 1}`.replace("TIME", at)
  with_tool(() => {
    add_to_gym(extra + result)
    replayed = run_command("replay rules gym")
    expect replayed.exit_code == 1 and replayed.stdout.contains(violation)
  })
}

test "a stop that comes after every attempt refuses the next, but isn't a violation"
    with scenarios {
  (stop, refusal) = each(
    (`"type": "revoke"`, "revoked"),
    (`"type": "pause"`, "paused"),
    (`"type": "withdraw_notice", "id": "nov"`, "no_notice"),
    (`"type": "amend", "id": "cut", "limit": 4499`, "over_limit"),
  )
  with_tool(() => {
    add_to_gym(`{"at": "2026-11-07T00:00:00Z", ` + stop + "}")
    decided = run_command("decide rules gym 4500 --at 2026-11-09T00:00:00Z")
    expect decided.exit_code == 1 and decided.stdout.contains(refusal)
    expect run_command("replay rules gym").exit_code == 0
  })
}

// Cycles and time zones

test "the term's first and last instants are in the mandate's time zone" with scenarios {
  with_tool(() => {
    terms = `"starts": "2027-02-01", "period": {"months": 1}, "time_zone": "America/New_York", `
      + `"expires": "2027-04-01"`
    history: List<Text> = [
      notice("01-01", "first", 1000, due: "02-01T05:00:00"),
      notice("01-01", "last", 1000, due: "03-31"),
      notice("01-01", "extra", 1000, due: "03-31"),
      attempt("02-01T04:59:59", "a", 1000, named: "first"),
      attempt("04-01T03:59:59", "b", 1000, named: "last"),
      attempt("04-01T04:00:00", "c", 1000, named: "extra"),
    ]
    write_bills(rules_json, 3000, history, terms)
    expect run_command("replay rules bills") == prints(
      1,
      `{"revoked":false,"versions":[{"number":1,"limit":3000,`
        + `"since":"2027-02-01T05:00:00.000Z"}],`
        + `"cycles":[{"cycle":0,"collected":0,"unknown":1000},`
        + `{"cycle":1,"first_day":"2027-02-01","collected":0,"unknown":0},`
        + `{"cycle":2,"first_day":"2027-03-01","collected":0,"unknown":1000},`
        + `{"cycle":3,"first_day":"2027-04-01","collected":0,"unknown":1000}],`
        + `"attempts":[{"id":"a","at":"2027-02-01T04:59:59.000Z","amount":1000,`
        + `"outcome":"unknown","cycle":0,"version":1,"notice":"first",`
        + `"violations":["not_started","notice_not_due"]},`
        + `{"id":"b","at":"2027-04-01T03:59:59.000Z","amount":1000,"outcome":"unknown","cycle":2,`
        + `"version":1,"notice":"last","violations":[]},`
        + `{"id":"c","at":"2027-04-01T04:00:00.000Z","amount":1000,"outcome":"unknown","cycle":3,`
        + `"version":1,"notice":"extra","violations":["expired","notice_lapsed"]}]}`,
    )
  })
}

test "a mandate of January 31 has cycles from February 28 and March 31" with scenarios {
  with_tool(() => {
    terms = `"starts": "2027-01-31", "period": {"months": 1}, "time_zone": "Europe/London"`
    history: List<Text> = [
      notice("01-01", "one", 3000, due: "02-27"),
      notice("01-01", "two", 3000, due: "03-30"),
      notice("01-01", "three", 3000, due: "03-30T23:00:00"),
      attempt("02-27T23:59:59", "a", 3000),
      attempt("03-30T22:59:59", "b", 3000),
      attempt("03-30T23:00:00", "c", 3000),
      event("03-31", "succeeded", "a"),
    ]
    write_bills(rules_json, 3000, history, terms)
    expect run_command("replay rules bills") == prints(
      0,
      `{"revoked":false,"versions":[{"number":1,"limit":3000,`
        + `"since":"2027-01-31T00:00:00.000Z"}],`
        + `"cycles":[{"cycle":1,"first_day":"2027-01-31","collected":3000,"unknown":0},`
        + `{"cycle":2,"first_day":"2027-02-28","collected":0,"unknown":3000},`
        + `{"cycle":3,"first_day":"2027-03-31","collected":0,"unknown":3000}],`
        + `"attempts":[{"id":"a","at":"2027-02-27T23:59:59.000Z","amount":3000,`
        + `"outcome":"succeeded","cycle":1,"version":1,"notice":"one","violations":[]},`
        + `{"id":"b","at":"2027-03-30T22:59:59.000Z","amount":3000,"outcome":"unknown","cycle":2,`
        + `"version":1,"notice":"two","violations":[]},`
        + `{"id":"c","at":"2027-03-30T23:00:00.000Z","amount":3000,"outcome":"unknown","cycle":3,`
        + `"version":1,"notice":"three","violations":[]}]}`,
    )
  })
}

test "a notice period of 24 hours isn't shortened when the clocks go forward" with scenarios {
  with_tool(() => {
    terms = `"starts": "2027-01-04", "period": {"weeks": 2}, "time_zone": "America/New_York"`
    history: List<Text> = [notice("03-13T17:00:00", "n", 3000, due: "03-14T04:00:00")]
    write_bills(rules_json, 3000, history, terms)
    expect decide("03-14T16:00:00", "3000") == prints(
      1,
      `{"approved":false,"cycle":5,"version":1,"notice":"n","refusals":["notice_too_recent"],`
        + `"earliest_retry":{"at":"2027-03-14T17:00:00.000Z","cycle":5,"notice":"n"}}`,
    )
  })
}

// Notices and bills

test "a bill that was taken before its cycle began isn't approved again" with scenarios {
  with_tool(() => {
    write_bills(cycle_rules, 10_000, [
      notice("01-20", "feb", 3000, due: "02-01"),
      attempt("01-31", "a", 3000, named: "feb"),
      event("02-01", "succeeded", "a"),
    ])
    expect decide("02-02", "3000")
      == prints(1, `{"approved":false,"cycle":2,"version":1,"refusals":["notice_used"]}`)
  })
}

test "a bill that's taken early doesn't use up another bill's notice" with scenarios {
  with_tool(() => {
    write_bills(cycle_rules, 10_000, [
      notice("01-02", "big", 3000, due: "01-05"),
      notice("01-02", "small", 500, due: "01-10"),
      attempt("01-06", "a", 500, named: "small"),
      attempt("01-07", "b", 3000),
    ])
    expect run_command("replay rules bills") == prints(
      1,
      `{"revoked":false,"versions":[{"number":1,"limit":10000,"since":"2027-01-01T00:00:00.000Z"}],`
        + `"cycles":[{"cycle":1,"first_day":"2027-01-01","collected":0,"unknown":3500}],`
        + `"attempts":[{"id":"a","at":"2027-01-06T09:00:00.000Z","amount":500,"outcome":"unknown",`
        + `"cycle":1,"version":1,"notice":"small","violations":["notice_not_due"]},`
        + `{"id":"b","at":"2027-01-07T09:00:00.000Z","amount":3000,"outcome":"unknown",`
        + `"cycle":1,"version":1,"notice":"big","violations":[]}]}`,
    )
  })
}

test "a named charge waits for its own notice, though another would do" with scenarios {
  with_tool(() => {
    write_bills(cycle_rules, 10_000, [
      notice("01-02", "big", 3000, due: "01-05"),
      notice("01-02", "small", 500, due: "01-10"),
    ])
    expect decide("01-06", "500 --notice small") == prints(
      1,
      `{"approved":false,"cycle":1,"version":1,"notice":"small","refusals":["notice_not_due"],`
        + `"earliest_retry":{"at":"2027-01-10T09:00:00.000Z","cycle":1,"notice":"small"}}`,
    )
    expect decide("01-10", "500 --notice small")
      == prints(0, `{"approved":true,"cycle":1,"version":1,"notice":"small","refusals":[]}`)
  })
}

test "a notice that attempts share stays used until all of them have failed" with scenarios {
  with_tool(() => {
    shared_notice: List<Text> = [
      notice("01-02", "jan", 3000, due: "01-05"),
      attempt("01-05", "a", 3000, named: "jan"),
      attempt("01-06", "b", 3000, named: "jan"),
      failed("01-07", "a"),
    ]
    write_bills(cycle_rules, 10_000, shared_notice)
    expect decide("01-12", "3000 --notice jan") == prints(
      1,
      `{"approved":false,"cycle":1,"version":1,"notice":"jan","refusals":["notice_used"]}`,
    )

    write_bills(cycle_rules, 10_000, shared_notice + [failed("01-08", "b")])
    expect decide("01-12", "3000 --notice jan") == prints(
      1,
      `{"approved":false,"cycle":1,"version":1,"notice":"jan","refusals":["retries_exhausted"]}`,
    )
  })
}

test "a named notice lapses with its cycle, and no other is offered" with scenarios {
  with_tool(() => {
    write_bills(cycle_rules, 10_000, [
      notice("01-02", "jan", 3000, due: "01-05"),
      notice("01-20", "feb", 3000, due: "02-05"),
    ])
    expect decide("02-02", "3000 --notice jan") == prints(
      1,
      `{"approved":false,"cycle":2,"version":1,"notice":"jan","refusals":["notice_lapsed"]}`,
    )
  })
}

test "naming a notice that hasn't been sent is bad input" with scenarios {
  with_tool(() => {
    unknown = "no earlier event of the right kind has this id"
    write_bills(cycle_rules, 10_000, [notice("01-02", "jan", 3000, due: "01-05")])
    expect decide("01-05", "3000 --notice feb")
      == complains("can't decide a charge at 2027-01-05T09:00:00.000Z: {unknown}")

    write_bills(cycle_rules, 10_000, [
      notice("01-06", "jan", 3000, due: "01-07"),
      attempt("01-05", "a", 3000, "jan"),
    ])
    expect run_command("replay rules bills") == complains("bills: history[1]: {unknown}")
  })
}

test "a paid bill isn't approved again, however its notice is corrected" with scenarios {
  with_tool(() => {
    write_bills(cycle_rules, 10_000, [
      notice("01-02", "jan", 3000, due: "01-05"),
      attempt("01-05", "a", 3000),
      event("01-06", "succeeded", "a"),
      event("01-07", "withdraw_notice", "jan"),
      notice("01-07", "jan-2", 3000, due: "01-20", replaces: "jan"),
      notice("01-10", "jan-3", 3000, due: "02-03", replaces: "jan-2"),
    ])
    expect decide("02-03", "3000 --notice jan-3") == prints(
      1,
      `{"approved":false,"cycle":2,"version":1,"notice":"jan-3","refusals":["notice_used"]}`,
    )
    expect decide("02-03", "3000")
      == prints(1, `{"approved":false,"cycle":2,"version":1,"refusals":["notice_used"]}`)
  })
}

test "a bill whose attempt fails is retried under its correction" with scenarios {
  with_tool(() => {
    write_bills(cycle_rules, 10_000, [
      notice("01-02", "jan", 3000, due: "01-05"),
      attempt("01-05", "a", 3000, named: "jan"),
      notice("01-06", "jan-2", 2800, due: "01-08", replaces: "jan"),
      failed("01-07", "a"),
    ])
    expect decide("01-08", "2800") == prints(
      1,
      `{"approved":false,"cycle":1,"version":1,"notice":"jan-2","refusals":["retry_too_soon"],`
        + `"earliest_retry":{"at":"2027-01-09T09:00:00.000Z","cycle":1,"notice":"jan-2"}}`,
    )
  })
}

test "replacing a notice that's unknown or already replaced is bad input" with scenarios {
  (replaces, problem) = each(
    ("jan", "the notice that this one replaces has already been replaced"),
    ("dec", "no earlier event of the right kind has this id"),
    ("jan-3", "no earlier event of the right kind has this id"),
  )
  with_tool(() => {
    write_bills(cycle_rules, 10_000, [
      notice("01-02", "jan", 3000, due: "01-05"),
      notice("01-03", "jan-2", 2800, due: "01-08", replaces: "jan"),
      notice("01-04", "jan-3", 2900, due: "01-08", replaces),
    ])
    expect run_command("replay rules bills") == complains("bills: history[2]: {problem}")
  })
}

test "only a charge above the threshold needs confirming, and none may be above its notice"
    with scenarios {
  with_tool(() => {
    write_bills(rules_json, 50000, [
      notice("01-01", "at", 10000, due: "01-05"),
      notice("01-01", "over", 10001, due: "01-05"),
      notice("01-01", "agreed", 10001, due: "01-05"),
      notice("01-01", "small", 500, due: "01-05"),
      event("01-02", "confirm_notice", "agreed"),
      attempt("01-05", "a", 10000, named: "at"),
      attempt("01-05", "b", 10001, named: "over"),
      attempt("01-05", "c", 10001, named: "agreed"),
      attempt("01-05", "d", 501, named: "small"),
    ])
    expect run_command("replay rules bills") == prints(
      1,
      `{"revoked":false,"versions":[{"number":1,"limit":50000,`
        + `"since":"2027-01-01T00:00:00.000Z"}],`
        + `"cycles":[{"cycle":1,"first_day":"2027-01-01","collected":0,"unknown":30503}],`
        + `"attempts":[{"id":"a","at":"2027-01-05T09:00:00.000Z","amount":10000,`
        + `"outcome":"unknown","cycle":1,"version":1,"notice":"at","violations":[]},`
        + `{"id":"b","at":"2027-01-05T09:00:00.000Z","amount":10001,"outcome":"unknown",`
        + `"cycle":1,"version":1,"notice":"over","violations":["needs_confirmation"]},`
        + `{"id":"c","at":"2027-01-05T09:00:00.000Z","amount":10001,"outcome":"unknown",`
        + `"cycle":1,"version":1,"notice":"agreed","violations":[]},`
        + `{"id":"d","at":"2027-01-05T09:00:00.000Z","amount":501,"outcome":"unknown","cycle":1,`
        + `"version":1,"notice":"small","violations":["above_notice"]}]}`,
    )
  })
}

// Amendments

test "a waiting raise that's withdrawn makes no version, and can't be confirmed" with scenarios {
  with_tool(() => {
    write_bills(cycle_rules, 3000, [
      amend("01-02", "up", 4000),
      withdraw("01-03", "up"),
      confirm("01-04", "up"),
    ])
    expect run_command("replay rules bills")
      == prints(0, signed_at_3000 + `],"cycles":[],"attempts":[]}`)
  })
}

test "a raise that's withdrawn no longer covers the charge that was announced" with scenarios {
  with_tool(() => {
    later: List<Text> = [notice("01-10", "jan", 4000, due: "01-20"), withdraw("01-12", "up")]
    write_bills(cycle_rules, 3000, raised_to_4000("up") + later)
    expect decide("01-20", "4000 --notice jan") == prints(
      1,
      `{"approved":false,"cycle":1,"version":3,"notice":"jan","refusals":["over_limit"]}`,
    )
  })
}

test "a raise that's withdrawn twice makes one version, and its charge stands" with scenarios {
  with_tool(() => {
    later: List<Text> = [
      notice("01-10", "jan", 4000, due: "01-20"),
      attempt("01-20", "jan-1", 4000, named: "jan"),
      withdraw("01-21", "up"),
      event("01-22", "succeeded", "jan-1"),
      withdraw("01-23", "up"),
    ]
    write_bills(cycle_rules, 3000, raised_to_4000("up") + later)
    expect run_command("replay rules bills") == prints(
      0,
      signed_at_3000
        + `,{"number":2,"limit":4000,"since":"2027-01-03T09:00:00.000Z","amendment":"up"},`
        + `{"number":3,"limit":3000,"since":"2027-01-21T09:00:00.000Z","withdraws":"up"}],`
        + `"cycles":[{"cycle":1,"first_day":"2027-01-01","collected":4000,"unknown":0}],`
        + `"attempts":[{"id":"jan-1","at":"2027-01-20T09:00:00.000Z","amount":4000,`
        + `"outcome":"succeeded","cycle":1,"version":2,"notice":"jan","violations":[]}]}`,
    )
  })
}

test "a merchant can go back only one step" with scenarios {
  with_tool(() => {
    later: List<Text> = [
      amend("01-04", "second", 5000),
      confirm("01-05", "second"),
      withdraw("01-06", "first"),
      withdraw("01-07", "second"),
      withdraw("01-08", "first"),
    ]
    write_bills(cycle_rules, 3000, raised_to_4000("first") + later)
    expect run_command("replay rules bills") == prints(
      0,
      signed_at_3000
        + `,{"number":2,"limit":4000,"since":"2027-01-03T09:00:00.000Z","amendment":"first"},`
        + `{"number":3,"limit":5000,"since":"2027-01-05T09:00:00.000Z","amendment":"second"},`
        + `{"number":4,"limit":4000,"since":"2027-01-07T09:00:00.000Z","withdraws":"second"}],`
        + `"cycles":[],"attempts":[]}`,
    )
  })
}

test "going back drops the raise that's waiting" with scenarios {
  with_tool(() => {
    later: List<Text> = [
      amend("01-04", "second", 5000),
      withdraw("01-05", "first"),
      confirm("01-06", "second"),
    ]
    write_bills(cycle_rules, 3000, raised_to_4000("first") + later)
    expect run_command("replay rules bills") == prints(
      0,
      signed_at_3000
        + `,{"number":2,"limit":4000,"since":"2027-01-03T09:00:00.000Z","amendment":"first"},`
        + `{"number":3,"limit":3000,"since":"2027-01-05T09:00:00.000Z","withdraws":"first"}],`
        + `"cycles":[],"attempts":[]}`,
    )
  })
}

test "withdrawing a raise that was replaced leaves its replacement waiting" with scenarios {
  with_tool(() => {
    history: List<Text> = [
      amend("01-02", "typo", 40_000),
      amend("01-03", "up", 4000),
      withdraw("01-04", "typo"),
      confirm("01-05", "up"),
      notice("01-10", "jan", 4000, due: "01-20"),
    ]
    write_bills(cycle_rules, 3000, history)
    expect decide("01-20", "4000 --notice jan")
      == prints(0, `{"approved":true,"cycle":1,"version":2,"notice":"jan","refusals":[]}`)
  })
}

test "a raise that's withdrawn in February no longer covers January's retry" with scenarios {
  with_tool(() => {
    later: List<Text> = [
      notice("01-10", "jan", 4000, due: "01-29"),
      attempt("01-29", "jan-1", 4000, named: "jan"),
      failed("01-31", "jan-1"),
      withdraw("02-01", "up"),
    ]
    write_bills(window_rules, 3000, raised_to_4000("up") + later)
    expect decide("02-02", "4000 --notice jan") == prints(
      1,
      `{"approved":false,"cycle":1,"version":3,"notice":"jan","refusals":["over_limit"]}`,
    )
  })
}

test "withdrawing an amendment by a notice's id is bad input" with scenarios {
  with_tool(() => {
    write_bills(cycle_rules, 3000, [
      notice("01-10", "jan", 4000, due: "01-20"),
      withdraw("01-11", "jan"),
    ])
    expect run_command("replay rules bills")
      == complains("bills: history[1]: no earlier event of the right kind has this id")
  })
}

test "a withdrawn cut shows as a waiting raise, and as a version once confirmed" with scenarios {
  with_tool(() => {
    history: List<Text> = [
      amend("01-02", "cut", 2000),
      withdraw("01-03", "cut"),
      withdraw("01-04", "cut"),
    ]
    up_to_cut = signed_at_3000
      + `,{"number":2,"limit":2000,"since":"2027-01-02T09:00:00.000Z","amendment":"cut"}`
    write_bills(cycle_rules, 3000, history)
    expect run_command("replay rules bills") == prints(
      0,
      up_to_cut + `],"unconfirmed_raise":{"id":"cut","limit":3000},"cycles":[],"attempts":[]}`,
    )

    write_bills(cycle_rules, 3000, history + [confirm("01-05", "cut")])
    expect run_command("replay rules bills") == prints(
      0,
      up_to_cut
        + `,{"number":3,"limit":3000,"since":"2027-01-05T09:00:00.000Z","withdraws":"cut"}],`
        + `"cycles":[],"attempts":[]}`,
    )
  })
}

test "a cut's confirmation that's delivered again doesn't undo the cut" with scenarios {
  with_tool(() => {
    history: List<Text> = [
      notice("01-01", "jan", 3000, due: "01-05"),
      amend("01-02", "cut", 1000),
      confirm("01-02", "cut"),
      withdraw("01-03", "cut"),
      confirm("01-04", "cut"),
    ]
    write_bills(cycle_rules, 3000, history)
    expect decide("01-05", "3000 --notice jan") == prints(
      1,
      `{"approved":false,"cycle":1,"version":2,"notice":"jan","refusals":["over_limit"]}`,
    )
  })
}

test "withdrawing a confirmed cut leaves a raise waiting, and other cuts go back" with scenarios {
  with_tool(() => {
    history: List<Text> = [
      amend("01-02", "cut", 1000),
      confirm("01-03", "cut"),
      amend("01-04", "up", 4000),
      withdraw("01-05", "cut"),
      confirm("01-06", "cut"),
      confirm("01-07", "up"),
      amend("01-08", "slip", 400),
      withdraw("01-09", "slip"),
      confirm("01-10", "slip"),
    ]
    write_bills(cycle_rules, 3000, history)
    expect run_command("replay rules bills") == prints(
      0,
      signed_at_3000
        + `,{"number":2,"limit":1000,"since":"2027-01-02T09:00:00.000Z","amendment":"cut"},`
        + `{"number":3,"limit":4000,"since":"2027-01-07T09:00:00.000Z","amendment":"up"},`
        + `{"number":4,"limit":400,"since":"2027-01-08T09:00:00.000Z","amendment":"slip"},`
        + `{"number":5,"limit":4000,"since":"2027-01-10T09:00:00.000Z","withdraws":"slip"}],`
        + `"cycles":[],"attempts":[]}`,
    )
  })
}

test "an amendment that changes nothing goes back at once, and a withdrawn cut stays withdrawn"
    with scenarios {
  with_tool(() => {
    write_bills(rules_json, 3000, [
      amend("01-02", "same", 3000),
      confirm("01-03", "same"),
      withdraw("01-04", "same"),
      amend("01-05", "cut", 1000),
      withdraw("01-06", "cut"),
      amend("01-07", "up", 2000),
      withdraw("01-08", "cut"),
      confirm("01-09", "cut"),
    ])
    expect run_command("replay rules bills") == prints(
      0,
      `{"revoked":false,"versions":[{"number":1,"limit":3000,"since":"2027-01-01T00:00:00.000Z"},`
        + `{"number":2,"limit":3000,"since":"2027-01-02T09:00:00.000Z","amendment":"same"},`
        + `{"number":3,"limit":3000,"since":"2027-01-04T09:00:00.000Z","withdraws":"same"},`
        + `{"number":4,"limit":1000,"since":"2027-01-05T09:00:00.000Z","amendment":"cut"}],`
        + `"unconfirmed_raise":{"id":"up","limit":2000},"cycles":[],`
        + `"attempts":[]}`,
    )
  })
}

// Pauses

test "a short pause doesn't end one that has no end" with scenarios {
  with_tool(() => {
    write_bills(cycle_rules, 3000, [
      notice("01-01", "jan", 3000, due: "01-05"),
      pause("01-02"),
      pause("01-03", until: "01-04"),
    ])
    expect decide("01-05", "3000 --notice jan") == prints(1, paused + "}")
  })
}

test "a pause outlasts a resume in the same microsecond, whichever is listed first" with scenarios {
  (paused_at, resumed_at) = each(("00Z", "00Z"), ("00.000000900Z", "00.000000100Z"))
  tie: List<Text> = [
    pause("01-03").replace("00Z", paused_at),
    event("01-03", "resume").replace("00Z", resumed_at),
  ]
  listed = each(tie, tie.reversed())
  with_tool(() => {
    write_bills(cycle_rules, 3000, [notice("01-01", "jan", 3000, due: "01-05")] + listed)
    expect decide("01-05", "3000 --notice jan") == prints(1, paused + "}")
  })
}

test "a resume and a shorter pause at the same instant leave the shorter pause" with scenarios {
  tie: List<Text> = [pause("01-03", until: "01-10"), event("01-03", "resume")]
  listed = each(tie, tie.reversed())
  with_tool(() => {
    earlier: List<Text> = [notice("01-01", "jan", 3000, due: "01-05"), pause("01-02")]
    write_bills(cycle_rules, 3000, earlier + listed + [pause("01-04", until: "01-07")])
    expect decide("01-05", "3000 --notice jan") == prints(
      1,
      paused + `,"earliest_retry":{"at":"2027-01-10T09:00:00.000Z","cycle":1,"notice":"jan"}}`,
    )
  })
}

// Retries without a window

test "once a cycle's retries have run out, the next cycle's notice is offered" with scenarios {
  with_tool(() => {
    write_bills(rules_json, 3000, [
      notice("01-01", "jan", 3000, due: "01-05"),
      notice("01-01", "feb", 3000, due: "02-05"),
      attempt("01-05", "a", 3000),
      failed("01-06", "a"),
      attempt("01-08", "b", 3000),
      failed("01-09", "b"),
      attempt("01-13", "c", 3000),
      failed("01-14", "c"),
    ])
    expect decide("01-18", "3000") == prints(
      1,
      `{"approved":false,"cycle":1,"version":1,"notice":"jan","refusals":["retries_exhausted"],`
        + `"earliest_retry":{"at":"2027-02-05T09:00:00.000Z","cycle":2,"notice":"feb"}}`,
    )
  })
}

test "without a window, a final decline outlasts an update, but not its cycle" with scenarios {
  with_tool(() => {
    terms = `"starts": "2027-01-01", "period": {"days": 10}, "time_zone": "UTC"`
    history: List<Text> = [
      notice("01-01", "n1", 3000, due: "01-05"),
      notice("01-01", "n2", 3000, due: "01-11"),
      attempt("01-05", "a", 3000),
      failed("01-06", "a", "account_closed"),
      event("01-07", "account_updated", "u"),
    ]
    write_bills(rules_json, 3000, history, terms)
    expect decide("01-09", "3000") == prints(
      1,
      `{"approved":false,"cycle":1,"version":1,"notice":"n1","refusals":["final_decline"],`
        + `"earliest_retry":{"at":"2027-01-11T09:00:00.000Z","cycle":2,"notice":"n2"}}`,
    )
  })
}

// Retries with a window

test "a retry is offered after its notice and its cycle have ended" with scenarios {
  with_tool(() => {
    rules = window_rules.replace("}", `, "notice_valid_for": "3d"}`)
    write_bills(rules, 3000, january_bill_fails())
    expect decide("02-01", "3000 --notice jan") == prints(
      1,
      `{"approved":false,"cycle":1,"version":1,"notice":"jan","refusals":["retry_too_soon"],`
        + `"earliest_retry":{"at":"2027-02-02T09:00:00.000Z","cycle":1,"notice":"jan"}}`,
    )
  })
}

test "January's retries count in January, beside February's charge" with scenarios {
  with_tool(() => {
    later: List<Text> = [
      notice("01-31", "feb", 3000, due: "02-01"),
      attempt("02-01", "b", 3000, named: "feb"),
      attempt("02-02", "c", 3000, named: "jan"),
      event("02-03", "succeeded", "b"),
      failed("02-04", "c"),
      attempt("02-08", "d", 3000, named: "jan"),
    ]
    write_bills(window_rules, 3000, january_bill_fails() + later)
    expect run_command("replay rules bills") == prints(
      0,
      signed_at_3000
        + `],"cycles":[{"cycle":1,"first_day":"2027-01-01","collected":0,"unknown":3000},`
        + `{"cycle":2,"first_day":"2027-02-01","collected":3000,"unknown":0}],`
        + `"attempts":[{"id":"a","at":"2027-01-29T09:00:00.000Z","amount":3000,"outcome":"failed",`
        + `"cycle":1,"version":1,"notice":"jan","violations":[]},`
        + `{"id":"b","at":"2027-02-01T09:00:00.000Z","amount":3000,"outcome":"succeeded",`
        + `"cycle":2,"version":1,"notice":"feb","violations":[]},`
        + `{"id":"c","at":"2027-02-02T09:00:00.000Z","amount":3000,"outcome":"failed",`
        + `"cycle":1,"version":1,"notice":"jan","violations":[]},`
        + `{"id":"d","at":"2027-02-08T09:00:00.000Z","amount":3000,"outcome":"unknown",`
        + `"cycle":1,"version":1,"notice":"jan","violations":[]}]}`,
    )
  })
}

test "a raise in February gives January's retry no room" with scenarios {
  with_tool(() => {
    later: List<Text> = [
      notice("01-30", "extra", 1000, due: "01-31"),
      attempt("01-31", "b", 1000, named: "extra"),
      amend("02-01", "up", 6000),
      confirm("02-01", "up"),
    ]
    write_bills(window_rules, 3000, january_bill_fails() + later)
    expect decide("02-02", "3000 --notice jan") == prints(
      1,
      `{"approved":false,"cycle":1,"version":1,"notice":"jan","refusals":["over_limit"]}`,
    )
  })
}

test "a cut and a pause in February apply to January's retry" with scenarios {
  with_tool(() => {
    later: List<Text> = [amend("02-01", "down", 2000), pause("02-01", until: "02-06")]
    write_bills(window_rules, 3000, january_bill_fails() + later)
    expect decide("02-03", "2000 --notice jan") == prints(
      1,
      `{"approved":false,"cycle":1,"version":2,"notice":"jan","refusals":["paused"],`
        + `"earliest_retry":{"at":"2027-02-06T09:00:00.000Z","cycle":1,"notice":"jan"}}`,
    )
  })
}

test "neither a correction nor another failure extends the window" with scenarios {
  with_tool(() => {
    later: List<Text> = [
      notice("02-01", "jan2", 3000, due: "02-10", replaces: "jan"),
      attempt("02-10", "b", 3000, named: "jan2"),
      failed("02-11", "b"),
    ]
    write_bills(window_rules, 3000, january_bill_fails() + later)
    expect decide("02-14", "3000 --notice jan2") == prints(
      1,
      `{"approved":false,"cycle":2,"version":1,"notice":"jan2","refusals":["retry_window_closed"]}`,
    )
  })
}

test "new bank details clear a final decline, which still counts as a failure" with scenarios {
  with_tool(() => {
    history: List<Text> = [
      notice("01-20", "jan", 3000, due: "01-29"),
      notice("01-20", "fee", 500, due: "01-29"),
      notice("01-20", "feb", 3000, due: "02-01"),
      attempt("01-29", "a", 3000, named: "jan"),
      attempt("01-29", "b", 500, named: "fee"),
      failed("01-31", "a", "account_closed"),
      attempt("02-01", "c", 3000, named: "feb"),
      event("02-02", "account_updated"),
      failed("02-03", "b", "account_closed"),
      attempt("02-03", "d", 3000, named: "jan"),
      attempt("02-04", "e", 500, named: "fee"),
    ]
    write_bills(window_rules, 3500, history)
    expect run_command("replay rules bills") == prints(
      1,
      `{"revoked":false,"versions":[{"number":1,"limit":3500,"since":"2027-01-01T00:00:00.000Z"}],`
        + `"cycles":[{"cycle":1,"first_day":"2027-01-01","collected":0,"unknown":3500},`
        + `{"cycle":2,"first_day":"2027-02-01","collected":0,"unknown":3000}],`
        + `"attempts":[{"id":"a","at":"2027-01-29T09:00:00.000Z","amount":3000,"outcome":"failed",`
        + `"cycle":1,"version":1,"notice":"jan","violations":[]},`
        + `{"id":"b","at":"2027-01-29T09:00:00.000Z","amount":500,"outcome":"failed",`
        + `"cycle":1,"version":1,"notice":"fee","violations":[]},`
        + `{"id":"c","at":"2027-02-01T09:00:00.000Z","amount":3000,"outcome":"unknown",`
        + `"cycle":2,"version":1,"notice":"feb","violations":["final_decline"]},`
        + `{"id":"d","at":"2027-02-03T09:00:00.000Z","amount":3000,"outcome":"unknown",`
        + `"cycle":1,"version":1,"notice":"jan","violations":[]},`
        + `{"id":"e","at":"2027-02-04T09:00:00.000Z","amount":500,"outcome":"unknown",`
        + `"cycle":1,"version":1,"notice":"fee","violations":["retry_too_soon"]}]}`,
    )
  })
}

test "an attempt that came too late earns no late retry" with scenarios {
  with_tool(() => {
    write_bills(window_rules, 3000, [
      notice("01-20", "jan", 3000, due: "01-29"),
      attempt("02-01", "a", 3000, named: "jan"),
      failed("02-02", "a"),
    ])
    expect decide("02-05", "3000 --notice jan") == prints(
      1,
      `{"approved":false,"cycle":1,"version":1,"notice":"jan","refusals":["notice_lapsed"]}`,
    )
  })
}

test "with a window, naming no notice is bad input" with scenarios {
  with_tool(() => {
    unnamed = "with a retry_window, each attempt and charge has to name its notice"
    write_bills(window_rules, 3000, january_bill_fails())
    expect decide("02-02", "3000")
      == complains("can't decide a charge at 2027-02-02T09:00:00.000Z: {unnamed}")

    write_bills(window_rules, 3000, [
      notice("01-20", "jan", 3000, due: "01-29"),
      attempt("01-29", "a", 3000),
    ])
    expect run_command("replay rules bills") == complains("bills: history[1]: {unnamed}")
  })
}

test "README.md's late retry is approved in February, and belongs to January" with scenarios {
  with_tool(() => {
    write_file("rules", window_rules_json)
    write_file("bills", late_json)
    expect decide("02-02", "3000 --notice jan")
      == prints(0, `{"approved":true,"cycle":1,"version":1,"notice":"jan","refusals":[]}`)
  })
}

test "what's taken unlawfully in February uses February's limit" with scenarios {
  due = each("01-05", "03-05")
  with_tool(() => {
    write_bills(window_rules, 3000, [
      notice("01-01", "other", 3000, due),
      notice("01-01", "feb", 3000, due: "02-05"),
      attempt("02-04", "a", 3000, named: "other"),
      event("02-04", "succeeded", "a"),
    ])
    expect decide("02-05", "3000 --notice feb") == prints(
      1,
      `{"approved":false,"cycle":2,"version":1,"notice":"feb","refusals":["over_limit"]}`,
    )
  })
}

test "an unlawful attempt counts once where it's made, until it fails" with scenarios {
  with_tool(() => {
    write_bills(window_rules, 3000, [
      notice("01-01", "mar", 2000, due: "03-05"),
      notice("01-01", "x", 1000, due: "02-05"),
      notice("01-01", "y", 500, due: "02-05"),
      notice("01-01", "z", 1500, due: "02-05"),
      attempt("02-04", "a", 2000, named: "mar"),
      attempt("02-04", "b", 1000, named: "x"),
      attempt("02-05", "c", 500, named: "y"),
      failed("02-06", "a"),
      attempt("02-06", "d", 1500, named: "z"),
    ])
    expect run_command("replay rules bills") == prints(
      1,
      signed_at_3000
        + `],"cycles":[{"cycle":2,"first_day":"2027-02-01","collected":0,"unknown":3000},`
        + `{"cycle":3,"first_day":"2027-03-01","collected":0,"unknown":0}],`
        + `"attempts":[{"id":"a","at":"2027-02-04T09:00:00.000Z","amount":2000,"outcome":"failed",`
        + `"cycle":3,"version":1,"notice":"mar","violations":["notice_not_due"]},`
        + `{"id":"b","at":"2027-02-04T09:00:00.000Z","amount":1000,"outcome":"unknown",`
        + `"cycle":2,"version":1,"notice":"x","violations":["notice_not_due"]},`
        + `{"id":"c","at":"2027-02-05T09:00:00.000Z","amount":500,"outcome":"unknown",`
        + `"cycle":2,"version":1,"notice":"y","violations":["over_limit"]},`
        + `{"id":"d","at":"2027-02-06T09:00:00.000Z","amount":1500,"outcome":"unknown",`
        + `"cycle":2,"version":1,"notice":"z","violations":[]}]}`,
    )
  })
}

test "an update that's delivered again doesn't reopen a closed account" with scenarios {
  with_tool(() => {
    write_bills(window_rules, 3000, [
      notice("01-01", "jan", 3000, due: "01-05"),
      notice("01-01", "fee", 500, due: "01-08"),
      event("01-03", "account_updated", "u1"),
      attempt("01-05", "a", 2500, named: "jan"),
      failed("01-06", "a", "account_closed"),
      event("01-07", "account_updated", "u1"),
      attempt("01-08", "b", 2500, named: "jan"),
      event("01-09", "account_updated", "u2"),
      attempt("01-09", "c", 500, named: "fee"),
    ])
    expect run_command("replay rules bills") == prints(
      1,
      signed_at_3000
        + `],"cycles":[{"cycle":1,"first_day":"2027-01-01","collected":0,"unknown":3000}],`
        + `"attempts":[{"id":"a","at":"2027-01-05T09:00:00.000Z","amount":2500,"outcome":"failed",`
        + `"cycle":1,"version":1,"notice":"jan","violations":[]},`
        + `{"id":"b","at":"2027-01-08T09:00:00.000Z","amount":2500,"outcome":"unknown",`
        + `"cycle":1,"version":1,"notice":"jan","violations":["final_decline"]},`
        + `{"id":"c","at":"2027-01-09T09:00:00.000Z","amount":500,"outcome":"unknown",`
        + `"cycle":1,"version":1,"notice":"fee","violations":[]}]}`,
    )
  })
}

test "with a window, neither a resume nor new details undo a revocation" with scenarios {
  with_tool(() => {
    write_bills(window_rules, 3000, [
      notice("01-01", "jan", 3000, due: "01-29"),
      attempt("01-29", "a", 3000, named: "jan"),
      failed("01-31", "a"),
      event("02-01", "revoke"),
      event("02-02", "resume"),
      event("02-02", "account_updated", "u"),
    ])
    expect decide("02-03", "3000 --notice jan")
      == prints(1, `{"approved":false,"cycle":1,"version":1,"notice":"jan","refusals":["revoked"]}`)
  })
}
