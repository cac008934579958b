// These tests run the real main on a simulated machine.
import server/scenarios { CommandResult, run_command, start_command, write_file }

const rules_json: Str = embed "../examples/rules.json"
const gym_json: Str = embed "../examples/gym.json"

fn with_tool(scene: fn()) {
  scenarios.run(main, autostart: false, files: [("rules", rules_json), ("gym", gym_json)], scene)
}

// Puts more events at the top of the example's history.
fn add_to_gym(events: Str) {
  write_file("gym", gym_json.replace(`"history": [`, `"history": [` + events + ","))
}

fn prints(exit_code: u8, answer: Str) -> CommandResult {
  CommandResult { exit_code, stdout: "{json.pretty(answer)}\n" }
}

fn complains(message: Str) -> CommandResult {
  CommandResult { exit_code: 2, stderr: "mandate: {message}\n" }
}

test "a retry is refused until the time that the refusal gives" with scenarios {
  with_tool(() => {
    expect run_command("decide rules gym 4500 --at 2026-11-08T11:59:59Z") == prints(
      1,
      `{"approved":false,"cycle":2,"version":2,"notice":"nov","refusals":["retry_too_soon"],`
        + `"earliest_retry":{"at":"2026-11-08T12:00:00.000Z","cycle":2,"notice":"nov"}}`,
    )
    expect run_command("decide rules gym 4500 --at 2026-11-08T12:00:00.000Z")
      == prints(0, `{"approved":true,"cycle":2,"version":2,"notice":"nov","refusals":[]}`)
  })
}

test "the retry time isn't rounded down" with scenarios {
  with_tool(() => {
    write_file("gym", gym_json.replace("11-06T12:00:00Z", "11-06T12:00:00.000001Z"))
    expect run_command("decide rules gym 4500 --at 2026-11-07T00:00:00Z").stdout
      .contains("2026-11-08T12:00:00.000001Z")
  })
}

test "a retry in a later cycle names that cycle and its notice" with scenarios {
  with_tool(() => {
    add_to_gym(
      `{"at": "2026-11-30T09:00:00Z", "type": "notice", "id": "dec", "amount": 4500, `
        + `"due": "2026-12-05T09:00:00Z"}`
    )
    expect run_command("decide rules gym 4500 --at 2026-11-30T09:00:00Z") == prints(
      1,
      `{"approved":false,"cycle":2,"version":2,"notice":"nov","refusals":["notice_lapsed"],`
        + `"earliest_retry":{"at":"2026-12-05T09:00:00.000Z","cycle":3,"notice":"dec"}}`,
    )
  })
}

test "a charge with no time is made now" with scenarios {
  with_tool(() => {
    history = `"history": [{"at": "{now}", "type": "revoke"}]`.replace(`{now}`, "{Clock.now()}")
    write_file(
      "revoked",
      `{"starts": "1900-01-01", "period": {"months": 6000}, "time_zone": "UTC", "limit": 1, `
        + history
        + "}",
    )
    expect run_command("decide rules revoked 1")
      == prints(1, `{"approved":false,"cycle":1,"version":1,"refusals":["revoked","no_notice"]}`)
  })
}

test "a charge with no time isn't moved forward to a notice or an event" with scenarios {
  with_tool(() => {
    soon = "{Clock.now() + 1m}"
    add_to_gym(
      `{"at": "2026-12-01T00:00:00Z", "type": "notice", "id": "soon", "amount": 1, "due": "TIME"}`.replace(
        "TIME",
        soon,
      )
    )
    early = run_command("decide rules gym 1")
    expect early.exit_code == 1 and early.stdout.contains("notice_not_due")

    add_to_gym(`{"at": "TIME", "type": "resume"}`.replace("TIME", soon))
    expect run_command("decide rules gym 1").exit_code == 2
  })
}

test "bad input gets no answer, and says where the mistake is" with scenarios {
  with_tool(() => {
    write_file("twice", gym_json.replace("nov-1", "oct-1"))
    write_file("free", gym_json.replace(`"limit": 4000`, `"limit": 0`))
    expect run_command("decide x gym 1") == complains("x: no such file or folder")
    expect run_command("decide rules free 1") == complains(`free: "limit": must be at least 1`)
    expect run_command("decide rules twice 1")
      == complains("twice: history[6]: an earlier event of this kind has the same id")
    expect run_command("decide rules gym 1 --at 2026-11-01T00:00:00Z") == complains(
      "can't decide a charge at 2026-11-01T00:00:00.000Z: the history already has a later event"
    )
    expect run_command("replay rules twice")
      == complains("twice: history[6]: an earlier event of this kind has the same id")
    expect run_command("decide gym gym 1").exit_code == 2
    expect run_command("decide rules gym 0").exit_code == 2
  })
}

test "a bad time zone or expiry is named in the complaint" with scenarios {
  with_tool(() => {
    write_file("zone", gym_json.replace("Europe/London", "London"))
    write_file("term", gym_json.replace(`"period"`, `"expires": "2026-10-01", "period"`))
    expect run_command("replay rules zone")
      == complains(`zone: "time_zone": must be a zone's name, such as Europe/London`)
    expect run_command("replay rules term")
      == complains(`term: "expires": must be after the day that the mandate starts`)
  })
}

test "an approval that can't be printed doesn't exit with 0" with scenarios {
  with_tool(() => {
    process = start_command("decide rules gym 4500 --at 2026-11-09T00:00:00Z")
    process.close_output()
    expect process.wait_for_exit(1m) == 3
  })
}

test "replay shows the versions, the cycles and what supports each attempt" with scenarios {
  with_tool(() => {
    expect run_command("replay rules gym") == prints(
      0,
      `{"revoked":false,"versions":[{"number":1,"limit":4000,"since":"2026-09-30T23:00:00.000Z"},`
        + `{"number":2,"limit":4500,"since":"2026-10-21T18:30:00.000Z","amendment":"new-price"}],`
        + `"cycles":[{"cycle":1,"first_day":"2026-10-01","collected":4000,"unknown":0},`
        + `{"cycle":2,"first_day":"2026-11-01","collected":0,"unknown":0}],`
        + `"attempts":[{"id":"oct-1","at":"2026-10-05T09:00:00.000Z","amount":4000,`
        + `"outcome":"succeeded","cycle":1,"version":1,"notice":"oct","violations":[]},`
        + `{"id":"nov-1","at":"2026-11-05T09:00:00.000Z","amount":4500,`
        + `"outcome":"failed","cycle":2,"version":2,"notice":"nov","violations":[]}]}`,
    )
  })
}

test "replay exits with 1 if an attempt broke the rules" with scenarios {
  with_tool(() => {
    write_file(
      "early",
      `{"starts":"2027-01-01","period":{"days":7},"time_zone":"UTC","limit":5,"history":[`
        + `{"at":"2026-12-31T00:00:00Z","type":"amend","id":"up","limit":9},`
        + `{"at":"2026-12-31T00:00:00Z","type":"revoke"},`
        + `{"at":"2026-12-31T00:00:00Z","type":"attempt","id":"a","amount":9}]}`,
    )
    expect run_command("replay rules early") == prints(
      1,
      `{"revoked":true,"versions":[{"number":1,"limit":5,"since":"2027-01-01T00:00:00.000Z"}],`
        + `"unconfirmed_raise":{"id":"up","limit":9},`
        + `"cycles":[{"cycle":0,"collected":0,"unknown":9}],`
        + `"attempts":[{"id":"a","at":"2026-12-31T00:00:00.000Z","amount":9,"outcome":"unknown",`
        + `"cycle":0,"version":1,"violations":["revoked","not_started","over_limit","no_notice"]}]}`,
    )
  })
}

test "an unlawful attempt among lawful ones exits with 1, however it ended" with scenarios {
  result = each(
    "",
    `, {"at": "2026-12-01T00:00:00Z", "type": "succeeded", "id": "extra"}`,
    `, {"at": "2026-12-01T00:00:00Z", "type": "failed", "id": "extra"}`,
  )
  (at, violation) =
    each(("2026-10-07T09:00:00Z", "notice_used"), ("2026-11-07T09:00:00Z", "retry_too_soon"))
  attempt = `{"at": "TIME", "type": "attempt", "id": "extra", "amount": 1}`.replace("TIME", at)
  with_tool(() => {
    add_to_gym(attempt + result)
    replayed = run_command("replay rules gym")
    expect replayed.exit_code == 1 and replayed.stdout.contains(violation)
  })
}

test "a stop that comes after every attempt refuses the next, but isn't a violation"
    with scenarios {
  (stop, refusal) = each(
    (`"type": "revoke"`, "revoked"),
    (`"type": "pause"`, "paused"),
    (`"type": "withdraw_notice", "id": "nov"`, "no_notice"),
    (`"type": "amend", "id": "cut", "limit": 4499`, "over_limit"),
  )
  with_tool(() => {
    add_to_gym(`{"at": "2026-11-07T00:00:00Z", ` + stop + "}")
    decided = run_command("decide rules gym 4500 --at 2026-11-09T00:00:00Z")
    expect decided.exit_code == 1 and decided.stdout.contains(refusal)
    expect run_command("replay rules gym").exit_code == 0
  })
}
