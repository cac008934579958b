import ./helpers { moment }

const start = moment("2027-01-01T00:00:00Z")

fn limited_to(limit: Amount) -> Permission { Permission(limit, start, start + 100h) }

test "a lower limit applies at once" {
  var permission = limited_to(100)
  permission.amend(Amendment { id: "cut", limit: 60 }, start + 1h)
  expect permission.version == Version { number: 2, limit: 60, since: start + 1h, amendment: "cut" }
}

test "a higher limit applies from its confirmation" {
  var permission = limited_to(100)
  permission.amend(Amendment { id: "up", limit: 200 }, start + 1h)
  expect permission.version.limit == 100

  permission.confirm_amendment("up", start + 2h)
  permission.confirm_amendment("up", start + 3h)
  expect permission.version == Version { number: 2, limit: 200, since: start + 2h, amendment: "up" }
}

test "going back to an earlier, higher limit needs confirmation too" {
  var permission = limited_to(100)
  permission.amend(Amendment { id: "cut", limit: 60 }, start)
  permission.amend(Amendment { id: "back", limit: 100 }, start)
  expect permission.version.limit == 60
}

test "confirming a raise that was replaced changes nothing" {
  var permission = limited_to(100)
  newer_limit: Amount = each(60, 100, 300)
  permission.amend(Amendment { id: "up", limit: 200 }, start)
  permission.amend(Amendment { id: "newer", limit: newer_limit }, start)
  permission.confirm_amendment("up", start)
  expect permission.version.limit == min(newer_limit, 100)
}

test "the term includes its start, and not its end" {
  permission = limited_to(100)
  expect permission.refusals(start - 1us) == [:not_started]
  expect permission.refusals(start).is_empty()
  expect permission.refusals(start + 100h - 1us).is_empty()
  expect permission.refusals(start + 100h) == [:expired]
}

test "a pause lasts until its end, or until it's lifted" {
  var permission = limited_to(100)
  permission.set_pause(:until(start + 5h))
  expect permission.refusals(start + 5h - 1us) == [:paused]
  expect permission.refusals(start + 5h).is_empty()

  permission.set_pause(:until_resumed)
  expect permission.refusals(start + 99h) == [:paused]
}

test "neither resuming nor confirming undoes a revocation" {
  var permission = limited_to(100)
  permission.amend(Amendment { id: "up", limit: 200 }, start)
  permission.revoke()
  permission.set_pause(:not_paused)
  permission.confirm_amendment("up", start)
  expect permission.refusals(start) == [:revoked]
}
