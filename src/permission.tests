import ./helpers { moment }

const start = moment("2027-01-01T00:00:00Z")

fn limited_to(limit: Amount) -> Permission { Permission(limit, start, start + 100h) }

test "a lower limit applies at once" {
  var permission = limited_to(100)
  permission.amend(Amendment { id: "cut", limit: 60 }, start + 1h)
  expect permission.version == Version { number: 2, limit: 60, since: start + 1h, amendment: "cut" }
}

test "a higher limit applies from its confirmation" {
  var permission = limited_to(100)
  permission.amend(Amendment { id: "up", limit: 200 }, start + 1h)
  expect permission.version.limit == 100

  permission.confirm_amendment("up", start + 2h)
  permission.confirm_amendment("up", start + 3h)
  expect permission.version == Version { number: 2, limit: 200, since: start + 2h, amendment: "up" }
}

test "going back to an earlier, higher limit needs confirmation too" {
  var permission = limited_to(100)
  permission.amend(Amendment { id: "cut", limit: 60 }, start)
  permission.amend(Amendment { id: "back", limit: 100 }, start)
  expect permission.version.limit == 60
}

test "confirming a raise that was replaced changes nothing" {
  var permission = limited_to(100)
  newer_limit: Amount = each(60, 100, 300)
  permission.amend(Amendment { id: "up", limit: 200 }, start)
  permission.amend(Amendment { id: "newer", limit: newer_limit }, start)
  permission.confirm_amendment("up", start)
  expect permission.version.limit == min(newer_limit, 100)
}

// Signed at 100, and then amended to this limit under the id "change". A cut isn't confirmed.
fn changed_to(limit: Amount) -> Permission {
  var permission = limited_to(100)
  permission.amend(Amendment { id: "change", limit }, start + 1h)
  if limit >= 100 { permission.confirm_amendment("change", start + 1h) }
  permission
}

fn back_to_100(since: Moment) -> Version {
  Version { number: 3, limit: 100, since, amendment: none, withdraws: "change" }
}

test "a cut is unconfirmed until it's confirmed or withdrawn, and going back ends it" {
  var agreed = changed_to(60), withdrawn = changed_to(60)
  expect agreed.standing == :unconfirmed_cut(100)

  agreed.confirm_amendment("change", start + 2h)
  withdrawn.withdraw_amendment("change", start + 2h)
  expect agreed.standing == :confirmed_cut and withdrawn.standing == :withdrawn_cut

  withdrawn.confirm_amendment("change", start + 3h)
  expect withdrawn.standing == :no_amendment
}

test "withdrawing the raise that's waiting leaves no trace of it" {
  var permission = changed_to(60)
  permission.amend(Amendment { id: "up", limit: 200 }, start + 2h)
  permission.withdraw_amendment("up", start + 3h)
  permission.confirm_amendment("up", start + 4h)
  expect permission == changed_to(60)
}

test "going back to a limit that's no higher applies at once, and drops a waiting raise" {
  var permission = changed_to(each(100, 200))
  versions = permission.earlier_versions + [permission.version]
  permission.amend(Amendment { id: "up", limit: 300 }, start + 2h)
  permission.withdraw_amendment("change", start + 3h)
  expect permission.version == back_to_100(start + 3h)
  expect permission.earlier_versions == versions and permission.unconfirmed_raise() is none
}

test "a withdrawn cut applies until the customer confirms going back" {
  var permission = changed_to(60)
  permission.amend(Amendment { id: "up", limit: 300 }, start + 2h)
  permission.withdraw_amendment("change", start + 3h)
  permission.confirm_amendment("up", start + 4h)
  expect permission.version == changed_to(60).version
  expect permission.unconfirmed_raise() == Amendment { id: "change", limit: 100 }

  permission.confirm_amendment("change", start + 5h)
  expect permission.version == back_to_100(start + 5h) and permission.unconfirmed_raise() is none
}

test "withdrawing a confirmed cut changes nothing, even while a raise is waiting" {
  var permission = changed_to(60)
  if each(false, true) {
    permission.amend(Amendment { id: "up", limit: 300 }, start + 2h)
  }

  permission.confirm_amendment("change", start + 2h)
  agreed = copy permission
  permission.withdraw_amendment("change", start + 3h)
  permission.confirm_amendment("change", start + 4h)
  expect permission == agreed
}

test "withdrawing an amendment again changes nothing, whatever came between" {
  var permission = changed_to(each(60, 100, 200))
  if each(false, true) { permission.confirm_amendment("change", start + 1h) }
  permission.withdraw_amendment("change", start + 2h)
  if each(false, true) {
    permission.amend(Amendment { id: "up", limit: 300 }, start + 3h)
  }

  if each(false, true) { permission.withdraw_amendment("up", start + 3h) }
  if each(false, true) {
    permission.confirm_amendment(each("change", "up"), start + 3h)
  }

  once = copy permission
  permission.withdraw_amendment("change", start + 4h)
  expect permission == once
}

test "an amendment that follows a withdrawn cut can be withdrawn in its turn" {
  var permission = changed_to(60)
  permission.withdraw_amendment("change", start + 2h)
  permission.amend(Amendment { id: "up", limit: 300 }, start + 3h)
  permission.confirm_amendment("up", start + 4h)
  permission.withdraw_amendment("up", start + 5h)
  permission.confirm_amendment("change", start + 6h)
  expect permission.version
    == Version { number: 4, limit: 60, since: start + 5h, amendment: none, withdraws: "up" }
}

test "the term includes its start, and not its end" {
  permission = limited_to(100)
  expect permission.refusals(start - 1us) == [:not_started]
  expect permission.refusals(start).is_empty()
  expect permission.refusals(start + 100h - 1us).is_empty()
  expect permission.refusals(start + 100h) == [:expired]
}

test "a pause lasts until its end, or until it's lifted" {
  var permission = limited_to(100)
  permission.add_pause(:until(start + 5h), start)
  expect permission.refusals(start + 5h - 1us) == [:paused]
  expect permission.refusals(start + 5h).is_empty()

  permission.add_pause(:until_resumed, start)
  expect permission.refusals(start + 99h) == [:paused]
}

test "of two pauses, the longer one holds until a later resume, whichever comes first" {
  var permission = limited_to(100)
  short = Pause.until(start + 5h)
  long = each(Pause.until(start + 6h), Pause.until_resumed)
  for pause in each([short, long], [long, short]) { permission.add_pause(pause, start) }
  expect permission.pause == long

  permission.resume(start)
  expect permission.pause == long

  permission.resume(start + 1us)
  expect permission.refusals(start + 1us).is_empty()
}

test "neither resuming nor confirming undoes a revocation" {
  var permission = limited_to(100)
  permission.amend(Amendment { id: "up", limit: 200 }, start)
  permission.revoke()
  permission.resume(start)
  permission.confirm_amendment("up", start)
  expect permission.refusals(start) == [:revoked]
}
