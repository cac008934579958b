{
  "starts": "2026-10-01",
  "period": {"months": 1},
  "time_zone": "Europe/London",
  "limit": 4000,
  "history": [
    {"at": "2026-10-01T09:00:00Z", "type": "notice", "id": "oct", "amount": 4000, "due": "2026-10-05T09:00:00Z"},
    {"at": "2026-10-05T09:00:00Z", "type": "attempt", "id": "oct-1", "amount": 4000},
    {"at": "2026-10-06T12:00:00Z", "type": "succeeded", "id": "oct-1"},
    {"at": "2026-10-20T09:00:00Z", "type": "amend", "id": "new-price", "limit": 4500},
    {"at": "2026-10-21T18:30:00Z", "type": "confirm_amendment", "id": "new-price"},
    {"at": "2026-10-30T09:00:00Z", "type": "notice", "id": "nov", "amount": 4500, "due": "2026-11-05T09:00:00Z"},
    {"at": "2026-11-05T09:00:00Z", "type": "attempt", "id": "nov-1", "amount": 4500},
    {"at": "2026-11-06T12:00:00Z", "type": "failed", "id": "nov-1", "code": "insufficient_funds"}
  ]
}
