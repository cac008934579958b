{
  "starts": "2027-01-01",
  "period": {"months": 1},
  "time_zone": "Europe/London",
  "limit": 3000,
  "history": [
    {"at": "2027-01-20T09:00:00Z", "type": "notice", "id": "jan", "amount": 3000, "due": "2027-01-29T09:00:00Z"},
    {"at": "2027-01-29T09:00:00Z", "type": "attempt", "id": "jan-1", "amount": 3000, "notice": "jan"},
    {"at": "2027-01-31T09:00:00Z", "type": "failed", "id": "jan-1", "code": "insufficient_funds"}
  ]
}
