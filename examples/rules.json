{
  "notice_period": "24h",
  "notice_valid_for": "14d",
  "confirm_above": 10000,
  "retry_waits": ["2d", "4d"],
  "final_declines": ["account_closed"]
}
