{
  "notice_period": "24h",
  "retry_waits": ["2d", "4d"],
  "final_declines": ["account_closed"],
  "retry_window": "14d"
}
