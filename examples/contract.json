{
  "fees": [
    {"from": 1, "to": 1, "percent": 2.39},
    {"from": 2, "to": 6, "percent": 2.99},
    {"from": 7, "to": 12, "percent": 3.49}
  ],
  "remainder": "first",
  "schedule": {"type": "days", "first": 30, "then": 30},
  "rounding": "half_up",
  "early_percent_per_month": 1.99
}
