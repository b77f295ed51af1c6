{
  "name": "Plain",
  "currency": "USD",
  "time_zone": "UTC",
  "fixed_charge": 60,
  "energy": [{"name": "All", "rate": 0.10}],
  "demand": {"rate": 10},
  "changes": [
    {"from": "2026-08-01", "fixed_charge": 90, "energy": [{"name": "All", "rate": 0.12}],
     "demand": {"rate": 13}}
  ]
}
