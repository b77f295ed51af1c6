{
  "name": "General Service Time of Use",
  "currency": "USD",
  "time_zone": "America/New_York",
  "holidays": ["2026-01-01", "2026-07-03", "2026-12-25"],
  "fixed_charge": 85.00,
  "energy": [
    {
      "name": "Summer peak",
      "rate": 0.2140,
      "times": [
        {"months": [6, 7, 8, 9], "days": ["mon", "tue", "wed", "thu", "fri"],
         "from": "12:00", "to": "19:00"}
      ]
    },
    {"name": "Night", "rate": 0.0675, "times": [{"to": "06:00"}, {"from": "22:00"}]},
    {"name": "Standard", "rate": 0.1182}
  ],
  "demand": {
    "rate": 14.75,
    "window": {"minutes": 30, "alignment": "rolling"},
    "ratchet": {"percent": 80, "months": 3},
    "minimum_kw": 100
  },
  "power_factor": {"threshold": 0.95, "rate": 0.012},
  "export": {"rate": 0.045, "protected": ["fixed", "demand"]}
}
