{
  "name": "Riverton Water, Schedule C",
  "units": "kgal",
  "fixed_charges": [{"name": "6-inch service", "amount": 412.50}],
  "water_blocks": [
    {"above": 0, "rate": 3.85},
    {"above": 2000, "rate": 4.40}
  ],
  "sewer_rate": 7.15,
  "fallback_credit_percent": 25,
  "reading_grace_days": 3,
  "meter_tolerance_percent": 2,
  "strength_limits": [
    {"substance": "TDS", "mg_per_l": 1500, "rate": 0.12},
    {"substance": "chloride", "mg_per_l": 400, "rate": 0.31}
  ]
}
