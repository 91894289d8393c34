{
  "first_day": "2020-10-01",
  "last_day": "2030-09-30",
  "taken_back_on": "2026-04-01",
  "yearly_rent": 8000,
  "prepaid_rent": [{"first_day": "2026-04-01", "last_day": "2026-09-30", "amount": 4000}],
  "tables": {
    "lime": {"needs_consent": false, "used_up_by": "harvest", "percent_left": [100, 50, 25]}
  },
  "fields": [
    {
      "name": "Top",
      "hectares": 10,
      "surrendered": 10,
      "harvests": [{"crop": "barley", "date": "2025-08-01"}],
      "treatments": [{"kind": "lime", "applied_on": "2024-09-05", "cost": 1500}]
    },
    {"name": "Home", "hectares": 30}
  ]
}
