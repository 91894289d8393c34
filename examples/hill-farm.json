{
  "first_day": "2020-10-01",
  "last_day": "2030-09-30",
  "taken_back_on": "2026-04-01",
  "yearly_rent": 10000,
  "prepaid_rent": [{"first_day": "2025-10-01", "last_day": "2026-09-30", "amount": 10000}],
  "crops": ["wheat", "barley", "oats", "clover"],
  "tables": {
    "lime": {"needs_consent": false, "used_up_by": "harvest", "percent_left": [100, 80, 60, 40, 20]},
    "phosphate": {
      "needs_consent": false,
      "used_up_by": "harvest_or_standing_crop",
      "percent_left": [100, 50, 25]
    },
    "drainage": {
      "needs_consent": true,
      "used_up_by": "year",
      "percent_left": [100, 90, 80, 70, 60, 50, 40, 30, 20, 10]
    }
  },
  "promises": [
    {
      "name": "No third cereal in a row",
      "crops": ["wheat", "barley", "oats"],
      "rule": {"type": "at_most", "times": 2, "in_years": 3},
      "deduction_per_hectare": 75
    },
    {
      "name": "Clover in 2025",
      "crops": ["clover"],
      "rule": {"type": "grow_in", "year": 2025},
      "deduction_per_hectare": 40,
      "fields": ["Brook Meadow"]
    }
  ],
  "fields": [
    {
      "name": "Long Acre",
      "hectares": 12,
      "surrendered": 12,
      "harvests": [{"crop": "wheat", "date": "2024-08-12"}, {"crop": "barley", "date": "2025-07-28"}],
      "standing_crop": {
        "crop": "wheat",
        "harvest_due": "2026-08-15",
        "tonnes_per_hectare": 8.2,
        "price_per_tonne": 185,
        "costs_to_come_per_hectare": 430
      },
      "treatments": [
        {"kind": "lime", "applied_on": "2023-09-05", "cost": 1800},
        {"kind": "phosphate", "applied_on": "2025-09-20", "cost": 960},
        {
          "kind": "drainage",
          "applied_on": "2022-09-15",
          "cost": 24000,
          "consent": {"given_on": "2022-06-01", "reference": "Owner's letter"}
        }
      ]
    },
    {
      "name": "Brook Meadow",
      "hectares": 8,
      "surrendered": 3.5,
      "harvests": [{"crop": "clover", "date": "2025-06-10"}],
      "treatments": [{"kind": "drainage", "applied_on": "2024-10-02", "cost": 6400}]
    },
    {"name": "Home Field", "hectares": 20}
  ]
}
