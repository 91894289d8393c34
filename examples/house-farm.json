{
  "first_day": "2020-10-01",
  "last_day": "2030-09-30",
  "taken_back_on": "2026-04-01",
  "yearly_rent": 15000,
  "prepaid_rent": [{"first_day": "2025-10-01", "last_day": "2026-09-30", "amount": 15000}],
  "fields": [
    {"name": "House", "hectares": 0.5, "fixed_rent": 9000},
    {"name": "Arable", "hectares": 20, "surrendered": 20, "rent_per_hectare": 250},
    {"name": "Grazing", "hectares": 20, "rent_per_hectare": 50}
  ]
}
