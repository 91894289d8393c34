{
  "taken_back_on": "2026-04-01",
  "fields": [
    {
      "name": "Long Acre",
      "hectares": {
        "original": 12.0000,
        "surrendered": 12.0000,
        "retained": 0.0000
      },
      "yearly_rent": {
        "before": 3000.00,
        "reduction": 3000.00,
        "after": 0.00
      },
      "rent_refund": 1504.11,
      "standing_crop": {
        "crop": "wheat",
        "per_hectare": 1087.00,
        "value": 13044.00
      },
      "treatments": [
        {
          "kind": "lime",
          "applied_on": "2023-09-05",
          "surrendered_cost": 1800.00,
          "used_up_by": "harvest",
          "steps": 2,
          "percent_left": 60.00,
          "lacks_consent": false,
          "value": 1080.00
        },
        {
          "kind": "phosphate",
          "applied_on": "2025-09-20",
          "surrendered_cost": 960.00,
          "used_up_by": "harvest_or_standing_crop",
          "steps": 1,
          "percent_left": 50.00,
          "lacks_consent": false,
          "value": 480.00
        },
        {
          "kind": "drainage",
          "applied_on": "2022-09-15",
          "surrendered_cost": 24000.00,
          "used_up_by": "year",
          "steps": 3,
          "percent_left": 70.00,
          "lacks_consent": false,
          "value": 16800.00
        }
      ],
      "breaches": [
        {
          "promise": "No third cereal in a row",
          "year": 2026,
          "deduction": 900.00
        }
      ],
      "totals": {
        "credits": 32908.11,
        "deductions": 900.00,
        "due_to_tenant": 32008.11
      }
    },
    {
      "name": "Brook Meadow",
      "hectares": {
        "original": 8.0000,
        "surrendered": 3.5000,
        "retained": 4.5000
      },
      "yearly_rent": {
        "before": 2000.00,
        "reduction": 875.00,
        "after": 1125.00
      },
      "rent_refund": 438.70,
      "treatments": [
        {
          "kind": "drainage",
          "applied_on": "2024-10-02",
          "surrendered_cost": 2800.00,
          "used_up_by": "year",
          "steps": 1,
          "percent_left": 90.00,
          "lacks_consent": true,
          "value": 0.00
        }
      ],
      "breaches": [],
      "totals": {
        "credits": 438.70,
        "deductions": 0.00,
        "due_to_tenant": 438.70
      }
    },
    {
      "name": "Home Field",
      "hectares": {
        "original": 20.0000,
        "surrendered": 0.0000,
        "retained": 20.0000
      },
      "yearly_rent": {
        "before": 5000.00,
        "reduction": 0.00,
        "after": 5000.00
      },
      "rent_refund": 0.00,
      "treatments": [],
      "breaches": [],
      "totals": {
        "credits": 0.00,
        "deductions": 0.00,
        "due_to_tenant": 0.00
      }
    }
  ],
  "hectares": {
    "original": 40.0000,
    "surrendered": 15.5000,
    "retained": 24.5000
  },
  "prepaid_rent": {
    "unused": 5013.70,
    "refunded": 1942.81,
    "carried_forward": 3070.89
  },
  "yearly_rent": {
    "before": 10000.00,
    "reduction": 3875.00,
    "after": 6125.00
  },
  "totals": {
    "credits": 33346.81,
    "deductions": 900.00,
    "due_to_tenant": 32446.81
  }
}
