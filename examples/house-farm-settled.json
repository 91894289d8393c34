{
  "taken_back_on": "2026-04-01",
  "fields": [
    {
      "name": "House",
      "hectares": {
        "original": 0.5000,
        "surrendered": 0.0000,
        "retained": 0.5000
      },
      "yearly_rent": {
        "before": 9000.00,
        "reduction": 0.00,
        "after": 9000.00
      },
      "rent_refund": 0.00,
      "treatments": [],
      "breaches": [],
      "totals": {
        "credits": 0.00,
        "deductions": 0.00,
        "due_to_tenant": 0.00
      }
    },
    {
      "name": "Arable",
      "hectares": {
        "original": 20.0000,
        "surrendered": 20.0000,
        "retained": 0.0000
      },
      "yearly_rent": {
        "before": 5000.00,
        "reduction": 5000.00,
        "after": 0.00
      },
      "rent_refund": 2506.85,
      "treatments": [],
      "breaches": [],
      "totals": {
        "credits": 2506.85,
        "deductions": 0.00,
        "due_to_tenant": 2506.85
      }
    },
    {
      "name": "Grazing",
      "hectares": {
        "original": 20.0000,
        "surrendered": 0.0000,
        "retained": 20.0000
      },
      "yearly_rent": {
        "before": 1000.00,
        "reduction": 0.00,
        "after": 1000.00
      },
      "rent_refund": 0.00,
      "treatments": [],
      "breaches": [],
      "totals": {
        "credits": 0.00,
        "deductions": 0.00,
        "due_to_tenant": 0.00
      }
    }
  ],
  "hectares": {
    "original": 40.5000,
    "surrendered": 20.0000,
    "retained": 20.5000
  },
  "prepaid_rent": {
    "unused": 7520.55,
    "refunded": 2506.85,
    "carried_forward": 5013.70
  },
  "yearly_rent": {
    "before": 15000.00,
    "reduction": 5000.00,
    "after": 10000.00
  },
  "rent_rates": {
    "total": 6000.00,
    "shared": 6000.00
  },
  "totals": {
    "credits": 2506.85,
    "deductions": 0.00,
    "due_to_tenant": 2506.85
  }
}
