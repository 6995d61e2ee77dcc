{
  "name": "Sample Transfer Station",
  "currency": "$",
  "empty_weight_days": 90,
  "tolerance_kg": 200,
  "lightest_trailer_kg": 500,
  "materials": [
    {"key": "g", "name": "General waste", "bay": "Bay 1", "per_tonne": 185.00, "minimum": 25.00, "surcharge_per_tonne": 90.00, "usual_max_kg": 12000},
    {"key": "o", "name": "Green waste", "bay": "Bay 2", "per_tonne": 80.00, "minimum": 12.00, "surcharge_per_tonne": 105.00, "usual_max_kg": 6000},
    {"key": "t", "name": "Timber", "bay": "Bay 2", "per_tonne": 95.00, "minimum": 15.00, "surcharge_per_tonne": 90.00, "usual_max_kg": 6000},
    {"key": "c", "name": "Concrete", "bay": "Bay 3", "per_tonne": 42.50, "minimum": 20.00, "surcharge_per_tonne": 140.00},
    {"key": "s", "name": "Clean soil", "bay": "Bay 3", "per_tonne": 30.00, "minimum": 20.00, "surcharge_per_tonne": 155.00},
    {"key": "m", "name": "Scrap metal", "bay": "Bay 4", "per_tonne": 0.00, "minimum": 0.00, "surcharge_per_tonne": 60.00}
  ]
}
