{
  "name": "Riverton Data Center",
  "period": {"start": "2026-07-01", "end": "2026-08-01"},
  "towers": ["CT-1", "CT-2"],
  "supply_meters": [
    {"id": "main", "submeters": [
      {"id": "plant", "submeters": [
        {"id": "makeup-1", "tower": "CT-1"},
        {"id": "makeup-2", "tower": "CT-2"}
      ]},
      {"id": "offices"}
    ]}
  ],
  "drain_meters": [
    {"id": "blowdown-1", "tower": "CT-1"},
    {"id": "blowdown-2", "tower": "CT-2"}
  ],
  "readings": [
    {"meter": "main", "date": "2026-07-01", "register": 81200},
    {"meter": "main", "date": "2026-08-01", "register": 86400},
    {"meter": "plant", "date": "2026-07-01", "register": 60310},
    {"meter": "plant", "date": "2026-08-01", "register": 65210},
    {"meter": "makeup-1", "date": "2026-07-01", "register": 35000},
    {"meter": "makeup-1", "date": "2026-08-01", "register": 38000},
    {"meter": "makeup-2", "date": "2026-07-01", "register": 21040},
    {"meter": "makeup-2", "date": "2026-08-01", "register": 22840},
    {"meter": "offices", "date": "2026-07-01", "register": 4100.5},
    {"meter": "offices", "date": "2026-08-01", "register": 4340.5},
    {"meter": "blowdown-1", "date": "2026-07-01", "register": 7020},
    {"meter": "blowdown-1", "date": "2026-08-01", "register": 7620},
    {"meter": "blowdown-2", "date": "2026-07-01", "register": 5230}
  ],
  "samples": [
    {"tower": "CT-1", "date": "2026-07-08", "substance": "TDS", "mg_per_l": 2100},
    {"tower": "CT-1", "date": "2026-07-22", "substance": "TDS", "mg_per_l": 2300},
    {"tower": "CT-1", "date": "2026-07-22", "substance": "chloride", "mg_per_l": 380},
    {"tower": "CT-2", "date": "2026-07-22", "substance": "TDS", "mg_per_l": 1650}
  ]
}
