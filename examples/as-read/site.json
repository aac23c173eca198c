{
  "name": "Riverton Data Center",
  "period": {"start": "2026-07-01", "end": "2026-08-01"},
  "towers": ["A", "B"],
  "supply_meters": [
    {"id": "main", "submeters": [
      {"id": "plant", "submeters": [
        {"id": "in-A", "tower": "A"},
        {"id": "in-B", "tower": "B"}
      ]}
    ]}
  ],
  "drain_meters": [
    {"id": "out-A", "tower": "A"},
    {"id": "out-B", "tower": "B"}
  ],
  "readings": [
    {"meter": "main", "date": "2026-07-01", "register": 81200},
    {"meter": "main", "date": "2026-08-01", "register": 86400},
    {"meter": "plant", "date": "2026-07-01", "register": 60310},
    {"meter": "plant", "date": "2026-08-01", "register": 65100},
    {"meter": "in-A", "date": "2026-06-29", "register": 98500},
    {"meter": "in-A", "date": "2026-08-03", "register": 1500},
    {"meter": "in-B", "date": "2026-07-01", "register": 21040},
    {"meter": "in-B", "date": "2026-08-01", "register": 22840},
    {"meter": "out-A", "date": "2026-07-01", "register": 7020},
    {"meter": "out-A", "date": "2026-08-01", "register": 7620},
    {"meter": "out-B", "date": "2026-07-01", "register": 5230},
    {"meter": "out-B", "date": "2026-08-01", "register": 5590}
  ],
  "resets": [
    {"meter": "in-A", "date": "2026-08-02", "from": 100000, "to": 0}
  ],
  "samples": [
    {"tower": "A", "date": "2026-07-15", "substance": "TDS", "mg_per_l": 2200},
    {"tower": "B", "date": "2026-07-15", "substance": "TDS", "mg_per_l": 2200}
  ]
}
