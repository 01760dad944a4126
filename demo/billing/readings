{
  "readings": [
    {"meter": "mill", "at": "2026-06-29T10:00:00+05:45", "kwh": 9020},
    {"meter": "mill", "at": "2026-07-03T10:00:00+05:45", "kwh": 9049},
    {"meter": "mill", "at": "2026-09-28T11:30:00+05:45", "kwh": 9671},
    {"meter": "mill", "at": "2026-10-02T09:00:00+05:45", "kwh": 9702},
    {"meter": "H-01", "at": "2026-06-21T14:00:00+05:45", "kwh": 1410},
    {"meter": "H-01", "at": "2026-07-19T15:10:00+05:45", "kwh": 1478},
    {"meter": "H-01", "at": "2026-09-16T13:40:00+05:45", "kwh": 1621.5},
    {"meter": "H-01", "at": "2026-10-12T16:00:00+05:45", "kwh": 1684},
    {"meter": "H-02", "at": "2026-06-22T09:20:00+05:45", "kwh": 752},
    {"meter": "H-02", "at": "2026-08-20T10:05:00+05:45", "kwh": 861},
    {"meter": "H-02", "at": "2026-10-13T08:45:00+05:45", "kwh": 958},
    {"meter": "H-03", "at": "2026-06-25T12:00:00+05:45", "kwh": 330},
    {"meter": "H-03", "at": "2026-07-24T12:30:00+05:45", "kwh": 371},
    {"meter": "H-03", "at": "2026-09-22T11:00:00+05:45", "kwh": 455},
    {"meter": "H-03", "at": "2026-10-15T12:15:00+05:45", "kwh": 489},
    {"meter": "H-04", "at": "2026-06-25T12:40:00+05:45", "kwh": 518},
    {"meter": "H-04", "at": "2026-10-15T13:00:00+05:45", "kwh": null}
  ]
}
