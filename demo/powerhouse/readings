{
  "readings": [
    {"meter": "plant", "at": "2026-07-01T00:00:00+05:45", "kwh": 81200},
    {"meter": "plant", "at": "2026-10-01T00:00:00+05:45", "kwh": 83240},
    {"meter": "bazaar", "at": "2026-06-30T07:00:00+05:45", "kwh": 20110},
    {"meter": "bazaar", "at": "2026-07-02T07:00:00+05:45", "kwh": 20132},
    {"meter": "bazaar", "at": "2026-09-30T07:00:00+05:45", "kwh": 21095},
    {"meter": "bazaar", "at": "2026-10-02T07:00:00+05:45", "kwh": 21118},
    {"meter": "upper-ward", "at": "2026-07-01T00:00:00+05:45", "kwh": 6400},
    {"meter": "upper-ward", "at": "2026-10-01T00:00:00+05:45", "kwh": 6710}
  ]
}
