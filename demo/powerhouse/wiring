{
  "nodes": [
    {"id": "plant", "metered": true},
    {"id": "bridge", "parent": "plant"},
    {"id": "bazaar", "parent": "bridge", "metered": true},
    {"id": "school-pole", "parent": "bazaar"},
    {"id": "upper-ward", "parent": "bridge", "metered": true}
  ],
  "households": [
    {"id": "mill", "node": "bridge"},
    {"id": "H-01", "node": "bazaar"},
    {"id": "H-02", "node": "school-pole"},
    {"id": "H-03", "node": "upper-ward"},
    {"id": "H-04", "node": "upper-ward"}
  ]
}
