{
  "machines": [
    {"name": "base", "price": 0.10, "cpu": 4, "memory": 16},
    {"name": "edge", "price": 0.20, "cpu": 2, "memory": 8},
    {"name": "spare", "price": 0.80, "cpu": 8, "memory": 32, "startup": "3m"}
  ],
  "jobs": [
    {"name": "db", "cpu": 2, "memory": 8, "on": "base", "pinned": true},
    {"name": "web-1", "cpu": 1, "memory": 2, "on": "base", "group": "web", "apart_from": ["web"]},
    {"name": "web-2", "cpu": 2, "memory": 2, "on": "edge", "group": "web", "apart_from": ["web"]},
    {"name": "mail", "cpu": 1, "memory": 2, "on": "spare"},
    {"name": "backup", "cpu": 8, "memory": 8, "arrives": "2h", "ends": "3h"}
  ]
}
