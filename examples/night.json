{
  "machines": [
    {"name": "large-1", "price": 0.80, "cpu": 16, "memory": 64},
    {"name": "large-2", "price": 0.80, "cpu": 16, "memory": 64},
    {"name": "medium-1", "price": 0.40, "cpu": 8, "memory": 32},
    {"name": "medium-2", "price": 0.40, "cpu": 8, "memory": 32},
    {"name": "small-1", "price": 0.20, "cpu": 4, "memory": 16, "outages": [{"from": "1h", "until": "2h"}]},
    {"name": "store", "price": 0.50, "cpu": 8, "memory": 64, "labels": ["ssd"]},
    {"name": "gpu", "price": 2.50, "cpu": 8, "memory": 32, "labels": ["gpu"]}
  ],
  "jobs": [
    {"name": "postgres", "cpu": 4, "memory": 32, "on": "store", "needs": ["ssd"], "pinned": true, "apart_from": ["batch"]},
    {"name": "web-1", "cpu": 2, "memory": 4, "on": "large-1", "group": "web", "apart_from": ["web"]},
    {"name": "web-2", "cpu": 2, "memory": 4, "on": "large-2", "group": "web", "apart_from": ["web"]},
    {"name": "web-3", "cpu": 2, "memory": 4, "on": "medium-1", "group": "web", "apart_from": ["web"]},
    {"name": "search", "cpu": 3, "memory": 16, "on": "large-1"},
    {"name": "cache", "cpu": 2, "memory": 12, "on": "large-2"},
    {"name": "mailer", "cpu": 1, "memory": 2, "on": "medium-2"},
    {"name": "indexer", "cpu": 3, "memory": 8, "on": "medium-2", "group": "batch"},
    {"name": "metrics", "cpu": 1, "memory": 4, "on": "small-1"},
    {"name": "training", "cpu": 8, "memory": 24, "on": "gpu", "needs": ["gpu"], "ends": "3h"},
    {"name": "backup", "cpu": 4, "memory": 8, "needs": ["ssd"], "arrives": "3s", "ends": "90m"}
  ]
}
