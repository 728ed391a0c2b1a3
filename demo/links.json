{
  "interval_ms": 100,
  "server_limit": 150000,
  "warehouses": [
    {"name": "leeds", "limit": 100000},
    {"name": "york", "limit": 100000},
    {"name": "hull", "limit": 10000}
  ]
}
