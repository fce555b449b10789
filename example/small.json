{
  "old_primary": "pg-a:5432",
  "new_primary": "pg-b:5432",
  "promotion_seconds": 30,
  "aliases": [{"name": "db", "before": ["pg-a"], "after": ["pg-b"], "ttl_seconds": 60}],
  "services": [
    {"name": "auth", "restart_seconds": 10, "reconnects": true, "dns_cache_seconds": 0,
     "connections": [{"location": "auth/.env:3", "role": "writer", "url": "postgres://auth:hunter2@db/auth"}]},
    {"name": "api", "depends_on": ["auth"], "restart_seconds": 20, "reconnects": true, "dns_cache_seconds": 0,
     "connections": [{"location": "api/.env:1", "role": "writer", "url": "postgres://api:hunter2@pg-a/shop"}]}
  ]
}
