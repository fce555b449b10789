{
  "old_primary": "pg-a.internal:5432",
  "new_primary": "pg-b.internal:5432",
  "other_databases": ["metrics.internal:5432"],
  "promotion_seconds": 30,
  "aliases": [
    {"name": "db.internal", "before": ["pg-a.internal"], "after": ["pg-b.internal"],
     "ttl_seconds": 60, "lowest_ttl_seconds": 5},
    {"name": "pg-a.internal", "before": ["10.0.1.10"], "ttl_seconds": 3600, "lowest_ttl_seconds": 5},
    {"name": "pg-b.internal", "before": ["10.0.2.10"], "ttl_seconds": 3600}
  ],
  "services": [
    {
      "name": "auth", "restart_seconds": 10, "reconnects": true, "dns_cache_seconds": 0,
      "connections": [
        {"location": "auth/.env:3", "role": "writer", "url": "postgres://auth:hunter2@db.internal/auth"}
      ]
    },
    {
      "name": "billing", "depends_on": ["auth"],
      "restart_seconds": 45, "reconnects": true, "dns_cache_seconds": "forever",
      "connections": [
        {"location": "billing/app.properties:12", "role": "writer",
         "url": "jdbc:postgresql://db.internal/billing?user=billing&password=hunter2"}
      ]
    },
    {
      "name": "api", "depends_on": ["auth", "billing"],
      "restart_seconds": 20, "reconnects": true, "dns_cache_seconds": 0,
      "connections": [
        {"location": "api/.env:1", "role": "writer",
         "url": "postgres://api:hunter2@pg-a.internal,pg-b.internal/shop?target_session_attrs=read-write"}
      ]
    },
    {
      "name": "mailer", "restart_seconds": 5, "reconnects": true, "dns_cache_seconds": 0,
      "connections": [
        {"location": "mailer/.env:2", "role": "writer",
         "url": "postgres://mailer:hunter2@db.internal/shop?hostaddr=10.0.1.10"}
      ]
    },
    {
      "name": "exports", "restart_seconds": 5, "reconnects": false, "dns_cache_seconds": 0,
      "connections": [
        {"location": "exports/crontab:7", "role": "reader", "url": "postgres://exports:[REDACTED]@db.internal/shop"}
      ]
    },
    {
      "name": "dashboards", "restart_seconds": 15, "reconnects": true, "dns_cache_seconds": 30,
      "connections": [
        {"location": "dashboards/sources.yml:4", "role": "reader", "url": "postgres://view:hunter2@pg-b.internal/shop"},
        {"location": "dashboards/sources.yml:9", "role": "writer", "url": "postgres://view:hunter2@metrics.internal/stats"}
      ]
    }
  ]
}
