Switching from pg-a.internal:5432 to pg-b.internal:5432
Times count from when the old primary stops. The standby is promoted and the aliases change at 30s.

Services
  SERVICE     PREDICTION       INTERRUPTION
  auth        ready            up to 1m30s
  billing     needs a restart  up to 2m15s (needs auth)
  api         stays behind     up to 2m35s, once edited (needs auth, billing)
  mailer      stays behind     up to 1m35s, once edited
  exports     unknown          up to 1m35s, once edited
  dashboards  ready            none

Connections
  auth, writer at auth/.env:3: ready
    host 1, db.internal:5432: the old primary, then the new primary (remembered for 1m)
  billing, writer at billing/app.properties:12: needs a restart
    host 1, db.internal:5432: the old primary, then the new primary (remembered for 1m)
    The service keeps an alias's old answer forever.
  api, writer at api/.env:1: stays behind
    host 1, pg-a.internal:5432: the old primary
    host 2, pg-b.internal:5432: the new primary
    It can fall back to the old primary.
  mailer, writer at mailer/.env:2: stays behind
    host 1, 10.0.1.10:5432: the old primary
    overridden host, db.internal:5432: the old primary, then the new primary (remembered for 1m)
    It leads to the old primary, and not to the new one.
  exports, reader at exports/crontab:7: unknown
    The string can't be parsed, so none of it is shown.
  dashboards, reader at dashboards/sources.yml:4: ready
    host 1, pg-b.internal:5432: the new primary
  dashboards, writer at dashboards/sources.yml:9: unaffected
    host 1, metrics.internal:5432: another database

Required edits
  api/.env:1 (api): make pg-b.internal:5432 the only host
  mailer/.env:2 (mailer): make db.internal:5432 the only host, with no host, hostaddr or port option
  exports/crontab:7 (exports): percent-encode the special characters in its user, password and options, and check again

Restart order
  1. billing at 1m30s, after auth
  2. mailer at 1m30s, with its edits
  3. exports at 1m30s, with its edits
  4. api at 2m15s, after auth, billing, with its edits

Keep the old primary stopped until every service is back, which is expected by 2m35s.
