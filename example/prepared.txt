TTLs to lower beforehand
  db.internal: from 1m to 5s

Edits to make beforehand
  api/.env:1 (api): make db.internal:5432 the only host
  mailer/.env:2 (mailer): make db.internal:5432 the only host, with no host, hostaddr or port option

Restarts to make beforehand
  1. api at 0s, with its edits
  2. mailer at 0s, with its edits

Edits left for the switch
  exports: one of its edits can't be made beforehand

Begin the switch no sooner than 1m after starting these steps.

Switching from pg-a.internal:5432 to pg-b.internal:5432
Times count from when the old primary stops. The standby is promoted and the aliases change at 30s.

Services
  SERVICE     PREDICTION       INTERRUPTION
  auth        ready            up to 35s
  billing     needs a restart  up to 1m20s (needs auth)
  api         ready            up to 1m20s (needs auth, billing)
  mailer      ready            up to 35s
  exports     unknown          up to 40s, once edited
  dashboards  ready            none

Connections
  auth, writer at auth/.env:3: ready
    host 1, db.internal:5432: the old primary, then the new primary (remembered for 5s)
  billing, writer at billing/app.properties:12: needs a restart
    host 1, db.internal:5432: the old primary, then the new primary (remembered for 5s)
    The service keeps an alias's old answer forever.
  api, writer at api/.env:1: ready
    host 1, db.internal:5432: the old primary, then the new primary (remembered for 5s)
  mailer, writer at mailer/.env:2: ready
    host 1, db.internal:5432: the old primary, then the new primary (remembered for 5s)
  exports, reader at exports/crontab:7: unknown
    The string can't be parsed, so none of it is shown.
  dashboards, reader at dashboards/sources.yml:4: ready
    host 1, pg-b.internal:5432: the new primary
  dashboards, writer at dashboards/sources.yml:9: unaffected
    host 1, metrics.internal:5432: another database

Required edits
  exports/crontab:7 (exports): percent-encode the special characters in its user, password and options, and check again

Restart order
  1. billing at 35s, after auth
  2. exports at 35s, with its edits

Keep the old primary stopped until every service is back, which is expected by 1m20s.
