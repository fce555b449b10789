// What --prepare lowers, moves and restarts beforehand, and what it leaves for the switch.
import server/scenarios
import ../drafts { InventoryDraft, alias, fixed_alias, pg, reader, service, writer }
import ../main { predict, prepare, printed, refusal }

with scenarios

fn chain_of_services() -> InventoryDraft {
  direct = writer(pg("pg-a/shop"))
  web_strings = [direct, reader(pg("pg-a/shop")), reader(pg("pg-b/shop"))]
  InventoryDraft {
    aliases: [alias("db", "pg-a", "pg-b", 60, lowest: 5)],
    services: [
      service("auth", [writer(pg("pg-a/auth"))], restart_seconds: 45),
      service("gateway", [], depends_on: ["auth"]),
      service("web", web_strings, restart_seconds: 30, depends_on: ["gateway"]),
      service("cron", [direct], reconnects: false, restart_seconds: 5, depends_on: ["web"]),
    ],
  }
}

test "each alias that changes is lowered, and the switch waits for the old TTLs" {
  draft = InventoryDraft {
    other_databases: ["m1:5432", "m2:5432"],
    aliases: [
      fixed_alias("db", "cluster", 3600, lowest: 60),
      alias("cluster", "pg-a", "pg-b", 120, lowest: 0),
      alias("stats", "m1", "m2", 600, lowest: 30),
    ],
    services: [service("app", [writer(pg("db/shop"))], cache: :seconds(15))],
  }

  expect prepare(draft) == printed(0, """
    TTLs to lower beforehand
      cluster: from 2m to 0s
      stats: from 10m to 30s

    Edits to make beforehand
      none

    Restarts to make beforehand
      none

    Edits left for the switch
      none

    Begin the switch no sooner than 10m after starting these steps.

    Switching from pg-a:5432 to pg-b:5432
    Times count from when the old primary stops. The standby is promoted and the aliases change at 30s.

    Services
      SERVICE  PREDICTION  INTERRUPTION
      app      ready       up to 45s

    Connections
      app, writer at app/.env:1: ready
        host 1, db:5432: the old primary, then the new primary (remembered for 0s)

    Required edits
      none

    Restart order
      none

    Keep the old primary stopped until every service is back, which is expected by 45s.
    """)
}

test "a lowest TTL that's above the TTL is refused, with or without --prepare" {
  draft = InventoryDraft {
    aliases: [alias("db", "pg-a", "pg-b", 60, lowest: 61)],
    services: [service("app", [writer(pg("db/shop"))])],
  }

  expected = refusal("aliases[0]: lowest_ttl_seconds can't exceed ttl_seconds")
  expect predict(draft) == expected and prepare(draft) == expected
}

test "without --prepare, a lowest TTL changes nothing" {
  expect predict(chain_of_services()) == printed(1, """
    Switching from pg-a:5432 to pg-b:5432
    Times count from when the old primary stops. The standby is promoted and the aliases change at 30s.

    Services
      SERVICE  PREDICTION    INTERRUPTION
      auth     stays behind  up to 1m15s, once edited
      gateway  unaffected    up to 1m15s (needs auth)
      web      stays behind  up to 1m45s, once edited (needs gateway)
      cron     stays behind  up to 1m50s, once edited (needs web)

    Connections
      auth, writer at auth/.env:1: stays behind
        host 1, pg-a:5432: the old primary
        It leads to the old primary, and not to the new one.
      web, writer at web/.env:1: stays behind
        host 1, pg-a:5432: the old primary
        It leads to the old primary, and not to the new one.
      web, reader at web/.env:2: stays behind
        host 1, pg-a:5432: the old primary
        It leads to the old primary, and not to the new one.
      web, reader at web/.env:3: ready
        host 1, pg-b:5432: the new primary
      cron, writer at cron/.env:1: stays behind
        host 1, pg-a:5432: the old primary
        It leads to the old primary, and not to the new one.

    Required edits
      auth/.env:1 (auth): make pg-b:5432 the only host
      web/.env:1 (web): make pg-b:5432 the only host
      web/.env:2 (web): make pg-b:5432 the only host
      cron/.env:1 (cron): make pg-b:5432 the only host

    Restart order
      1. auth at 30s, with its edits
      2. web at 1m15s, after gateway, with its edits
      3. cron at 1m45s, after web, with its edits

    Keep the old primary stopped until every service is back, which is expected by 1m50s.
    """)
}

test "the restarts beforehand wait for dependencies, direct or not" {
  expect prepare(chain_of_services()) == printed(1, """
    TTLs to lower beforehand
      db: from 1m to 5s

    Edits to make beforehand
      auth/.env:1 (auth): make db:5432 the only host
      web/.env:1 (web): make db:5432 the only host
      web/.env:2 (web): make db:5432 the only host

    Restarts to make beforehand
      1. auth at 0s, with its edits
      2. web at 45s, after gateway, with its edits

    Edits left for the switch
      cron: it would need a restart anyway

    Begin the switch no sooner than 1m15s after starting these steps.

    Switching from pg-a:5432 to pg-b:5432
    Times count from when the old primary stops. The standby is promoted and the aliases change at 30s.

    Services
      SERVICE  PREDICTION    INTERRUPTION
      auth     ready         up to 35s
      gateway  unaffected    up to 35s (needs auth)
      web      ready         up to 35s (needs gateway)
      cron     stays behind  up to 40s, once edited (needs web)

    Connections
      auth, writer at auth/.env:1: ready
        host 1, db:5432: the old primary, then the new primary (remembered for 5s)
      web, writer at web/.env:1: ready
        host 1, db:5432: the old primary, then the new primary (remembered for 5s)
      web, reader at web/.env:2: ready
        host 1, db:5432: the old primary, then the new primary (remembered for 5s)
      web, reader at web/.env:3: ready
        host 1, pg-b:5432: the new primary
      cron, writer at cron/.env:1: stays behind
        host 1, pg-a:5432: the old primary
        It leads to the old primary, and not to the new one.

    Required edits
      cron/.env:1 (cron): make pg-b:5432 the only host

    Restart order
      1. cron at 35s, after web, with its edits

    Keep the old primary stopped until every service is back, which is expected by 40s.
    """)
}

test "each service takes its own best alias, unless it would be back later" {
  direct = [writer(pg("pg-a/shop"))]
  jdbc = [writer("jdbc:postgresql://pg-a/shop?password=hunter2")]
  draft = InventoryDraft {
    aliases: [alias("db", "pg-a", "pg-b", 300, lowest: 20), alias("10.0.0.5", "pg-a", "pg-b", 10)],
    services: [
      service("even", direct),
      service("quick", direct, restart_seconds: 9),
      service("java", jdbc, cache: :forever, restart_seconds: 60),
      service("slow", [writer(pg("db/shop"))], cache: :seconds(40)),
      service("tied", direct, restart_seconds: 20, depends_on: ["slow"]),
    ],
  }

  expect prepare(draft) == printed(1, """
    TTLs to lower beforehand
      db: from 5m to 20s

    Edits to make beforehand
      even/.env:1 (even): make 10.0.0.5:5432 the only host
      java/.env:1 (java): make 10.0.0.5:5432 the only host
      tied/.env:1 (tied): make db:5432 the only host

    Restarts to make beforehand
      1. even at 0s, with its edits
      2. java at 0s, with its edits
      3. tied at 0s, with its edits

    Edits left for the switch
      quick: it would be back later

    Begin the switch no sooner than 5m after starting these steps.

    Switching from pg-a:5432 to pg-b:5432
    Times count from when the old primary stops. The standby is promoted and the aliases change at 30s.

    Services
      SERVICE  PREDICTION    INTERRUPTION
      even     ready         up to 40s
      quick    stays behind  up to 39s, once edited
      java     ready         up to 40s
      slow     ready         up to 1m30s
      tied     ready         up to 1m30s (needs slow)

    Connections
      even, writer at even/.env:1: ready
        host 1, 10.0.0.5:5432: the old primary, then the new primary (remembered for 10s)
      quick, writer at quick/.env:1: stays behind
        host 1, pg-a:5432: the old primary
        It leads to the old primary, and not to the new one.
      java, writer at java/.env:1: ready
        host 1, 10.0.0.5:5432: the old primary, then the new primary (remembered for 10s)
      slow, writer at slow/.env:1: ready
        host 1, db:5432: the old primary, then the new primary (remembered for 20s)
      tied, writer at tied/.env:1: ready
        host 1, db:5432: the old primary, then the new primary (remembered for 20s)

    Required edits
      quick/.env:1 (quick): make pg-b:5432 the only host

    Restart order
      1. quick at 30s, with its edits

    Keep the old primary stopped until every service is back, which is expected by 1m30s.
    """)
}

test "an edit that would change today's server is left for the switch" {
  draft = InventoryDraft {
    other_databases: ["metrics:5432"],
    aliases: [alias("db", "pg-a", "pg-b", 5)],
    services: [
      service("replica", [reader(pg("pg-a,pg-b/shop?target_session_attrs=standby"))]),
      service("reports", [reader(pg("pg-a/shop?host=pg-b"))]),
      service("mixed", [writer(pg("pg-a/shop")), writer(pg("pg-a,metrics/shop"))]),
      service("typo", [writer(pg("pg-a,pg-c/shop"))]),
      service("forced", [writer(pg("pg-a/shop?host=db"))]),
    ],
  }

  expect prepare(draft) == printed(1, """
    TTLs to lower beforehand
      none

    Edits to make beforehand
      forced/.env:1 (forced): make db:5432 the only host, with no host, hostaddr or port option

    Restarts to make beforehand
      1. forced at 0s, with its edits

    Edits left for the switch
      replica: one of its edits can't be made beforehand
      reports: one of its edits can't be made beforehand
      mixed: one of its edits can't be made beforehand
      typo: one of its edits can't be made beforehand

    Begin the switch no sooner than 10s after starting these steps.

    Switching from pg-a:5432 to pg-b:5432
    Times count from when the old primary stops. The standby is promoted and the aliases change at 30s.

    Services
      SERVICE  PREDICTION    INTERRUPTION
      replica  stays behind  up to 40s, once edited
      reports  unknown       up to 40s, once edited
      mixed    stays behind  up to 40s, once edited
      typo     stays behind  up to 40s, once edited
      forced   ready         up to 35s

    Connections
      replica, reader at replica/.env:1: stays behind
        host 1, pg-a:5432: the old primary
        host 2, pg-b:5432: the new primary
        It only accepts a standby, so it will refuse the new primary.
        It may read stale data if the old primary comes back.
      reports, reader at reports/.env:1: unknown
        host 1, pg-b:5432: the new primary
        overridden host, pg-a:5432: the old primary
        A driver that ignores the query option dials the overridden host.
      mixed, writer at mixed/.env:1: stays behind
        host 1, pg-a:5432: the old primary
        It leads to the old primary, and not to the new one.
      mixed, writer at mixed/.env:2: stays behind
        host 1, pg-a:5432: the old primary
        host 2, metrics:5432: another database
        It leads to the old primary, and not to the new one.
      typo, writer at typo/.env:1: stays behind
        host 1, pg-a:5432: the old primary
        host 2: its address or port isn't one of the inventory's databases
        It leads to the old primary, and not to the new one.
      forced, writer at forced/.env:1: ready
        host 1, db:5432: the old primary, then the new primary (remembered for 5s)

    Required edits
      replica/.env:1 (replica): remove target_session_attrs or targetServerType
      reports/.env:1 (reports): make pg-b:5432 the only host, with no host, hostaddr or port option
      mixed/.env:1 (mixed): make pg-b:5432 the only host
      mixed/.env:2 (mixed): make pg-b:5432 the only host
      typo/.env:1 (typo): make pg-b:5432 the only host

    Restart order
      1. replica at 30s, with its edits
      2. reports at 30s, with its edits
      3. mixed at 30s, with its edits
      4. typo at 30s, with its edits

    Keep the old primary stopped until every service is back, which is expected by 40s.
    """)
}

test "no alias is suitable if the port changes" {
  draft = InventoryDraft {
    new_primary: "pg-b:5433",
    aliases: [alias("db", "pg-a", "pg-b", 5, lowest: 5), alias("pool", "pg-a pg-b", "pg-b", 5)],
    services: [
      service("app", [writer(pg("pg-a/shop"))]),
      service("view", [reader(pg("pg-b:5433/shop"))]),
    ],
  }

  expect prepare(draft) == printed(1, """
    TTLs to lower beforehand
      none

    Edits to make beforehand
      none

    Restarts to make beforehand
      none

    Edits left for the switch
      app: no alias leads from the old primary to the new one

    There is nothing to do beforehand.

    Switching from pg-a:5432 to pg-b:5433
    Times count from when the old primary stops. The standby is promoted and the aliases change at 30s.

    Services
      SERVICE  PREDICTION    INTERRUPTION
      app      stays behind  up to 40s, once edited
      view     ready         none

    Connections
      app, writer at app/.env:1: stays behind
        host 1, pg-a:5432: the old primary
        It leads to the old primary, and not to the new one.
      view, reader at view/.env:1: ready
        host 1, pg-b:5433: the new primary

    Required edits
      app/.env:1 (app): make pg-b:5433 the only host

    Restart order
      1. app at 30s, with its edits

    Keep the old primary stopped until every service is back, which is expected by 40s.
    """)
}

test "edits exit with 1 even if all are made beforehand, and in no time" {
  draft = InventoryDraft {
    aliases: [alias("db", "pg-a", "pg-b", 0)],
    services: [service("app", [writer(pg("pg-a/shop"))], restart_seconds: 0)],
  }

  result = prepare(draft)
  expect result.exit_code == 1 and result.stdout.contains("Required edits\n  none\n")
  expect result.stdout.contains("Begin the switch no sooner than 0s after")
}

test "a loop of dependencies is refused before anything is prepared" {
  draft = InventoryDraft {
    old_primary: "old:5432",
    new_primary: "new:5432",
    aliases: [alias("db", "old", "new", 60)],
    services: [
      service("web", [writer(pg("db/shop"))], depends_on: ["api"]),
      service("api", [writer(pg("db/shop"))], depends_on: ["web"]),
    ],
  }

  expect prepare(draft)
    == refusal("no restart order exists, as the dependencies form a loop: web -> api -> web")
}
