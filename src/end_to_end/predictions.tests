// What's predicted for each kind of connection, when it's warned, and how long it's interrupted.
import server/scenarios
import ../drafts { InventoryDraft, alias, app_with, fixed_alias, pg, reader, service, writer }
import ../main { predict, printed }

with scenarios

test "a reader that can fall back to the old primary is warned of stale data" {
  result = predict(app_with(reader(pg("pg-a,pg-b/x"))))
  expect result.exit_code == 0 and result.stdout.contains("It may read stale data")
}

test "a reader is warned of stale data even if its old host is overridden, or it needs an edit" {
  address = each("both/x?host=db", "pg-a,pg-b/x?target_session_attrs=standby")
  expect predict(app_with(reader(pg(address)))).stdout.contains("It may read stale data")
}

test "a reader that only an option sends to the new primary is in doubt" {
  draft = InventoryDraft {
    old_primary: "my-a:3306",
    new_primary: "my-b:3306",
    aliases: [alias("db", "my-a", "my-b", 60)],
    services: [service("reports", [reader("jdbc:mysql://my-a/shop?host=db")])],
  }

  expect predict(draft) == printed(1, """
    Switching from my-a:3306 to my-b:3306
    Times count from when the old primary stops. The standby is promoted and the aliases change at 30s.

    Services
      SERVICE  PREDICTION  INTERRUPTION
      reports  unknown     up to 1m40s, once edited

    Connections
      reports, reader at reports/.env:1: unknown
        host 1, db:3306: the old primary, then the new primary (remembered for 1m)
        overridden host, my-a:3306: the old primary
        A driver that ignores the query option dials the overridden host.

    Required edits
      reports/.env:1 (reports): make db:3306 the only host, with no host, hostaddr or port option

    Restart order
      1. reports at 1m30s, with its edits

    Keep the old primary stopped until every service is back, which is expected by 1m40s.
    """)
}

test "a reader that reaches the new primary with any driver is ready" {
  draft = InventoryDraft {
    aliases: [alias("db", "pg-a", "pg-b", 60)],
    services: [
      service("reports", [reader(pg("db/shop?host=pg-b"))]),
      service("search", [reader(pg("pg-a,pg-b/shop"))]),
    ],
  }

  expect predict(draft) == printed(0, """
    Switching from pg-a:5432 to pg-b:5432
    Times count from when the old primary stops. The standby is promoted and the aliases change at 30s.

    Services
      SERVICE  PREDICTION  INTERRUPTION
      reports  ready       up to 1m30s
      search   ready       up to 30s

    Connections
      reports, reader at reports/.env:1: ready
        host 1, pg-b:5432: the new primary
        overridden host, db:5432: the old primary, then the new primary (remembered for 1m)
      search, reader at search/.env:1: ready
        host 1, pg-a:5432: the old primary
        host 2, pg-b:5432: the new primary
        It may read stale data if the old primary comes back.

    Required edits
      none

    Restart order
      none

    Keep the old primary stopped until every service is back, which is expected by 1m30s.
    """)
}

test "a reader that nothing disconnects is ready, and isn't interrupted" {
  draft = InventoryDraft {
    other_databases: ["replica:5432"],
    services: [
      service("exports", [reader(pg("pg-b,replica/shop"))], reconnects: false),
      service("reports", [reader(pg("replica,pg-b/shop"))]),
      service("search", [reader(pg("pg-b,mystery/shop"))], reconnects: false),
    ],
  }

  expect predict(draft) == printed(0, """
    Switching from pg-a:5432 to pg-b:5432
    Times count from when the old primary stops. The standby is promoted and the aliases change at 30s.

    Services
      SERVICE  PREDICTION       INTERRUPTION
      exports  ready            none
      reports  ready            none
      search   needs a restart  up to 40s

    Connections
      exports, reader at exports/.env:1: ready
        host 1, pg-b:5432: the new primary
        host 2, replica:5432: another database
      reports, reader at reports/.env:1: ready
        host 1, replica:5432: another database
        host 2, pg-b:5432: the new primary
      search, reader at search/.env:1: needs a restart
        host 1, pg-b:5432: the new primary
        host 2: its address or port isn't one of the inventory's databases
        The service doesn't reconnect by itself.

    Required edits
      none

    Restart order
      1. search at 30s

    Keep the old primary stopped until every service is back, which is expected by 40s.
    """)
}

test "a service's cache doesn't hold on to a floating address" {
  by_name = [writer(pg("db/shop"))]
  draft = InventoryDraft {
    aliases: [alias("10.0.0.5", "pg-a", "pg-b", 5), fixed_alias("db", "10.0.0.5", 3600)],
    services: [
      service("billing", [writer(pg("10.0.0.5/shop"))], cache: :forever, restart_seconds: 45),
      service("api", by_name, cache: :seconds(30), depends_on: ["billing"]),
      service("worker", by_name, cache: :forever, reconnects: false, depends_on: ["api"]),
    ],
  }

  expect predict(draft) == printed(0, """
    Switching from pg-a:5432 to pg-b:5432
    Times count from when the old primary stops. The standby is promoted and the aliases change at 30s.

    Services
      SERVICE  PREDICTION       INTERRUPTION
      billing  ready            up to 35s
      api      ready            up to 35s (needs billing)
      worker   needs a restart  up to 45s (needs api)

    Connections
      billing, writer at billing/.env:1: ready
        host 1, 10.0.0.5:5432: the old primary, then the new primary (remembered for 5s)
      api, writer at api/.env:1: ready
        host 1, db:5432: the old primary, then the new primary (remembered for 5s)
      worker, writer at worker/.env:1: needs a restart
        host 1, db:5432: the old primary, then the new primary (remembered for 5s)
        The service doesn't reconnect by itself.

    Required edits
      none

    Restart order
      1. worker at 35s, after api

    Keep the old primary stopped until every service is back, which is expected by 45s.
    """)
}

test "a service's cache holds on to a name, even one that moves to a floating address" {
  both_kinds = [writer(pg("10.0.0.5/shop")), reader(pg("db/shop"))]
  draft = InventoryDraft {
    aliases: [
      alias("10.0.0.5", "pg-a", "pg-b", 50),
      alias("db", "pg-a", "pg-b", 10),
      alias("shop-db", "pg-a", "10.0.0.5", 10),
    ],
    services: [
      service("api", both_kinds, cache: :seconds(30)),
      service("auth", both_kinds, cache: :seconds(60)),
      service("billing", [writer(pg("shop-db/shop"))], cache: :forever, restart_seconds: 45),
    ],
  }

  expect predict(draft) == printed(0, """
    Switching from pg-a:5432 to pg-b:5432
    Times count from when the old primary stops. The standby is promoted and the aliases change at 30s.

    Services
      SERVICE  PREDICTION       INTERRUPTION
      api      ready            up to 1m20s
      auth     ready            up to 1m40s
      billing  needs a restart  up to 2m5s

    Connections
      api, writer at api/.env:1: ready
        host 1, 10.0.0.5:5432: the old primary, then the new primary (remembered for 50s)
      api, reader at api/.env:2: ready
        host 1, db:5432: the old primary, then the new primary (remembered for 10s)
      auth, writer at auth/.env:1: ready
        host 1, 10.0.0.5:5432: the old primary, then the new primary (remembered for 50s)
      auth, reader at auth/.env:2: ready
        host 1, db:5432: the old primary, then the new primary (remembered for 10s)
      billing, writer at billing/.env:1: needs a restart
        host 1, shop-db:5432: the old primary, then the new primary (remembered for 50s)
        The service keeps an alias's old answer forever.

    Required edits
      none

    Restart order
      1. billing at 1m20s

    Keep the old primary stopped until every service is back, which is expected by 2m5s.
    """)
}

test "a connection that can stray beyond both primaries needs a restart" {
  draft = InventoryDraft {
    old_primary: "old:5432",
    new_primary: "new:5432",
    other_databases: ["other:5432"],
    aliases: [
      alias("db", "old", "new", 60),
      alias("from-other", "other", "new", 10),
      alias("spare", "old", "other", 40),
      alias("via-spare", "spare", "new", 50),
      alias("via-db", "db", "new", 20),
    ],
    services: [
      service("moved", [writer(pg("from-other/shop"))]),
      service("detour", [writer(pg("via-spare/shop"))]),
      service("early", [writer(pg("via-db/shop"))]),
      service("view", [reader(pg("db,other/shop"))]),
    ],
  }

  expect predict(draft) == printed(0, """
    Switching from old:5432 to new:5432
    Times count from when the old primary stops. The standby is promoted and the aliases change at 30s.

    Services
      SERVICE  PREDICTION       INTERRUPTION
      moved    needs a restart  up to 50s
      detour   needs a restart  up to 1m30s
      early    ready            up to 50s
      view     ready            up to 1m30s

    Connections
      moved, writer at moved/.env:1: needs a restart
        host 1, from-other:5432: another database, then the new primary (remembered for 10s)
        It may stay connected to a server that isn't stopped.
      detour, writer at detour/.env:1: needs a restart
        host 1, via-spare:5432: the old primary, then the new primary (remembered for 50s)
        It may stay connected to a server that isn't stopped.
      early, writer at early/.env:1: ready
        host 1, via-db:5432: the old primary, then the new primary (remembered for 20s)
      view, reader at view/.env:1: ready
        host 1, db:5432: the old primary, then the new primary (remembered for 1m)
        host 2, other:5432: another database

    Required edits
      none

    Restart order
      1. moved at 40s
      2. detour at 1m20s

    Keep the old primary stopped until every service is back, which is expected by 1m30s.
    """)
}

test "an unaffected connection is warned if it can stray to one of the other databases" {
  draft = InventoryDraft {
    other_databases: ["metrics-a:5432", "metrics-b:5432"],
    aliases: [alias("metrics", "metrics-a", "metrics-b", 5)],
    services: [
      service("charts", [reader(pg("metrics/shop"))]),
      service("stats", [writer(pg("metrics/shop")), reader(pg("metrics-b/shop"))], cache: :forever),
    ],
  }

  expect predict(draft) == printed(0, """
    Switching from pg-a:5432 to pg-b:5432
    Times count from when the old primary stops. The standby is promoted and the aliases change at 30s.

    Services
      SERVICE  PREDICTION  INTERRUPTION
      charts   unaffected  up to 35s
      stats    unaffected  none

    Connections
      charts, reader at charts/.env:1: unaffected
        host 1, metrics:5432: another database (remembered for 5s)
        It may stay connected to a server that isn't stopped.
      stats, writer at stats/.env:1: unaffected
        host 1, metrics:5432: another database (remembered for 5s)
        It may stay connected to a server that isn't stopped.
      stats, reader at stats/.env:2: unaffected
        host 1, metrics-b:5432: another database

    Required edits
      none

    Restart order
      none

    Keep the old primary stopped until every service is back, which is expected by 35s.
    """)
}

test "an unaffected connection is warned if it can stray to the new primary, but not to the old" {
  draft = InventoryDraft {
    other_databases: ["other:5432"],
    aliases: [
      alias("stats", "shared", "other", 300),
      alias("shared", "other", "pg-b", 5),
      alias("logs", "spare", "other", 60),
      alias("spare", "other", "pg-a", 5),
    ],
    services: [
      service("stats", [writer(pg("stats/metrics"))]),
      service("view", [reader(pg("stats/metrics"))]),
      service("logs", [writer(pg("logs/metrics"))]),
    ],
  }

  expect predict(draft) == printed(0, """
    Switching from pg-a:5432 to pg-b:5432
    Times count from when the old primary stops. The standby is promoted and the aliases change at 30s.

    Services
      SERVICE  PREDICTION  INTERRUPTION
      stats    unaffected  up to 5m30s
      view     unaffected  up to 5m30s
      logs     unaffected  up to 1m30s

    Connections
      stats, writer at stats/.env:1: unaffected
        host 1, stats:5432: another database (remembered for 5m)
        It may stay connected to a server that isn't stopped.
      view, reader at view/.env:1: unaffected
        host 1, stats:5432: another database (remembered for 5m)
        It may stay connected to a server that isn't stopped.
      logs, writer at logs/.env:1: unaffected
        host 1, logs:5432: another database (remembered for 1m)

    Required edits
      none

    Restart order
      none

    Keep the old primary stopped until every service is back, which is expected by 5m30s.
    """)
}

test "restarts alone exit with 0" {
  result = predict(app_with(writer(pg("db/x")), reconnects: false))
  expect result.exit_code == 0
  expect result.stdout.contains("Required edits\n  none\n\nRestart order\n  1. app at 1h5s\n")
}
