// Which edit a string is given, for each thing that can be wrong with it.
import server/scenarios
import ../drafts { InventoryDraft, alias, app_with, mysql, pg, reader, service, writer }
import ../main { predict, printed }

with scenarios

fn app_writing_to(urls: [Text]) -> InventoryDraft {
  InventoryDraft {
    old_primary: "old:5432",
    new_primary: "new:5432",
    aliases: [alias("db", "old", "new", 60)],
    services: [service("app", urls.map(url => writer(url)))],
  }
}

test "a string with two faults gets both edits" {
  report = predict(app_with(writer(pg("pg-a/x?targetServerType=secondary")))).stdout
  expect report.contains("""
    Required edits
      app/.env:1 (app): make pg-b:5432 the only host
      app/.env:1 (app): remove target_session_attrs or targetServerType

    Restart order
      1. app at 1h, with its edits
    """)
}

test "a string for another database isn't sent to the new primary" {
  address = each(
    "metrics/x?port=5433",
    "metrics:5433,metrics-b:5433/x",
    "metrics:5433/x?hostaddr=10.0.3.10",
    "metrics:5433,metrics-b/x?target_session_attrs=standby",
  )

  connection = each(writer(pg(address)), reader(pg(address)))
  report = predict(app_with(connection)).stdout
  expect report.contains("app, {connection.role} at app/.env:1: unknown\n")
  expect report.contains("""
    Required edits
      app/.env:1 (app): add its unknown server to the inventory, or take it out of the string, and check again

    Restart order
    """)
}

test "a writer that can end up on the wrong server is told how to reach the new primary" {
  draft = InventoryDraft {
    old_primary: "old:5432",
    new_primary: "new:5432",
    other_databases: ["other:5432"],
    aliases: [alias("db", "old", "new", 60)],
    services: [
      service("web", [writer(pg("other,db/shop"))]),
      service("stats", [writer(pg("other,mystery/stats"))]),
      service(
        "jobs",
        [writer("jdbc:postgresql://old/shop?targetServerType=secondary")],
        depends_on: ["web"],
      ),
    ],
  }

  expect predict(draft) == printed(1, """
    Switching from old:5432 to new:5432
    Times count from when the old primary stops. The standby is promoted and the aliases change at 30s.

    Services
      SERVICE  PREDICTION    INTERRUPTION
      web      stays behind  up to 1m40s, once edited
      stats    unknown       up to 40s, once edited
      jobs     stays behind  up to 1m50s, once edited (needs web)

    Connections
      web, writer at web/.env:1: stays behind
        host 1, other:5432: another database
        host 2, db:5432: the old primary, then the new primary (remembered for 1m)
        It can end up on another database.
      stats, writer at stats/.env:1: unknown
        host 1, other:5432: another database
        host 2: its address or port isn't one of the inventory's databases
        An unknown server could be the old primary under another name.
      jobs, writer at jobs/.env:1: stays behind
        host 1, old:5432: the old primary
        It leads to the old primary, and not to the new one.
        It only accepts a standby, so it will refuse the new primary.

    Required edits
      web/.env:1 (web): make db:5432 the only host
      stats/.env:1 (stats): add its unknown server to the inventory, or take it out of the string, and check again
      jobs/.env:1 (jobs): make new:5432 the only host
      jobs/.env:1 (jobs): remove target_session_attrs or targetServerType

    Restart order
      1. stats at 30s, with its edits
      2. web at 1m30s, with its edits
      3. jobs at 1m40s, after web, with its edits

    Keep the old primary stopped until every service is back, which is expected by 1m50s.
    """)
}

test "hosts are matched however they're spelled, and an IPv6 address is given in brackets" {
  draft = InventoryDraft {
    old_primary: "[fd00::1]:5432",
    new_primary: "[fd00::2]:5432",
    aliases: [alias("db.internal", "fd00::1", "fd00::2", 3600)],
    services: [
      service("web", [writer(pg("DB.Internal./shop"))], cache: :seconds(5)),
      service("jobs", [writer(pg("[FD00:0:0::1]/shop"))]),
      service("api", [writer(pg("db.internal/shop?hostaddr=fd00::2"))]),
    ],
  }

  expect predict(draft) == printed(1, """
    Switching from [fd00::1]:5432 to [fd00::2]:5432
    Times count from when the old primary stops. The standby is promoted and the aliases change at 30s.

    Services
      SERVICE  PREDICTION    INTERRUPTION
      web      ready         up to 1h35s
      jobs     stays behind  up to 40s, once edited
      api      ready         up to 1h30s

    Connections
      web, writer at web/.env:1: ready
        host 1, db.internal:5432: the old primary, then the new primary (remembered for 1h)
      jobs, writer at jobs/.env:1: stays behind
        host 1, [fd00::1]:5432: the old primary
        It leads to the old primary, and not to the new one.
      api, writer at api/.env:1: ready
        host 1, [fd00::2]:5432: the new primary
        overridden host, db.internal:5432: the old primary, then the new primary (remembered for 1h)

    Required edits
      jobs/.env:1 (jobs): make [fd00::2]:5432 the only host

    Restart order
      1. jobs at 30s, with its edits

    Keep the old primary stopped until every service is back, which is expected by 1h35s.
    """)
}

test "each reason for being unparsed has its own edit" {
  draft = app_writing_to([
    "host=db user=app password=hunter2",
    "redis://app:hunter2@db/0",
    pg("db:65536/shop"),
    pg("db/shop?hostaddr=new"),
    pg("db/shop?port=5432,5433"),
    pg("db/shop?host=db&host=db"),
    pg("/shop"),
    mysql("LocalHost:3307/shop"),
  ])

  expect predict(draft) == printed(1, """
    Switching from old:5432 to new:5432
    Times count from when the old primary stops. The standby is promoted and the aliases change at 30s.

    Services
      SERVICE  PREDICTION  INTERRUPTION
      app      unknown     up to 1m40s, once edited

    Connections
      app, writer at app/.env:1: unknown
        The string can't be parsed, so none of it is shown.
      app, writer at app/.env:2: unknown
        The string can't be parsed, so none of it is shown.
      app, writer at app/.env:3: unknown
        The string can't be parsed, so none of it is shown.
      app, writer at app/.env:4: unknown
        The string can't be parsed, so none of it is shown.
      app, writer at app/.env:5: unknown
        The string can't be parsed, so none of it is shown.
      app, writer at app/.env:6: unknown
        The string can't be parsed, so none of it is shown.
      app, writer at app/.env:7: unknown
        The string can't be parsed, so none of it is shown.
      app, writer at app/.env:8: unknown
        The string can't be parsed, so none of it is shown.

    Required edits
      app/.env:1 (app): write it as a URL, scheme://user@host:port/database, and check again
      app/.env:2 (app): use a postgres, postgresql, mysql or mariadb URL, and check again
      app/.env:3 (app): write each host as a name or an IP address, with a port from 1 to 65535, and check again
      app/.env:4 (app): write each hostaddr as an IP address, and check again
      app/.env:5 (app): give it one port, or as many ports and hostaddr values as hosts, and check again
      app/.env:6 (app): give each option that chooses the server only once, and check again
      app/.env:7 (app): name the host in the URL, in place of a socket, a service file or a default, and check again
      app/.env:8 (app): write the host as an IP address, since some drivers take it for a socket, and check again

    Restart order
      1. app at 1m30s, with its edits

    Keep the old primary stopped until every service is back, which is expected by 1m40s.
    """)
}

test "a string that's unparsed for several reasons gets the edit for just one" {
  draft = app_writing_to([
    pg("db/shop?max_age=1&service=s"),
    pg("db/shop?service=s&max_age=1"),
    pg("db/shop?target_session_attrs=readwrite&service=s"),
    pg("db:0/shop?target_session_attrs=readwrite"),
    pg("db:0/shop?target_session_attrs=readwrite&max_age=1"),
    pg("db/shop?service=s&host=db&host=db"),
    "redis://db/0?host=db&host=db",
  ])

  expect predict(draft) == printed(1, """
    Switching from old:5432 to new:5432
    Times count from when the old primary stops. The standby is promoted and the aliases change at 30s.

    Services
      SERVICE  PREDICTION  INTERRUPTION
      app      unknown     up to 1m40s, once edited

    Connections
      app, writer at app/.env:1: unknown
        The string can't be parsed, so none of it is shown.
      app, writer at app/.env:2: unknown
        The string can't be parsed, so none of it is shown.
      app, writer at app/.env:3: unknown
        The string can't be parsed, so none of it is shown.
      app, writer at app/.env:4: unknown
        The string can't be parsed, so none of it is shown.
      app, writer at app/.env:5: unknown
        The string can't be parsed, so none of it is shown.
      app, writer at app/.env:6: unknown
        The string can't be parsed, so none of it is shown.
      app, writer at app/.env:7: unknown
        The string can't be parsed, so none of it is shown.

    Required edits
      app/.env:1 (app): make sure that no unusual option chooses the server, list those in ignored_options, and check again
      app/.env:2 (app): name the host in the URL, in place of a socket, a service file or a default, and check again
      app/.env:3 (app): name the host in the URL, in place of a socket, a service file or a default, and check again
      app/.env:4 (app): write each host as a name or an IP address, with a port from 1 to 65535, and check again
      app/.env:5 (app): correct the value of target_session_attrs or targetServerType, and check again
      app/.env:6 (app): give each option that chooses the server only once, and check again
      app/.env:7 (app): use a postgres, postgresql, mysql or mariadb URL, and check again

    Restart order
      1. app at 1m30s, with its edits

    Keep the old primary stopped until every service is back, which is expected by 1m40s.
    """)
}
