// The options that an inventory lists in ignored_options, and those that it can't list.
import server/scenarios { CommandResult }
import ../drafts { InventoryDraft, ServiceDraft, alias, pg, reader, service, writer }
import ../main { predict, prepare, printed, refusal }

with scenarios

fn ignoring(names: List<Text>, services: List<ServiceDraft>) -> InventoryDraft {
  InventoryDraft {
    other_databases: ["metrics:5432"],
    aliases: [alias("db", "pg-a", "pg-b", 60, lowest: 5)],
    ignored_options: names,
    services,
  }
}

fn refusal_to_ignore(at: Int) -> CommandResult {
  refusal("ignored_options[{at}]: that option chooses the server, so it can't be ignored")
}

test "an ignored option doesn't make its string unknown" {
  web = service("web", [writer(pg("db/shop?pool_max_conn_lifetime=1h&sslmode=require"))])
  expect predict(ignoring(["pool_max_conn_lifetime"], [web])) == printed(0, """
    Switching from pg-a:5432 to pg-b:5432
    Times count from when the old primary stops. The standby is promoted and the aliases change at 30s.

    Services
      SERVICE  PREDICTION  INTERRUPTION
      web      ready       up to 1m30s

    Connections
      web, writer at web/.env:1: ready
        host 1, db:5432: the old primary, then the new primary (remembered for 1m)

    Required edits
      none

    Restart order
      none

    Keep the old primary stopped until every service is back, which is expected by 1m30s.
    """)
}

test "an ignored name may be in any case, repeated or unused" {
  jdbc = "jdbc:postgresql://db/shop?adaptiveFetch=true&user=app&password=hunter2"
  draft = ignoring(
    ["CONN_MAX_AGE", "adaptivefetch", "conn_max_age", "x-trace.level2", "never_used"],
    [
      service("web", [writer(pg("pg-a/shop?conn_max_age=60&conn_max_age=600"))]),
      service("billing", [writer(jdbc)], cache: :forever),
      service("stats", [writer(pg("metrics/stats?x-trace.level2="))]),
    ],
  )

  expect predict(draft) == printed(1, """
    Switching from pg-a:5432 to pg-b:5432
    Times count from when the old primary stops. The standby is promoted and the aliases change at 30s.

    Services
      SERVICE  PREDICTION       INTERRUPTION
      web      stays behind     up to 40s, once edited
      billing  needs a restart  up to 1m40s
      stats    unaffected       none

    Connections
      web, writer at web/.env:1: stays behind
        host 1, pg-a:5432: the old primary
        It leads to the old primary, and not to the new one.
      billing, writer at billing/.env:1: needs a restart
        host 1, db:5432: the old primary, then the new primary (remembered for 1m)
        The service keeps an alias's old answer forever.
      stats, writer at stats/.env:1: unaffected
        host 1, metrics:5432: another database

    Required edits
      web/.env:1 (web): make pg-b:5432 the only host

    Restart order
      1. web at 30s, with its edits
      2. billing at 1m30s

    Keep the old primary stopped until every service is back, which is expected by 1m40s.
    """)
}

test "an option with brackets in its name can be ignored" {
  draft = ignoring(
    ["pool[max]"],
    [
      service("web", [writer(pg("db/shop?pool[max]=5"))]),
      service("jobs", [writer(pg("db/shop?Pool%5Bmax%5D=5&sslmode=require"))]),
      service("api", [writer(pg("db/shop?pool[min]=1"))]),
    ],
  )

  expect predict(draft) == printed(1, """
    Switching from pg-a:5432 to pg-b:5432
    Times count from when the old primary stops. The standby is promoted and the aliases change at 30s.

    Services
      SERVICE  PREDICTION  INTERRUPTION
      web      ready       up to 1m30s
      jobs     ready       up to 1m30s
      api      unknown     up to 1m40s, once edited

    Connections
      web, writer at web/.env:1: ready
        host 1, db:5432: the old primary, then the new primary (remembered for 1m)
      jobs, writer at jobs/.env:1: ready
        host 1, db:5432: the old primary, then the new primary (remembered for 1m)
      api, writer at api/.env:1: unknown
        The string can't be parsed, so none of it is shown.

    Required edits
      api/.env:1 (api): make sure that no unusual option chooses the server, list those in ignored_options, and check again

    Restart order
      1. api at 1m30s, with its edits

    Keep the old primary stopped until every service is back, which is expected by 1m40s.
    """)
}

test "host[] and servicefile can be listed, and are taken on trust" {
  draft = InventoryDraft {
    old_primary: "old:5432",
    new_primary: "new:5432",
    other_databases: ["other:5432"],
    ignored_options: ["servicefile", "host[]"],
    services: [
      service("view", [reader(pg("new/shop?servicefile=unused.conf"))]),
      service("stats", [writer(pg("other/stats?host[]=other"))]),
    ],
  }

  expect predict(draft) == printed(0, """
    Switching from old:5432 to new:5432
    Times count from when the old primary stops. The standby is promoted and the aliases change at 30s.

    Services
      SERVICE  PREDICTION  INTERRUPTION
      view     ready       none
      stats    unaffected  none

    Connections
      view, reader at view/.env:1: ready
        host 1, new:5432: the new primary
      stats, writer at stats/.env:1: unaffected
        host 1, other:5432: another database

    Required edits
      none

    Restart order
      none

    No service is interrupted.
    """)
}

test "a string with an ignored option can be edited beforehand" {
  web = service("web", [writer(pg("pg-a/shop?conn_max_age=600"))])
  expect prepare(ignoring(["conn_max_age"], [web])) == printed(1, """
    TTLs to lower beforehand
      db: from 1m to 5s

    Edits to make beforehand
      web/.env:1 (web): make db:5432 the only host

    Restarts to make beforehand
      1. web at 0s, with its edits

    Edits left for the switch
      none

    Begin the switch no sooner than 1m after starting these steps.

    Switching from pg-a:5432 to pg-b:5432
    Times count from when the old primary stops. The standby is promoted and the aliases change at 30s.

    Services
      SERVICE  PREDICTION  INTERRUPTION
      web      ready       up to 35s

    Connections
      web, writer at web/.env:1: ready
        host 1, db:5432: the old primary, then the new primary (remembered for 5s)

    Required edits
      none

    Restart order
      none

    Keep the old primary stopped until every service is back, which is expected by 35s.
    """)
}

test "an option that only begins with an ignored name isn't ignored" {
  url = pg("db/shop?pool_max_conn_lifetime=1h")
  draft = ignoring(
    ["pool_max_conn_lifetime"],
    [
      service("web", [writer(url)]),
      service("jobs", [writer("{url}&pool_max_conn_lifetime_jitter=5m")]),
    ],
  )

  expect predict(draft) == printed(1, """
    Switching from pg-a:5432 to pg-b:5432
    Times count from when the old primary stops. The standby is promoted and the aliases change at 30s.

    Services
      SERVICE  PREDICTION  INTERRUPTION
      web      ready       up to 1m30s
      jobs     unknown     up to 1m40s, once edited

    Connections
      web, writer at web/.env:1: ready
        host 1, db:5432: the old primary, then the new primary (remembered for 1m)
      jobs, writer at jobs/.env:1: unknown
        The string can't be parsed, so none of it is shown.

    Required edits
      jobs/.env:1 (jobs): make sure that no unusual option chooses the server, list those in ignored_options, and check again

    Restart order
      1. jobs at 1m30s, with its edits

    Keep the old primary stopped until every service is back, which is expected by 1m40s.
    """)
}

test "an empty list ignores nothing" {
  web = service("web", [writer(pg("db/shop?conn_max_age=600"))])
  expect predict(ignoring([], [web])) == printed(1, """
    Switching from pg-a:5432 to pg-b:5432
    Times count from when the old primary stops. The standby is promoted and the aliases change at 30s.

    Services
      SERVICE  PREDICTION  INTERRUPTION
      web      unknown     up to 1m40s, once edited

    Connections
      web, writer at web/.env:1: unknown
        The string can't be parsed, so none of it is shown.

    Required edits
      web/.env:1 (web): make sure that no unusual option chooses the server, list those in ignored_options, and check again

    Restart order
      1. web at 1m30s, with its edits

    Keep the old primary stopped until every service is back, which is expected by 1m40s.
    """)
}

test "an ignored option that isn't well formed leaves its string unparsed" {
  draft = ignoring(
    ["owner", "conn_max_age"],
    [
      service("web", [writer(pg("db/shop?owner=ops@shop"))]),
      service("jobs", [writer(pg("db/shop?conn_max_age"))]),
    ],
  )

  expect predict(draft) == printed(1, """
    Switching from pg-a:5432 to pg-b:5432
    Times count from when the old primary stops. The standby is promoted and the aliases change at 30s.

    Services
      SERVICE  PREDICTION  INTERRUPTION
      web      unknown     up to 1m40s, once edited
      jobs     unknown     up to 1m40s, once edited

    Connections
      web, writer at web/.env:1: unknown
        The string can't be parsed, so none of it is shown.
      jobs, writer at jobs/.env:1: unknown
        The string can't be parsed, so none of it is shown.

    Required edits
      web/.env:1 (web): percent-encode the special characters in its user, password and options, and check again
      jobs/.env:1 (jobs): percent-encode the special characters in its user, password and options, and check again

    Restart order
      1. web at 1m30s, with its edits
      2. jobs at 1m30s, with its edits

    Keep the old primary stopped until every service is back, which is expected by 1m40s.
    """)
}

test "a session option's unknown value has to be corrected, not listed" {
  draft = ignoring(
    [],
    [
      service("web", [writer(pg("db/shop?target_session_attrs=readwrite"))]),
      service("view", [
        reader("jdbc:postgresql://db/shop?conn_max_age=60&targetServerType=replica"),
      ]),
    ],
  )

  expect predict(draft) == printed(1, """
    Switching from pg-a:5432 to pg-b:5432
    Times count from when the old primary stops. The standby is promoted and the aliases change at 30s.

    Services
      SERVICE  PREDICTION  INTERRUPTION
      web      unknown     up to 1m40s, once edited
      view     unknown     up to 1m40s, once edited

    Connections
      web, writer at web/.env:1: unknown
        The string can't be parsed, so none of it is shown.
      view, reader at view/.env:1: unknown
        The string can't be parsed, so none of it is shown.

    Required edits
      web/.env:1 (web): correct the value of target_session_attrs or targetServerType, and check again
      view/.env:1 (view): correct the value of target_session_attrs or targetServerType, and check again

    Restart order
      1. web at 1m30s, with its edits
      2. view at 1m30s, with its edits

    Keep the old primary stopped until every service is back, which is expected by 1m40s.
    """)
}

test "an inventory that lists an option with its value is refused" {
  web = service("web", [writer(pg("db/shop?conn_max_age=600"))])
  expect predict(ignoring(["conn_max_age=600"], [web])) == refusal(
    "ignored_options[0]: must be one or more ASCII letters, digits, underscores, hyphens, dots or square brackets"
  )
}

test "an inventory that lists host or port is refused, with --prepare too" {
  (name, option) = each(("host", "host=metrics"), ("port", "port=5433"))
  web = service("web", [writer(pg("pg-a/shop?{option}"))])
  expect prepare(ignoring([name], [web])) == refusal_to_ignore(0)
}

test "an inventory that lists a session option is refused" {
  view = service("view", [reader(pg("pg-b/shop?target_session_attrs=standby&conn_max_age=60"))])
  expect predict(ignoring(["conn_max_age", "Target_Session_Attrs"], [view])) == refusal_to_ignore(1)
}

test "an option that chooses the server is refused even if no string has it" {
  web = service("web", [writer(pg("db/shop"))])
  expect predict(ignoring(["service"], [web])) == refusal_to_ignore(0)
}
