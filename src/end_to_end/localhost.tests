// MySQL's and MariaDB's clients take localhost for a socket, so no edit tells them to use it.
import server/scenarios
import ../drafts { InventoryDraft, alias, fixed_alias, mysql, pg, service, writer }
import ../main { predict, prepare, printed }

with scenarios

test "a MySQL string isn't told to use a new primary at localhost" {
  draft = InventoryDraft {
    old_primary: "localhost:3306",
    new_primary: "localhost:3307",
    aliases: [fixed_alias("localhost", "127.0.0.1", 0)],
    services: [
      service("web", [writer(mysql("127.0.0.1:3306/shop"))]),
      service("jobs", [writer("jdbc:mariadb://127.0.0.1/shop?port=3306")]),
      service("api", [writer(mysql("127.0.0.1:3306,127.0.0.1:3307/shop"))]),
      service("edited", [writer(mysql("127.0.0.1:3307/shop"))]),
    ],
  }

  expect predict(draft) == printed(1, """
    Switching from localhost:3306 to localhost:3307
    Times count from when the old primary stops. The standby is promoted and the aliases change at 30s.

    Services
      SERVICE  PREDICTION    INTERRUPTION
      web      stays behind  up to 40s, once edited
      jobs     stays behind  up to 40s, once edited
      api      stays behind  up to 40s, once edited
      edited   ready         up to 30s

    Connections
      web, writer at web/.env:1: stays behind
        host 1, 127.0.0.1:3306: the old primary
        It leads to the old primary, and not to the new one.
      jobs, writer at jobs/.env:1: stays behind
        host 1, 127.0.0.1:3306: the old primary
        It leads to the old primary, and not to the new one.
      api, writer at api/.env:1: stays behind
        host 1, 127.0.0.1:3306: the old primary
        host 2, 127.0.0.1:3307: the new primary
        It can fall back to the old primary.
      edited, writer at edited/.env:1: ready
        host 1, 127.0.0.1:3307: the new primary

    Required edits
      web/.env:1 (web): make the new primary's IP address and port the only host, and check again
      jobs/.env:1 (jobs): make the new primary's IP address and port the only host, with no host, hostaddr or port option, and check again
      api/.env:1 (api): make 127.0.0.1:3307 the only host

    Restart order
      1. web at 30s, with its edits
      2. jobs at 30s, with its edits
      3. api at 30s, with its edits

    Keep the old primary stopped until every service is back, which is expected by 40s.
    """)
}

test "with --prepare, only a PostgreSQL string is told to use a new primary at localhost" {
  draft = InventoryDraft {
    old_primary: "my-a:3306",
    new_primary: "localhost:3307",
    services: [
      service("web", [writer(mysql("my-a/shop"))]),
      service("jobs", [writer(mysql("mystery/shop"))]),
      service("pg", [writer(pg("my-a:3306/shop"))]),
    ],
  }

  expect prepare(draft) == printed(1, """
    TTLs to lower beforehand
      none

    Edits to make beforehand
      none

    Restarts to make beforehand
      none

    Edits left for the switch
      web: no alias leads from the old primary to the new one
      jobs: one of its edits can't be made beforehand
      pg: no alias leads from the old primary to the new one

    There is nothing to do beforehand.

    Switching from my-a:3306 to localhost:3307
    Times count from when the old primary stops. The standby is promoted and the aliases change at 30s.

    Services
      SERVICE  PREDICTION    INTERRUPTION
      web      stays behind  up to 40s, once edited
      jobs     unknown       up to 40s, once edited
      pg       stays behind  up to 40s, once edited

    Connections
      web, writer at web/.env:1: stays behind
        host 1, my-a:3306: the old primary
        It leads to the old primary, and not to the new one.
      jobs, writer at jobs/.env:1: unknown
        host 1: its address or port isn't one of the inventory's databases
        An unknown server could be the old primary under another name.
      pg, writer at pg/.env:1: stays behind
        host 1, my-a:3306: the old primary
        It leads to the old primary, and not to the new one.

    Required edits
      web/.env:1 (web): make the new primary's IP address and port the only host, and check again
      jobs/.env:1 (jobs): add its unknown server to the inventory, or else make the new primary's IP address and port the only host, and check again
      pg/.env:1 (pg): make localhost:3307 the only host

    Restart order
      1. web at 30s, with its edits
      2. jobs at 30s, with its edits
      3. pg at 30s, with its edits

    Keep the old primary stopped until every service is back, which is expected by 40s.
    """)
}

test "a MySQL string isn't moved to an alias named localhost" {
  var draft = InventoryDraft {
    old_primary: "my-a:3306",
    new_primary: "my-b:3306",
    aliases: [alias("localhost", "my-a", "my-b", 0)],
    services: [
      service("shop", [writer(mysql("my-a/shop"))]),
      service("blog", [writer(pg("my-a:3306/blog"))]),
    ],
  }

  report = prepare(draft).stdout
  expect report.contains("beforehand\n  blog/.env:1 (blog): make localhost:3306 the only host\n\n")
  expect report.contains("switch\n  shop: it would need a restart anyway\n")

  draft.aliases.push(alias("db", "my-a", "my-b", 5))
  expect prepare(draft).stdout.contains("(shop): make db:3306 the only")
}

test "a MySQL string takes a slower alias than localhost, unless it would need a restart anyway" {
  draft = InventoryDraft {
    old_primary: "old:3306",
    new_primary: "new:3306",
    aliases: [alias("localhost", "old", "new", 0), alias("db", "old", "new", 5)],
    services: [
      service("shop", [writer(mysql("old/shop"))]),
      service("blog", [writer(pg("old:3306/blog"))]),
      service("java", [writer(mysql("old/shop"))], cache: :forever),
    ],
  }

  expect prepare(draft) == printed(1, """
    TTLs to lower beforehand
      none

    Edits to make beforehand
      shop/.env:1 (shop): make db:3306 the only host
      blog/.env:1 (blog): make localhost:3306 the only host

    Restarts to make beforehand
      1. shop at 0s, with its edits
      2. blog at 0s, with its edits

    Edits left for the switch
      java: it would need a restart anyway

    Begin the switch no sooner than 10s after starting these steps.

    Switching from old:3306 to new:3306
    Times count from when the old primary stops. The standby is promoted and the aliases change at 30s.

    Services
      SERVICE  PREDICTION    INTERRUPTION
      shop     ready         up to 35s
      blog     ready         up to 30s
      java     stays behind  up to 40s, once edited

    Connections
      shop, writer at shop/.env:1: ready
        host 1, db:3306: the old primary, then the new primary (remembered for 5s)
      blog, writer at blog/.env:1: ready
        host 1, localhost:3306: the old primary, then the new primary (remembered for 0s)
      java, writer at java/.env:1: stays behind
        host 1, old:3306: the old primary
        It leads to the old primary, and not to the new one.

    Required edits
      java/.env:1 (java): make new:3306 the only host

    Restart order
      1. java at 30s, with its edits

    Keep the old primary stopped until every service is back, which is expected by 40s.
    """)
}

test "a MySQL string is moved to an alias by its name, even if that leads to localhost" {
  draft = InventoryDraft {
    old_primary: "my-a:3306",
    new_primary: "localhost:3306",
    aliases: [alias("db", "my-a", "localhost", 5)],
    services: [service("shop", [writer(mysql("my-a/shop"))])],
  }

  expect predict(draft).stdout.contains("make the new primary's IP address and port the only host")
  expect prepare(draft).stdout.contains("(shop): make db:3306 the only host\n")
}
