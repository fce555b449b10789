import ./helpers { aliases_of, connection, endpoint, sample_switch, service }
import ./switch { Databases }

// The promotion takes 30 seconds, and a restart takes 10. The last service is the one that's
// decided.
fn decision(switch: Switch, services: [Service]) -> Text {
  inventory = Inventory { switch, promotion_seconds: 30, services }
  outcomes = plan.make(inventory).outcomes
  last = services[services.size - 1]
  move = choose(inventory, suitable_aliases(switch), last, outcomes[last.name], outcomes) catch e {
    return e.name
  }

  "{move.alias.host} {move.outcome.back_at}"
}

fn switch_with(rows: [(Str, Str, Str, u32)], new_primary: Str = "new:5432") -> Switch {
  databases = Databases {
    old_primary: endpoint("old:5432"),
    new_primary: endpoint(new_primary),
    others: [endpoint("metrics:5432")],
  }

  Switch.new(databases, aliases_of(rows))
}

fn writer(addresses: Str) -> Service {
  service("app", addresses.words().map(address => connection(:writer, address)))
}

test "a suitable alias leads only from the old primary, and only to the new one" {
  expect suitable_aliases(sample_switch()).map(alias => "{alias.endpoint}")
    == ["db:5432", "quick:5432", "via_spare:5432", "10.0.0.5:5432"]
  expect suitable_aliases(switch_with([("db", "old new", "new", 0)])).is_empty()
  expect suitable_aliases(switch_with([("db", "old", "new", 0)], "new:5433")).is_empty()
}

test "a string is only moved if it dials the old primary, and leads to nothing but the two" {
  movable = each("old", "new,old", "both", "old?host=db", "new?hostaddr=10.0.0.1", "old metrics")
  expect decision(sample_switch(), [writer(movable)]) == "quick 30"
}

test "one edit that can't be made holds back the others" {
  unmovable = each(
    "x@y",
    "db?target_session_attrs=standby",
    "old,metrics",
    "old,mystery",
    "old,from_metrics",
    "old,spare",
    "mystery?host=old",
    "old?host=new",
  )

  switch = each(sample_switch(), switch_with([]))
  expect decision(switch, [writer("old {unmovable}")]) == "unmovable_edit"
}

test "with no suitable alias, it doesn't matter that the service would restart" {
  app = Service { ..writer("old"), reconnects: each(true, false) }
  expect decision(switch_with([]), [app]) == "no_alias"
}

test "an alias is passed over if it would take a restart" {
  switch = switch_with([
    ("straying", "spare", "later", 0),
    ("spare", "old", "metrics", 0),
    ("later", "new", "new", 0),
    ("db", "old", "new", 1),
    ("10.0.0.5", "old", "new", 2),
  ])

  expect decision(switch, [writer("old")]) == "db 31"
  expect decision(switch, [Service { ..writer("old"), dns_cache: :forever }]) == "10.0.0.5 32"
}

test "a service that restarts with every alias is left, even if it would be back later too" {
  switch = switch_with([("db", "old", "new", 60), ("from_metrics", "metrics", "new", 0)])
  app = each(
    Service { ..writer("old"), reconnects: false },
    Service { ..writer("old"), dns_cache: :forever },
    writer("old from_metrics"),
  )

  expect decision(switch, [app]) == "restarts_anyway"
}

test "a service's cache counts against a name, and not against a floating address" {
  switch = switch_with([("db", "old", "new", 2), ("10.0.0.5", "old", "new", 5)])
  (cached, expected) = each((u32(2), "db 34"), (3, "db 35"), (4, "10.0.0.5 35"))
  expect decision(switch, [Service { ..writer("old"), dns_cache: :seconds(cached) }]) == expected
}

test "the first alias is taken if a dependency or another connection hides the difference" {
  switch =
    switch_with([("slow", "old", "new", 9), ("db", "old", "new", 8), ("fast", "old", "new", 1)])
  auth = service("auth", [connection(:writer, "db")])
  expect decision(switch, [writer("old")]) == "fast 31"
  expect decision(switch, [writer("old db")]) == "db 38"
  expect decision(switch, [auth, Service { ..writer("old"), depends_on: ["auth"] }]) == "db 38"
}

test "an equal time is good enough" {
  expect decision(switch_with([("db", "old", "new", 10)]), [writer("old")]) == "db 40"
  expect decision(switch_with([("db", "old", "new", 11)]), [writer("old")]) == "back_later"
}
