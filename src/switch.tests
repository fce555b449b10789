import ./helpers { aliases_of, endpoint, sample_switch }

fn route_of(address: Str) -> Route { sample_switch().route(endpoint(address)) }

fn switch_between(from: Str, to: Str, other: Str = "metrics:1") -> Switch {
  databases = Databases {
    old_primary: endpoint(from),
    new_primary: endpoint(to),
    others: [endpoint(other)],
  }

  Switch.new(databases, aliases_of([("db", "a", "b", 60)]))
}

test "an alias that moves leads to the old primary and then the new" {
  expect route_of("db:5432") == Route {
    endpoint: endpoint("db:5432"),
    before: [:old_primary],
    after: [:new_primary],
    staleness: Staleness { named: 60 },
    strays_to: [:old_primary],
  }
}

test "a database is known by any of its names" {
  expect route_of(each("old:5432", "legacy:5432", "10.0.0.1:5432")).ends_only_at(:old_primary)
  expect route_of("10.0.0.2:5432").ends_only_at(:new_primary)
  expect route_of("metrics:5432").ends_only_at(:other)
  expect route_of("both:5432").after == [:old_primary, :new_primary]
}

test "an unknown host or port isn't kept" {
  route = route_of(each("hunter2:5432", "db:1234"))
  expect route.ends_only_at(:unknown) and route.endpoint is none
}

test "the primaries may share a name that moves, or a machine with two ports" {
  expect switch_between("db:1", "db:1").route(endpoint("a:1")).ends_only_at(:old_primary)
  expect switch_between("db:1", "db:1").route(endpoint("b:1")).ends_only_at(:new_primary)
  expect switch_between("a:1", "a:2").route(endpoint("a:2")).ends_only_at(:new_primary)
}

test "the standby's name may lose a machine, but can't gain one" {
  databases = Databases { old_primary: endpoint("a:1"), new_primary: endpoint("db:1"), others: [] }
  narrowed = Switch.new(databases, aliases_of([("db", each("a b", "b c", "b"), "b", 60)]))
  expect narrowed.new_machines == [endpoint("b:1")]
  expect Switch.new(databases, aliases_of([
    ("db", each("a b", "b"), each("c", "b c"), 60),
  ])) fails StandbyMoves { .. }
}

test "one server can't be two of the databases" {
  expect switch_between("b:1", "db:1") fails SameServer { .. }
  expect switch_between("a:1", "b:1", other: each("a:1", "b:1", "db:1")) fails SameServer { .. }
}
