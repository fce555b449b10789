import ./helpers { connection, sample_switch, service }

// The promotion takes 30 seconds, db is remembered for 60, and a restart takes 10.
fn plan_for(services: [Service]) -> Plan {
  make(Inventory { switch: sample_switch(), promotion_seconds: 30, services })
}

fn writer(name: Str, address: Str, depends_on: [Label] = []) -> Service {
  Service { ..service(name, [connection(:writer, address)]), depends_on }
}

fn timing(one: Service) -> (Int?, Int) {
  outcome = plan_for([one]).outcomes[one.name]
  (outcome.restart_at, outcome.back_at)
}

fn order(plan: Plan) -> List<Text> {
  plan.restarts.map(restart => "{restart.service} {restart.at}")
}

test "a service that follows waits for the promotion, the TTL and its own cache" {
  expect timing(writer("a", "db")) == (none, 90)
  expect timing(Service { ..writer("a", "db"), dns_cache: :seconds(15) }) == (none, 105)
  expect timing(Service { ..writer("a", "quick"), dns_cache: :seconds(15) }) == (none, 45)
  expect timing(Service { ..writer("a", "new"), dns_cache: :forever }) == (none, 30)
  expect timing(service("a", [connection(:reader, "new")])) == (none, 0)
  expect timing(writer("a", "metrics")) == (none, 0)
}

test "a restart waits until the old answers have expired" {
  expect timing(Service { ..writer("a", "db"), dns_cache: :forever }) == (90, 100)
  expect timing(writer("a", "legacy")) == (30, 40)
  expect timing(service("a", [connection(:writer, "legacy"), connection(:reader, "db")]))
    == (90, 100)
}

test "an edited service waits for the aliases that it will use" {
  expect timing(writer("a", "db,old")) == (90, 100)
  expect timing(writer("a", "quick,db,old")) == (30, 40)
  expect timing(writer("a", "db?target_session_attrs=standby")) == (90, 100)
  expect timing(writer("a", "quick?socket=s")) == (90, 100)
}

test "the old answers on the way to another database count too" {
  expect timing(service("a", [connection(:writer, "legacy"), connection(:writer, "stats")]))
    == (70, 80)
  expect timing(Service { ..writer("a", "stats"), dns_cache: :seconds(15) }) == (none, 85)
  expect timing(Service { ..writer("a", "stats"), dns_cache: :forever }) == (none, 0)
}

test "a floating address counts as it would with no cache, wherever it leads" {
  dns_cache = each(inventory.DnsCache.forever, :seconds(0), :seconds(15))
  expect timing(Service { ..writer("a", each("10.0.0.5", "10.0.0.7")), dns_cache }) == (none, 55)
  expect timing(Service { ..writer("a", each("10.0.0.6", "10.0.0.5,old")), dns_cache }) == (55, 65)
}

test "another database's name that's kept forever only counts if the switch interrupts the service" {
  (address, back_at) = each(("10.0.0.7", 55), ("10.0.0.5", 70), ("new", 70))
  both = service("a", [connection(:writer, address), connection(:writer, "stats")])
  expect timing(Service { ..both, dns_cache: :forever }) == (none, back_at)
}

test "a service takes the worst of its connections' verdicts" {
  both = service("a", [
    connection(:writer, "db"),
    connection(:reader, "old"),
    connection(:reader, "x@y"),
  ])
  plan = plan_for([both, service("b", [])])
  expect plan.outcomes["a"].verdict == :stays_behind and plan.outcomes["b"].verdict == :unaffected
  expect plan.needs_edits() and not plan_for([writer("a", "db")]).needs_edits()
}

test "a restart waits for a dependency, even through a service that doesn't restart" {
  plan = plan_for([
    writer("auth", "db,old"),
    Service { ..service("proxy", []), depends_on: ["auth"] },
    writer("api", "old", ["proxy"]),
    writer("cron", "old"),
  ])

  expect order(plan) == ["cron 30", "auth 90", "api 100"]
  expect plan.outcomes["proxy"].back_at == 100 and plan.finished_at() == 110
}

test "a restart that takes no time still comes first" {
  instant = Service { ..writer("z", "old"), restart_seconds: 0 }
  expect order(plan_for([instant, writer("a", "old", ["z"])])) == ["z 30", "a 30"]
}
