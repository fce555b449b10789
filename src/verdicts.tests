import ./helpers { connection, sample_switch, service }

fn finding_for(role: Role, address: Str, owner: Service = service("app", [])) -> Finding {
  judge(sample_switch(), owner, connection(role, address))
}

// The verdict, and then each fault.
fn outcome(role: Role, address: Str) -> Text {
  finding = finding_for(role, address)
  faults = finding.faults.map(fault => match fault {
    :wrong_hosts(wrong) => ", {wrong.problem}, use {wrong.replacement}"
    :unparsed(problem) => ", {problem}"
    else => ", {fault}"
  })

  "{finding.verdict}{faults.join("")}"
}

test "a writer is ready if all its hosts lead to the new primary" {
  expect outcome(:writer, each("db", "DB.:5432", "new", "10.0.0.2", "db,new", "new?host=db"))
    == "ready"
}

test "a connection that only leads to the old primary stays behind" {
  address = each("old", "legacy", "10.0.0.1", "old?host=legacy")
  expect outcome(each(Role.all), address) == "stays_behind, left_on_old, use new:5432"
  expect outcome(each(Role.all), "db?hostaddr=10.0.0.1") == "stays_behind, left_on_old, use db:5432"
}

test "only a reader may fall back to the old primary" {
  expect outcome(:writer, "db,old?target_session_attrs=read-write")
    == "stays_behind, falls_back, use db:5432"
  expect outcome(:writer, "both") == "stays_behind, falls_back, use new:5432"
  expect outcome(:reader, each("db,old", "both", "elsewhere,db", "both?host=db")) == "ready"
}

test "a reader is in doubt if an overridden host misses the new primary, as a writer is" {
  address = each("old?host=db", "old,db?host=db&port=5432", "metrics?host=db", "db:6432?port=5432")
  expect outcome(:reader, address) == "unknown, driver_dependent, use db:5432"
  expect finding_for(:reader, address) == Finding { ..finding_for(:writer, address), role: :reader }
}

test "a reader that's in doubt and insists on a standby stays behind, with both edits" {
  expect outcome(:reader, "old?host=db&target_session_attrs=standby")
    == "stays_behind, driver_dependent, use db:5432, refuses_primary"
}

test "a writer isn't ready if a host is in doubt" {
  expect outcome(:writer, "db,elsewhere") == "unknown, unknown_server, use db:5432"
  expect outcome(:writer, "db:6432") == "unknown, unknown_server, use new:5432"
  expect outcome(:writer, "old?host=db") == "unknown, driver_dependent, use db:5432"
  expect outcome(:writer, "metrics,db") == "stays_behind, other_database, use db:5432"
}

test "a connection that insists on a standby stays behind" {
  expect outcome(each(Role.all), "new?target_session_attrs=standby")
    == "stays_behind, refuses_primary"
}

test "a connection to another database is unaffected" {
  expect outcome(each(Role.all), "metrics?target_session_attrs=standby") == "unaffected"
}

test "a string for another database and an unknown server is in doubt, unless it has a primary too" {
  expect outcome(each(Role.all), each("metrics,proxy", "proxy?host=metrics", "metrics?host=proxy"))
    == "unknown, unknown_beside_other"
  expect outcome(:writer, "metrics,proxy,db") == "stays_behind, other_database, use db:5432"
}

test "a string that can't be parsed is timed by the slowest alias that changes" {
  expect outcome(each(Role.all), "x@db") == "unknown, unescaped"
  expect finding_for(:writer, "x@quick").staleness.longest() == 60
}

test "a service that doesn't reconnect needs a restart, unless it was on the standby all along" {
  stuck = Service { ..service("app", []), reconnects: false }
  expect finding_for(:reader, each("db", "new,old"), stuck).restart_reason == :never_reconnects
  expect finding_for(:writer, "db", stuck).verdict == :needs_restart
  expect finding_for(:reader, "new", stuck)
    is Finding { verdict: :ready, is_interrupted: false, .. }
  expect finding_for(:writer, "new", stuck) is Finding { verdict: :ready, is_interrupted: true, .. }
}

test "a reader that may be on another database needs no restart, unless an alias changes" {
  stuck = Service { ..service("app", []), reconnects: false }
  expect finding_for(:reader, each("new,metrics", "readers", "readers?host=new"), stuck)
    is Finding { verdict: :ready, is_interrupted: false, .. }
  expect finding_for(:reader, each("more_readers", "new,stats", "new,proxy"), stuck).restart_reason
    == :never_reconnects
}

test "a service that keeps answers forever needs a restart if one changes" {
  jvm = Service { ..service("app", []), dns_cache: :forever }
  expect finding_for(:writer, each("db", "quick"), jvm).restart_reason == :keeps_answers
  expect finding_for(:reader, "old,new", jvm).verdict == :ready
}

test "a connection to a server that isn't stopped only leaves it at a restart" {
  address = each(
    "from_metrics",
    "10.0.0.6",
    "from_proxy",
    "via_spare",
    "db,from_metrics",
    "from_proxy?host=db",
  )
  expect outcome(each(Role.all), address) == "needs_restart"
}

test "a reader may stay on a server that its string still leads to" {
  expect outcome(:reader, each("db,metrics", "proxy,db")) == "ready"
}
