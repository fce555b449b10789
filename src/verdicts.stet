// Predicts what one connection does when the databases are switched, and what to edit.
import ./aliases { Kind, Staleness }
import ./hosts { Endpoint, Host }
import ./inventory { Connection, Role, Service }
import ./switch { Route, Server, Switch, can_end_at }
import ./targets { Target, Unparsed }

part proofs/verdicts

// From the best to the worst. An edit takes effect at a restart, so the last two take one too.
pub table Verdict | title: Str        | takes_restart: Bool {
  unaffected      | "unaffected"      | false
  ready           | "ready"           | false
  needs_restart   | "needs a restart" | true
  unknown         | "unknown"         | true
  stays_behind    | "stays behind"    | true
}

// What's wrong with a connection string. Each takes an edit to mend.
pub type Fault =
  | unparsed(Unparsed)
  | wrong_hosts(WrongHosts)
  | refuses_primary
  | unknown_beside_other  // It's for another database, but also leads to an unknown server.

fn Fault.verdict(self) -> Verdict {
  match self {
    :unparsed(_) | :unknown_beside_other => :unknown
    :wrong_hosts(wrong) => wrong.problem.verdict
    :refuses_primary => :stays_behind
  }
}

pub data WrongHosts {
  problem: HostProblem,

  // The one host that the string should name.
  replacement: Endpoint,

  // Whether it has to be given as an IP address, since the driver takes its name for a socket.
  needs_ip_address: Bool,
  has_override: Bool,
}

pub table HostProblem | verdict: Verdict {
  left_on_old         | :stays_behind
  falls_back          | :stays_behind
  other_database      | :stays_behind
  unknown_server      | :unknown
  driver_dependent    | :unknown
}

// What it is about a service that stops a connection from following, though its string is right.
pub type RestartReason = never_reconnects | keeps_answers

// Where each of a string's hosts leads.
pub data Routes { dialed: List<Route> = [], overridden: List<Route> = [] }

pub fn Routes.any(self, test: fn(Route) -> Bool) -> Bool {
  @dialed.any(test) or @overridden.any(test)
}

pub fn Routes.all(self, test: fn(Route) -> Bool) -> Bool {
  @dialed.all(test) and @overridden.all(test)
}

fn Routes.staleness(self) -> Staleness {
  claim every route in @dialed { result.covers(route.staleness) }
  claim every route in @overridden { result.covers(route.staleness) }
  claim (result.named is none) == @all(route => route.staleness.named is none)

  Staleness.combine(
    @dialed.map(route => route.staleness) + @overridden.map(route => route.staleness)
  )
}

pub data Finding {
  location: Text,
  role: Role,
  routes: Routes = Routes {},
  verdict: Verdict,
  faults: List<Fault> = [],
  restart_reason: RestartReason? = none,
  is_interrupted: Bool = true,

  // Whether it needs no edit, but can stray to a server that it shouldn't be left on.
  strays: Bool = false,

  // How long it may be given an old answer, once any edits are made.
  staleness: Staleness = Staleness {},
}

pub fn Finding.needs_edits(self) -> Bool { not @faults.is_empty() }

// The same edit of its hosts, but to an alias that its string can name. It's none unless that's the
// one edit that it needs.
pub fn Finding.moved_to(self, alias: Endpoint) -> Finding? {
  [:wrong_hosts(wrong)] = @faults else return none
  moved = WrongHosts { ..wrong, replacement: alias, needs_ip_address: false }
  Finding { ..self, faults: [:wrong_hosts(moved)] }
}

// Whether one of its hosts leads to the old primary, and no edit replaces that host.
pub fn Finding.keeps_way_to_old_primary(self) -> Bool {
  not @faults.any(fault => fault is :wrong_hosts(_))
    and @routes.any(route => route.after.has(:old_primary))
}

pub spec fn is_safe_to_write(switch: Switch, connection: Connection) -> Bool {
  connection.address is :parsed(target)
    and not target.endpoints.is_empty()
    and not target.refuses_primary
    and (every endpoint in target.endpoints { switch.only_reaches_new_primary(endpoint) })
    and (every endpoint in target.overridden { switch.only_reaches_new_primary(endpoint) })
}

// A driver that ignores an option dials the overridden hosts, so each of those needs a way too.
pub spec fn has_way_to_new_primary(switch: Switch, connection: Connection) -> Bool {
  connection.address is :parsed(target)
    and not target.refuses_primary
    and (any endpoint in target.endpoints { switch.can_reach_new_primary(endpoint) })
    and (every endpoint in target.overridden { switch.can_reach_new_primary(endpoint) })
}

pub spec fn is_for_other_databases(switch: Switch, connection: Connection) -> Bool {
  connection.address is :parsed(target)
    and (every endpoint in target.endpoints { switch.only_reaches_others(endpoint) })
    and (every endpoint in target.overridden { switch.only_reaches_others(endpoint) })
}

// Whether the connection may look `host` up once the finding's edits are made.
spec fn will_look_up(connection: Connection, finding: Finding, host: Host) -> Bool {
  :parsed(target) = connection.address else return true
  if finding.faults.any(fault => fault is :wrong_hosts(_)) {
    any fault in finding.faults {
      fault is :wrong_hosts(wrong) and wrong.replacement.host == host
    }
  } else {
    any endpoint in target.endpoints + target.overridden { endpoint.host == host }
  }
}

pub spec fn outlasts_old_answers(
  switch: Switch,
  connection: Connection,
  finding: Finding,
  kind: Kind,
  seconds: Int?,
) -> Bool {
  every host: Host {
    if will_look_up(connection, finding, host) { switch.aliases.has_settled(kind, host, seconds) }
  }
}

// Whether stopping the old primary may close the connection.
pub spec fn may_be_cut_off(switch: Switch, connection: Connection) -> Bool {
  :parsed(target) = connection.address else return true
  any endpoint in target.endpoints + target.overridden { switch.led_to_old_primary(endpoint) }
}

spec fn strays_beyond_old_primary(switch: Switch, connection: Connection) -> Bool {
  connection.address is :parsed(target) and any endpoint in target.endpoints + target.overridden {
    switch.strays_beyond_old_primary(endpoint)
  }
}

spec fn strays_beyond_both_primaries(switch: Switch, connection: Connection) -> Bool {
  connection.address is :parsed(target) and any endpoint in target.endpoints + target.overridden {
    switch.strays_beyond_both_primaries(endpoint)
  }
}

// An address that leads to none of the databases could be a piece of a password.
pub spec fn holds_only_known_addresses(switch: Switch, finding: Finding) -> Bool {
  (every route in finding.routes.dialed + finding.routes.overridden {
    if route.endpoint is some(endpoint) { switch.knows(endpoint) }
  })
    and every fault in finding.faults {
      if fault is :wrong_hosts(wrong) {
        wrong.replacement == switch.databases.new_primary or switch.knows(wrong.replacement)
      }
    }
}

spec fn suggests_only_the_new_primary(switch: Switch, finding: Finding) -> Bool {
  every fault in finding.faults {
    every machine: Endpoint {
      if fault is :wrong_hosts(wrong)
          and can_end_at(switch.aliases, :after, wrong.replacement, machine) {
        switch.new_machines.has(machine) and not switch.old_machines.has(machine)
      }
    }
  }
}

// Whether it leads to one of the other databases and to neither primary, before the switch or
// after.
spec fn belongs_elsewhere(switch: Switch, connection: Connection) -> Bool {
  :parsed(target) = connection.address else return false
  named = target.endpoints + target.overridden
  (any endpoint in named { switch.ever_leads_to(endpoint, :other) }) and every endpoint in named {
    not switch.ever_leads_to(endpoint, :old_primary)
      and not switch.ever_leads_to(endpoint, :new_primary)
  }
}

// No edit moves another database's traffic to the new primary.
spec fn leaves_other_databases_alone(
  switch: Switch,
  connection: Connection,
  finding: Finding,
) -> Bool {
  if belongs_elsewhere(switch, connection) {
    finding.verdict is :unaffected | :unknown
      and every fault in finding.faults { fault is not :wrong_hosts(_) }
  }
}

pub fn judge(switch: Switch, service: Service, connection: Connection) -> Finding {
  claim holds_only_known_addresses(switch, result)
  claim suggests_only_the_new_primary(switch, result)
  claim leaves_other_databases_alone(switch, connection, result)
  claim if connection.role == :writer {
    (result.verdict is :ready | :needs_restart) == is_safe_to_write(switch, connection)
  }

  claim if connection.role == :reader {
    (result.verdict is :ready | :needs_restart) == has_way_to_new_primary(switch, connection)
  }

  claim if result.verdict == :ready { has_way_to_new_primary(switch, connection) }
  claim if result.verdict == :ready { not strays_beyond_both_primaries(switch, connection) }
  claim if result.verdict == :unaffected { is_for_other_databases(switch, connection) }
  claim if result.verdict == :unaffected {
    result.strays == strays_beyond_old_primary(switch, connection)
  }

  claim outlasts_old_answers(switch, connection, result, :named, result.staleness.named)
  claim outlasts_old_answers(switch, connection, result, :floating, result.staleness.floating)
  claim result.faults.is_empty() == (result.verdict is :unaffected | :ready | :needs_restart)
  claim if result.verdict == :ready and service.dns_cache == :forever {
    result.staleness.named is none
  }

  claim if connection.role == :writer and result.verdict != :unaffected { result.is_interrupted }
  claim if may_be_cut_off(switch, connection) {
    result.is_interrupted and (service.reconnects or result.verdict.takes_restart)
  }

  claim if connection.address is :unparsed(problem) {
    result == Finding {
      location: connection.location,
      role: connection.role,
      verdict: :unknown,
      faults: [:unparsed(problem)],
      staleness: switch.aliases.worst_staleness,
    }
  }

  target = match connection.address {
    :parsed(parsed) => parsed
    :unparsed(problem) => return faulty(switch, connection, Routes {}, [:unparsed(problem)])
  }

  routes = routes_of(switch, target)
  proof routes_settle_the_rules(switch, connection, target, routes)
  if routes.all(route => route.stays_at(:other)) { return unaffected(connection, routes) }
  faults = faults_of(switch, connection.role, target, routes)
  if faults.is_empty() { return following(service, connection, routes) }
  faulty(switch, connection, routes, faults)
}

fn routes_of(switch: Switch, target: Target) -> Routes {
  Routes {
    dialed: target.endpoints.map(endpoint => switch.route(endpoint)),
    overridden: target.overridden.map(endpoint => switch.route(endpoint)),
  }
}

// A connection that's for the other databases. Even the new primary is the wrong server for it.
fn unaffected(connection: Connection, take routes: Routes) -> Finding {
  Finding {
    location: connection.location,
    role: connection.role,
    verdict: :unaffected,
    is_interrupted: false,
    strays: routes.any(route => route.strays_beyond_old_primary()),
    staleness: routes.staleness(),
    routes,
  }
}

// A connection whose string is right for the new primary.
fn following(service: Service, connection: Connection, take routes: Routes) -> Finding {
  staleness = routes.staleness()
  strays = routes.any(route => route.strays_beyond_both_primaries())
  is_undisturbed = routes.all(route => route.is_undisturbed())
  reason = if strays or is_undisturbed { none } else { restart_reason(service, staleness) }
  Finding {
    location: connection.location,
    role: connection.role,
    routes,
    verdict: if strays or reason is not none { :needs_restart } else { :ready },
    restart_reason: reason,

    // The standby's sessions outlive its promotion, so only a writer has to wait for that.
    is_interrupted: connection.role == :writer or not is_undisturbed,
    strays,
    staleness,
  }
}

// A connection whose string has to be edited. It's timed by the hosts that it will have then.
fn faulty(
  switch: Switch,
  connection: Connection,
  take routes: Routes,
  take faults: List<Fault>,
) -> Finding {
  staleness = match faults {
    // Once it's mended it may turn out to use any alias, so it's timed by the slowest.
    [:unparsed(_)] => switch.aliases.worst_staleness
    [:wrong_hosts(wrong), ..] => switch.aliases.staleness(wrong.replacement.host)
    else => routes.staleness()
  }

  is_in_doubt = faults.all(fault => fault.verdict() == :unknown)
  Finding {
    location: connection.location,
    role: connection.role,
    routes,
    verdict: if is_in_doubt { :unknown } else { :stays_behind },
    faults,
    staleness,
  }
}

// A fault in the hosts is listed first.
fn faults_of(switch: Switch, role: Role, target: Target, routes: Routes) -> List<Fault> {
  claim result.is_empty() == (not target.refuses_primary and routes.suit(role))
  claim if is_meant_for_others(routes) { result == [:unknown_beside_other] }
  claim every at, fault in result {
    fault is not :unparsed(_)
      and if fault is :wrong_hosts(wrong) {
        at == 0 and wrong.replacement == replacement_for(switch, routes)
      }
  }

  if is_meant_for_others(routes) { return [:unknown_beside_other] }

  var faults = List<Fault>()
  if host_problem(role, routes) is some(problem) {
    replacement = replacement_for(switch, routes)
    faults.push(:wrong_hosts(WrongHosts {
      problem,
      needs_ip_address: target.family.takes_for_socket(replacement.host),
      replacement,
      has_override: target.has_override,
    }))
  }

  if target.refuses_primary { faults.push(:refuses_primary) }
  faults
}

fn is_meant_for_others(routes: Routes) -> Bool {
  routes.any(route => route.ever_ends_at(:other))
    and not routes.any(
      route => route.ever_ends_at(:old_primary) or route.ever_ends_at(:new_primary)
    )
}

// A reader needs a way to the new primary by one of the hosts that it dials, and by each that's
// overridden. A writer must have no way to anywhere else.
spec fn Routes.suit(self, role: Role) -> Bool {
  match role {
    :reader =>
      can_reach(@dialed, :new_primary) and @overridden.all(route => route.after.has(:new_primary))
    :writer => not @dialed.is_empty() and all_end_at_new(@dialed) and all_end_at_new(@overridden)
  }
}

fn host_problem(role: Role, routes: Routes) -> HostProblem? {
  claim (result is none) == routes.suit(role)

  reaches_new = can_reach(routes.dialed, :new_primary)
  if role == :reader and reaches_new {
    suits_any_driver = routes.overridden.all(route => route.after.has(:new_primary))
    return if suits_any_driver { none } else { :driver_dependent }
  }

  if can_reach(routes.dialed, :old_primary) {
    return if reaches_new { :falls_back } else { :left_on_old }
  }

  if can_reach(routes.dialed, :other) { return :other_database }
  if not reaches_new or not all_end_at_new(routes.dialed) { return :unknown_server }
  if all_end_at_new(routes.overridden) { none } else { :driver_dependent }
}

fn can_reach(routes: [Route], server: Server) -> Bool {
  routes.any(route => route.after.has(server))
}

fn all_end_at_new(routes: [Route]) -> Bool { routes.all(route => route.ends_only_at(:new_primary)) }

// A host that the string already has is preferred, since it may be an alias that suits both sides.
fn replacement_for(switch: Switch, routes: Routes) -> Endpoint {
  in_order = routes.dialed + routes.overridden
  in_order.first_where(route => route.ends_only_at(:new_primary))?.endpoint
    else switch.databases.new_primary
}

pub fn restart_reason(service: Service, staleness: Staleness) -> RestartReason? {
  if not service.reconnects { return :never_reconnects }
  if staleness.named is not none and service.dns_cache == :forever { :keeps_answers } else { none }
}
