// Decides whether a service's edits can be made before the switch, and which alias they move it to.
import ./aliases { Staleness }
import ./drivers { Family }
import ./hosts { Endpoint }
import ./inventory { Address, Connection, Inventory, Label, Service }
import ./plan { Outcome }
import ./switch { Route, Switch }
import ./targets { Target }
import ./verdicts { Finding }

// Why a service's edits are left for the switch. The first that applies is given.
pub table Obstacle | reason: Str {
  unmovable_edit   | "one of its edits can't be made beforehand"
  no_alias         | "no alias leads from the old primary to the new one"
  restarts_anyway  | "it would need a restart anyway"
  back_later       | "it would be back later"
}

// An alias that leads only to the old primary today, and only to the new one after the switch.
pub data SuitableAlias {
  endpoint: Endpoint,
  staleness: Staleness,
  strays_beyond_both_primaries: Bool,
}

pub spec fn is_safe_beforehand(switch: Switch, endpoint: Endpoint) -> Bool {
  switch.only_reaches_old_primary_today(endpoint) and switch.only_reaches_new_primary(endpoint)
}

pub proof fn safety_ignores_ttls(lowered: Switch, original: Switch) {
  require lowered.is_lowering_of(original)
  claim every endpoint: Endpoint {
    if is_safe_beforehand(lowered, endpoint) { is_safe_beforehand(original, endpoint) }
  } by {
    lowered.ends_alike(original, :before, endpoint)
    lowered.ends_alike(original, :after, endpoint)
  }
}

// They're in the inventory's order.
pub fn suitable_aliases(switch: Switch) -> List<SuitableAlias> {
  claim every alias in result { is_safe_beforehand(switch, alias.endpoint) }

  switch.aliases.by_name.filter_map((host, _) => {
    endpoint = Endpoint { host, port: switch.databases.old_primary.port }
    route = switch.route(endpoint)
    if not (route.starts_only_at(:old_primary) and route.ends_only_at(:new_primary)) { return none }
    SuitableAlias {
      endpoint,
      staleness: route.staleness,
      strays_beyond_both_primaries: route.strays_beyond_both_primaries(),
    }
  })
}

// A service with its edits made beforehand, and how it then fares in the switch.
pub data Move { alias: Endpoint, service: Service, outcome: Outcome }

// `unmoved` is how the service fares if its edits are left, and `earlier` has its dependencies.
pub fn choose(
  inventory: Inventory,
  suitable: [SuitableAlias],
  service: Service,
  unmoved: Outcome,
  earlier: Map<Label, Outcome>,
) -> Move {
  proved require plan.are_consistent(earlier)
  claim if succeeds {
    any alias in suitable { alias.endpoint == result.alias }
  }

  claim if succeeds {
    result.outcome.rank == earlier.size and result.outcome.restart_at is none
  }

  claim if succeeds { result.service.name == service.name }

  for at, finding in unmoved.findings {
    if finding.needs_edits() and not is_movable(service.connections[at], finding) {
      fail Obstacle.unmovable_edit
    }
  }

  if suitable.is_empty() { fail Obstacle.no_alias }
  alias = best_alias(inventory, suitable, service, unmoved.findings, earlier)
    else fail Obstacle.restarts_anyway
  edited = with_edits(service, unmoved.findings, alias)
  outcome = plan.outcome_of(inventory, edited, earlier)
  if outcome.verdict.takes_restart { fail Obstacle.restarts_anyway }
  if outcome.back_at > unmoved.back_at { fail Obstacle.back_later }
  Move { alias, service: edited, outcome }
}

fn is_movable(connection: Connection, finding: Finding) -> Bool {
  connection.address is :parsed(target)
    and not target.refuses_primary
    and finding.routes.all(leads_only_to_primaries)
    and finding.routes.dialed.any(route => route.before.has(:old_primary))
}

fn leads_only_to_primaries(route: Route) -> Bool {
  (route.before + route.after).all(server => server is :old_primary | :new_primary)
}

// Returns the first alias with the shortest interruption, among those that the service's edited
// strings can name and that don't force a restart.
//
// This tries every alias for every service, so it works out just the alias's own part each time.
fn best_alias(
  inventory: Inventory,
  suitable: [SuitableAlias],
  service: Service,
  findings: [Finding],
  earlier: Map<Label, Outcome>,
) -> Endpoint? {
  claim if result is some(endpoint) {
    any alias in suitable { alias.endpoint == endpoint }
  }

  kept = findings.filter(finding => not finding.needs_edits())
  kept_staleness = Staleness.combine(kept.map(finding => finding.staleness))

  // No alias brings it back sooner than its dependencies and its other connections allow.
  soonest = max(
    plan.wait_for_dependencies(service, earlier).until,
    plan.reconnected_at(inventory, service, kept_staleness, is_interrupted: true),
  )

  families = edited_families(service, findings)
  var best: Int? = none, best_back_at = Int.max_value()
  for at, alias in suitable {
    if forces_restart(service, alias) or not can_name(families, alias) { continue }
    reconnected_at = plan.reconnected_at(inventory, service, alias.staleness, is_interrupted: true)
    back_at = max(soonest, reconnected_at)
    if back_at < best_back_at {
      best = at
      best_back_at = back_at
    }
  }

  suitable[try best].endpoint
}

fn forces_restart(service: Service, alias: SuitableAlias) -> Bool {
  alias.strays_beyond_both_primaries
    or verdicts.restart_reason(service, alias.staleness) is not none
}

fn can_name(families: [Family], alias: SuitableAlias) -> Bool {
  not families.any(family => family.takes_for_socket(alias.endpoint.host))
}

fn edited_families(service: Service, findings: [Finding]) -> List<Family> {
  var families = List<Family>()
  for at, connection in service.connections {
    if findings[at].needs_edits() and connection.address is :parsed(target) {
      families.push_unique(target.family)
    }
  }

  families
}

fn with_edits(service: Service, findings: [Finding], alias: Endpoint) -> Service {
  connections = List.filled_by(findings.size, at => {
    connection = service.connections[at]
    if not findings[at].needs_edits() { return connection }
    Connection { ..connection, address: with_only(connection.address, alias) }
  })

  Service { ..service, connections }
}

// What a string is read as once `alias` is its only host, and no option overrides that.
fn with_only(address: Address, alias: Endpoint) -> Address {
  :parsed(target) = address else return address
  :parsed(Target { ..target, endpoints: [alias], overridden: [], has_override: false })
}
