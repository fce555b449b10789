// Gives each service its verdict, and works out when it restarts and when it's back.
//
// Times are in seconds. In a plan for the switch, they count from when the old primary is stopped.
// In one from `make_beforehand`, they count from when its restarts are begun.
import ./aliases { Kind, Staleness }
import ./inventory { Inventory, Label, Service }
import ./switch { Databases }
import ./verdicts {
  Finding, Verdict, holds_only_known_addresses, is_for_other_databases, is_safe_to_write,
  may_be_cut_off, outlasts_old_answers,
}

part proofs/plan

pub data Outcome {
  // How many services were planned before it. It orders the restarts that fall in the same second.
  rank: Int,

  // The worst of its connections' verdicts.
  verdict: Verdict,
  findings: List<Finding>,

  // It's none for a service that doesn't have to restart.
  restart_at: Int?,

  // It's 0 for a service that's never interrupted.
  back_at: Int,

  // The services that it depends on and that are interrupted.
  waits_for: List<Label>,
}

// All that the report may show.
pub data Plan {
  databases: Databases,
  promotion_seconds: u32,

  // Each service comes after those it depends on.
  outcomes: Map<Label, Outcome>,

  // In the order in which they're to be done.
  restarts: List<Restart>,
}

pub data Restart { service: Label, at: Int, rank: Int }

spec data Steps { count: Int }

spec fn depends_directly(services: [Service], name: Label, needed: Label) -> Bool {
  any service in services { service.name == name and service.depends_on.has(needed) }
}

spec fn depends_within(services: [Service], name: Label, needed: Label, steps: Int) -> Bool {
  if steps <= 0 { return false }
  any next: Label {
    depends_directly(services, name, next)
      and (next == needed or depends_within(services, next, needed, steps - 1))
  }
}

// Whether `name` depends on `needed`, directly or through other services.
spec fn depends_on(services: [Service], name: Label, needed: Label) -> Bool {
  any steps: Steps { depends_within(services, name, needed, steps.count) }
}

spec fn is_planned_after(outcomes: Map<Label, Outcome>, name: Label, needed: Label) -> Bool {
  outcomes.get(name) is some(later)
    and outcomes.get(needed) is some(earlier)
    and comes_after(later, earlier)
}

spec fn lists_each_restart_once(outcomes: Map<Label, Outcome>, restarts: [Restart]) -> Bool {
  restarts.all_distinct(restart => restart.service)
    and (every restart in restarts {
      outcomes.get(restart.service) is some(outcome) and outcome.restart_at == restart.at
    })
    and every name, outcome in outcomes {
      if outcome.restart_at is not none {
        any restart in restarts { restart.service == name }
      }
    }
}

spec fn comes_after(outcome: Outcome, needed: Outcome) -> Bool {
  outcome.rank > needed.rank
    and outcome.back_at >= needed.back_at
    and if outcome.restart_at is some(start) { outcome.back_at >= start >= needed.back_at }
}

// A service that's let through without edits has no writer that could reach the old primary, and no
// string that couldn't be parsed.
spec fn is_fair_verdict(inventory: Inventory, service: Service, outcome: Outcome) -> Bool {
  if outcome.verdict is :unaffected | :ready | :needs_restart {
    (every finding in outcome.findings { finding.faults.is_empty() })
      and every connection in service.connections {
        connection.address is :parsed(_)
          and if connection.role == :writer {
            is_safe_to_write(inventory.switch, connection)
              or is_for_other_databases(inventory.switch, connection)
          }
      }
  }
}

// When it makes the first lookup that it's counted on to get right, from when the aliases change.
spec fn first_trusted_lookup(
  inventory: Inventory,
  service: Service,
  outcome: Outcome,
  kind: Kind,
) -> Int? {
  if outcome.restart_at is some(start) { return start - inventory.promotion_seconds }
  if kind == :floating { return outcome.back_at - inventory.promotion_seconds }
  :seconds(cached) = service.dns_cache else return none
  outcome.back_at - cached - inventory.promotion_seconds
}

// The exception is a service that isn't restarted, and holds on to another database's answer
// forever.
spec fn waits_for_new_answers(
  inventory: Inventory,
  service: Service,
  outcome: Outcome,
  kind: Kind,
) -> Bool {
  elapsed = first_trusted_lookup(inventory, service, outcome, kind)
  outcome.findings.size == service.connections.size
    and every at, connection in service.connections {
      outlasts_old_answers(inventory.switch, connection, outcome.findings[at], kind, elapsed)
        or (elapsed is none and is_for_other_databases(inventory.switch, connection))
    }
}

spec fn waits_for_promotion(inventory: Inventory, service: Service, outcome: Outcome) -> Bool {
  if outcome.restart_at is some(start) {
    return start >= inventory.promotion_seconds
      and outcome.back_at == start + service.restart_seconds
  }

  outcome.back_at >= inventory.promotion_seconds or every connection in service.connections {
    not may_be_cut_off(inventory.switch, connection)
      and (connection.role == :reader or is_for_other_databases(inventory.switch, connection))
  }
}

// An edit only goes live at a restart, and a service that doesn't reconnect stays down without one.
spec fn restarts_if_it_must(inventory: Inventory, service: Service, outcome: Outcome) -> Bool {
  if outcome.restart_at is not none {
    return outcome.verdict is :needs_restart | :unknown | :stays_behind
  }

  outcome.verdict is :unaffected | :ready
    and (every finding in outcome.findings {
      finding.faults.is_empty() and finding.verdict is :unaffected | :ready
    })
    and every connection in service.connections {
      service.reconnects or not may_be_cut_off(inventory.switch, connection)
    }
}

pub fn make(inventory: Inventory) -> Plan {
  claim every service in inventory.services {
    result.outcomes.get(service.name) is some(outcome)
      and is_fair_verdict(inventory, service, outcome)
      and waits_for_new_answers(inventory, service, outcome, :named)
      and waits_for_new_answers(inventory, service, outcome, :floating)
      and waits_for_promotion(inventory, service, outcome)
      and restarts_if_it_must(inventory, service, outcome)
      and every finding in outcome.findings {
        holds_only_known_addresses(inventory.switch, finding)
      }
  }

  claim every service in inventory.services {
    result.outcomes.get(service.name) is some(outcome) and every name in service.depends_on {
      result.outcomes.get(name) is some(needed) and comes_after(outcome, needed)
    }
  }

  claim every name, _ in result.outcomes {
    any service in inventory.services { service.name == name }
  }

  claim every service in inventory.services {
    result.outcomes.get(service.name) is some(outcome)
      and every at, connection in service.connections {
        outcome.findings.get(at) == verdicts.judge(inventory.switch, service, connection)
      }
  }

  claim lists_each_restart_once(result.outcomes, result.restarts)
  claim every at, restart in result.restarts {
    every other_at, other in result.restarts {
      if depends_on(inventory.services, restart.service, other.service) { other_at < at }
    }
  }

  outcomes = plan_in_turn(inventory.services, (_, service, earlier) => {
    outcome_of(inventory, service, earlier)
  })

  proof follows_all_dependencies(inventory.services, outcomes)
  plan_of(inventory, outcomes)
}

spec fn restarts_if_edited(service: Service, outcome: Outcome) -> Bool {
  start = outcome.restart_at else return outcome.findings.is_empty()
  not outcome.findings.is_empty()
    and start >= 0
    and outcome.back_at == start + service.restart_seconds
}

// Each service with edits is listed once, takes a whole restart, and only starts when all that it
// depends on are back, directly or not.
pub spec fn restarts_each_edited_service(services: [Service], plan: Plan) -> Bool {
  (every service in services {
    plan.outcomes.get(service.name) is some(outcome) and restarts_if_edited(service, outcome)
  })
    and (every name: Label {
      every needed: Label {
        if depends_on(services, name, needed) { is_planned_after(plan.outcomes, name, needed) }
      }
    })
    and lists_each_restart_once(plan.outcomes, plan.restarts)
    and every at, restart in plan.restarts {
      every other_at, other in plan.restarts {
        if depends_on(services, restart.service, other.service) { other_at < at }
      }
    }
}

// Plans the restarts that come before the switch, with times from when they're started. `edits` has
// a list for each service, which is empty unless that's edited beforehand.
pub fn make_beforehand(inventory: Inventory, edits: [List<Finding>]) -> Plan {
  // The next claim includes this one, but the prover needs it spelled out to follow the loop.
  claim every service in inventory.services {
    result.outcomes.get(service.name) is some(outcome) and restarts_if_edited(service, outcome)
  }

  claim restarts_each_edited_service(inventory.services, result)
  claim every _, outcome in result.outcomes { edits.has(outcome.findings) }

  outcomes = plan_in_turn(inventory.services, (at, service, earlier) => {
    outcome_beforehand(service, edits[at], earlier)
  })

  proof follows_all_dependencies(inventory.services, outcomes)
  plan_of(inventory, outcomes)
}

// `outcome_for` is given each service's position, the service, and the outcomes of those before it.
pub fn plan_in_turn(
  services: [Service],
  outcome_for: fn(Int, Service, Map<Label, Outcome>) -> Outcome,
) -> Map<Label, Outcome> {
  var outcomes = Map<Label, Outcome>()
  for at, service in services {
    if outcomes.has(service.name) { panic("the inventory has no two services of one name") }
    outcomes[service.name] = outcome_for(at, service, outcomes)
  }

  outcomes
}

fn plan_of(inventory: Inventory, take outcomes: Map<Label, Outcome>) -> Plan {
  proved require are_consistent(outcomes)

  Plan {
    databases: inventory.switch.databases,
    promotion_seconds: inventory.promotion_seconds,
    restarts: restart_order(outcomes),
    outcomes,
  }
}

fn outcome_beforehand(service: Service, edits: [Finding], earlier: Map<Label, Outcome>) -> Outcome {
  proved require are_consistent(earlier)
  claim restarts_if_edited(service, result)
  claim result.findings == edits
  claim every name in service.depends_on {
    earlier.get(name) is some(needed) and comes_after(result, needed)
  }

  after_dependencies(service, edits, earlier, is_restarted: not edits.is_empty(), soonest: 0)
}

// `earlier` has the outcomes of the services that it depends on.
pub fn outcome_of(inventory: Inventory, service: Service, earlier: Map<Label, Outcome>) -> Outcome {
  proved require are_consistent(earlier)
  claim every at, connection in service.connections {
    result.findings.get(at) == verdicts.judge(inventory.switch, service, connection)
  }

  claim result.rank == earlier.size
  claim is_fair_verdict(inventory, service, result)
  claim waits_for_new_answers(inventory, service, result, :named)
  claim waits_for_new_answers(inventory, service, result, :floating)
  claim waits_for_promotion(inventory, service, result)
  claim restarts_if_it_must(inventory, service, result)
  claim every finding in result.findings { holds_only_known_addresses(inventory.switch, finding) }
  claim every name in service.depends_on {
    earlier.get(name) is some(needed) and comes_after(result, needed)
  }

  findings =
    service.connections.map(connection => verdicts.judge(inventory.switch, service, connection))
  staleness = Staleness.combine(findings.map(finding => finding.staleness))
  is_restarted = worst_verdict(findings).takes_restart
  soonest = if is_restarted {
    // A service that restarted any sooner could be given an old answer, and keep it.
    settled_at(inventory, staleness)
  } else {
    reconnected_at(inventory, service, staleness, findings.any(finding => finding.is_interrupted))
  }

  after_dependencies(service, findings, earlier, is_restarted, soonest)
}

// `soonest` is when the service would restart, or else be back, if it depended on no other.
fn after_dependencies(
  service: Service,
  take findings: List<Finding>,
  earlier: Map<Label, Outcome>,
  is_restarted: Bool,
  soonest: Int,
) -> Outcome {
  wait = wait_for_dependencies(service, earlier)
  at = max(soonest, wait.until)
  Outcome {
    rank: earlier.size,
    verdict: worst_verdict(findings),
    findings,
    restart_at: if is_restarted { at } else { none },
    back_at: if is_restarted { at + service.restart_seconds } else { at },
    waits_for: wait.names,
  }
}

// When a service's dependencies are back, and which of them are interrupted.
pub data Wait { until: Int, names: List<Label> }

pub fn wait_for_dependencies(service: Service, earlier: Map<Label, Outcome>) -> Wait {
  var until = 0, names = Set<Label>()
  for name in service.depends_on {
    needed = earlier.get(name) else panic("the inventory lists dependencies first")
    until = max(until, needed.back_at)
    if needed.back_at > 0 { names.add(name) }
  }

  Wait { until, names: names.keys() }
}

// From this time on, a lookup is only given new answers.
fn settled_at(inventory: Inventory, staleness: Staleness) -> Int {
  Int(inventory.promotion_seconds) + (staleness.longest() else 0)
}

// When a service that isn't restarted has its own connections back.
pub fn reconnected_at(
  inventory: Inventory,
  service: Service,
  staleness: Staleness,
  is_interrupted: Bool,
) -> Int {
  promoted_at = Int(inventory.promotion_seconds)
  var latest = if is_interrupted { settled_at(inventory, staleness) } else { 0 }
  if staleness.floating is some(ttl) { latest = max(latest, promoted_at + ttl) }

  // A service that keeps an old answer forever only gets here if that leads to another database.
  if staleness.named is some(ttl) and service.dns_cache is :seconds(cached) {
    latest = max(latest, promoted_at + ttl + cached)
  }

  latest
}

fn worst_verdict(findings: [Finding]) -> Verdict {
  claim every finding in findings { Int(result) >= Int(finding.verdict) }
  claim result == :unaffected or findings.any(finding => finding.verdict == result)

  findings.max_by(finding => Int(finding.verdict))?.verdict else :unaffected
}

fn restart_order(outcomes: Map<Label, Outcome>) -> List<Restart> {
  proved require are_consistent(outcomes)
  claim lists_each_restart_once(outcomes, result)
  claim every at, restart in result {
    every other_at, other in result {
      if is_planned_after(outcomes, restart.service, other.service) { other_at < at }
    }
  }

  outcomes
    .filter_map((service, outcome) => Restart {
      service,
      at: try outcome.restart_at,
      rank: outcome.rank,
    })
    .sorted_by(restart => (restart.at, restart.rank))
}

// When the last service is back. Until then, one may still dial the old primary.
pub fn Plan.finished_at(self) -> Int {
  claim every _, outcome in @outcomes { result >= outcome.back_at }

  @outcomes.map((_, outcome) => outcome.back_at).max() else 0
}

pub fn Outcome.needs_edits(self) -> Bool { @findings.any(finding => finding.needs_edits()) }

pub fn Plan.needs_edits(self) -> Bool { @outcomes.any((_, outcome) => outcome.needs_edits()) }
