// Plans what can be done before the switch, so that services are interrupted for less time.
import ./hosts { Host }
import ./inventory { Inventory, Label, Service }
import ./moves { Obstacle, SuitableAlias }
import ./plan { Outcome, Plan }
import ./switch { Switch }
import ./verdicts { Finding }

pub data LoweredTtl { alias: Host, from: u32, to: u32 }

// All that the report may show.
pub data Preparation {
  // In the inventory's order.
  lowered_ttls: List<LoweredTtl>,

  // The edits to make beforehand, and the restarts that put them live.
  beforehand: Plan,

  // The services whose edits are left for the switch, each after those it depends on.
  left: List<(Label, Obstacle)>,

  // The plan for the switch itself, once all that is done.
  at_switch: Plan,

  // Whether the inventory needs any, beforehand or at the switch.
  needs_edits: Bool,
}

// A service as it will be when the switch begins, and how it fares then.
data Decision {
  service: Service,
  outcome: Outcome,
  edits: List<Finding> = [],
  obstacle: Obstacle? = none,
}

spec fn are_safe_beforehand(switch: Switch, edits: [Finding]) -> Bool {
  every finding in edits {
    finding.faults is [:wrong_hosts(wrong)] and moves.is_safe_beforehand(switch, wrong.replacement)
  }
}

pub fn make(inventory: Inventory) -> Preparation {
  claim every _, outcome in result.beforehand.outcomes {
    are_safe_beforehand(inventory.switch, outcome.findings)
  }

  claim every name, without in plan.make(inventory).outcomes {
    result.at_switch.outcomes.get(name) is some(outcome) and outcome.back_at <= without.back_at
  }

  claim result.needs_edits == plan.make(inventory).needs_edits()
  claim plan.restarts_each_edited_service(inventory.services, result.beforehand)
  claim every _, outcome in result.beforehand.outcomes {
    if outcome.restart_at is not none {
      result.wait_seconds() is some(wait) and wait >= outcome.back_at
    }
  }

  claim every name, alias in inventory.switch.aliases.by_name {
    if alias.is_changed()
        and alias.lowest_ttl_seconds is some(lowest)
        and lowest < alias.ttl_seconds {
      result.lowered_ttls.has(LoweredTtl { alias: name, from: alias.ttl_seconds, to: lowest })
    }
  }

  with_low_ttls = Inventory { ..inventory, switch: inventory.switch.with_lowered_ttls() }
  decisions = decide_all(with_low_ttls)
  prove every decision in decisions { are_safe_beforehand(inventory.switch, decision.edits) } by {
    moves.safety_ignores_ttls(with_low_ttls.switch, inventory.switch)
  }

  services = decisions.map(each => copy each.service)
  at_switch = plan.make(Inventory { ..with_low_ttls, services })
  unprepared = plan.make(inventory)
  if not is_never_later(at_switch, unprepared) {
    panic("preparing never lengthens an interruption")
  }

  Preparation {
    lowered_ttls: inventory.switch.aliases.by_name.filter_map((name, alias) => LoweredTtl {
      alias: name,
      from: alias.ttl_seconds,
      to: try alias.lower_ttl(),
    }),
    beforehand: plan.make_beforehand(inventory, decisions.map(each => copy each.edits)),
    left: decisions.filter_map(each => (copy each.service.name, try each.obstacle)),
    at_switch,
    needs_edits: unprepared.needs_edits(),
  }
}

fn is_never_later(prepared: Plan, unprepared: Plan) -> Bool {
  unprepared.outcomes.all((name, without) => {
    prepared.outcomes.get(name) is some(outcome) and outcome.back_at <= without.back_at
  })
}

fn decide_all(inventory: Inventory) -> List<Decision> {
  claim every decision in result { are_safe_beforehand(inventory.switch, decision.edits) }

  suitable = moves.suitable_aliases(inventory.switch)
  var decisions = List<Decision>()
  _ = plan.plan_in_turn(inventory.services, (_, service, earlier) => {
    decision = decide(inventory, suitable, service, earlier)
    outcome = copy decision.outcome
    decisions.push(decision)
    outcome
  })

  decisions
}

fn decide(
  inventory: Inventory,
  suitable: [SuitableAlias],
  service: Service,
  earlier: Map<Label, Outcome>,
) -> Decision {
  proved require plan.are_consistent(earlier)
  proved require every alias in suitable {
    moves.is_safe_beforehand(inventory.switch, alias.endpoint)
  }

  claim are_safe_beforehand(inventory.switch, result.edits)
  claim result.outcome.rank == earlier.size
  claim if result.outcome.restart_at is some(start) { result.outcome.back_at >= start }

  unmoved = plan.outcome_of(inventory, service, earlier)
  if not unmoved.needs_edits() { return Decision { service, outcome: unmoved } }
  move = moves.choose(inventory, suitable, service, unmoved, earlier) catch obstacle {
    return Decision { service, outcome: unmoved, obstacle }
  }

  Decision {
    service: move.service,
    outcome: move.outcome,
    edits: unmoved.findings.filter_map(finding => finding.moved_to(move.alias)),
  }
}

// How long after these steps are started the switch may begin. It's none if there are no steps.
pub fn Preparation.wait_seconds(self) -> Int? {
  claim every ttl in @lowered_ttls { result is some(wait) and wait >= ttl.from }
  claim if not @beforehand.restarts.is_empty() {
    every _, outcome in @beforehand.outcomes { result is some(wait) and wait >= outcome.back_at }
  }

  if @lowered_ttls.is_empty() and @beforehand.restarts.is_empty() { return none }
  max(@beforehand.finished_at(), @lowered_ttls.map(ttl => ttl.from).max() else 0)
}
