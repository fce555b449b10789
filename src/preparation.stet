// Plans what can be done before the switch, so that services are interrupted for less time.
import ./hosts { Host }
import ./inventory { Inventory, Label, Service }
import ./moves { Obstacle, SuitableAlias }
import ./plan { Outcome, Plan }
import ./verdicts { Finding }

pub data LoweredTtl { alias: Host, from: u32, to: u32 }

// All that the report may show.
pub data Preparation {
  // In the inventory's order.
  lowered: List<LoweredTtl>,

  // The edits to make beforehand, and the restarts that put them live.
  beforehand: Plan,

  // The services whose edits are left for the switch, each after those it depends on.
  left: List<(Label, Obstacle)>,

  // The plan for the switch itself, once all that is done.
  at_switch: Plan,
}

// A service as it will be when the switch begins, and how it fares then.
data Decision {
  service: Service,
  outcome: Outcome,
  edits: List<Finding> = [],
  obstacle: Obstacle? = none,
}

pub fn make(inventory: Inventory) -> Preparation {
  lowered = Inventory { ..inventory, switch: inventory.switch.with_lowered_ttls() }
  decisions = decide_all(lowered)
  Preparation {
    lowered: inventory.switch.aliases.by_name.filter_map((name, alias) => LoweredTtl {
      alias: name,
      from: alias.ttl_seconds,
      to: try alias.lower_ttl(),
    }),
    beforehand: plan.make_beforehand(inventory, decisions.map(each => copy each.edits)),
    left: decisions.filter_map(each => (copy each.service.name, try each.obstacle)),
    at_switch: plan.make(Inventory {
      ..lowered,
      services: decisions.map(each => copy each.service),
    }),
  }
}

fn decide_all(inventory: Inventory) -> List<Decision> {
  suitable = moves.suitable_aliases(inventory.switch)
  var decisions = List<Decision>(), outcomes = Map<Label, Outcome>()
  for service in inventory.services {
    decision = decide(inventory, suitable, service, outcomes)
    outcomes[service.name] = decision.outcome
    decisions.push(decision)
  }

  decisions
}

fn decide(
  inventory: Inventory,
  suitable: [SuitableAlias],
  service: Service,
  earlier: Map<Label, Outcome>,
) -> Decision {
  unmoved = plan.outcome_of(inventory, service, earlier)
  if not unmoved.needs_edits() { return Decision { service, outcome: unmoved } }
  move = moves.choose(inventory, suitable, service, unmoved, earlier) catch obstacle {
    return Decision { service, outcome: unmoved, obstacle }
  }

  Decision {
    service: move.service,
    outcome: move.outcome,
    edits: unmoved.findings.filter_map(finding => finding.moved_to(move.alias)),
  }
}

// How long after these steps are started the switch may begin. It's none if there are no steps.
pub fn Preparation.wait_seconds(self) -> Int? {
  if @lowered.is_empty() and not @beforehand.needs_edits() { return none }
  max(@beforehand.finished_at(), @lowered.map(ttl => ttl.from).max() else 0)
}

pub fn Preparation.needs_edits(self) -> Bool {
  @beforehand.needs_edits() or @at_switch.needs_edits()
}
