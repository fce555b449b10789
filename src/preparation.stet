// Plans what can be done before the switch, so that services are interrupted for less time.
import ./hosts { Host }
import ./inventory { Inventory }
import ./plan { Plan }

pub data LoweredTtl { alias: Host, from: u32, to: u32 }

// All that the report may show.
pub data Preparation {
  // In the inventory's order.
  lowered: List<LoweredTtl>,

  // The plan for the switch itself, once all that is done.
  at_switch: Plan,
}

pub fn make(inventory: Inventory) -> Preparation {
  Preparation {
    lowered: inventory.switch.aliases.by_name.filter_map((name, alias) => LoweredTtl {
      alias: name,
      from: alias.ttl_seconds,
      to: try alias.lower_ttl(),
    }),
    at_switch: plan.make(Inventory { ..inventory, switch: inventory.switch.with_lowered_ttls() }),
  }
}

// How long after these steps are started the switch may begin. It's none if there are no steps.
pub fn Preparation.wait_seconds(self) -> Int? { Int(try @lowered.map(ttl => ttl.from).max()) }

pub fn Preparation.needs_edits(self) -> Bool { @at_switch.needs_edits() }
