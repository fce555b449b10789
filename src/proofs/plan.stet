// Why coming after its direct dependencies puts a service after the indirect ones too.
part of plan

// The next rank is free, and no service is back before it has restarted.
pub spec fn are_consistent(outcomes: Map<Label, Outcome>) -> Bool {
  every _, outcome in outcomes {
    outcome.rank < outcomes.size
      and if outcome.restart_at is some(start) { outcome.back_at >= start }
  }
}

spec fn follows_direct_dependencies(services: [Service], outcomes: Map<Label, Outcome>) -> Bool {
  every service in services {
    every name in service.depends_on { is_planned_after(outcomes, service.name, name) }
  }
}

proof fn follows_chain(services: [Service], outcomes: Map<Label, Outcome>, steps: Int) {
  require follows_direct_dependencies(services, outcomes)
  claim every name: Label {
    every needed: Label {
      if depends_within(services, name, needed, steps) { is_planned_after(outcomes, name, needed) }
    }
  }

  if steps > 0 { follows_chain(services, outcomes, steps - 1) }
}

proof fn follows_all_dependencies(services: [Service], outcomes: Map<Label, Outcome>) {
  require follows_direct_dependencies(services, outcomes)
  claim every name: Label {
    every needed: Label {
      if depends_on(services, name, needed) { is_planned_after(outcomes, name, needed) }
    }
  }

  prove every steps: Steps {
    every name: Label {
      every needed: Label {
        if depends_within(services, name, needed, steps.count) {
          is_planned_after(outcomes, name, needed)
        }
      }
    }
  } by {
    follows_chain(services, outcomes, steps.count)
  }
}
