// Why `follow` finds exactly the hosts that a lookup leads to, and why TTLs have no say in that.
part of aliases

spec fn Aliases.answers_are_in(self, phase: Phase, name: Host, hosts: Set<Host>) -> Bool {
  every answer in @answers(phase, name) { hosts.has(answer) }
}

proof fn Aliases.lead_found(self, phase: Phase, start: Host, end: Host, steps: Steps) {
  require @leads_in(phase, start, end, steps.count)
  claim @leads_to(phase, start, end)
}

proof fn Aliases.lead_extends(self, phase: Phase, start: Host, name: Host, answer: Host) {
  require @leads_to(phase, start, name), @answers(phase, name).has(answer)
  claim @leads_to(phase, start, answer)

  prove every steps: Steps {
    if @leads_in(phase, start, name, steps.count) { @leads_to(phase, start, answer) }
  } by {
    prove @leads_in(phase, start, name, max(steps.count, 0))
    @lead_found(phase, start, answer, Steps { count: max(steps.count, 0) + 1 })
  }
}

proof fn Aliases.stays_in_closed_set(
  self,
  phase: Phase,
  start: Host,
  hosts: Set<Host>,
  steps: Int,
) {
  require hosts.has(start), every host in hosts { @answers_are_in(phase, host, hosts) }
  claim every end: Host {
    if @leads_in(phase, start, end, steps) { hosts.has(end) }
  }

  if steps > 0 { @stays_in_closed_set(phase, start, hosts, steps - 1) }
}

proof fn Aliases.closed_set_is_complete(self, phase: Phase, start: Host, hosts: Set<Host>) {
  require hosts.has(start), every host in hosts { @answers_are_in(phase, host, hosts) }
  claim every end: Host {
    if @leads_to(phase, start, end) { hosts.has(end) }
  }

  prove every steps: Steps {
    every end: Host {
      if @leads_in(phase, start, end, steps.count) { hosts.has(end) }
    }
  } by {
    @stays_in_closed_set(phase, start, hosts, steps.count)
  }
}

proof fn Aliases.takes_same_steps(self, original: Aliases, phase: Phase, start: Host, steps: Int) {
  require @is_lowering_of(original)
  claim every end: Host {
    @leads_in(phase, start, end, steps) == original.leads_in(phase, start, end, steps)
  }

  if steps > 0 { @takes_same_steps(original, phase, start, steps - 1) }
}

proof fn Aliases.leads_alike_from(self, original: Aliases, phase: Phase, start: Host, end: Host) {
  require @is_lowering_of(original)
  claim @leads_to(phase, start, end) == original.leads_to(phase, start, end)

  prove every steps: Steps {
    @leads_in(phase, start, end, steps.count) == original.leads_in(phase, start, end, steps.count)
  } by {
    @takes_same_steps(original, phase, start, steps.count)
  }
}

// Lowering TTLs doesn't change where a lookup can lead.
pub proof fn Aliases.leads_alike(self, original: Aliases) {
  require @is_lowering_of(original)
  claim every phase: Phase {
    every start: Host {
      every end: Host {
        @leads_to(phase, start, end) == original.leads_to(phase, start, end)
      }
    }
  } by {
    @leads_alike_from(original, phase, start, end)
  }
}
