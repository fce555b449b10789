// Why `follow` finds exactly the hosts that a lookup leads to.
part of aliases

spec fn Aliases.answers_are_in(self, phase: Phase, name: Host, hosts: Set<Host>) -> Bool {
  every answer in @answers(phase, name) { hosts.has(answer) }
}

proof fn Aliases.lead_found(self, phase: Phase, start: Host, end: Host, steps: Steps) {
  require @leads_in(phase, start, end, steps.count)
  claim @leads_to(phase, start, end)
}

proof fn Aliases.lead_extends(self, phase: Phase, start: Host, name: Host, answer: Host) {
  require @leads_to(phase, start, name), @answers(phase, name).has(answer)
  claim @leads_to(phase, start, answer)

  prove every steps: Steps {
    if @leads_in(phase, start, name, steps.count) { @leads_to(phase, start, answer) }
  } by {
    prove @leads_in(phase, start, name, max(steps.count, 0))
    @lead_found(phase, start, answer, Steps { count: max(steps.count, 0) + 1 })
  }
}

proof fn Aliases.stays_in_closed_set(
  self,
  phase: Phase,
  start: Host,
  hosts: Set<Host>,
  steps: Int,
) {
  require hosts.has(start), every host in hosts { @answers_are_in(phase, host, hosts) }
  claim every end: Host {
    if @leads_in(phase, start, end, steps) { hosts.has(end) }
  }

  if steps > 0 { @stays_in_closed_set(phase, start, hosts, steps - 1) }
}

proof fn Aliases.closed_set_is_complete(self, phase: Phase, start: Host, hosts: Set<Host>) {
  require hosts.has(start), every host in hosts { @answers_are_in(phase, host, hosts) }
  claim every end: Host {
    if @leads_to(phase, start, end) { hosts.has(end) }
  }

  prove every steps: Steps {
    every end: Host {
      if @leads_in(phase, start, end, steps.count) { hosts.has(end) }
    }
  } by {
    @stays_in_closed_set(phase, start, hosts, steps.count)
  }
}
