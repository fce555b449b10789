// The switch itself: which database an address leads to before it, and which one after.
//
// An address "strays" when a mix of old and new answers takes it to a machine that it won't lead to
// in the end. A connection that's opened then can last, since only the old primary is stopped.
import ./aliases { Aliases, Phase, Staleness }
import ./hosts { Endpoint }

pub table Server | title: Str {
  old_primary    | "the old primary"
  new_primary    | "the new primary"
  other          | "another database"
  unknown        | "an unknown server"
}

// The databases, as the inventory names them.
pub data Databases { old_primary: Endpoint, new_primary: Endpoint, others: List<Endpoint> }

pub type Switch {
  pub readonly databases: Databases,
  pub readonly aliases: Aliases,

  // The machines that the databases' names lead to. The old primary is the machine that its name
  // meant before the switch, and the new one is the machine that its name means after.
  pub readonly old_machines: List<Endpoint>,
  pub readonly new_machines: List<Endpoint>,
  pub readonly other_machines: Set<Endpoint>,
}
  claim every machine: Endpoint {
    @old_machines.has(machine) == can_end_at(@aliases, :before, @databases.old_primary, machine)
  }
  claim every machine: Endpoint {
    @new_machines.has(machine) == can_end_at(@aliases, :after, @databases.new_primary, machine)
  }
  claim every machine: Endpoint {
    @other_machines.has(machine) == any other in @databases.others {
      can_end_at(@aliases, :before, other, machine) or can_end_at(@aliases, :after, other, machine)
    }
  }
  claim every machine in @old_machines { not @new_machines.has(machine) }
  claim every machine in @old_machines + @new_machines { not @other_machines.has(machine) }

  // The new primary is today's standby, unless its name only leads to the old primary today.
  claim every today: Endpoint {
    if can_end_at(@aliases, :before, @databases.new_primary, today)
        and not @old_machines.has(today) {
      every machine in @new_machines {
        can_end_at(@aliases, :before, @databases.new_primary, machine)
      }
    }
  }

// Two of the inventory's databases are on this machine and port.
pub data SameServer { machine: Endpoint }

// The new primary's name leads to one machine today, and to another after the switch.
pub data StandbyMoves { from: Endpoint, to: Endpoint }

pub fn Switch.new(take databases: Databases, take aliases: Aliases) -> Switch {
  old_machines = machines_of(aliases, :before, databases.old_primary)
  new_machines = machines_of(aliases, :after, databases.new_primary)
  other_machines = Set.of(databases.others.flat_map(other => {
    machines_of(aliases, :before, other) + machines_of(aliases, :after, other)
  }))

  for machine in old_machines {
    if new_machines.has(machine) or other_machines.has(machine) { fail SameServer { machine } }
  }

  for machine in new_machines {
    if other_machines.has(machine) { fail SameServer { machine } }
  }

  today = machines_of(aliases, :before, databases.new_primary)
  if today.first_where(machine => not old_machines.has(machine)) is some(standby) {
    for machine in new_machines {
      if not today.has(machine) { fail StandbyMoves { from: standby, to: machine } }
    }
  }

  Switch { databases, aliases, old_machines, new_machines, other_machines }
}

pub spec fn Switch.is_lowering_of(self, original: Switch) -> Bool {
  @aliases.is_lowering_of(original.aliases)
    and @databases == original.databases
    and @old_machines == original.old_machines
    and @new_machines == original.new_machines
    and @other_machines == original.other_machines
}

pub fn Switch.with_lowered_ttls(self) -> Switch {
  claim result.is_lowering_of(self)

  aliases = @aliases.with_lowered_ttls()
  proof aliases.leads_alike(@aliases)
  Switch { ..self, aliases }
}

pub proof fn Switch.ends_alike(self, original: Switch, phase: Phase, endpoint: Endpoint) {
  require @is_lowering_of(original)
  claim every machine: Endpoint {
    can_end_at(@aliases, phase, endpoint, machine)
      == can_end_at(original.aliases, phase, endpoint, machine)
  }

  @aliases.leads_alike(original.aliases)
}

// Whether dialing `endpoint` can end at `machine`.
pub spec fn can_end_at(
  aliases: Aliases,
  phase: Phase,
  endpoint: Endpoint,
  machine: Endpoint,
) -> Bool {
  machine.port == endpoint.port
    and aliases.leads_to(phase, endpoint.host, machine.host)
    and not aliases.by_name.has(machine.host)
}

fn machines_of(aliases: Aliases, phase: Phase, endpoint: Endpoint) -> List<Endpoint> {
  claim every machine: Endpoint {
    result.has(machine) == can_end_at(aliases, phase, endpoint, machine)
  }

  aliases.machines(phase, endpoint.host).map(host => Endpoint { host, port: endpoint.port })
}

fn Switch.server_at(self, machine: Endpoint) -> Server {
  if @old_machines.has(machine) { return :old_primary }
  if @new_machines.has(machine) { return :new_primary }
  if @other_machines.has(machine) { :other } else { :unknown }
}

// Where an address leads. An alias with several answers may lead to several servers.
pub data Route {
  // The address, if it leads to a database that the inventory names. Any other address could be a
  // piece of a password, so it isn't kept.
  endpoint: Endpoint?,
  before: List<Server>,
  after: List<Server>,

  // How long an old answer may be given.
  staleness: Staleness,

  // The servers whose machines it can stray to.
  strays_to: List<Server>,
}

// Whether dialing `endpoint` after the switch ends somewhere, and whichever answers are given,
// that's the new primary and not the old one.
pub spec fn Switch.only_reaches_new_primary(self, endpoint: Endpoint) -> Bool {
  (any machine: Endpoint { can_end_at(@aliases, :after, endpoint, machine) })
    and every machine: Endpoint {
      if can_end_at(@aliases, :after, endpoint, machine) {
        can_end_at(@aliases, :after, @databases.new_primary, machine)
          and not can_end_at(@aliases, :before, @databases.old_primary, machine)
      }
    }
}

// Whether dialing `endpoint` today ends somewhere, and whichever answers are given, that's the old
// primary.
pub spec fn Switch.only_reaches_old_primary_today(self, endpoint: Endpoint) -> Bool {
  (any machine: Endpoint { can_end_at(@aliases, :before, endpoint, machine) })
    and every machine: Endpoint {
      if can_end_at(@aliases, :before, endpoint, machine) {
        can_end_at(@aliases, :before, @databases.old_primary, machine)
      }
    }
}

// Whether some choice of new answers takes it to the new primary.
pub spec fn Switch.can_reach_new_primary(self, endpoint: Endpoint) -> Bool {
  any machine: Endpoint {
    @new_machines.has(machine) and can_end_at(@aliases, :after, endpoint, machine)
  }
}

// Whether it can only end at the other databases, and at neither primary.
pub spec fn Switch.only_reaches_others(self, endpoint: Endpoint) -> Bool {
  every machine: Endpoint {
    if can_end_at(@aliases, :after, endpoint, machine) {
      @other_machines.has(machine)
        and not @old_machines.has(machine)
        and not @new_machines.has(machine)
    }
  }
}

pub spec fn Switch.led_to_old_primary(self, endpoint: Endpoint) -> Bool {
  any machine: Endpoint {
    @old_machines.has(machine) and can_end_at(@aliases, :before, endpoint, machine)
  }
}

spec fn Switch.strays_to_machine(self, endpoint: Endpoint, machine: Endpoint) -> Bool {
  can_end_at(@aliases, :during, endpoint, machine)
    and not can_end_at(@aliases, :after, endpoint, machine)
}

// Whether it can stray to a server that keeps running, the new primary included.
pub spec fn Switch.strays_beyond_old_primary(self, endpoint: Endpoint) -> Bool {
  any machine: Endpoint {
    @strays_to_machine(endpoint, machine) and not @old_machines.has(machine)
  }
}

// Whether it can stray to another database or an unknown server.
pub spec fn Switch.strays_beyond_both_primaries(self, endpoint: Endpoint) -> Bool {
  any machine: Endpoint {
    @strays_to_machine(endpoint, machine)
      and not @old_machines.has(machine)
      and not @new_machines.has(machine)
  }
}

// Whether dialing `endpoint` can end at one of the inventory's databases, before or after.
pub spec fn Switch.knows(self, endpoint: Endpoint) -> Bool {
  any machine: Endpoint {
    (@old_machines.has(machine) or @new_machines.has(machine) or @other_machines.has(machine))
      and (can_end_at(@aliases, :before, endpoint, machine)
        or can_end_at(@aliases, :after, endpoint, machine))
  }
}

spec fn Switch.runs_on(self, server: Server, machine: Endpoint) -> Bool {
  match server {
    :old_primary => @old_machines.has(machine)
    :new_primary => @new_machines.has(machine)
    :other => @other_machines.has(machine)
    :unknown => false
  }
}

// Whether dialing `endpoint` can end at `server`, before the switch or after.
pub spec fn Switch.ever_leads_to(self, endpoint: Endpoint, server: Server) -> Bool {
  any machine: Endpoint {
    @runs_on(server, machine)
      and (can_end_at(@aliases, :before, endpoint, machine)
        or can_end_at(@aliases, :after, endpoint, machine))
  }
}

pub fn Switch.route(self, endpoint: Endpoint) -> Route {
  claim if @knows(endpoint) { result.endpoint == endpoint } else { result.endpoint is none }
  claim result.before.has(:old_primary) == @led_to_old_primary(endpoint)
  claim result.starts_only_at(:old_primary) == @only_reaches_old_primary_today(endpoint)
  claim result.after.has(:new_primary) == @can_reach_new_primary(endpoint)
  claim if result.ends_only_at(:other) { @only_reaches_others(endpoint) }
  claim result.staleness == @aliases.staleness(endpoint.host)
  claim result.ends_only_at(:new_primary) == @only_reaches_new_primary(endpoint)
  claim every server: Server {
    if server != :unknown {
      result.ever_ends_at(server) == @ever_leads_to(endpoint, server)
    }
  }

  claim result.strays_beyond_old_primary() == @strays_beyond_old_primary(endpoint)
  claim result.strays_beyond_both_primaries() == @strays_beyond_both_primaries(endpoint)

  before = @servers(:before, endpoint)
  after = @servers(:after, endpoint)
  is_known = (before + after).any(server => server != :unknown)
  Route {
    endpoint: if is_known { endpoint } else { none },
    before,
    after,
    staleness: @aliases.staleness(endpoint.host),
    strays_to: @strays_to(endpoint),
  }
}

fn Switch.strays_to(self, endpoint: Endpoint) -> List<Server> {
  claim every server: Server {
    result.has(server) == any machine: Endpoint {
      @strays_to_machine(endpoint, machine) and @server_at(machine) == server
    }
  }

  in_the_end = Set.of(machines_of(@aliases, :after, endpoint))
  machines = machines_of(@aliases, :during, endpoint).filter(machine => not in_the_end.has(machine))
  Server.all.filter(server => machines.any(machine => @server_at(machine) == server))
}

fn Switch.servers(self, phase: Phase, endpoint: Endpoint) -> List<Server> {
  claim every server: Server {
    result.has(server) == any machine: Endpoint {
      can_end_at(@aliases, phase, endpoint, machine) and @server_at(machine) == server
    }
  }

  machines = machines_of(@aliases, phase, endpoint)
  Server.all.filter(server => machines.any(machine => @server_at(machine) == server))
}

pub fn Route.ever_ends_at(self, server: Server) -> Bool {
  @before.has(server) or @after.has(server)
}

// Whether the address leads to this server today, and to no other.
pub fn Route.starts_only_at(self, server: Server) -> Bool {
  @before.has(server) and @before.all(each => each == server)
}

// Whether the address leads to this server after the switch, and to no other.
pub fn Route.ends_only_at(self, server: Server) -> Bool {
  @after.has(server) and @after.all(each => each == server)
}

// Whether it does so before the switch too.
pub fn Route.stays_at(self, server: Server) -> Bool {
  @before == [server] and @ends_only_at(server)
}

pub fn Route.strays_beyond_old_primary(self) -> Bool {
  @strays_to.any(server => server != :old_primary)
}

pub fn Route.strays_beyond_both_primaries(self) -> Bool {
  @strays_to.any(server => server is :other | :unknown)
}

// Whether no alias on the way changes, and each server that it leads to is known to keep running.
pub fn Route.is_undisturbed(self) -> Bool {
  @staleness.longest() is none and @before.all(server => server is :new_primary | :other)
}
