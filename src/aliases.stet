// Follows host aliases, as they stand before the switch and after it.
import graph
import ./hosts { Host }

part proofs/aliases

// During the switch, each alias may give its old answers or its new ones.
pub type Phase = before | during | after

// A lookup may give any one of these.
pub type Answers = List<Host> where not it.is_empty(), "can't be empty"

pub type Alias {
  pub readonly before: Answers,
  pub readonly during: List<Host>,
  pub readonly after: Answers,
  pub readonly ttl_seconds: u32,

  // The lowest TTL that it can be given, if the inventory says.
  pub readonly lowest_ttl_seconds: u32?,
}
  claim every host: Host { @during.has(host) == (@before.has(host) or @after.has(host)) }

pub fn Alias.new(
  take before: Answers,
  take after: Answers,
  ttl_seconds: u32,
  lowest_ttl_seconds: u32? = none,
) -> Alias {
  Alias { during: before + after, before, after, ttl_seconds, lowest_ttl_seconds }
}

pub fn Alias.is_changed(self) -> Bool {
  claim result == any host: Host { @before.has(host) != @after.has(host) }

  not (@before.all(host => @after.has(host)) and @after.all(host => @before.has(host)))
}

// The TTL to give it before the switch. It's none if there's nothing to gain.
pub fn Alias.lower_ttl(self) -> u32? {
  lowest = try @lowest_ttl_seconds
  if @is_changed() and lowest < @ttl_seconds { lowest } else { none }
}

// A service never looks a floating address up, so its own cache only holds on to names.
pub type Kind = named | floating

fn kind_of(alias: Host) -> Kind {
  if alias.is_address() { :floating } else { :named }
}

// The longest TTL of each kind, among some aliases that change. It's none if none of that kind
// does.
pub data Staleness { named: u32? = none, floating: u32? = none }

pub spec fn Staleness.of(self, kind: Kind) -> u32? {
  if kind == :named { @named } else { @floating }
}

pub fn Staleness.longest(self) -> u32? {
  named = @named else return @floating
  max(named, @floating else named)
}

pub spec fn Staleness.covers(self, other: Staleness) -> Bool {
  (if other.named is some(least) { @named is some(seconds) and seconds >= least })
    and (if other.floating is some(least) { @floating is some(seconds) and seconds >= least })
}

pub fn Staleness.combine(parts: [Staleness]) -> Staleness {
  claim every each in parts { result.covers(each) }
  claim (result.named is none) == every each in parts { each.named is none }

  Staleness {
    named: parts.filter_map(each => each.named).max(),
    floating: parts.filter_map(each => each.floating).max(),
  }
}

fn staleness_among(by_name: Map<Host, Alias>, names: [Host]) -> Staleness {
  Staleness {
    named: longest_changed_ttl(by_name, names, :named),
    floating: longest_changed_ttl(by_name, names, :floating),
  }
}

fn longest_changed_ttl(by_name: Map<Host, Alias>, names: [Host], kind: Kind) -> u32? {
  claim every name, alias in by_name {
    if names.has(name) and alias.is_changed() and kind_of(name) == kind {
      result is some(seconds) and seconds >= alias.ttl_seconds
    }
  }

  claim if result is some(seconds) {
    any name, alias in by_name {
      names.has(name)
        and alias.is_changed()
        and kind_of(name) == kind
        and alias.ttl_seconds == seconds
    }
  }

  ttls = names.filter_map(name => {
    alias = try by_name.get(name)
    if alias.is_changed() and kind_of(name) == kind { alias.ttl_seconds } else { none }
  })

  ttls.max()
}

pub type Aliases {
  pub readonly by_name: Map<Host, Alias>,

  // That of all the aliases together.
  pub readonly worst_staleness: Staleness,
}
  claim every name, alias in @by_name {
    if alias.is_changed() {
      @worst_staleness.of(kind_of(name)) is some(seconds) and seconds >= alias.ttl_seconds
    }
  }

// Each host points to the next, and the last points to the first.
pub data AliasLoop { phase: Phase, hosts: List<Host> }

pub fn Aliases.new(take by_name: Map<Host, Alias>) -> Aliases {
  names = by_name.keys()
  aliases = Aliases { worst_staleness: staleness_among(by_name, names), by_name }

  // Two aliases may swap places, which is only a loop until their old answers expire.
  for phase in [Phase.before, :after] {
    links = names.flat_map(name => aliases.answers(phase, name).map(answer => (name, answer)))
    if graph.dependency_order(names, links) is :cycle(hosts) { fail AliasLoop { phase, hosts } }
  }

  aliases
}

// Whether these have the same answers as `original`, and no TTL that's longer.
pub spec fn Aliases.is_lowering_of(self, original: Aliases) -> Bool {
  (every name, _ in @by_name { original.by_name.has(name) })
    and every name, alias in original.by_name {
      @by_name.get(name) is some(lowered)
        and lowered.before == alias.before
        and lowered.during == alias.during
        and lowered.after == alias.after
        and lowered.ttl_seconds <= alias.ttl_seconds
    }
}

pub fn Aliases.with_lowered_ttls(self) -> Aliases {
  claim result.is_lowering_of(self)
  claim every name, alias in @by_name {
    result.by_name.get(name)?.ttl_seconds == (alias.lower_ttl() else alias.ttl_seconds)
  }

  var by_name = Map<Host, Alias>()
  for name, alias in @by_name {
    by_name[name] = Alias { ..alias, ttl_seconds: alias.lower_ttl() else alias.ttl_seconds }
  }

  Aliases { worst_staleness: staleness_among(by_name, by_name.keys()), by_name }
}

// A host that isn't an alias has no answers. It's a machine, where a lookup ends.
pub fn Aliases.answers(self, phase: Phase, name: Host) -> [Host] {
  claim if @by_name.get(name) is some(listed) {
    result == match phase {
      :before => listed.before
      :during => listed.during
      :after => listed.after
    }
  } else {
    result.is_empty()
  }

  alias = @by_name.get(name) else return []
  match phase {
    :before => alias.before
    :during => alias.during
    :after => alias.after
  }
}

spec data Steps { count: Int }

spec fn Aliases.leads_in(self, phase: Phase, start: Host, end: Host, steps: Int) -> Bool {
  if steps <= 0 { return end == start }
  any previous: Host {
    @leads_in(phase, start, previous, steps - 1) and @answers(phase, previous).has(end)
  }
}

// Whether a lookup of `start` can come to `end`, through any number of aliases.
pub spec fn Aliases.leads_to(self, phase: Phase, start: Host, end: Host) -> Bool {
  any steps: Steps { @leads_in(phase, start, end, steps.count) }
}

// Returns every host that a lookup of `start` can pass through or end at.
pub fn Aliases.follow(self, phase: Phase, start: Host) -> Set<Host> {
  claim every host: Host { result.has(host) == @leads_to(phase, start, host) }

  var seen = Set.of([start]), waiting: List<Host> = [start]
  while not waiting.is_empty() {
    // All that's been seen can be reached, and has been expanded unless it's still waiting.
    invariant every host in seen { @leads_to(phase, start, host) }
    invariant every host in seen { waiting.has(host) or @answers_are_in(phase, host, seen) }

    name = waiting.pop() else panic("it isn't empty")
    for at, answer in @answers(phase, name) {
      invariant seen.has(start) and seen.has(name) and every host in waiting { seen.has(host) }
      invariant every host in @answers(phase, name)[..at] { seen.has(host) }
      invariant every host in seen {
        host == name or waiting.has(host) or @answers_are_in(phase, host, seen)
      }

      proof @lead_extends(phase, start, name, answer)
      if not seen.has(answer) {
        seen.add(answer)
        waiting.push(answer)
      }
    }
  }

  proof @closed_set_is_complete(phase, start, seen)
  seen
}

// Returns the machines where a lookup of `start` can end.
pub fn Aliases.machines(self, phase: Phase, start: Host) -> List<Host> {
  claim every host: Host {
    result.has(host) == (@leads_to(phase, start, host) and not @by_name.has(host))
  }

  @follow(phase, start).keys().filter(host => not @by_name.has(host))
}

// Whether `elapsed` covers the TTL of each changing alias of this kind that a lookup of `start`
// leads through. None covers no TTL, not even 0.
pub spec fn Aliases.has_settled(self, kind: Kind, start: Host, elapsed: Int?) -> Bool {
  every name, alias in @by_name {
    if kind_of(name) == kind and @leads_to(:after, start, name) and alias.is_changed() {
      elapsed is some(seconds) and seconds >= alias.ttl_seconds
    }
  }
}

// As `leads_in`, but `elapsed` seconds after the change, when each alias whose TTL hasn't run out
// may give its old answers as well as its new ones.
spec fn Aliases.leads_meanwhile(self, elapsed: Int, start: Host, end: Host, steps: Int) -> Bool {
  if steps <= 0 { return end == start }
  any previous: Host {
    @leads_meanwhile(elapsed, start, previous, steps - 1)
      and @by_name.get(previous) is some(alias)
      and (alias.after.has(end) or (elapsed < alias.ttl_seconds and alias.before.has(end)))
  }
}

// Once a lookup has settled, no mix of old and new answers takes it off the new route.
pub proof fn Aliases.settled_lookup_cannot_stray(self, elapsed: Int, start: Host, steps: Int) {
  require @has_settled(:named, start, elapsed), @has_settled(:floating, start, elapsed)
  claim every end: Host {
    if @leads_meanwhile(elapsed, start, end, steps) { @leads_to(:after, start, end) }
  }

  if steps > 0 {
    @settled_lookup_cannot_stray(elapsed, start, steps - 1)
    prove every name: Host {
      every answer: Host {
        if @leads_to(:after, start, name) and @answers(:after, name).has(answer) {
          @leads_to(:after, start, answer)
        }
      }
    } by {
      @lead_extends(:after, start, name, answer)
    }
  }
}

// Returns how long after the aliases change a lookup of `start` may still be given an old answer.
//
// Each alias is cached by itself, so their times overlap and don't add up. Only the new route
// matters: a lookup leaves it at the first old answer that it's given.
pub fn Aliases.staleness(self, start: Host) -> Staleness {
  claim @has_settled(:named, start, result.named)
  claim @has_settled(:floating, start, result.floating)
  claim every kind: Kind {
    if result.of(kind) is some(seconds) {
      any name, alias in @by_name {
        kind_of(name) == kind
          and @leads_to(:after, start, name)
          and alias.is_changed()
          and alias.ttl_seconds == seconds
      }
    }
  }

  staleness_among(@by_name, @follow(:after, start).keys())
}
