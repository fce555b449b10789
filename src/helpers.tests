// Short ways to write what several modules' tests need.
import ./aliases { Alias, Aliases }
import ./hosts { Host }

pub fn host(name: Str) -> Host { Host.read(name) else panic("not a host") }

pub fn host_list(names: Str) -> List<Host> { names.words().map(host) }

// A row is an alias's name, its answers before and after the switch, and its TTL.
pub fn aliases_of(rows: [(Str, Str, Str, u32)]) -> Aliases {
  Aliases.new(Map.of(rows, ((name, before, after, ttl_seconds)) => {
    (host(name), Alias { before: host_list(before), after: host_list(after), ttl_seconds })
  }))
}
