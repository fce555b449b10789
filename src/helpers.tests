// Short ways to write what several modules' tests need.
import ./aliases { Alias, Aliases }
import ./connection_strings { ConnectionString }
import ./hosts { Endpoint, Host }
import ./ignored_options { IgnoredOptions }
import ./inventory { Connection, Role, Service }
import ./switch { Databases, Switch }

pub fn host(name: Str) -> Host { Host.read(name) else panic("not a host") }

pub fn host_list(names: Str) -> List<Host> { names.words().map(host) }

// A row is an alias's name, its answers before and after the switch, and its TTL.
pub fn aliases_of(rows: [(Str, Str, Str, u32)]) -> Aliases {
  Aliases.new(Map.of(rows, ((name, before, after, ttl_seconds)) => {
    (host(name), Alias.new(host_list(before), host_list(after), ttl_seconds))
  }))
}

pub fn endpoint(text: Str) -> Endpoint { Endpoint.read(text) else panic("not an endpoint") }

// A switch from old (10.0.0.1) to new (10.0.0.2), in which db and quick move and legacy doesn't.
pub fn sample_switch() -> Switch {
  aliases = aliases_of([
    ("old", "10.0.0.1", "10.0.0.1", 3600),
    ("new", "10.0.0.2", "10.0.0.2", 3600),
    ("db", "old", "new", 60),
    ("quick", "old", "new", 0),
    ("legacy", "old", "old", 300),
    ("both", "old", "old new", 20),
    ("readers", "new metrics", "new metrics", 20),
    ("more_readers", "new", "new metrics", 0),

    // Before and after, stats leads to metrics. But spare's old answer sends it to the old primary.
    ("stats", "metrics", "spare", 5),
    ("spare", "old", "metrics", 40),

    // These end at the new primary, but a lookup may first be sent to a server that isn't stopped.
    ("from_metrics", "metrics", "new", 10),
    ("from_proxy", "proxy", "new", 10),
    ("via_spare", "spare", "new", 50),

    // Floating addresses.
    ("10.0.0.5", "old", "new", 25),
    ("10.0.0.6", "metrics", "new", 25),
    ("10.0.0.7", "metrics", "archive", 25),
  ])

  databases = Databases {
    old_primary: endpoint("old:5432"),
    new_primary: endpoint("new:5432"),
    others: [endpoint("metrics:5432"), endpoint("archive:5432")],
  }

  Switch.new(databases, aliases)
}

// The address is what follows the password in a URL, such as db:5432/shop.
pub fn connection(role: Role, address: Str) -> Connection {
  url = ConnectionString.read("postgres://app:hunter2@{address}") else panic("any text is one")
  Connection {
    location: ".env:1",
    role,
    address: inventory.address_of(url, IgnoredOptions.new([])),
  }
}

// A service that reconnects and keeps no answers of its own.
pub fn service(name: Str, connections: [Connection]) -> Service {
  Service {
    name,
    depends_on: [],
    restart_seconds: 10,
    reconnects: true,
    dns_cache: :seconds(0),
    connections,
  }
}

// Pieces that could pass for a host, a port or an option if a password were split at them.
pub table Piece | text: Str {
  word          | "hunter"
  digits        | "5432"
  host          | "new_db"
  option        | "host=old_db"
  equals        | "="
  at            | "@"
  slash         | "/"
  colon         | ":"
  comma         | ","
  question      | "?"
  ampersand     | "&"
  hash          | "#"
  percent       | "%z"
  escape        | "%40"
  open          | "["
  close         | "]"
  quote         | "\""
  newline       | "\n"
  wide_at       | "＠"
}

pub fn password_of(pieces: [Piece]) -> Text { pieces.map(piece => piece.text).join("") }
