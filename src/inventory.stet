// Reads the inventory, a JSON file, and checks that it makes sense.
//
// The connection strings are split as they're read, and their text isn't kept.
import graph
import json { Json }
import ./aliases { Alias, AliasLoop, Aliases, Answers }
import ./connection_strings { ConnectionString }
import ./hosts { Endpoint, Host }
import ./ignored_options { IgnoredOptions, OptionName }
import ./switch { Databases, SameServer, StandbyMoves, Switch }
import ./targets { Target, Unparsed }

// A service's name or a string's location. Both are printed, and it's easy to paste a whole line of
// grep's output for a location.
pub type Label = Text
  where not it.is_blank(), "can't be blank",
    not looks_secret(it), "looks as if it holds a password",
    not it.chars.any(c => c.is_unsafe_to_print()), "can't have control characters"

const secret_words: List<Str> = ["pass", "pw", "secret", "token"]

// This is only a guess. It knows user:password@host, and a value given to a name like DB_PASS.
fn looks_secret(label: Str) -> Bool {
  lowered = label.lower_ascii()
  text_after(label, ":").has('@')
    or secret_words.any(word => gives_value(text_after(lowered, word)))
}

// A line number isn't a value, so passport.js:4 is let through.
fn gives_value(text: Str) -> Bool {
  text.has('=') or text_after(text, ":").bytes.any(c => c is not '0'..='9' | ':' | '-')
}

fn text_after(text: Str, marker: Str) -> Str { text.cut_text(marker).1 else "" }

pub type Role = writer | reader

// How long a service keeps the answer to a lookup, on top of the answer's TTL.
pub type DnsCache = seconds(u32) | forever

pub DnsCache is Shown, FromText {
  is_number = true
  misfit = `must be a number of seconds or "forever"`

  fn text(self) -> Text {
    match self {
      :seconds(seconds) => "{seconds}"
      :forever => "forever"
    }
  }

  fn read(text: Str) -> DnsCache? {
    if text == "forever" { :forever } else { :seconds(try u32.of(try text.parse_digits(10))) }
  }
}

pub type Address = parsed(Target) | unparsed(Unparsed)
pub data Connection { location: Label, role: Role, address: Address }

pub data Service {
  name: Label,
  depends_on: List<Label>,
  restart_seconds: u32,

  // Whether it opens a new connection when it loses one.
  reconnects: Bool,
  dns_cache: DnsCache,
  connections: List<Connection>,
}

pub data Inventory {
  switch: Switch,

  // The time from stopping the old primary until the standby is promoted and the aliases change.
  promotion_seconds: u32,

  // Each comes after those it depends on.
  services: List<Service>,
}

pub data BadInventory { message: Text }

// The file's own shape. What decides a prediction has no default, since that would be a guess.
data InventoryFile is Json {
  old_primary: Endpoint,
  new_primary: Endpoint,
  other_databases: List<Endpoint> = [],
  promotion_seconds: u32,
  aliases: List<AliasEntry> = [],
  ignored_options: List<OptionName> = [],
  services: List<ServiceEntry>,
}

data AliasEntry {
  name: Host,
  before: Answers,
  after: Answers?,
  ttl_seconds: u32,
  lowest_ttl_seconds: u32?,
} where (lowest_ttl_seconds else 0) <= ttl_seconds, "lowest_ttl_seconds can't exceed ttl_seconds"

data ServiceEntry {
  name: Label,
  depends_on: List<Label> = [],
  restart_seconds: u32,
  reconnects: Bool,
  dns_cache_seconds: DnsCache,
  connections: List<ConnectionEntry>,
}

data ConnectionEntry { location: Label, role: Role, url: ConnectionString }

pub fn parse(source: [u8]) -> Inventory {
  file = json.decode_strict<InventoryFile>(source) catch e {
    fail BadInventory { message: describe_json_error(e) }
  }

  switch = switch_of(file)
  ignored = IgnoredOptions.new(file.ignored_options)
  Inventory {
    switch,
    promotion_seconds: file.promotion_seconds,
    services: in_dependency_order(file.services.map(entry => service_of(entry, ignored))),
  }
}

// A stray quote can turn part of a password into a member's name, so this uses the logged path,
// which has only the names that the types above declare.
fn describe_json_error(e: json.Error) -> Text {
  reason = without_unknown_name("{e.reason}")
  if e.logged_path().is_empty() { reason } else { "{e.logged_path()}: {reason}" }
}

// json repeats an unknown name that's close to a real one, as in "line 8: rolex isn't allowed
// here".
fn without_unknown_name(reason: Str) -> Text {
  (start, some(hint)) = reason.cut_text(" isn't allowed here. ") else return reason
  "{start.cut(':').0}: a name isn't allowed here. {hint}"
}

fn switch_of(file: InventoryFile) -> Switch {
  var by_name = Map<Host, Alias>()
  for entry in file.aliases {
    if by_name.has(entry.name) {
      fail BadInventory { message: "the alias {entry.name} is listed twice" }
    }

    after = entry.after else copy entry.before
    by_name[entry.name] =
      Alias.new(entry.before, after, entry.ttl_seconds, entry.lowest_ttl_seconds)
  }

  databases = Databases {
    old_primary: file.old_primary,
    new_primary: file.new_primary,
    others: file.other_databases,
  }

  Switch.new(databases, Aliases.new(by_name)) catch e {
    fail BadInventory {
      message: match e {
        AliasLoop(ring) =>
          "the aliases form a loop {ring.phase} the switch: {loop_text(ring.hosts)}"
        SameServer(same) => "two of the databases are the same server, {same.machine}"
        StandbyMoves(move) => "new_primary leads to {move.from} today, but to {move.to} after the switch, so name the standby itself"
      },
    }
  }
}

fn service_of(entry: ServiceEntry, ignored: IgnoredOptions) -> Service {
  Service {
    name: entry.name,
    depends_on: entry.depends_on,
    restart_seconds: entry.restart_seconds,
    reconnects: entry.reconnects,
    dns_cache: entry.dns_cache_seconds,
    connections: entry.connections.map(connection => Connection {
      location: connection.location,
      role: connection.role,
      address: address_of(connection.url, ignored),
    }),
  }
}

pub fn address_of(url: ConnectionString, ignored: IgnoredOptions) -> Address {
  :parsed(url.target(ignored) catch problem { return :unparsed(problem) })
}

fn in_dependency_order(take services: List<Service>) -> List<Service> {
  var by_name = Map<Label, Service>()
  for service in take services {
    if by_name.has(service.name) {
      fail BadInventory { message: "the service {service.name} is listed twice" }
    }

    by_name[service.name] = service
  }

  var needs = List<(Label, Label)>()
  for name, service in by_name {
    for needed in service.depends_on {
      if not by_name.has(needed) {
        fail BadInventory { message: "{name} depends on {needed}, which isn't listed" }
      }

      needs.push((name, needed))
    }
  }

  match graph.dependency_order(by_name.keys(), needs) {
    :sorted(names) => names.map(name => by_name.swap_remove(name) else panic("each is sorted once"))
    :cycle(names) => fail BadInventory {
      message: "no restart order exists, as the dependencies form a loop: {loop_text(names)}",
    }
  }
}

fn loop_text<T: Shown>(ring: [T]) -> Text { ring.map(item => "{item} -> ").join("") + "{ring[0]}" }
