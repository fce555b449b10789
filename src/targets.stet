// Works out which hosts a connection string dials, by libpq's rules.
import addr
import ./drivers { Family }
import ./hosts { Endpoint, Host }
import ./ignored_options { IgnoredOptions }
import ./splitter { Entry, Parts, QueryOption }

pub data Target {
  family: Family,

  // The hosts that are tried, in order.
  endpoints: List<Endpoint>,

  // The hosts that a query option replaced. A driver that ignores the option still dials them.
  overridden: List<Endpoint> = [],

  // Whether a host, hostaddr or port option is present.
  has_override: Bool = false,

  // Whether an option makes the driver hang up on any server that isn't a standby.
  refuses_primary: Bool = false,
}

// Why a string has no Target. The wording is fixed, so it can't give away any of the string.
pub table Unparsed | remedy: Str {
  not_a_url        | "write it as a URL, scheme://user@host:port/database"
  unescaped        | "percent-encode the special characters in its user, password and options"
  unknown_scheme   | "use a postgres, postgresql, mysql or mariadb URL"
  bad_host         | "write each host as a name or an IP address, with a port from 1 to 65535"
  named_hostaddr   | "write each hostaddr as an IP address"
  uneven_lists     | "give it one port, or as many ports and hostaddr values as hosts"
  repeated_option  | "give each option that chooses the server only once"
  set_elsewhere    | "name the host in the URL, in place of a socket, a service file or a default"
  mysql_localhost  | "write the host as an IP address, since some drivers take it for a socket"
  unknown_option   | "make sure that no unusual option chooses the server, list those in ignored_options"
  unknown_value    | "correct the value of target_session_attrs or targetServerType"
}

// The items of an option's value, or `otherwise` if the string doesn't have that option.
spec fn listed(parts: Parts, name: Str, otherwise: [Text]) -> [Text] {
  option = parts.options.first_where(each => each.name == name) else return otherwise
  comma_separated(option.value)
}

spec fn port_at(ports: [Text], at: Int) -> Text {
  ports.get(if ports.size == 1 { 0 } else { at }) else ""
}

spec fn endpoint_of(host: Text, port: Text, family: Family) -> Endpoint? {
  Endpoint {
    host: try Host.read(host),
    port: if port == "" { family.default_port } else { try hosts.read_port(port) },
  }
}

spec fn is_among(endpoint: Endpoint?, endpoints: [Endpoint]) -> Bool {
  endpoint is some(valid) and endpoints.has(valid)
}

spec fn dials_as_libpq_does(parts: Parts, family: Family, endpoints: [Endpoint]) -> Bool {
  dialed = listed(parts, "hostaddr", listed(parts, "host", parts.entries.map(entry => entry.host)))
  ports = listed(parts, "port", parts.entries.map(entry => entry.port))
  endpoints.size == dialed.size and dialed.size > 0 and every at in 0..dialed.size {
    endpoints[at] == endpoint_of(dialed[at], port_at(ports, at), family)
  }
}

// Whichever of the string's hosts a driver prefers, it's there to be judged.
spec fn hides_no_host(parts: Parts, family: Family, judged: [Endpoint]) -> Bool {
  ports = listed(parts, "port", parts.entries.map(entry => entry.port))
  (every entry in parts.entries {
    entry.host == "" or is_among(endpoint_of(entry.host, entry.port, family), judged)
  })
    and (every at, host in listed(parts, "host", []) {
      host == "" or is_among(endpoint_of(host, port_at(ports, at), family), judged)
    })
}

// Whether `target` is where a driver goes that obeys every option known to choose the server.
spec fn obeys_options(parts: Parts, target: Target) -> Bool {
  drivers.family_of(parts.scheme) is some(family)
    and dials_as_libpq_does(parts, family, target.endpoints)
    and hides_no_host(parts, family, target.endpoints + target.overridden)
    and (every name in parts.other_option_names { not drivers.redirecting_options.has(name) })
    and target.refuses_primary == any option in parts.options {
      drivers.session_options.has(option.name) and drivers.standby_only_values.has(option.value)
    }
}

// Reads the string as if it had none of the `ignored` options.
pub fn parse(url: Str, ignored: IgnoredOptions = IgnoredOptions.new([])) -> Target {
  claim if succeeds {
    any splitter.split(given, _) returned split {
      given == url and result == target_of(without(split, ignored))
    }
  }

  // The driver is given the whole string, whatever is left out here.
  claim if succeeds {
    any splitter.split(given, _) returned split { given == url and obeys_options(split, result) }
  }

  parts = splitter.split(url, drivers.options_to_read) catch problem {
    fail match problem {
      :not_a_url => Unparsed.not_a_url
      :unescaped => Unparsed.unescaped
      :malformed => Unparsed.bad_host
    }
  }

  target_of(without(parts, ignored))
}

fn without(take parts: Parts, ignored: IgnoredOptions) -> Parts {
  claim result == Parts { ..old parts, other_option_names: result.other_option_names }
  claim every name: Text {
    result.other_option_names.has(name)
      == ((old parts.other_option_names).has(name) and not ignored.names.has(name))
  }

  parts.other_option_names.retain(name => not ignored.names.has(name))
  parts
}

fn target_of(parts: Parts) -> Target {
  claim if succeeds { obeys_options(parts, result) }
  claim if succeeds {
    every name in parts.other_option_names { drivers.harmless_options.has(name) }
  }

  // libpq doesn't look a hostaddr up, so a name there leads nowhere.
  claim if succeeds {
    every host in listed(parts, "hostaddr", []) { addr.parse(host) is not none }
  }

  family = drivers.family_of(parts.scheme) else fail Unparsed.unknown_scheme
  if parts.options.any(option => parts.options.count(each => each.name == option.name) > 1) {
    fail Unparsed.repeated_option
  }

  unusual = parts.other_option_names.first_where(name => not drivers.is_harmless(name))
  if unusual is some(name) and drivers.redirecting_options.has(name) { fail Unparsed.set_elsewhere }

  // An unknown option could choose the server, so the hosts aren't read. But an unknown value is
  // reported in its place, since listing the option wouldn't mend the string.
  found = if unusual is none { some(hosts_of(parts, family)) } else { none }
  if parts.options.any(option => drivers.is_unknown_session_value(option.name, option.value)) {
    fail Unparsed.unknown_value
  }

  (endpoints, overridden) = found else fail Unparsed.unknown_option
  Target {
    family,
    endpoints,
    overridden,
    has_override: parts.options.any(option => drivers.override_options.has(option.name)),
    refuses_primary: parts.options.any(
      option => drivers.asks_for_standby(option.name, option.value)
    ),
  }
}

// Returns the hosts that are dialed, and those that are overridden.
fn hosts_of(parts: Parts, family: Family) -> (List<Endpoint>, List<Endpoint>) {
  claim if succeeds { dials_as_libpq_does(parts, family, result.0) }
  claim if succeeds { hides_no_host(parts, family, result.0 + result.1) }
  claim if succeeds {
    every host in listed(parts, "hostaddr", []) { addr.parse(host) is not none }
  }

  // The URL's own hosts give way to the host option, and that gives way to hostaddr.
  url_hosts = parts.entries.map(entry => copy entry.host)
  url_ports = parts.entries.map(entry => copy entry.port)
  names = option_list(parts, "host") else copy url_hosts
  dialed = option_list(parts, "hostaddr") else copy names
  ports = option_list(parts, "port") else copy url_ports
  if dialed.all(host => host.is_empty()) { fail Unparsed.set_elsewhere }

  endpoints = pair_up(dialed, ports, family)
  if option_list(parts, "hostaddr") is some(addresses)
      and addresses.any(address => addr.parse(address) is none) {
    fail Unparsed.named_hostaddr
  }

  var written = List<Endpoint>()
  if url_hosts != [""] { written += pair_up(url_hosts, url_ports, family) }
  if names != [""] and not names.is_empty() {
    if names.size != dialed.size { fail Unparsed.uneven_lists }
    written += pair_up(names, ports, family)
  }

  prove every at, entry in parts.entries {
    url_hosts[at] == entry.host and port_at(url_ports, at) == entry.port
  }

  prove every entry in parts.entries {
    entry.host == ""
      or (endpoint_of(entry.host, entry.port, family) is some(valid) and written.has(valid))
  }

  prove every at, host in listed(parts, "host", []) {
    host == ""
      or (endpoint_of(host, port_at(ports, at), family) is some(valid) and written.has(valid))
  }

  overridden = Set.of(written).difference(Set.of(endpoints)).keys()
  prove every endpoint in written { endpoints.has(endpoint) or overridden.has(endpoint) }
  (endpoints, overridden)
}

fn option_list(parts: Parts, name: Str) -> List<Text>? {
  comma_separated((try parts.options.first_where(option => option.name == name)).value)
}

fn comma_separated(value: Str) -> List<Text> { value.split(',').map(item => copy item) }

// A single port serves every host, and an empty one stands for the default.
fn pair_up(names: [Text], ports: [Text], family: Family) -> List<Endpoint> {
  claim if succeeds {
    result.size == names.size and every at in 0..names.size {
      result[at] == endpoint_of(names[at], port_at(ports, at), family)
    }
  }

  if ports.size > 1 and ports.size != names.size { fail Unparsed.uneven_lists }
  var endpoints = List<Endpoint>()
  for at, name in names {
    written: Str = match ports {
      [] => ""
      [only] => only
      else => ports[at]
    }

    port = if written.is_empty() {
      family.default_port
    } else {
      hosts.read_port(written) else fail Unparsed.bad_host
    }

    if name.starts_with("/") { fail Unparsed.set_elsewhere }
    host = Host.read(name) else fail Unparsed.bad_host
    if family.takes_for_socket(host) { fail Unparsed.mysql_localhost }
    endpoints.push(Endpoint { host, port })
  }

  endpoints
}
