// Works out which hosts a connection string dials, by libpq's rules.
import ./drivers { Family }
import ./hosts { Endpoint, Host }
import ./splitter { Entry, Parts }

pub data Target {
  // The hosts that are tried, in order.
  endpoints: List<Endpoint>,

  // The hosts that a query option replaced. A driver that ignores the option still dials them.
  overridden: List<Endpoint> = [],

  // Whether a host, hostaddr or port option is present.
  has_override: Bool = false,

  // Whether an option makes the driver hang up on any server that isn't a standby.
  refuses_primary: Bool = false,
}

// Why a string has no Target. The wording is fixed, so it can't give away any of the string.
pub table Unparsed | remedy: Str {
  not_a_url        | "write it as a URL, scheme://user@host:port/database"
  unescaped        | "percent-encode the special characters in its user, password and options"
  unknown_scheme   | "use a postgres, postgresql, mysql or mariadb URL"
  bad_host         | "write each host as a name or an IP address, with a port from 1 to 65535"
  uneven_lists     | "give it one port, or as many ports and hostaddr values as hosts"
  repeated_option  | "give each option that chooses the server only once"
  set_elsewhere    | "name the host in the URL, in place of a socket, a service file or a default"
  mysql_localhost  | "write the host as an IP address, since some drivers take it for a socket"
  unknown_option   | "make sure that no unusual option chooses the server, leave those out of the inventory"
}

const override_options: List<Str> = ["host", "hostaddr", "port"]
const session_options: List<Str> = ["target_session_attrs", "targetservertype"]

pub fn parse(url: Str) -> Target {
  parts = splitter.split(url, override_options + session_options) catch problem {
    fail match problem {
      :not_a_url => Unparsed.not_a_url
      :unescaped => Unparsed.unescaped
      :malformed => Unparsed.bad_host
    }
  }

  target_of(parts)
}

fn target_of(parts: Parts) -> Target {
  family = drivers.family_of(parts.scheme) else fail Unparsed.unknown_scheme
  options = Map.of(parts.options, option => (option.name, option.value))
  if options.size < parts.options.size { fail Unparsed.repeated_option }
  for name in parts.other_option_names {
    if drivers.redirecting_options.has(name) { fail Unparsed.set_elsewhere }
    if not drivers.harmless_options.has(name) { fail Unparsed.unknown_option }
  }

  // The URL's own hosts give way to the host option, and that gives way to hostaddr.
  url_hosts = parts.entries.map(entry => copy entry.host)
  url_ports = parts.entries.map(entry => copy entry.port)
  names = option_list(options, "host") else copy url_hosts
  dialed = option_list(options, "hostaddr") else copy names
  ports = option_list(options, "port") else copy url_ports
  if dialed.all(host => host.is_empty()) { fail Unparsed.set_elsewhere }

  endpoints = pair_up(dialed, ports, family)
  var written = List<Endpoint>()
  if url_hosts != [""] { written += pair_up(url_hosts, url_ports, family) }
  if names != [""] and not names.is_empty() {
    if names.size != dialed.size { fail Unparsed.uneven_lists }
    written += pair_up(names, ports, family)
  }

  Target {
    overridden: Set.of(written).difference(Set.of(endpoints)).keys(),
    endpoints,
    has_override: override_options.any(name => options.has(name)),
    refuses_primary: refuses_primary(options),
  }
}

fn refuses_primary(options: Map<Text, Text>) -> Bool {
  values = session_options.filter_map(name => copy (try options.get(name)))
  if values.any(value => drivers.standby_only_values.has(value)) { return true }
  if values.all(value => drivers.primary_accepting_values.has(value)) { return false }
  fail Unparsed.unknown_option
}

fn option_list(options: Map<Text, Text>, name: Str) -> List<Text>? {
  (try options.get(name)).split(',').map(item => copy item)
}

// A single port serves every host, and an empty one stands for the default.
fn pair_up(names: [Text], ports: [Text], family: Family) -> List<Endpoint> {
  if ports.size > 1 and ports.size != names.size { fail Unparsed.uneven_lists }
  var endpoints = List<Endpoint>()
  for at, name in names {
    written: Str = match ports {
      [] => ""
      [only] => only
      else => ports[at]
    }

    port = if written.is_empty() {
      family.default_port
    } else {
      hosts.read_port(written) else fail Unparsed.bad_host
    }

    if name.starts_with("/") { fail Unparsed.set_elsewhere }
    host = Host.read(name) else fail Unparsed.bad_host
    if family == :mysql and host.name == "localhost" { fail Unparsed.mysql_localhost }
    endpoints.push(Endpoint { host, port })
  }

  endpoints
}
