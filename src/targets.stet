// Works out which hosts a connection string dials, by libpq's rules.
import ./hosts { Endpoint, Host, Port }
import ./splitter { Entry, Parts }

pub data Target {
  // The hosts that are tried, in order.
  endpoints: List<Endpoint>,

  // The hosts that a query option replaced. A driver that ignores the option still dials them.
  overridden: List<Endpoint> = [],

  // Whether a host, hostaddr or port option is present.
  has_override: Bool = false,

  // Whether an option makes the driver hang up on any server that isn't a standby.
  refuses_primary: Bool = false,
}

// Why a string has no Target. The wording is fixed, so it can't give away any of the string.
pub table Unparsed | remedy: Str {
  not_a_url        | "write it as a URL, scheme://user@host:port/database"
  unescaped        | "percent-encode the special characters in its user, password and options"
  unknown_scheme   | "use a postgres, postgresql, mysql or mariadb URL"
  bad_host         | "write each host as a name or an IP address, with a port from 1 to 65535"
  uneven_lists     | "give it one port, or as many ports and hostaddr values as hosts"
  repeated_option  | "give each option that chooses the server only once"
  set_elsewhere    | "name the host in the URL, in place of a socket, a service file or a default"
}

const override_options: List<Str> = ["host", "hostaddr", "port"]
const session_options: List<Str> = ["target_session_attrs", "targetservertype"]

// These send a connection somewhere that the string doesn't show, or only in some drivers.
const redirecting_options: List<Str> = [
  "service", "socket", "socketpath", "unix_socket", "pghost", "pgport",
]

const standby_only_values: List<Str> = ["standby", "read-only", "secondary", "slave"]

pub fn parse(url: Str) -> Target {
  wanted = override_options + session_options + redirecting_options
  parts = splitter.split(url, wanted) catch problem {
    fail match problem {
      :not_a_url => Unparsed.not_a_url
      :unescaped => Unparsed.unescaped
      :malformed => Unparsed.bad_host
    }
  }

  target_of(parts)
}

fn target_of(parts: Parts) -> Target {
  default_port = default_port_of(parts.scheme) else fail Unparsed.unknown_scheme
  options = Map.of(parts.options, option => (option.name, option.value))
  if options.size < parts.options.size { fail Unparsed.repeated_option }
  if redirecting_options.any(name => options.has(name)) { fail Unparsed.set_elsewhere }

  // The URL's own hosts give way to the host option, and that gives way to hostaddr.
  url_hosts = parts.entries.map(entry => copy entry.host)
  url_ports = parts.entries.map(entry => copy entry.port)
  names = option_list(options, "host") else copy url_hosts
  dialed = option_list(options, "hostaddr") else copy names
  ports = option_list(options, "port") else copy url_ports
  if dialed.all(host => host.is_empty()) { fail Unparsed.set_elsewhere }

  endpoints = pair_up(dialed, ports, default_port)
  var written = List<Endpoint>()
  if url_hosts != [""] { written += pair_up(url_hosts, url_ports, default_port) }
  if names != [""] and not names.is_empty() {
    if names.size != dialed.size { fail Unparsed.uneven_lists }
    written += pair_up(names, ports, default_port)
  }

  Target {
    overridden: Set.of(written).difference(Set.of(endpoints)).keys(),
    endpoints,
    has_override: override_options.any(name => options.has(name)),
    refuses_primary: session_options.any(name => {
      options.get(name) is some(value) and standby_only_values.has(value)
    }),
  }
}

fn default_port_of(scheme: Str) -> Port? {
  (database, _driver) = scheme.cut('+')
  match database {
    "postgres" | "postgresql" => 5432
    "mysql" | "mysql2" | "mariadb" => 3306
    else => none
  }
}

fn option_list(options: Map<Text, Text>, name: Str) -> List<Text>? {
  (try options.get(name)).split(',').map(item => copy item)
}

// A single port serves every host, and an empty one stands for the default.
fn pair_up(names: [Text], ports: [Text], default_port: Port) -> List<Endpoint> {
  if ports.size > 1 and ports.size != names.size { fail Unparsed.uneven_lists }
  var endpoints = List<Endpoint>()
  for at, name in names {
    written: Str = match ports {
      [] => ""
      [only] => only
      else => ports[at]
    }

    port = if written.is_empty() {
      default_port
    } else {
      hosts.read_port(written) else fail Unparsed.bad_host
    }

    if name.starts_with("/") { fail Unparsed.set_elsewhere }
    endpoints.push(Endpoint { host: Host.read(name) else fail Unparsed.bad_host, port })
  }

  endpoints
}
