// Writes connection strings whose meaning is known, in many spellings, and reads them back through
// Python. What's expected is worked out from the draft, with none of the program's code.
import ./ignored_options { IgnoredOptions, OptionName }
import ./targets { Target }

table Machine | written: Str        | bare: Str      | meant: Str {
  db          | "db"                | "db"           | "db"
  shouted     | "DB."               | "Db"           | "db"
  escaped     | "%6Fld"             | "ol%64"        | "old"
  ipv4        | "10.0.0.1"          | "10.0.0.1"     | "10.0.0.1"
  mapped      | "[::ffff:10.0.0.1]" | "::ffff:a00:1" | "10.0.0.1"
  ipv6        | "[FD00:0::1]"       | "fd00%3A%3A1"  | "[fd00::1]"
}

table Scheme | text: Str            | port: Int {
  postgres   | "postgres"           | 5432
  psycopg    | "PostgreSQL+psycopg" | 5432
  jdbc       | "jdbc:postgresql"    | 5432
  mysql      | "mysql2"             | 3306
  mariadb    | "jdbc:mariadb"       | 3306
}

// Options that change nothing, though some look as if they might.
table Decoy | text: Str {
  ssl       | "sslmode=require"
  timeout   | "socketTimeout=5"
  empty     | "password="
  nested    | "password=host=old"
  escaped   | "password=a%26host%3Dold"
  question  | "options=?port=1"
  path      | "sslrootcert=//old:1/ca"
}

type PortNumber = Int where 1 <= it <= 65_535
type Places = List<Place> where 1 <= it.size <= 3

// One position in the list of hosts, as the URL and each of the options would fill it.
data Place {
  url_host: Machine,
  url_port: PortNumber?,
  host: Machine,
  hostaddr: Machine,
  port: PortNumber?,
}

data Draft {
  scheme: Scheme,
  has_user: Bool,
  has_path: Bool,
  places: Places,
  has_host: Bool,
  has_hostaddr: Bool,
  has_port: Bool,
  decoys: [Decoy?; 3],
  is_reversed: Bool,
}

fn Draft.is_jdbc(self) -> Bool { @scheme is :jdbc | :mariadb }

fn Place.in_url(self) -> Text { "{@url_host.written}{after(":", @url_port)}" }

fn Draft.url(self, extra_options: [Text] = []) -> Text {
  var options = @decoys.filter_map(decoy => "{(try decoy).text}")
  if @has_host {
    options.push("host={@places.map(place => place.host.bare).join(",")}")
  }

  options += extra_options
  if @has_hostaddr {
    options.push("HostAddr={@places.map(place => place.hostaddr.bare).join("%2C")}")
  }

  if @has_port {
    options.push("%70ort={@places.map(place => after("", place.port)).join(",")}")
  }

  if @is_reversed { options.reverse() }

  var url = "{@scheme.text}://"
  if @has_user {
    url += if @is_jdbc() { "old:1%2Cnew:2@" } else { "old:1,new:2@" }
  }

  url += @places.map(place => place.in_url()).join(",")
  if @has_path { url += "/shop" }
  if options.is_empty() { url } else { "{url}?{options.join("&")}" }
}

fn after(separator: Str, port: PortNumber?) -> Text {
  if port is some(number) { "{separator}{number}" } else { "" }
}

fn Draft.address(self, machine: Machine, port: PortNumber?) -> Text {
  "{machine.meant}:{port else @scheme.port}"
}

test "a string gives the hosts that it was written from" (draft: Draft) {
  if draft.has_hostaddr and draft.places.any(place => place.hostaddr is :db | :shouted | :escaped) {
    expect targets.parse(draft.url()) fails :named_hostaddr
    return
  }

  var dialed = List<Text>(), named = Set<Text>()
  for place in draft.places {
    port = if draft.has_port { place.port } else { place.url_port }
    host = if draft.has_host { place.host } else { place.url_host }
    dialed.push(draft.address(if draft.has_hostaddr { place.hostaddr } else { host }, port))
    named.extend([draft.address(place.url_host, place.url_port), draft.address(host, port)])
  }

  target = targets.parse(draft.url())
  expect target.endpoints.map(endpoint => "{endpoint}") == dialed
  expect Set.of(target.overridden.map(endpoint => "{endpoint}")) == named.difference(Set.of(dialed))
  expect target.has_override == (draft.has_host or draft.has_hostaddr or draft.has_port)
  expect not target.refuses_primary
  expect targets.parse(draft.url(["targetServerType=slave"]))
    == Target { ..target, refuses_primary: true }
}

// These are from the manuals of libpq and pgJDBC.
table SessionValue | text: Str         | for_libpq: Bool | for_jdbc: Bool | is_standby_only: Bool {
  anything         | "any"             | true            | true           | false
  primary          | "primary"         | true            | true           | false
  read_write       | "read-write"      | true            | false          | false
  prefer_standby   | "prefer-standby"  | true            | false          | false
  read_only        | "read-only"       | true            | false          | true
  standby          | "standby"         | true            | false          | true
  master           | "master"          | false           | true           | false
  prefer_primary   | "preferPrimary"   | false           | true           | false
  prefer_secondary | "preferSecondary" | false           | true           | false
  prefer_slave     | "preferSlave"     | false           | true           | false
  secondary        | "secondary"       | false           | true           | true
  slave            | "slave"           | false           | true           | true
}

test "each session option takes just its own driver's values" {
  value = each(SessionValue.all)
  (name, is_taken) =
    each(("target_session_attrs", value.for_libpq), ("targetServerType", value.for_jdbc))
  url = "postgres://db/shop?{name}={value.text}"
  if is_taken {
    expect targets.parse(url).refuses_primary == value.is_standby_only
  } else {
    expect targets.parse(url) fails :unknown_value
  }
}

// A JDBC driver splits the list at its commas first, and lets each host have its own user.
test "a JDBC string gives all its hosts or none, whichever have users" (
  places: Places,
  has_user: [Bool; 3],
) {
  scheme = each(Scheme.jdbc, Scheme.mariadb)
  entries = List.filled_by(places.size, at => {
    "{if has_user[at] { "app:secret@" } else { "" }}{places[at].in_url()}"
  })

  url = "{scheme.text}://{entries.join(",")}/shop"
  if has_user[1..places.size].has(true) {
    expect targets.parse(url) fails :unescaped
  } else {
    expect targets.parse(url).endpoints.map(endpoint => "{endpoint}")
      == places.map(place => "{place.url_host.meant}:{place.url_port else scheme.port}")
  }
}

// Each of these makes some driver dial a server that the URL's hosts don't show.
const detours = """
  service servicefile socket socketPath unix_socket unix_sock localSocket unixSocketPath pipe
  namedPipePath protocol socketFactory socketFactoryArg cloudSqlInstance alloydbInstanceName
  junixsocket.file socksProxyHost socksProxyPort PGHOST PGPORT dsn dnsSrv read_default_file
  read_default_group option_files default_file propertiesTransform useConfigs wrapperPlugins
  """

test "no string is parsed if an option can send it elsewhere" (draft: Draft) {
  for name in detours.words() {
    expect targets.parse(draft.url(["{name}=x"])) fails :set_elsewhere | :unknown_option
  }
}

test "no string is parsed if it has an option that no driver has yet" (
  draft: Draft,
  name: Text,
  value: Text,
) {
  option = "x-{name.percent_encode()}={value.percent_encode()}"
  expect targets.parse(draft.url([option])) fails :unknown_option
}

// What the name of an option may have, if it's to be listed.
table NamePart | text: Str {
  lower        | "max"
  upper        | "Pool"
  digit        | "7"
  underscore   | "_"
  hyphen       | "-"
  dot          | "."
  open         | "["
  close        | "]"
}

type NameParts = List<NamePart> where not it.is_empty()

test "listing an unknown option mends its string, and no other" (draft: Draft, parts: NameParts) {
  name = "x{parts.map(part => part.text).join("")}"
  ignored = IgnoredOptions.new([OptionName.of(copy name) else panic("it can be listed")])
  plain = Draft { ..draft, has_hostaddr: false }
  url = plain.url(["{each(copy name, name.percent_encode())}=[5]"])
  expect targets.parse(url) fails :unknown_option
  expect targets.parse(url, ignored) == targets.parse(plain.url())

  lookalike = name.replace("[", "(").replace("]", ")")
  if lookalike != name {
    expect targets.parse(plain.url(["{lookalike}=5"]), ignored) fails :unknown_option
  }
}

table Extra     | name: Str              | value: Str {
  unknown       | "conn_max_age"         | "60"
  bracketed     | "pool[max]"            | "5"
  libpq_value   | "target_session_attrs" | "any"
  libpq_mistake | "target_session_attrs" | "readwrite"
  jdbc_value    | "targetServerType"     | "slave"
  jdbc_mistake  | "targetServerType"     | "replica"
  socket        | "socket"               | "/run/db"
}

test "a string is only told to list options if that gets it further" (
  draft: Draft,
  drawn: [Extra?; 3],
) {
  extras = drawn.filter_map(extra => extra)
  url = draft.url(extras.map(extra => "{extra.name}={extra.value}"))
  listable = extras.filter_map(extra => OptionName.of(copy extra.name))
  expect not is_told_to_list(url, listable)
  if extras.any(extra => extra is :libpq_mistake | :jdbc_mistake) {
    expect not is_told_to_list(url, [])
  }
}

fn is_told_to_list(url: Str, listed: [OptionName]) -> Bool {
  _ = targets.parse(url, IgnoredOptions.new(listed)) catch problem {
    return problem.remedy.contains("ignored_options")
  }

  false
}
