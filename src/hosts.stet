// Hosts and ports, each with one spelling, so that DB.Internal. can't pass for another machine than
// db.internal.
import addr

// A name in lower case with no final dot, or an IP address in its shortest form.
pub type Host { pub readonly name: Text }

pub type Port = Int where 1 <= it <= 65_535
pub data Endpoint { host: Host, port: Port }

const label_characters = ascii_set_where(c => c is 'a'..='z' | '0'..='9' | '-' | '_')

fn is_label(label: Str) -> Bool {
  not label.is_empty() and label.bytes.all(c => label_characters.has(c))
}

pub Host is Shown, FromText {
  misfit = "must be a host name or an IP address"

  fn text(self) -> Text { @name }

  fn read(text: Str) -> Host? {
    if addr.parse(text) is some(address) { return Host { name: "{address.unmapped()}" } }
    name = text.trim_suffix(".").lower_ascii()
    if name.split('.').all(is_label) { Host { name } } else { none }
  }
}

pub fn Host.is_address(self) -> Bool { addr.parse(@name) is not none }

pub Endpoint is Shown, FromText {
  misfit = "must be HOST:PORT"

  fn text(self) -> Text { addr.join_host_port(@host.name, u16(@port)) }

  fn read(text: Str) -> Endpoint? {
    (host, port) = try addr.split_host_port(text)
    Endpoint { host: try Host.read(host), port: try Port.of(Int(try port)) }
  }
}

pub fn read_port(text: Str) -> Port? { Port.of(try text.parse_digits(10)) }
